// Why a row's masks say what its lines are.
part of patterns

// The number of a row's whole lines before the first of the `stops`.
spec fn Pattern.lines_before(self, stops: u64) -> Int {
  claim 0 <= result <= @lines_in_row
  claim result * @line_bytes <= stops.trailing_zeros()
  claim if stops == 0 { result == @lines_in_row }

  min(stops.trailing_zeros() / @line_bytes, @lines_in_row)
}

proof fn first_stop_splits_lanes(mask: u64, stops: u64) {
  spec before = row_masks.lanes_before(stops.trailing_zeros())
  claim (mask & ~stops & (stops -% 1)) == (mask & before)
  claim (mask & (stops | (0 -% stops))) == (mask & ~before)
}

// Says whether the bytes from `at` have the shape that goes with this sign.
pub spec fn Pattern.is_line_at(self, text: [u8], at: Int, has_minus: Bool) -> Bool {
  opaque
  0 <= at <= text.size - @line_bytes
    and plain_pass.shape_of(text[at..at + @line_bytes]) == @model.shape(has_minus)
}

proof fn lanes_give_shape(model: Model, line: [u8], has_minus: Bool) {
  require line.size == model.text.size
  require every column, byte in line { not model.lane(column).allowed.lacks(byte) }
  require if model.sign is some(sign) { has_minus == (line[sign.column] >= '-') }
  claim plain_pass.shape_of(line) == model.shape(has_minus)

  prove every column, byte in line {
    classes.symbol_of(byte) == model.shape(has_minus)[column]
  } by {
    lookups.class_is_kept(model.text[column], byte)
    if model.sign is some(sign) { lookups.sign_is_kept(sign.plus, byte) }
  }
}

proof fn lane_of(line: Size, column: Size, line_bytes: LineBytes, lines: Size) {
  require column < line_bytes, line < lines
  claim (line * line_bytes + column) % line_bytes == column
  claim (line * line_bytes + column) / line_bytes == line
  claim line * line_bytes + line_bytes <= lines * line_bytes
}

// Says whether the row's states give one of its lines this sign. With no twin, either will do.
spec fn Pattern.shows_sign(self, states: u64, line: Int, has_minus: Bool) -> Bool {
  if @model.sign is some(sign) {
    has_minus == has_bit(states, line * @line_bytes + sign.column)
  } else {
    true
  }
}

proof fn sign_is_read(pattern: Pattern, row: Row, line: Size, sign: Sign) {
  require line < pattern.lines_in_row, pattern.model.sign == sign

  spec lane = line * pattern.line_bytes + sign.column
  claim lane < row_bytes and has_bit(pattern.states(row), lane) == (row[lane] >= '-')

  lane_of(line, sign.column, pattern.line_bytes, pattern.lines_in_row)

  // The lane before a sign isn't part of a number, so no carry reaches the sign's bit.
  prove lane == 0 or pattern.floor[lane - 1] == 255
}

proof fn line_fits(pattern: Pattern, text: [u8], at: Size, row: Row, line: Size, has_minus: Bool) {
  require at + row_bytes <= text.size, every k in 0..row_bytes { row[k] == text[at + k] }
  require line < pattern.lines_before(pattern.misfits(row))
  require pattern.shows_sign(pattern.states(row), line, has_minus)
  claim pattern.is_line_at(text, at + line * pattern.line_bytes, has_minus)

  size = pattern.line_bytes
  bytes = text[at + line * size..at + line * size + size]
  prove every column, byte in bytes { not pattern.model.lane(column).allowed.lacks(byte) }

  if pattern.model.sign is some(sign) { sign_is_read(pattern, row, line, sign) }
  lanes_give_shape(pattern.model, bytes, has_minus)
}

proof fn measure_lines(pattern: Pattern, stops: u64) {
  spec whole = pattern.lines_before(stops)
  claim (pattern.line_ends & ~stops & (stops -% 1)).bit_width() == whole * pattern.line_bytes
  claim (pattern.line_ends & (stops | (0 -% stops))).count_ones() == pattern.lines_in_row - whole

  first_stop_splits_lanes(pattern.line_ends, stops)
}

pub spec fn Pattern.are_steady_lines(
  self,
  text: [u8],
  start: Int,
  lines: Int,
  has_minus: Bool,
) -> Bool {
  every line in 0..lines { @is_line_at(text, start + line * @line_bytes, has_minus) }
}

proof fn expects_sign(pattern: Pattern, expected: u64, has_minus: Bool, is_zero: Bool) {
  require expected
    == ((if has_minus { pattern.sign.bits } else { 0 })
      | (if is_zero { 0 } else { pattern.after_number.bits }))
  claim every line in 0..pattern.lines_in_row { pattern.shows_sign(expected, line, has_minus) }
}

proof fn steady_row(
  pattern: Pattern,
  text: [u8],
  start: Size,
  done: Int,
  row: Row,
  has_minus: Bool,
  expected: u64,
  stops: u64,
) {
  spec at = start + done * pattern.line_bytes
  spec states = pattern.states(row) & (pattern.sign.bits | pattern.after_number.bits)

  require done >= 0, at + row_bytes <= text.size, every k in 0..row_bytes { row[k] == text[at + k] }
  require pattern.are_steady_lines(text, start, done, has_minus)
  require every line in 0..pattern.lines_in_row { pattern.shows_sign(expected, line, has_minus) }
  require stops == (pattern.misfits(row) | (states ^ expected))

  claim pattern.are_steady_lines(text, start, done + pattern.lines_before(stops), has_minus)

  prove stops.trailing_zeros() <= pattern.misfits(row).trailing_zeros()
  prove pattern.lines_before(stops) <= pattern.lines_before(pattern.misfits(row))
  prove every line in done..done + pattern.lines_before(stops) {
    pattern.is_line_at(text, start + line * pattern.line_bytes, has_minus)
  } by {
    if pattern.model.sign is some(sign) {
      lane_of(line - done, sign.column, pattern.line_bytes, pattern.lines_before(stops))
      lane = (line - done) * pattern.line_bytes + sign.column
      prove has_bit(pattern.states(row), lane) == has_bit(expected, lane)
    }

    line_fits(pattern, text, at, row, line - done, has_minus)
  }
}

// Says whether `minus` has had this many lines' bits shifted in, and those of the first `fitting`
// are right.
spec fn Pattern.has_taken(
  self,
  text: [u8],
  start: Int,
  minus: u64,
  taken: Int,
  fitting: Int,
) -> Bool {
  minus.trailing_zeros() == 63 - taken and every line in 0..fitting {
    @is_line_at(text, start + line * @line_bytes, has_bit(minus, 64 - taken + line))
  }
}

proof fn row_has_room(taken: Int, lines: LinesInRow, line_bytes: LineBytes) {
  require 0 <= taken, taken % lines == 0, taken * line_bytes < flicker_lines * line_bytes
  claim taken + lines <= flicker_lines and (taken + lines) % lines == 0
}

spec fn shifted_in(word: u64, top: u64, lines: LinesInRow) -> u64 {
  (word >> lines) | (top & ~(u64.max_value() >> lines))
}

proof fn flicker_row(
  pattern: Pattern,
  text: [u8],
  start: Size,
  taken: Int,
  row: Row,
  before: u64,
  after: u64,
) {
  spec at = start + taken * pattern.line_bytes
  spec lines = pattern.lines_in_row
  spec fitting = taken + pattern.lines_before(pattern.misfits(row))
  spec signs = pattern.sign.gather(pattern.states(row))

  require 0 <= taken <= flicker_lines - lines
  require at + row_bytes <= text.size, every k in 0..row_bytes { row[k] == text[at + k] }
  require pattern.has_taken(text, start, before, taken, taken)
  require after == shifted_in(before, signs, lines)

  claim pattern.has_taken(text, start, after, taken + lines, fitting)

  prove every line in 0..fitting {
    pattern.is_line_at(
      text,
      start + line * pattern.line_bytes,
      has_bit(after, 64 - (taken + lines) + line),
    )
  } by {
    has_minus = has_bit(after, 64 - (taken + lines) + line)
    if line >= taken {
      if pattern.model.sign is some(sign) {
        lane_of(line - taken, sign.column, pattern.line_bytes, lines)
        lane = (line - taken) * pattern.line_bytes + sign.column
        prove has_bit(pattern.sign.bits, lane)
        prove row_masks.is_gathered(
          signs,
          pattern.states(row) & pattern.sign.bits,
          sign.column,
          pattern.line_bytes,
        )
      }

      line_fits(pattern, text, at, row, line - taken, has_minus)
    }
  }
}

proof fn bits_come_down(word: u64, unused: Int, lines: Int) {
  require 0 <= unused, 0 <= lines, unused + lines <= 63

  spec kept = (word >> unused >> 1) & ((u64(1) << lines) - 1)
  claim (kept >> lines) == 0
  claim every k in 0..lines { has_bit(kept, k) == has_bit(word, unused + 1 + k) }
}
