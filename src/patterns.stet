// Recognizes the lines of the shapes that keep coming, as many at a time as fit in a row.
part proofs/patterns

import masks
import ./classes
import ./history { Flicker, Twins, flicker_lines, max_run_lines }
import ./layout { Span }
import ./lookups { Allowed, Row, row_bytes }
import ./plain_pass
import ./row_masks { ColumnMask, LineBytes, LinesInRow, max_lines_in_row }

const max_patterns = 128
const slot_bits = 9

// Only this many of a slot's newest patterns are tried.
const slot_patterns = 4

// A real line to make a pattern from.
pub data Model { text: [u8], twins: Twins, number: Span, unit: Span, sign: Sign? }

// The shape of a line with either sign. Without a twin, there's only the model's own.
pub spec fn Model.shape(self, has_minus: Bool) -> List<u8> {
  own = plain_pass.shape_of(@text)
  if @sign is some(sign) and sign.column < own.size {
    own.with_item_at(sign.column, if has_minus { '-' } else { sign.plus })
  } else {
    own
  }
}

// What a pattern has for one byte of a row.
data Lane { allowed: Allowed = Allowed {}, floor: u8 = 255 }

fn Model.lane(self, column: Size) -> Lane {
  if @sign is some(sign) and sign.column == column {
    return Lane { allowed: Allowed.sign(sign.plus), floor: '-' - 1 }
  }

  byte = @text[column]
  Lane {
    allowed: if @unit.from <= column < @unit.to {
      Allowed.only(byte)
    } else {
      Allowed.class_of(byte)
    },
    floor: if @number.from <= column < @number.to { floor_in_number(byte) } else { 255 },
  }
}

// A number's point and marks stay under the highest of them, so they never pass for a digit.
fn floor_in_number(byte: u8) -> u8 {
  if byte.is_digit() { '0' } else { ']' }
}

inline fn is_in_number(floor: u8) -> Bool { floor is '0' | ']' }

// Where twins differ, and the symbol that one has there in place of the minus sign.
pub data Sign { column: Size, plus: u8 } where plus is '+' | '_'

// What a row looks like when it's full of lines of one unit, and of one shape or its twin.
pub type Pattern {
  barred: Row,  // these three rows say what's `Allowed` in each lane
  like: Row,
  fixed: Row,
  floor: Row,  // only a minus sign, or a reading's digit that isn't 0, is above this
  line_ends: u64,
  numbers: u64,
  after_number: ColumnMask,
  sign: ColumnMask,
  lines_in_row: LinesInRow,
  pub readonly line_bytes: LineBytes,
  pub readonly twins: Twins,
  pub readonly model: ProofOnly<Model>,
}
  // Each part agrees with the model.
  claim @model.twins == @twins and @model.text.size == @line_bytes
  claim @lines_in_row == row_masks.lines_in_row(@line_bytes)
  claim every k in 0..row_bytes {
    if k < @lines_in_row * @line_bytes {
      @model.lane(k % @line_bytes) == Lane {
        allowed: Allowed { barred: @barred[k], like: @like[k], fixed: @fixed[k] },
        floor: @floor[k],
      }
    }
  }
  claim every k in 0..row_bytes { has_bit(@numbers, k) == is_in_number(@floor[k]) }
  claim row_masks.measures_lines(@line_ends, @line_bytes)
  claim if @model.sign is some(sign) {
    sign.column < @model.number.from and @sign.is_at(sign.column, @line_bytes)
  }
  claim @model.number.to < @line_bytes and @after_number.is_at(@model.number.to, @line_bytes)

pub fn Pattern.of(model: Model) -> Pattern {
  require if model.sign is some(sign) { sign.column < model.number.from }
  claim result.model == model

  line_bytes = model.text.size
  lines = row_masks.lines_in_row(line_bytes)
  lanes = model.lanes(lines * line_bytes)
  var barred = [u8(0); row_bytes], like = [u8(0); row_bytes]
  var fixed = [u8(0); row_bytes], floor = [u8(0); row_bytes]
  for k, lane in lanes {
    (barred[k], like[k]) = (lane.allowed.barred, lane.allowed.like)
    (fixed[k], floor[k]) = (lane.allowed.fixed, lane.floor)
  }

  Pattern {
    barred,
    like,
    fixed,
    floor,
    line_ends: ColumnMask.of(line_bytes - 1, line_bytes).bits,
    numbers: masks.bitmask_x64(k => is_in_number(floor[k])),
    after_number: ColumnMask.of(model.number.to, line_bytes),
    sign: if model.sign is some(sign) {
      ColumnMask.of(sign.column, line_bytes)
    } else {
      ColumnMask {}
    },
    lines_in_row: lines,
    line_bytes,
    twins: model.twins,
    model: proof_only(model),
  }
}

// Repeats the line's lanes. Those after the first `used` allow any byte.
fn Model.lanes(self, used: Size) -> [Lane; row_bytes] {
  require 0 < @text.size <= used <= row_bytes
  claim every k in 0..used { result[k] == @lane(k % @text.size) }

  var lanes = [Lane {}; row_bytes]
  for at in 0..used {
    lanes[at] = if at < @text.size { @lane(at) } else { lanes[at - @text.size] }
  }

  lanes
}

// Returns a mask of the bytes that don't fit.
inline fn Pattern.misfits(self, row: Row) -> u64 {
  claim every k in 0..row_bytes {
    if k < @lines_in_row * @line_bytes {
      has_bit(result, k) == @model.lane(k % @line_bytes).allowed.lacks(row[k])
    }
  }

  masks.bitmask_x64(
    k => Allowed { barred: @barred[k], like: @like[k], fixed: @fixed[k] }.lacks(row[k])
  )
}

// Returns a mask with a bit at each minus sign, and after each number that isn't zero. The bits
// inside the numbers mean nothing.
inline fn Pattern.states(self, row: Row) -> u64 {
  claim every k in 0..row_bytes {
    if not is_in_number(@floor[k]) and (k == 0 or @floor[k - 1] == 255) {
      has_bit(result, k) == (row[k] > @floor[k])
    }
  }

  // Any digit that isn't 0 makes a carry out of its number.
  above = masks.bitmask_x64(k => row[k] > @floor[k])
  above +% @numbers
}

// Returns the size of a row's whole lines before the first of the `stops`.
inline fn Pattern.bytes_before(self, stops: u64) -> Size {
  claim result == @lines_before(stops) * @line_bytes

  proof measure_lines(self, stops)
  (@line_ends & ~stops & (stops -% 1)).bit_width()
}

// Lines that all have one state.
pub data Steady {
  end: Size,
  has_minus: Bool,
  is_zero: Bool,
  then_flickers: Bool = false,  // the line at `end` fits too, but has another state
}

// Reads the lines from `start` that fit and are in the first one's state, up to a run's worth. It
// reads only whole rows, so it leaves the last few lines of the text.
pub inline fn Pattern.read_steady(self, text: [u8], start: Size) -> Steady {
  // They're whole lines, and each has the shape that goes with the result's sign.
  claim start <= result.end and (result.end - start) % @line_bytes == 0
  claim @are_steady_lines(text, start, (result.end - start) / @line_bytes, result.has_minus)

  step = @lines_in_row * @line_bytes
  end = min(start + (max_run_lines - max_lines_in_row) * @line_bytes, text.size - row_bytes + 1)
  first = @states(lookups.row_at(text, start)) & (@line_ends ^ (@line_ends - 1))
  (has_minus, is_zero) = ((first & @sign.bits) != 0, (first & @after_number.bits) == 0)
  expected = (@sign.bits * u64(Int(has_minus))) | (@after_number.bits * u64(Int(not is_zero)))
  var at = start
  spec var done = 0
  proof expects_sign(self, expected, has_minus, is_zero)
  while at < end {
    invariant done >= 0 and at == start + done * @line_bytes

    // Each line so far fits, with the first one's sign.
    invariant @are_steady_lines(text, start, done, has_minus)

    row = lookups.row_at(text, at)
    (misfits, states) = (@misfits(row), @states(row) & (@sign.bits | @after_number.bits))
    spec stops = misfits | (states ^ expected)
    proof steady_row(self, text, start, done, row, has_minus, expected, stops)
    spec done += @lines_before(stops)
    if misfits != 0 or states != expected {
      steady = @bytes_before(misfits | (states ^ expected))
      then_flickers = steady < @bytes_before(misfits)
      return Steady { end: at + steady, has_minus, is_zero, then_flickers }
    }

    at += step
  }

  Steady { end: at, has_minus, is_zero }
}

// Reads up to a flicker's worth of the lines from `start` that fit, and returns how many did. It
// too reads only whole rows.
pub inline fn Pattern.read_flicker(self, text: [u8], start: Size) -> (Flicker, Size) {
  // Each line has the shape that goes with its bit, and no other bit is set.
  claim result.1 <= flicker_lines and result.0.has_only(result.1)
  claim every line in 0..result.1 {
    @is_line_at(text, start + line * @line_bytes, has_bit(result.0.minus, line))
  }

  step = @lines_in_row * @line_bytes
  top = ~(u64.max_value() >> @lines_in_row)
  end = min(start + flicker_lines * @line_bytes, text.size - row_bytes + 1)

  // Each row's bits come in at the top. The one that `minus` starts with shows how far they got.
  var minus = u64(1) << 63, nonzero: u64 = 0, misfits: u64 = 0, at = start
  spec var taken = 0, fitting = 0
  while at < end {
    invariant 0 <= taken <= flicker_lines and taken % @lines_in_row == 0
    invariant at == start + taken * @line_bytes and misfits == 0 and fitting == taken
    invariant @has_taken(text, start, minus, taken, fitting)

    proof row_has_room(taken, @lines_in_row, @line_bytes)
    spec before = minus
    row = lookups.row_at(text, at)
    states = @states(row)
    nonzero = (nonzero >> @lines_in_row) | (@after_number.gather(states) & top)
    minus = (minus >> @lines_in_row) | (@sign.gather(states) & top)
    misfits = @misfits(row)
    proof flicker_row(self, text, start, taken, row, before, minus)
    spec fitting += @lines_before(misfits)
    spec taken += @lines_in_row
    if misfits != 0 { break }
    at += step
  }

  unused = minus.trailing_zeros()
  lines = 63 - unused - (@line_ends & (misfits | (0 -% misfits))).count_ones()
  kept = (u64(1) << lines) - 1
  prove lines == fitting by { measure_lines(self, misfits) }
  proof bits_come_down(minus, unused, lines)
  proof bits_come_down(nonzero, unused, lines)
  (
    Flicker { minus: (minus >> unused >> 1) & kept, nonzero: (nonzero >> unused >> 1) & kept },
    lines,
  )
}

// The patterns that have been made lately. A line's slot depends on its size and on where its
// digits are, so twins share one.
pub type Patterns {
  pub readonly all: List<Pattern> = [],
  slots: [[u8?; slot_patterns]; 1 << slot_bits] = [[none; slot_patterns]; 1 << slot_bits],
}

pub fn Patterns.new() -> Patterns { Patterns {} }

// Returns the slot for the row's first line.
pub inline fn slot_of(row: Row, line_end: u8) -> Size {
  ends = lookups.line_ends(row, line_end)
  outline = (masks.bitmask_x64(k => row[k].is_digit()) | ends) & (ends ^ (ends -% 1))
  Int((outline *% 0x9e37_79b9_7f4a_7c15) >> (64 - slot_bits))
}

// Returns the position of a pattern that the row's first line fits.
pub inline fn Patterns.find(self, row: Row, line_end: u8) -> Int? {
  for entry in @slots[slot_of(row, line_end)] {
    at = Int(try entry)
    if @all[at].misfits(row).trailing_zeros() >= @all[at].line_bytes { return at }
  }

  none
}

// Returns the groups of a slot's patterns, with the newest first.
pub fn Patterns.groups_in(self, slot: Size) -> List<u32> {
  var groups = List<u32>()
  for entry in @slots[slot] {
    twins = @all[entry else break].twins
    groups.extend([twins.plus, twins.minus])
  }

  groups
}

pub fn Patterns.is_full(self) -> Bool { @all.size >= max_patterns }

pub fn Patterns.add(edit self, slot: Size, pattern: Pattern) {
  require not @is_full()

  @slots[slot].copy_items(0, 1, slot_patterns - 1)
  @slots[slot][0] = u8(@all.size)
  @all.push(pattern)
}
