// Recognizes the lines of the shapes that keep coming, as many at a time as fit in a row.
import masks
import ./columns { Column, LineBytes, LinesInRow, max_lines_in_row }
import ./history { Flicker, Twins, flicker_lines, max_run_lines }
import ./layout { Span }
import ./marks { Allowed, Row, row_bytes }

const max_patterns = 128
const slot_bits = 9

// Only this many of a slot's newest patterns are tried.
const slot_patterns = 4

// A real line to make a pattern from.
pub data Model { text: [u8], twins: Twins, number: Span, unit: Span, sign: Sign? }

// Where twins differ, and the symbol that one has there in place of the minus sign.
pub data Sign { column: Size, plus: u8 } where plus is '+' | '_'

// What a row looks like when it's full of lines of one unit, and of one shape or its twin.
pub type Pattern {
  barred: Row,  // these three rows say what's `Allowed` in each lane
  like: Row,
  fixed: Row,
  floor: Row,  // only a minus sign, or a reading's digit that isn't 0, is above this
  line_ends: u64,
  numbers: u64,
  after_number: Column,
  sign: Column,
  lines_in_row: LinesInRow,
  pub readonly line_bytes: LineBytes,
  pub readonly twins: Twins,
}

pub fn Pattern.of(model: Model) -> Pattern {
  line_bytes = model.text.size
  lines = columns.lines_in_row(line_bytes)
  var allowed = [Allowed {}; row_bytes], floor = [u8(255); row_bytes], sign = Column {}
  for at, byte in model.text { allowed[at] = Allowed.class_of(byte) }
  for at in model.unit.from..model.unit.to { allowed[at] = Allowed.only(model.text[at]) }
  floor[model.number.from..model.number.to].fill('0')
  if model.sign is some(Sign { column, plus }) {
    (allowed[column], floor[column]) = (Allowed.sign(plus), '-' - 1)
    sign = Column.of(column, line_bytes)
  }

  for at in line_bytes..lines * line_bytes {
    (allowed[at], floor[at]) = (allowed[at - line_bytes], floor[at - line_bytes])
  }

  var barred = [u8(0); row_bytes], like = [u8(0); row_bytes], fixed = [u8(0); row_bytes]
  for at, lane in allowed {
    (barred[at], like[at], fixed[at]) = (lane.barred, lane.like, lane.fixed)
  }

  after_number = Column.of(model.number.to, line_bytes)
  Pattern {
    barred,
    like,
    fixed,
    floor,
    line_ends: Column.of(line_bytes - 1, line_bytes).bits,
    numbers: after_number.bits - Column.of(model.number.from, line_bytes).bits,
    after_number,
    sign,
    lines_in_row: lines,
    line_bytes,
    twins: model.twins,
  }
}

// Returns a mask of the bytes that don't fit.
inline fn Pattern.misfits(self, row: Row) -> u64 {
  masks.bitmask_x64(
    k => Allowed { barred: @barred[k], like: @like[k], fixed: @fixed[k] }.lacks(row[k])
  )
}

// Returns a mask with a bit at each minus sign, and after each number that isn't zero. The bits
// inside the numbers mean nothing.
inline fn Pattern.states(self, row: Row) -> u64 {
  // Any digit that isn't 0 makes a carry out of its number.
  masks.bitmask_x64(k => row[k] > @floor[k]) +% @numbers
}

// Returns the size of a row's whole lines before the first of the `stops`.
inline fn Pattern.bytes_before(self, stops: u64) -> Size {
  (@line_ends & ~stops & (stops -% 1)).bit_width()
}

// Lines that all have one state.
pub data Steady {
  end: Size,
  has_minus: Bool,
  is_zero: Bool,
  then_flickers: Bool = false,  // the line at `end` fits too, but has another state
}

// Reads the lines from `start` that fit and are in the first one's state, up to a run's worth. It
// reads only whole rows, so it leaves the last few lines of the text.
pub inline fn Pattern.read_steady(self, text: [u8], start: Size) -> Steady {
  step = @lines_in_row * @line_bytes
  end = min(start + (max_run_lines - max_lines_in_row) * @line_bytes, text.size - row_bytes + 1)
  first = @states(marks.row_at(text, start)) & (@line_ends ^ (@line_ends - 1))
  (has_minus, is_zero) = ((first & @sign.bits) != 0, (first & @after_number.bits) == 0)
  expected = (@sign.bits * u64(Int(has_minus))) | (@after_number.bits * u64(Int(not is_zero)))
  var at = start
  while at < end {
    row = marks.row_at(text, at)
    (misfits, states) = (@misfits(row), @states(row) & (@sign.bits | @after_number.bits))
    if misfits != 0 or states != expected {
      steady = @bytes_before(misfits | (states ^ expected))
      then_flickers = steady < @bytes_before(misfits)
      return Steady { end: at + steady, has_minus, is_zero, then_flickers }
    }

    at += step
  }

  Steady { end: at, has_minus, is_zero }
}

// Reads up to a flicker's worth of the lines from `start` that fit, and returns how many did. It
// too reads only whole rows.
pub inline fn Pattern.read_flicker(self, text: [u8], start: Size) -> (Flicker, Size) {
  step = @lines_in_row * @line_bytes
  top = ~(u64.max_value() >> @lines_in_row)
  end = min(start + flicker_lines * @line_bytes, text.size - row_bytes + 1)

  // Each row's bits come in at the top. The one that `minus` starts with shows how far they got.
  var minus = u64(1) << 63, nonzero: u64 = 0, misfits: u64 = 0, at = start
  while at < end {
    row = marks.row_at(text, at)
    states = @states(row)
    nonzero = (nonzero >> @lines_in_row) | (@after_number.gather(states) & top)
    minus = (minus >> @lines_in_row) | (@sign.gather(states) & top)
    misfits = @misfits(row)
    if misfits != 0 { break }
    at += step
  }

  unused = minus.trailing_zeros()
  lines = 63 - unused - (@line_ends & (misfits | (0 -% misfits))).count_ones()
  kept = (u64(1) << lines) - 1
  (
    Flicker { minus: (minus >> unused >> 1) & kept, nonzero: (nonzero >> unused >> 1) & kept },
    lines,
  )
}

// The patterns that have been made lately. A line's slot depends on its size and on where its
// digits are, so twins share one.
pub type Patterns {
  pub readonly all: List<Pattern> = [],
  slots: [[u8?; slot_patterns]; 1 << slot_bits] = [[none; slot_patterns]; 1 << slot_bits],
}

pub fn Patterns.new() -> Patterns { Patterns {} }

// Returns the slot for the row's first line.
pub inline fn slot_of(row: Row, line_end: u8) -> Size {
  ends = marks.line_ends(row, line_end)
  outline = (masks.bitmask_x64(k => row[k].is_digit()) | ends) & (ends ^ (ends -% 1))
  Int((outline *% 0x9e37_79b9_7f4a_7c15) >> (64 - slot_bits))
}

// Returns the position of a pattern that the row's first line fits.
pub inline fn Patterns.find(self, row: Row, line_end: u8) -> Int? {
  for entry in @slots[slot_of(row, line_end)] {
    at = Int(try entry)
    if @all[at].misfits(row).trailing_zeros() >= @all[at].line_bytes { return at }
  }

  none
}

// Returns the groups of a slot's patterns, with the newest first.
pub fn Patterns.groups_in(self, slot: Size) -> List<u32> {
  var groups = List<u32>()
  for entry in @slots[slot] {
    twins = @all[entry else break].twins
    groups.extend([twins.plus, twins.minus])
  }

  groups
}

pub fn Patterns.is_full(self) -> Bool { @all.size >= max_patterns }

pub fn Patterns.add(edit self, slot: Size, pattern: Pattern) {
  require not @is_full()

  @slots[slot].copy_items(0, 1, slot_patterns - 1)
  @slots[slot][0] = u8(@all.size)
  @all.push(pattern)
}
