// Recognizes the lines of the shapes that keep coming, as many at a time as fit in a row.
import masks
import ./history { Flicker, Kind, Recorder, State, Twins, flicker_lines }
import ./layout { Span }
import ./marks { Row, row_bytes }

// Every count up to this divides a flicker's lines.
const max_lines_in_row = 6

const max_patterns = 128
const slot_bits = 9

// Only this many of a slot's newest patterns are tried.
const slot_patterns = 4

type LinesInRow = Int where 1 <= it <= max_lines_in_row
type LineBytes = Int where 1 <= it <= row_bytes

// A real line to make a pattern from.
pub data Model { text: [u8], twins: Twins, number: Span, unit: Span, sign: Sign? }

// Where twins differ, and the symbol that one has there in place of the minus sign.
pub data Sign { column: Size, plus: u8 } where plus is '+' | '_'

// One bit of a row's mask for each of its lines, and the factor that brings those bits together at
// the top of a word.
data Column { bits: u64 = 0, factor: u64 = 0 }

// The product's other terms overflow, or land apart from each other lower down.
fn Column.of(column: Size, line_bytes: LineBytes, lines: LinesInRow) -> Column {
  require column < line_bytes, lines <= line_bytes, lines * line_bytes <= row_bytes

  var found = Column {}
  for line in 0..lines {
    at = line * line_bytes + column
    found.bits |= u64(1) << at
    found.factor |= u64(1) << (64 - lines + line - at)
  }

  found
}

// What a row looks like when it's full of lines of one unit, and of one shape or its twin.
pub type Pattern {
  plus_key: Row,  // the symbols, but for the unit, which is there as it's printed
  minus_key: Row,
  unit_lanes: Row,  // all ones where a unit is
  floor: Row,       // only a minus sign, or a reading's digit that isn't 0, is above this
  used: u64,        // the lanes of the whole lines
  line_ends: u64,
  numbers: u64,
  after_number: Column,
  sign: Column,
  lines_in_row: LinesInRow,
  pub readonly line_bytes: LineBytes,
  pub readonly twins: Twins,
}

pub fn Pattern.of(model: Model) -> Pattern {
  line_bytes = model.text.size
  lines = lines_in_row(line_bytes)
  var key = [u8(0); row_bytes], unit_lanes = [u8(0); row_bytes], floor = [u8(255); row_bytes]
  for at, byte in model.text { key[at] = marks.look_up(byte) }
  for at in model.unit.from..model.unit.to { (key[at], unit_lanes[at]) = (model.text[at], 255) }
  floor[model.number.from..model.number.to].fill('0')

  var minus_key = key, sign = Column {}
  if model.sign is some(Sign { column, plus }) {
    (key[column], minus_key[column], floor[column]) = (plus, '-', '-' - 1)
    sign = Column.of(column, line_bytes, lines)
  }

  after_number = Column.of(model.number.to, line_bytes, lines)
  Pattern {
    plus_key: repeated(key, line_bytes, lines),
    minus_key: repeated(minus_key, line_bytes, lines),
    unit_lanes: repeated(unit_lanes, line_bytes, lines),
    floor: repeated(floor, line_bytes, lines),
    used: u64.max_value() >> (row_bytes - lines * line_bytes),
    line_ends: Column.of(line_bytes - 1, line_bytes, lines).bits,
    numbers: after_number.bits - Column.of(model.number.from, line_bytes, lines).bits,
    after_number,
    sign,
    lines_in_row: lines,
    line_bytes,
    twins: model.twins,
  }
}

// A column needs its bits to be at least as far apart as there are lines.
fn lines_in_row(line_bytes: LineBytes) -> LinesInRow {
  min(row_bytes / line_bytes, min(line_bytes, max_lines_in_row))
}

fn repeated(take row: Row, line_bytes: LineBytes, lines: LinesInRow) -> Row {
  for at in line_bytes..lines * line_bytes { row[at] = row[at - line_bytes] }
  row
}

// Returns a mask of the bytes that don't fit.
inline fn Pattern.misfits(self, row: Row) -> u64 {
  var key = marks.symbols_of(row)
  for k in 0..row_bytes {
    key[k] = (key[k] & ~@unit_lanes[k]) | (row[k] & @unit_lanes[k])
  }

  masks.bitmask_x64(k => (key[k] != @plus_key[k]) & (key[k] != @minus_key[k])) & @used
}

// Reads up to a flicker's worth of the lines from `start` that fit, and returns how many did. It
// reads only whole rows, so it leaves the last few lines of the text.
pub inline fn Pattern.read(self, text: [u8], start: Size) -> (Flicker, Size) {
  step = @lines_in_row * @line_bytes
  top = ~(u64.max_value() >> @lines_in_row)
  end = min(start + flicker_lines * @line_bytes, text.size - row_bytes + 1)

  // Each row's bits come in at the top. The one that `minus` starts with shows how far they got.
  var minus = u64(1) << 63, nonzero: u64 = 0, misfits: u64 = 0, at = start
  while at < end {
    row = marks.row_at(text, at)
    above = masks.bitmask_x64(k => row[k] > @floor[k])

    // Any digit that isn't 0 makes a carry out of its number.
    carries = (above +% @numbers) & @after_number.bits
    nonzero = (nonzero >> @lines_in_row) | ((carries *% @after_number.factor) & top)
    minus = (minus >> @lines_in_row) | (((above & @sign.bits) *% @sign.factor) & top)
    misfits = @misfits(row)
    if misfits != 0 { break }
    at += step
  }

  unused = minus.trailing_zeros()
  lines = 63 - unused - (@line_ends & (misfits | (0 -% misfits))).count_ones()
  kept = (u64(1) << lines) - 1
  (
    Flicker { minus: (minus >> unused >> 1) & kept, nonzero: (nonzero >> unused >> 1) & kept },
    lines,
  )
}

// The patterns that have been made lately. A line's slot depends on its size and on where its
// digits are, so twins share one.
pub type Patterns {
  pub readonly all: List<Pattern> = [],
  slots: [[u8?; slot_patterns]; 1 << slot_bits] = [[none; slot_patterns]; 1 << slot_bits],
}

pub fn Patterns.new() -> Patterns { Patterns {} }

// Returns the slot for the row's first line.
pub inline fn slot_of(row: Row, line_end: u8) -> Size {
  symbols = marks.symbols_of(row)
  ends = marks.line_ends(row, line_end)
  outline = (masks.bitmask_x64(k => symbols[k] == '9') | ends) & (ends ^ (ends -% 1))
  Int((outline *% 0x9e37_79b9_7f4a_7c15) >> (64 - slot_bits))
}

// Returns the position of a pattern that the row's first line fits.
pub inline fn Patterns.find(self, row: Row, line_end: u8) -> Int? {
  for entry in @slots[slot_of(row, line_end)] {
    at = Int(try entry)
    if @all[at].misfits(row).trailing_zeros() >= @all[at].line_bytes { return at }
  }

  none
}

// Returns the groups of a slot's patterns, with the newest first.
pub fn Patterns.groups_in(self, slot: Size) -> List<u32> {
  var groups = List<u32>()
  for entry in @slots[slot] {
    twins = @all[entry else break].twins
    groups.extend([twins.plus, twins.minus])
  }

  groups
}

pub fn Patterns.is_full(self) -> Bool { @all.size >= max_patterns }

pub fn Patterns.add(edit self, slot: Size, pattern: Pattern) {
  require not @is_full()

  @slots[slot].copy_items(0, 1, slot_patterns - 1)
  @slots[slot][0] = u8(@all.size)
  @all.push(pattern)
}
