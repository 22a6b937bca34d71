// A row holds several lines of one size. These pick the same column of each line out of its masks.
part proofs/row_masks

import ./lookups { row_bytes }

// Every count up to this divides a flicker's lines.
pub const max_lines_in_row = 6

pub type LinesInRow = Int where 1 <= it <= max_lines_in_row
pub type LineBytes = Int where 1 <= it <= row_bytes

// A column needs its bits to be at least as far apart as there are lines.
pub fn lines_in_row(line_bytes: LineBytes) -> LinesInRow {
  claim result <= line_bytes and result * line_bytes <= row_bytes

  min(row_bytes / line_bytes, min(line_bytes, max_lines_in_row))
}

// One bit of a row's mask for each of its lines, and the factor that brings those bits together at
// the top of a word.
pub data ColumnMask { bits: u64 = 0, factor: u64 = 0 }

pub fn ColumnMask.of(column: Size, line_bytes: LineBytes) -> ColumnMask {
  require column < line_bytes
  claim result.is_at(column, line_bytes)

  // The build has tried this column.
  prove trial.has_passed
  make(column, line_bytes)
}

// The product's other terms overflow, or land apart from each other lower down.
fn make(column: Size, line_bytes: LineBytes) -> ColumnMask {
  require column < line_bytes

  lines = lines_in_row(line_bytes)
  var found = ColumnMask {}
  for line in 0..lines {
    at = line * line_bytes + column
    found.bits |= u64(1) << at
    found.factor |= u64(1) << (64 - lines + line - at)
  }

  found
}

pub inline fn ColumnMask.gather(self, mask: u64) -> u64 { (mask & @bits) *% @factor }

// Says whether the mask has this column of each line, and nothing else.
pub spec fn is_column(mask: u64, column: Size, line_bytes: LineBytes) -> Bool {
  every k in 0..row_bytes {
    has_bit(mask, k) == (k / line_bytes < lines_in_row(line_bytes) and k % line_bytes == column)
  }
}

// Says whether the word's top bits are the mask's in this column, in the order of their lines.
pub spec fn is_gathered(word: u64, mask: u64, column: Size, line_bytes: LineBytes) -> Bool {
  lines = lines_in_row(line_bytes)
  every line in 0..lines {
    has_bit(word, 64 - lines + line) == has_bit(mask, line * line_bytes + column)
  }
}

// Says whether the mask gives the size of the whole lines before any lane, and a count of the rest.
pub spec fn measures_lines(ends: u64, line_bytes: LineBytes) -> Bool {
  lines = lines_in_row(line_bytes)
  every lane in 0..row_bytes + 1 {
    whole = min(lane / line_bytes, lines)
    (ends & lanes_before(lane)).bit_width() == whole * line_bytes
      and (ends & ~lanes_before(lane)).count_ones() == lines - whole
  }
}

pub fn lanes_before(lane: Size) -> u64 {
  if lane < row_bytes { (u64(1) << lane) - 1 } else { u64.max_value() }
}

pub spec fn ColumnMask.is_at(self, column: Size, line_bytes: LineBytes) -> Bool {
  is_column(@bits, column, line_bytes)
    and (every mask: u64 { is_gathered(@gather(mask), mask & @bits, column, line_bytes) })
    and (column != line_bytes - 1 or measures_lines(@bits, line_bytes))
}
