test "a column's bits are brought together, for lines of any size" (mask: u64, place: u8) {
  for line_bytes in 1..=row_bytes {
    lines = lines_in_row(line_bytes)
    at = Int(place) % line_bytes
    column = ColumnMask.of(at, line_bytes)
    together = column.gather(mask) >> (64 - lines)
    for line in 0..lines {
      expect ((together >> line) & 1) == ((mask >> (line * line_bytes + at)) & 1)
    }
  }
}
