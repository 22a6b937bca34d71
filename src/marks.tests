import ./classes

fn expect_plain_marks(text: [u8], line_end: u8) {
  marks = mark(text, line_end)
  expect marks.symbols == text.map(byte => classes.symbol_of(byte))
  expect marks.line_ends.size == (text.size + 63) / 64
  for at in 0..marks.line_ends.size * 64 {
    is_marked = ((marks.line_ends[at / 64] >> (at % 64)) & 1) == 1
    expect is_marked == (text.get(at) == line_end)
  }
}

test "a reading's shape" {
  expect mark("ST,-0012.5 kg\r\n", '\n').symbols == "AA,-9999.9_aaRN".bytes
  expect mark("_#\t%µ", '\n').symbols == "UHT%XX".bytes
  expect mark([0, 27, 127], '\n').symbols == "CCC".bytes
}

test "every byte gets its class in every lane" {
  // 257 leaves 1 when it's divided by 64, so each round moves the bytes along by one lane.
  expect_plain_marks(List.filled_by(257 * 64, at => u8.wrap(at % 257)), each('\n', '\r'))
}

test "a text may end anywhere in a block" {
  for size in 0..=130 { expect_plain_marks("1\n".repeat(65).bytes[..size], '\n') }
}

test "any bytes are marked as a plain loop would" (text: List<u8>, line_end: u8) {
  expect_plain_marks(text, line_end)
}
