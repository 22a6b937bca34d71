import ./classes
import ./plain

fn shape_of(text: [u8], line_end: u8 = '\n') -> List<u8> {
  var shape: List<u8> = ['?']
  first_shape(text, line_end, edit shape)
  shape
}

fn expect_plain_lookups(text: [u8], line_end: u8) {
  for at in 0..text.size - row_bytes + 1 by row_bytes {
    row = row_at(text, at)
    (symbols, ends) = (symbols_of(row), line_ends(row, line_end))
    for k in 0..row_bytes {
      expect symbols[k] == classes.symbol_of(text[at + k])
      expect (((ends >> k) & 1) == 1) == (text[at + k] == line_end)
    }
  }

  var start = 0
  for line in plain.lines_of(text, line_end) {
    expect shape_of(text[start..], line_end) == plain.shape_of(line)
    start += line.size
  }
}

test "a reading's shape" {
  expect shape_of("ST,-0012.5 kg\r\n") == "AA,-9999.9_aaRN".bytes
  expect shape_of("_#\t%µ") == "UHT%XX".bytes
  expect shape_of([0, 27, 127]) == "CCC".bytes
}

test "every byte gets its class in every lane" {
  // 257 leaves 1 when it's divided by 64, so each round moves the bytes along by one lane.
  expect_plain_lookups(List.filled_by(257 * 64, at => u8.wrap(at % 257)), each('\n', '\r'))
}

test "a text may end anywhere in a block" {
  for size in 0..=130 { expect_plain_lookups("1\n".repeat(65).bytes[..size], '\n') }
}

test "any bytes get the classes and line ends that a plain loop gives" (
  text: List<u8>,
  line_end: u8,
) {
  expect_plain_lookups(text, line_end)
}

test "a lane allows just the bytes that it should" {
  for model in 0..256 {
    symbol = classes.symbol_of(u8(model))
    (class, only) = (Allowed.class_of(u8(model)), Allowed.only(u8(model)))
    for byte in 0..256 {
      is_other = if symbol == 'C' { byte != model } else { classes.symbol_of(u8(byte)) != symbol }
      expect class.lacks(u8(byte)) == is_other and only.lacks(u8(byte)) == (byte != model)
    }

    for plus in "+_".bytes {
      expect Allowed.sign(plus).lacks(u8(model)) == (symbol != plus and symbol != '-')
    }
  }
}
