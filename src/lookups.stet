// The vector lookups, which replace each byte with its class and find the line ends.
import masks
import ./classes
import ./plain_pass

pub const row_bytes = 64

// As much text as the widest vector holds.
pub type Row = [u8; row_bytes]

// A table of up to 64 bytes is read by shuffles, so ASCII takes two.
const low_symbols: [u8; 64] = symbols_from(0)
const high_symbols: [u8; 64] = symbols_from(64)

fn symbols_from(first: u8) -> [u8; 64] {
  var symbols = [u8(0); 64]
  for k in 0..64 { symbols[k] = classes.symbol_of(first + u8(k)) }
  symbols
}

inline fn look_up(byte: u8) -> u8 {
  claim result == classes.symbol_of(byte)

  low = low_symbols[Int(byte & 63)]
  high = high_symbols[Int(byte & 63)]
  if byte < 64 { low } else if byte < 128 { high } else { 'X' }
}

// Checking a byte's class takes only one lookup, by its low six bits. That gives a bit for each
// class that the byte can't be in, and the top two bits settle the rest.
const not_digit: u8 = 1
const not_capital: u8 = 2
const not_small: u8 = 4
const not_plus_or_minus: u8 = 8
const not_blank_or_minus: u8 = 16
const class_bits: [u8; 64] = make_class_bits()

fn make_class_bits() -> [u8; 64] {
  var all = [u8(0); 64]
  for k, edit bits in all {
    if low_symbols[k] != '9' { bits |= not_digit }
    if high_symbols[k] != 'A' { bits |= not_capital }
    if high_symbols[k] != 'a' { bits |= not_small }
    if low_symbols[k] is not '+' | '-' { bits |= not_plus_or_minus }
    if low_symbols[k] is not '_' | '-' { bits |= not_blank_or_minus }
  }

  all
}

// The bytes that have none of the `barred` class bits, and that agree with `like` in the `fixed`
// bits. By default, that's all of them.
pub data Allowed { barred: u8 = 0, like: u8 = 0, fixed: u8 = 0 }

pub fn Allowed.only(byte: u8) -> Allowed { Allowed { like: byte, fixed: 0xff } }

// Control bytes are too scattered for this, so each allows only itself.
pub fn Allowed.class_of(byte: u8) -> Allowed {
  match look_up(byte) {
    '9' => Allowed { barred: not_digit, like: byte, fixed: 0xc0 }
    'A' => Allowed { barred: not_capital, like: byte, fixed: 0xc0 }
    'a' => Allowed { barred: not_small, like: byte, fixed: 0xc0 }
    'X' => Allowed { like: byte, fixed: 0x80 }
    else => Allowed.only(byte)
  }
}

// A minus sign, or else the class that has the symbol `plus`.
pub fn Allowed.sign(plus: u8) -> Allowed {
  require plus is '+' | '_'

  Allowed { barred: if plus == '+' { not_plus_or_minus } else { not_blank_or_minus }, fixed: 0xc0 }
}

pub inline fn Allowed.lacks(self, byte: u8) -> Bool {
  ((class_bits[Int(byte & 63)] & @barred) | ((byte ^ @like) & @fixed)) != 0
}

// No byte passes for one of another class.
pub proof fn class_is_kept(model: u8, byte: u8) {
  claim Allowed.class_of(model).lacks(byte) or classes.symbol_of(byte) == classes.symbol_of(model)
  claim Allowed.only(model).lacks(byte) == (byte != model)
}

// In the sign's column, only a minus sign and the one symbol that stands in its place pass.
pub proof fn sign_is_kept(plus: u8, byte: u8) {
  require plus is '+' | '_'
  claim Allowed.sign(plus).lacks(byte) == (byte != '-' and classes.symbol_of(byte) != plus)
}

pub inline fn row_at(text: [u8], at: Size) -> Row {
  require at + row_bytes <= text.size
  claim every k in 0..row_bytes { result[k] == text[at + k] }

  var row = [u8(0); row_bytes]
  for k in 0..row_bytes { row[k] = text[at + k] }
  row
}

inline fn symbols_of(row: Row) -> Row {
  claim every k in 0..row_bytes { result[k] == classes.symbol_of(row[k]) }

  var symbols = [u8(0); row_bytes]
  for k in 0..row_bytes { symbols[k] = look_up(row[k]) }
  symbols
}

// In a row's mask, the first byte has the lowest bit.
pub inline fn line_ends(row: Row, line_end: u8) -> u64 {
  claim every k in 0..row_bytes { has_bit(result, k) == (row[k] == line_end) }

  masks.bitmask_x64(k => row[k] == line_end)
}

// Sets `shape` to that of the text's first line, which is all of it if it has no line end.
pub simd fn first_shape(text: [u8], line_end: u8, edit shape: List<u8>) {
  claim shape == plain_pass.shape_of(plain_pass.first_line(text, line_end))

  shape.clear()
  while shape.size + row_bytes <= text.size {
    at = shape.size
    row = row_at(text, at)
    ends = line_ends(row, line_end)
    shape.extend(symbols_of(row))
    if ends != 0 { return shape.truncate(at + masks.first_set_bit(ends) + 1) }
  }

  while text.get(shape.size) is some(byte) {
    invariant is_unended_start(shape, text, line_end)

    shape.push(look_up(byte))
    if byte == line_end { return }
  }
}

spec fn is_unended_start(shape: [u8], text: [u8], line_end: u8) -> Bool {
  shape.size <= text.size and every at in 0..shape.size {
    text[at] != line_end and shape[at] == classes.symbol_of(text[at])
  }
}
