// The classes of bytes. A line's shape has one symbol for each of its bytes, including its ending.

pub type LineEnd = u8 where it is '\n' | '\r'

// Returns the symbol for a byte's class. Punctuation stands for itself, apart from the two marks
// that the notation needs: `_` shows a blank, and `#` begins a comment in a list of shapes.
pub table symbol_of(byte: u8) -> u8 {
  '0'..='9'     => '9'
  'A'..='Z'     => 'A'
  'a'..='z'     => 'a'
  ' '           => '_'
  '_'           => 'U'
  '#'           => 'H'
  '\t'          => 'T'
  '\r'          => 'R'
  '\n'          => 'N'
  0..=31 or 127 => 'C'
  128..=255     => 'X'
  else          => byte
}

// A shape is one word of printable ASCII, so it's safe to show and can be read back from a list.
claim every byte: u8 { '!' <= symbol_of(byte) <= '~' and symbol_of(byte) != '#' }

pub fn is_symbol(byte: u8) -> Bool { symbol_of(byte) == byte or "_UHTRNCX".has(byte) }

// No shape that a capture can have is refused in a list.
claim every byte: u8 { is_symbol(symbol_of(byte)) }

const ending = ascii_set("RN")

// The size of a shape without its ending.
pub fn body_size(shape: [u8]) -> Size { shape.trim_end_chars(ending).size }

table name_of(symbol: u8) -> Str? {
  '9'  => "a digit"
  'A'  => "a capital"
  'a'  => "a small letter"
  '_'  => "a blank"
  'U'  => "an underscore"
  'H'  => "a hash mark"
  'T'  => "a tab"
  'R'  => "a CR"
  'N'  => "an LF"
  'C'  => "a control byte"
  'X'  => "a non-ASCII byte"
  '+'  => "a plus sign"
  '-'  => "a minus sign"
  '.'  => "a point"
  ','  => "a comma"
  else => none
}

pub fn named(symbols: [u8]) -> Text {
  if symbols is [symbol] and name_of(symbol) is some(name) { return name }
  "`{symbols.utf8_lossy()}`"
}
