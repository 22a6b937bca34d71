// A plain pass over a capture, a byte at a time, which shares only layout.find with the program.
import ./layout { Span }

pub data PlainGroup { shape: List<u8>, lines: Int, number: Int, offset: Int, text: List<u8> }

pub fn lines_of(capture: [u8], line_end: u8) -> List<List<u8>> {
  var lines = List<List<u8>>(), line = List<u8>()
  for byte in capture {
    line.push(byte)
    if byte == line_end { lines.push(replace(edit line, [])) }
  }

  if not line.is_empty() { lines.push(line) }
  lines
}

pub fn shape_of(line: [u8]) -> List<u8> {
  line.map(byte => {
    if " _#\t\r\n".bytes.find(byte) is some(at) { return "_UHTRN"[at] }
    if byte.is_digit() { return '9' }
    if byte.is_letter() {
      return if byte < 'a' { 'A' } else { 'a' }
    }

    if byte > 127 { 'X' } else if byte < 32 or byte == 127 { 'C' } else { byte }
  })
}

pub fn groups_of(capture: [u8], line_end: u8) -> List<PlainGroup> {
  var groups = List<PlainGroup>(), offset = 0
  for index, text in lines_of(capture, line_end) {
    shape = shape_of(text)
    if groups.find_where(group => group.shape == shape) is some(at) {
      groups[at].lines += 1
    } else {
      groups.push(PlainGroup { shape, lines: 1, number: index + 1, offset, text })
    }

    offset += text.size
  }

  groups
}

// A short line gives those columns that it has.
pub fn in_columns(line: [u8], columns: Span) -> [u8] {
  line[min(columns.from, line.size)..min(columns.to, line.size)]
}

pub data LineState { shape: List<u8>, unit: List<u8>, is_zero: Bool }

pub fn states_of(
  capture: [u8],
  line_end: u8,
  columns: Span = layout.whole_line,
) -> List<LineState> {
  lines_of(capture, line_end).map(line => {
    shape = shape_of(line)
    text = in_columns(line, columns)
    found = layout.find(shape_of(text)) else return LineState { shape, unit: [], is_zero: true }
    is_zero = not text[found.number.from..found.number.to].any(byte => byte is '1'..='9')
    LineState { shape, unit: text[found.unit.from..found.unit.to], is_zero }
  })
}

pub fn is_below_zero(line: [u8], columns: Span = layout.whole_line) -> Bool? {
  text = in_columns(line, columns)
  found = try layout.find(shape_of(text))
  found.has_minus and text[found.number.from..found.number.to].any(byte => byte is '1'..='9')
}

// Says whether the last line reads below zero, and the last usual reading before it doesn't.
pub fn ends_in_dip(lines: [List<u8>], flagged_shapes: [List<u8>], columns: Span) -> Bool {
  usual = lines.filter(line => not flagged_shapes.has(shape_of(line)))
  is_below_zero(lines[lines.size - 1], columns) == true
    and usual.filter_map(line => is_below_zero(line, columns)).last() != true
}

// Generated captures are made of these, so that shapes repeat and lines cross the vector blocks.
pub table Scrap | text: Str {
  positive      | "ST,+0012.34  g\r\n"
  other_digits  | "US,+0000.01  g\r\n"
  zero          | "ST,+0000.00  g\r\n"
  negative      | "ST,-0000.02  g\r\n"
  coarse        | "ST,+00120.3  g\r\n"
  kilograms     | "ST,+0000.12 kg\r\n"
  carats        | "ST,+0061.70 ct\r\n"
  decimal_comma | "ST,+0012,34  g\r\n"
  marked_zero   | "ST,+000.0[0]  g\r\n"
  marked        | "ST,-0000.0/1 kg\r\n"
  no_unit       | "US,+0012.30   \r\n"
  overload      | "OL\r\n"
  cut_short     | "ST,+00"
  long_prefix   | "2027-01-07 12:00:00.125 bench four, port two: "
  line_feed     | "\n"
  micro         | "µ"
}

pub fn capture_of(scraps: [Scrap]) -> List<u8> {
  scraps.map(scrap => scrap.text).join("").into_bytes()
}
