// What a plain pass over a capture finds. Claims are stated in these terms, and none of it runs.
import ./classes

pub spec fn shape_of(line: [u8]) -> List<u8> { line.map(byte => classes.symbol_of(byte)) }

// That's all of the text if it has no line end.
pub spec fn first_line(text: [u8], line_end: u8) -> List<u8> {
  text[..(text.find_where(byte => byte == line_end) else (text.size - 1)) + 1]
}
