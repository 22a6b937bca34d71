// What a plain pass over a capture finds. Claims are stated in these terms, and none of it runs.
part proofs/plain_pass

import ./classes

pub spec fn shape_of(line: [u8]) -> List<u8> { line.map(byte => classes.symbol_of(byte)) }

// That's all of the text if it has no line end.
pub spec fn first_line(text: [u8], line_end: u8) -> List<u8> {
  text[..(text.find_where(byte => byte == line_end) else (text.size - 1)) + 1]
}

// Each line keeps its ending, though the last may have none.
pub spec fn lines_of(text: [u8], line_end: u8) -> List<List<u8>> {
  decreases text.size

  if text.is_empty() { return [] }
  line = first_line(text, line_end)
  [line] + lines_of(text[line.size..], line_end)
}

pub spec fn size_of(lines: [List<u8>]) -> Int { lines.sum(line => line.size) }

pub spec fn count(lines: [List<u8>], shape: [u8]) -> Int {
  lines.count(line => shape_of(line) == shape)
}

// Says whether the text's only line end is its last byte.
pub spec fn is_one_line(text: [u8], line_end: u8) -> Bool {
  text.size > 0 and every at, byte in text { (byte == line_end) == (at == text.size - 1) }
}

pub spec fn is_whole_lines(text: [u8], line_end: u8) -> Bool {
  text.is_empty() or text[text.size - 1] == line_end
}

// The lines are the whole text, with nothing lost or repeated.
pub proof fn lines_make_up_text(text: [u8], line_end: u8) {
  decreases text.size
  claim lines_of(text, line_end).flat_map(line => line) == text
  claim size_of(lines_of(text, line_end)) == text.size

  if not text.is_empty() {
    lines_make_up_text(text[first_line(text, line_end).size..], line_end)
  }
}

// Each line stands in the text just after those before it, and so just after a line end.
pub proof fn line_is_at_offset(text: [u8], line_end: u8, at: Int) {
  require 0 <= at < lines_of(text, line_end).size
  decreases text.size

  spec offset = size_of(lines_of(text, line_end)[..at])
  claim 0 <= offset < text.size
    and is_whole_lines(text[..offset], line_end)
    and first_line(text[offset..], line_end) == lines_of(text, line_end)[at]

  if at > 0 {
    line = first_line(text, line_end)
    rest = text[line.size..]
    line_is_at_offset(rest, line_end, at - 1)
    prove lines_of(text, line_end)[..at] == [line] + lines_of(rest, line_end)[..at - 1]
  }
}
