// How a text's lines follow from those of its pieces.
part of plain_pass

pub proof fn lines_join(front: [u8], back: [u8], line_end: u8) {
  require is_whole_lines(front, line_end)
  decreases front.size
  claim lines_of(front + back, line_end) == lines_of(front, line_end) + lines_of(back, line_end)

  if not front.is_empty() {
    line = first_line(front, line_end)
    lines_join(front[line.size..], back, line_end)
  }
}

pub proof fn one_line(text: [u8], line_end: u8) {
  require text.size > 0, every at in 0..text.size - 1 { text[at] != line_end }
  claim lines_of(text, line_end) == [text]
}

// A line end is the only byte in its class.
pub proof fn shape_shows_ending(text: [u8], line_end: classes.LineEnd) {
  claim is_one_line(text, line_end) == is_one_line(shape_of(text), classes.symbol_of(line_end))
}
