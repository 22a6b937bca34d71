import ./census { Census }
import ./report

test "comments, blank lines and repeats are passed over" {
  list = "# firmware 2.1\r\n\r\n  +9.9_aN  # grams\r\nAAN\nAAN"
  expect parse(list).keys() == ["+9.9_aN".bytes, "AAN".bytes]
}

test "a reading in place of a shape is refused, with its place" {
  expect parse("AAN\n +9.5_aN\n") fails NotAShape { line: 2, column: 5 }
  expect parse("+9.9 aN") fails NotAShape { line: 1, column: 5 }
}

test "the listed shapes of any capture can be read back as approved" (capture: List<u8>) {
  census = Census.of(capture, each('\n', '\r'))
  var list = List<u8>()
  report.write_shapes(census, text => list.extend(text))
  expect parse(list) == Set.of(census.groups.keys())
}

table Ending | text: Str {
  cr         | "\r"
  lf         | "\n"
  cr_lf      | "\r\n"
}

data ListLine { digits: Int where 0 <= it <= 5, is_padded: Bool, has_comment: Bool, ending: Ending }

test "any ending closes a line and its comment, and counts once" (lines: List<ListLine>) {
  var list: Text = "", shapes = Set<List<u8>>()
  for line in lines {
    shape = "9".repeat(line.digits)
    if not shape.is_empty() { shapes.add(shape.bytes) }

    list.add(shape)
    if line.has_comment { list.add("# 1 line") }

    // An LF straight after a CR would be part of that line's ending.
    if line.is_padded or (list.ends_with("\r") and line.ending == :lf) { list.add(" ") }
    list.add(line.ending.text)
  }

  expect parse(list) == shapes
  expect parse(list + " 95") fails NotAShape { line: lines.size + 1, column: 3 }
}
