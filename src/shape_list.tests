import ./census { Census }
import ./report

test "comments, blank lines and repeats are passed over" {
  list = "# firmware 2.1\r\n\r\n  +9.9_aN  # grams\r\nAAN\nAAN"
  expect parse(list).keys() == ["+9.9_aN".bytes, "AAN".bytes]
}

test "a reading in place of a shape is refused, with its place" {
  expect parse("AAN\n +9.5_aN\n") fails NotAShape { line: 2, column: 5 }
  expect parse("+9.9 aN") fails NotAShape { line: 1, column: 5 }
}

test "the listed shapes of any capture can be read back as approved" (capture: List<u8>) {
  census = Census.of(capture, each('\n', '\r'))
  var list = List<u8>()
  report.write_shapes(census, text => list.extend(text))
  expect parse(list) == Set.of(census.groups.keys())
}
