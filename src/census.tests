import ./plain { PlainGroup, Scrap }

fn expect_plain_census(capture: [u8], line_end: u8) {
  census = Census.of(capture, line_end)
  groups = census.groups.map((shape, group) => {
    Line { number, offset, text } = group.first
    PlainGroup { shape, lines: group.lines, number, offset, text }
  })

  expect groups == plain.groups_of(capture, line_end)
  expect census.lines == plain.lines_of(capture, line_end).size
  expect census.bytes == capture.size
}

test "lines that differ only within their classes share a shape" {
  census = Census.of("+1.5 g\n-1.5 g\n+2.0 t\n", '\n')
  expect census.groups.keys() == ["+9.9_aN".bytes, "-9.9_aN".bytes]
  expect census.groups.value_at(0).lines == 2
  expect census.groups.value_at(1).first == Line { number: 2, offset: 7, text: "-1.5 g\n".bytes }
}

test "empty lines and a last line with no ending are counted" {
  expect_plain_census(each("", "\n", "\n\n", "1", "1\n1", "1\r\n1\n\r"), each('\n', '\r'))
}

test "readings are counted as by a plain pass" (scraps: List<Scrap>) {
  expect_plain_census(plain.capture_of(scraps), each('\n', '\r'))
}

test "any bytes are counted as by a plain pass" (capture: List<u8>) {
  expect_plain_census(capture, each('\n', '\r'))
}
