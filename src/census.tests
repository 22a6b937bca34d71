import ./plain { PlainGroup, Scrap }

fn expect_plain_census(capture: [u8], line_end: u8) {
  census = Census.of(capture, line_end)
  groups = census.groups.map((shape, group) => {
    Line { number, offset, text } = group.first
    PlainGroup { shape, lines: group.lines, number, offset, text }
  })

  expect groups == plain.groups_of(capture, line_end)
  expect census.lines == plain.lines_of(capture, line_end).size
  expect census.bytes == capture.size
  expect line_states(census) == plain.lines_of(capture, line_end).map(line => plain_state(line))
}

data LineState { shape: List<u8>, unit: List<u8>, is_zero: Bool }

fn line_states(census: Census) -> List<LineState> {
  census.runs.flat_map(run => {
    shape = census.groups.key_at(run.group)
    unit = census.units.key_at(run.unit)
    List.filled(run.lines, LineState { shape, unit, is_zero: run.is_zero })
  })
}

fn plain_state(line: [u8]) -> LineState {
  shape = plain.shape_of(line)
  found = layout.find(shape) else return LineState { shape, unit: [], is_zero: true }
  is_zero = not line[found.number.from..found.number.to].any(byte => byte is '1'..='9')
  LineState { shape, unit: line[found.unit.from..found.unit.to], is_zero }
}

test "lines that differ only within their classes share a shape" {
  census = Census.of("+1.5 g\n-1.5 g\n+2.0 t\n", '\n')
  expect census.groups.keys() == ["+9.9_aN".bytes, "-9.9_aN".bytes]
  expect census.groups.value_at(0).lines == 2
  expect census.groups.value_at(1).first == Line { number: 2, offset: 7, text: "-1.5 g\n".bytes }
}

test "empty lines and a last line with no ending are counted" {
  expect_plain_census(each("", "\n", "\n\n", "1", "1\n1", "1\r\n1\n\r"), each('\n', '\r'))
}

test "readings are counted as by a plain pass" (scraps: List<Scrap>) {
  expect_plain_census(plain.capture_of(scraps), each('\n', '\r'))
}

test "any bytes are counted as by a plain pass" (capture: List<u8>) {
  expect_plain_census(capture, each('\n', '\r'))
}

test "one changed byte is noticed in any column, in lines on both sides of a block's size" {
  line = "-0.00 kg\r\n".pad_start(each(10, 32, 33, 63, 64, 65))
  byte: u8 = each('1', 'x', '\n')
  for column in 0..line.size {
    var capture = line.repeat(10).into_bytes()
    capture[2 * line.size + column] = byte
    expect_plain_census(capture, '\n')
  }
}

test "a steady reading takes few runs, however long it lasts" {
  census = Census.of("1 g\n".repeat(140_000), '\n')
  expect census.runs.size <= 4
  expect census.runs.sum(run => Int(run.lines)) == 140_000
}

test "a group's neighbors are those of its first line" {
  expect Census.of("1\n1\na\n-\na\n+\n", '\n').neighbors() == [[1], [0, 2], [1, 1], [1]]
}
