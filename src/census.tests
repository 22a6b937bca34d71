import ./plain { PlainGroup, Scrap }
import ./samples

fn expect_plain_census(capture: [u8], line_end: u8, columns: Span = layout.whole_line) {
  census = Census.of(capture, line_end, columns)
  groups = census.groups.map((shape, group) => {
    Line { number, offset, text } = group.first
    PlainGroup { shape, lines: group.lines, number, offset, text }
  })

  expect groups == plain.groups_of(capture, line_end)
  expect census.lines == plain.lines_of(capture, line_end).size
  expect census.bytes == capture.size
  expect samples.line_states(census) == plain.states_of(capture, line_end, columns)
}

test "lines that differ only within their classes share a shape" {
  census = Census.of("+1.5 g\n-1.5 g\n+2.0 t\n", '\n')
  expect census.groups.keys() == ["+9.9_aN".bytes, "-9.9_aN".bytes]
  expect census.groups.value_at(0).lines == 2
  expect census.groups.value_at(1).first == Line { number: 2, offset: 7, text: "-1.5 g\n".bytes }
}

test "empty lines and a last line with no ending are counted" {
  expect_plain_census(each("", "\n", "\n\n", "1", "1\n1", "1\r\n1\n\r"), each('\n', '\r'))
}

test "readings are counted as by a plain pass" (scraps: List<Scrap>) {
  expect_plain_census(plain.capture_of(scraps), each('\n', '\r'))
}

test "a soak test is counted as by a plain pass" (seed: u64) {
  expect_plain_census(samples.soak(seed), each('\n', '\r'))
}

test "a soak test is counted as by a plain pass, whichever columns have the reading" (seed: u64) {
  (soak, columns) = samples.soak_and_columns(seed)
  expect_plain_census(soak, '\n', columns)
}

test "any bytes are counted as by a plain pass" (capture: List<u8>) {
  expect_plain_census(capture, each('\n', '\r'))
}

test "one changed byte is noticed in any column, in lines on both sides of a row's size" {
  line = "-0.00 kg\r\n".pad_start(each(10, 32, 33, 63, 64, 65))
  byte: u8 = each('1', 'x', '\n')
  for column in 0..line.size {
    var capture = line.repeat(24).into_bytes()
    capture[2 * line.size + column] = byte
    capture[14 * line.size + column] = byte  // By now the line has a pattern.
    expect_plain_census(capture, '\n')
  }
}

test "a steady reading takes few runs, however long it lasts" {
  census = Census.of("1 g\n".repeat(140_000), '\n')
  runs = census.sections.flat_map(section => section.runs)
  expect runs.size <= 4
  expect runs.sum(run => Int(run.lines)) == 140_000
}

test "a restless capture is kept in several sections" {
  capture = "1 g\n22 kg\n0 g\n".repeat(3_000)
  expect Census.of(capture, '\n').sections.size > 1
  expect_plain_census(capture, '\n')
}

test "a flicker may last longer than a run, and than a section" {
  // A section that fills up within one pattern is closed when the next piece comes.
  capture = "+0.\n+1.\n-1.\n".repeat(90_000).into_bytes()
  var counting = Counter.new('\n', layout.whole_line)
  counted = counting.add(capture[..1_000_000])
  census = counting.finish(capture[counted..])
  expect census.sections.size == 2
  expect census.groups.map((_, group) => group.lines) == [180_000, 90_000]
  var cursor = Cursor.new()
  for line in 0..census.lines by 7 {
    state = cursor.state_at(census.sections, line)
    expect (Int(state.group), state.is_zero) == (line % 3 / 2, line % 3 == 0)
  }
}

test "there may be more steady shapes and units than there's room for patterns" {
  var capture = ""
  for n in 0..150 {
    capture += "{n.to_radix(2).replace("0", ":")} 1 g\n".repeat(10)
    capture += "1 {Char(u8(65 + n % 26))}\n".repeat(10)
  }

  expect_plain_census(capture, '\n')
}

fn neighbors_in(census: Census) -> List<List<Int>> { census.neighbors().map(it => it.groups()) }

test "a group's neighbors are those of its first line" {
  expect neighbors_in(Census.of("1\n1\na\n-\na\n+\n", '\n')) == [[1], [0, 2], [1, 1], [1]]
}

test "neighbors are found across batches" {
  count = 2 * neighbor_batch + 2
  census = Census.of(List.filled_by(count, n => "a".repeat(n) + "\n").join(""), '\n')
  expect neighbors_in(census)[1..count - 1] == List.filled_by(count - 2, n => copy [n, n + 2][..])
}

test "a neighbor has to be within reach" {
  expect neighbors_in(Census.of("1\n".repeat(65_535) + "a\n", '\n')) == [[1], [0]]
  expect neighbors_in(Census.of("1\n".repeat(65_536) + "a\n", '\n')) == [[0], [0]]
}

test "neighbors are found as by reading each line" (seed: u64) {
  capture = samples.soak(seed)
  census = samples.census_in_parts(capture, seed)
  states = plain.states_of(capture, '\n')
  for group, found in neighbors_in(census) {
    first = try states.find_where(state => state.shape == census.groups.key_at(group))
    beside = [states.get(first - 1), states[first..].first_where(state => state != states[first])]
    expect found.map(at => copy census.groups.key_at(at))
      == beside.filter_map(state => state?.shape)
  }
}
