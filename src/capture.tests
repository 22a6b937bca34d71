import sim
import system { FakeDisk, FakeStdin }
import ./plain { Scrap }
import ./samples

with Fs, Disk, FileInfo, FileControl = FakeDisk.new()

// A small file, or a pipe, is read as a stream, and a large file in parts.
fn expect_same_as_whole(
  text: [u8],
  line_end: u8,
  buffer: Positive,
  part: Positive,
  columns: Span = layout.whole_line,
) {
  Fs.files["capture"] = text
  whole = Census.of(text, line_end, columns)
  for least_part in [part, text.size + 1] {
    sizes = Sizes { buffer, least_part, largest_part: least_part }
    expect identical_census(count("capture", line_end, columns, sizes), whole)
  }

  with Stdin = FakeStdin.new(text) {
    expect identical_census(count(none, line_end, columns, Sizes { buffer }), whole)
  }
}

// Only the division into sections may differ.
fn identical_census(a: Census, b: Census) -> Bool {
  (a.groups, a.groups.keys(), a.units, a.lines, a.bytes, samples.line_states(a))
    == (b.groups, b.groups.keys(), b.units, b.lines, b.bytes, samples.line_states(b))
}

test "readings count the same wherever they're cut" (scraps: List<Scrap>, buffer: u8, part: u8) {
  expect_same_as_whole(plain.capture_of(scraps), each('\n', '\r'), Int(buffer) + 1, Int(part) + 1)
}

test "a soak test counts the same wherever the pieces are cut" (seed: u64, buffer: u8, part: u8) {
  expect_same_as_whole(samples.soak(seed), '\n', 50 + 7 * Int(buffer), 300 + 21 * Int(part))
}

test "a line that's cut between pieces is read in the same columns" (
  seed: u64,
  buffer: u8,
  part: u8,
) {
  (soak, columns) = samples.soak_and_columns(seed)
  expect_same_as_whole(soak.trim_end(), '\n', 50 + 7 * Int(buffer), 300 + 21 * Int(part), columns)
}

test "a byte-order mark and a last line with no ending are kept" {
  expect_same_as_whole("\u{feff}1 g\r\n\n\n22 g\r\n3", '\n', each(1, 4), each(1..20))
}

test "with faults, and pieces that finish in any order, the count is whole or it fails" {
  text = "+1.5 g\n-1.5 g\n+2.0 g\nOL\n+2.5 g\n"
  Fs.files["capture"] = text.bytes
  sizes = Sizes { buffer: 3, least_part: each(5, 99), largest_part: 5 }
  simulate(() => {
    counted = count("capture", '\n', layout.whole_line, sizes) catch _ { return }
    expect identical_census(counted, Census.of(text, '\n'))
  })
}

test "a file that ends before the size that it had is an error" {
  Fs.files["capture"] = "1 g\n2 g\n".bytes
  file = io.open("capture")
  expect count_in_parts(file, 9, '\n', layout.whole_line, Sizes { least_part: 3 }) fails io.Error {
    reason: :busy,
    ..,
  }
}

test "a pipe that fails is an error" with Stdin = FakeStdin.new("1 g\n") {
  Stdin.read_into.answer_next(each(:failed(:other), :timed_out, :canceled, :malformed))
  expect count(none, '\n', layout.whole_line) fails io.Error { path: "standard input", .. }
}
