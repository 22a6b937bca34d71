import sim
import system { FakeDisk }
import ./plain { Scrap }
import ./samples

with Fs, Disk, FileInfo, FileControl = FakeDisk.new()

fn expect_same_as_whole(text: [u8], line_end: u8, piece_bytes: PieceBytes) {
  Fs.files["capture"] = text
  expect identical_census(count("capture", line_end, piece_bytes), Census.of(text, line_end))
}

// Only the division into sections may differ.
fn identical_census(a: Census, b: Census) -> Bool {
  (a.groups, a.groups.keys(), a.units, a.lines, a.bytes, samples.line_states(a))
    == (b.groups, b.groups.keys(), b.units, b.lines, b.bytes, samples.line_states(b))
}

test "it doesn't matter where the pieces are cut" (scraps: List<Scrap>, size: u8) {
  expect_same_as_whole(plain.capture_of(scraps), each('\n', '\r'), Int(size) + 1)
}

test "a byte-order mark and a last line with no ending are kept" {
  expect_same_as_whole("\u{feff}1 g\r\n\n\n22 g\r\n3", '\n', each(1..20))
}

test "with faults, and pieces that finish in any order, the count is whole or it fails" {
  text = "+1.5 g\n-1.5 g\n+2.0 g\nOL\n+2.5 g\n"
  Fs.files["capture"] = text.bytes
  simulate(() => {
    counted = count("capture", '\n', 5) catch _ { return }
    expect identical_census(counted, Census.of(text, '\n'))
  })
}
