fn quoted(line: [u8]) -> Text {
  var out: Text = ""
  add_quoted(edit out, line)
  out
}

test "a line is shown with each of its bytes, in printable ASCII" {
  expect quoted("+1.5 \"µ\\\t\u{1b}\r\n") == `"+1.5 \"\xc2\xb5\\\t\x1b\r\n"`
}

test "no byte of a capture reaches the terminal as a control code" (line: List<u8>) {
  expect quoted(line).bytes.all(byte => byte is ' '..='~')
}

test "a small share isn't rounded to nothing" {
  expect [0, 3, 1_250, 500_000, 1_000_000].map(part => percent(part, 1_000_000))
    == ["0%", "0.00030%", "0.13%", "50%", "100%"]
}
