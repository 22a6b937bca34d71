test "a line is shown with each of its bytes, in printable ASCII" {
  expect quoted("+1.5 \"µ\\\t\u{1b}\r\n") == `"+1.5 \"\xc2\xb5\\\t\x1b\r\n"`
}

test "no byte of a capture reaches the terminal as a control code" (line: List<u8>) {
  expect quoted(line).bytes.all(byte => byte is ' '..='~')
}
