import ./slips

test "a line is shown with each of its bytes, in printable ASCII" {
  expect quoted("+1.5 \"µ\\\t\u{1b}\r\n") == `"+1.5 \"\xc2\xb5\\\t\x1b\r\n"`
}

test "no byte of a capture reaches the terminal as a control code" (line: List<u8>) {
  expect quoted(line).bytes.all(byte => byte is ' '..='~')
}

fn worded(rare: Str) -> Text {
  slips.between("-__9.9_a_RN", rare).map(slip => slip_text(slip, false)).join("; ")
}

test "slips are put in words, with columns that count from 1" {
  expect worded("__-9.9_a_RN") == "a minus sign moved from column 1 to 3"
  expect worded("-__.99_a_RN") == "a point moved from column 5 to 4"
  expect worded("___9.9_a-RN") == "a minus sign at column 1 changed places with a blank at 9"
  expect worded("-__9.9") == "`_a_RN` is missing at column 7"
  expect worded("-__9?9_a_RN") == "a point became `?` at column 5"
  expect worded("C-__9.9_a_N")
    == "a control byte is extra at column 1; a CR is missing at column 10"
}

test "a small share isn't rounded to nothing" {
  expect [0, 3, 1_250, 500_000, 1_000_000].map(part => percent(part, 1_000_000))
    == ["0%", "0.00030%", "0.13%", "50%", "100%"]
}
