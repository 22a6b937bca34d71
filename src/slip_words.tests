fn slip_text(slip: Slip) -> Text {
  var out: Text = ""
  add_with_columns(edit out, slip)
  out
}

fn worded(rare: Str) -> Text {
  found = slips.between("-__9.9_a_RN", rare) else panic("any account is allowed")
  found.map(slip => slip_text(slip)).join("; ")
}

test "slips are put in words, with columns that count from 1" {
  expect worded("__-9.9_a_RN") == "a minus sign moved from column 1 to 3"
  expect worded("-__.99_a_RN") == "a point moved from column 5 to 4"
  expect worded("___9.9_a-RN") == "a minus sign at column 1 changed places with a blank at 9"
  expect worded("-__9.9_a_NR") == "a CR moved from column 10 to 11"
  expect worded("-__9.9") == "`_a_RN` is missing at column 7"
  expect worded("-__9?9_a_RN") == "a point became `?` at column 5"
  expect worded("C-__9.9_a_N")
    == "a control byte is extra at column 1; a CR is missing at column 10"
}
