fn only(at: Size, take change: Change) -> List<Slip> { [Slip { at, change }] }

test "a symbol that's lost, added or replaced is one slip" {
  expect between("+9.9N", "+9.9N") == []
  expect between("+9.9N", "+99N") == only(2, :missing(".".bytes))
  expect between("+9.9N", "+-9.9N") == only(1, :extra("-".bytes))
  expect between("+9.9N", "+9,9N") == only(2, :replaced(".".bytes, ",".bytes))
  expect between("+9.9_aRN", "+9") == only(2, :missing(".9_aRN".bytes))
}

test "a misplaced sign has moved, and isn't one that's lost and another that's added" {
  expect between("-___9.9N", "___-9.9N") == only(0, :moved_right('-', "___".bytes))
  expect between("___-9.9N", "-___9.9N") == only(0, :moved_left('-', "___".bytes))
  expect between("-_9.9_N", "__9.9-N") == only(0, :swapped('-', "_9.9".bytes, '_'))
}

test "a sign or a point moves past its neighbor, and not the other way round" {
  expect between("-_9N", "_-9N") == only(0, :moved_right('-', "_".bytes))
  expect between("99.9N", "9.99N") == only(1, :moved_left('.', "9".bytes))
}

test "two slips are told apart, whether the small one is first or last" {
  expect between("A,-___9.9RN", "A,___-9.9N")
    == only(2, :moved_right('-', "___".bytes)) + only(9, :missing("R".bytes))
  expect between("A,-___9.9RN", "X,___-9.9RN")
    == only(0, :replaced("A".bytes, "X".bytes)) + only(2, :moved_right('-', "___".bytes))
}

test "a symbol that's moved anywhere is found as one move" {
  usual = "AA,+__99.999_aRN"
  from = each(0..usual.size)
  for to in 0..usual.size {
    var rare = copy usual.bytes
    symbol = rare.remove(from)
    rare.insert(to, symbol)
    expect cost(between(usual, rare)) == if rare == usual.bytes { 0 } else { 1 }
  }
}

test "a symbol between two slips isn't said to have changed" {
  expect between("+9.9N", "-99N")
    == only(0, :replaced("+".bytes, "-".bytes)) + only(2, :missing(".".bytes))
}
