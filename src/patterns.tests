fn grams() -> Pattern {
  Pattern.of(Model {
    text: "+1.5 g\n",
    twins: Twins { plus: 0, minus: 1, unit: 0 },
    number: Span { from: 1, to: 4 },
    unit: Span { from: 5, to: 6 },
    sign: Sign { column: 0, plus: '+' },
  })
}

fn read_grams(lines: Str) -> (Flicker, Size) {
  grams().read_flicker(lines + "?".repeat(row_bytes), 0)
}

test "a pattern reads each line's sign, and whether it's zero" {
  expect read_grams("+0.0 g\n-0.1 g\n-0.0 g\n+9.0 g\n")
    == (Flicker { minus: 0b0110, nonzero: 0b1010 }, 4)
}

test "a pattern stops at another shape or unit, wherever that is in a row" {
  other = each(",1.5 g\n", " 1.5 g\n", "+1,5 g\n", "+1.5 t\n", "+1.5 g\r\n", "+1.5\n")
  for before in 0..=flicker_lines + 1 {
    lines = "+0.0 g\n".repeat(before) + other + "-1.0 g\n".repeat(9)
    expect read_grams(lines) == (Flicker { minus: 0, nonzero: 0 }, min(before, flicker_lines))
  }
}

test "steady lines end at another state or shape, wherever that is in a row" {
  (next, then_flickers) = each(("+1.5 g\n", true), ("-0.0 g\n", true), ("+0.0 t\n", false))
  for before in 1..20 {
    steady = grams().read_steady("-1.5 g\n".repeat(before) + next + "?".repeat(row_bytes), 0)
    expect steady == Steady { end: 7 * before, has_minus: true, is_zero: false, then_flickers }
  }
}
