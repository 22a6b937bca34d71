fn table_of(lines: [Text]) -> Text {
  usual_table(Census.of(lines.join("\n") + "\n", '\n'), Rules { rare_lines: 0 })
}

fn reading_shown(line: Str) -> Text {
  (table_of([line]).cut_text("\"  reads ").1 else panic("the row has no reading")).trim_suffix("\n")
}

test reading_shown {
  "ST,-0012.50  g\r" => "-0012.50 g"
  "+   12,5;ct"      => "12,5 ct"
  "-  .012g"         => "-.012 g"
  "-0.00   "         => "-0.00"
  "100. %"           => "100. %"
  "250 µg"           => `250 \xc2\xb5g`
  "Err 04"           => "nothing"
  ""                 => "nothing"
}

test "one very long shape doesn't widen the table's other rows" {
  expect table_of(["1 g", "22 kg", "\0".repeat(5_000)]).starts_with(table_of(["1 g", "22 kg"]))
}
