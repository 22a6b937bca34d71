import system { FakeStdout }

fn quoted(line: [u8]) -> Text {
  var out: Text = ""
  add_quoted(edit out, line)
  out
}

test "a line is shown with each of its bytes, in printable ASCII" {
  expect quoted("+1.5 \"µ\\\t\u{1b}\r\n") == `"+1.5 \"\xc2\xb5\\\t\x1b\r\n"`
}

test "no byte of a capture reaches the terminal as a control code" (line: List<u8>) {
  expect quoted(line).bytes.all(byte => byte is ' '..='~')
}

test "a small share isn't rounded to nothing" {
  expect [0, 3, 1_250, 500_000, 1_000_000].map(part => percent(part, 1_000_000))
    == ["0%", "0.00030%", "0.13%", "50%", "100%"]
}

fn table_of(lines: [Text]) -> Text {
  usual_table(Census.of(lines.join("\n") + "\n", '\n'), Rules { rare_lines: 0 })
}

fn reading_shown(line: Str) -> Text {
  (table_of([line]).cut_text("\"  reads ").1 else panic("the row has no reading")).trim_suffix("\n")
}

test reading_shown {
  "ST,-0012.50  g\r" => "-0012.50 g"
  "+   12,5;ct"      => "12,5 ct"
  "-  .012g"         => "-.012 g"
  "-0.00   "         => "-0.00"
  "100. %"           => "100. %"
  "250 µg"           => `250 \xc2\xb5g`
  "Err 04"           => "nothing"
  ""                 => "nothing"
}

test "one very long shape doesn't widen the table's other rows" {
  expect table_of(["1 g", "22 kg", "\0".repeat(5_000)]).starts_with(table_of(["1 g", "22 kg"]))
}

test "a report grows no faster than the lines that it shows" (sizes: List<u16>, has_findings: Bool)
    with Stdout = FakeStdout.new() {
  lines = sizes.first_items(20).map(size => "\0".repeat(size % 4_096) + "\n")
  census = Census.of(lines.join("") + lines.first_items(10).join(""), '\n')
  rules = Rules { rare_lines: Int(has_findings) }
  var output = Output.new()
  print_survey(edit output, census, rules, Survey.of(census, rules))

  // A byte takes four columns, and its symbol one. A finding may also show a usual shape twice.
  longest = lines.map(line => line.size).max() else 0
  findings = census.groups.count((_, group) => group.lines <= rules.rare_lines)
  expect Stdout.out.size <= 500 + lines.sum(line => 500 + 5 * line.size) + findings * 2 * longest
}

test "findings are written once each and in order, however many rounds they take"
    with Stdout = FakeStdout.new() {
  count = each(batch_findings + 1, round_findings, 2 * round_findings + 1)
  lines = List.filled_by(count, at => at.to_radix(2).replace("0", "a") + "\n")
  census = Census.of(lines.join(""), '\n')
  var output = Output.new()
  print_findings(edit output, census, Survey.of(census, Rules { rare_lines: 1 }))
  out = Stdout.out
  findings = out.split_bytes("\nFinding ")[1..]
  expect findings.size == count
  for at, finding in findings {
    expect finding.starts_with("{at + 1}: ") and finding.contains(", line {at + 1}\n")
  }
}
