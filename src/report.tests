import system { FakeStdout }

test "a report grows no faster than the lines that it shows" (sizes: List<u16>, has_findings: Bool)
    with Stdout = FakeStdout.new() {
  lines = sizes.first_items(20).map(size => "\0".repeat(size % 4_096) + "\n")
  census = Census.of(lines.join("") + lines.first_items(10).join(""), '\n')
  rules = Rules { rare_lines: Int(has_findings) }
  var output = Output.new()
  print_survey(edit output, census, rules, Survey.of(census, rules))

  // A byte takes four columns, and its symbol one. A finding may also show a usual shape twice.
  longest = lines.map(line => line.size).max() else 0
  findings = census.groups.count((_, group) => group.lines <= rules.rare_lines)
  expect Stdout.out.size <= 500 + lines.sum(line => 500 + 5 * line.size) + findings * 2 * longest
}
