import system { FakeStdout }
import ../census { Census }
import ../output { Output }
import ../survey { Rules, Survey }

test "findings are written once each and in order, however many rounds they take"
    with Stdout = FakeStdout.new() {
  count = each(batch_findings + 1, round_findings, 2 * round_findings + 1)
  lines = List.filled_by(count, at => at.to_radix(2).replace("0", "a") + "\n")
  census = Census.of(lines.join(""), '\n')
  var output = Output.new()
  print_findings(edit output, census, Survey.of(census, Rules { rare_lines: 1 }))
  out = Stdout.out
  findings = out.split_bytes("\nFinding ")[1..]
  expect findings.size == count
  for at, finding in findings {
    expect finding.starts_with("{at + 1}: ") and finding.contains(", line {at + 1}\n")
  }
}
