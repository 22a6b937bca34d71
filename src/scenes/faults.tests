// How `--faults` gathers the findings.
import server/scenarios { CommandResult }
import ../main { run }
import ../samples
import ./expected { event_table, verdicts }

with scenarios

test "a slip that occurs once in each unit is one fault, which coincides" {
  input = "+  5.00 g\n".repeat(10)
    + "  -5.00 g\n"
    + "-  5.00 g\n".repeat(10)
    + "-  5.00 ct\n".repeat(10)
    + "  -5.00 ct\n"
    + "+  5.00 ct\n".repeat(10)
    + "+  5.00 ozt\n".repeat(10)
    + "  -5.00 ozt\n"
    + "-  5.00 ozt\n".repeat(10)
  stdout = """
    63 lines in 9 shapes. A shape is rare if it has at most 1 line.

    lines  status  shape         first line
       10  common  +__9.99_aN    "+  5.00 g\\n"  reads 5.00 g
       10  common  -__9.99_aN    "-  5.00 g\\n"  reads -5.00 g
       10  common  -__9.99_aaN   "-  5.00 ct\\n"  reads -5.00 ct
       10  common  +__9.99_aaN   "+  5.00 ct\\n"  reads 5.00 ct
       10  common  +__9.99_aaaN  "+  5.00 ozt\\n"  reads 5.00 ozt
       10  common  -__9.99_aaaN  "-  5.00 ozt\\n"  reads -5.00 ozt

    {event_table(zero: (3, "14%"), unit: (2, "6.3%"))}

    Fault 1: a minus sign moved (3 lines in 3 shapes)
      bursts at line   11, 32, 53
      {verdicts(zero: "coincides: 3 of 3 near, against 14% of all lines")}
      finding 1        1 line  offset 100, line 11  "  -5.00 g\\n"
      finding 2        1 line  offset 320, line 32  "  -5.00 ct\\n"
      finding 3        1 line  offset 561, line 53  "  -5.00 ozt\\n"

    3 findings in 1 fault.

    """
  expect run("--faults --window 1 capture", files: [("capture", input)])
    == CommandResult { exit_code: 1, stdout }
}

test "with no findings there are no faults" {
  input = "+  5.000 g\n+  5.000 g\n"
  stdout = """
    2 lines in 1 shape. A shape is rare if it has at most 1 line.

    lines  status  shape        first line
        2  common  +__9.999_aN  "+  5.000 g\\n"  reads 5.000 g

    {event_table()}

    0 findings in 0 faults.

    """
  expect run("--faults", input) == CommandResult { stdout }
}

test "faults and a list of shapes can't both be asked for" {
  refused = run("--faults --shapes", input: "+  5.000 g\n")
  expect refused.exit_code == 2 and refused.stdout == "" and refused.stderr.contains("--faults")
}

test "each finding takes the first name that fits" {
  input = "+  5.000 g\n+  5.0\u{1}0 g\n+  5.000 g\nErr 54\n+  5.000 g\n+  5.000 \u{7f}\n"
    + "+  5.000 g\n+  5.+  5.000 g\n+  5.000 g\n\u{2}\u{3}\n+  5.000 g\n+  5.00 g\n"
    + "+  5.000 g\nOL\n+  5.000 g\n  +5.000 g\n+  5.000 g\n+  5,000 G\n+  5.000 g\n"
  stdout = """
    19 lines in 10 shapes. A shape is rare if it has at most 1 line.

    lines  status  shape        first line
       10  common  +__9.999_aN  "+  5.000 g\\n"  reads 5.000 g

    {event_table()}

    Fault 1: a plus sign moved (1 line in 1 shape)
      bursts at line   16
      {verdicts()}
      finding 8        1 line  offset 149, line 16  "  +5.000 g\\n"

    Fault 2: unexplained (2 lines in 2 shapes)
      bursts at line   4, 14
      {verdicts()}
      finding 2        1 line  offset 33, line 4  "Err 54\\n"
      finding 7        1 line  offset 135, line 14  "OL\\n"

    Fault 3: a line never ended (1 line in 1 shape)
      bursts at line   8
      {verdicts()}
      finding 4        1 line  offset 73, line 8  "+  5.+  5.000 g\\n"

    Fault 4: a digit is missing (1 line in 1 shape)
      bursts at line   12
      {verdicts()}
      finding 6        1 line  offset 114, line 12  "+  5.00 g\\n"

    Fault 5: a point became a comma and a small letter became a capital (1 line in 1 shape)
      bursts at line   18
      {verdicts()}
      finding 9        1 line  offset 171, line 18  "+  5,000 G\\n"

    Fault 6: stray bytes (3 lines in 3 shapes)
      bursts at line   2, 6, 10
      {verdicts()}
      finding 1        1 line  offset 11, line 2  "+  5.0\\x010 g\\n"
      finding 3        1 line  offset 51, line 6  "+  5.000 \\x7f\\n"
      finding 5        1 line  offset 100, line 10  "\\x02\\x03\\n"

    9 findings in 6 faults.

    """
  expect run("--faults --window 0", input) == CommandResult { exit_code: 1, stdout }
}

test "bytes are stray only if the usual shape has fewer" {
  input = "+  5.0 µg\n+  5.0 µg\n  +5.0 µg\n+  5.0 µg\n +15.0 µg\n+  5.0 µg\n+  5.0 µµg\n"
    + "+  5.0 µg\n+  5.0 µ\n+  5.0 µg\n"
  stdout = """
    10 lines in 5 shapes. A shape is rare if it has at most 1 line.

    lines  status    shape        first line
        6  common    +__9.9_XXaN  "+  5.0 \\xc2\\xb5g\\n"  reads 5.0 \\xc2\\xb5g
        1  approved  __+9.9_XXaN  "  +5.0 \\xc2\\xb5g\\n"  reads 5.0 \\xc2\\xb5g

    {event_table()}

    Fault 1: a plus sign moved and a blank became a digit (1 line in 1 shape)
      bursts at line   5
      {verdicts()}
      finding 1        1 line  offset 44, line 5  " +15.0 \\xc2\\xb5g\\n"

    Fault 2: a small letter is missing (1 line in 1 shape)
      bursts at line   9
      {verdicts()}
      finding 3        1 line  offset 90, line 9  "+  5.0 \\xc2\\xb5\\n"

    Fault 3: stray bytes (1 line in 1 shape)
      bursts at line   7
      {verdicts()}
      finding 2        1 line  offset 66, line 7  "+  5.0 \\xc2\\xb5\\xc2\\xb5g\\n"

    3 findings in 3 faults.

    """
  expect run("--faults --window 0 --approved approved", input, [("approved", "__+9.9_XXaN\n")])
    == CommandResult { exit_code: 1, stdout }
}

test "a fault's burst can have lines of several shapes" {
  input = "+ 5.00 g\n+ 5.00 g\n+ 5,00 g\n+ 15.00 g\n+ 15,00 g\n+ 15.00 g\n"
    + "- 15.00 g\n".repeat(4)
    + "- 15,00 g\n- 15.00 g\n"
  stdout = """
    12 lines in 6 shapes. A shape is rare if it has at most 1 line.

    lines  status  shape       first line
        5  common  -_99.99_aN  "- 15.00 g\\n"  reads -15.00 g
        2  common  +_9.99_aN   "+ 5.00 g\\n"  reads 5.00 g
        2  common  +_99.99_aN  "+ 15.00 g\\n"  reads 15.00 g

    {event_table(zero: (1, "17%"))}

    Fault 1: a point became a comma (3 lines in 3 shapes)
      bursts at line   3, 11
      {verdicts()}
      finding 1        1 line  offset 18, line 3  "+ 5,00 g\\n"
      finding 2        1 line  offset 37, line 5  "+ 15,00 g\\n"
      finding 3        1 line  offset 97, line 11  "- 15,00 g\\n"

    3 findings in 1 fault.

    """
  expect run("--faults --window 1", input) == CommandResult { exit_code: 1, stdout }
}

test "only the first three and the last three of many bursts are shown" {
  input = "+  5.000 g\n+  5.000 g\n+  5.000 G\n".repeat(7)
    + "+  5.000 G\n"
    + "+  5.000 g\n+  5.000 g\n+  5,000 g\n".repeat(6)
  stdout = """
    40 lines in 3 shapes. A shape is rare if it has at most 8 lines.

    lines  status  shape        first line
       26  common  +__9.999_aN  "+  5.000 g\\n"  reads 5.000 g

    {event_table()}

    Fault 1: a small letter became a capital (8 lines in 1 shape)
      bursts at line   3, 6, 9, ..., 15, 18, 21
      {verdicts()}
      finding 2        8 lines  offset 22, line 3  "+  5.000 G\\n"

    Fault 2: a point became a comma (6 lines in 1 shape)
      bursts at line   25, 28, 31, 34, 37, 40
      {verdicts()}
      finding 1        6 lines  offset 264, line 25  "+  5,000 g\\n"

    2 findings in 2 faults.

    """
  expect run("--faults --rare 8 --window 0", input) == CommandResult { exit_code: 1, stdout }
}

test "a finding's row says what it coincides with on its own" {
  input = "+  5.000 g\n".repeat(20)
    + "+ 90.00 g\n"
    + "+  90.00 g\n".repeat(20)
    + "+ 90.00 g\n"
    + "+  5.000 g\n".repeat(10)
    + "+ 5.000 g\n"
    + "+  5.000 g\n".repeat(10)
    + "+  5.000 G\n+  5.000 g\n+  5.000 g\n+  5.000 G\n+  5.000 g\n+  5.000 g\n+  5.000 G\n"
    + "+  5.000 g\n+  5.000 g\n+  5.000 G\n+  5.000 g\n+  5.000 g\n+  5.000 g\n"
  stdout = """
    76 lines in 5 shapes. A shape is rare if it has at most 4 lines.

    lines  status  shape        first line
       49  common  +__9.999_aN  "+  5.000 g\\n"  reads 5.000 g
       20  common  +__99.99_aN  "+  90.00 g\\n"  reads 90.00 g

    {event_table(range: (2, "7.9%"))}

    Fault 1: a small letter became a capital (4 lines in 1 shape)
      bursts at line   64
      {verdicts()}
      finding 3        4 lines  offset 690, line 64  "+  5.000 G\\n"

    Fault 2: a blank is missing (3 lines in 2 shapes)
      bursts at line   21, 42, 53
      {verdicts(range: "could be chance: 2 of 3 near, against 7.9% of all lines")}
      finding 2        2 lines  offset 220, line 21  "+ 90.00 g\\n"  coincides with changing range
      finding 1        1 line  offset 570, line 53  "+ 5.000 g\\n"

    3 findings in 2 faults.

    """
  expect run("--faults --rare 4 --window 1", input) == CommandResult { exit_code: 1, stdout }
}

// A fault's row for a finding, as far as its first line's text, from the finding's own rows.
fn row_of(finding: Str) -> Text {
  [heading, first_line, found_at, ..] = finding.lines() else panic("a finding has more rows")
  (number, some(lines)) = heading.cut_text(": ") else panic("a finding has a count")
  "  finding {number.pad_end(9)}{lines}  {found_at[19..]}  {first_line[19..]}"
}

test "faults have each finding once, and change no shape, event or exit code" (seed: u64) {
  options = each("", "--rare 40 --window 0", "--rare 9 --reading 2-9", "--cr", "--approved list")
  capture = samples.soak(seed)
  apart = run("{options} capture", files: [("capture", capture)])
  gathered = run("{options} --faults capture", files: [("capture", capture)])
  expect gathered.exit_code == apart.exit_code and gathered.stderr == ""
  expect run("{options} --faults", input: capture) == gathered

  // The last line is left out.
  findings = apart.stdout.trim_end().cut_last('\n').0.split_text("\nFinding ")
  expect gathered.stdout.trim_end().cut_last('\n').0.cut_text("\nFault ").0 == findings[0]

  rows = gathered.stdout.lines()
    .filter(row => row.starts_with("  finding "))
    .map(row => Text(row.cut_text("  coincides with ").0))
  expect rows.sorted() == findings[1..].map(finding => row_of(finding)).sorted()
}
