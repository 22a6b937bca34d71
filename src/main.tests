// These tests run the real main on a simulated machine.
import random
import server/scenarios { CommandResult, run_command, start_command }
import ./plain
import ./samples

with scenarios

const readings = "-1.5 g\n+1.5 g\n+2.0 g\n"
const list = "-9.9_aN\nAAN  # overload\n"

// Each file's name and contents.
type Files = List<(Str, [u8])>

fn with_tool(files: Files, scene: fn()) {
  scenarios.run(main, autostart: false, files: [("readings", readings), ("list", list)], () => {
    for (name, contents) in files { scenarios.write_file(name, contents) }
    scene()
  })
}

// Runs the tool on a machine that has these files, as well as `readings` and `list`.
fn run(arguments: Str, input: [u8] = [], files: Files = []) -> CommandResult {
  var ended = CommandResult {}
  with_tool(files, () => { ended = run_command(arguments, input) })
  ended
}

// How many times an event happened, and the share of lines near it.
type EventRow = (Int, Str)

fn event_table(
  zero: EventRow = (0, "0%"),
  range: EventRow = (0, "0%"),
  unit: EventRow = (0, "0%"),
) -> Text {
  """
    event            times  lines near
    crossing zero    {zero.0.with_commas().pad_start(5)}  {zero.1.pad_start(10)}
    changing range   {range.0.with_commas().pad_start(5)}  {range.1.pad_start(10)}
    switching units  {unit.0.with_commas().pad_start(5)}  {unit.1.pad_start(10)}
    """
}

// A finding's or a fault's rows for the events. The caller indents the first.
fn verdicts(zero: Str = "no", range: Str = "no", unit: Str = "no") -> Text {
  "crossing zero    {zero}\n  changing range   {range}\n  switching units  {unit}"
}

test "shapes are listed with the commonest first" {
  listed = CommandResult { stdout: "+9.9_aN  # 2\n-9.9_aN  # 1\n" }
  expect run("--shapes readings") == listed
  expect run("--shapes", input: readings) == listed
  expect run("--shapes -", input: readings) == listed
  expect run("--shapes --cr", input: "1 g\r2 g\r") == CommandResult { stdout: "9_aR  # 2\n" }
}

// This one report is written out in full.
test "a rare shape is a finding, with its first line and where that is" {
  stdout = """
    3 lines in 2 shapes. A shape is rare if it has at most 1 line.

    lines  status  shape    first line
        2  common  +9.9_aN  "+1.5 g\\n"  reads 1.5 g

    event            times  lines near
    crossing zero        0          0%
    changing range       0          0%
    switching units      0          0%

    Finding 1: 1 line
      first line       "-1.5 g\\n"
      found at         offset 0, line 1
      shape            -9.9_aN
      slipped from     +9.9_aN  (2 lines)
      slip             a plus sign became a minus sign at column 1
      crossing zero    can't tell: its first line reads below zero
      changing range   no
      switching units  no

    1 finding.

    """
  expect run("readings") == CommandResult { exit_code: 1, stdout }
}

test "approved shapes are listed, even if they're never seen, and aren't findings" {
  stdout = """
    3 lines in 2 shapes. A shape is rare if it has at most 1 line.

    lines  status    shape    first line
        2  common    +9.9_aN  "+1.5 g\\n"  reads 1.5 g
        1  approved  -9.9_aN  "-1.5 g\\n"  reads -1.5 g
        0  approved  AAN      never seen

    {event_table(zero: (1, "100%"))}

    0 findings.

    """
  expect run("--approved list readings") == CommandResult { stdout }
}

test "an approved list that's missing or has a mistake is an error" {
  missing = "shape-survey: the approved list: \"x\": no such file or folder\n"
  expect run("--approved x readings") == CommandResult { exit_code: 2, stderr: missing }

  mistaken = run("--approved readings readings")
  expect mistaken.exit_code == 2 and mistaken.stdout == ""
  expect mistaken.stderr.contains("line 1, column 2: this isn't the symbol of a class")
}

test "the user can say how many lines are rare" {
  expect run("--rare 0 readings").exit_code == 0
  expect run("--rare 2 readings").stdout.ends_with("\n2 findings.\n")
  expect run("--rare -1 readings").exit_code == 2
}

test "the default limit goes by the capture's lines" {
  input = "?\n?\n" + "1 g\n".repeat(9_998)
  expect run("", input).exit_code == 0
  expect run("", input + "1 g\n").exit_code == 1
}

test "each finding has its own count and evidence, against its own event's share" {
  (above, below) = ("1 g\n".repeat(50), "-1 g\n".repeat(50))
  input = above + "?\n" + below + "?\n" + below + "!\n" + "-1 t\n".repeat(40) + "-1 g\n".repeat(7)
  findings = """
    Finding 1: 1 line
      first line       "!\\n"
      found at         offset 704, line 153
      shape            !N
      slipped from     no common or approved shape
      {verdicts(unit: "could be chance: 1 of 1 near, against 6.5% of all lines")}

    Finding 2: 2 lines
      first line       "?\\n"
      found at         offset 200, line 51
      shape            ?N
      slipped from     no common or approved shape
      {verdicts(zero: "could be chance: 1 of 2 near, against 3.5% of all lines")}

    2 findings.

    """
  expect run("--rare 2", input).stdout.last_bytes(findings.size) == findings
}

test "a finding whose lines come in bursts says how many of those are near" {
  input = "1 g\n".repeat(48) + "?\n?\n?\n" + "-1 g\n".repeat(48) + "?\n"
  expect run("--rare 4", input).stdout
    .contains("could be chance: 3 of 4 near, in 1 of 2 bursts, against 9.0% of all lines\n")
}

test "the user can say how near an event a line has to be" {
  input = "1 g\n".repeat(500) + "?\n1 g\n1 g\n" + "1 kg\n".repeat(497)
  expect run("--window 2", input).stdout.contains("switching units  no\n")
  expect run("", input).stdout
    .contains("switching units  coincides: 1 of 1 near, against 0.60% of all lines\n")
}

test "the table shows which number was taken for the reading" {
  input = "+ 1.000 g  21.5 C\n- 1.000 g  21.5 C\n- 1.000 g  21.6 C\n- 5.000 ct 21.6 C\n"
  stdout = """
    4 lines in 3 shapes. A shape is rare if it has at most 0 lines.

    lines  status  shape               first line
        2  common  -_9.999_a__99.9_AN  "- 1.000 g  21.5 C\\n"  reads 21.5 C
        1  common  +_9.999_a__99.9_AN  "+ 1.000 g  21.5 C\\n"  reads 21.5 C
        1  common  -_9.999_aa_99.9_AN  "- 5.000 ct 21.6 C\\n"  reads 21.6 C

    {event_table()}

    0 findings.

    """
  expect run("--rare 0 --window 1", input) == CommandResult { stdout }
}

test "the user can say which columns have the reading" {
  input = "+ 1.000 g  21.5 C\n- 1.000 g  21.5 C\n- 1.000 g  21.6 C\n- 5.000 ct 21.6 C\n"
  stdout = """
    4 lines in 3 shapes. A shape is rare if it has at most 0 lines.

    lines  status  shape               first line
        2  common  -_9.999_a__99.9_AN  "- 1.000 g  21.5 C\\n"  reads -1.000 g
        1  common  +_9.999_a__99.9_AN  "+ 1.000 g  21.5 C\\n"  reads 1.000 g
        1  common  -_9.999_aa_99.9_AN  "- 5.000 ct 21.6 C\\n"  reads -5.000 ct

    {event_table(zero: (1, "50%"), unit: (1, "50%"))}

    0 findings.

    """
  expect run("--reading 1-10 --rare 0 --window 1", input) == CommandResult { stdout }
}

test "a fault outside those columns is found, and a short line gives what it has" {
  input = "10:00:01-0012.50 g\n10:00:02-0012.50 g\n10;00:03-0012.50 g\n10:00:04+0012.50 g\n"
    + "10:00:05+0012.50 g\nv1.0\nv1.0\n10:00:06+0012.50 g\n"
    + "10:00:07+0012.51\n10:00:08+0012.52\n"
  stdout = """
    10 lines in 5 shapes. A shape is rare if it has at most 1 line.

    lines  status  shape                first line
        3  common  99:99:99+9999.99_aN  "10:00:04+0012.50 g\\n"  reads 0012.50 g
        2  common  99:99:99-9999.99_aN  "10:00:01-0012.50 g\\n"  reads -0012.50 g
        2  common  a9.9N                "v1.0\\n"  reads nothing
        2  common  99:99:99+9999.99N    "10:00:07+0012.51\\n"  reads 0012.51

    {event_table(zero: (1, "30%"))}

    Finding 1: 1 line
      first line       "10;00:03-0012.50 g\\n"
      found at         offset 38, line 3
      shape            99;99:99-9999.99_aN
      slipped from     99:99:99-9999.99_aN  (2 lines)
      slip             `:` became `;` at column 3
      {verdicts(zero: "could be chance: 1 of 1 near, against 30% of all lines")}

    1 finding.

    """
  expect run("--reading 9-99 --window 1", input) == CommandResult { exit_code: 1, stdout }
}

test "the columns have to be two whole numbers in order, from 1" {
  columns = each(
    "9-3",
    "2-1",
    "0-3",
    "0-0",
    "3",
    "3-",
    "-3",
    "-1-3",
    "1--3",
    "+1-3",
    "1-+3",
    "1-2-3",
    "1.0-3",
    "a-b",
    "",
    "100000000000000000001-100000000000000000000",
  )
  refused = run("readings --reading {columns}")
  expect refused.exit_code == 2 and refused.stdout == "" and refused.stderr.contains("--reading")
}

test "the columns may be a single one, or go any distance past the line's end" {
  far = "100000000000000000000"
  (columns, reading) = each(
    (Text("3-3"), "nothing"),
    ("002-4", "1.5"),
    ("1-{far}", "1.5 g"),
    ("{far}-{far}", "nothing"),
  )
  expect run("--reading {columns} readings").stdout.contains("  reads {reading}\n")
}

fn event_rows(report: Str) -> Text {
  report.cut_text("\nevent  ").1 else panic("the report has no events")
}

test "the events are those of the columns, as if they were the whole line" (seed: u64) {
  (soak, columns) = samples.soak_and_columns(seed)
  cut_out = plain.lines_of(soak, '\n').flat_map(line => {
    concat([
      line[min(columns.from, line.size)..min(columns.to, line.size)].trim_end_chars("\n"),
      "\n",
    ])
  })

  reading = "--reading {columns.from + 1}-{columns.to}"
  in_columns = run("--rare 0 {reading} capture", files: [("capture", soak)])
  alone = run("--rare 0 capture", files: [("capture", cut_out)])
  expect in_columns.stderr == "" and alone.stderr == ""
  expect event_rows(in_columns.stdout) == event_rows(alone.stdout)
}

// The rows that give a shape, its count or its first line, without what that reads.
fn shape_rows(report: Str) -> List<Text> {
  labels: List<Str> = ["  common  ", "Finding ", "  first line ", "  found at ", "  shape "]
  report.lines()
    .filter(row => labels.any(label => row.contains(label)))
    .map(row => Text(row.cut_text("  reads ").0))
}

test "the columns change no shape, count or finding" (seed: u64) {
  (soak, columns) = samples.soak_and_columns(seed)
  reading = "--reading {columns.from + 1}-{columns.to}"
  files: Files = [("capture", soak)]
  listed = run("--shapes capture", files: files)
  expect listed.stderr == "" and run("--shapes {reading} capture", files: files) == listed

  in_columns = run("--rare 3 {reading} capture", files: files)
  whole = run("--rare 3 capture", files: files)
  expect in_columns.stderr == "" and whole.stderr == ""
  expect shape_rows(in_columns.stdout) == shape_rows(whole.stdout)
}

test "a last digit in brackets is part of the reading" {
  input = "+ 0.00[0] g\n+ 0.00[1] g\n+   90.00 g\n+   90.00 g\n+ 5.00[5] ct\n"
  stdout = """
    5 lines in 3 shapes. A shape is rare if it has at most 0 lines.

    lines  status  shape          first line
        2  common  +_9.99[9]_aN   "+ 0.00[0] g\\n"  reads 0.00[0] g
        2  common  +___99.99_aN   "+   90.00 g\\n"  reads 90.00 g
        1  common  +_9.99[9]_aaN  "+ 5.00[5] ct\\n"  reads 5.00[5] ct

    {event_table(zero: (1, "40%"), range: (1, "40%"), unit: (1, "40%"))}

    0 findings.

    """
  expect run("--rare 0 --window 1", input) == CommandResult { stdout }
}

test "so is one after a slash" {
  input = "- 0.00/1 g\n- 0.00/0 g\n+ 0.00/0 g\n+  0.000 g\n+ 0.00/0 ct\n"
  stdout = """
    5 lines in 4 shapes. A shape is rare if it has at most 0 lines.

    lines  status  shape         first line
        2  common  -_9.99/9_aN   "- 0.00/1 g\\n"  reads -0.00/1 g
        1  common  +_9.99/9_aN   "+ 0.00/0 g\\n"  reads 0.00/0 g
        1  common  +__9.999_aN   "+  0.000 g\\n"  reads 0.000 g
        1  common  +_9.99/9_aaN  "+ 0.00/0 ct\\n"  reads 0.00/0 ct

    {event_table(zero: (1, "40%"), unit: (1, "40%"))}

    0 findings.

    """
  expect run("--rare 0 --window 1", input) == CommandResult { stdout }
}

test "extra padding is an ordinary slip" {
  input = "    1.000 g\r\n    1.000 g\r\n      1.000 g\r\n    1.000 g\r\n"
  stdout = """
    4 lines in 2 shapes. A shape is rare if it has at most 1 line.

    lines  status  shape          first line
        3  common  ____9.999_aRN  "    1.000 g\\r\\n"  reads 1.000 g

    {event_table()}

    Finding 1: 1 line
      first line       "      1.000 g\\r\\n"
      found at         offset 26, line 3
      shape            ______9.999_aRN
      slipped from     ____9.999_aRN  (3 lines)
      slip             `__` is extra at column 5
      {verdicts()}

    1 finding.

    """
  expect run("", input) == CommandResult { exit_code: 1, stdout }
}

test "an empty capture is an error, from a file or a pipe" {
  command = each("", "--shapes ", "--cr ", "--approved list ") + each("", "-", "capture")
  expect run(command, input: "", files: [("capture", "")])
    == CommandResult { exit_code: 2, stderr: "shape-survey: the capture is empty\n" }
}

test "a lone line ending is still a line" {
  expect run("--shapes", input: "\n") == CommandResult { stdout: "N  # 1\n" }
  expect run("--shapes --cr", input: "\r") == CommandResult { stdout: "R  # 1\n" }
  expect run("", input: "\n").exit_code == 1
}

test "a capture that's missing is an error" {
  expect run("x")
    == CommandResult { exit_code: 2, stderr: "shape-survey: \"x\": no such file or folder\n" }
}

test "a reader that goes away ends the tool with 141" {
  with_tool([], () => {
    process = start_command("readings")
    process.close_output()
    expect process.wait_for_exit(1m) == 141
  })
}

test "a slip that occurs once in each unit is one fault, which coincides" {
  input = "+  5.00 g\n".repeat(10)
    + "  -5.00 g\n"
    + "-  5.00 g\n".repeat(10)
    + "-  5.00 ct\n".repeat(10)
    + "  -5.00 ct\n"
    + "+  5.00 ct\n".repeat(10)
    + "+  5.00 ozt\n".repeat(10)
    + "  -5.00 ozt\n"
    + "-  5.00 ozt\n".repeat(10)
  stdout = """
    63 lines in 9 shapes. A shape is rare if it has at most 1 line.

    lines  status  shape         first line
       10  common  +__9.99_aN    "+  5.00 g\\n"  reads 5.00 g
       10  common  -__9.99_aN    "-  5.00 g\\n"  reads -5.00 g
       10  common  -__9.99_aaN   "-  5.00 ct\\n"  reads -5.00 ct
       10  common  +__9.99_aaN   "+  5.00 ct\\n"  reads 5.00 ct
       10  common  +__9.99_aaaN  "+  5.00 ozt\\n"  reads 5.00 ozt
       10  common  -__9.99_aaaN  "-  5.00 ozt\\n"  reads -5.00 ozt

    {event_table(zero: (3, "14%"), unit: (2, "6.3%"))}

    Fault 1: a minus sign moved (3 lines in 3 shapes)
      bursts at line   11, 32, 53
      {verdicts(zero: "coincides: 3 of 3 near, against 14% of all lines")}
      finding 1        1 line  offset 100, line 11  "  -5.00 g\\n"
      finding 2        1 line  offset 320, line 32  "  -5.00 ct\\n"
      finding 3        1 line  offset 561, line 53  "  -5.00 ozt\\n"

    3 findings in 1 fault.

    """
  expect run("--faults --window 1 capture", files: [("capture", input)])
    == CommandResult { exit_code: 1, stdout }
}

test "with no findings there are no faults" {
  input = "+  5.000 g\n+  5.000 g\n"
  stdout = """
    2 lines in 1 shape. A shape is rare if it has at most 1 line.

    lines  status  shape        first line
        2  common  +__9.999_aN  "+  5.000 g\\n"  reads 5.000 g

    {event_table()}

    0 findings in 0 faults.

    """
  expect run("--faults", input) == CommandResult { stdout }
}

test "faults and a list of shapes can't both be asked for" {
  refused = run("--faults --shapes", input: "+  5.000 g\n")
  expect refused.exit_code == 2 and refused.stdout == "" and refused.stderr.contains("--faults")
}

test "a fault's burst can have lines of several shapes" {
  input = "+ 5.00 g\n+ 5.00 g\n+ 5,00 g\n+ 15.00 g\n+ 15,00 g\n+ 15.00 g\n"
    + "- 15.00 g\n".repeat(4)
    + "- 15,00 g\n- 15.00 g\n"
  stdout = """
    12 lines in 6 shapes. A shape is rare if it has at most 1 line.

    lines  status  shape       first line
        5  common  -_99.99_aN  "- 15.00 g\\n"  reads -15.00 g
        2  common  +_9.99_aN   "+ 5.00 g\\n"  reads 5.00 g
        2  common  +_99.99_aN  "+ 15.00 g\\n"  reads 15.00 g

    {event_table(zero: (1, "17%"))}

    Fault 1: a point became a comma (3 lines in 3 shapes)
      bursts at line   3, 11
      {verdicts()}
      finding 1        1 line  offset 18, line 3  "+ 5,00 g\\n"
      finding 2        1 line  offset 37, line 5  "+ 15,00 g\\n"
      finding 3        1 line  offset 97, line 11  "- 15,00 g\\n"

    3 findings in 1 fault.

    """
  expect run("--faults --window 1", input) == CommandResult { exit_code: 1, stdout }
}

test "each finding takes the first name that fits" {
  input = "+  5.000 g\n+  5.0\u{1}0 g\n+  5.000 g\nErr 54\n+  5.000 g\n+  5.000 \u{7f}\n"
    + "+  5.000 g\n+  5.+  5.000 g\n+  5.000 g\n\u{2}\u{3}\n+  5.000 g\n+  5.00 g\n"
    + "+  5.000 g\nOL\n+  5.000 g\n  +5.000 g\n+  5.000 g\n+  5,000 G\n+  5.000 g\n"
  stdout = """
    19 lines in 10 shapes. A shape is rare if it has at most 1 line.

    lines  status  shape        first line
       10  common  +__9.999_aN  "+  5.000 g\\n"  reads 5.000 g

    {event_table()}

    Fault 1: a plus sign moved (1 line in 1 shape)
      bursts at line   16
      {verdicts()}
      finding 8        1 line  offset 149, line 16  "  +5.000 g\\n"

    Fault 2: unexplained (2 lines in 2 shapes)
      bursts at line   4, 14
      {verdicts()}
      finding 2        1 line  offset 33, line 4  "Err 54\\n"
      finding 7        1 line  offset 135, line 14  "OL\\n"

    Fault 3: a line never ended (1 line in 1 shape)
      bursts at line   8
      {verdicts()}
      finding 4        1 line  offset 73, line 8  "+  5.+  5.000 g\\n"

    Fault 4: a digit is missing (1 line in 1 shape)
      bursts at line   12
      {verdicts()}
      finding 6        1 line  offset 114, line 12  "+  5.00 g\\n"

    Fault 5: a point became a comma and a small letter became a capital (1 line in 1 shape)
      bursts at line   18
      {verdicts()}
      finding 9        1 line  offset 171, line 18  "+  5,000 G\\n"

    Fault 6: stray bytes (3 lines in 3 shapes)
      bursts at line   2, 6, 10
      {verdicts()}
      finding 1        1 line  offset 11, line 2  "+  5.0\\x010 g\\n"
      finding 3        1 line  offset 51, line 6  "+  5.000 \\x7f\\n"
      finding 5        1 line  offset 100, line 10  "\\x02\\x03\\n"

    9 findings in 6 faults.

    """
  expect run("--faults --window 0", input) == CommandResult { exit_code: 1, stdout }
}

test "only the first three and the last three of many bursts are shown" {
  input = "+  5.000 g\n+  5.000 g\n+  5.000 G\n".repeat(7)
    + "+  5.000 G\n"
    + "+  5.000 g\n+  5.000 g\n+  5,000 g\n".repeat(6)
  stdout = """
    40 lines in 3 shapes. A shape is rare if it has at most 8 lines.

    lines  status  shape        first line
       26  common  +__9.999_aN  "+  5.000 g\\n"  reads 5.000 g

    {event_table()}

    Fault 1: a small letter became a capital (8 lines in 1 shape)
      bursts at line   3, 6, 9, ..., 15, 18, 21
      {verdicts()}
      finding 2        8 lines  offset 22, line 3  "+  5.000 G\\n"

    Fault 2: a point became a comma (6 lines in 1 shape)
      bursts at line   25, 28, 31, 34, 37, 40
      {verdicts()}
      finding 1        6 lines  offset 264, line 25  "+  5,000 g\\n"

    2 findings in 2 faults.

    """
  expect run("--faults --rare 8 --window 0", input) == CommandResult { exit_code: 1, stdout }
}

test "a finding's row says what it coincides with on its own" {
  input = "+  5.000 g\n".repeat(20)
    + "+ 90.00 g\n"
    + "+  90.00 g\n".repeat(20)
    + "+ 90.00 g\n"
    + "+  5.000 g\n".repeat(10)
    + "+ 5.000 g\n"
    + "+  5.000 g\n".repeat(10)
    + "+  5.000 G\n+  5.000 g\n+  5.000 g\n+  5.000 G\n+  5.000 g\n+  5.000 g\n+  5.000 G\n"
    + "+  5.000 g\n+  5.000 g\n+  5.000 G\n+  5.000 g\n+  5.000 g\n+  5.000 g\n"
  stdout = """
    76 lines in 5 shapes. A shape is rare if it has at most 4 lines.

    lines  status  shape        first line
       49  common  +__9.999_aN  "+  5.000 g\\n"  reads 5.000 g
       20  common  +__99.99_aN  "+  90.00 g\\n"  reads 90.00 g

    {event_table(range: (2, "7.9%"))}

    Fault 1: a small letter became a capital (4 lines in 1 shape)
      bursts at line   64
      {verdicts()}
      finding 3        4 lines  offset 690, line 64  "+  5.000 G\\n"

    Fault 2: a blank is missing (3 lines in 2 shapes)
      bursts at line   21, 42, 53
      {verdicts(range: "could be chance: 2 of 3 near, against 7.9% of all lines")}
      finding 2        2 lines  offset 220, line 21  "+ 90.00 g\\n"  coincides with changing range
      finding 1        1 line  offset 570, line 53  "+ 5.000 g\\n"

    3 findings in 2 faults.

    """
  expect run("--faults --rare 4 --window 1", input) == CommandResult { exit_code: 1, stdout }
}

test "bytes are stray only if the usual shape has fewer" {
  input = "+  5.0 µg\n+  5.0 µg\n  +5.0 µg\n+  5.0 µg\n +15.0 µg\n+  5.0 µg\n+  5.0 µµg\n"
    + "+  5.0 µg\n+  5.0 µ\n+  5.0 µg\n"
  stdout = """
    10 lines in 5 shapes. A shape is rare if it has at most 1 line.

    lines  status    shape        first line
        6  common    +__9.9_XXaN  "+  5.0 \\xc2\\xb5g\\n"  reads 5.0 \\xc2\\xb5g
        1  approved  __+9.9_XXaN  "  +5.0 \\xc2\\xb5g\\n"  reads 5.0 \\xc2\\xb5g

    {event_table()}

    Fault 1: a plus sign moved and a blank became a digit (1 line in 1 shape)
      bursts at line   5
      {verdicts()}
      finding 1        1 line  offset 44, line 5  " +15.0 \\xc2\\xb5g\\n"

    Fault 2: a small letter is missing (1 line in 1 shape)
      bursts at line   9
      {verdicts()}
      finding 3        1 line  offset 90, line 9  "+  5.0 \\xc2\\xb5\\n"

    Fault 3: stray bytes (1 line in 1 shape)
      bursts at line   7
      {verdicts()}
      finding 2        1 line  offset 66, line 7  "+  5.0 \\xc2\\xb5\\xc2\\xb5g\\n"

    3 findings in 3 faults.

    """
  expect run("--faults --window 0 --approved approved", input, [("approved", "__+9.9_XXaN\n")])
    == CommandResult { exit_code: 1, stdout }
}

// A fault's row for a finding, as far as its first line's text, from the finding's own rows.
fn row_of(finding: Str) -> Text {
  [heading, first_line, found_at, ..] = finding.lines() else panic("a finding has more rows")
  (number, some(lines)) = heading.cut_text(": ") else panic("a finding has a count")
  "  finding {number.pad_end(9)}{lines}  {found_at[19..]}  {first_line[19..]}"
}

test "faults have each finding once, and change no shape, event or exit code" (seed: u64) {
  options = each("", "--rare 40 --window 0", "--rare 9 --reading 2-9", "--cr", "--approved list")
  capture = samples.soak(seed)
  apart = run("{options} capture", files: [("capture", capture)])
  gathered = run("{options} --faults capture", files: [("capture", capture)])
  expect gathered.exit_code == apart.exit_code and gathered.stderr == ""
  expect run("{options} --faults", input: capture) == gathered

  // The last line is left out.
  findings = apart.stdout.trim_end().cut_last('\n').0.split_text("\nFinding ")
  expect gathered.stdout.trim_end().cut_last('\n').0.cut_text("\nFault ").0 == findings[0]

  rows = gathered.stdout.lines()
    .filter(row => row.starts_with("  finding "))
    .map(row => Text(row.cut_text("  coincides with ").0))
  expect rows.sorted() == findings[1..].map(finding => row_of(finding)).sorted()
}

const sound = "+  5.00 g\n"
const late_sign = "  +5.00 g\n"

test "a suspect shape leaves the table, and is a finding like any other" {
  input = (sound.repeat(8) + late_sign).repeat(3) + sound.repeat(2)
  stdout = """
    29 lines in 2 shapes. A shape is rare if it has at most 1 line or is suspect.

    lines  status  shape       first line
       26  common  +__9.99_aN  "+  5.00 g\\n"  reads 5.00 g

    {event_table()}

    Finding 1: 3 lines
      first line       "  +5.00 g\\n"
      found at         offset 80, line 9
      shape            __+9.99_aN
      slipped from     +__9.99_aN  (26 lines)
      slip             a plus sign moved from column 1 to 3
      {verdicts()}

    1 finding.

    """
  expect run("--suspect suspects", input, [("suspects", "__+9.99_aN  # 3\n")])
    == CommandResult { exit_code: 1, stdout }
}

test "a shape that's listed twice, or is rare already, has one finding" {
  suspects = "# seen on the bench\n\n__+9.99_aN\nAAN  # 2\n__+9.99_aN\n__+9.99_AN\n"
  capture = sound.repeat(4)
    + "OL\nOL\n"
    + sound.repeat(2)
    + late_sign.repeat(2)
    + "  +5.00 G\n"
    + sound.repeat(4)
  stdout = """
    15 lines in 4 shapes. A shape is rare if it has at most 1 line or is suspect.

    lines  status  shape       first line
       10  common  +__9.99_aN  "+  5.00 g\\n"  reads 5.00 g

    {event_table()}

    Finding 1: 1 line
      first line       "  +5.00 G\\n"
      found at         offset 86, line 11
      shape            __+9.99_AN
      slipped from     +__9.99_aN  (10 lines)
      slip             a plus sign moved from column 1 to 3
      slip             a small letter became a capital at column 9
      {verdicts()}

    Finding 2: 2 lines
      first line       "OL\\n"
      found at         offset 40, line 5
      shape            AAN
      slipped from     no common or approved shape
      {verdicts()}

    Finding 3: 2 lines
      first line       "  +5.00 g\\n"
      found at         offset 66, line 9
      shape            __+9.99_aN
      slipped from     +__9.99_aN  (10 lines)
      slip             a plus sign moved from column 1 to 3
      {verdicts()}

    3 findings.

    """
  expect run("--suspect suspects capture", files: [("suspects", suspects), ("capture", capture)])
    == CommandResult { exit_code: 1, stdout }
}

test "a suspect shape joins the fault of its name" {
  input = (sound.repeat(8) + late_sign).repeat(2)
    + sound.repeat(6)
    + "+  5.00 ct\n".repeat(6)
    + "  +5.00 ct\n"
    + "+  5.00 ct\n".repeat(3)
  stdout = """
    34 lines in 4 shapes. A shape is rare if it has at most 1 line or is suspect.

    lines  status  shape        first line
       22  common  +__9.99_aN   "+  5.00 g\\n"  reads 5.00 g
        9  common  +__9.99_aaN  "+  5.00 ct\\n"  reads 5.00 ct

    {event_table(unit: (1, "18%"))}

    Fault 1: a plus sign moved (3 lines in 2 shapes)
      bursts at line   9, 18, 31
      {verdicts()}
      finding 2        2 lines  offset 80, line 9  "  +5.00 g\\n"
      finding 1        1 line  offset 306, line 31  "  +5.00 ct\\n"

    2 findings in 1 fault.

    """
  expect run("--suspect suspects --faults", input, [("suspects", "__+9.99_aN\n")])
    == CommandResult { exit_code: 1, stdout }
}

test "even the commonest shape can be suspect, with no other rare" {
  input = sound + late_sign.repeat(6) + sound + "OL\n"
  stdout = """
    9 lines in 3 shapes. A shape is rare if it has at most 0 lines or is suspect.

    lines  status  shape       first line
        2  common  +__9.99_aN  "+  5.00 g\\n"  reads 5.00 g
        1  common  AAN         "OL\\n"  reads nothing

    {event_table()}

    Finding 1: 6 lines
      first line       "  +5.00 g\\n"
      found at         offset 10, line 2
      shape            __+9.99_aN
      slipped from     +__9.99_aN  (2 lines)
      slip             a plus sign moved from column 1 to 3
      {verdicts()}

    1 finding.

    """
  expect run("--suspect suspects --rare 0", input, [("suspects", "__+9.99_aN\n")])
    == CommandResult { exit_code: 1, stdout }
}

test "a suspect list with none of the capture's shapes changes only the first line" {
  suspects = each("__+9.99_aN\n", "", "# none yet\n")
  stdout = """
    5 lines in 1 shape. A shape is rare if it has at most 1 line or is suspect.

    lines  status  shape       first line
        5  common  +__9.99_aN  "+  5.00 g\\n"  reads 5.00 g

    {event_table()}

    0 findings.

    """
  expect run("--suspect suspects", sound.repeat(5), [("suspects", suspects)])
    == CommandResult { stdout }
}

test "a suspect shape is listed among the shapes like any other" {
  expect run("--suspect suspects --shapes", sound.repeat(3) + late_sign.repeat(2), [
    ("suspects", "__+9.99_aN\n"),
  ]) == CommandResult { stdout: "+__9.99_aN  # 3\n__+9.99_aN  # 2\n" }
}

test "a suspect list that's missing or has a mistake is an error" {
  view = each("", "--shapes", "--faults")
  missing = "shape-survey: the suspect list: \"x\": no such file or folder\n"
  mistaken =
    "shape-survey: the suspect list: \"line 1, column 4: this isn't the symbol of a class\"\n"
  expect run("--suspect x {view} readings") == CommandResult { exit_code: 2, stderr: missing }
  expect run("--suspect suspects {view}", sound.repeat(3), [("suspects", "__+5.00_gN\n")])
    == CommandResult { exit_code: 2, stderr: mistaken }
}

test "a shape that's on both lists stays in the table as approved" {
  stdout = run("--approved list readings").stdout.replace("1 line.", "1 line or is suspect.")
  expect run("--approved list --suspect list readings") == CommandResult { stdout }
}

// Leaves out the first line and the table's statuses, with their padding.
fn without_statuses(report: Str) -> List<Text> {
  report.lines()[1..].map(row => {
    row.replace("  approved  ", "  common  ").replace("  status    ", "  status  ")
  })
}

test "suspect shapes are reported as rare ones are, and flag no other" (seed: u64, picks: u8) {
  options = each("", "--faults", "--window 0 --reading 2-9")
  capture = samples.soak(seed)
  var suspects: Text = "", unflagged: Text = ""
  for at, group in plain.groups_of(capture, '\n') {
    entry = "{group.shape.utf8_lossy()}\n"
    if ((picks >> (at % 8)) & 1) == 1 {
      suspects.add(entry)
    } else if group.lines > 2 {
      unflagged.add(entry)
    }
  }

  files: Files = [("capture", capture), ("suspects", suspects), ("unflagged", unflagged)]
  found = run("--suspect suspects --rare 2 {options} capture", files: files)
  expect run("--suspect suspects --rare 2 {options}", input: capture, files: files) == found
  expect run("--suspect suspects --shapes capture", files: files)
    == run("--shapes capture", files: files)

  // The same shapes are flagged without the option, if every shape is rare and the rest approved.
  as_rare = run("--approved unflagged --rare {capture.size} {options} capture", files: files)
  expect found.exit_code == as_rare.exit_code and found.stderr == ""
  expect without_statuses(found.stdout) == without_statuses(as_rare.stdout)
}

// Two of its shapes are wrong but common, and two are sound but rare.
const mixed_capture = "+  1.00 g\n".repeat(4)
  + "  +1.00 g\n".repeat(3)
  + "+  1.00 g\n"
  + "+  1,00 g\n".repeat(2)
  + "OL\n+  1.00 g\nErr 1\n+  1.00 g\n"

const mixed_report = """
  14 lines in 5 shapes. A shape is rare if it has at most 1 line or is suspect.

  lines  status    shape       first line
      7  common    +__9.99_aN  "+  1.00 g\\n"  reads 1.00 g
      1  approved  AAN         "OL\\n"  reads nothing
      1  approved  Aaa_9N      "Err 1\\n"  reads nothing

  {event_table()}

  Finding 1: 2 lines
    first line       "+  1,00 g\\n"
    found at         offset 80, line 9
    shape            +__9,99_aN
    slipped from     +__9.99_aN  (7 lines)
    slip             a point became a comma at column 5
    {verdicts()}

  Finding 2: 3 lines
    first line       "  +1.00 g\\n"
    found at         offset 40, line 5
    shape            __+9.99_aN
    slipped from     +__9.99_aN  (7 lines)
    slip             a plus sign moved from column 1 to 3
    {verdicts()}

  2 findings.

  """

test "each kind of list can be given several times" {
  options = each(
    "--suspect signs --approved overload --suspect commas --approved errors",
    "--approved errors --approved overload --suspect commas --suspect signs",
  )
  files: Files = [
    ("signs", "__+9.99_aN"),
    ("commas", "+__9,99_aN\n"),
    ("overload", "AAN\n"),
    ("errors", "Aaa_9N\n"),
  ]
  expect run(options, mixed_capture, files) == CommandResult { exit_code: 1, stdout: mixed_report }
}

test "shapes count the same however they're dealt out among lists" (seed: u64) {
  (option, rare) = each(("--suspect", 0), ("--approved", 1_000))
  capture = samples.soak(seed)
  var rng = random.new(seed), lists = List.filled(2 + rng.below(3), List<Text>())
  for group in plain.groups_of(capture, '\n') {
    for _ in 0..rng.below(3) { lists[rng.below(lists.size)].push(group.shape.utf8_lossy()) }
  }

  parts = List.filled_by(lists.size, at => (Text("part{at}"), lists[at].join("\n")))
  whole = lists.flat_map(shapes => shapes).join("\n")
  var options = "--rare {rare}", files: Files = [("capture", capture), ("whole", whole)]
  for (name, shapes) in parts {
    files.push((name, shapes))
    options.add(" {option} {name}")
  }

  dealt_out = run("{options} capture", files: files)
  expect dealt_out.stderr == ""
  expect dealt_out == run("--rare {rare} {option} whole capture", files: files)
}

test "a bad list is an error that names it, wherever it is among the others" {
  (kind, bad) = (each("approved", "suspect"), each("missing", "readings"))
  var files: List<Str> = ["list", "list"]
  files.insert(each(0..=2), bad)
  refused = run(files.map(file => Text("--{kind} {file}")).join(" "), input: readings)
  expect refused.exit_code == 2 and refused.stdout == ""
  expect refused.stderr.replace("\"", "").starts_with("shape-survey: the {kind} list: {bad}: ")
}

test "a list's lines may end with CR alone" {
  files: Files = [
    ("suspect", "# wrong shapes\r__+9.99_aN  # 3\r+__9,99_aN  # 2\r"),
    ("approved", "# sound\r\nAAN\rAaa_9N\r"),
  ]
  expect run("--suspect suspect --approved approved", mixed_capture, files)
    == CommandResult { exit_code: 1, stdout: mixed_report }
  expect run("--suspect suspects --cr", "1 g\r1 g\r", [("suspects", "# wrong\r9_aR\r")]).exit_code
    == 1
}

test "a finding that dips below zero can't be said not to cross it" {
  (resting, below) = ("+  0.00 g\n", "-  5.00 g\n")
  input = [
    resting.repeat(4) + "  -0.01 g\n",
    resting.repeat(3) + "-  0.00 G\n",
    resting.repeat(3) + below.repeat(4) + " - 5.00 g\n",
    below.repeat(2) + "   5.00 g\n",
    below.repeat(2),
  ].join("")
  stdout = """
    22 lines in 6 shapes. A shape is rare if it has at most 1 line.

    lines  status  shape       first line
       10  common  +__9.99_aN  "+  0.00 g\\n"  reads 0.00 g
        8  common  -__9.99_aN  "-  5.00 g\\n"  reads -5.00 g

    {event_table(zero: (1, "9.1%"))}

    Finding 1: 1 line
      first line       "  -0.01 g\\n"
      found at         offset 40, line 5
      shape            __-9.99_aN
      slipped from     -__9.99_aN  (8 lines)
      slip             a minus sign moved from column 1 to 3
      {verdicts(zero: "can't tell: its first line reads below zero")}

    Finding 2: 1 line
      first line       "-  0.00 G\\n"
      found at         offset 80, line 9
      shape            -__9.99_AN
      slipped from     -__9.99_aN  (8 lines)
      slip             a small letter became a capital at column 9
      {verdicts()}

    Finding 3: 1 line
      first line       " - 5.00 g\\n"
      found at         offset 160, line 17
      shape            _-_9.99_aN
      slipped from     -__9.99_aN  (8 lines)
      slip             a minus sign moved from column 1 to 2
      {verdicts()}

    Finding 4: 1 line
      first line       "   5.00 g\\n"
      found at         offset 190, line 20
      shape            ___9.99_aN
      slipped from     -__9.99_aN  (8 lines)
      slip             a minus sign became a blank at column 1
      {verdicts()}

    4 findings.

    """
  expect run("--window 1", input) == CommandResult { exit_code: 1, stdout }
}

test "a fault's dip goes by its earliest line" {
  (above, below) = ("+  1.00 g\n".repeat(4), "-  5.00 g\n")
  input = [
    above + " -12.00 g\n",
    above + below.repeat(4) + "  -5.00 g\n".repeat(3),
    below.repeat(2) + "- 12.00 g\n".repeat(2),
  ].join("")
  stdout = """
    20 lines in 5 shapes. A shape is rare if it has at most 1 line or is suspect.

    lines  status  shape       first line
        8  common  +__9.99_aN  "+  1.00 g\\n"  reads 1.00 g
        6  common  -__9.99_aN  "-  5.00 g\\n"  reads -5.00 g
        2  common  -_99.99_aN  "- 12.00 g\\n"  reads -12.00 g

    {event_table(zero: (1, "10%"))}

    Fault 1: a minus sign moved (4 lines in 2 shapes)
      bursts at line   5, 14
      {verdicts(zero: "can't tell: its first line reads below zero")}
      finding 2        3 lines  offset 130, line 14  "  -5.00 g\\n"
      finding 1        1 line  offset 40, line 5  " -12.00 g\\n"

    2 findings in 1 fault.

    """
  expect run("--suspect suspects --faults --window 1", input, [("suspects", "__-9.99_aN\n")])
    == CommandResult { exit_code: 1, stdout }
}

test "a small slip isn't blamed on a line that never ended" {
  carats = "+  1.000 ct\n".repeat(3)
  stdout = """
    9 lines in 3 shapes. A shape is rare if it has at most 1 line.

    lines  status  shape         first line
        6  common  +__9.999_aaN  "+  1.000 ct\\n"  reads 1.000 ct
        2  common  AAN           "OL\\n"  reads nothing

    {event_table()}

    Finding 1: 1 line
      first line       "+  1.000 CT\\n"
      found at         offset 36, line 4
      shape            +__9.999_AAN
      slipped from     +__9.999_aaN  (6 lines)
      slip             `aa` became `AA` at column 10
      {verdicts()}

    1 finding.

    """
  expect run("", "{carats}+  1.000 CT\n{carats}OL\nOL\n") == CommandResult { exit_code: 1, stdout }
}

test "nor is an extra digit" {
  grams = "1.000 g\n".repeat(3)
  stdout = """
    9 lines in 3 shapes. A shape is rare if it has at most 1 line.

    lines  status  shape      first line
        6  common  9.999_aN   "1.000 g\\n"  reads 1.000 g
        2  common  99.999_aN  "12.000 g\\n"  reads 12.000 g

    {event_table()}

    Fault 1: a digit is extra (1 line in 1 shape)
      bursts at line   4
      {verdicts()}
      finding 1        1 line  offset 24, line 4  "123.000 g\\n"

    1 finding in 1 fault.

    """
  expect run("--faults", "{grams}123.000 g\n{grams}12.000 g\n12.000 g\n")
    == CommandResult { exit_code: 1, stdout }
}

test "a line that lost its LF or was cut off still never ended" {
  line = "+  1.000 g\r\n"
  input = "{line}{line}+  1.000 g\rOL\r\nOL\r\nOL\r\n{line}+  1.0{line}{line}"
  stdout = """
    8 lines in 4 shapes. A shape is rare if it has at most 1 line.

    lines  status  shape         first line
        4  common  +__9.999_aRN  "+  1.000 g\\r\\n"  reads 1.000 g
        2  common  AARN          "OL\\r\\n"  reads nothing

    {event_table()}

    Finding 1: 1 line
      first line       "+  1.000 g\\rOL\\r\\n"
      found at         offset 24, line 3
      shape            +__9.999_aRAARN
      slipped from     AARN  (2 lines)
      slip             it follows 11 bytes of a line that never ended
      {verdicts()}

    Finding 2: 1 line
      first line       "+  1.0+  1.000 g\\r\\n"
      found at         offset 59, line 7
      shape            +__9.9+__9.999_aRN
      slipped from     +__9.999_aRN  (4 lines)
      slip             it follows 6 bytes of a line that never ended
      {verdicts()}

    2 findings.

    """
  expect run("", input) == CommandResult { exit_code: 1, stdout }
}

test "a very short line gets its cheapest explanation" {
  whole = "12\r\n".repeat(3)
  input = "{whole}-12\n{whole}"
  stdout = """
    9 lines in 3 shapes. A shape is rare if it has at most 1 line.

    lines  status  shape    first line
        6  common  99RN     "12\\r\\n"  reads nothing
        2  common  -9.99RN  "-1.25\\r\\n"  reads -1.25

    {event_table()}

    Finding 1: 1 line
      first line       "-12\\n"
      found at         offset 12, line 4
      shape            -99N
      slipped from     99RN  (6 lines)
      slip             a minus sign is extra at column 1
      slip             a CR is missing at column 3
      {verdicts()}

    1 finding.

    """
  expect run("", input + "-1.25\r\n-1.25\r\n") == CommandResult { exit_code: 1, stdout }
  expect run("", input).stdout.cut_text("Finding").1 == stdout.cut_text("Finding").1
}
