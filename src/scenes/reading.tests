// Which number is taken for the reading, with `--reading` and without.
import server/scenarios { CommandResult }
import ../main { Files, run }
import ../plain
import ../samples
import ./expected { event_table, verdicts }

with scenarios

test "the table shows which number was taken for the reading" {
  input = "+ 1.000 g  21.5 C\n- 1.000 g  21.5 C\n- 1.000 g  21.6 C\n- 5.000 ct 21.6 C\n"
  stdout = """
    4 lines in 3 shapes. A shape is rare if it has at most 0 lines.

    lines  status  shape               first line
        2  common  -_9.999_a__99.9_AN  "- 1.000 g  21.5 C\\n"  reads 21.5 C
        1  common  +_9.999_a__99.9_AN  "+ 1.000 g  21.5 C\\n"  reads 21.5 C
        1  common  -_9.999_aa_99.9_AN  "- 5.000 ct 21.6 C\\n"  reads 21.6 C

    {event_table()}

    0 findings.

    """
  expect run("--rare 0 --window 1", input) == CommandResult { stdout }
}

test "a last digit in brackets is part of the reading" {
  input = "+ 0.00[0] g\n+ 0.00[1] g\n+   90.00 g\n+   90.00 g\n+ 5.00[5] ct\n"
  stdout = """
    5 lines in 3 shapes. A shape is rare if it has at most 0 lines.

    lines  status  shape          first line
        2  common  +_9.99[9]_aN   "+ 0.00[0] g\\n"  reads 0.00[0] g
        2  common  +___99.99_aN   "+   90.00 g\\n"  reads 90.00 g
        1  common  +_9.99[9]_aaN  "+ 5.00[5] ct\\n"  reads 5.00[5] ct

    {event_table(zero: (1, "40%"), range: (1, "40%"), unit: (1, "40%"))}

    0 findings.

    """
  expect run("--rare 0 --window 1", input) == CommandResult { stdout }
}

test "a last digit after a slash is part of the reading" {
  input = "- 0.00/1 g\n- 0.00/0 g\n+ 0.00/0 g\n+  0.000 g\n+ 0.00/0 ct\n"
  stdout = """
    5 lines in 4 shapes. A shape is rare if it has at most 0 lines.

    lines  status  shape         first line
        2  common  -_9.99/9_aN   "- 0.00/1 g\\n"  reads -0.00/1 g
        1  common  +_9.99/9_aN   "+ 0.00/0 g\\n"  reads 0.00/0 g
        1  common  +__9.999_aN   "+  0.000 g\\n"  reads 0.000 g
        1  common  +_9.99/9_aaN  "+ 0.00/0 ct\\n"  reads 0.00/0 ct

    {event_table(zero: (1, "40%"), unit: (1, "40%"))}

    0 findings.

    """
  expect run("--rare 0 --window 1", input) == CommandResult { stdout }
}

test "the user can say which columns have the reading" {
  input = "+ 1.000 g  21.5 C\n- 1.000 g  21.5 C\n- 1.000 g  21.6 C\n- 5.000 ct 21.6 C\n"
  stdout = """
    4 lines in 3 shapes. A shape is rare if it has at most 0 lines.

    lines  status  shape               first line
        2  common  -_9.999_a__99.9_AN  "- 1.000 g  21.5 C\\n"  reads -1.000 g
        1  common  +_9.999_a__99.9_AN  "+ 1.000 g  21.5 C\\n"  reads 1.000 g
        1  common  -_9.999_aa_99.9_AN  "- 5.000 ct 21.6 C\\n"  reads -5.000 ct

    {event_table(zero: (1, "50%"), unit: (1, "50%"))}

    0 findings.

    """
  expect run("--reading 1-10 --rare 0 --window 1", input) == CommandResult { stdout }
}

test "a slip outside the reading's columns is found, and a short line gives what it has" {
  input = "10:00:01-0012.50 g\n10:00:02-0012.50 g\n10;00:03-0012.50 g\n10:00:04+0012.50 g\n"
    + "10:00:05+0012.50 g\nv1.0\nv1.0\n10:00:06+0012.50 g\n"
    + "10:00:07+0012.51\n10:00:08+0012.52\n"
  stdout = """
    10 lines in 5 shapes. A shape is rare if it has at most 1 line.

    lines  status  shape                first line
        3  common  99:99:99+9999.99_aN  "10:00:04+0012.50 g\\n"  reads 0012.50 g
        2  common  99:99:99-9999.99_aN  "10:00:01-0012.50 g\\n"  reads -0012.50 g
        2  common  a9.9N                "v1.0\\n"  reads nothing
        2  common  99:99:99+9999.99N    "10:00:07+0012.51\\n"  reads 0012.51

    {event_table(zero: (1, "30%"))}

    Finding 1: 1 line
      first line       "10;00:03-0012.50 g\\n"
      found at         offset 38, line 3
      shape            99;99:99-9999.99_aN
      slipped from     99:99:99-9999.99_aN  (2 lines)
      slip             `:` became `;` at column 3
      {verdicts(zero: "could be chance: 1 of 1 near, against 30% of all lines")}

    1 finding.

    """
  expect run("--reading 9-99 --window 1", input) == CommandResult { exit_code: 1, stdout }
}

test "--reading takes only two whole numbers in order, from 1" {
  columns = each(
    "9-3",
    "2-1",
    "0-3",
    "0-0",
    "3",
    "3-",
    "-3",
    "-1-3",
    "1--3",
    "+1-3",
    "1-+3",
    "1-2-3",
    "1.0-3",
    "a-b",
    "",
    "100000000000000000001-100000000000000000000",
  )
  refused = run("readings --reading {columns}")
  expect refused.exit_code == 2 and refused.stdout == "" and refused.stderr.contains("--reading")
}

test "--reading may give a single column, or go any distance past the line's end" {
  far = "100000000000000000000"
  (columns, reading) = each(
    (Text("3-3"), "nothing"),
    ("002-4", "1.5"),
    ("1-{far}", "1.5 g"),
    ("{far}-{far}", "nothing"),
  )
  expect run("--reading {columns} readings").stdout.contains("  reads {reading}\n")
}

fn event_rows(report: Str) -> Text {
  report.cut_text("\nevent  ").1 else panic("the report has no events")
}

test "the events are those of the reading's columns, taken as the whole line" (seed: u64) {
  (soak, columns) = samples.soak_and_columns(seed)
  cut_out = plain.lines_of(soak, '\n')
    .flat_map(line => concat([plain.in_columns(line, columns).trim_end_chars("\n"), "\n"]))
  reading = "--reading {columns.from + 1}-{columns.to}"
  in_columns = run("--rare 0 {reading} capture", files: [("capture", soak)])
  alone = run("--rare 0 capture", files: [("capture", cut_out)])
  expect in_columns.stderr == "" and alone.stderr == ""
  expect event_rows(in_columns.stdout) == event_rows(alone.stdout)
}

// The rows that give a shape, its count or its first line, without what that reads.
fn shape_rows(report: Str) -> List<Text> {
  labels: List<Str> = ["  common  ", "Finding ", "  first line ", "  found at ", "  shape "]
  report.lines()
    .filter(row => labels.any(label => row.contains(label)))
    .map(row => Text(row.cut_text("  reads ").0))
}

test "--reading changes no shape, count or finding" (seed: u64) {
  (soak, columns) = samples.soak_and_columns(seed)
  reading = "--reading {columns.from + 1}-{columns.to}"
  files: Files = [("capture", soak)]
  listed = run("--shapes capture", files: files)
  expect listed.stderr == "" and run("--shapes {reading} capture", files: files) == listed

  in_columns = run("--rare 3 {reading} capture", files: files)
  whole = run("--rare 3 capture", files: files)
  expect in_columns.stderr == "" and whole.stderr == ""
  expect shape_rows(in_columns.stdout) == shape_rows(whole.stdout)
}
