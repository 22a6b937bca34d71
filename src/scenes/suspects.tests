// How a suspect shape is reported.
import server/scenarios { CommandResult }
import ../main { Files, run }
import ../plain
import ../samples
import ./expected { event_table, verdicts }

with scenarios

const usual = "+  5.00 g\n"
const late_sign = "  +5.00 g\n"

test "a suspect shape leaves the table, and is a finding like any other" {
  input = (usual.repeat(8) + late_sign).repeat(3) + usual.repeat(2)
  stdout = """
    29 lines in 2 shapes. A shape is rare if it has at most 1 line or is suspect.

    lines  status  shape       first line
       26  common  +__9.99_aN  "+  5.00 g\\n"  reads 5.00 g

    {event_table()}

    Finding 1: 3 lines
      first line       "  +5.00 g\\n"
      found at         offset 80, line 9
      shape            __+9.99_aN
      slipped from     +__9.99_aN  (26 lines)
      slip             a plus sign moved from column 1 to 3
      {verdicts()}

    1 finding.

    """
  expect run("--suspect suspects", input, [("suspects", "__+9.99_aN  # 3\n")])
    == CommandResult { exit_code: 1, stdout }
}

test "a shape that's listed twice, or is rare already, has one finding" {
  suspects = "# seen on the bench\n\n__+9.99_aN\nAAN  # 2\n__+9.99_aN\n__+9.99_AN\n"
  capture = usual.repeat(4)
    + "OL\nOL\n"
    + usual.repeat(2)
    + late_sign.repeat(2)
    + "  +5.00 G\n"
    + usual.repeat(4)
  stdout = """
    15 lines in 4 shapes. A shape is rare if it has at most 1 line or is suspect.

    lines  status  shape       first line
       10  common  +__9.99_aN  "+  5.00 g\\n"  reads 5.00 g

    {event_table()}

    Finding 1: 1 line
      first line       "  +5.00 G\\n"
      found at         offset 86, line 11
      shape            __+9.99_AN
      slipped from     +__9.99_aN  (10 lines)
      slip             a plus sign moved from column 1 to 3
      slip             a small letter became a capital at column 9
      {verdicts()}

    Finding 2: 2 lines
      first line       "OL\\n"
      found at         offset 40, line 5
      shape            AAN
      slipped from     no common or approved shape
      {verdicts()}

    Finding 3: 2 lines
      first line       "  +5.00 g\\n"
      found at         offset 66, line 9
      shape            __+9.99_aN
      slipped from     +__9.99_aN  (10 lines)
      slip             a plus sign moved from column 1 to 3
      {verdicts()}

    3 findings.

    """
  expect run("--suspect suspects capture", files: [("suspects", suspects), ("capture", capture)])
    == CommandResult { exit_code: 1, stdout }
}

test "a suspect shape joins the fault of its name" {
  input = (usual.repeat(8) + late_sign).repeat(2)
    + usual.repeat(6)
    + "+  5.00 ct\n".repeat(6)
    + "  +5.00 ct\n"
    + "+  5.00 ct\n".repeat(3)
  stdout = """
    34 lines in 4 shapes. A shape is rare if it has at most 1 line or is suspect.

    lines  status  shape        first line
       22  common  +__9.99_aN   "+  5.00 g\\n"  reads 5.00 g
        9  common  +__9.99_aaN  "+  5.00 ct\\n"  reads 5.00 ct

    {event_table(unit: (1, "18%"))}

    Fault 1: a plus sign moved (3 lines in 2 shapes)
      bursts at line   9, 18, 31
      {verdicts()}
      finding 2        2 lines  offset 80, line 9  "  +5.00 g\\n"
      finding 1        1 line  offset 306, line 31  "  +5.00 ct\\n"

    2 findings in 1 fault.

    """
  expect run("--suspect suspects --faults", input, [("suspects", "__+9.99_aN\n")])
    == CommandResult { exit_code: 1, stdout }
}

test "even the commonest shape can be suspect, with no other rare" {
  input = usual + late_sign.repeat(6) + usual + "OL\n"
  stdout = """
    9 lines in 3 shapes. A shape is rare if it has at most 0 lines or is suspect.

    lines  status  shape       first line
        2  common  +__9.99_aN  "+  5.00 g\\n"  reads 5.00 g
        1  common  AAN         "OL\\n"  reads nothing

    {event_table()}

    Finding 1: 6 lines
      first line       "  +5.00 g\\n"
      found at         offset 10, line 2
      shape            __+9.99_aN
      slipped from     +__9.99_aN  (2 lines)
      slip             a plus sign moved from column 1 to 3
      {verdicts()}

    1 finding.

    """
  expect run("--suspect suspects --rare 0", input, [("suspects", "__+9.99_aN\n")])
    == CommandResult { exit_code: 1, stdout }
}

test "a suspect list with none of the capture's shapes changes only the first line" {
  suspects = each("__+9.99_aN\n", "", "# none yet\n")
  stdout = """
    5 lines in 1 shape. A shape is rare if it has at most 1 line or is suspect.

    lines  status  shape       first line
        5  common  +__9.99_aN  "+  5.00 g\\n"  reads 5.00 g

    {event_table()}

    0 findings.

    """
  expect run("--suspect suspects", usual.repeat(5), [("suspects", suspects)])
    == CommandResult { stdout }
}

test "a suspect shape is listed among the shapes like any other" {
  expect run("--suspect suspects --shapes", usual.repeat(3) + late_sign.repeat(2), [
    ("suspects", "__+9.99_aN\n"),
  ]) == CommandResult { stdout: "+__9.99_aN  # 3\n__+9.99_aN  # 2\n" }
}

// Leaves out the first line and the table's statuses, with their padding.
fn without_statuses(report: Str) -> List<Text> {
  report.lines()[1..].map(row => {
    row.replace("  approved  ", "  common  ").replace("  status    ", "  status  ")
  })
}

test "suspect shapes are reported as rare ones are, and flag no other" (seed: u64, picks: u8) {
  options = each("", "--faults", "--window 0 --reading 2-9")
  capture = samples.soak(seed)
  picked = samples.picked_shapes(capture, picks)
  var suspects: Text = "", others: Text = ""
  for group in plain.groups_of(capture, '\n') {
    entry = "{group.shape.utf8_lossy()}\n"
    if picked.has(group.shape) { suspects.add(entry) } else if group.lines > 2 { others.add(entry) }
  }

  files: Files = [("capture", capture), ("suspects", suspects), ("others", others)]
  found = run("--suspect suspects --rare 2 {options} capture", files: files)
  expect run("--suspect suspects --rare 2 {options}", input: capture, files: files) == found
  expect run("--suspect suspects --shapes capture", files: files)
    == run("--shapes capture", files: files)

  // The same shapes are flagged without the option, if every shape is rare and the rest approved.
  as_rare = run("--approved others --rare {capture.size} {options} capture", files: files)
  expect found.exit_code == as_rare.exit_code and found.stderr == ""
  expect without_statuses(found.stdout) == without_statuses(as_rare.stdout)
}
