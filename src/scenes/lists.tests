// Approved and suspect lists, and how they're read.
import random
import server/scenarios { CommandResult }
import ../main { Files, readings, run }
import ../plain
import ../samples
import ./expected { event_table, verdicts }

with scenarios

test "approved shapes are listed, even if they're never seen, and aren't findings" {
  stdout = """
    3 lines in 2 shapes. A shape is rare if it has at most 1 line.

    lines  status    shape    first line
        2  common    +9.9_aN  "+1.5 g\\n"  reads 1.5 g
        1  approved  -9.9_aN  "-1.5 g\\n"  reads -1.5 g
        0  approved  AAN      never seen

    {event_table(zero: (1, "100%"))}

    0 findings.

    """
  expect run("--approved list readings") == CommandResult { stdout }
}

test "shapes that are never seen are listed once each, in the order that they were given" {
  stdout = """
    3 lines in 1 shape. A shape is rare if it has at most 1 line.

    lines  status    shape      first line
        3  common    +_9.99_aN  "+ 1.00 g\\n"  reads 1.00 g
        0  approved  Aaa_9N     never seen
        0  approved  AAN        never seen

    {event_table()}

    0 findings.

    """
  files: Files = [("errors", "Aaa_9N\n"), ("overload", "AAN\nAaa_9N\n")]
  expect run("--approved errors --approved overload", "+ 1.00 g\n".repeat(3), files)
    == CommandResult { stdout }
}

test "a shape that's on both lists stays in the table as approved" {
  stdout = run("--approved list readings").stdout.replace("1 line.", "1 line or is suspect.")
  expect run("--approved list --suspect list readings") == CommandResult { stdout }
}

test "an approved list that's missing or has a mistake is an error" {
  missing = "shape-survey: the approved list: \"x\": no such file or folder\n"
  expect run("--approved x readings") == CommandResult { exit_code: 2, stderr: missing }

  mistaken = run("--approved readings readings")
  expect mistaken.exit_code == 2 and mistaken.stdout == ""
  expect mistaken.stderr.contains("line 1, column 2: this isn't the symbol of a class")
}

test "a suspect list that's missing or has a mistake is an error" {
  view = each("", "--shapes", "--faults")
  missing = "shape-survey: the suspect list: \"x\": no such file or folder\n"
  mistaken =
    "shape-survey: the suspect list: \"line 1, column 4: this isn't the symbol of a class\"\n"
  expect run("--suspect x {view} readings") == CommandResult { exit_code: 2, stderr: missing }
  expect run("--suspect suspects {view}", readings, [("suspects", "__+5.00_gN\n")])
    == CommandResult { exit_code: 2, stderr: mistaken }
}

test "a bad list is an error that names it, wherever it is among the others" {
  (kind, bad) = (each("approved", "suspect"), each("missing", "readings"))
  var files: List<Str> = ["list", "list"]
  files.insert(each(0..=2), bad)
  refused = run(files.map(file => Text("--{kind} {file}")).join(" "), input: readings)
  expect refused.exit_code == 2 and refused.stdout == ""
  expect refused.stderr.replace("\"", "").starts_with("shape-survey: the {kind} list: {bad}: ")
}

test "a mistake in a second list is given by its file, line and column" {
  files: Files = [("signs", "__+9.99_aN\n"), ("commas", "# commas\r\n+_1,00_aN\r\n")]
  refused = run("--suspect signs --suspect commas", "+ 1.00 g\n".repeat(3), files)
  expect refused.exit_code == 2 and refused.stdout == ""
  expect refused.stderr.replace("\"", "").contains("commas: line 2, column 3: ")
}

// Two of its shapes are wrong but common, and two are right but rare.
const mixed_capture = "+  1.00 g\n".repeat(4)
  + "  +1.00 g\n".repeat(3)
  + "+  1.00 g\n"
  + "+  1,00 g\n".repeat(2)
  + "OL\n+  1.00 g\nErr 1\n+  1.00 g\n"

const mixed_report = """
  14 lines in 5 shapes. A shape is rare if it has at most 1 line or is suspect.

  lines  status    shape       first line
      7  common    +__9.99_aN  "+  1.00 g\\n"  reads 1.00 g
      1  approved  AAN         "OL\\n"  reads nothing
      1  approved  Aaa_9N      "Err 1\\n"  reads nothing

  {event_table()}

  Finding 1: 2 lines
    first line       "+  1,00 g\\n"
    found at         offset 80, line 9
    shape            +__9,99_aN
    slipped from     +__9.99_aN  (7 lines)
    slip             a point became a comma at column 5
    {verdicts()}

  Finding 2: 3 lines
    first line       "  +1.00 g\\n"
    found at         offset 40, line 5
    shape            __+9.99_aN
    slipped from     +__9.99_aN  (7 lines)
    slip             a plus sign moved from column 1 to 3
    {verdicts()}

  2 findings.

  """

test "each kind of list can be given several times" {
  options = each(
    "--suspect signs --approved overload --suspect commas --approved errors",
    "--approved errors --approved overload --suspect commas --suspect signs",
  )
  files: Files = [
    ("signs", "__+9.99_aN"),
    ("commas", "+__9,99_aN\n"),
    ("overload", "AAN\n"),
    ("errors", "Aaa_9N\n"),
  ]
  expect run(options, mixed_capture, files) == CommandResult { exit_code: 1, stdout: mixed_report }
}

test "a list's lines may end with CR alone" {
  files: Files = [
    ("suspect", "# wrong shapes\r__+9.99_aN  # 3\r+__9,99_aN  # 2\r"),
    ("approved", "# sound\r\nAAN\rAaa_9N\r"),
  ]
  expect run("--suspect suspect --approved approved", mixed_capture, files)
    == CommandResult { exit_code: 1, stdout: mixed_report }
  expect run("--suspect suspects --cr", "1 g\r1 g\r", [("suspects", "# wrong\r9_aR\r")]).exit_code
    == 1
}

test "shapes count the same however they're dealt out among lists" (seed: u64) {
  (option, rare) = each(("--suspect", 0), ("--approved", 1_000))
  capture = samples.soak(seed)
  var rng = random.new(seed), lists = List.filled(2 + rng.below(3), List<Text>())
  for group in plain.groups_of(capture, '\n') {
    for _ in 0..rng.below(3) { lists[rng.below(lists.size)].push(group.shape.utf8_lossy()) }
  }

  parts = List.filled_by(lists.size, at => (Text("part{at}"), lists[at].join("\n")))
  whole = lists.flat_map(shapes => shapes).join("\n")
  var options = "--rare {rare}", files: Files = [("capture", capture), ("whole", whole)]
  for (name, shapes) in parts {
    files.push((name, shapes))
    options.add(" {option} {name}")
  }

  dealt_out = run("{options} capture", files: files)
  expect dealt_out.stderr == ""
  expect dealt_out == run("--rare {rare} {option} whole capture", files: files)
}
