// These tests run the real main on a simulated machine. So do those in scenes/, which has a file
// for each subject.
import server/scenarios { CommandResult, run_command, start_command }
import ./scenes/expected { event_table, verdicts }

with scenarios

pub const readings = "-1.5 g\n+1.5 g\n+2.0 g\n"
const list = "-9.9_aN\nAAN  # overload\n"

// Each file's name and contents.
pub type Files = List<(Str, [u8])>

fn with_tool(files: Files, scene: fn()) {
  scenarios.run(main, autostart: false, files: [("readings", readings), ("list", list)], () => {
    for (name, contents) in files { scenarios.write_file(name, contents) }
    scene()
  })
}

// Runs the tool on a machine that has these files, as well as `readings` and `list`.
pub fn run(arguments: Str, input: [u8] = [], files: Files = []) -> CommandResult {
  var ended = CommandResult {}
  with_tool(files, () => { ended = run_command(arguments, input) })
  ended
}

// This one report is written out in full.
test "a rare shape is a finding, with its first line and where that is" {
  stdout = """
    3 lines in 2 shapes. A shape is rare if it has at most 1 line.

    lines  status  shape    first line
        2  common  +9.9_aN  "+1.5 g\\n"  reads 1.5 g

    event            times  lines near
    crossing zero        0          0%
    changing range       0          0%
    switching units      0          0%

    Finding 1: 1 line
      first line       "-1.5 g\\n"
      found at         offset 0, line 1
      shape            -9.9_aN
      slipped from     +9.9_aN  (2 lines)
      slip             a plus sign became a minus sign at column 1
      crossing zero    can't tell: its first line reads below zero
      changing range   no
      switching units  no

    1 finding.

    """
  expect run("readings") == CommandResult { exit_code: 1, stdout }
}

test "the user can say how many lines are rare" {
  expect run("--rare 0 readings").exit_code == 0
  expect run("--rare 2 readings").stdout.ends_with("\n2 findings.\n")
  expect run("--rare -1 readings").exit_code == 2
}

test "the default limit for rare goes by the capture's lines" {
  input = "?\n?\n" + "1 g\n".repeat(9_998)
  expect run("", input).exit_code == 0
  expect run("", input + "1 g\n").exit_code == 1
}

test "shapes are listed with the commonest first" {
  listed = CommandResult { stdout: "+9.9_aN  # 2\n-9.9_aN  # 1\n" }
  expect run("--shapes readings") == listed
  expect run("--shapes", input: readings) == listed
  expect run("--shapes -", input: readings) == listed
  expect run("--shapes --cr", input: "1 g\r2 g\r") == CommandResult { stdout: "9_aR  # 2\n" }
}

test "a listed shape has a symbol for each byte, so it holds no blank or comment" {
  expect run("--shapes -", input: "ID_7 #2\n\n1.5\t\"g\"\n\n")
    == CommandResult { stdout: "N  # 2\nAAU9_H9N  # 1\n9.9T\"a\"N  # 1\n" }
}

test "a capture's lines may end with CR alone" {
  stdout = """
    4 lines in 2 shapes. A shape is rare if it has at most 1 line.

    lines  status  shape      first line
        3  common  +_9.99_aR  "+ 1.00 g\\r"  reads 1.00 g

    {event_table()}

    Finding 1: 1 line
      first line       "+ 1.0 g\\r"
      found at         offset 18, line 3
      shape            +_9.9_aR
      slipped from     +_9.99_aR  (3 lines)
      slip             a digit is missing at column 6
      {verdicts()}

    1 finding.

    """
  expect run("--cr", input: "+ 1.00 g\r+ 1.00 g\r+ 1.0 g\r+ 1.00 g\r")
    == CommandResult { exit_code: 1, stdout }
}

test "a lone line ending is still a line" {
  expect run("--shapes", input: "\n") == CommandResult { stdout: "N  # 1\n" }
  expect run("--shapes --cr", input: "\r") == CommandResult { stdout: "R  # 1\n" }
  expect run("", input: "\n").exit_code == 1
}

test "an empty capture is an error, from a file or a pipe" {
  command = each("", "--shapes ", "--cr ", "--approved list ") + each("", "-", "capture")
  expect run(command, input: "", files: [("capture", "")])
    == CommandResult { exit_code: 2, stderr: "shape-survey: the capture is empty\n" }
}

test "a capture that's missing is an error" {
  expect run("x")
    == CommandResult { exit_code: 2, stderr: "shape-survey: \"x\": no such file or folder\n" }
}

test "a reader that goes away ends the tool with 141" {
  with_tool([], () => {
    process = start_command("readings")
    process.close_output()
    expect process.wait_for_exit(1m) == 141
  })
}
