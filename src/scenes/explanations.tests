// What a finding is said to have slipped from, and how.
import server/scenarios { CommandResult }
import ../main { run }
import ./expected { event_table, verdicts }

with scenarios

test "a swap gives both its columns, and a last line that's cut off lacks the rest" {
  stdout = """
    5 lines in 3 shapes. A shape is rare if it has at most 1 line.

    lines  status  shape      first line
        3  common  +_9.99_aN  "+ 1.00 g\\n"  reads 1.00 g

    {event_table()}

    Finding 1: 1 line
      first line       "  1.00+g\\n"
      found at         offset 18, line 3
      shape            __9.99+aN
      slipped from     +_9.99_aN  (3 lines)
      slip             a plus sign at column 1 changed places with a blank at 7
      {verdicts()}

    Finding 2: 1 line
      first line       "+ 1."
      found at         offset 36, line 5
      shape            +_9.
      slipped from     +_9.99_aN  (3 lines)
      slip             `99_aN` is missing at column 5
      {verdicts()}

    2 findings.

    """
  expect run("", input: "+ 1.00 g\n+ 1.00 g\n  1.00+g\n+ 1.00 g\n+ 1.")
    == CommandResult { exit_code: 1, stdout }
}

test "a line that lost its LF or was cut off is one that never ended" {
  line = "+  1.000 g\r\n"
  input = "{line}{line}+  1.000 g\rOL\r\nOL\r\nOL\r\n{line}+  1.0{line}{line}"
  stdout = """
    8 lines in 4 shapes. A shape is rare if it has at most 1 line.

    lines  status  shape         first line
        4  common  +__9.999_aRN  "+  1.000 g\\r\\n"  reads 1.000 g
        2  common  AARN          "OL\\r\\n"  reads nothing

    {event_table()}

    Finding 1: 1 line
      first line       "+  1.000 g\\rOL\\r\\n"
      found at         offset 24, line 3
      shape            +__9.999_aRAARN
      slipped from     AARN  (2 lines)
      slip             it follows 11 bytes of a line that never ended
      {verdicts()}

    Finding 2: 1 line
      first line       "+  1.0+  1.000 g\\r\\n"
      found at         offset 59, line 7
      shape            +__9.9+__9.999_aRN
      slipped from     +__9.999_aRN  (4 lines)
      slip             it follows 6 bytes of a line that never ended
      {verdicts()}

    2 findings.

    """
  expect run("", input) == CommandResult { exit_code: 1, stdout }
}

test "extra padding is an ordinary slip" {
  input = "    1.000 g\r\n    1.000 g\r\n      1.000 g\r\n    1.000 g\r\n"
  stdout = """
    4 lines in 2 shapes. A shape is rare if it has at most 1 line.

    lines  status  shape          first line
        3  common  ____9.999_aRN  "    1.000 g\\r\\n"  reads 1.000 g

    {event_table()}

    Finding 1: 1 line
      first line       "      1.000 g\\r\\n"
      found at         offset 26, line 3
      shape            ______9.999_aRN
      slipped from     ____9.999_aRN  (3 lines)
      slip             `__` is extra at column 5
      {verdicts()}

    1 finding.

    """
  expect run("", input) == CommandResult { exit_code: 1, stdout }
}

test "a unit in capitals isn't blamed on a line that never ended" {
  carats = "+  1.000 ct\n".repeat(3)
  stdout = """
    9 lines in 3 shapes. A shape is rare if it has at most 1 line.

    lines  status  shape         first line
        6  common  +__9.999_aaN  "+  1.000 ct\\n"  reads 1.000 ct
        2  common  AAN           "OL\\n"  reads nothing

    {event_table()}

    Finding 1: 1 line
      first line       "+  1.000 CT\\n"
      found at         offset 36, line 4
      shape            +__9.999_AAN
      slipped from     +__9.999_aaN  (6 lines)
      slip             `aa` became `AA` at column 10
      {verdicts()}

    1 finding.

    """
  expect run("", "{carats}+  1.000 CT\n{carats}OL\nOL\n") == CommandResult { exit_code: 1, stdout }
}

test "an extra digit isn't blamed on a line that never ended" {
  grams = "1.000 g\n".repeat(3)
  stdout = """
    9 lines in 3 shapes. A shape is rare if it has at most 1 line.

    lines  status  shape      first line
        6  common  9.999_aN   "1.000 g\\n"  reads 1.000 g
        2  common  99.999_aN  "12.000 g\\n"  reads 12.000 g

    {event_table()}

    Fault 1: a digit is extra (1 line in 1 shape)
      bursts at line   4
      {verdicts()}
      finding 1        1 line  offset 24, line 4  "123.000 g\\n"

    1 finding in 1 fault.

    """
  expect run("--faults", "{grams}123.000 g\n{grams}12.000 g\n12.000 g\n")
    == CommandResult { exit_code: 1, stdout }
}

test "a very short line gets its cheapest explanation" {
  whole = "12\r\n".repeat(3)
  input = "{whole}-12\n{whole}"
  stdout = """
    9 lines in 3 shapes. A shape is rare if it has at most 1 line.

    lines  status  shape    first line
        6  common  99RN     "12\\r\\n"  reads nothing
        2  common  -9.99RN  "-1.25\\r\\n"  reads -1.25

    {event_table()}

    Finding 1: 1 line
      first line       "-12\\n"
      found at         offset 12, line 4
      shape            -99N
      slipped from     99RN  (6 lines)
      slip             a minus sign is extra at column 1
      slip             a CR is missing at column 3
      {verdicts()}

    1 finding.

    """
  expect run("", input + "-1.25\r\n-1.25\r\n") == CommandResult { exit_code: 1, stdout }
  expect run("", input).stdout.cut_text("Finding").1 == stdout.cut_text("Finding").1
}
