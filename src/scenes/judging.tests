// What a finding or a fault is said to coincide with.
import server/scenarios { CommandResult }
import ../main { run }
import ./expected { event_table, verdicts }

with scenarios

test "each finding has its own count and evidence, against its own event's share" {
  (above, below) = ("1 g\n".repeat(50), "-1 g\n".repeat(50))
  input = above + "?\n" + below + "?\n" + below + "!\n" + "-1 t\n".repeat(40) + "-1 g\n".repeat(7)
  findings = """
    Finding 1: 1 line
      first line       "!\\n"
      found at         offset 704, line 153
      shape            !N
      slipped from     no common or approved shape
      {verdicts(unit: "could be chance: 1 of 1 near, against 6.5% of all lines")}

    Finding 2: 2 lines
      first line       "?\\n"
      found at         offset 200, line 51
      shape            ?N
      slipped from     no common or approved shape
      {verdicts(zero: "could be chance: 1 of 2 near, against 3.5% of all lines")}

    2 findings.

    """
  expect run("--rare 2", input).stdout.last_bytes(findings.size) == findings
}

test "a finding whose lines come in bursts says how many of those are near" {
  input = "1 g\n".repeat(48) + "?\n?\n?\n" + "-1 g\n".repeat(48) + "?\n"
  expect run("--rare 4", input).stdout
    .contains("could be chance: 3 of 4 near, in 1 of 2 bursts, against 9.0% of all lines\n")
}

test "two lines at a crossing and one elsewhere could be chance" {
  (above, comma) = ("+ 1.00 g\n", "+ 1,00 g\n")
  input = above.repeat(2) + comma + above.repeat(6) + comma.repeat(2) + "- 1.00 g\n".repeat(9)
  stdout = """
    20 lines in 3 shapes. A shape is rare if it has at most 3 lines.

    lines  status  shape      first line
        9  common  -_9.99_aN  "- 1.00 g\\n"  reads -1.00 g
        8  common  +_9.99_aN  "+ 1.00 g\\n"  reads 1.00 g

    {event_table(zero: (1, "20%"))}

    Finding 1: 3 lines
      first line       "+ 1,00 g\\n"
      found at         offset 18, line 3
      shape            +_9,99_aN
      slipped from     +_9.99_aN  (8 lines)
      slip             a point became a comma at column 4
      {verdicts(zero: "could be chance: 2 of 3 near, in 1 of 2 bursts, against 20% of all lines")}

    1 finding.

    """
  expect run("--rare 3 --window 1", input) == CommandResult { exit_code: 1, stdout }
}

test "the user can say how near an event a line has to be" {
  input = "1 g\n".repeat(500) + "?\n1 g\n1 g\n" + "1 kg\n".repeat(497)
  expect run("--window 2", input).stdout.contains("switching units  no\n")
  expect run("", input).stdout
    .contains("switching units  coincides: 1 of 1 near, against 0.60% of all lines\n")
}

test "a finding that dips below zero can't be said not to cross it" {
  (resting, below) = ("+  0.00 g\n", "-  5.00 g\n")
  input = [
    resting.repeat(4) + "  -0.01 g\n",
    resting.repeat(3) + "-  0.00 G\n",
    resting.repeat(3) + below.repeat(4) + " - 5.00 g\n",
    below.repeat(2) + "   5.00 g\n",
    below.repeat(2),
  ].join("")
  stdout = """
    22 lines in 6 shapes. A shape is rare if it has at most 1 line.

    lines  status  shape       first line
       10  common  +__9.99_aN  "+  0.00 g\\n"  reads 0.00 g
        8  common  -__9.99_aN  "-  5.00 g\\n"  reads -5.00 g

    {event_table(zero: (1, "9.1%"))}

    Finding 1: 1 line
      first line       "  -0.01 g\\n"
      found at         offset 40, line 5
      shape            __-9.99_aN
      slipped from     -__9.99_aN  (8 lines)
      slip             a minus sign moved from column 1 to 3
      {verdicts(zero: "can't tell: its first line reads below zero")}

    Finding 2: 1 line
      first line       "-  0.00 G\\n"
      found at         offset 80, line 9
      shape            -__9.99_AN
      slipped from     -__9.99_aN  (8 lines)
      slip             a small letter became a capital at column 9
      {verdicts()}

    Finding 3: 1 line
      first line       " - 5.00 g\\n"
      found at         offset 160, line 17
      shape            _-_9.99_aN
      slipped from     -__9.99_aN  (8 lines)
      slip             a minus sign moved from column 1 to 2
      {verdicts()}

    Finding 4: 1 line
      first line       "   5.00 g\\n"
      found at         offset 190, line 20
      shape            ___9.99_aN
      slipped from     -__9.99_aN  (8 lines)
      slip             a minus sign became a blank at column 1
      {verdicts()}

    4 findings.

    """
  expect run("--window 1", input) == CommandResult { exit_code: 1, stdout }
}

test "a fault's dip goes by its earliest line" {
  (above, below) = ("+  1.00 g\n".repeat(4), "-  5.00 g\n")
  input = [
    above + " -12.00 g\n",
    above + below.repeat(4) + "  -5.00 g\n".repeat(3),
    below.repeat(2) + "- 12.00 g\n".repeat(2),
  ].join("")
  stdout = """
    20 lines in 5 shapes. A shape is rare if it has at most 1 line or is suspect.

    lines  status  shape       first line
        8  common  +__9.99_aN  "+  1.00 g\\n"  reads 1.00 g
        6  common  -__9.99_aN  "-  5.00 g\\n"  reads -5.00 g
        2  common  -_99.99_aN  "- 12.00 g\\n"  reads -12.00 g

    {event_table(zero: (1, "10%"))}

    Fault 1: a minus sign moved (4 lines in 2 shapes)
      bursts at line   5, 14
      {verdicts(zero: "can't tell: its first line reads below zero")}
      finding 2        3 lines  offset 130, line 14  "  -5.00 g\\n"
      finding 1        1 line  offset 40, line 5  " -12.00 g\\n"

    2 findings in 1 fault.

    """
  expect run("--suspect suspects --faults --window 1", input, [("suspects", "__-9.99_aN\n")])
    == CommandResult { exit_code: 1, stdout }
}
