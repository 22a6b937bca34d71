import ./explain { Usual }
import ./plain
import ./samples
import ./survey { Rules }

fn name_from(usual: Str, rare: Str) -> Name {
  usuals = [Usual.new(0, usual, 100)]
  Name.of(rare, explain.nearest(rare, usuals, []))
}

fn words_from(usual: Str, rare: Str) -> Text { name_from(usual, rare).words() }

test words_from {
  "-__9.99_aRN", "__-9.99_aRN"       => "a minus sign moved"
  "__-9.99_aRN", "-__9.99_aRN"       => "a minus sign moved"
  "-__9.99_aRN", "-__9.9_aRN"        => "a digit is missing"
  "-__9.99_aRN", "-__9.99"           => "`_aRN` is missing"
  "-__9.99_aRN", "-__9.99_aaRN"      => "a small letter is extra"
  "-__9.99_aRN", "-_99._9_aRN"       => "a blank changed places with a digit"
  "-__9.99_aRN", "-__9?99_aN"        => "a point became `?` and a CR is missing"
  "-__9.99_aRN", "-__9.-__9.99_aRN"  => "a line never ended"
  "-__9.99_aRN", "AARN"              => "unexplained"
  "-__9.99_aRN", "ACRN"              => "stray bytes"
  "-__9.99_aRN", "__-9.99_XRN"       => "stray bytes"
  "-__9.9_XXaN", "-__9.9_XXaCN"      => "stray bytes"
  "-__9.9_XXaN", "XN"                => "stray bytes"
  "-__9.9_XXaN", "-__9.9_CXaN"       => "a non-ASCII byte became a control byte"
  "-__9.9_XXaN", "-__9.9_XaN"        => "a non-ASCII byte is missing"
  "C-__9.99_aN", "C-__9.C-__9.99_aN" => "a line never ended"
}

test "a sign has moved if either slip says so" {
  (rare, has_moved) = each(
    ("A,__+9.99_aN", true),
    ("+A,__9.99_aN", true),
    ("A,__+9,99_aN", true),
    ("a,__+9.99_aN", true),
    ("A,-__9.99_aN", false),
    ("A,+__99.9_aN", false),
    ("A,___9.99+aN", false),
  )
  :slips(_, moves_sign) = name_from("A,+__9.99_aN", rare) else panic("it should have slips")
  expect moves_sign == has_moved
}

fn faults_in(capture: Str, rare_lines: Size) -> List<Fault> {
  census = Census.of(capture, '\n')
  find(census, Survey.of(census, Rules { rare_lines, window: 1 }))
}

test "faults that coincide or move a sign come first, and stray bytes last" {
  (above, below) = ("+ 5.00 g\n".repeat(500), "- 5.00 g\n".repeat(500))
  capture = [
    above + "+ 5.00 \0\n".repeat(4),
    below + "OL\n",
    below + "- 5,00 g\n".repeat(2),
    below + "Err 54\n",
    below + "- 5.00 G\n".repeat(3),
    below + " -5.00 g\n",
    below + "- 5.0 g\n".repeat(2),
    above,
  ].join("")

  faults = faults_in(capture, 4)
  expect faults.map(fault => (Text(fault.name.words()), fault.judgment.lines)) == [
    ("a digit is missing", 2),
    ("a minus sign moved", 1),
    ("a small letter became a capital", 3),
    ("unexplained", 2),
    ("a point became a comma", 2),
    ("stray bytes", 4),
  ]
  expect faults[5].judgment.coincidences[0].verdict == :coincides
}

test "a fault's findings come with the most lines first, and then the earliest" {
  [fault] = faults_in("?\n!\n!\n*\n*\n%\n", 2) else panic("there should be one fault")
  expect fault.findings == [2, 3, 0, 1] and fault.judgment.lines == 6
}

test "a fault with more lines than the limit is never its own evidence" {
  census = Census.of("-1.5 g\n-1.5 ct\n1.5 g\n-1.5 g\n1.5 ct\n-1.5 ct\n", '\n')
  survey = Survey.of(census, Rules { rare_lines: 1, window: 3 })
  [fault] = find(census, survey) else panic("there should be one fault")
  expect fault.judgment.lines == 2 and fault.judgment.coincidences[0].verdict == :no
}

// The numbers of a fault's lines that have no other within two windows before them.
fn plain_burst_starts(is_in_fault: [Bool], window: Int) -> List<Int> {
  List
    .filled_by(is_in_fault.size, at => at)
    .filter(at => is_in_fault[at] and not is_in_fault[max(at - 2 * window - 1, 0)..at].has(true))
    .map(at => at + 1)
}

test "a fault is judged as if all its lines had one rare shape" (seed: u64, rare_lines: u8) {
  window = each(0, 1, 3)
  capture = samples.soak(seed)
  lines = plain.lines_of(capture, '\n')
  census = samples.census_in_parts(capture, seed)
  survey = Survey.of(census, Rules { rare_lines, window })
  approved = Set.of(census.groups.keys().filter(shape => census.groups[shape].lines > rare_lines))
  for fault in find(census, survey) {
    shapes = fault.findings.map(at => copy census.groups.key_at(survey.flagged[at]))
    is_in_fault = lines.map(line => shapes.has(plain.shape_of(line)))
    as_one = List.filled_by(lines.size, at => {
      if not is_in_fault[at] { return copy lines[at] }
      concat(["?-{Int(plain.is_below_zero(lines[at]) == true)} g\n"])
    })

    one_census = Census.of(as_one.flat_map(line => line), '\n')
    finding = Survey.of(one_census, Rules { rare_lines: lines.size, approved, window })
      .finding(one_census, try one_census.groups.position("?-9_aN"))
    expect fault.judgment == finding.judgment

    starts = plain_burst_starts(is_in_fault, window)
    expect fault.burst_starts
      == if starts.size <= 6 { starts } else { starts[..3] + starts.last_items(3) }
  }
}
