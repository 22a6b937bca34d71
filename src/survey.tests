import random
import ./coincidence { Coincidence, Verdict }
import ./layout
import ./plain { Scrap }
import ./samples

fn flagged(capture: Str, rules: Rules) -> List<Text> {
  census = Census.of(capture, '\n')
  Survey.of(census, rules).flagged.map(group => census.groups.key_at(group).utf8_lossy())
}

fn Survey.findings(self, census: Census) -> List<Finding> {
  @flagged.map(group => @finding(census, group))
}

test "one line in 10,000 is rare, rounded up" {
  expect [0, 1, 10_000, 10_001, 50_000_000].map(n => default_rare_lines(n)) == [0, 1, 1, 2, 5_000]
}

test "the rarest shapes come first, and ties keep the capture's order" {
  capture = "1\n1\n1\na\na\n-\n+\n"
  expect flagged(capture, Rules { rare_lines: 0 }) == []
  expect flagged(capture, Rules { rare_lines: 1 }) == ["-N", "+N"]
  expect flagged(capture, Rules { rare_lines: 2 }) == ["-N", "+N", "aN"]
}

test "an approved shape isn't flagged, however rare, and the others still are" {
  rules = Rules { rare_lines: each(1, 2, 1_000), approved: Set.of(["-N".bytes, "9N".bytes]) }
  expect flagged("1\n1\n-\n+\n", rules) == ["+N"]
}

test "a rare shape is explained by a common or an approved one, and never by another rare one" {
  census = Census.of("+1.5 g\n+1.5 g\n-1.5 g\n-15 g\n", '\n')
  unapproved = Survey.of(census, Rules { rare_lines: 1 })
  expect unapproved.findings(census)[1].explanation?.usual.shape == "+9.9_aN".bytes

  approved = Survey.of(census, Rules { rare_lines: 1, approved: Set.of(["-9.9_aN".bytes]) })
  expect approved.findings(census)[0].explanation?.usual.shape == "-9.9_aN".bytes
}

test "a tie goes to the shape of the lines around the rare one" {
  positive = "OL\n".repeat(2) + "+1.5 g\n".repeat(5)
  census = Census.of(positive + "-1.5 g\n1.5 g\n-1.5 g\n", '\n')
  survey = Survey.of(census, Rules { rare_lines: 1 })
  expect survey.findings(census)[0].explanation?.usual.shape == "-9.9_aN".bytes
}

test "events are read from common and approved lines, and not from rare ones" {
  census = Census.of("-1.5 g\n1.5 g\n-1.5 g\n", '\n')
  expect Survey.of(census, Rules { rare_lines: 1 }).timelines[0].times == 0

  rules = Rules { rare_lines: 1, approved: Set.of(["9.9_aN".bytes]) }
  expect Survey.of(census, rules).timelines[0].times == 2
}

test "a fault at each crossing of zero coincides with that, and with nothing else" {
  swing = "1.5 g\n".repeat(30) + "1.5-g\n" + "-1.5 g\n".repeat(30)
  census = Census.of(swing.repeat(3), '\n')
  survey = Survey.of(census, Rules { rare_lines: 3, window: 1 })
  [finding] = survey.findings(census) else panic("there should be one finding")
  expect finding.judgment.coincidences.map(it => (it.event, it.lines_near, it.verdict))
    == [(:zero, 3, :coincides), (:range, 0, :no), (:unit, 0, :no)]
  expect survey.timelines.map(timeline => timeline.lines_near) == [13, 0, 0]
}

test "several faults at one crossing are only one piece of evidence" {
  faults = "?\n1.5 g\n?\n-1.5 g\n?\n"
  census = Census.of("1.5 g\n".repeat(20) + faults + "-1.5 g\n".repeat(20), '\n')
  survey = Survey.of(census, Rules { rare_lines: 3, window: 3 })
  expect survey.findings(census)[0].judgment.coincidences[0]
    == Coincidence { event: :zero, lines_near: 3, bursts_near: 1, verdict: :by_chance }
}

// Readings whose sign changes after every `period` lines.
fn swings(lines: Size, period: Size) -> List<Text> {
  List.filled_by(lines, at => if at / period % 2 == 0 { "+1." } else { "-1." })
}

fn census_of(lines: [Text]) -> Census { Census.of(lines.join("\n") + "\n", '\n') }

// Says whether the lines that were garbled to a `?` coincide with crossing zero.
fn zero_verdict(census: Census, window: Size = 3) -> Verdict {
  approved: Set<List<u8>> = Set.of(["+9.N".bytes, "-9.N".bytes])
  survey = Survey.of(census, Rules { rare_lines: census.lines, approved, window })
  [finding] = survey.findings(census) else panic("there should be one finding")
  finding.judgment.coincidences[0].verdict
}

test "one long burst at a crossing doesn't outweigh several faults elsewhere" {
  var lines = swings(20_000, 1_000)
  lines[990..1_010].fill("?")
  for at in 2_500..8_000 by 1_000 { lines[at] = "?" }
  expect zero_verdict(census_of(lines)) == :by_chance
}

test "one long burst elsewhere doesn't outweigh several faults at crossings" {
  var lines = swings(20_000, 1_000)
  lines[500..550].fill("?")
  for at in [2_000, 3_000, 4_000] { lines[at] = "?" }
  expect zero_verdict(census_of(lines)) == :coincides
}

test "a long burst may well take in a crossing by luck" {
  var lines = swings(40_000, 1_000)
  lines[950..1_050].fill("?")
  expect zero_verdict(census_of(lines)) == :by_chance
}

test "with no window, a fault may still fall at a crossing by luck" {
  var lines = swings(1_000, 4)
  lines[500] = "?"
  expect zero_verdict(census_of(lines), window: 0) == :by_chance
}

test "luck of exactly 1 in 100 could be chance, whatever a burst's lines seem to read" {
  // Nine lines are near the crossing, so a burst of two touches them in 10 places of 1,000.
  burst = each("?1 g\n?1 g\n", "?1 g\n?1 t\n", "?1 g\n?0 g\n")
  census = Census.of("+1.\n".repeat(500) + burst + "OL\n" + "-1.\n".repeat(496) + "OL\n", '\n')
  approved: Set<List<u8>> = Set.of(["AAN".bytes])
  survey = Survey.of(census, Rules { rare_lines: 2, approved, window: 3 })
  expect census.lines == 1_000 and survey.timelines[0].lines_near == 9
  expect survey.findings(census)[0].judgment.coincidences[0].verdict == :by_chance
}

test "a fault coincides even if only some of its lines are near, when luck would seldom do that" {
  // Luck puts one of two lines near a crossing about once in 140.
  var lines = swings(10_000, 1_500)
  for at in [2_000, 3_000] { lines[at] = "?" }
  expect zero_verdict(census_of(lines)) == :coincides
}

test "a fault coincides in at most 1 in 100 of the places where it could fall" (seed: u64) {
  var rng = random.new(seed)
  (length, window) = (1 + rng.below([2, 12][rng.below(2)]), each(0, 1, 3))

  // Only the places in the restless start have to be tried.
  calm = List.filled(length + window, Text("+1."))
  restless = calm + swings(1 + rng.below(80), 1 + rng.below(15)) + calm
  rest = Census.of("+1.\n".repeat(rng.below(100 * restless.size)), '\n')
  var coinciding = 0
  for at in 0..=restless.size - length {
    var lines = copy restless
    lines[at..at + length].fill("?")
    var census = census_of(lines)
    census.append(rest)
    if zero_verdict(census, window) == :coincides { coinciding += 1 }
  }

  expect 100 * coinciding <= restless.size + rest.lines
}

test "a verdict goes by the bursts that are near, whichever are the longest" (seed: u64) {
  // Luck puts a burst of up to 12 lines at a crossing between 1 and 4 times in 100.
  (near, far, verdict) = each((1, 4, Verdict.by_chance), (3, 2, :coincides))
  var rng = random.new(seed), lines = swings(4_000, 500)
  for burst in 1..=near + far {
    at = 500 * burst + if burst <= near { 0 } else { 250 }
    lines[at..at + [1, 1, 2, 12][rng.below(4)]].fill("?")
  }

  expect zero_verdict(census_of(lines)) == verdict
}

// Puts a line into a soak test whose own shapes are all approved, and says what's found of events.
// Where that line is in a dip, "can't tell" stands for "no".
fn events_with_fault(seed: u64, place: u16, fault: Str) -> (List<(Int, Int)>, List<Coincidence>) {
  var lines = plain.lines_of(samples.soak(seed), '\n')
  approved = Set.of(lines.map(line => plain.shape_of(line)))
  lines.insert(Int(place) % lines.size, fault.bytes)
  census = samples.census_in_parts(lines.flat_map(line => line), seed)
  survey = Survey.of(census, Rules { rare_lines: 1, approved, window: 3 })
  [finding] = survey.findings(census) else panic("there should be one finding")
  var found = copy finding.judgment.coincidences
  if plain.ends_in_dip(lines[..finding.first.number], [finding.shape], layout.whole_line) {
    expect found[0].verdict != :no
    if found[0].verdict == :hidden_dip { found[0].verdict = :no }
  }

  (survey.timelines.map(timeline => (timeline.times, timeline.lines_near)), found)
}

test "what a flagged line seems to read changes no event, and no verdict but for a dip" (
  seed: u64,
  place: u16,
) {
  fault = each("?+1.2345 oz\n", "?-1.2345 oz\n", "?0. g\n")
  expect events_with_fault(seed, place, fault) == events_with_fault(seed, place, "?\n")
}

test "each finding has a real line, at its exact offset" (scraps: List<Scrap>, rare_lines: u8) {
  capture = plain.capture_of(scraps)
  lines = plain.lines_of(capture, '\n')
  census = Census.of(capture, '\n')
  survey = Survey.of(census, Rules { rare_lines })
  for finding in survey.findings(census) {
    Line { number, offset, text } = finding.first
    expect text == lines[number - 1]
    expect offset == lines[..number - 1].sum(line => line.size)
    expect finding.shape == plain.shape_of(text)
    expect finding.judgment.lines == lines.count(line => plain.shape_of(line) == finding.shape)
  }
}

fn shapes(listed: [Str]) -> Set<List<u8>> { Set.of(listed.map(shape => copy shape.bytes)) }

test "a suspect shape is flagged once, in its place among the rare ones" {
  rules = Rules { rare_lines: 1, suspect: shapes(["9N", "AN", "aN", "+N", "?N"]) }
  expect flagged("1\n1\n1\na\nA\nA\na\n.\n.\n-\n+\n", rules) == ["-N", "+N", "aN", "AN", "9N"]
}

test "an approved shape isn't flagged, even if it's suspect too" {
  rules = Rules { rare_lines: each(0, 2), approved: shapes(["9N"]), suspect: shapes(["9N", "aN"]) }
  expect flagged("1\n1\na\na\n", rules) == ["aN"]
}

test "no finding slipped from a suspect shape, though that's the nearest" {
  census = Census.of("+1.5 g\n+1.5 g\n-1.5 g\n-15 g\n-1.5 g\n", '\n')
  survey = Survey.of(census, Rules { rare_lines: 1, suspect: shapes(["-9.9_aN"]) })
  expect survey.findings(census).map(it => it.explanation?.usual.group) == [0, 0]
}

test "a suspect line that lost its sign doesn't count as crossing zero" {
  census = Census.of("-1.5 g\n1.5 g\n".repeat(100), '\n')
  expect Survey.of(census, Rules { rare_lines: 1 }).timelines[0].times == 199

  survey = Survey.of(census, Rules { rare_lines: 1, suspect: shapes(["9.9_aN"]) })
  expect survey.timelines[0].times == 0
  expect survey.findings(census)[0].judgment.coincidences[0].verdict == :no
}

test "a suspect shape with thousands of bursts is still judged against luck" {
  // A fifth of the lines are near a crossing, so luck puts 400 of 2,000 there, give or take 18.
  (near, verdict) = each((420, Verdict.by_chance), (500, :coincides), (2_000, :coincides))
  var lines = swings(60_030, 30)
  for burst in 1..=2_000 {
    lines[30 * burst + if burst <= near { 1 } else { 15 }] = "?"
  }

  census = census_of(lines)
  survey = Survey.of(census, Rules { rare_lines: 1, suspect: shapes(["?N"]), window: 3 })
  expect survey.findings(census)[0].judgment.coincidences[0]
    == Coincidence { event: :zero, lines_near: near, bursts_near: near, verdict }
}

test "with no line near an event, the answer is no, unless a finding begins in a dip" (
  seed: u64,
  picks: u8,
) {
  (capture, columns) = if each(false, true) {
    samples.soak_and_columns(seed)
  } else {
    (samples.soak(seed), layout.whole_line)
  }

  lines = plain.lines_of(capture, '\n')
  census = samples.census_in_parts(capture, seed, columns)
  suspect = samples.picked_shapes(capture, picks)
  survey = Survey.of(census, Rules { rare_lines: 1, suspect, window: each(0, 3) })
  findings = survey.findings(census)
  flagged_shapes = findings.map(finding => copy finding.shape)
  for finding in findings {
    is_dip = plain.ends_in_dip(lines[..finding.first.number], flagged_shapes, columns)
    for found in finding.judgment.coincidences {
      is_hidden = found.event == :zero and is_dip
      expect (found.verdict == :no) == (found.lines_near == 0 and not is_hidden)
      expect (found.verdict == :hidden_dip) == (found.lines_near == 0 and is_hidden)
    }
  }
}

test "a dip goes by the last usual reading, however far back that is" {
  (reading, verdict) = each(("-1.5 g\n", Verdict.no), ("-0.0 g\n", :hidden_dip), ("", :hidden_dip))
  census = Census.of(reading.repeat(2) + "OL\n".repeat(70_000) + " -1.5 g\n-1.5 G\n", '\n')
  survey = Survey.of(census, Rules { rare_lines: 1 })
  expect survey.findings(census).map(it => it.judgment.coincidences[0].verdict)
    == [verdict, verdict]
}
