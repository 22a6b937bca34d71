// Words one finding or one fault, as a heading and its labeled rows.
import ../census { Census, Group }
import ../coincidence { Judgment, end_bursts }
import ../explain { Explanation }
import ../faults { Fault }
import ../slip_words
import ../survey { Finding, Survey }
import ./show { add_quoted, counted, percent }

const blank_label: Text = " ".repeat(17)

// For each event, the share of all lines that are near it.
pub fn shares_near(census: Census, survey: Survey) -> List<Text> {
  survey.timelines.map(timeline => percent(timeline.lines_near, census.lines))
}

pub fn word_finding(number: Int, finding: Finding, shares: [Text]) -> Text {
  var out = "\nFinding {number}: {counted(finding.judgment.lines, "line")}"
  start_row(edit out, "first line")
  add_quoted(edit out, finding.first.text)
  start_row(edit out, "found at")
  out.add("offset {finding.first.offset}, line {finding.first.number}")
  start_row(edit out, "shape")
  add_symbols(edit out, finding.shape)
  add_explanation(edit out, finding.explanation)
  add_verdicts(edit out, finding.judgment, shares)
  out.add("\n")
  out
}

pub fn word_fault(
  number: Int,
  fault: Fault,
  census: Census,
  survey: Survey,
  shares: [Text],
) -> Text {
  var out = "\nFault {number}: {fault.name.words()}"
  out.add(" ({counted(fault.judgment.lines, "line")} in {counted(fault.findings.size, "shape")})")
  start_row(edit out, "bursts at line")
  var starts = fault.burst_starts.map(line => Text("{line}"))
  if starts.size < fault.judgment.bursts { starts.insert(end_bursts, "...") }
  out.add(starts.join(", "))
  add_verdicts(edit out, fault.judgment, shares)
  for at in fault.findings { add_finding_row(edit out, census, survey, at) }
  out.add("\n")
  out
}

fn add_finding_row(edit out: Text, census: Census, survey: Survey, at: Int) {
  group = survey.flagged[at]
  Group { lines, first } = census.groups.value_at(group)
  start_row(edit out, "finding {at + 1}")
  out.add("{counted(lines, "line")}  offset {first.offset}, line {first.number}  ")
  add_quoted(edit out, first.text)
  for found in survey.judge_group(census, group).coincidences {
    if found.verdict == :coincides { out.add("  coincides with {found.event.title}") }
  }
}

fn add_verdicts(edit out: Text, judgment: Judgment, shares: [Text]) {
  Judgment { lines, bursts, coincidences } = judgment
  for found in coincidences {
    start_row(edit out, found.event.title)
    out.add(found.verdict.words)
    if found.verdict is :no | :hidden_dip { continue }

    out.add(": {found.lines_near.with_commas()} of {lines.with_commas()} near")
    if bursts < lines {
      out.add(", in {found.bursts_near.with_commas()} of {counted(bursts, "burst")}")
    }

    out.add(", against {shares[Int(found.event)]} of all lines")
  }
}

fn add_explanation(edit out: Text, explanation: Explanation?) {
  start_row(edit out, "slipped from")
  found = explanation else return out.add("no common or approved shape")
  add_symbols(edit out, found.usual.shape)
  out.add("  ({counted(found.usual.lines, "line")})")
  match found.cause {
    :slipped(made) => for slip in made {
      start_row(edit out, "slip")
      slip_words.add_with_columns(edit out, slip)
    }
    :never_ended(front) => {
      start_row(edit out, "slip")
      out.add("it follows {counted(front.size, "byte")} of a line that never ended")
    }
  }
}

fn add_symbols(edit out: Text, symbols: [u8]) {
  out.add(symbols.utf8() else panic("symbols are ASCII"))
}

inline fn start_row(edit out: Text, label: Str) {
  out.add("\n  {label}{blank_label[label.size..]}")
}
