// Words the results for the terminal.
import parallel
import unicode
import ./census { Census, Group }
import ./coincidence { Judgment, end_bursts }
import ./events { Timeline }
import ./explain { Explanation }
import ./faults { Fault }
import ./layout { Layout }
import ./output { Output }
import ./slip_words
import ./survey { Finding, Rules, Survey }

// Findings are worded on all cores, in batches. One round of batches is written while the next is
// worded.
const batch_findings = 32
const round_findings = 32 * batch_findings

const blank_label: Text = " ".repeat(17)

// A longer shape overflows its column in the table, so that it doesn't widen every other row.
const widest_aligned = 120

// Lists each shape, with its count as a comment, in the form of an approved list.
pub fn write_shapes<E>(census: Census, add: fn([u8]) fails E) {
  for at in census.by_size() {
    add(census.groups.key_at(at))
    add("  # {census.groups.value_at(at).lines}\n")
  }
}

// Each shape is shown once, either in the table or as a finding.
pub fn print_survey(edit output: Output, census: Census, rules: Rules, survey: Survey) {
  claim output.printed
    == old output.printed
      + summary(census, rules, survey).bytes
      + findings_between(census, survey, 0, survey.flagged.size)
      + last_line(survey).bytes
  claim never uses Stdout except [Output.print]
  claim never uses Output.new

  output.print(summary(census, rules, survey))
  print_findings(edit output, census, survey)
  output.print(last_line(survey))
}

// The findings of the groups at these positions among the flagged ones, each once and in order.
pub spec fn findings_between(census: Census, survey: Survey, from: Int, to: Int) -> [u8] {
  range_list(from, to).flat_map(at => (finding_at(census, survey, at) else "").bytes)
}

// To a proof, this is none if the call wouldn't return.
fn finding_at(census: Census, survey: Survey, at: Int) -> Text? {
  word_finding(at + 1, survey.finding(census, survey.flagged[at]), shares_near(census, survey))
}

fn print_findings(edit output: Output, census: Census, survey: Survey) {
  claim output.printed
    == old output.printed + findings_between(census, survey, 0, survey.flagged.size)

  var end = min(round_findings, survey.flagged.size), worded = word_round(census, survey, 0, end)
  while end < survey.flagged.size {
    // Each finding so far has been printed, or is about to be.
    invariant output.printed + joined(worded)
      == old output.printed + findings_between(census, survey, 0, end)

    start = end
    end = min(start + round_findings, survey.flagged.size)
    (_, next) = parallel.both_complete(
      () => print_all(edit output, worded),
      () => word_round(census, survey, start, end),
    )

    worded = next
    proof range_list_join(0, start, end)
  }

  print_all(edit output, worded)
}

spec fn joined(texts: [Text]) -> [u8] { texts.flat_map(text => text.bytes) }

fn print_all(edit output: Output, texts: [Text]) {
  claim output.printed == old output.printed + joined(texts)

  for text in texts { output.print(text) }
}

// Returns a text for each batch.
fn word_round(census: Census, survey: Survey, from: Size, to: Size) -> List<Text> {
  require from <= to
  claim joined(result) == findings_between(census, survey, from, to)

  batches = parallel.filled_by((to - from).ceil_div(batch_findings), batch => {
    start = from + batch * batch_findings
    word_batch(census, survey, start, min(start + batch_findings, to))
  })

  proof batches_join(census, survey, from, to, batches)
  batches
}

proof fn batches_join(census: Census, survey: Survey, from: Size, to: Size, batches: [Text]) {
  require from <= to, batches.size == (to - from).ceil_div(batch_findings)
  require every batch, text in batches {
    start = from + batch * batch_findings
    text.bytes == findings_between(census, survey, start, min(start + batch_findings, to))
  }

  decreases batches.size
  claim joined(batches) == findings_between(census, survey, from, to)

  if not batches.is_empty() {
    next = min(from + batch_findings, to)
    batches_join(census, survey, next, to, batches[1..])
    range_list_join(from, next, to)
  }
}

fn word_batch(census: Census, survey: Survey, from: Size, to: Size) -> Text {
  claim result.bytes == findings_between(census, survey, from, to)

  shares = shares_near(census, survey)
  var out: Text = ""
  for at in from..to {
    invariant out.bytes == findings_between(census, survey, from, at)

    // With the wrong line ending, the only finding has the whole capture, so don't copy the first.
    text = word_finding(at + 1, survey.finding(census, survey.flagged[at]), shares)
    if at == from { out = text } else { out.add(text) }
  }

  out
}

// For each event, the share of all lines that are near it.
fn shares_near(census: Census, survey: Survey) -> List<Text> {
  survey.timelines.map(timeline => percent(timeline.lines_near, census.lines))
}

fn summary(census: Census, rules: Rules, survey: Survey) -> Text {
  var out = "{counted(census.lines, "line")} in {counted(census.groups.size, "shape")}."
  out.add(" A shape is rare if it has at most {counted(rules.rare_lines, "line")}")
  out.add(if rules.suspect is none { ".\n" } else { " or is suspect.\n" })
  out.add(usual_table(census, rules))
  if census.lines > 0 { out.add(event_table(survey.timelines, census.lines)) }
  out
}

fn last_line(survey: Survey) -> Text { "\n{counted(survey.flagged.size, "finding")}.\n" }

fn usual_table(census: Census, rules: Rules) -> Text {
  var rows: List<List<Text>> = [["lines", "status", "shape", "first line"]]
  for at in census.by_size() {
    group = census.groups.value_at(at)
    shape = census.groups.key_at(at)
    status = rules.status(shape, group.lines)
    if status == :flagged { continue }

    var example: Text = ""
    add_quoted(edit example, group.first.text)
    example.add("  reads ")
    add_reading(edit example, group.first.text, census.layout_of(at))
    rows.push([group.lines.with_commas(), status.name, shape.utf8_lossy(), example])
  }

  for shape in rules.approved {
    if not census.groups.has(shape) {
      rows.push(["0", "approved", shape.utf8_lossy(), "never seen"])
    }
  }

  if rows.size == 1 { return "" }

  var width = 0
  for row in rows {
    if row[2].size <= widest_aligned { width = max(width, row[2].size) }
  }

  for edit row in rows { row = [row[0], row[1], "{row[2].pad_end(width)}  {row[3]}"] }

  "\n" + unicode.format_table(rows, [:right])
}

fn add_reading(edit out: Text, line: [u8], found: Layout?) {
  some(Layout { number, has_minus, unit, .. }) = found else return out.add("nothing")
  if has_minus { out.push('-') }
  add_escaped(edit out, line[number.from..number.to])
  if unit.from < unit.to { out.push(' ') }
  add_escaped(edit out, line[unit.from..unit.to])
}

fn event_table(timelines: [Timeline], lines: Int) -> Text {
  var rows: List<List<Text>> = [["event", "times", "lines near"]]
  for timeline in timelines {
    near = percent(timeline.lines_near, lines)
    rows.push([timeline.event.title, timeline.times.with_commas(), near])
  }

  "\n" + unicode.format_table(rows, [:left, :right, :right])
}

fn word_finding(number: Int, finding: Finding, shares: [Text]) -> Text {
  var out = "\nFinding {number}: {counted(finding.judgment.lines, "line")}"
  start_row(edit out, "first line")
  add_quoted(edit out, finding.first.text)
  start_row(edit out, "found at")
  out.add("offset {finding.first.offset}, line {finding.first.number}")
  start_row(edit out, "shape")
  add_symbols(edit out, finding.shape)
  add_explanation(edit out, finding.explanation)
  add_verdicts(edit out, finding.judgment, shares)
  out.add("\n")
  out
}

// The same report, with the findings gathered into faults.
pub fn print_faults(edit output: Output, census: Census, rules: Rules, survey: Survey) {
  spec all = faults.find(census, survey)
  claim output.printed
    == old output.printed
      + summary(census, rules, survey).bytes
      + joined(word_faults(all, census, survey))
      + last_fault_line(survey, all).bytes
  claim never uses Stdout except [Output.print]
  claim never uses Output.new

  found = faults.find(census, survey)
  output.print(summary(census, rules, survey))
  print_all(edit output, word_faults(found, census, survey))
  output.print(last_fault_line(survey, found))
}

fn last_fault_line(survey: Survey, found: [Fault]) -> Text {
  "\n{counted(survey.flagged.size, "finding")} in {counted(found.size, "fault")}.\n"
}

fn word_faults(found: [Fault], census: Census, survey: Survey) -> List<Text> {
  claim result.size == found.size
  claim every at, text in result {
    text == word_fault(at + 1, found[at], census, survey, shares_near(census, survey))
  }

  shares = shares_near(census, survey)
  parallel.filled_by(found.size, at => word_fault(at + 1, found[at], census, survey, shares))
}

fn word_fault(number: Int, fault: Fault, census: Census, survey: Survey, shares: [Text]) -> Text {
  var out = "\nFault {number}: {fault.name.words()}"
  out.add(" ({counted(fault.judgment.lines, "line")} in {counted(fault.findings.size, "shape")})")
  start_row(edit out, "bursts at line")
  var starts = fault.burst_starts.map(line => Text("{line}"))
  if starts.size < fault.judgment.bursts { starts.insert(end_bursts, "...") }
  out.add(starts.join(", "))
  add_verdicts(edit out, fault.judgment, shares)
  for at in fault.findings { add_finding_row(edit out, census, survey, at) }
  out.add("\n")
  out
}

fn add_finding_row(edit out: Text, census: Census, survey: Survey, at: Int) {
  group = survey.flagged[at]
  Group { lines, first } = census.groups.value_at(group)
  start_row(edit out, "finding {at + 1}")
  out.add("{counted(lines, "line")}  offset {first.offset}, line {first.number}  ")
  add_quoted(edit out, first.text)
  for found in survey.judge_group(census, group).coincidences {
    if found.verdict == :coincides { out.add("  coincides with {found.event.title}") }
  }
}

fn add_verdicts(edit out: Text, judgment: Judgment, shares: [Text]) {
  Judgment { lines, bursts, coincidences } = judgment
  for found in coincidences {
    start_row(edit out, found.event.title)
    out.add(found.verdict.words)
    if found.verdict is :no | :hidden_dip { continue }

    out.add(": {found.lines_near.with_commas()} of {lines.with_commas()} near")
    if bursts < lines {
      out.add(", in {found.bursts_near.with_commas()} of {counted(bursts, "burst")}")
    }

    out.add(", against {shares[Int(found.event)]} of all lines")
  }
}

fn add_explanation(edit out: Text, explanation: Explanation?) {
  start_row(edit out, "slipped from")
  found = explanation else return out.add("no common or approved shape")
  add_symbols(edit out, found.usual.shape)
  out.add("  ({counted(found.usual.lines, "line")})")
  match found.cause {
    :slipped(made) => for slip in made {
      start_row(edit out, "slip")
      slip_words.add_with_columns(edit out, slip)
    }
    :never_ended(front) => {
      start_row(edit out, "slip")
      out.add("it follows {counted(front.size, "byte")} of a line that never ended")
    }
  }
}

fn add_symbols(edit out: Text, symbols: [u8]) {
  out.add(symbols.utf8() else panic("symbols are ASCII"))
}

inline fn start_row(edit out: Text, label: Str) {
  out.add("\n  {label}{blank_label[label.size..]}")
}

fn counted(count: Int, noun: Str) -> Text {
  "{count.with_commas()} {noun}{if count == 1 { "" } else { "s" }}"
}

// Gives two significant digits, however small the part is.
fn percent(part: Int, whole: Int) -> Text {
  share = 100.0 * F64(part) / F64(whole)
  var places = 0
  while part > 0 and share * F64(10).powi(places) < 10.0 { places += 1 }
  "{share.to_fixed(places)}%"
}

fn add_quoted(edit out: Text, line: [u8]) {
  out.push('"')
  add_escaped(edit out, line)
  out.push('"')
}

// Shows every byte, and lets none of them act on the terminal.
fn add_escaped(edit out: Text, bytes: [u8]) {
  for byte in bytes {
    match byte {
      '\r' => out.add("\\r")
      '\n' => out.add("\\n")
      '\t' => out.add("\\t")
      '"' | '\\' => out.add("\\{Char(byte)}")
      ' '..='~' => out.push(byte)
      else => out.add("\\x{byte.hex(2)}")
    }
  }
}
