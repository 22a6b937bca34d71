// Words the results for the terminal.
import parallel
import unicode
import ./census { Census }
import ./classes
import ./coincidence { Coincidence }
import ./events { Timeline }
import ./explain { Explanation }
import ./slips { Slip }
import ./survey { Finding, Rules, Survey }

// Findings are worded on all cores, in batches. One round of batches is written while the next is
// worded.
const batch_findings = 32
const round_findings = 32 * batch_findings

const blank_label: Text = " ".repeat(17)

// Lists each shape, with its count as a comment, in the form of an approved list.
pub fn write_shapes<E>(census: Census, add: fn([u8]) fails E) {
  for at in census.by_size() {
    add(census.groups.key_at(at))
    add("  # {census.groups.value_at(at).lines}\n")
  }
}

// Each shape is shown once, either in the table or as a finding.
pub fn write_survey<E>(census: Census, rules: Rules, survey: Survey, add: fn([u8]) fails E) {
  add("{counted(census.lines, "line")} in {counted(census.groups.size, "shape")}.")
  add(" A shape is rare if it has at most {counted(rules.rare_lines, "line")}.\n")
  add(usual_table(census, rules))
  if census.lines > 0 { add(event_table(survey.timelines, census.lines)) }
  write_findings(census, survey, add)
  add("\n{counted(survey.flagged.size, "finding")}.\n")
}

fn write_findings<E>(census: Census, survey: Survey, add: fn([u8]) fails E) {
  var worded = word_round(census, survey, 0)
  for first in round_findings..survey.flagged.size by round_findings {
    (_, next) = parallel.both_complete(
      () => for text in worded { add(text) },
      () => word_round(census, survey, first),
    )

    worded = next
  }

  for text in worded { add(text) }
}

// Returns a text for each batch in the round that begins with the finding at position `first`.
fn word_round(census: Census, survey: Survey, first: Size) -> List<Text> {
  shares_near = survey.timelines.map(timeline => percent(timeline.lines_near, census.lines))
  groups = survey.flagged[first..].first_items(round_findings)
  parallel.filled_by(groups.size.ceil_div(batch_findings), batch => {
    start = batch * batch_findings
    var out: Text = ""
    for index, group in groups[start..].first_items(batch_findings) {
      add_finding(edit out, first + start + index + 1, survey.finding(census, group), shares_near)
    }

    out
  })
}

fn usual_table(census: Census, rules: Rules) -> Text {
  var rows: List<List<Text>> = [["lines", "status", "shape", "first line"]]
  for at in census.by_size() {
    group = census.groups.value_at(at)
    shape = census.groups.key_at(at)
    status = rules.status(shape, group.lines)
    if status == :rare { continue }

    var example: Text = ""
    add_quoted(edit example, group.first.text)
    rows.push([group.lines.with_commas(), status.name, shape.utf8_lossy(), example])
  }

  for shape in rules.approved {
    if not census.groups.has(shape) {
      rows.push(["0", "approved", shape.utf8_lossy(), "never seen"])
    }
  }

  if rows.size == 1 { "" } else { "\n" + unicode.format_table(rows, [:right]) }
}

fn event_table(timelines: [Timeline], lines: Int) -> Text {
  var rows: List<List<Text>> = [["event", "times", "lines near"]]
  for timeline in timelines {
    near = percent(timeline.lines_near, lines)
    rows.push([timeline.event.title, timeline.times.with_commas(), near])
  }

  "\n" + unicode.format_table(rows, [:left, :right, :right])
}

// `shares_near` has, for each event, the share of all lines that are near it.
fn add_finding(edit out: Text, number: Int, finding: Finding, shares_near: [Text]) {
  out.add("\nFinding {number}: {counted(finding.lines, "line")}")
  start_row(edit out, "first line")
  add_quoted(edit out, finding.first.text)
  start_row(edit out, "found at")
  out.add("offset {finding.first.offset}, line {finding.first.number}")
  start_row(edit out, "shape")
  add_symbols(edit out, finding.shape)
  add_explanation(edit out, finding.explanation)
  for found in finding.coincidences {
    start_row(edit out, found.event.title)
    out.add(found.verdict.words)
    if found.verdict == :no { continue }

    out.add(": {found.lines_near.with_commas()} of {finding.lines.with_commas()} near")
    out.add(", against {shares_near[Int(found.event)]} of all lines")
  }

  out.add("\n")
}

fn add_explanation(edit out: Text, explanation: Explanation?) {
  start_row(edit out, "slipped from")
  found = explanation else return out.add("no common or approved shape")
  add_symbols(edit out, found.usual.shape)
  out.add("  ({counted(found.usual.lines, "line")})")
  for slip in found.slips {
    start_row(edit out, "slip")
    add_slip(edit out, slip, found.is_joined)
  }
}

// Columns are those of the usual shape, and count from 1.
fn add_slip(edit out: Text, slip: Slip, is_joined: Bool) {
  column = slip.at + 1
  match slip.change {
    :extra(symbols) if is_joined =>
      out.add("it follows {counted(symbols.size, "byte")} of a line that never ended")
    :extra(symbols) => out.add("{named(symbols)} is extra at column {column}")
    :missing(symbols) => out.add("{named(symbols)} is missing at column {column}")
    :replaced(usual, rare) => out.add("{named(usual)} became {named(rare)} at column {column}")
    :moved_right(symbol, passed) =>
      out.add("{named([symbol])} moved from column {column} to {column + passed.size}")
    :moved_left(symbol, passed) =>
      out.add("{named([symbol])} moved from column {column + passed.size} to {column}")
    :swapped(left, between, right) => {
      out.add("{named([left])} at column {column} changed places with {named([right])}")
      out.add(" at {column + between.size + 1}")
    }
  }
}

fn named(symbols: [u8]) -> Text {
  if symbols is [symbol] and classes.name_of(symbol) is some(name) { return name }
  "`{symbols.utf8_lossy()}`"
}

fn add_symbols(edit out: Text, symbols: [u8]) {
  out.add(symbols.utf8() else panic("symbols are ASCII"))
}

inline fn start_row(edit out: Text, label: Str) {
  out.add("\n  {label}{blank_label[label.size..]}")
}

fn counted(count: Int, noun: Str) -> Text {
  "{count.with_commas()} {noun}{if count == 1 { "" } else { "s" }}"
}

// Gives two significant digits, however small the part is.
fn percent(part: Int, whole: Int) -> Text {
  share = 100.0 * F64(part) / F64(whole)
  var places = 0
  while part > 0 and share * F64(10).powi(places) < 10.0 { places += 1 }
  "{share.to_fixed(places)}%"
}

// Shows every byte of a line, and lets none of them act on the terminal.
fn add_quoted(edit out: Text, line: [u8]) {
  out.push('"')
  for byte in line {
    match byte {
      '\r' => out.add("\\r")
      '\n' => out.add("\\n")
      '\t' => out.add("\\t")
      '"' | '\\' => out.add("\\{Char(byte)}")
      ' '..='~' => out.push(byte)
      else => out.add("\\x{byte.hex(2)}")
    }
  }

  out.push('"')
}
