// Words the results for the terminal.
import unicode
import ./census { Census }
import ./classes
import ./coincidence { Coincidence }
import ./events { Timeline }
import ./explain { Explanation }
import ./slips { Slip }
import ./survey { Finding, Rules, Survey }

// Lists each shape, with its count as a comment, in the form of an approved list.
pub fn write_shapes<E>(census: Census, add: fn([u8]) fails E) {
  for at in census.by_size() {
    add(census.groups.key_at(at))
    add("  # {census.groups.value_at(at).lines}\n")
  }
}

// Each shape is shown once, either in the table or as a finding.
pub fn write_survey<E>(census: Census, rules: Rules, survey: Survey, add: fn([u8]) fails E) {
  add("{counted(census.lines, "line")} in {counted(census.groups.size, "shape")}.")
  add(" A shape is rare if it has at most {counted(rules.rare_lines, "line")}.\n")
  add(usual_table(census, rules))
  if census.lines > 0 { add(event_table(survey.timelines, census.lines)) }
  for index, finding in survey.findings {
    add("\nFinding {index + 1}: {counted(finding.lines, "line")}\n")
    add(finding_text(finding, census.lines))
  }

  add("\n{counted(survey.findings.size, "finding")}.\n")
}

fn usual_table(census: Census, rules: Rules) -> Text {
  var rows: List<List<Text>> = [["lines", "status", "shape", "first line"]]
  for at in census.by_size() {
    group = census.groups.value_at(at)
    shape = census.groups.key_at(at)
    status = rules.status(shape, group.lines)
    if status == :rare { continue }

    example = quoted(group.first.text)
    rows.push([group.lines.with_commas(), status.name, shape.utf8_lossy(), example])
  }

  for shape in rules.approved {
    if not census.groups.has(shape) {
      rows.push(["0", "approved", shape.utf8_lossy(), "never seen"])
    }
  }

  if rows.size == 1 { "" } else { "\n" + unicode.format_table(rows, [:right]) }
}

fn event_table(timelines: [Timeline], lines: Int) -> Text {
  var rows: List<List<Text>> = [["event", "times", "lines near"]]
  for timeline in timelines {
    near = percent(timeline.lines_near(), lines)
    rows.push([timeline.event.title, timeline.times.with_commas(), near])
  }

  "\n" + unicode.format_table(rows, [:left, :right, :right])
}

fn finding_text(finding: Finding, all_lines: Int) -> Text {
  var text = row("first line", quoted(finding.first.text))
  text += row("found at", "offset {finding.first.offset}, line {finding.first.number}")
  text += row("shape", finding.shape.utf8_lossy())
  text += explanation_text(finding.explanation)
  for found in finding.coincidences {
    text += row(found.event.title, coincidence_text(found, finding.lines, all_lines))
  }

  text
}

fn coincidence_text(found: Coincidence, lines: Int, all_lines: Int) -> Text {
  if found.verdict == :no { return found.verdict.words }

  near = "{found.lines_near.with_commas()} of {lines.with_commas()} near"
  "{found.verdict.words}: {near}, against {percent(found.all_lines_near, all_lines)} of all lines"
}

fn explanation_text(explanation: Explanation?) -> Text {
  found = explanation else return row("slipped from", "no common or approved shape")
  usual = found.usual
  var text = row("slipped from", "{usual.shape.utf8_lossy()}  ({counted(usual.lines, "line")})")
  for slip in found.slips { text += row("slip", slip_text(slip, found.is_joined)) }
  text
}

// Columns are those of the usual shape, and count from 1.
fn slip_text(slip: Slip, is_joined: Bool) -> Text {
  column = slip.at + 1
  match slip.change {
    :extra(symbols) if is_joined =>
      "it follows {counted(symbols.size, "byte")} of a line that never ended"
    :extra(symbols) => "{named(symbols)} is extra at column {column}"
    :missing(symbols) => "{named(symbols)} is missing at column {column}"
    :replaced(usual, rare) => "{named(usual)} became {named(rare)} at column {column}"
    :moved_right(symbol, passed) =>
      "{named([symbol])} moved from column {column} to {column + passed.size}"
    :moved_left(symbol, passed) =>
      "{named([symbol])} moved from column {column + passed.size} to {column}"
    :swapped(left, between, right) => {
      other_column = column + between.size + 1
      "{named([left])} at column {column} changed places with {named([right])} at {other_column}"
    }
  }
}

fn named(symbols: [u8]) -> Text {
  if symbols is [symbol] and classes.name_of(symbol) is some(name) { return name }
  "`{symbols.utf8_lossy()}`"
}

fn row(label: Str, value: Str) -> Text { "  {label.pad_end(17)}{value}\n" }

fn counted(count: Int, noun: Str) -> Text {
  "{count.with_commas()} {noun}{if count == 1 { "" } else { "s" }}"
}

// Gives two significant digits, however small the part is.
fn percent(part: Int, whole: Int) -> Text {
  share = 100.0 * F64(part) / F64(whole)
  var places = 0
  while part > 0 and share * F64(10).powi(places) < 10.0 { places += 1 }
  "{share.to_fixed(places)}%"
}

// Shows every byte of a line, and lets none of them act on the terminal.
fn quoted(line: [u8]) -> Text {
  var text: Text = "\""
  for byte in line {
    match byte {
      '\r' => text += "\\r"
      '\n' => text += "\\n"
      '\t' => text += "\\t"
      '"' | '\\' => text += "\\{Char(byte)}"
      ' '..='~' => text.push(byte)
      else => text += "\\x{byte.hex(2)}"
    }
  }

  text + "\""
}
