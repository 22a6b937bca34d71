// The top of the report: its first line, the table of usual shapes and the table of events.
import unicode
import ../census { Census }
import ../events { Timeline }
import ../layout { Layout }
import ../survey { Rules, Survey }
import ./show { add_escaped, add_quoted, counted, percent }

// A longer shape overflows its column in the table, so that it doesn't widen every other row.
const widest_aligned = 120

pub fn summary(census: Census, rules: Rules, survey: Survey) -> Text {
  var out = "{counted(census.lines, "line")} in {counted(census.groups.size, "shape")}."
  out.add(" A shape is rare if it has at most {counted(rules.rare_lines, "line")}")
  out.add(if rules.suspect is none { ".\n" } else { " or is suspect.\n" })
  out.add(usual_table(census, rules))
  out.add(event_table(survey.timelines, census.lines))
  out
}

fn usual_table(census: Census, rules: Rules) -> Text {
  var rows: List<List<Text>> = [["lines", "status", "shape", "first line"]]
  for at in census.by_size() {
    group = census.groups.value_at(at)
    shape = census.groups.key_at(at)
    status = rules.status(shape, group.lines)
    if status == :flagged { continue }

    var example: Text = ""
    add_quoted(edit example, group.first.text)
    example.add("  reads ")
    add_reading(edit example, group.first.text, census.layout_of(at))
    rows.push([group.lines.with_commas(), status.name, shape.utf8_lossy(), example])
  }

  for shape in rules.approved {
    if not census.groups.has(shape) {
      rows.push(["0", "approved", shape.utf8_lossy(), "never seen"])
    }
  }

  if rows.size == 1 { return "" }

  var width = 0
  for row in rows {
    if row[2].size <= widest_aligned { width = max(width, row[2].size) }
  }

  for edit row in rows { row = [row[0], row[1], "{row[2].pad_end(width)}  {row[3]}"] }

  "\n" + unicode.format_table(rows, [:right])
}

fn add_reading(edit out: Text, line: [u8], found: Layout?) {
  some(Layout { number, has_minus, unit, .. }) = found else return out.add("nothing")
  if has_minus { out.push('-') }
  add_escaped(edit out, line[number.from..number.to])
  if unit.from < unit.to { out.push(' ') }
  add_escaped(edit out, line[unit.from..unit.to])
}

fn event_table(timelines: [Timeline], lines: Int) -> Text {
  var rows: List<List<Text>> = [["event", "times", "lines near"]]
  for timeline in timelines {
    near = percent(timeline.lines_near, lines)
    rows.push([timeline.event.title, timeline.times.with_commas(), near])
  }

  "\n" + unicode.format_table(rows, [:left, :right, :right])
}
