// Finds where the readings cross zero, change range or switch units.
import ./census { Census, Run }
import ./layout { Layout }

pub table Event | title: Str {
  zero          | "crossing zero"
  range         | "changing range"
  unit          | "switching units"
}

// The lines from one position up to another, counting from 0.
pub data Stretch { from: Int, to: Int }

// Where one kind of event happened. The stretches are in order, and don't touch.
pub data Timeline { event: Event, times: Int = 0, near: List<Stretch> = [] }

pub fn Timeline.lines_near(self) -> Int { @near.sum(stretch => stretch.to - stretch.from) }

type Side = below | zero | above

// What a run of lines reads, and the position of the line after it.
data Reading { side: Side, places: Int, unit: u32?, end: Int }

fn Reading.of(run: Run, layout: Layout, end: Int) -> Reading {
  Reading {
    side: if run.is_zero { :zero } else if layout.has_minus { :below } else { :above },
    places: layout.places,
    unit: if layout.unit.from < layout.unit.to { run.unit } else { none },
    end,
  }
}

// Another unit has its own number of places, in the same range.
fn Reading.changes_range(self, before: Reading) -> Bool {
  @places != before.places and (@unit is none or before.unit is none or @unit == before.unit)
}

// Returns a timeline for each event, in order. Only the groups in `trusted` are read, so a faulty
// line is never its own evidence. An event lies between two readings, and what's near it is any
// line between them and `window` lines on each side.
pub fn find(census: Census, trusted: [Int], window: Size) -> List<Timeline> {
  var layouts = List<Layout?>.filled(census.groups.size, none)
  for group in trusted { layouts[group] = census.groups.value_at(group).layout }

  var zero = Timeline { event: :zero }, range = Timeline { event: :range }
  var unit = Timeline { event: :unit }
  var last: Reading? = none, last_with_unit: Reading? = none, end = 0
  for run in census.runs {
    start = end
    end += run.lines
    reading = Reading.of(run, layouts[run.group] else continue, end)
    near_end = min(start + window, census.lines)
    if last is some(before) {
      if reading.side != before.side { zero.add(before.end - window, near_end) }
      if reading.changes_range(before) { range.add(before.end - window, near_end) }
    }

    last = reading
    if reading.unit is none { continue }
    if last_with_unit is some(before) and reading.unit != before.unit {
      unit.add(before.end - window, near_end)
    }

    last_with_unit = reading
  }

  [zero, range, unit]
}

// The window of an early event may reach back before the first line.
fn Timeline.add(edit self, from: Int, to: Int) {
  @times += 1
  if edit @near.last() is some(last) and last.to >= from {
    last.to = to
  } else if from < to {
    @near.push(Stretch { from: max(from, 0), to })
  }
}
