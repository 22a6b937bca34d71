// Finds where the readings cross zero, change range or switch units.
import parallel
import ./census { Census }
import ./history { Flicker, FlickerLines, Place, Section, State, Twins, flicker_lines }
import ./layout { Layout }

pub table Event | title: Str {
  zero          | "crossing zero"
  range         | "changing range"
  unit          | "switching units"
}

// The lines from one position up to another, counting from 0.
pub data Stretch { from: Int, to: Int }

// Where one kind of event happened. The stretches are in order, and don't touch. They have every
// line that's near an event, and no other doubted line. A restless capture has millions of events,
// so a stretch may also take in the trusted lines between them.
pub data Timeline { event: Event, times: Int = 0, lines_near: Int = 0, near: List<Stretch> = [] }

type Side = below | zero | above

data Reading { side: Side, places: Int, unit: u32? }

// The layouts of the trusted groups that have a number.
type Trusted = Map<u32, Layout>

fn Reading.of(state: State, trusted: Trusted) -> Reading? {
  found = try trusted.get(state.group)
  Reading {
    side: if state.is_zero { :zero } else if found.has_minus { :below } else { :above },
    places: found.places,
    unit: if found.unit.from < found.unit.to { state.unit } else { none },
  }
}

// Another unit has its own number of places, in the same range.
fn Reading.changes_range(self, before: Reading) -> Bool {
  @places != before.places and (@unit is none or before.unit is none or @unit == before.unit)
}

// The first and last of some readings. `end` is the position of the line after the last.
data Ends<T> { first: T, start: Int, last: T, end: Int }

// The events in consecutive lines, and what's needed to find those at their edges.
type Tracker {
  window: Size,
  capture_lines: Int,
  zero: Timeline = Timeline { event: :zero },
  range: Timeline = Timeline { event: :range },
  unit: Timeline = Timeline { event: :unit },
  readings: Ends<Reading>? = none,
  units: Ends<u32>? = none,
  doubted_end: Int = 0,  // no line from here on is doubted
}

// Returns a timeline for each event, in order. The doubted groups aren't read, so a faulty line is
// never its own evidence. An event lies between two readings, and what's near it is any line
// between them and `window` lines on each side.
pub fn find(census: Census, is_doubted: [Bool], window: Size) -> List<Timeline> {
  var trusted = Map<u32, Layout>()
  for group, doubted in is_doubted {
    if not doubted and layout.find(census.groups.key_at(group)) is some(found) {
      trusted[u32(group)] = found
    }
  }

  empty = Tracker { window, capture_lines: census.lines }
  parts = parallel.map(census.sections, section => empty.track(section, trusted))
  var whole = Tracker { ..empty, doubted_end: census.lines }
  whole.zero.near.reserve_exact(parts.sum(part => part.zero.near.size + 1))
  for part in parts { whole.append(part) }
  [take whole.zero, take whole.range, take whole.unit]
}

// What the lines of a kind read. A flickering kind has the reading of a line with only its
// `nonzero` bit set.
type Meaning = steady(Reading?) | flickering(Reading) | partly_doubted(Twins)

simd fn Tracker.track(take self, section: Section, trusted: Trusted) -> Tracker {
  meanings = section.kinds.map(kind => match kind {
    :steady(state) => Meaning.steady(Reading.of(state, trusted))
    :flickering(twins) => match Reading.of(twins.state(false, false), trusted) {
      some(reading) if trusted.has(twins.minus) => Meaning.flickering(reading)
      else => Meaning.partly_doubted(twins)
    }
  })

  var place = Place { line: section.start }
  for run in section.runs {
    match meanings[run.kind] {
      :steady(reading) => @add_lines(reading, place.line, place.line + run.lines)
      :flickering(reading) => section.each_flicker(run, place, (flicker, start, lines) => {
        @add_flicker(reading, flicker, start, lines)
      })
      :partly_doubted(twins) => section.each_flicker(run, place, (flicker, start, lines) => {
        flicker.each_stretch(twins, start, lines, (state, from, to) => {
          @add_lines(Reading.of(state, trusted), from, to)
        })
      })
    }

    place = section.place_after(run, place)
  }

  self
}

inline fn side_at(nonzero: u64, below: u64, line: FlickerLines) -> Side {
  sides: [Side; 3] = [:zero, :above, :below]
  sides[Int(((nonzero >> line) & 1) + ((below >> line) & 1))]
}

// Finds all the crossings of zero in a flicker of trusted lines at once.
inline fn Tracker.add_flicker(
  edit self,
  reading: Reading,
  flicker: Flicker,
  start: Int,
  lines: FlickerLines,
) {
  end = start + lines
  nonzero = flicker.nonzero
  below = if reading.side == :below { nonzero } else { nonzero & flicker.minus }
  first = Reading { ..reading, side: side_at(nonzero, below, 0) }
  last = Reading { ..reading, side: side_at(nonzero, below, lines - 1) }
  @add_readings(Ends { first, start, last, end })
  if reading.unit is some(unit) { @add_units(Ends { first: unit, start, last: unit, end }) }

  // A line's bit is set if the next line is on another side.
  changes = (below ^ (below >> 1)) | (nonzero ^ (nonzero >> 1))
  crossings = changes & ((u64(1) << (lines - 1)) - 1)
  if crossings == 0 { return }

  // Add them as one long event, and then correct the counts.
  (low, high) = (crossings.trailing_zeros(), 63 - crossings.leading_zeros())
  @zero.add(@around(Stretch { from: start + low + 1, to: start + high + 1 }), @doubted_end)
  @zero.times += crossings.count_ones() - 1
  between = (u64(1) << high) - (u64(1) << low)
  @zero.lines_near -= (between & ~spread(crossings, min(2 * @window, flicker_lines))).count_ones()
}

// Widens each set bit upward, to `width` bits.
inline fn spread(bits: u64, width: FlickerLines) -> u64 {
  if width == 0 { return 0 }

  var wide = bits, done = 1
  while 2 * done <= width {
    wide |= wide <<% done
    done *= 2
  }

  wide | (wide <<% (width - done))
}

inline fn Tracker.add_lines(edit self, reading: Reading?, start: Int, end: Int) {
  if reading is some(it) {
    @add_readings(Ends { first: it, start, last: it, end })
    if it.unit is some(unit) { @add_units(Ends { first: unit, start, last: unit, end }) }
  } else {
    @doubted_end = end
  }
}

// Adds the events that lie between the readings so far and the next ones.
inline fn Tracker.add_readings(edit self, next: Ends<Reading>) {
  edit seen = @readings else {
    @readings = next
    return
  }

  (before, gap) = (seen.last, Stretch { from: seen.end, to: next.start })
  (seen.last, seen.end) = (next.last, next.end)
  if next.first.side != before.side { @zero.add(@around(gap), @doubted_end) }
  if next.first.changes_range(before) { @range.add(@around(gap), @doubted_end) }
}

inline fn Tracker.add_units(edit self, next: Ends<u32>) {
  edit seen = @units else {
    @units = next
    return
  }

  (before, gap) = (seen.last, Stretch { from: seen.end, to: next.start })
  (seen.last, seen.end) = (next.last, next.end)
  if next.first != before { @unit.add(@around(gap), @doubted_end) }
}

inline fn Tracker.around(self, lines: Stretch) -> Stretch {
  Stretch { from: max(lines.from - @window, 0), to: min(lines.to + @window, @capture_lines) }
}

// Adds the tracker of the lines that come next in the capture.
fn Tracker.append(edit self, next: Tracker) {
  if next.readings is some(readings) { @add_readings(readings) }
  if next.units is some(units) { @add_units(units) }
  @zero.append(next.zero)
  @range.append(next.range)
  @unit.append(next.unit)
}

// Adds an event, given the lines that are near it.
inline fn Timeline.add(edit self, near: Stretch, doubted_end: Int) {
  @times += 1
  if edit @near.last() is some(last) and last.to >= min(near.from, doubted_end) {
    @lines_near += near.to - max(near.from, last.to)
    last.to = near.to
  } else {
    @lines_near += near.to - near.from
    @near.push(near)
  }
}

fn Timeline.append(edit self, next: Timeline) {
  first = next.near.first() else return
  @times += next.times
  @lines_near += next.lines_near
  if edit @near.last() is some(last) and last.to >= first.from {
    @lines_near -= last.to - first.from
    last.to = first.to
    @near.extend(next.near[1..])
  } else {
    @near.extend(next.near)
  }
}
