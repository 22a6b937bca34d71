// Finds where the readings cross zero, change range or switch units.
part proofs/events

import parallel
import ./census { Census }
import ./history { Flicker, FlickerLines, Kind, Place, Run, Section, State, Twins, flicker_lines }
import ./layout { Layout }
import ./plain_events { Readings }

pub table Event | title: Str {
  zero          | "crossing zero"
  range         | "changing range"
  unit          | "switching units"
}

// The lines from one position up to another, counting from 0.
pub data Stretch { from: Int, to: Int }

// Where one kind of event happened. The stretches are in order, and don't touch. They have every
// line that's near an event, and no other flagged line. A restless capture has millions of events,
// so a stretch may also take in the usual lines between them.
pub data Timeline {
  event: Event,
  times: Int = 0,
  lines_near: Int = 0,
  clusters: Int = 0,  // events are in one cluster if every line between them is near one
  near: List<Stretch> = [],
}

pub type Side = below | zero | above

pub data Reading { side: Side, places: Int, unit: u32? }

// The layouts of the usual groups that have a number.
type Layouts = Map<u32, Layout>

fn Reading.of(state: State, layouts: Layouts) -> Reading? {
  found = try layouts.get(state.group)
  Reading {
    side: if state.is_zero { :zero } else if found.has_minus { :below } else { :above },
    places: found.places,
    unit: if found.unit.from < found.unit.to { state.unit } else { none },
  }
}

// Another unit has its own number of places, in the same range.
fn Reading.changes_range(self, before: Reading) -> Bool {
  @places != before.places and (@unit is none or before.unit is none or @unit == before.unit)
}

// The first and last of some readings. `end` is the position of the line after the last.
data Ends { first: Reading, start: Int, last: Reading, end: Int }

// The events in consecutive lines, and what's needed to find those at their edges.
type Tracker {
  window: Size,
  capture_lines: Int,
  zero: Timeline = Timeline { event: :zero },
  range: Timeline = Timeline { event: :range },
  unit: Timeline = Timeline { event: :unit },
  readings: Ends? = none,
  units: Ends? = none,  // of the readings that show one
  unread_end: Int = 0,  // every line from here on has a reading
  start: ProofOnly<Int> = proof_only(0),
  all: ProofOnly<Readings>,  // of the whole capture
}

// Returns a timeline for each event, in order. The flagged groups aren't read, so a flagged line is
// never its own evidence. An event lies between two readings, and what's near it is any line
// between them and `window` lines on each side.
pub fn find(census: Census, is_flagged: [Bool], window: Size) -> List<Timeline> {
  proved require census.has_history()

  // Each timeline counts just the events that reading each usual line finds.
  claim result.map(timeline => timeline.event) == [Event.zero, :range, :unit]
  claim every timeline in result { Readings.of(census, is_flagged, window).bear_out(timeline) }

  all: ProofOnly<Readings> = proof_only(Readings.of(census, is_flagged, window))
  layouts = usual_layouts(census, is_flagged)
  prove every at, section in census.sections {
    read_as(all, section.start, section.states(), layouts)
  } by {
    history.section_is_in_place(census.sections, at)
  }

  parts =
    parallel.map(census.sections, section => track(section, layouts, window, census.lines, all))
  var whole = Tracker { window, capture_lines: census.lines, unread_end: census.lines, all }
  whole.zero.near.reserve_exact(parts.sum(part => part.zero.near.size + 1))
  for at, part in parts {
    invariant whole.is_right_up_to(history.states_in(census.sections[..at]).size)

    spec end = part.start + census.sections[at].states().size
    proof history.section_is_in_place(census.sections, at)
    prove end == history.states_in(census.sections[..at + 1]).size
    whole.append(part, proof_only(end))
  }

  proof {
    ends_hold_all_events(all, :zero, whole.readings)
    ends_hold_all_events(all, :range, whole.readings)
    ends_hold_all_events(all, :unit, whole.units)
  }

  [take whole.zero, take whole.range, take whole.unit]
}

fn usual_layouts(census: Census, is_flagged: [Bool]) -> Layouts {
  require is_flagged.size == census.groups.size
  claim every group: u32 {
    result.get(group) == if is_flagged.get(group) == false { census.layout_of(group) } else { none }
  }

  var layouts = Map<u32, Layout>()
  for group, flagged in is_flagged {
    invariant every done: u32 {
      layouts.get(done)
        == if done < group and not is_flagged[done] { census.layout_of(done) } else { none }
    }

    if not flagged and census.layout_of(group) is some(found) { layouts[u32(group)] = found }
  }

  layouts
}

// What the lines of a kind read. Twins that read alike but for their side are taken a flicker at a
// time, and have the reading of a `plus` line that isn't zero, and the side of such a `minus` line.
// Other twins are mixed, as they are if one is flagged.
type Meaning = steady(Reading?) | flickering(Reading, minus_side: Side) | mixed(Twins)

fn Meaning.of(kind: Kind, layouts: Layouts) -> Meaning {
  match kind {
    :steady(state) => :steady(Reading.of(state, layouts))
    :flickering(twins) => {
      if Reading.of(twins.state(false, false), layouts) is some(plus)
          and Reading.of(twins.state(true, false), layouts) is some(minus)
          and (plus.places, plus.unit) == (minus.places, minus.unit) {
        :flickering(plus, minus.side)
      } else {
        :mixed(twins)
      }
    }
  }
}

simd fn track(
  section: Section,
  layouts: Layouts,
  window: Size,
  capture_lines: Int,
  all: ProofOnly<Readings>,
) -> Tracker {
  proved require all.window == window and section.is_complete()
  proved require read_as(all, section.start, section.states(), layouts)
  claim result.all == all and result.start == section.start
  claim result.is_right_up_to(section.start + section.states().size)

  meanings = section.kinds.map(kind => Meaning.of(kind, layouts))
  var place = Place { line: section.start }
  var tracker = Tracker {
    window,
    capture_lines,
    unread_end: place.line,
    start: proof_only(place.line),
    all,
  }

  for at, run in section.runs {
    invariant place.line == section.start + section.states_of(section.runs[..at]).size
    invariant place.flicker == section.flickers_of(section.runs[..at])

    proof run_is_read(all, section, at, layouts)
    tracker.add_run(section, run, place, meanings[run.kind], layouts)
    place = section.place_after(run, place)
  }

  tracker
}

inline fn Tracker.add_run(
  edit self,
  section: Section,
  run: Run,
  place: Place,
  meaning: Meaning,
  layouts: Layouts,
) {
  proved require section.kinds.get(run.kind) is some(kind) and meaning == Meaning.of(kind, layouts)
  proved require run.lines > 0 and @is_right_up_to(place.line)
  proved require read_as(@all, place.line, section.run_states(run, place.flicker), layouts)
  claim @is_right_up_to(place.line + run.lines)

  end = place.line + run.lines
  match meaning {
    :steady(reading) => @add_lines(reading, place.line, end)
    :flickering(reading, minus_side) => section.each_flicker(
      run,
      place,
      (flicker, start, lines) => {
        invariant @is_right_up_to(min(start, end))

        below = lines_below(flicker, reading.side, minus_side)
        proof if section.kind_of(run) is :flickering(twins) {
          flicker_is_read(@all, section, run, place, twins, start, layouts)
          flicker_has_sides(@all, flicker, twins, start, lines, layouts, reading, minus_side)
        }

        @add_flicker(reading, flicker.nonzero, below, start, lines)
      },
    )
    :mixed(twins) => section.each_flicker(run, place, (flicker, start, lines) => {
      invariant @is_right_up_to(min(start, end))

      proof flicker_is_read(@all, section, run, place, twins, start, layouts)
      @add_stretches(flicker, twins, start, lines, layouts)
    })
  }
}

inline fn Tracker.add_stretches(
  edit self,
  flicker: Flicker,
  twins: Twins,
  start: Int,
  lines: FlickerLines,
  layouts: Layouts,
) {
  proved require @is_right_up_to(start)
    and flicker_reads(@all, flicker, twins, start, lines, layouts)
  claim @is_right_up_to(start + lines)

  flicker.each_stretch(twins, start, lines, (state, from, to) => {
    @add_lines(Reading.of(state, layouts), from, to)
  })
}

inline fn lines_below(flicker: Flicker, plus_side: Side, minus_side: Side) -> u64 {
  plus_below = if plus_side == :below { ~flicker.minus } else { 0 }
  minus_below = if minus_side == :below { flicker.minus } else { 0 }
  flicker.nonzero & (plus_below | minus_below)
}

inline fn side_at(nonzero: u64, below: u64, line: FlickerLines) -> Side {
  claim if (below & ~nonzero) == 0 { result == side_of(nonzero, below, line) }

  sides: [Side; 3] = [:zero, :above, :below]
  sides[Int(((nonzero >> line) & 1) + ((below >> line) & 1))]
}

// A line's bit is set if the next line is on another side.
inline fn crossings_in(nonzero: u64, below: u64, lines: FlickerLines) -> u64 {
  require lines > 0

  ((below ^ (below >> 1)) | (nonzero ^ (nonzero >> 1))) & ((u64(1) << (lines - 1)) - 1)
}

// Finds all the crossings of zero in a flicker of usual lines at once.
inline fn Tracker.add_flicker(
  edit self,
  reading: Reading,
  nonzero: u64,
  below: u64,
  start: Int,
  lines: FlickerLines,
) {
  proved require @is_right_up_to(start) and lines > 0
  proved require (below & ~nonzero) == 0 and have_sides(@all, start, lines, reading, nonzero, below)
  claim @is_right_up_to(start + lines)

  end = start + lines
  first = Reading { ..reading, side: side_at(nonzero, below, 0) }
  last = Reading { ..reading, side: side_at(nonzero, below, lines - 1) }
  @add_alike(Ends { first, start, last, end })

  crossings = crossings_in(nonzero, below, lines)
  proof crossings_happen(@all, start, lines, reading, nonzero, below, crossings)
  if crossings == 0 { return }

  // Add them as one long event, and then correct the counts.
  (low, high) = (crossings.trailing_zeros(), 63 - crossings.leading_zeros())
  near = @around(Stretch { from: start + low + 1, to: start + high + 1 })
  prove has_bit(crossings, low) and has_bit(crossings, high)
  proof long_event_is_supported(@all, start + low + 1, start + high + 1, near)
  @zero.add(near, @unread_end, @all)
  @zero.times += crossings.count_ones() - 1
  between = (u64(1) << high) - (u64(1) << low)
  reached = spread(crossings, min(2 * @window, flicker_lines))
  @zero.lines_near -= (between & ~reached).count_ones()
  @zero.clusters += (crossings & ~(reached <<% 1)).count_ones() - 1
}

// Widens each set bit upward, to `width` bits.
inline fn spread(bits: u64, width: FlickerLines) -> u64 {
  if width == 0 { return 0 }

  var wide = bits, done = 1
  while 2 * done <= width {
    wide |= wide <<% done
    done *= 2
  }

  wide | (wide <<% (width - done))
}

inline fn Tracker.add_lines(edit self, reading: Reading?, start: Int, end: Int) {
  proved require @is_right_up_to(start) and all_read(@all, reading, start, end)
  claim @is_right_up_to(end)

  if reading is some(it) {
    proof nothing_happens(@all, :zero, it, start, end)
    @add_alike(Ends { first: it, start, last: it, end })
  } else {
    @unread_end = end
  }
}

// Adds usual lines that differ only in their sides, but not the crossings of zero among them.
inline fn Tracker.add_alike(edit self, next: Ends) {
  proved require @is_right_up_to(next.start) and are_alike(@all, next.first, next.start, next.end)
  proved require are_ends(next, @all, :zero, next.start, next.end)
  claim @knows_unread(next.end) and @has_tracked(:zero, next.end, times_within(next, @all, :zero))
  claim @has_tracked(:range, next.end, 0) and @has_tracked(:unit, next.end, 0)

  proof nothing_happens(@all, :range, next.first, next.start, next.end)
  proof nothing_happens(@all, :unit, next.first, next.start, next.end)
  @add_readings(next)
  if next.first.unit is not none { @add_units(next) }
}

// Adds the events that lie between the readings so far and the next ones.
inline fn Tracker.add_readings(edit self, next: Ends) {
  proved require @is_ready_for(:zero, next) and @is_ready_for(:range, next)
  claim @has_tracked(:zero, next.end, times_within(next, @all, :zero))
  claim @has_tracked(:range, next.end, times_within(next, @all, :range))

  edit seen = @readings else {
    @readings = next
    return
  }

  spec earlier = seen
  (before, gap) = (seen.last, Stretch { from: seen.end, to: next.start })
  (seen.last, seen.end) = (next.last, next.end)
  proof ends_join(@all, :zero, earlier, next)
  proof ends_join(@all, :range, earlier, next)
  if next.first.side != before.side { @zero.add(@around(gap), @unread_end, @all) }
  if next.first.changes_range(before) { @range.add(@around(gap), @unread_end, @all) }
}

inline fn Tracker.add_units(edit self, next: Ends) {
  proved require @is_ready_for(:unit, next)
  claim @has_tracked(:unit, next.end, times_within(next, @all, :unit))

  edit seen = @units else {
    @units = next
    return
  }

  spec earlier = seen
  (before, gap) = (seen.last.unit, Stretch { from: seen.end, to: next.start })
  (seen.last, seen.end) = (next.last, next.end)
  proof ends_join(@all, :unit, earlier, next)
  if next.first.unit != before { @unit.add(@around(gap), @unread_end, @all) }
}

inline fn Tracker.around(self, lines: Stretch) -> Stretch {
  Stretch { from: max(lines.from - @window, 0), to: min(lines.to + @window, @capture_lines) }
}

// Adds the tracker of the lines that come next in the capture.
fn Tracker.append(edit self, next: Tracker, end: ProofOnly<Int>) {
  proved require @is_right_up_to(next.start) and next.is_right_up_to(end)
  proved require next.all == @all and end <= @unread_end
  claim @is_right_up_to(end)

  if next.readings is some(readings) { @add_readings(readings) }
  if next.units is some(units) { @add_units(units) }
  @zero.append(next.zero)
  @range.append(next.range)
  @unit.append(next.unit)
}

// Adds an event, given the lines that are near it.
inline fn Timeline.add(edit self, near: Stretch, unread_end: Int, all: ProofOnly<Readings>) {
  proved require @is_supported(all, @event) and all.support(@event, near)
  proved require every line in unread_end..near.from { all.lines.get(line) is not some(none) }
  claim @is_supported(all, @event) and @times == old @times + 1

  @times += 1
  if edit @near.last() is some(last) and last.to >= min(near.from, unread_end) {
    @lines_near += near.to - max(near.from, last.to)
    @clusters += Int(near.from > last.to)
    last.to = near.to
  } else {
    @lines_near += near.to - near.from
    @clusters += 1
    @near.push(near)
  }
}

fn Timeline.append(edit self, next: Timeline) {
  @times += next.times
  @lines_near += next.lines_near
  @clusters += next.clusters
  first = next.near.first() else return
  if edit @near.last() is some(last) and last.to >= first.from {
    @lines_near -= last.to - first.from
    @clusters -= 1
    last.to = first.to
    @near.extend(next.near[1..])
  } else {
    @near.extend(next.near)
  }
}
