// Where the events are, found a line at a time. Claims are stated in these terms, and none of it
// runs.
import ./census { Census }
import ./events { Event, Reading, Side, Stretch, Timeline }
import ./history { State }
import ./layout
import ./plain_pass

// What each line reads, which is nothing if it's flagged or has no number.
pub spec data Readings { lines: List<Reading?>, window: Int }

pub spec fn Readings.of(census: Census, is_flagged: [Bool], window: Int) -> Readings {
  lines = history.states_in(census.sections).map(state => reading_of(state, census, is_flagged))
  Readings { lines, window }
}

pub spec fn reading_of(state: State, census: Census, is_flagged: [Bool]) -> Reading? {
  if state.group >= census.groups.size or is_flagged.get(state.group) != false { return none }
  found = layout.find_in(census.groups.key_at(state.group), census.columns) else return none
  Reading {
    side: if state.is_zero { :zero } else if found.has_minus { :below } else { :above },
    places: found.places,
    unit: if found.unit.from < found.unit.to { state.unit } else { none },
  }
}

// A line's reading, if it can be evidence of this event.
pub spec fn Readings.evidence(self, event: Event, at: Int) -> Reading? {
  if @lines.get(at) is some(some(reading)) and (event != :unit or reading.unit is not none) {
    reading
  } else {
    none
  }
}

// The position of the last evidence before a line, or -1.
pub spec fn Readings.previous(self, event: Event, at: Int) -> Int {
  claim result == -1 or (0 <= result < at and @evidence(event, result) is not none)
  claim every line in result + 1..at { @evidence(event, line) is none }

  if at <= 0 { return -1 }
  if @evidence(event, at - 1) is none { @previous(event, at - 1) } else { at - 1 }
}

pub spec fn lies_between(event: Event, a: Reading, b: Reading) -> Bool {
  switches = a.unit is not none and b.unit is not none and a.unit != b.unit
  match event {
    :zero => a.side != b.side
    :range => a.places != b.places and not switches
    :unit => switches
  }
}

// Says whether the event lies between this line and the last evidence before it.
pub spec fn Readings.happens_at(self, event: Event, at: Int) -> Bool {
  @evidence(event, at) is some(reading)
    and @evidence(event, @previous(event, at)) is some(earlier)
    and lies_between(event, earlier, reading)
}

pub spec fn Readings.times(self, event: Event, from: Int, to: Int) -> Int {
  range_list(from, to).count(at => @happens_at(event, at))
}

pub spec fn Readings.is_near(self, event: Event, line: Int) -> Bool {
  any at in 0..@lines.size {
    @happens_at(event, at) and @previous(event, at) - @window < line < at + @window
  }
}

// Says whether each line of the stretch that reads nothing is near an event that other lines show.
pub spec fn Readings.support(self, event: Event, stretch: Stretch) -> Bool {
  every line in stretch.from..stretch.to {
    if @lines.get(line) is some(none) { @is_near(event, line) }
  }
}

// Says whether the timeline counts just these lines' events, and puts no flagged line near another.
pub spec fn Readings.bear_out(self, timeline: Timeline) -> Bool {
  timeline.times == @times(timeline.event, 0, @lines.size)
    and every stretch in timeline.near { @support(timeline.event, stretch) }
}

// Whatever a line with a flagged shape seems to say, it's no evidence of anything.
pub proof fn flagged_lines_read_nothing(census: Census, is_flagged: [Bool], group: Size, at: Size) {
  require census.has_history(), group < census.groups.size, is_flagged.get(group) == true
  require at < census.lines, plain_pass.shape_of(census.counted[at]) == census.groups.key_at(group)
  claim every window: Size { Readings.of(census, is_flagged, window).lines[at] is none }
}

// While the usual lines stay on one side of zero, a line that lost its sign neither counts as a
// crossing nor is put near one.
pub proof fn lost_sign_is_no_crossing(all: Readings, timeline: Timeline, side: Side) {
  require all.bear_out(timeline), timeline.event == :zero
  require every line in all.lines {
    if line is some(reading) { reading.side == side }
  }

  claim timeline.times == 0
  claim every stretch in timeline.near {
    every line in stretch.from..stretch.to { all.lines.get(line) is not some(none) }
  }
}
