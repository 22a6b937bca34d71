// Why tracking runs, flickers and sections finds the events that reading each line does.
part of events

// Says whether these are the first and last evidence of the event from one position up to another.
spec fn are_ends(ends: Ends?, all: Readings, event: Event, from: Int, to: Int) -> Bool {
  match ends {
    none => from <= to and has_no_evidence(all, event, from, to)
    some(it) => from <= it.start < it.end <= to
      and all.evidence(event, it.start) == it.first
      and all.evidence(event, it.end - 1) == it.last
      and has_no_evidence(all, event, from, it.start)
      and has_no_evidence(all, event, it.end, to)
  }
}

spec fn has_no_evidence(all: Readings, event: Event, from: Int, to: Int) -> Bool {
  every line in from..to { all.evidence(event, line) is none }
}

spec fn times_within(ends: Ends?, all: Readings, event: Event) -> Int {
  if ends is some(it) { all.times(event, it.start + 1, it.end) } else { 0 }
}

spec fn Timeline.is_supported(self, all: Readings, event: Event) -> Bool {
  @event == event and every stretch in @near { all.support(event, stretch) }
}

// Says whether it's right about the event up to a position, but for `owed` times yet to be added.
spec fn Tracker.has_tracked(self, event: Event, to: Int, owed: Int) -> Bool {
  (timeline, ends) = match event {
    :zero => (@zero, @readings)
    :range => (@range, @readings)
    :unit => (@unit, @units)
  }

  are_ends(ends, @all, event, @start, to)
    and timeline.times + owed == times_within(ends, @all, event)
    and timeline.is_supported(@all, event)
}

spec fn Tracker.knows_unread(self, to: Int) -> Bool {
  @window == @all.window
    and every line in @unread_end..to { @all.lines.get(line) is not some(none) }
}

spec fn Tracker.is_right_up_to(self, to: Int) -> Bool {
  @knows_unread(to)
    and @has_tracked(:zero, to, 0)
    and @has_tracked(:range, to, 0)
    and @has_tracked(:unit, to, 0)
}

spec fn Tracker.is_ready_for(self, event: Event, next: Ends) -> Bool {
  @knows_unread(next.start)
    and @has_tracked(event, next.start, 0)
    and are_ends(next, @all, event, next.start, next.end)
}

proof fn ends_join(all: Readings, event: Event, seen: Ends, next: Ends) {
  require are_ends(seen, all, event, seen.start, next.start),
    are_ends(next, all, event, next.start, next.end)

  spec happens = plain_events.lies_between(event, seen.last, next.first)
  claim all.times(event, seen.start + 1, next.end)
    == times_within(seen, all, event) + Int(happens) + times_within(next, all, event)
  claim if happens {
    every line in seen.end - all.window..next.start + all.window { all.is_near(event, line) }
  }

  prove all.times(event, seen.end, next.start) == 0
}

proof fn times_join(all: Readings, event: Event, from: Int, middle: Int, to: Int) {
  require from <= middle <= to
  claim all.times(event, from, to) == all.times(event, from, middle) + all.times(event, middle, to)
}

proof fn ends_hold_all_events(all: Readings, event: Event, ends: Ends?) {
  require are_ends(ends, all, event, 0, all.lines.size)
  claim times_within(ends, all, event) == all.times(event, 0, all.lines.size)

  if ends is some(it) {
    prove all.times(event, 0, it.start + 1) == 0
    times_join(all, event, 0, it.start + 1, it.end)
    times_join(all, event, 0, it.end, all.lines.size)
  }
}

spec fn all_read(all: Readings, reading: Reading?, from: Int, to: Int) -> Bool {
  0 <= from < to <= all.lines.size and every line in from..to { all.lines[line] == reading }
}

spec fn are_alike(all: Readings, like: Reading, from: Int, to: Int) -> Bool {
  0 <= from < to <= all.lines.size and every line in from..to {
    all.lines[line] is some(it) and it.places == like.places and it.unit == like.unit
  }
}

proof fn nothing_happens(all: Readings, event: Event, like: Reading, from: Int, to: Int) {
  require are_alike(all, like, from, to), event != :zero or all_read(all, like, from, to)
  claim all.times(event, from + 1, to) == 0
}

// Says whether the lines from `start` read as these states do.
spec fn read_as(all: Readings, start: Int, states: [State], layouts: Layouts) -> Bool {
  0 <= start <= all.lines.size - states.size and every line in start..start + states.size {
    all.lines[line] == Reading.of(states[line - start], layouts)
  }
}

// Says whether the lines from `start` are on the sides that the bits give, and otherwise alike.
spec fn have_sides(
  all: Readings,
  start: Int,
  lines: FlickerLines,
  like: Reading,
  nonzero: u64,
  below: u64,
) -> Bool {
  0 <= start <= all.lines.size - lines and every line in start..start + lines {
    all.lines[line] == Reading { ..like, side: side_of(nonzero, below, line - start) }
  }
}

spec fn side_of(nonzero: u64, below: u64, line: Int) -> Side {
  if not has_bit(nonzero, line) { :zero } else if has_bit(below, line) { :below } else { :above }
}

proof fn crossings_happen(
  all: Readings,
  start: Int,
  lines: FlickerLines,
  like: Reading,
  nonzero: u64,
  below: u64,
  crossings: u64,
) {
  require lines > 0, have_sides(all, start, lines, like, nonzero, below)
  require (below & ~nonzero) == 0, crossings == crossings_in(nonzero, below, lines)
  claim all.times(:zero, start + 1, start + lines) == crossings.count_ones()
  claim every k in 0..64 {
    if has_bit(crossings, k) {
      k < lines - 1
        and all.happens_at(:zero, start + k + 1)
        and all.previous(:zero, start + k + 1) == start + k
    }
  }

  crossings_are_counted(all, start, crossings, lines - 1)
}

proof fn crossings_are_counted(all: Readings, start: Int, crossings: u64, bits: FlickerLines) {
  require every k in 0..bits {
    all.happens_at(:zero, start + k + 1) == has_bit(crossings, k)
  }

  claim all.times(:zero, start + 1, start + bits + 1)
    == (crossings & ((u64(1) << bits) - 1)).count_ones()

  if bits > 0 {
    crossings_are_counted(all, start, crossings, bits - 1)
    history.one_more_bit(crossings, bits - 1)
    times_join(all, :zero, start + 1, start + bits, start + bits + 1)
  }
}

// Between two events with only usual lines between them, any other line is near one of the two.
proof fn long_event_is_supported(all: Readings, first: Int, last: Int, near: Stretch) {
  require all.happens_at(:zero, first), all.happens_at(:zero, last), all.window >= 0
  require every line in first..last { all.lines.get(line) is not some(none) }
  require first - all.window <= near.from, near.to <= last + all.window
  claim all.support(:zero, near)
}

proof fn run_is_read(all: Readings, section: Section, at: Size, layouts: Layouts) {
  require at < section.runs.size, read_as(all, section.start, section.states(), layouts)

  spec earlier = section.runs[..at]
  spec states = section.run_states(section.runs[at], section.flickers_of(earlier))
  claim read_as(all, section.start + section.states_of(earlier).size, states, layouts)

  history.early_runs_come_first(section, at + 1)
}

spec fn flicker_reads(
  all: Readings,
  flicker: Flicker,
  twins: Twins,
  start: Int,
  lines: Int,
  layouts: Layouts,
) -> Bool {
  0 <= start <= all.lines.size - lines and every line in start..start + lines {
    all.lines[line] == Reading.of(flicker.state(twins, line - start), layouts)
  }
}

proof fn flicker_is_read(
  all: Readings,
  section: Section,
  run: Run,
  place: Place,
  twins: Twins,
  start: Int,
  layouts: Layouts,
) {
  spec done = start - place.line
  spec at = place.flicker + done / flicker_lines

  require section.kind_of(run) == :flickering(twins),
    read_as(all, place.line, section.run_states(run, place.flicker), layouts)
  require 0 <= done < run.lines, done % flicker_lines == 0, at < section.flickers.size

  claim flicker_reads(
    all,
    section.flickers[at],
    twins,
    start,
    min(run.lines - done, flicker_lines),
    layouts,
  )
}

proof fn flicker_has_sides(
  all: Readings,
  flicker: Flicker,
  twins: Twins,
  start: Int,
  lines: FlickerLines,
  layouts: Layouts,
  like: Reading,
  minus_side: Side,
) {
  require flicker_reads(all, flicker, twins, start, lines, layouts)
  require Meaning.of(:flickering(twins), layouts) == :flickering(like, minus_side)

  spec below = lines_below(flicker, like.side, minus_side)
  claim have_sides(all, start, lines, like, flicker.nonzero, below)
}
