// Keeps the order in which the lines came. Which shapes are rare isn't known until the end, and a
// pipe can't be read twice, so this has what's needed to find the events afterward.
part proofs/history

pub const max_run_lines = 65_535

// A section is closed once one of its lists is this long.
const section_items = 4096

const kind_slots = 2048

// All that matters about a line. The numbers are positions in the census's groups and units.
pub data State { group: u32, unit: u32, is_zero: Bool }

// Two groups whose shapes differ only in the reading's sign, and a unit. A group with no twin is
// both, whatever its sign, and its lines count as `plus`.
pub data Twins { plus: u32, minus: u32, unit: u32 }

pub fn Twins.state(self, has_minus: Bool, is_zero: Bool) -> State {
  State { group: if has_minus { @minus } else { @plus }, unit: @unit, is_zero }
}

// A balance that rests at zero changes state every few lines, so there each line gets two bits.
// The first line has the lowest, and the bits after the last line's are 0.
pub data Flicker { minus: u64, nonzero: u64 }

pub const flicker_lines = 60

pub type FlickerLines = Int where 0 <= it <= flicker_lines

fn Flicker.state_at(self, twins: Twins, line: FlickerLines) -> State {
  twins.state(((@minus >> line) & 1) == 1, ((@nonzero >> line) & 1) == 0)
}

pub spec fn Flicker.state(self, twins: Twins, line: Int) -> State {
  twins.state(has_bit(@minus, line), not has_bit(@nonzero, line))
}

pub spec fn Flicker.has_only(self, lines: FlickerLines) -> Bool {
  (@minus >> lines) == 0 and (@nonzero >> lines) == 0
}

// For each line, whether it has a minus sign.
pub spec fn Flicker.signs(self, lines: Int) -> List<Bool> {
  range_list(0, lines).map(line => has_bit(@minus, line))
}

// A line's bit is set if the next line is in another state.
inline fn Flicker.changes(self) -> u64 { (@minus ^ (@minus >> 1)) | (@nonzero ^ (@nonzero >> 1)) }

pub inline fn Flicker.is_steady(self, lines: FlickerLines) -> Bool {
  @changes().trailing_zeros() + 1 >= lines
}

// Returns where the lines in the same state as this one end, which may be past the last line.
inline fn Flicker.stretch_end(self, from: FlickerLines) -> Int {
  claim result > from
  claim every line in from..min(result, 64) {
    has_bit(@minus, line) == has_bit(@minus, from)
      and has_bit(@nonzero, line) == has_bit(@nonzero, from)
  }

  end = from + (@changes() >> from).trailing_zeros() + 1
  prove every line in from..min(end, 64) {
    has_bit(@minus, line) == has_bit(@minus, from)
      and has_bit(@nonzero, line) == has_bit(@nonzero, from)
  } by {
    prove not has_bit(@changes() >> from, line - 1 - from)
    prove has_bit(@minus, line) == has_bit(@minus, line - 1)
      and has_bit(@nonzero, line) == has_bit(@nonzero, line - 1)
  }

  end
}

// Passes `visit` each stretch of one state, with its range of positions.
pub inline fn Flicker.each_stretch(
  self,
  twins: Twins,
  start: Int,
  lines: FlickerLines,
  visit: fn(State, Int, Int),
) {
  var from = 0
  while from < lines {
    to = min(@stretch_end(from), lines)
    visit(@state_at(twins, from), start + from, start + to)
    from = to
  }
}

pub type Kind = steady(State) | flickering(Twins)

inline fn Kind.may_have(self, is_wanted: [Bool]) -> Bool {
  match self {
    :steady(state) => is_wanted[state.group]
    :flickering(twins) => is_wanted[twins.plus] or is_wanted[twins.minus]
  }
}

// Consecutive lines of one kind, which is a position in their section's kinds.
pub data Run { kind: u16, lines: u16 }

// Each section numbers its own kinds. That keeps runs small, and lets each core read a section by
// itself.
pub data Section {
  start: Int = 0,  // the position of its first line, counting from 0
  kinds: List<Kind> = [],
  runs: List<Run> = [],
  flickers: List<Flicker> = [],  // for the flickering runs. All but the last of a run's are full.
}

// The state of each line that the sections have recorded.
pub spec fn states_in(sections: [Section]) -> List<State> {
  sections.flat_map(section => section.states())
}

// Says whether each section is complete, and starts where those before it end.
pub spec fn are_consecutive(sections: [Section]) -> Bool {
  every at, section in sections {
    section.is_complete() and section.start == states_in(sections[..at]).size
  }
}

pub spec fn Section.states(self) -> List<State> { @states_of(@runs) }

// The states of its first few runs.
pub spec fn Section.states_of(self, runs: [Run]) -> List<State> {
  decreases runs.size
  claim result.size == runs.sum(run => Int(run.lines))

  last = runs.last() else return []
  earlier = runs[..runs.size - 1]
  @states_of(earlier) + @run_states(last, @flickers_of(earlier))
}

pub spec fn Section.run_states(self, run: Run, first_flicker: Int) -> List<State> {
  range_list(0, run.lines).map(line => match @kind_of(run) {
    :steady(state) => state
    :flickering(twins) => {
      flicker = @flickers.get(first_flicker + line / flicker_lines)
        else Flicker { minus: 0, nonzero: 0 }
      flicker.state(twins, line % flicker_lines)
    }
  })
}

pub spec fn Section.flickers_of(self, runs: [Run]) -> Int {
  claim result >= 0

  runs.sum(run => if @kind_of(run) is :flickering(_) {
    Int(run.lines).ceil_div(flicker_lines)
  } else {
    0
  })
}

// A spec needs a value even for a kind that's missing, which a recorder's never is.
pub spec fn Section.kind_of(self, run: Run) -> Kind {
  @kinds.get(run.kind) else :steady(State { group: 0, unit: 0, is_zero: true })
}

pub inline fn Section.flickers_in(self, run: Run) -> Size {
  Int(@kinds[run.kind] is :flickering(_)) * ((Int(run.lines) + flicker_lines - 1) / flicker_lines)
}

// Passes `visit` each flicker of a run, with its first line's position and its count of lines.
pub inline fn Section.each_flicker(
  self,
  run: Run,
  place: Place,
  visit: fn(Flicker, Int, FlickerLines),
) {
  for at in 0..@flickers_in(run) {
    done = at * flicker_lines
    visit(@flickers[place.flicker + at], place.line + done, min(run.lines - done, flicker_lines))
  }
}

// Where a run begins, among the capture's lines and its section's flickers.
pub data Place { line: Int, flicker: Size = 0 }

pub inline fn Section.place_after(self, run: Run, place: Place) -> Place {
  Place { line: place.line + run.lines, flicker: place.flicker + @flickers_in(run) }
}

inline fn Section.place_before(self, run: Run, after: Place) -> Place {
  Place { line: after.line - run.lines, flicker: after.flicker - @flickers_in(run) }
}

// Moves the section to another census, where it comes `lines` later.
pub fn Section.renumber(edit self, lines: Int, groups: [u32], units: [u32]) {
  claim @is_renumbered(old self, lines, groups)

  @start += lines
  @kinds = @kinds.map(kind => match kind {
    :steady(it) => Kind.steady(State { ..it, group: groups[it.group], unit: units[it.unit] })
    :flickering(it) => Kind.flickering(Twins {
      plus: groups[it.plus],
      minus: groups[it.minus],
      unit: units[it.unit],
    })
  })

  proof if (old self).is_complete() { runs_are_renumbered(old self, self, groups, @runs) }
}

pub spec fn Section.is_renumbered(self, was: Section, lines: Int, groups: [u32]) -> Bool {
  @start == was.start + lines
    and (not was.is_complete()
      or (@is_complete() and are_regrouped(@states(), was.states(), groups)))
}

pub spec fn are_regrouped(states: [State], were: [State], groups: [u32]) -> Bool {
  states.size == were.size
    and every at, state in states { groups.get(were[at].group) == state.group }
}

// Passes `visit` the lines of the wanted groups, in order, as a state and a range of positions.
pub inline fn Section.each_stretch(self, is_wanted: [Bool], visit: fn(State, Int, Int)) {
  wanted_kinds = @kinds.map(kind => kind.may_have(is_wanted))
  if not wanted_kinds.has(true) { return }

  var place = Place { line: @start }
  for run in @runs {
    if wanted_kinds[run.kind] {
      match @kinds[run.kind] {
        :steady(state) => visit(state, place.line, place.line + run.lines)
        :flickering(twins) => @each_flicker(run, place, (flicker, start, lines) => {
          flicker.each_stretch(twins, start, lines, (state, from, to) => {
            if is_wanted[state.group] { visit(state, from, to) }
          })
        })
      }
    }

    place = @place_after(run, place)
  }
}

// A place among the sections, from which the lines nearby are quick to reach.
pub type Cursor { section: Size = 0, run: Size = 0, place: Place = Place { line: 0 } }

pub fn Cursor.new() -> Cursor { Cursor {} }

pub fn Cursor.state_at(edit self, sections: [Section], line: Int) -> State {
  require line >= 0

  while sections[@section].start > line {
    self = Cursor { section: @section - 1, place: Place { line: sections[@section - 1].start } }
  }

  while sections.get(@section + 1) is some(next) and next.start <= line {
    self = Cursor { section: @section + 1, place: Place { line: next.start } }
  }

  section = sections[@section]
  var place = @place, run = @run
  while place.line > line {
    run -= 1
    place = section.place_before(section.runs[run], place)
  }

  while place.line + section.runs[run].lines <= line {
    place = section.place_after(section.runs[run], place)
    run += 1
  }

  (@place, @run) = (place, run)
  into = line - place.line
  match section.kinds[section.runs[run].kind] {
    :steady(state) => state
    :flickering(twins) =>
      section.flickers[place.flicker + into / flicker_lines].state_at(twins, into % flicker_lines)
  }
}

// Returns the state of the last line in a range of positions that's in a wanted group.
pub fn Cursor.last_wanted(
  edit self,
  sections: [Section],
  is_wanted: [Bool],
  from: Int,
  to: Int,
) -> State? {
  var end = to
  while end > from {
    state = @state_at(sections, end - 1)
    if is_wanted[state.group] { return state }

    section = sections[@section]
    kind = section.kinds[section.runs[@run].kind]
    end = if kind.may_have(is_wanted) { end - 1 } else { @place.line }
  }

  none
}

// A section's numbers for the kinds of a pair of twins.
pub type KindNumbers { steady: [[u16; 2]; 2], flickering: u16 }

pub inline fn KindNumbers.of_steady(self, has_minus: Bool, is_zero: Bool) -> u16 {
  @steady[Int(has_minus)][Int(is_zero)]
}

// Says whether these are the positions of the twins' kinds.
pub spec fn KindNumbers.are_for(self, twins: Twins, kinds: [Kind]) -> Bool {
  kinds.get(@flickering) == Kind.flickering(twins) and every has_minus: Bool, is_zero: Bool {
    kinds.get(@of_steady(has_minus, is_zero)) == Kind.steady(twins.state(has_minus, is_zero))
  }
}

// Makes sections.
pub type Recorder {
  lines: Int = 0,
  closed: List<Section> = [],
  pub readonly open: Section = Section {},
  recent_numbers: [u16; kind_slots] = [0; kind_slots],  // guesses, by a kind's hash
  // of each line that it's been given
  pub readonly states: ProofOnly<List<State>> = proof_only([]),
}
  // The sections give back just what was recorded.
  claim @states == states_in(@closed) + @open.states() and @lines == @states.size
  claim are_consecutive(@closed) and @open.is_complete() and @open.start == states_in(@closed).size

// Says whether each run has lines and a kind, and there are just the flickers that they need.
pub spec fn Section.is_complete(self) -> Bool {
  @flickers.size == @flickers_of(@runs)
    and every run in @runs { run.kind < @kinds.size and run.lines > 0 }
}

pub fn Recorder.new() -> Recorder { Recorder {} }

// The number is valid until the section is closed. A kind may get more than one.
pub fn Recorder.number_of(edit self, kind: Kind) -> u16 {
  claim @open.kinds.get(result) == kind and (old @open.kinds).is_prefix_of(@open.kinds)

  hash = match kind {
    :steady(state) => 2 * Int(state.group) + 83 * Int(state.unit) + Int(state.is_zero)
    :flickering(twins) => Int(twins.plus) + kind_slots / 2
  }

  edit number = @recent_numbers[hash % kind_slots]
  if @open.kinds.get(number) != kind {
    number = u16(@open.kinds.size)
    @open.kinds.push(kind)
    proof runs_are_kept(old @open, @open, @open.runs)
  }

  number
}

pub fn Recorder.numbers_of(edit self, twins: Twins) -> KindNumbers {
  claim result.are_for(twins, @open.kinds) and (old @open.kinds).is_prefix_of(@open.kinds)

  plus = @number_of(:steady(twins.state(false, false)))
  plus_zero = @number_of(:steady(twins.state(false, true)))
  minus = @number_of(:steady(twins.state(true, false)))
  minus_zero = @number_of(:steady(twins.state(true, true)))
  flickering = @number_of(:flickering(twins))
  KindNumbers { steady: [[plus, plus_zero], [minus, minus_zero]], flickering }
}

// Adds lines of a steady kind.
pub inline fn Recorder.add(edit self, kind: u16, lines: u16) {
  proved require @open.kinds.get(kind) is some(:steady(_))
  claim @open.kinds[kind] is :steady(state)
    and @states == old @states + range_list(0, lines).map(_ => state)

  @lines += lines
  @states = proof_only(@states + @open.run_states(Run { kind, lines }, 0))
  var left = lines
  if edit @open.runs.last() is some(last) and last.kind == kind {
    added = min(lines, max_run_lines - last.lines)
    last.lines += added
    left -= added
  }

  proof if left < lines {
    last_run_grows(old @open, @open, @open.run_states(Run { kind, lines: lines - left }, 0))
  }

  spec grown = @open
  if left > 0 {
    @open.runs.push(Run { kind, lines: left })
    proof run_is_pushed(grown, @open, Run { kind, lines: left })
  }
}

pub inline fn Recorder.add_flicker(
  edit self,
  twins: ProofOnly<Twins>,
  kinds: KindNumbers,
  flicker: Flicker,
  lines: FlickerLines,
) {
  proved require kinds.are_for(twins, @open.kinds) and flicker.has_only(lines)
  spec added = range_list(0, lines).map(line => flicker.state(twins, line))
  claim @states == old @states + added

  if flicker.is_steady(lines) {
    proof steady_flicker_has_one_state(flicker, lines)
    return @add(kinds.of_steady(flicker.minus != 0, flicker.nonzero == 0), u16(lines))
  }

  @lines += lines
  @states = proof_only(@states + added)
  @open.flickers.push(flicker)
  if edit @open.runs.last() is some(last)
      and last.kind == kinds.flickering
      and last.lines % flicker_lines == 0
      and last.lines <= max_run_lines - flicker_lines {
    last.lines += u16(lines)
    proof last_run_grows(old @open, @open, added)
  } else {
    run = Run { kind: kinds.flickering, lines: u16(lines) }
    @open.runs.push(run)
    proof run_is_pushed(old @open, @open, run)
  }
}

pub fn Recorder.is_section_full(self) -> Bool {
  max(@open.runs.size, max(@open.kinds.size, @open.flickers.size)) >= section_items
}

// The closed section is a copy, which has no spare room.
pub fn Recorder.close_section(edit self) {
  if not @open.runs.is_empty() { @closed.push(@open) }

  @open.start = @lines
  @open.kinds.clear()
  @open.runs.clear()
  @open.flickers.clear()
}

pub fn Recorder.finish(take self) -> List<Section> {
  claim states_in(result) == @states and are_consecutive(result)

  @close_section()
  take @closed
}
