// Keeps the order in which the lines came. Which shapes are rare isn't known until the end, and a
// pipe can't be read twice, so this has what's needed to find the events afterward.

pub const max_run_lines = 65_535

// A section is closed once one of its lists is this long.
const section_items = 4096

const kind_slots = 2048

// All that matters about a line. The numbers are positions in the census's groups and units.
pub data State { group: u32, unit: u32, is_zero: Bool }

// Two groups whose shapes differ only in the reading's sign, and a unit. A group with no twin is
// both, whatever its sign, and its lines count as `plus`.
pub data Twins { plus: u32, minus: u32, unit: u32 }

pub fn Twins.state(self, has_minus: Bool, is_zero: Bool) -> State {
  State { group: if has_minus { @minus } else { @plus }, unit: @unit, is_zero }
}

// A balance that rests at zero changes state every few lines, so there each line gets two bits.
// The first line has the lowest, and the bits after the last line's are 0.
pub data Flicker { minus: u64, nonzero: u64 }

pub const flicker_lines = 60

pub type FlickerLines = Int where 0 <= it <= flicker_lines

fn Flicker.state_at(self, twins: Twins, line: FlickerLines) -> State {
  twins.state(((@minus >> line) & 1) == 1, ((@nonzero >> line) & 1) == 0)
}

// For each line, whether it has a minus sign.
pub spec fn Flicker.signs(self, lines: Int) -> List<Bool> {
  range_list(0, lines).map(line => has_bit(@minus, line))
}

// A line's bit is set if the next line is in another state.
inline fn Flicker.changes(self) -> u64 { (@minus ^ (@minus >> 1)) | (@nonzero ^ (@nonzero >> 1)) }

pub inline fn Flicker.is_steady(self, lines: FlickerLines) -> Bool {
  @changes().trailing_zeros() + 1 >= lines
}

// Passes `visit` each stretch of one state, with its range of positions.
pub inline fn Flicker.each_stretch(
  self,
  twins: Twins,
  start: Int,
  lines: FlickerLines,
  visit: fn(State, Int, Int),
) {
  changes = @changes()
  var from = 0
  while from < lines {
    to = min(from + (changes >> from).trailing_zeros() + 1, lines)
    visit(@state_at(twins, from), start + from, start + to)
    from = to
  }
}

pub type Kind = steady(State) | flickering(Twins)

// Consecutive lines of one kind, which is a position in their section's kinds.
pub data Run { kind: u16, lines: u16 }

// Each section numbers its own kinds. That keeps runs small, and lets each core read a section by
// itself.
pub data Section {
  start: Int = 0,  // the position of its first line, counting from 0
  kinds: List<Kind> = [],
  runs: List<Run> = [],
  flickers: List<Flicker> = [],  // for the flickering runs. All but the last of a run's are full.
}

pub inline fn Section.flickers_in(self, run: Run) -> Size {
  Int(@kinds[run.kind] is :flickering(_)) * ((Int(run.lines) + flicker_lines - 1) / flicker_lines)
}

// Passes `visit` each flicker of a run, with its first line's position and its count of lines.
pub inline fn Section.each_flicker(
  self,
  run: Run,
  place: Place,
  visit: fn(Flicker, Int, FlickerLines),
) {
  for at in 0..@flickers_in(run) {
    done = at * flicker_lines
    visit(@flickers[place.flicker + at], place.line + done, min(run.lines - done, flicker_lines))
  }
}

// Where a run begins, among the capture's lines and its section's flickers.
pub data Place { line: Int, flicker: Size = 0 }

pub inline fn Section.place_after(self, run: Run, place: Place) -> Place {
  Place { line: place.line + run.lines, flicker: place.flicker + @flickers_in(run) }
}

// Moves the section to another census, where it comes `lines` later.
pub fn Section.renumber(edit self, lines: Int, groups: [u32], units: [u32]) {
  @start += lines
  for edit kind in @kinds {
    kind = match kind {
      :steady(it) => :steady(State { ..it, group: groups[it.group], unit: units[it.unit] })
      :flickering(it) =>
        :flickering(Twins { plus: groups[it.plus], minus: groups[it.minus], unit: units[it.unit] })
    }
  }
}

// Passes `visit` the lines of the wanted groups, in order, as a state and a range of positions.
pub inline fn Section.each_stretch(self, is_wanted: [Bool], visit: fn(State, Int, Int)) {
  wanted_kinds = @kinds.map(kind => match kind {
    :steady(state) => is_wanted[state.group]
    :flickering(twins) => is_wanted[twins.plus] or is_wanted[twins.minus]
  })

  if not wanted_kinds.has(true) { return }

  var place = Place { line: @start }
  for run in @runs {
    if wanted_kinds[run.kind] {
      match @kinds[run.kind] {
        :steady(state) => visit(state, place.line, place.line + run.lines)
        :flickering(twins) => @each_flicker(run, place, (flicker, start, lines) => {
          flicker.each_stretch(twins, start, lines, (state, from, to) => {
            if is_wanted[state.group] { visit(state, from, to) }
          })
        })
      }
    }

    place = @place_after(run, place)
  }
}

// A place among the sections, which only moves forward.
pub type Cursor { section: Size = 0, run: Size = 0, place: Place = Place { line: 0 } }

pub fn Cursor.new() -> Cursor { Cursor {} }

pub fn Cursor.state_at(edit self, sections: [Section], line: Int) -> State {
  require line >= @place.line

  while sections.get(@section + 1) is some(next) and next.start <= line {
    self = Cursor { section: @section + 1, place: Place { line: next.start } }
  }

  section = sections[@section]
  var place = @place, run = @run
  while place.line + section.runs[run].lines <= line {
    place = section.place_after(section.runs[run], place)
    run += 1
  }

  (@place, @run) = (place, run)
  into = line - place.line
  match section.kinds[section.runs[run].kind] {
    :steady(state) => state
    :flickering(twins) =>
      section.flickers[place.flicker + into / flicker_lines].state_at(twins, into % flicker_lines)
  }
}

// A section's numbers for the kinds of a pair of twins.
pub type KindNumbers { steady: [[u16; 2]; 2], flickering: u16 }

pub inline fn KindNumbers.of_steady(self, has_minus: Bool, is_zero: Bool) -> u16 {
  @steady[Int(has_minus)][Int(is_zero)]
}

// Makes sections.
pub type Recorder {
  pub readonly lines: Int = 0,
  closed: List<Section> = [],
  start: Int = 0,
  kinds: List<Kind> = [],
  recent_numbers: [u16; kind_slots] = [0; kind_slots],  // guesses, by a kind's hash
  runs: List<Run> = [],
  flickers: List<Flicker> = [],
}

pub fn Recorder.new() -> Recorder { Recorder {} }

// The number is valid until the section is closed. A kind may get more than one.
pub fn Recorder.number_of(edit self, kind: Kind) -> u16 {
  hash = match kind {
    :steady(state) => 2 * Int(state.group) + 83 * Int(state.unit) + Int(state.is_zero)
    :flickering(twins) => Int(twins.plus) + kind_slots / 2
  }

  edit number = @recent_numbers[hash % kind_slots]
  if @kinds.get(number) != kind {
    number = u16(@kinds.size)
    @kinds.push(kind)
  }

  number
}

pub fn Recorder.numbers_of(edit self, twins: Twins) -> KindNumbers {
  var steady = [[u16(0); 2]; 2]
  for has_minus in [false, true] {
    for is_zero in [false, true] {
      steady[Int(has_minus)][Int(is_zero)] = @number_of(:steady(twins.state(has_minus, is_zero)))
    }
  }

  KindNumbers { steady, flickering: @number_of(:flickering(twins)) }
}

// Adds lines of a steady kind.
pub inline fn Recorder.add(edit self, kind: u16, lines: u16) {
  @lines += lines
  var left = lines
  if edit @runs.last() is some(last) and last.kind == kind {
    added = min(lines, max_run_lines - last.lines)
    last.lines += added
    left -= added
  }

  if left > 0 { @runs.push(Run { kind, lines: left }) }
}

pub inline fn Recorder.add_flicker(
  edit self,
  kinds: KindNumbers,
  flicker: Flicker,
  lines: FlickerLines,
) {
  if flicker.is_steady(lines) {
    return @add(kinds.of_steady(flicker.minus != 0, flicker.nonzero == 0), u16(lines))
  }

  @lines += lines
  @flickers.push(flicker)
  if edit @runs.last() is some(last)
      and last.kind == kinds.flickering
      and last.lines % flicker_lines == 0
      and last.lines <= max_run_lines - flicker_lines {
    last.lines += u16(lines)
  } else {
    @runs.push(Run { kind: kinds.flickering, lines: u16(lines) })
  }
}

pub fn Recorder.is_section_full(self) -> Bool {
  max(@runs.size, max(@kinds.size, @flickers.size)) >= section_items
}

// The section gets copies, which have no spare room.
pub fn Recorder.close_section(edit self) {
  if not @runs.is_empty() {
    @closed.push(Section { start: @start, kinds: @kinds, runs: @runs, flickers: @flickers })
  }

  @start = @lines
  @kinds.clear()
  @runs.clear()
  @flickers.clear()
}

pub fn Recorder.finish(take self) -> List<Section> {
  @close_section()
  take @closed
}
