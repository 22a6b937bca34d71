// Keeps the order in which the lines came. Which shapes are rare isn't known until the end, and a
// pipe can't be read twice, so this has what's needed to find the events afterward.

// A section is closed once one of its lists is this long.
const section_items = 4096

// All that matters about a line. The numbers are positions in the census's groups and units.
pub data State { group: u32, unit: u32, is_zero: Bool }

// Consecutive lines of one kind, which is a position in their section's kinds.
pub data Run { kind: u16, lines: u16 }

// Each section numbers its own kinds. That keeps runs small, and lets each core read a section by
// itself.
pub data Section {
  start: Int = 0,  // the position of its first line, counting from 0
  kinds: List<State> = [],
  runs: List<Run> = [],
}

// Moves the section to another census, where it comes `lines` later.
pub fn Section.renumber(edit self, lines: Int, groups: [u32], units: [u32]) {
  @start += lines
  for edit kind in @kinds {
    kind = State { ..kind, group: groups[kind.group], unit: units[kind.unit] }
  }
}

// Passes `visit` the lines of the wanted groups, in order, as a state and a range of positions.
pub inline fn Section.each_stretch(self, is_wanted: [Bool], visit: fn(State, Int, Int)) {
  wanted_kinds = @kinds.map(kind => is_wanted[kind.group])
  var start = @start
  for run in @runs {
    if wanted_kinds[run.kind] { visit(@kinds[run.kind], start, start + run.lines) }
    start += run.lines
  }
}

// A place among the sections, which only moves forward.
pub type Cursor { section: Size = 0, run: Size = 0, start: Int = 0 }

pub fn Cursor.new() -> Cursor { Cursor {} }

pub fn Cursor.state_at(edit self, sections: [Section], line: Int) -> State {
  require line >= @start

  while sections.get(@section + 1) is some(next) and next.start <= line {
    self = Cursor { section: @section + 1, start: next.start }
  }

  section = sections[@section]
  while @start + section.runs[@run].lines <= line {
    @start += section.runs[@run].lines
    @run += 1
  }

  section.kinds[section.runs[@run].kind]
}

// Makes sections.
pub type Recorder {
  pub readonly lines: Int = 0,
  closed: List<Section> = [],
  start: Int = 0,
  kinds: Map<State, u16> = Map(),
  runs: List<Run> = [],
}

pub fn Recorder.new() -> Recorder { Recorder {} }

// The number is valid until the section is closed.
pub fn Recorder.number_of(edit self, kind: State) -> u16 {
  @kinds.get_or_insert(kind, u16(@kinds.size))
}

pub inline fn Recorder.add(edit self, kind: u16, lines: u16) {
  @lines += lines
  var left = lines
  if edit @runs.last() is some(last) and last.kind == kind {
    added = min(lines, u16.max_value() - last.lines)
    last.lines += added
    left -= added
  }

  if left > 0 { @runs.push(Run { kind, lines: left }) }
}

pub fn Recorder.is_section_full(self) -> Bool { max(@runs.size, @kinds.size) >= section_items }

// The section gets copies, which have no spare room.
pub fn Recorder.close_section(edit self) {
  if not @runs.is_empty() {
    @closed.push(Section { start: @start, kinds: @kinds.keys(), runs: @runs })
  }

  @start = @lines
  @kinds.clear()
  @runs.clear()
}

pub fn Recorder.finish(take self) -> List<Section> {
  @close_section()
  take @closed
}
