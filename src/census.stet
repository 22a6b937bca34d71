// Groups the lines of a capture by their shapes, and keeps the order in which they came.
import ./counter { Counter }
import ./history { Cursor, Section }

// How far past a shape's first line its neighbor may be.
const neighbor_reach = 65_535

// A core finds the neighbors of this many groups at a time.
const neighbor_batch = 128

// A line as it stands in the capture, with its ending. Numbers start at 1, and offsets at 0.
pub data Line { number: Int, offset: Int, text: List<u8> }

pub data Group { lines: Int, first: Line }

pub type Census {
  pub readonly groups: Map<List<u8>, Group> = Map(),  // by shape, in order of first appearance
  pub readonly units: Set<List<u8>> = Set(),          // lines with no unit have the empty one
  pub readonly sections: List<Section> = [],
  pub readonly lines: Int = 0,
  pub readonly bytes: Int = 0,
}

pub fn Census.new() -> Census { Census {} }

// Counts the lines of `text`, which begins at the start of a line. If bytes follow its last line
// end, they're a line too.
pub fn Census.of(text: [u8], line_end: u8) -> Census {
  tested claim result.groups.values().sum(group => group.lines) == result.lines
  tested claim result.sections.sum(section => section.runs.sum(run => Int(run.lines)))
    == result.lines
  tested claim every _, group in result.groups {
    text[group.first.offset..].starts_with(group.first.text)
  }

  Counter.new(line_end).finish(text)
}

// Returns the group of the next line, which begins one if its shape is new.
pub fn Census.group_of(edit self, text: [u8], shape: [u8], guess: u32?) -> u32 {
  if guess is some(group) and @groups.key_at(group) == shape { return group }
  if @groups.position(shape) is some(known) { return u32(known) }

  first = Line { number: @lines + 1, offset: @bytes, text }
  u32(@groups.position_or_insert(shape, Group { lines: 0, first }))
}

pub fn Census.unit_id(edit self, unit: [u8], guess: u32? = none) -> u32 {
  if guess is some(id) and @units.key_at(id) == unit { return id }
  if @units.position(unit) is some(known) { return u32(known) }

  @units.add(unit)
  u32(@units.size - 1)
}

pub inline fn Census.count(edit self, group: u32, lines: Int, line_bytes: Size) {
  @groups.value_at(group).lines += lines
  @lines += lines
  @bytes += lines * line_bytes
}

pub fn Census.add_sections(edit self, take sections: List<Section>) { @sections.append(sections) }

// Adds the census of the text that comes next in the capture.
pub fn Census.append(edit self, take next: Census) {
  if @lines == 0 {
    self = next
    return
  }

  var group_ids = List<u32>(), unit_ids = List<u32>()
  for shape, group in next.groups {
    at = @groups.position(shape) else {
      number = @lines + group.first.number
      first = Line { number, offset: @bytes + group.first.offset, text: group.first.text }
      @groups.position_or_insert(shape, Group { lines: 0, first })
    }

    @groups.value_at(at).lines += group.lines
    group_ids.push(u32(at))
  }

  for unit in next.units { unit_ids.push(@unit_id(unit)) }
  for edit section in next.sections { section.renumber(@lines, group_ids, unit_ids) }
  @sections.append(take next.sections)
  @lines += next.lines
  @bytes += next.bytes
}

// Returns the positions of the groups, with the largest first. Ties keep the capture's order.
pub fn Census.by_size(self) -> List<Int> {
  List.filled_by(@groups.size, at => at).sorted_by(at => -@groups.value_at(at).lines)
}

// The groups of the line before a group's first, and of the next line that differs from that first
// one in its shape, its unit or whether it reads zero.
pub data Neighbors { before: u32? = none, after: u32? = none }

pub fn Neighbors.groups(self) -> List<Int> {
  [@before, @after].filter_map(group => group.map(it => Int(it)))
}

// Returns the neighbors of each group.
pub fn Census.neighbors(self) -> List<Neighbors> {
  var found = List.filled(@groups.size, Neighbors {})
  found.parallel_chunks(
    neighbor_batch,
    (first_group, edit batch) => @find_neighbors(first_group, edit batch),
  )
  found
}

fn Census.find_neighbors(self, first_group: Int, edit batch: [Neighbors]) {
  var cursor = Cursor.new(), end = 0
  for at, edit neighbors in batch {
    group = first_group + at
    first = @groups.value_at(group).first.number - 1

    // The cursor can't go back, and it's here already if this line ended the last group's search.
    neighbors.before = if first == end {
      u32.of(group - 1)
    } else {
      cursor.state_at(@sections, first - 1).group
    }

    state = cursor.state_at(@sections, first)
    end = first + 1
    while end < min(@lines, first + neighbor_reach) and cursor.state_at(@sections, end) == state {
      end += 1
    }

    if end < @lines { neighbors.after = cursor.state_at(@sections, end).group }
  }
}
