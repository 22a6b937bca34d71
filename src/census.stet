// Groups the lines of a capture by their shapes, and keeps the order in which they came.
part proofs/census

import ./classes { LineEnd }
import ./counter { Counter }
import ./history { Cursor, Section, State, Twins }
import ./layout { Layout, Span }
import ./plain_pass { shape_of, size_of }

// How far past a shape's first line its neighbor may be.
const neighbor_reach = 65_535

// A core finds the neighbors of this many groups at a time.
const neighbor_batch = 128

// A line as it stands in the capture, with its ending. Numbers start at 1, and offsets at 0.
pub data Line { number: Int, offset: Int, text: List<u8> }

pub data Group { lines: Int, first: Line }

pub type Groups = Map<List<u8>, Group>

// Says whether the group has the count of the lines with this shape, and the first of them.
pub spec fn Group.sums_up(self, shape: [u8], lines: [List<u8>]) -> Bool {
  at = @first.number - 1
  @lines == plain_pass.count(lines, shape)
    and 0 <= at < lines.size
    and @first.text == lines[at]
    and @first.offset == size_of(lines[..at])
    and shape_of(lines[at]) == shape
    and plain_pass.count(lines[..at], shape) == 0
}

pub type Census {
  pub readonly columns: Span,                 // where each line's reading is looked for
  pub readonly groups: Groups = Map(),        // by shape, in order of first appearance
  pub readonly units: Set<List<u8>> = Set(),  // lines with no unit have the empty one
  pub readonly sections: List<Section> = [],
  pub readonly lines: Int = 0,
  pub readonly bytes: Int = 0,
  pub readonly counted: ProofOnly<List<List<u8>>> = proof_only([]),  // the lines, in order
}
  // Every line belongs to exactly one group, which is its shape's.
  claim every line in @counted { @groups.has(shape_of(line)) }
  claim every shape, group in @groups { group.sums_up(shape, @counted) }
  claim @lines == @counted.size and @bytes == size_of(@counted)
  claim @groups.values().sum(group => group.lines) == @lines

pub fn Census.new(columns: Span = layout.whole_line) -> Census { Census { columns } }

// Says whether it has counted and recorded just the lines that a plain pass finds in the text.
pub spec fn Census.is_of(self, text: [u8], line_end: u8) -> Bool {
  @counted == plain_pass.lines_of(text, line_end) and @has_history()
}

// Says whether the sections have each line, in order, under its own shape. A counter only adds them
// when it finishes.
pub spec fn Census.has_history(self) -> Bool {
  history.are_consecutive(@sections)
    and are_grouped(history.states_in(@sections), @counted, @groups)
}

pub spec fn are_grouped(states: [State], lines: [List<u8>], groups: Groups) -> Bool {
  states.size == lines.size and every at, state in states {
    state.group < groups.size and groups.key_at(state.group) == shape_of(lines[at])
  }
}

// Says whether each of the earlier shapes is still at its position.
pub spec fn keeps_shapes(groups: Groups, earlier: Groups) -> Bool {
  earlier.size <= groups.size
    and every at in 0..earlier.size { groups.key_at(at) == earlier.key_at(at) }
}

// Counts the lines of `text`, which begins at the start of a line. If bytes follow its last line
// end, they're a line too.
pub fn Census.of(text: [u8], line_end: LineEnd, columns: Span = layout.whole_line) -> Census {
  claim result.is_of(text, line_end) and result.columns == columns
  claim result.sections.sum(section => section.runs.sum(run => Int(run.lines))) == result.lines

  census = Counter.new(line_end, columns).finish(text)
  proof history.runs_add_up(census.sections)
  census
}

// A group's first line is a whole line of the text, at its exact offset, with the group's shape.
pub proof fn first_lines_are_real(census: Census, text: [u8], line_end: u8, group: Size) {
  require census.is_of(text, line_end), group < census.groups.size

  spec first = census.groups.value_at(group).first
  claim 0 <= first.offset < text.size
    and plain_pass.is_whole_lines(text[..first.offset], line_end)
    and plain_pass.first_line(text[first.offset..], line_end) == first.text
    and shape_of(first.text) == census.groups.key_at(group)

  plain_pass.line_is_at_offset(text, line_end, first.number - 1)
}

// Counts the next line, and returns its group, which it begins if its shape is new.
pub fn Census.add_line(edit self, text: [u8], shape: [u8], guess: u32?) -> u32 {
  proved require shape == shape_of(text)
  claim @counted == old @counted + [text] and keeps_shapes(@groups, old @groups)
  claim result < @groups.size and @groups.key_at(result) == shape

  proof line_is_added(self, text)
  at = if guess is some(group) and @groups.key_at(group) == shape {
    Int(group)
  } else {
    @groups.position(shape) else {
      first = Line { number: @lines + 1, offset: @bytes, text }
      @groups.position_or_insert(shape, Group { lines: 0, first })
    }
  }

  @groups.value_at(at).lines += 1
  @lines += 1
  @bytes += text.size
  @counted = proof_only(@counted + [text])
  u32(at)
}

// Where a group's lines have their reading. The counter, the events and the table all go by this.
pub fn Census.layout_of(self, group: Int) -> Layout? {
  layout.find_in(@groups.key_at(group), @columns)
}

pub fn Census.unit_id(edit self, unit: [u8], guess: u32? = none) -> u32 {
  if guess is some(id) and @units.key_at(id) == unit { return id }
  if @units.position(unit) is some(known) { return u32(known) }

  @units.add(unit)
  u32(@units.size - 1)
}

// Counts the next lines, which each have the shape of one of the twins.
pub inline fn Census.add_twins(
  edit self,
  twins: Twins,
  lines: Int,
  minus_lines: Int,
  bytes: Int,
  added: ProofOnly<List<List<u8>>>,
) {
  proved require lines == added.size and bytes == size_of(added)
  proved require @are_twins_lines(twins, added, minus_lines)
  claim @counted == old @counted + added and keeps_shapes(@groups, old @groups)

  proof groups_grow(self, added)
  @groups.value_at(twins.plus).lines += lines - minus_lines
  @groups.value_at(twins.minus).lines += minus_lines
  @lines += lines
  @bytes += bytes
  @counted = proof_only(@counted + added)
}

// Says whether `minus_lines` of the lines have one twin's shape, and the rest have the other's.
pub spec fn Census.are_twins_lines(
  self,
  twins: Twins,
  lines: [List<u8>],
  minus_lines: Int,
) -> Bool {
  (every line in lines { @groups.has(shape_of(line)) }) and every at in 0..@groups.size {
    plain_pass.count(lines, @groups.key_at(at))
      == (if at == twins.plus { lines.size - minus_lines } else { 0 })
        + (if at == twins.minus { minus_lines } else { 0 })
  }
}

pub fn Census.add_sections(edit self, take sections: List<Section>) { @sections.append(sections) }

// Adds the census of the text that comes next in the capture.
pub fn Census.append(edit self, take next: Census) {
  proved require next.columns == @columns
  claim @counted == old @counted + next.counted and @columns == old @columns
  claim if (old self).has_history() and next.has_history() { @has_history() }

  if @lines == 0 {
    self = next
    return
  }

  var unit_ids = List<u32>()
  for unit in next.units { unit_ids.push(@unit_id(unit)) }
  spec (earlier, later) = (self, next)
  group_ids = merge_groups(edit @groups, next.groups, @lines, @bytes)
  proof groups_merge(earlier, next, @groups)
  for edit section in next.sections { section.renumber(@lines, group_ids, unit_ids) }

  proof if earlier.has_history() and later.has_history() {
    history.sections_join(earlier.sections, later.sections, next.sections, group_ids)
    states_merge(earlier, later, history.states_in(next.sections), @groups, group_ids)
  }

  @lines += next.lines
  @bytes += next.bytes
  @counted = proof_only(@counted + next.counted)
  @sections.append(take next.sections)
}

// Adds the groups that come after this many lines and bytes, and returns their new positions.
fn merge_groups(edit groups: Groups, next: Groups, lines: Int, bytes: Int) -> List<u32> {
  claim every shape: List<u8> {
    is_merged(groups.get(shape), (old groups).get(shape), next.get(shape), lines, bytes)
  }

  claim total(groups) == total(old groups) + total(next)
  claim keeps_shapes(groups, old groups)
    and are_positions(result, next, groups)
    and result.size == next.size

  var positions = List<u32>()
  for position in 0..next.size {
    shape = next.key_at(position)
    group = next.value_at(position)
    at = groups.position(shape) else {
      number = lines + group.first.number
      first = Line { number, offset: bytes + group.first.offset, text: group.first.text }
      groups.position_or_insert(shape, Group { lines: 0, first })
    }

    groups.value_at(at).lines += group.lines
    positions.push(u32(at))
  }

  positions
}

// Returns the positions of the groups, with the largest first. Ties keep the capture's order.
pub fn Census.by_size(self) -> List<Int> {
  List.filled_by(@groups.size, at => at).sorted_by(at => -@groups.value_at(at).lines)
}

// The groups of the line before a group's first, and of the next line that differs from that first
// one in its shape, its unit or whether it reads zero.
pub data Neighbors { before: u32? = none, after: u32? = none }

pub fn Neighbors.groups(self) -> List<Int> {
  [@before, @after].filter_map(group => group.map(it => Int(it)))
}

// Returns the neighbors of each group.
pub fn Census.neighbors(self) -> List<Neighbors> {
  var found = List.filled(@groups.size, Neighbors {})
  found.parallel_chunks(
    neighbor_batch,
    (first_group, edit batch) => @find_neighbors(first_group, edit batch),
  )
  found
}

fn Census.find_neighbors(self, first_group: Int, edit batch: [Neighbors]) {
  var cursor = Cursor.new(), end = 0
  for at, edit neighbors in batch {
    group = first_group + at
    first = @groups.value_at(group).first.number - 1

    // The cursor can't go back, and it's here already if this line ended the last group's search.
    neighbors.before = if first == end {
      u32.of(group - 1)
    } else {
      cursor.state_at(@sections, first - 1).group
    }

    state = cursor.state_at(@sections, first)
    end = first + 1
    while end < min(@lines, first + neighbor_reach) and cursor.state_at(@sections, end) == state {
      end += 1
    }

    if end < @lines { neighbors.after = cursor.state_at(@sections, end).group }
  }
}
