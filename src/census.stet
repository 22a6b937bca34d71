// Groups the lines of a capture by their shapes, and keeps the order in which they came.
import masks
import ./history { Cursor, Recorder, Section, State }
import ./layout { Layout, Span }
import ./marks { block_bytes }

// How far past a shape's first line its neighbor may be.
const neighbor_reach = 65_535

// A line as it stands in the capture, with its ending. Numbers start at 1, and offsets at 0.
pub data Line { number: Int, offset: Int, text: List<u8> }

pub data Group { lines: Int, first: Line, layout: Layout? }

pub type Census {
  pub readonly groups: Map<List<u8>, Group> = Map(),  // by shape, in order of first appearance
  pub readonly units: Set<List<u8>> = Set(),          // lines with no unit have the empty one
  pub readonly sections: List<Section> = [],
  pub readonly lines: Int = 0,
  pub readonly bytes: Int = 0,
}

// The last line that was looked up, as masks of its columns. Most lines repeat it.
data Pattern {
  start: Size = 0,
  size: Size = 0,  // 0 if no line can match
  line: u64 = 0,
  number: u64 = 0,
  unit: u64 = 0,
  is_zero: Bool = true,
  group: Int = 0,
  kind: u16 = 0,
}

pub fn Census.new() -> Census { Census {} }

// Counts the lines of `text`, which begins at the start of a line. If bytes follow its last line
// end, they're a line too.
pub simd fn Census.of(text: [u8], line_end: u8) -> Census {
  tested claim result.groups.values().sum(group => group.lines) == result.lines
  tested claim result.sections.sum(section => section.runs.sum(run => Int(run.lines)))
    == result.lines
  tested claim every _, group in result.groups {
    text[group.first.offset..].starts_with(group.first.text)
  }

  marked = marks.mark(text, line_end)
  var census = Census {}, pattern = Pattern {}, start: Size = 0, repeats: u16 = 0
  var recorder = Recorder.new()
  for block, line_ends in marked.line_ends {
    var left = line_ends
    while left != 0 {
      end = block * block_bytes + masks.first_set_bit(left) + 1
      if end - start == pattern.size
          and repeats < u16.max_value()
          and pattern.matches(text, marked.symbols, start) {
        repeats += 1
      } else {
        census.repeat(edit recorder, pattern, repeats)
        repeats = 0
        pattern = census.add_line(edit recorder, text[start..end], marked.symbols[start..end])
      }

      start = end
      left = masks.clear_first_set_bit(left)
    }
  }

  census.repeat(edit recorder, pattern, repeats)
  if start < text.size {
    _ = census.add_line(edit recorder, text[start..], marked.symbols[start..])
  }

  census.sections = recorder.finish()
  census
}

// Compares a whole block, so it may say no to a line that's near the end of the text.
inline fn Pattern.matches(self, text: [u8], symbols: [u8], start: Size) -> Bool {
  if start + block_bytes > text.size { return false }

  line = text[start..start + block_bytes]
  shape = symbols[start..start + block_bytes]
  known_line = text[@start..@start + block_bytes]
  known_shape = symbols[@start..@start + block_bytes]
  other_symbols = masks.bitmask_x64(k => shape[k] != known_shape[k]) & @line
  other_unit = masks.bitmask_x64(k => line[k] != known_line[k]) & @unit
  nonzero_digits = masks.bitmask_x64(k => line[k] > '0') & @number
  (other_symbols | other_unit) == 0 and (nonzero_digits == 0) == @is_zero
}

fn columns(span: Span) -> u64 {
  require span.to < block_bytes

  (u64(1) << span.to) - (u64(1) << span.from)
}

// Counts any line, and returns the pattern of the lines that would continue its run.
fn Census.add_line(edit self, edit recorder: Recorder, text: [u8], shape: [u8]) -> Pattern {
  if recorder.is_section_full() { recorder.close_section() }

  start = @bytes
  group = @groups.position(shape) else @add_group(text, shape)
  no_columns = Span { from: 0, to: 0 }
  number = @groups.value_at(group).layout?.number else no_columns
  unit = @groups.value_at(group).layout?.unit else no_columns

  // Both kinds of decimal point come before '0' in ASCII.
  is_zero = text[number.from..number.to].all(byte => byte <= '0')
  state = State { group: u32(group), unit: @unit_id(text[unit.from..unit.to]), is_zero }
  kind = recorder.number_of(state)
  recorder.add(kind, 1)
  @groups.value_at(group).lines += 1
  @lines += 1
  @bytes += text.size
  if text.size >= block_bytes { return Pattern {} }

  line = columns(Span { from: 0, to: text.size })
  Pattern {
    start,
    size: text.size,
    line,
    number: columns(number),
    unit: columns(unit),
    is_zero,
    group,
    kind,
  }
}

fn Census.add_group(edit self, text: [u8], shape: [u8]) -> Int {
  first = Line { number: @lines + 1, offset: @bytes, text }
  @groups.position_or_insert(shape, Group { lines: 0, first, layout: layout.find(shape) })
}

fn Census.unit_id(edit self, unit: [u8]) -> u32 {
  if @units.position(unit) is some(known) { return u32(known) }

  @units.add(unit)
  u32(@units.size - 1)
}

fn Census.repeat(edit self, edit recorder: Recorder, pattern: Pattern, repeats: u16) {
  if repeats == 0 { return }

  recorder.add(pattern.kind, repeats)
  @groups.value_at(pattern.group).lines += repeats
  @lines += repeats
  @bytes += repeats * pattern.size
}

// Adds the census of the text that comes next in the capture.
pub fn Census.append(edit self, take next: Census) {
  var group_ids = List<u32>(), unit_ids = List<u32>()
  for shape, group in next.groups {
    at = @groups.position(shape) else {
      number = @lines + group.first.number
      first = Line { number, offset: @bytes + group.first.offset, text: group.first.text }
      @groups.position_or_insert(shape, Group { lines: 0, first, layout: group.layout })
    }

    @groups.value_at(at).lines += group.lines
    group_ids.push(u32(at))
  }

  for unit in next.units { unit_ids.push(@unit_id(unit)) }
  for edit section in next.sections { section.renumber(@lines, group_ids, unit_ids) }
  @sections.append(take next.sections)
  @lines += next.lines
  @bytes += next.bytes
}

// Returns the positions of the groups, with the largest first. Ties keep the capture's order.
pub fn Census.by_size(self) -> List<Int> {
  List.filled_by(@groups.size, at => at).sorted_by(at => -@groups.value_at(at).lines)
}

// The groups of the line before a group's first, and of the next line that differs from that first
// one in its shape, its unit or whether it reads zero.
pub data Neighbors { before: u32? = none, after: u32? = none }

pub fn Neighbors.groups(self) -> List<Int> {
  [@before, @after].filter_map(group => group.map(it => Int(it)))
}

// Returns the neighbors of each group.
pub fn Census.neighbors(self) -> List<Neighbors> {
  var cursor = Cursor.new(), end = 0
  List.filled_by(@groups.size, group => {
    first = @groups.value_at(group).first.number - 1

    // The cursor can't go back, and it's here already if this line ended the last group's search.
    before: u32? = if first == end {
      u32.of(group - 1)
    } else {
      cursor.state_at(@sections, first - 1).group
    }

    state = cursor.state_at(@sections, first)
    end = first + 1
    while end < min(@lines, first + neighbor_reach) and cursor.state_at(@sections, end) == state {
      end += 1
    }

    Neighbors {
      before,
      after: if end < @lines { cursor.state_at(@sections, end).group } else { none },
    }
  })
}
