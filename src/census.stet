// Groups the lines of a capture by their shapes.
import masks
import ./marks { block_bytes }

// A line as it stands in the capture, with its ending. Numbers start at 1, and offsets at 0.
pub data Line { number: Int, offset: Int, text: List<u8> }

pub data Group { lines: Int, first: Line }

pub type Census {
  pub readonly groups: Map<List<u8>, Group> = Map(),  // by shape, in order of first appearance
  pub readonly lines: Int = 0,
  pub readonly bytes: Int = 0,
}

pub fn Census.new() -> Census { Census {} }

// Counts the lines of `text`, which begins at the start of a line. If bytes follow its last line
// end, they're a line too.
pub fn Census.of(text: [u8], line_end: u8) -> Census {
  tested claim result.groups.values().sum(group => group.lines) == result.lines
  tested claim every _, group in result.groups {
    text[group.first.offset..].starts_with(group.first.text)
  }

  marked = marks.mark(text, line_end)
  var census = Census {}, start = 0
  for block, line_ends in marked.line_ends {
    var left = line_ends
    while left != 0 {
      end = block * block_bytes + masks.first_set_bit(left) + 1
      census.add_line(text[start..end], marked.symbols[start..end])
      start = end
      left = masks.clear_first_set_bit(left)
    }
  }

  if start < text.size { census.add_line(text[start..], marked.symbols[start..]) }
  census
}

fn Census.add_line(edit self, text: [u8], shape: [u8]) {
  number = @lines + 1
  offset = @bytes
  edit group = @groups.get_or_insert_by(shape, () => {
    Group { lines: 0, first: Line { number, offset, text } }
  })

  group.lines += 1
  @lines += 1
  @bytes += text.size
}

// Adds the census of the text that comes next in the capture.
pub fn Census.append(edit self, take next: Census) {
  Census { groups, lines, bytes } = take next
  for (shape, group) in take groups.into_list() {
    if edit @groups.get(shape) is some(known) {
      known.lines += group.lines
    } else {
      Line { number, offset, text } = take group.first
      first = Line { number: @lines + number, offset: @bytes + offset, text }
      @groups.put(shape, Group { lines: group.lines, first })
    }
  }

  @lines += lines
  @bytes += bytes
}

// Returns the positions of the groups, with the largest first. Ties keep the capture's order.
pub fn Census.by_size(self) -> List<Int> {
  List.filled_by(@groups.size, at => at).sorted_by(at => -@groups.value_at(at).lines)
}
