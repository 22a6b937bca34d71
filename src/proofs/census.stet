// Why the groups stay right as lines are added.
part of census

// Says whether one group is the other with more lines.
spec fn Group.has_grown(self, earlier: Group, added: Int) -> Bool {
  @first == earlier.first and @lines == earlier.lines + added
}

// Says whether one group is the other, after more lines and bytes.
spec fn Group.has_moved(self, earlier: Group, lines: Int, bytes: Int) -> Bool {
  @lines == earlier.lines
    and @first.text == earlier.first.text
    and @first.number == lines + earlier.first.number
    and @first.offset == bytes + earlier.first.offset
}

spec fn is_merged(merged: Group?, front: Group?, back: Group?, lines: Int, bytes: Int) -> Bool {
  match (front, back) {
    (some(a), some(b)) => merged is some(group) and group.has_grown(a, b.lines)
    (none, some(b)) => merged is some(group) and group.has_moved(b, lines, bytes)
    (_, none) => merged == front
  }
}

spec fn total(groups: Groups) -> Int { groups.values().sum(group => group.lines) }

proof fn group_grows(group: Group, grown: Group, shape: [u8], front: [List<u8>], back: [List<u8>]) {
  require group.sums_up(shape, front), grown.has_grown(group, plain_pass.count(back, shape))
  claim grown.sums_up(shape, front + back)
}

proof fn group_moves(group: Group, moved: Group, shape: [u8], front: [List<u8>], back: [List<u8>]) {
  require group.sums_up(shape, back), plain_pass.count(front, shape) == 0
  require moved.has_moved(group, front.size, size_of(front))
  claim moved.sums_up(shape, front + back)
}

proof fn missing_shape_has_no_lines(census: Census, shape: [u8]) {
  claim census.groups.has(shape) or plain_pass.count(census.counted, shape) == 0
}

proof fn groups_grow(census: Census, added: [List<u8>]) {
  claim every shape, group in census.groups {
    every grown: Group {
      if grown.has_grown(group, plain_pass.count(added, shape)) {
        grown.sums_up(shape, census.counted + added)
      }
    }
  }
}

proof fn line_is_added(census: Census, line: [u8]) {
  claim census.groups.has(shape_of(line)) or plain_pass.count(census.counted, shape_of(line)) == 0
}

proof fn groups_merge(front: Census, back: Census, groups: Groups) {
  require every shape: List<u8> {
    is_merged(
      groups.get(shape),
      front.groups.get(shape),
      back.groups.get(shape),
      front.lines,
      front.bytes,
    )
  }

  claim every line in front.counted + back.counted { groups.has(shape_of(line)) }
  claim every shape, group in groups { group.sums_up(shape, front.counted + back.counted) } by {
    missing_shape_has_no_lines(front, shape)
    missing_shape_has_no_lines(back, shape)
    prove groups.get(shape) == group
    if front.groups.get(shape) is some(earlier) {
      group_grows(earlier, group, shape, front.counted, back.counted)
    } else {
      if back.groups.get(shape) is some(later) {
        group_moves(later, group, shape, front.counted, back.counted)
      }
    }
  }
}

// Says whether these are where the first few of `next`'s shapes stand in `groups`.
spec fn are_positions(positions: [u32], next: Groups, groups: Groups) -> Bool {
  positions.size <= next.size and every at, position in positions {
    position < groups.size and groups.key_at(position) == next.key_at(at)
  }
}

proof fn states_merge(
  front: Census,
  back: Census,
  states: [State],
  groups: Groups,
  positions: [u32],
) {
  require front.has_history(), back.has_history(), keeps_shapes(groups, front.groups)
  require are_positions(positions, back.groups, groups)
  require history.are_regrouped(states, history.states_in(back.sections), positions)
  claim are_grouped(
    history.states_in(front.sections) + states,
    front.counted + back.counted,
    groups,
  )
}
