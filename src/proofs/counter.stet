// Why the counter finds the lines that a plain pass does.
part of counter

proof fn additions_join(
  first: Counter,
  second: Counter,
  third: Counter,
  text: [u8],
  start: Size,
  end: Size,
) {
  require start <= end <= text.size
  require second.has_added(first, text[..start]), third.has_added(second, text[start..end])
  claim third.has_added(first, text[..end])

  plain_pass.lines_join(text[..start], text[start..end], first.line_end)
}

proof fn last_line_joins(text: [u8], at: Size, line_end: u8) {
  require at <= text.size,
    plain_pass.is_whole_lines(text[..at], line_end),
    not text[at..].has(line_end)
  claim if at < text.size {
    lines_of(text, line_end) == lines_of(text[..at], line_end) + [text[at..]]
  }

  plain_pass.lines_join(text[..at], text[at..], line_end)
}

// Says whether the lines from `start` fit the pattern, and have a minus sign where `signs` says so.
spec fn has_lines(pattern: Pattern, text: [u8], start: Int, signs: [Bool]) -> Bool {
  every line, has_minus in signs {
    pattern.is_line_at(text, start + line * pattern.line_bytes, has_minus)
  }
}

proof fn signs_are_counted(flicker: Flicker, lines: Size) {
  require lines <= flicker_lines
  claim flicker.signs(lines).count_of(true)
    == (flicker.minus & ((u64(1) << lines) - 1)).count_ones()

  if lines > 0 {
    signs_are_counted(flicker, lines - 1)
    history.one_more_bit(flicker.minus, lines - 1)
  }
}

proof fn flicker_joins(
  pattern: Pattern,
  text: [u8],
  start: Size,
  signs: [Bool],
  flicker: Flicker,
  lines: Size,
) {
  spec size = pattern.line_bytes

  require has_lines(pattern, text, start, signs),
    lines <= flicker_lines,
    (flicker.minus >> lines) == 0
  require every line in 0..lines {
    pattern.is_line_at(text, start + signs.size * size + line * size, has_bit(flicker.minus, line))
  }

  claim has_lines(pattern, text, start, signs + flicker.signs(lines))
  claim flicker.signs(lines).count_of(true) == flicker.minus.count_ones()

  signs_are_counted(flicker, lines)
  prove (flicker.minus & ((u64(1) << lines) - 1)) == flicker.minus
  prove every line in signs.size..signs.size + lines {
    pattern.is_line_at(text, start + line * size, has_bit(flicker.minus, line - signs.size))
  }
}

// A plain pass cuts the text where the pattern does.
proof fn lines_have_shapes(
  pattern: Pattern,
  line_end: LineEnd,
  text: [u8],
  start: Size,
  signs: [Bool],
) {
  spec end = start + signs.size * pattern.line_bytes

  require start <= text.size, has_lines(pattern, text, start, signs)
  require every has_minus: Bool {
    is_one_line(pattern.model.shape(has_minus), classes.symbol_of(line_end))
  }

  decreases signs.size

  claim start <= end <= text.size
    and plain_pass.is_whole_lines(text[start..end], line_end)
    and plain_pass.size_of(lines_of(text[start..end], line_end)) == end - start
    and have_shapes(lines_of(text[start..end], line_end), pattern.model, signs)

  if signs.size > 0 {
    last = signs.size - 1
    at = start + last * pattern.line_bytes
    lines_have_shapes(pattern, line_end, text, start, signs[..last])
    prove pattern.is_line_at(text, at, signs[last]) and end == at + pattern.line_bytes
    unfold pattern.is_line_at(text, at, signs[last])
    plain_pass.shape_shows_ending(text[at..end], line_end)
    plain_pass.one_line(text[at..end], line_end)
    plain_pass.lines_join(text[start..at], text[at..end], line_end)
  }
}

spec fn have_shapes(lines: [List<u8>], model: Model, signs: [Bool]) -> Bool {
  lines.size == signs.size and every at, line in lines { shape_of(line) == model.shape(signs[at]) }
}

proof fn shapes_are_counted(lines: [List<u8>], model: Model, signs: [Bool], shape: [u8]) {
  require have_shapes(lines, model, signs)
  decreases lines.size
  claim plain_pass.count(lines, shape)
    == (if shape == model.shape(false) { lines.size - signs.count_of(true) } else { 0 })
      + (if shape == model.shape(true) { signs.count_of(true) } else { 0 })

  if lines.size > 0 { shapes_are_counted(lines[1..], model, signs[1..], shape) }
}

proof fn lines_are_twins(
  pattern: Pattern,
  census: Census,
  line_end: LineEnd,
  text: [u8],
  start: Size,
  signs: [Bool],
) {
  spec end = start + signs.size * pattern.line_bytes

  require start <= text.size, has_lines(pattern, text, start, signs)
  require stands_for_groups(pattern.model, census, line_end)

  claim start <= end <= text.size
    and plain_pass.is_whole_lines(text[start..end], line_end)
    and plain_pass.size_of(lines_of(text[start..end], line_end)) == end - start
    and have_shapes(lines_of(text[start..end], line_end), pattern.model, signs)
    and census.are_twins_lines(
      pattern.twins,
      lines_of(text[start..end], line_end),
      signs.count_of(true),
    )

  lines_have_shapes(pattern, line_end, text, start, signs)
  lines = lines_of(text[start..end], line_end)
  prove every line in lines { census.groups.has(shape_of(line)) }
  prove every at in 0..census.groups.size {
    plain_pass.count(lines, census.groups.key_at(at))
      == (if at == pattern.twins.plus { lines.size - signs.count_of(true) } else { 0 })
        + (if at == pattern.twins.minus { signs.count_of(true) } else { 0 })
  } by {
    shapes_are_counted(lines, pattern.model, signs, census.groups.key_at(at))
  }
}

// Says whether the states after the earlier ones are of the twins that go with these signs.
spec fn has_recorded(states: [State], earlier: [State], twins: Twins, signs: [Bool]) -> Bool {
  states.size == earlier.size + signs.size and every at, state in states {
    if at < earlier.size {
      state == earlier[at]
    } else {
      state.group == twins.state(signs[at - earlier.size], false).group
    }
  }
}

proof fn twins_are_grouped(
  before: Counter,
  states: [State],
  model: Model,
  signs: [Bool],
  added: [List<u8>],
) {
  require has_recorded(states, before.recorder.states, model.twins, signs)
  require have_shapes(added, model, signs), stands_for_groups(model, before.census, before.line_end)
  claim census.are_grouped(states, before.census.counted + added, before.census.groups)
}
