// Makes a census from text that comes a piece at a time. Most lines fit a pattern, and are counted
// many at once. The others are looked up one by one, and some of those become patterns.
part proofs/counter

import ./census { Census }
import ./classes { LineEnd }
import ./history { Flicker, KindNumbers, Recorder, State, Twins, flicker_lines }
import ./layout { Layout, Span }
import ./lookups { row_bytes }
import ./patterns { Model, Pattern, Patterns, Sign }
import ./plain_pass { is_one_line, lines_of, shape_of }

// A pattern costs as much as several lookups, so a group is offered one only at this interval.
const pattern_interval = 8

// It then gets one if it has just repeated, or if it has at least one line in this many.
const pattern_share = 1000

// Hundreds of shapes or units that take turns would keep replacing each other's patterns. So after
// the first few, each new one has to be earned by this many lines.
const free_patterns = 200
const lines_to_earn_pattern = 200

const no_columns = Span { from: 0, to: 0 }

pub type Counter {
  pub readonly line_end: LineEnd,
  pub readonly census: Census,
  layouts: List<Layout?> = [],  // for each group
  recorder: Recorder = Recorder.new(),
  patterns: Patterns = Patterns.new(),
  patterns_made: Int = 0,
  kinds: List<KindNumbers> = [],  // for each pattern, in the open section
  shape: List<u8> = [],           // of the last line that was looked up
  last: State? = none,            // a guess at the next line's group and unit
}
  // A line that fits a pattern has the shape that it's counted under.
  claim every pattern in @patterns.all { stands_for_groups(pattern.model, @census, @line_end) }
  // Each line is recorded under its own shape.
  claim census.are_grouped(@recorder.states, @census.counted, @census.groups)
  claim @census.sections.is_empty()
  claim @kinds.size == @patterns.all.size
    and every at, kinds in @kinds { kinds.are_for(@patterns.all[at].twins, @recorder.open.kinds) }

pub fn Counter.new(line_end: LineEnd, columns: Span) -> Counter {
  Counter { line_end, census: Census.new(columns) }
}

// Says whether the model is of a whole line, and has its twins' shapes.
spec fn stands_for_groups(model: Model, census: Census, line_end: LineEnd) -> Bool {
  every has_minus: Bool {
    group = model.twins.state(has_minus, false).group
    group < census.groups.size
      and census.groups.key_at(group) == model.shape(has_minus)
      and is_one_line(model.shape(has_minus), classes.symbol_of(line_end))
  }
}

// Says whether the text is whole lines, and they're all that's been counted since it was `earlier`.
pub spec fn Counter.has_added(self, earlier: Counter, text: [u8]) -> Bool {
  @line_end == earlier.line_end
    and plain_pass.is_whole_lines(text, @line_end)
    and @census.counted == earlier.census.counted + lines_of(text, @line_end)
}

// Counts lines from the start of `text`, and returns the bytes that they took. It leaves a line
// that hasn't ended, and may leave any that begin less than a row from the end.
pub simd fn Counter.add(edit self, text: [u8]) -> Size {
  claim result <= text.size and @has_added(old self, text[..result])

  var at: Size = 0
  while at + row_bytes <= text.size {
    if @recorder.is_section_full() { @start_section() }
    spec (before, start) = (self, at)
    if @patterns.find(lookups.row_at(text, at), @line_end) is some(pattern) {
      at = @follow(pattern, text, at)
    } else {
      at += @add_first_line(text[at..]) else break
    }

    proof additions_join(old self, before, self, text, start, at)
  }

  at
}

// Counts the rest of the text. If bytes follow its last line end, they're a line too.
pub fn Counter.finish(take self, text: [u8]) -> Census {
  claim result.counted == @census.counted + lines_of(text, @line_end)
  claim result.columns == @census.columns

  spec earlier = self
  var at = @add(text)
  loop {
    invariant at <= text.size and @has_added(earlier, text[..at])

    spec (before, start) = (self, at)
    at += @add_first_line(text[at..]) else break
    proof additions_join(earlier, before, self, text, start, at)
  }

  proof last_line_joins(text, at, @line_end)
  if at < text.size { _ = @add_line(text[at..]) }
  @census.add_sections((take @recorder).finish())
  take @census
}

fn Counter.start_section(edit self) {
  @recorder.close_section()
  for at, pattern in @patterns.all {
    invariant @kinds.size == @patterns.all.size
    invariant every done in 0..at {
      @kinds[done].are_for(@patterns.all[done].twins, @recorder.open.kinds)
    }

    @kinds[at] = @recorder.numbers_of(pattern.twins)
  }
}

// Counts lines that fit a pattern, first steady ones and then any that flicker. Returns where they
// end.
inline fn Counter.follow(edit self, position: Int, text: [u8], start: Size) -> Size {
  proved require start <= text.size
  claim start <= result <= text.size and @has_added(old self, text[start..result])

  pattern = @patterns.all[position]
  kinds = @kinds[position]
  steady = pattern.read_steady(text, start)
  var at = steady.end, lines = (steady.end - start) / pattern.line_bytes
  var minus_lines = lines * Int(steady.has_minus), is_flickering = steady.then_flickers
  @recorder.add(kinds.of_steady(steady.has_minus, steady.is_zero), u16(lines))
  spec var signs = range_list(0, lines).map(_ => steady.has_minus)
  while is_flickering {
    invariant lines == signs.size and at == start + lines * pattern.line_bytes
    invariant minus_lines == signs.count_of(true) and has_lines(pattern, text, start, signs)
    invariant has_recorded(@recorder.states, old @recorder.states, pattern.twins, signs)

    (flicker, count) = pattern.read_flicker(text, at)
    @recorder.add_flicker(proof_only(pattern.twins), kinds, flicker, count)
    proof flicker_joins(pattern, text, start, signs, flicker, count)
    spec signs += flicker.signs(count)
    at += count * pattern.line_bytes
    lines += count
    minus_lines += flicker.minus.count_ones()
    is_flickering = count == flicker_lines and not flicker.is_steady(count)
  }

  proof lines_are_twins(pattern, @census, @line_end, text, start, signs)
  spec added = lines_of(text[start..at], @line_end)
  @census.add_twins(pattern.twins, lines, minus_lines, at - start, proof_only(added))
  proof twins_are_grouped(old self, @recorder.states, pattern.model, signs, added)
  @last = pattern.twins.state(steady.has_minus, steady.is_zero)
  at
}

// Returns the size of the text's first line, or none if that hasn't ended.
fn Counter.add_first_line(edit self, text: [u8]) -> Size? {
  claim (result else 0) <= text.size and @has_added(old self, text[..result else 0])
  claim if result is none { not text.has(@line_end) and @shape == shape_of(text) }

  lookups.first_shape(text, @line_end, edit @shape)
  line = text[..@shape.size]
  if line.last() != @line_end { return none }

  before = @last?.group
  state = @add_line(line)
  if line.size <= row_bytes <= text.size and @deserves_pattern(state.group, state.group == before) {
    @add_pattern(line, state, patterns.slot_of(lookups.row_at(text, 0), @line_end))
  }

  line.size
}

fn Counter.deserves_pattern(self, group: u32, has_repeated: Bool) -> Bool {
  lines = @census.groups.value_at(group).lines
  @patterns_made < free_patterns + @census.lines / lines_to_earn_pattern
    and lines % pattern_interval == 0
    and (has_repeated or lines >= @census.lines / pattern_share)
}

// Counts the line whose symbols are in `shape`.
fn Counter.add_line(edit self, line: [u8]) -> State {
  proved require @shape == shape_of(line)
  claim @census.counted == old @census.counted + [line]
  claim result.group < @census.groups.size and @census.groups.key_at(result.group) == shape_of(line)

  group = @census.add_line(line, @shape, guess: @last?.group)
  if group == @layouts.size { @layouts.push(@census.layout_of(group)) }

  found = @layouts[group]
  (number, unit) = (found?.number else no_columns, found?.unit else no_columns)
  is_zero = line[number.from..number.to].all(byte => byte is not '1'..='9')
  unit_id = @census.unit_id(line[unit.from..unit.to], guess: @last?.unit)
  state = State { group, unit: unit_id, is_zero }
  @recorder.add(@recorder.number_of(:steady(state)), 1)
  @last = state
  state
}

fn Counter.add_pattern(edit self, line: [u8], state: State, slot: Size) {
  proved require is_one_line(line, @line_end)
  proved require state.group < @census.groups.size
    and @census.groups.key_at(state.group) == shape_of(line)

  if @patterns.is_full() { (@patterns, @kinds) = (Patterns.new(), []) }

  found = @layouts[state.group]
  var model = Model {
    text: line,
    twins: Twins { plus: state.group, minus: state.group, unit: state.unit },
    number: found?.number else no_columns,
    unit: found?.unit else no_columns,
    sign: none,
  }

  proof plain_pass.shape_shows_ending(line, @line_end)
  for other in @patterns.groups_in(slot) {
    var twins = model.twins
    if found?.has_minus == true { twins.plus = other } else { twins.minus = other }
    if @sign_between(twins) is some(sign) {
      (model.twins, model.sign) = (twins, sign)
      break
    }
  }

  @patterns_made += 1
  @patterns.add(slot, Pattern.of(model))
  @kinds.push(@recorder.numbers_of(model.twins))
}

// Returns none unless the groups really are twins.
fn Counter.sign_between(self, twins: Twins) -> Sign? {
  claim if result is some(sign) {
    max(twins.plus, twins.minus) < @census.groups.size
      and differ_by(sign, @census.groups.key_at(twins.plus), @census.groups.key_at(twins.minus))
  }

  (plus, minus) = (@census.groups.key_at(twins.plus)[..], @census.groups.key_at(twins.minus)[..])
  found = try @layouts[twins.plus]
  column = plus.common_prefix(minus).size
  are_twins = not found.has_minus
    and @layouts[twins.minus] == Layout { ..found, has_minus: true }
    and column < found.number.from
    and plus[column] is '+' | '_'
    and minus[column] == '-'
    and plus[column + 1..] == minus[column + 1..]
  if are_twins { Sign { column, plus: plus[column] } } else { none }
}

spec fn differ_by(sign: Sign, plus: [u8], minus: [u8]) -> Bool {
  sign.column < plus.size
    and plus[sign.column] == sign.plus
    and minus == plus.with_item_at(sign.column, '-')
}
