// Makes a census from text that comes a piece at a time. Most lines fit a pattern, and are counted
// many at once. The others are looked up one by one, and some of those become patterns.
import ./census { Census }
import ./history { KindNumbers, Recorder, State, Twins, flicker_lines }
import ./layout { Layout, Span }
import ./marks { row_bytes }
import ./patterns { Model, Pattern, Patterns, Sign }

// A pattern costs as much as several lookups, so a group is offered one only at this interval.
const pattern_interval = 8

// It then gets one if it has just repeated, or if it has at least one line in this many.
const pattern_share = 1000

// Hundreds of shapes or units that take turns would keep replacing each other's patterns. So after
// the first few, each new one has to be earned by this many lines.
const free_patterns = 200
const lines_to_earn_pattern = 200

const no_columns = Span { from: 0, to: 0 }

pub type Counter {
  line_end: u8,
  census: Census = Census.new(),
  layouts: List<Layout?> = [],  // for each group
  recorder: Recorder = Recorder.new(),
  patterns: Patterns = Patterns.new(),
  patterns_made: Int = 0,
  kinds: List<KindNumbers> = [],  // for each pattern, in the open section
  shape: List<u8> = [],           // of the last line that was looked up
  last: State? = none,            // a guess at the next line's group and unit
}

pub fn Counter.new(line_end: u8) -> Counter { Counter { line_end } }

// Counts lines from the start of `text`, and returns the bytes that they took. It leaves a line
// that hasn't ended, and may leave any that begin less than a row from the end.
pub simd fn Counter.add(edit self, text: [u8]) -> Size {
  var at: Size = 0
  while at + row_bytes <= text.size {
    if @recorder.is_section_full() { @start_section() }
    if @patterns.find(marks.row_at(text, at), @line_end) is some(pattern) {
      at = @follow(pattern, text, at)
    } else {
      at += @add_first_line(text[at..]) else break
    }
  }

  at
}

// Counts the rest of the text. If bytes follow its last line end, they're a line too.
pub fn Counter.finish(take self, text: [u8]) -> Census {
  var at = @add(text)
  while @add_first_line(text[at..]) is some(size) { at += size }
  if at < text.size { _ = @add_line(text[at..]) }
  @census.add_sections((take @recorder).finish())
  take @census
}

fn Counter.start_section(edit self) {
  @recorder.close_section()
  for at, pattern in @patterns.all { @kinds[at] = @recorder.numbers_of(pattern.twins) }
}

// Counts lines that fit a pattern, first steady ones and then any that flicker. Returns where they
// end.
inline fn Counter.follow(edit self, position: Int, text: [u8], start: Size) -> Size {
  pattern = @patterns.all[position]
  kinds = @kinds[position]
  steady = pattern.read_steady(text, start)
  var at = steady.end, lines = (steady.end - start) / pattern.line_bytes
  var minus_lines = lines * Int(steady.has_minus), is_flickering = steady.then_flickers
  @recorder.add(kinds.of_steady(steady.has_minus, steady.is_zero), u16(lines))
  while is_flickering {
    (flicker, count) = pattern.read_flicker(text, at)
    @recorder.add_flicker(kinds, flicker, count)
    at += count * pattern.line_bytes
    lines += count
    minus_lines += flicker.minus.count_ones()
    is_flickering = count == flicker_lines and not flicker.is_steady(count)
  }

  @census.count(pattern.twins.plus, lines - minus_lines, pattern.line_bytes)
  @census.count(pattern.twins.minus, minus_lines, pattern.line_bytes)
  @last = pattern.twins.state(steady.has_minus, steady.is_zero)
  at
}

// Returns the size of the text's first line, or none if that hasn't ended.
fn Counter.add_first_line(edit self, text: [u8]) -> Size? {
  marks.first_shape(text, @line_end, edit @shape)
  line = text[..@shape.size]
  if line.last() != @line_end { return none }

  before = @last?.group
  state = @add_line(line)
  if line.size <= row_bytes <= text.size and @deserves_pattern(state.group, state.group == before) {
    @add_pattern(line, state, patterns.slot_of(marks.row_at(text, 0), @line_end))
  }

  line.size
}

fn Counter.deserves_pattern(self, group: u32, has_repeated: Bool) -> Bool {
  lines = @census.groups.value_at(group).lines
  @patterns_made < free_patterns + @census.lines / lines_to_earn_pattern
    and lines % pattern_interval == 0
    and (has_repeated or lines >= @census.lines / pattern_share)
}

// Counts the line whose symbols are in `shape`.
fn Counter.add_line(edit self, line: [u8]) -> State {
  group = @census.group_of(line, @shape, guess: @last?.group)
  if group == @layouts.size { @layouts.push(layout.find(@shape)) }

  found = @layouts[group]
  (number, unit) = (found?.number else no_columns, found?.unit else no_columns)

  // Both kinds of decimal point come before '0' in ASCII.
  is_zero = line[number.from..number.to].all(byte => byte <= '0')
  unit_id = @census.unit_id(line[unit.from..unit.to], guess: @last?.unit)
  state = State { group, unit: unit_id, is_zero }
  @recorder.add(@recorder.number_of(:steady(state)), 1)
  @census.count(group, 1, line.size)
  @last = state
  state
}

fn Counter.add_pattern(edit self, line: [u8], state: State, slot: Size) {
  if @patterns.is_full() { (@patterns, @kinds) = (Patterns.new(), []) }

  found = @layouts[state.group]
  var model = Model {
    text: line,
    twins: Twins { plus: state.group, minus: state.group, unit: state.unit },
    number: found?.number else no_columns,
    unit: found?.unit else no_columns,
    sign: none,
  }

  for other in @patterns.groups_in(slot) {
    var twins = model.twins
    if found?.has_minus == true { twins.plus = other } else { twins.minus = other }
    if @sign_between(twins) is some(sign) {
      (model.twins, model.sign) = (twins, sign)
      break
    }
  }

  @patterns_made += 1
  @patterns.add(slot, Pattern.of(model))
  @kinds.push(@recorder.numbers_of(model.twins))
}

// Returns none unless the groups really are twins.
fn Counter.sign_between(self, twins: Twins) -> Sign? {
  (plus, minus) = (@census.groups.key_at(twins.plus)[..], @census.groups.key_at(twins.minus)[..])
  found = try @layouts[twins.plus]
  column = plus.common_prefix(minus).size
  are_twins = not found.has_minus
    and @layouts[twins.minus] == Layout { ..found, has_minus: true }
    and plus[column] is '+' | '_'
    and minus[column] == '-'
    and plus[column + 1..] == minus[column + 1..]
  if are_twins { Sign { column, plus: plus[column] } } else { none }
}
