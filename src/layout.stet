// Finds where the reading stands in a line. That depends only on the line's shape.

const digit = ascii_set("9")
const blank = ascii_set("_")
const before_unit = ascii_set("_,")
const before_unit_field = ascii_set("_,;T")
const unit_symbol = ascii_set("Aa%X")
const date_separator = ascii_set(":/-.")

pub data Span { from: Size, to: Size } where from <= to

pub const whole_line = Span { from: 0, to: Size.largest() }

fn Span.moved_by(self, bytes: Size) -> Span { Span { from: @from + bytes, to: @to + bytes } }

pub data Layout {
  number: Span,  // as it's printed, without its sign
  places: Int,   // digits after the decimal point, including a marked one
  has_minus: Bool,
  unit: Span,  // empty if the line shows no unit, as some don't until the reading is stable
}

// Looks in just these columns, as if they were the whole line. The result's spans are still counted
// from the line's start.
pub fn find_in(shape: [u8], columns: Span) -> Layout? {
  claim if result is some(Layout { number, unit, .. }) {
    columns.from <= number.from
      and number.to <= unit.from
      and unit.to <= min(columns.to, shape.size)
  }

  claim never panics
  claim terminates

  from = min(columns.from, shape.size)
  found = try find(shape[from..min(columns.to, shape.size)])
  Layout { ..found, number: found.number.moved_by(from), unit: found.unit.moved_by(from) }
}

// The reading is the last number that has a decimal point or a unit, and isn't part of a date or a
// time. That passes over what a logger puts before it, and over the codes in error messages.
pub fn find(shape: [u8]) -> Layout? {
  var found: Layout? = none, at = 0
  while shape[at..].find('9') is some(gap) {
    from = at + gap
    start = bare_point_before(shape, from) else from
    whole_end = shape.skip(start, digit)
    has_point = is_decimal_point(shape, whole_end)
    at = if has_point { places_end(shape, whole_end) } else { whole_end }

    // A whole number in a field of its own is likelier to be the logger's count.
    unit = unit_after(shape, at, if has_point { before_unit_field } else { before_unit })
    if (has_point or unit.from < unit.to) and not is_in_date(shape, from, at) {
      found = Layout {
        number: Span { from: start, to: at },
        places: shape[whole_end..at].count(symbol => symbol == '9'),
        has_minus: shape[..start].trim_end_chars(blank).ends_with("-"),
        unit,
      }
    }
  }

  found
}

// Finds the point if this digit is the first place of a number such as -.05 or .[5], and not as in
// No.5 or ...12.5.
fn bare_point_before(shape: [u8], from: Size) -> Size? {
  point = try Size.of(if shape.get(from - 1) is some('[' | '/') { from - 2 } else { from - 1 })
  is_bare = shape[point] == '.' and shape.get(point - 1) is not some('9' | 'A' | 'a' | '.')
  if is_bare and has_own_places(shape, point) { point } else { none }
}

// A comma is a decimal point between digits, unless it separates fields, as in 17,12.5.
fn is_decimal_point(shape: [u8], at: Size) -> Bool {
  shape.get(at) == '.' or (shape.get(at) == ',' and has_own_places(shape, at))
}

// Says whether places follow the point, and no other point follows those.
fn has_own_places(shape: [u8], point: Size) -> Bool {
  end = places_end(shape, point)
  end > point + 1 and shape.get(end) != '.'
}

// A balance for use in trade marks its last place, as in 1.23[4] or 1.23/4.
fn places_end(shape: [u8], point: Size) -> Size {
  end = shape.skip(point + 1, digit)
  match shape[end..] {
    ['[', '9', ']', ..] => end + 3
    ['/', '9', ..] if shape.get(end + 2) != '9' => end + 2
    else => end
  }
}

fn unit_after(shape: [u8], number_end: Size, gap: AsciiSet) -> Span {
  from = shape.skip(number_end, gap)
  to = shape.skip(from, unit_symbol)

  // In the overload code 9999999E+19, the E isn't a unit.
  if shape[number_end..].starts_with("A+9") { return Span { from, to: from } }
  Span { from, to }
}

fn is_in_date(shape: [u8], from: Size, to: Size) -> Bool {
  joins_digits(shape, from - 1) or joins_digits(shape, to)
}

fn joins_digits(shape: [u8], at: Int) -> Bool {
  shape.get(at - 1) == '9' and shape.get(at + 1) == '9' and date_separator.has(shape[at])
}
