// Finds where the reading stands in a line. That depends only on the line's shape.

const digit = ascii_set("9")
const blank = ascii_set("_")
const before_unit = ascii_set("_,")
const before_unit_field = ascii_set("_,;T")
const unit_symbol = ascii_set("Aa%X")
const date_separator = ascii_set(":/-.")

pub data Span { from: Size, to: Size } where from <= to

pub const whole_line = Span { from: 0, to: Size.largest() }

fn Span.moved_by(self, bytes: Size) -> Span { Span { from: @from + bytes, to: @to + bytes } }

pub data Layout {
  number: Span,  // as it's printed, without its sign
  places: Int,   // digits after the decimal point
  has_minus: Bool,
  unit: Span,  // empty if the line shows no unit, as some don't until the reading is stable
}

// Looks in just these columns, as if they were the whole line. The result's spans are still counted
// from the line's start.
pub fn find_in(shape: [u8], columns: Span) -> Layout? {
  from = min(columns.from, shape.size)
  found = try find(shape[from..min(columns.to, shape.size)])
  Layout { ..found, number: found.number.moved_by(from), unit: found.unit.moved_by(from) }
}

// The reading is the last number that has a decimal point or a unit, and isn't part of a date or a
// time. That passes over what a logger puts before it, and over the codes in error messages.
pub fn find(shape: [u8]) -> Layout? {
  var found: Layout? = none, at = 0
  while shape[at..].find('9') is some(gap) {
    from = at + gap
    start = if follows_bare_point(shape, from) { from - 1 } else { from }
    whole_end = shape.skip(start, digit)
    has_point = is_decimal_point(shape, whole_end)
    at = if has_point { shape.skip(whole_end + 1, digit) } else { whole_end }

    // A whole number in a field of its own is likelier to be the logger's count.
    unit = unit_after(shape, at, if has_point { before_unit_field } else { before_unit })
    if (has_point or unit.from < unit.to) and not is_in_date(shape, from, at) {
      found = Layout {
        number: Span { from: start, to: at },
        places: if has_point { at - whole_end - 1 } else { 0 },
        has_minus: shape[..start].trim_end_chars(blank).ends_with("-"),
        unit,
      }
    }
  }

  found
}

// Says whether these digits are the places of a number such as -.05, and not as in No.5 or ...12.5.
fn follows_bare_point(shape: [u8], from: Size) -> Bool {
  shape.get(from - 1) == '.'
    and shape.get(from - 2) is not some('9' | 'A' | 'a' | '.')
    and shape.get(shape.skip(from, digit)) != '.'
}

// A comma is a decimal point between digits, unless it separates fields, as in 17,12.5.
fn is_decimal_point(shape: [u8], at: Size) -> Bool {
  if shape.get(at) == '.' { return true }
  shape[at..].starts_with(",9") and shape.get(shape.skip(at + 1, digit)) != '.'
}

fn unit_after(shape: [u8], number_end: Size, gap: AsciiSet) -> Span {
  from = shape.skip(number_end, gap)
  to = shape.skip(from, unit_symbol)

  // In the overload code 9999999E+19, the E isn't a unit.
  if shape[number_end..].starts_with("A+9") { return Span { from, to: from } }
  Span { from, to }
}

fn is_in_date(shape: [u8], from: Size, to: Size) -> Bool {
  joins_digits(shape, from - 1) or joins_digits(shape, to)
}

fn joins_digits(shape: [u8], at: Int) -> Bool {
  shape.get(at - 1) == '9' and shape.get(at + 1) == '9' and date_separator.has(shape[at])
}
