// The rows that most reports share. A test gives only those that it's about.

// How many times an event happened, and the share of lines near it.
type EventRow = (Int, Str)

pub fn event_table(
  zero: EventRow = (0, "0%"),
  range: EventRow = (0, "0%"),
  unit: EventRow = (0, "0%"),
) -> Text {
  """
    event            times  lines near
    crossing zero    {zero.0.with_commas().pad_start(5)}  {zero.1.pad_start(10)}
    changing range   {range.0.with_commas().pad_start(5)}  {range.1.pad_start(10)}
    switching units  {unit.0.with_commas().pad_start(5)}  {unit.1.pad_start(10)}
    """
}

// A finding's or a fault's rows for the events. The caller indents the first.
pub fn verdicts(zero: Str = "no", range: Str = "no", unit: Str = "no") -> Text {
  "crossing zero    {zero}\n  changing range   {range}\n  switching units  {unit}"
}
