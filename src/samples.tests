// Makes up small soak tests in many formats, and takes censuses apart, for the other tests.
import random { Rng }
import ./census { Census }
import ./layout { Span }
import ./plain { LineState }

const date = "2027-01-07 12:00:00.125 "

fn pick(edit rng: Rng, choices: [Str]) -> Text { choices[rng.below(choices.size)] }

// Stretches of lines whose sign and last digit may flicker, with a few garbled bytes.
pub fn soak(seed: u64) -> List<u8> {
  var rng = random.new(seed), capture = List<u8>()
  prefix = pick(edit rng, ["", "ST,", "S S    ", date, date + date, date + date + "bench 4"])
  plus = pick(edit rng, ["+", "+", " ", ""])
  ending = pick(edit rng, ["\r\n", "\n"])
  for _ in 0..1 + rng.below(6) {
    digits = pick(edit rng, ["0.0", "0.0", "  0,", "00.", "", "10."])
    unit = pick(edit rng, [" g", " g", " t", "kg", "  ", "µg"])
    (minus_odds, digit_odds) = (rng.below(5), rng.below(5))
    for _ in 0..1 + rng.below([4, 70, 150][rng.below(3)]) {
      sign: Str = if rng.below(4) < minus_odds { "-" } else { plus }
      last_digit = if rng.below(4) < digit_odds { 1 + rng.below(9) } else { 0 }
      capture.extend("{prefix}{sign}{digits}{last_digit}{unit}{ending}")
    }
  }

  noise = "+- ,.09:Ag\r\n\tµ".bytes
  for _ in 0..rng.below(5) {
    capture[rng.below(capture.size)] = noise[rng.below(noise.size)]
  }

  capture
}

// A soak test with a temperature after each weight, and columns that may cut through either.
pub fn soak_and_columns(seed: u64) -> (List<u8>, Span) {
  var rng = random.new(~seed)
  weights = soak(seed)
  to = max(weights.find_or_end('\n') - 3, 1) + rng.below(14)
  (weights.replace("\n", "  21.5 C\n"), Span { from: max(to - 1 - rng.below(16), 0), to })
}

// Some of the capture's shapes. Each bit picks every eighth of them.
pub fn picked_shapes(capture: [u8], picks: u8) -> Set<List<u8>> {
  var shapes = Set<List<u8>>()
  for at, group in plain.groups_of(capture, '\n') {
    if ((picks >> (at % 8)) & 1) == 1 { shapes.add(group.shape) }
  }

  shapes
}

// Counts a capture in parts of a few lines or many, so that it has several sections.
pub fn census_in_parts(capture: [u8], seed: u64, columns: Span = layout.whole_line) -> Census {
  var rng = random.new(seed), census = Census.new(columns)
  lines = plain.lines_of(capture, '\n')
  for part in lines.chunks(1 + rng.below([3, 200, 1000][rng.below(3)])) {
    census.append(Census.of(part.flat_map(line => line), '\n', columns))
  }

  census
}

pub fn line_states(census: Census) -> List<LineState> {
  var states = List<LineState>()
  for section in census.sections {
    section.each_stretch(List.filled(census.groups.size, true), (state, start, end) => {
      expect start == states.size and start < end
      shape = census.groups.key_at(state.group)
      unit = census.units.key_at(state.unit)
      states.grow_to(end, LineState { shape, unit, is_zero: state.is_zero })
    })
  }

  states
}
