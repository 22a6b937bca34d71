// Relates a rare shape to the usual one that it most likely slipped from.
import ./slips { Slip }

const ending = ascii_set("RN")

// What it costs to lose the end of a line, however much of it. That's the same as for one symbol.
const joining_cost = 2

// A shape that's common or approved, and that the capture has.
pub data Usual { group: Int, shape: List<u8>, lines: Int }

pub data Explanation {
  usual: Usual,
  slips: List<Slip>,
  is_joined: Bool,  // the only slip is the start of another line, which never ended
}

// Takes the cheapest explanation. Ties go to a shape in `neighbors`, the groups of the lines around
// the rare one, and then to the shape with more lines.
pub fn nearest(rare: [u8], usuals: [Usual], neighbors: [Int]) -> Explanation? {
  claim if result is some(found) {
    usuals.has(found.usual) and slips.turn_into(found.slips, found.usual.shape, rare)
  }

  candidates = usuals.filter_map(usual => from_usual(rare, usual, usuals))
  candidates.min_by(
    found => (found.cost(), not neighbors.has(found.usual.group), -found.usual.lines)
  )
}

fn Explanation.cost(self) -> Int {
  if @is_joined { joining_cost } else { slips.cost(@slips) }
}

fn from_usual(rare: [u8], usual: Usual, usuals: [Usual]) -> Explanation? {
  claim if result is some(found) {
    found.usual == usual and slips.turn_into(found.slips, usual.shape, rare)
  }

  if body_size(rare) == 0 or body_size(usual.shape) == 0 { return none }
  if rare.strip_suffix(usual.shape) is some(front)
      and front.size > 1
      and usuals.any(other => other.shape.starts_with(front)) {
    return Explanation { usual, slips: [Slip { at: 0, change: :extra(front) }], is_joined: true }
  }

  // A capture often begins and ends in the middle of a line, and then any part of it will do.
  is_part = usual.shape.starts_with(rare) or usual.shape.ends_with(rare)
  longer = max(body_size(rare), body_size(usual.shape))
  if not is_part and 2 * min(body_size(rare), body_size(usual.shape)) <= longer { return none }

  // Any shape can be turned into any other, so most of the line has to be left as it was.
  found = slips.between(usual.shape, rare)
  kept = usual.shape.size - found.sum(slip => slip.change.symbols_lost())
  shared_ending = min(rare.size - body_size(rare), usual.shape.size - body_size(usual.shape))
  if not is_part and 2 * (kept - shared_ending) <= longer { return none }

  Explanation { usual, slips: found, is_joined: false }
}

fn body_size(shape: [u8]) -> Size { shape.trim_end_chars(ending).size }
