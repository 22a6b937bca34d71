// Relates a rare shape to the usual one that it most likely slipped from.
import ./slips { Slip }

const ending = ascii_set("RN")

// What it costs to lose the end of a line, however much of it. That's the same as for one symbol.
const joining_cost = 2

// A shape that's common or approved, and that the capture has.
pub data Usual { group: Int, shape: List<u8>, lines: Int, tally: Tally }

pub fn Usual.new(group: Int, shape: [u8], lines: Int) -> Usual {
  Usual { group, shape, lines, tally: Tally.of(shape) }
}

// How often each symbol occurs in a shape. Some symbols share a count, and a count stops at 255,
// which can only make two shapes look more alike.
pub data Tally { counts: [u8; 64] }

fn Tally.of(shape: [u8]) -> Tally {
  var counts = [u8(0); 64]
  for symbol in shape { counts[symbol % 64] = counts[symbol % 64].saturating_add(1) }
  Tally { counts }
}

simd fn Tally.distance(self, other: Tally) -> Int {
  var total: u32 = 0
  for k in 0..64 { total += (i32(@counts[k]) - i32(other.counts[k])).abs() }
  total
}

pub data Explanation {
  usual: Usual,
  slips: List<Slip>,
  is_joined: Bool,  // the only slip is the start of another line, which never ended
}

// Takes the cheapest explanation. Ties go to a shape in `neighbors`, the groups of the lines around
// the rare one, and then to the shape with more lines.
pub fn nearest(rare: [u8], usuals: [Usual], neighbors: [Int]) -> Explanation? {
  claim if result is some(found) {
    usuals.has(found.usual) and slips.turn_into(found.slips, found.usual.shape, rare)
  }

  // A noisy capture has thousands of shapes, so try the likeliest first, and stop when none can
  // win.
  tally = Tally.of(rare)
  bounds = usuals.map(usual => least_cost(rare, tally, usual))
  var order = List.filled_by(usuals.size, at => at)
  order.sort_by_int(at => bounds[at])
  var best: Explanation? = none
  for at in order {
    if best is some(found) and found.cost() < bounds[at] { break }

    next = from_usual(rare, usuals[at], usuals) else continue
    if best is some(found) and found.rank(neighbors) < next.rank(neighbors) { continue }
    best = next
  }

  best
}

// No explanation from this usual shape costs less. Replacing a symbol changes two counts.
fn least_cost(rare: [u8], tally: Tally, usual: Usual) -> Int {
  by_slips = 1 + tally.distance(usual.tally).ceil_div(2)
  if rare.ends_with(usual.shape) { min(by_slips, joining_cost) } else { by_slips }
}

fn Explanation.rank(self, neighbors: [Int]) -> (Int, Bool, Int, Int) {
  (@cost(), not neighbors.has(@usual.group), -@usual.lines, @usual.group)
}

fn Explanation.cost(self) -> Int {
  if @is_joined { joining_cost } else { slips.cost(@slips) }
}

fn from_usual(rare: [u8], usual: Usual, usuals: [Usual]) -> Explanation? {
  claim if result is some(found) {
    found.usual == usual and slips.turn_into(found.slips, usual.shape, rare)
  }

  if body_size(rare) == 0 or body_size(usual.shape) == 0 { return none }
  if rare.strip_suffix(usual.shape) is some(front)
      and front.size > 1
      and usuals.any(other => other.shape.starts_with(front)) {
    return Explanation { usual, slips: [Slip { at: 0, change: :extra(front) }], is_joined: true }
  }

  // A capture often begins and ends in the middle of a line, and then any part of it will do.
  is_part = usual.shape.starts_with(rare) or usual.shape.ends_with(rare)
  longer = max(body_size(rare), body_size(usual.shape))
  if not is_part and 2 * min(body_size(rare), body_size(usual.shape)) <= longer { return none }

  // Any shape can be turned into any other, so most of the line has to be left as it was.
  found = slips.between(usual.shape, rare)
  kept = usual.shape.size - found.sum(slip => slip.change.symbols_lost())
  shared_ending = min(rare.size - body_size(rare), usual.shape.size - body_size(usual.shape))
  if not is_part and 2 * (kept - shared_ending) <= longer { return none }

  Explanation { usual, slips: found, is_joined: false }
}

fn body_size(shape: [u8]) -> Size { shape.trim_end_chars(ending).size }
