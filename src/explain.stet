// Relates a rare shape to the usual one that it most likely slipped from.
import ./slips { Slip }

const ending = ascii_set("RN")

// What it costs to lose the end of a line, however much of it. That's the same as for one symbol.
const joining_cost = 2

// A shape that's common or approved, and that the capture has.
pub data Usual { group: Int, shape: List<u8>, lines: Int, tally: Tally }

pub fn Usual.new(group: Int, shape: [u8], lines: Int) -> Usual {
  Usual { group, shape, lines, tally: Tally.of(shape) }
}

// How often each symbol occurs in a shape. Some symbols share a count, and a count stops at 255,
// which can only make two shapes look more alike.
pub data Tally { counts: [u8; 64] }

fn Tally.of(shape: [u8]) -> Tally {
  var counts = [u8(0); 64]
  for symbol in shape { counts[symbol % 64] = counts[symbol % 64].saturating_add(1) }
  Tally { counts }
}

simd fn Tally.distance(self, other: Tally) -> Int {
  var total: u32 = 0
  for k in 0..64 { total += (i32(@counts[k]) - i32(other.counts[k])).abs() }
  total
}

pub data Explanation {
  usual: read Usual,
  slips: List<Slip>,
  is_joined: Bool,  // the only slip is the start of another line, which never ended
}

// Takes the cheapest explanation. Ties go to a shape in `neighbors`, the groups of the lines around
// the rare one, and then to the shape with more lines.
pub fn nearest(rare: [u8], usuals: [Usual], neighbors: [Int]) -> Explanation? {
  from rare, usuals
  tested claim if result is some(found) {
    usuals.has(found.usual) and slips.turn_into(found.slips, found.usual.shape, rare)
  }

  // A noisy capture has thousands of shapes, so try the likeliest first, and then only those that
  // could still win.
  tally = Tally.of(rare)
  bounds = usuals.map(usual => usual.rank(least_cost(rare, tally, usual), neighbors))
  likeliest = try bounds.find_min_by(bound => bound)
  var best = from_usual(rare, usuals[likeliest], usuals)
  var best_rank = best.map(found => found.rank(neighbors))
  for at, bound in bounds {
    if at == likeliest or (best_rank is some(rank) and rank < bound) { continue }

    next = from_usual(rare, usuals[at], usuals) else continue
    if best_rank is some(rank) and rank < next.rank(neighbors) { continue }
    best_rank = next.rank(neighbors)
    best = next
  }

  best
}

// No explanation from this usual shape costs less. Replacing a symbol changes two counts.
fn least_cost(rare: [u8], tally: Tally, usual: Usual) -> Int {
  by_slips = 1 + tally.distance(usual.tally).ceil_div(2)
  if rare.ends_with(usual.shape) { min(by_slips, joining_cost) } else { by_slips }
}

// The lowest rank wins.
type Rank = (Int, Bool, Int, Int)

fn Usual.rank(self, cost: Int, neighbors: [Int]) -> Rank {
  (cost, not neighbors.has(@group), -@lines, @group)
}

fn Explanation.rank(self, neighbors: [Int]) -> Rank { @usual.rank(@cost(), neighbors) }

fn Explanation.cost(self) -> Int {
  if @is_joined { joining_cost } else { slips.cost(@slips) }
}

fn from_usual(rare: [u8], usual: Usual, usuals: [Usual]) -> Explanation? {
  tested claim if result is some(found) {
    found.usual == usual and slips.turn_into(found.slips, usual.shape, rare)
  }

  if body_size(rare) == 0 or body_size(usual.shape) == 0 { return none }
  if rare.strip_suffix(usual.shape) is some(front)
      and front.size > 1
      and usuals.any(other => other.shape.starts_with(front)) {
    return Explanation { usual, slips: [Slip { at: 0, change: :extra(front) }], is_joined: true }
  }

  // A capture often begins and ends in the middle of a line, and then any part of it will do.
  is_part = usual.shape.starts_with(rare) or usual.shape.ends_with(rare)
  longer = max(body_size(rare), body_size(usual.shape))
  if not is_part and 2 * min(body_size(rare), body_size(usual.shape)) <= longer { return none }

  // Any shape can be turned into any other, so most of the line has to be left as it was.
  found = slips.between(usual.shape, rare)
  kept = usual.shape.size - found.sum(slip => slip.change.symbols_lost())
  shared_ending = min(rare.size - body_size(rare), usual.shape.size - body_size(usual.shape))
  if not is_part and 2 * (kept - shared_ending) <= longer { return none }

  Explanation { usual, slips: found, is_joined: false }
}

fn body_size(shape: [u8]) -> Size { shape.trim_end_chars(ending).size }
