// Relates a rare shape to the usual one that it most likely slipped from.
import ./classes { body_size }
import ./quota { Quota }
import ./slips { Hints, Slip }

const padding_symbol = ascii_set("_T")

// A line that lost only its ending costs the same as one symbol. A shorter start costs what any
// extra symbols do, up to a limit.
const lost_ending_cost = 2
const max_cut_off_cost = 5

// A shape that's common or approved, and that the capture has.
pub data Usual { group: Int, shape: List<u8>, lines: Int, tally: Tally }

pub fn Usual.new(group: Int, shape: [u8], lines: Int) -> Usual {
  Usual { group, shape, lines, tally: Tally.of(shape) }
}

// How often each symbol occurs in a shape. Some symbols share a count, and a count stops at 255,
// which can only make two shapes look more alike.
pub data Tally { counts: [u8; 64] }

fn Tally.of(shape: [u8]) -> Tally {
  var counts = [u8(0); 64]
  for symbol in shape { counts[symbol % 64] = counts[symbol % 64].saturating_add(1) }
  Tally { counts }
}

// At least this many symbols were added, lost or replaced. Replacing one changes two counts.
inline fn Tally.symbols_changed(self, other: Tally) -> Size {
  var total: u32 = 0
  for k in 0..64 { total += (i32(@counts[k]) - i32(other.counts[k])).abs() }
  total.ceil_div(2)
}

pub data Explanation { usual: read Usual, cause: Cause, cost: Int }

// The usual line either has slips, or is whole and follows the start of another that never ended.
pub type Cause = slipped(List<Slip>) | never_ended(front: [u8])

// Says whether the cause, and nothing else, turns the usual shape into the rare one.
pub spec fn Explanation.accounts_for(self, rare: [u8]) -> Bool {
  match @cause {
    :slipped(found) => slips.turn_into(found, @usual.shape, rare)
    :never_ended(front) => rare == front + @usual.shape
  }
}

// Takes the cheapest explanation. Ties go to a shape in `neighbors`, the groups of the lines around
// the rare one, and then to the shape with more lines.
pub simd fn nearest(rare: [u8], usuals: [Usual], neighbors: [Int]) -> Explanation? {
  from rare, usuals
  claim if result is some(found) { usuals.has(found.usual) and found.accounts_for(rare) }

  // A noisy capture has thousands of shapes, so try the likeliest first, and then only those that
  // could still win.
  tally = Tally.of(rare)
  changed = usuals.map(usual => tally.symbols_changed(usual.tally))
  fewest = try changed.min()
  var likeliest = 0, likeliest_rank = no_rank
  for at, usual in usuals {
    if changed[at] == fewest and usual.rank(0, neighbors) < likeliest_rank {
      (likeliest, likeliest_rank) = (at, usual.rank(0, neighbors))
    }
  }

  var best = from_usual(rare, usuals[likeliest], usuals, Hints { changed: fewest })
  var best_rank = best?.rank(neighbors) else no_rank
  for at, usual in usuals {
    least = least_cost(rare, usual, changed[at])
    if at == likeliest or least > best_rank.cost { continue }

    loses_ties = usual.rank(best_rank.cost, neighbors) > best_rank
    hints = Hints { changed: changed[at], max_cost: best_rank.cost - Int(loses_ties) }
    if least > hints.max_cost { continue }

    next = from_usual(rare, usual, usuals, hints) else continue
    rank = next.rank(neighbors)
    if rank < best_rank { (best, best_rank) = (next, rank) }
  }

  best
}

// No explanation from this usual shape costs less.
inline fn least_cost(rare: [u8], usual: Usual, changed: Size) -> Int {
  may_be_joined = rare.size > usual.shape.size and rare.ends_with(usual.shape)
  if may_be_joined { min(1 + changed, lost_ending_cost) } else { 1 + changed }
}

// The lowest rank wins. The fields are compared in order.
data Rank {
  cost: Int,
  is_distant: Bool,    // the usual shape isn't that of a line around the rare one
  negated_lines: Int,  // so that the more common shape is lower
  group: Int,
}

Rank is Ordered

const no_rank = Rank { cost: Int.max_value(), is_distant: true, negated_lines: 0, group: 0 }

fn Usual.rank(self, cost: Int, neighbors: [Int]) -> Rank {
  Rank { cost, is_distant: not neighbors.has(@group), negated_lines: -@lines, group: @group }
}

fn Explanation.rank(self, neighbors: [Int]) -> Rank { @usual.rank(@cost, neighbors) }

// Returns none if the symbols can't be a line that never ended.
fn joining_cost(front: [u8], usuals: [Usual]) -> Int? {
  if front.size <= 1 or front.all(symbol => padding_symbol.has(symbol)) { return none }

  var cost: Int? = none
  for usual in usuals {
    if not usual.shape.starts_with(front) { continue }
    if front.size >= body_size(usual.shape) { return lost_ending_cost }
    cost = min(1 + front.size, max_cut_off_cost)
  }

  cost
}

fn from_usual(rare: [u8], usual: Usual, usuals: [Usual], hints: Hints) -> Explanation? {
  claim if result is some(found) { found.usual == usual and found.accounts_for(rare) }

  if body_size(rare) == 0 or body_size(usual.shape) == 0 { return none }

  // No slips from the same shape can add that many symbols for less.
  if rare.strip_suffix(usual.shape) is some(front) and joining_cost(front, usuals) is some(cost) {
    return Explanation { usual, cause: :never_ended(front), cost }
  }

  quota = try Quota.of(usual.shape, rare)
  found = try slips.between(usual.shape, rare, quota, hints)
  Explanation { usual, cost: slips.cost(found), cause: :slipped(found) }
}
