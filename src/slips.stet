// Describes how one shape differs from another, as one slip or two.
import ./quota { Quota }

// Two slips are told apart if one of them touches no more symbols than this.
const small_slip = 2

// So are any two that cost up to this, as long moves do. Finding those takes a try at every cut,
// which can be slow for a shape that's far longer than a balance's line.
const cheap_pair = 4
const longest_searched = 1000

// The symbols are borrowed from the two shapes.
pub type Change =
  | missing(symbols: [u8])
  | extra(symbols: [u8])
  | replaced(usual: [u8], rare: [u8])
  | moved_right(symbol: u8, passed: [u8])
  | moved_left(symbol: u8, passed: [u8])
  | swapped(left: u8, between: [u8], right: u8)

// The position is in the usual shape, and counts from 0.
pub data Slip { at: Size, change: Change }

spec fn Change.before(self) -> List<u8> {
  match self {
    :missing(symbols) => symbols
    :extra(_) => []
    :replaced(usual, _) => usual
    :moved_right(symbol, passed) => [symbol] + passed
    :moved_left(symbol, passed) => passed + [symbol]
    :swapped(left, between, right) => [left] + between + [right]
  }
}

spec fn Change.after(self) -> List<u8> {
  match self {
    :missing(_) => []
    :extra(symbols) => symbols
    :replaced(_, rare) => rare
    :moved_right(symbol, passed) => passed + [symbol]
    :moved_left(symbol, passed) => [symbol] + passed
    :swapped(left, between, right) => [right] + between + [left]
  }
}

// Says whether the slips, and nothing else, turn the usual shape into the rare one.
pub spec fn turn_into(slips: [Slip], usual: [u8], rare: [u8]) -> Bool {
  match slips {
    [] => usual == rare
    [only] => {
      end = only.at + only.change.before().size
      end <= usual.size
        and usual[only.at..end] == only.change.before()
        and rare == usual[..only.at] + only.change.after() + usual[end..]
    }
    [first, second] => {
      first_end = first.at + first.change.before().size
      second_end = second.at + second.change.before().size
      first_end <= second.at
        and second_end <= usual.size
        and usual[first.at..first_end] == first.change.before()
        and usual[second.at..second_end] == second.change.before()
        and rare
          == usual[..first.at]
            + first.change.after()
            + usual[first_end..second.at]
            + second.change.after()
            + usual[second_end..]
    }
    else => false
  }
}

// What a caller can say to shorten the search.
pub data Hints {
  changed: Size = 0,                // at least this many symbols were added, lost or replaced
  max_cost: Int = Int.max_value(),  // a dearer account is of no use
}

// Returns the cheapest account that it finds, of those that meet the quota. A tie goes to the first
// that's offered, so the order here and in each loop below settles what a finding says.
pub fn between(
  usual: [u8],
  rare: [u8],
  quota: Quota = :waived,
  hints: Hints = Hints {},
) -> List<Slip>? {
  claim if result is some(found) { turn_into(found, usual, rare) }

  shared = Shared { start: shared_start(usual, rare), end: shared_end(usual, rare) }
  only = one_slip(usual, rare, shared.without_overlap(usual, rare)) else return []
  var search = Search {
    usual,
    rare,
    shared,
    quota,
    least_pair_cost: 2 + hints.changed,
    max_cost: hints.max_cost,
  }

  // This only saves time, by passing over the pairs that the one slip will beat.
  if search.would_take([only]) { search.max_cost = only.change.cost() }

  search.offer_pairs_at_ends()
  search.offer([only])
  search.offer_pairs_anywhere()
  take search.best
}

type Search {
  usual: [u8],
  rare: [u8],
  shared: Shared,
  quota: Quota,
  least_pair_cost: Int,
  max_cost: Int,  // of the next account that it takes
  best: List<Slip>? = none,
}
  claim @shared.holds_for(@usual, @rare)
  claim if @best is some(found) { turn_into(found, @usual, @rare) }

inline fn Search.would_take(self, slips: [Slip]) -> Bool {
  cost(slips) <= @max_cost and @quota.is_met_by(slips)
}

inline fn Search.offer(edit self, slips: [Slip]) {
  from slips

  proved require turn_into(slips, @usual, @rare)

  if @would_take(slips) {
    @best = copy slips
    @max_cost = cost(slips) - 1
  }
}

// Offers the pairs in which a small slip lies at one end of where the shapes differ. A tie goes to
// the cut that gives that slip the most usual symbols, then the most rare ones, and then to the
// late end.
inline fn Search.offer_pairs_at_ends(edit self) {
  Shared { start, end } = @shared.without_overlap(@usual, @rare)
  for removed in reverse 0..small_slip + 1 {
    for added in reverse 0..small_slip + 1 {
      early = (start + removed, start + added)
      late = (@usual.size - end - removed, @rare.size - end - added)
      for (usual_cut, rare_cut) in [late, early] {
        if @max_cost < @least_pair_cost { return }
        if @max_cost < least_with_shift(@usual, @rare, rare_cut - usual_cut) { continue }

        if two_slips(@usual, @rare, @shared, usual_cut, rare_cut) is some(pair) { @offer(pair) }
      }
    }
  }
}

// Offers the cheap pairs on the two sides of any cut. A tie goes to the lowest shift from the usual
// shape's cut to the rare one's, and then to the earliest cut.
inline fn Search.offer_pairs_anywhere(edit self) {
  if min(@usual.size, @rare.size) > longest_searched { return }

  @max_cost = min(@max_cost, cheap_pair)
  for shift in 2 - cheap_pair..cheap_pair - 1 {
    for cut in max(-shift, 0)..min(@usual.size, @rare.size - shift) + 1 {
      if @max_cost < max(@least_pair_cost, least_with_shift(@usual, @rare, shift)) { break }

      // Cutting after a symbol that they share is no better than cutting before it.
      if @usual.get(cut - 1) is some(symbol) and @rare.get(cut + shift - 1) == symbol { continue }

      if two_slips(@usual, @rare, @shared, cut, cut + shift) is some(pair) { @offer(pair) }
    }
  }
}

// On each side of a cut, a difference in size takes symbols that were added or lost.
inline fn least_with_shift(usual: [u8], rare: [u8], shift: Int) -> Int {
  2 + shift.abs() + (rare.size - usual.size - shift).abs()
}

// How many symbols two shapes share at each end. Those may overlap.
data Shared { start: Size, end: Size }

spec fn Shared.holds_for(self, a: [u8], b: [u8]) -> Bool {
  max(@start, @end) <= min(a.size, b.size)
    and a[..@start] == b[..@start]
    and a[a.size - @end..] == b[b.size - @end..]
}

// The start keeps any symbols that both ends have.
inline fn Shared.without_overlap(self, a: [u8], b: [u8]) -> Shared {
  Shared { start: @start, end: min(@end, min(a.size, b.size) - @start) }
}

// Returns a slip from each side of a cut, if the shapes differ on both sides. On each side, it
// leaves out all that they share at the start, and then all that they share at the end.
inline fn two_slips(
  usual: [u8],
  rare: [u8],
  shared: Shared,
  usual_cut: Int,
  rare_cut: Int,
) -> [Slip; 2]? {
  proved require shared.holds_for(usual, rare)
  claim if result is some(pair) { turn_into(pair, usual, rare) }

  if not (0 <= usual_cut <= usual.size and 0 <= rare_cut <= rare.size) { return none }

  start = min(shared.start, min(usual_cut, rare_cut))
  before = shared_end(usual[start..usual_cut], rare[start..rare_cut])
  first = try one_slip(usual[..usual_cut], rare[..rare_cut], Shared { start, end: before })

  after = shared_start(usual[usual_cut..], rare[rare_cut..])
  end = min(shared.end, min(usual.size - usual_cut, rare.size - rare_cut) - after)
  second = try one_slip(usual[usual_cut..], rare[rare_cut..], Shared { start: after, end })
  [first, Slip { at: usual_cut + second.at, change: second.change }]
}

// Returns the slip between the shared ends, or none if there's nothing there.
inline fn one_slip(usual: [u8], rare: [u8], shared: Shared) -> Slip? {
  proved require shared.holds_for(usual, rare)
  proved require shared.start + shared.end <= min(usual.size, rare.size)
  claim if result is some(slip) { turn_into([slip], usual, rare) } else { usual == rare }

  Shared { start, end } = shared
  if start + end == max(usual.size, rare.size) { return none }

  Slip {
    at: start,
    change: change_of(usual[start..usual.size - end], rare[start..rare.size - end]),
  }
}

inline fn shared_start(a: [u8], b: [u8]) -> Size {
  claim result <= min(a.size, b.size) and a[..result] == b[..result]

  shorter = min(a.size, b.size)
  var size: Size = 0
  while size < shorter and a[size] == b[size] { size += 1 }
  size
}

inline fn shared_end(a: [u8], b: [u8]) -> Size {
  claim result <= min(a.size, b.size) and a[a.size - result..] == b[b.size - result..]

  shorter = min(a.size, b.size)
  var size: Size = 0
  while size < shorter and a[a.size - 1 - size] == b[b.size - 1 - size] { size += 1 }
  size
}

inline fn change_of(usual: [u8], rare: [u8]) -> Change {
  claim result.before() == usual and result.after() == rare

  if rare.is_empty() { return :missing(usual) }
  if usual.is_empty() { return :extra(rare) }
  if usual.size != rare.size or usual.size == 1 { return :replaced(usual, rare) }

  last = usual.size - 1
  moved_right = usual[0] == rare[last] and usual[1..] == rare[..last]
  moved_left = usual[last] == rare[0] and usual[..last] == rare[1..]
  if moved_left and (not moved_right or is_mover(usual[last], usual[0])) {
    :moved_left(usual[last], usual[..last])
  } else if moved_right {
    :moved_right(usual[0], usual[1..])
  } else if usual[0] == rare[last] and usual[last] == rare[0] and usual[1..last] == rare[1..last] {
    :swapped(usual[0], usual[1..last], usual[last])
  } else {
    :replaced(usual, rare)
  }
}

// If either of two neighbors could be the one that moved, it's the sign, or else the point.
table is_mover(symbol: u8, neighbor: u8) -> Bool {
  _                 | '+' or '-' => false
  '+' or '-' or '.' | _          => true
  _                 | '_' or '9' => true
  _                 | _          => false
}

// Each slip costs 1, and so does each symbol that it adds, loses or replaces.
inline fn Change.cost(self) -> Int {
  match self {
    :missing(symbols) | :extra(symbols) => 1 + symbols.size
    :replaced(usual, rare) => 1 + max(usual.size, rare.size)
    else => 1
  }
}

pub fn cost(slips: [Slip]) -> Int { slips.sum(slip => slip.change.cost()) }

pub fn Change.symbols_lost(self) -> Int {
  match self {
    :missing(symbols) | :replaced(symbols, _) => symbols.size
    else => 0
  }
}
