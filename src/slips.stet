// Describes how one shape differs from another, as one slip or two.

// Two slips are told apart if one of them touches no more symbols than this.
const small_slip = 2

// The symbols are borrowed from the two shapes.
pub type Change =
  | missing(symbols: [u8])
  | extra(symbols: [u8])
  | replaced(usual: [u8], rare: [u8])
  | moved_right(symbol: u8, passed: [u8])
  | moved_left(symbol: u8, passed: [u8])
  | swapped(left: u8, between: [u8], right: u8)

// The position is in the usual shape, and counts from 0.
pub data Slip { at: Size, change: Change }

spec fn Change.before(self) -> List<u8> {
  match self {
    :missing(symbols) => symbols
    :extra(_) => []
    :replaced(usual, _) => usual
    :moved_right(symbol, passed) => [symbol] + passed
    :moved_left(symbol, passed) => passed + [symbol]
    :swapped(left, between, right) => [left] + between + [right]
  }
}

spec fn Change.after(self) -> List<u8> {
  match self {
    :missing(_) => []
    :extra(symbols) => symbols
    :replaced(_, rare) => rare
    :moved_right(symbol, passed) => passed + [symbol]
    :moved_left(symbol, passed) => [symbol] + passed
    :swapped(left, between, right) => [right] + between + [left]
  }
}

// Says whether the slips, and nothing else, turn the usual shape into the rare one.
pub spec fn turn_into(slips: [Slip], usual: [u8], rare: [u8]) -> Bool {
  match slips {
    [] => usual == rare
    [only] => {
      end = only.at + only.change.before().size
      end <= usual.size
        and usual[only.at..end] == only.change.before()
        and rare == usual[..only.at] + only.change.after() + usual[end..]
    }
    [first, second] => {
      first_end = first.at + first.change.before().size
      second_end = second.at + second.change.before().size
      first_end <= second.at
        and second_end <= usual.size
        and usual[first.at..first_end] == first.change.before()
        and usual[second.at..second_end] == second.change.before()
        and rare
          == usual[..first.at]
            + first.change.after()
            + usual[first_end..second.at]
            + second.change.after()
            + usual[second_end..]
    }
    else => false
  }
}

// Returns the cheapest account that it finds. A tie goes to two slips, which leave more unchanged.
pub fn between(usual: [u8], rare: [u8]) -> List<Slip> {
  tested claim turn_into(result, usual, rare)

  var best = List<Slip>()
  best.push(one_slip(usual, rare) else return [])
  (start, end) = shared_ends(usual, rare)
  for removed in 0..small_slip + 1 {
    for added in 0..small_slip + 1 {
      early = two_slips(usual, rare, start + removed, start + added)
      if early is some(pair) and cost(pair) <= cost(best) { best = pair }

      late = two_slips(usual, rare, usual.size - end - removed, rare.size - end - added)
      if late is some(pair) and cost(pair) <= cost(best) { best = pair }
    }
  }

  best
}

// Returns a slip from each side of a cut, if the shapes differ on both sides.
fn two_slips(usual: [u8], rare: [u8], usual_cut: Int, rare_cut: Int) -> [Slip; 2]? {
  tested claim if result is some(pair) { turn_into(pair, usual, rare) }

  if not (0 <= usual_cut <= usual.size and 0 <= rare_cut <= rare.size) { return none }

  first = try one_slip(usual[..usual_cut], rare[..rare_cut])
  second = try one_slip(usual[usual_cut..], rare[rare_cut..])
  [first, Slip { at: usual_cut + second.at, change: second.change }]
}

fn one_slip(usual: [u8], rare: [u8]) -> Slip? {
  tested claim if result is some(slip) { turn_into([slip], usual, rare) } else { usual == rare }

  if usual == rare { return none }

  (start, end) = shared_ends(usual, rare)
  Slip {
    at: start,
    change: change_of(usual[start..usual.size - end], rare[start..rare.size - end]),
  }
}

// Returns how many symbols the shapes share at the start, and how many more at the end.
fn shared_ends(a: [u8], b: [u8]) -> (Size, Size) {
  tested claim result.0 + result.1 <= min(a.size, b.size)
  tested claim a[..result.0] == b[..result.0] and a[a.size - result.1..] == b[b.size - result.1..]

  shorter = min(a.size, b.size)
  start = shared_start(a[..shorter], b[..shorter])
  left = shorter - start
  (start, shared_end(a[a.size - left..], b[b.size - left..]))
}

// Compares eight symbols at a time.
inline fn shared_start(a: [u8], b: [u8]) -> Size {
  require a.size == b.size

  var at: Size = 0
  while at + 8 <= a.size {
    differences = a.load_le64(at) ^ b.load_le64(at)
    if differences != 0 { return at + differences.trailing_zeros() / 8 }
    at += 8
  }

  while at < a.size and a[at] == b[at] { at += 1 }
  at
}

inline fn shared_end(a: [u8], b: [u8]) -> Size {
  require a.size == b.size

  var at: Size = a.size
  while at >= 8 {
    differences = a.load_le64(at - 8) ^ b.load_le64(at - 8)
    if differences != 0 { return a.size - at + differences.leading_zeros() / 8 }
    at -= 8
  }

  while at > 0 and a[at - 1] == b[at - 1] { at -= 1 }
  a.size - at
}

fn change_of(usual: [u8], rare: [u8]) -> Change {
  tested claim result.before() == usual and result.after() == rare

  if rare.is_empty() { return :missing(usual) }
  if usual.is_empty() { return :extra(rare) }
  if usual.size != rare.size or usual.size == 1 { return :replaced(usual, rare) }

  last = usual.size - 1
  moved_right = usual[0] == rare[last] and usual[1..] == rare[..last]
  moved_left = usual[last] == rare[0] and usual[..last] == rare[1..]

  // If either of two neighbors could be the one that moved, it's the sign or the point.
  if moved_left and (not moved_right or usual[0] is '_' | '9') {
    :moved_left(usual[last], usual[..last])
  } else if moved_right {
    :moved_right(usual[0], usual[1..])
  } else if usual[0] == rare[last] and usual[last] == rare[0] and usual[1..last] == rare[1..last] {
    :swapped(usual[0], usual[1..last], usual[last])
  } else {
    :replaced(usual, rare)
  }
}

// Each slip costs 1, and so does each symbol that it adds, loses or replaces.
pub fn cost(slips: [Slip]) -> Int {
  slips.sum(slip => match slip.change {
    :missing(symbols) | :extra(symbols) => 1 + symbols.size
    :replaced(usual, rare) => 1 + max(usual.size, rare.size)
    else => 1
  })
}

pub fn Change.symbols_lost(self) -> Int {
  match self {
    :missing(symbols) | :replaced(symbols, _) => symbols.size
    else => 0
  }
}
