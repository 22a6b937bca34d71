import random
import ./damage { Damaged, Noise }

fn only(at: Size, take change: Change) -> List<Slip> { [Slip { at, change }] }

test "a symbol that's lost, added or replaced is one slip" {
  expect between("+9.9N", "+9.9N") == []
  expect between("+9.9N", "+99N") == only(2, :missing(".".bytes))
  expect between("+9.9N", "+-9.9N") == only(1, :extra("-".bytes))
  expect between("+9.9N", "+9,9N") == only(2, :replaced(".".bytes, ",".bytes))
  expect between("+9.9_aRN", "+9") == only(2, :missing(".9_aRN".bytes))
}

test "a misplaced sign has moved, and isn't one that's lost and another that's added" {
  expect between("-___9.9N", "___-9.9N") == only(0, :moved_right('-', "___".bytes))
  expect between("___-9.9N", "-___9.9N") == only(0, :moved_left('-', "___".bytes))
  expect between("-_9.9_N", "__9.9-N") == only(0, :swapped('-', "_9.9".bytes, '_'))
}

test "a sign or a point moves past its neighbor, and not the other way round" {
  expect between("-_9N", "_-9N") == only(0, :moved_right('-', "_".bytes))
  expect between("A,-9N", "A-,9N") == only(1, :moved_left('-', ",".bytes))
  expect between("99.9N", "9.99N") == only(1, :moved_left('.', "9".bytes))
}

test "a sign or a point moves past any neighbor on either side, and a sign past a point" {
  mover: u8 = each('+', '-', '.')
  for neighbor in u8('!')..='~' {
    if neighbor == mover or neighbor is '+' | '-' { continue }

    (early, late, passed) = ([mover, neighbor], [neighbor, mover], [neighbor])
    expect between(early, late) == only(0, :moved_right(mover, passed))
    expect between(late, early) == only(0, :moved_left(mover, passed))
  }
}

test "two slips are told apart, whether the small one is first or last" {
  expect between("A,-___9.9RN", "A,___-9.9N")
    == only(2, :moved_right('-', "___".bytes)) + only(9, :missing("R".bytes))
  expect between("A,-___9.9RN", "X,___-9.9RN")
    == only(0, :replaced("A".bytes, "X".bytes)) + only(2, :moved_right('-', "___".bytes))
}

test "a sign and a point that have both moved are two moves" {
  expect between("+___99.999N", "___+99999.N")
    == only(0, :moved_right('+', "___".bytes)) + only(6, :moved_right('.', "999".bytes))
}

test "a symbol that's moved anywhere is found as one move" {
  usual = "AA,+__99.999_aRN"
  from = each(0..usual.size)
  for to in 0..usual.size {
    var rare = copy usual.bytes
    symbol = rare.remove(from)
    rare.insert(to, symbol)
    expect cost(try between(usual, rare)) == if rare == usual.bytes { 0 } else { 1 }
  }
}

test "a symbol between two slips isn't said to have changed" {
  expect between("+9.9N", "-99N")
    == only(0, :replaced("+".bytes, "-".bytes)) + only(2, :missing(".".bytes))
}

fn plain_shared_ends(a: [u8], b: [u8]) -> (Int, Int) {
  shorter = min(a.size, b.size)
  var start = 0, end = 0
  while start < shorter and a[start] == b[start] { start += 1 }
  while start + end < shorter and a[a.size - 1 - end] == b[b.size - 1 - end] { end += 1 }
  (start, end)
}

fn plain_slip(at: Size, usual: [u8], rare: [u8]) -> Slip? {
  if usual == rare { return none }

  (start, end) = plain_shared_ends(usual, rare)
  change = change_of(usual[start..usual.size - end], rare[start..rare.size - end])
  Slip { at: at + start, change }
}

fn plain_pair(usual: [u8], rare: [u8], usual_cut: Int, rare_cut: Int) -> List<Slip>? {
  if not (0 <= usual_cut <= usual.size and 0 <= rare_cut <= rare.size) { return none }

  first = try plain_slip(0, usual[..usual_cut], rare[..rare_cut])
  [first, try plain_slip(usual_cut, usual[usual_cut..], rare[rare_cut..])]
}

// Compares the two sides of each cut afresh.
fn plain_between(usual: [u8], rare: [u8]) -> List<Slip> {
  var best = List<Slip>()
  best.push(plain_slip(0, usual, rare) else return [])
  (start, end) = plain_shared_ends(usual, rare)
  for removed in 0..=2 {
    for added in 0..=2 {
      late = (usual.size - end - removed, rare.size - end - added)
      for (usual_cut, rare_cut) in [(start + removed, start + added), late] {
        pair = plain_pair(usual, rare, usual_cut, rare_cut) else continue
        if cost(pair) <= cost(best) { best = pair }
      }
    }
  }

  for shift in -2..=2 {
    for cut in 0..=usual.size {
      pair = plain_pair(usual, rare, cut, cut + shift) else continue
      if cost(pair) < cost(best) and cost(pair) <= 4 { best = pair }
    }
  }

  best
}

test "the slips are those of a plain search" (noises: [Noise; 4]) {
  usual = each("9_9", "AA,+__9.99_aRN", "9999-99-99_99:99:99.999_AA,+____9.999_aaRN")
  var rare = Damaged(usual)
  for noise in noises {
    rare.add_noise(noise)
    expect between(usual, rare.shape()) == plain_between(usual, rare.shape())
  }
}

test "no account costs more than the two slips that were really made" (seed: u64) {
  usual = each("AA,+___99.999_a_RN", "9999-99-99_99:99:99.999_AA,+____9.999_aaRN").bytes
  var rng = random.new(seed)
  for cut in 1..usual.size {
    // Some slips leave their side as it was, so each cut has several tries.
    for _ in 0..3 {
      var front = Damaged(usual[..cut]), back = Damaged(usual[cut..])
      made = front.make_slip(edit rng, most: 1).cost + back.make_slip(edit rng, most: 1).cost
      expect cost(try between(usual, front.shape() + back.shape())) <= made
    }
  }
}
