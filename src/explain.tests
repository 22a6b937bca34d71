import random
import ./damage { Damaged, Noise }

// Each shape's group is its position, and the earlier ones have more lines.
fn usuals_of(shapes: [Str]) -> List<Usual> {
  List.filled_by(shapes.size, at => Usual.new(at, shapes[at], 100 - at))
}

fn source(rare: Str, shapes: [Str], neighbors: [Int] = []) -> Int? {
  usuals = usuals_of(shapes)
  nearest(rare, usuals, neighbors)?.usual.group
}

test "the shape that needs the smallest slip is chosen, even if another is more common" {
  expect source("__-9.99_aN", ["+__9.99_aN", "-__9.99_aN"]) == 1
}

test "a tie goes to the shape of a neighboring line, and then to the more common one" {
  signed: List<Str> = ["+9.99_aN", "-9.99_aN"]
  expect source("9.99_aN", signed) == 0
  expect source("9.99_aN", signed, neighbors: [1]) == 1
  expect source("9.99_aN", signed, neighbors: [1, 0]) == 0
}

test "a shape that's unlike any usual one isn't explained" {
  expect source(each("AARN", "RN", "Aaaaa_99RN", "XXCXX&XXXXXRN"), ["AA,+9.99_aRN"]) is none
  expect source("+9.9N", []) is none
}

test "more than half of the line has to be unchanged, not counting its ending" {
  expect source("AAXXRN", ["AA99RN"]) is none
  expect source("AAAXXRN", ["AAA99RN"]) == 0
}

fn cost_from(usual: Str, rare: Str) -> Int? {
  usuals = usuals_of([usual])
  nearest(rare, usuals, [])?.cost
}

test "slips that leave too little unchanged don't rule out dearer ones" {
  // Replacing the first three symbols would cost 4.
  expect cost_from("+_9_aN", "XX+_aN") == 6
}

test "a damaged ending doesn't count against the rest of the line" {
  expect cost_from("99RN", "99RXN") == 2
  expect cost_from("999N", "9X9R") == 4
}

test "two slips are told apart in a line of 1,000 bytes, even if its usual shape is longer" {
  label = "A".repeat(994)
  expect cost_from("{label}99__999N", "{label}999_9N") == 4
}

test "a line that the capture begins or ends in is related to a whole one" {
  expect source(each("AA,", "A", "_aRN", "AA,+9.99_aR"), ["AA,+9.99_aRN"]) == 0
}

test "a line that never ended is told from the one that follows it" {
  usuals = usuals_of(["-9.99_aRN", "+9.99_aRN"])
  found = try nearest("-9.99_aR+9.99_aRN", usuals, [])
  expect found.cause == :never_ended("-9.99_aR".bytes) and found.usual.group == 1
}

test "a start of three bytes ties with three extra symbols" {
  usuals = usuals_of(["-9.99_aRN", "+9.99_aRN"])
  found = try nearest("-9.+9.99_aRN", usuals, [1])
  expect found.cause == :never_ended("-9.".bytes) and found.usual.group == 1
  expect (try nearest("-9.+9.99_aRN", usuals, [])).cause
    == :slipped([Slip { at: 3, change: :extra("+9.".bytes) }])
}

test "noise before a line isn't taken for another line" {
  usuals = usuals_of(["+9.99_aRN"])
  found = try nearest("XX+9.99_aRN", usuals, [])
  expect found.cause == :slipped([Slip { at: 0, change: :extra("XX".bytes) }])
}

test "any blanks and tabs before a line are ordinary slips, at their ordinary cost" (
  tabs: [Bool; 6],
) {
  padding = tabs.map(is_tab => if is_tab { 'T' } else { u8('_') }).utf8_lossy()
  usual = each("", padding) + "+999.999_aRN"
  usuals = usuals_of([usual, padding + "AARN"])
  for extra in 1..=padding.size {
    rare = padding[..extra] + usual
    found = try nearest(rare, usuals, [])
    expect found.cause == :slipped(try slips.between(usual, rare))
    expect found.cost == 1 + extra
  }
}

test "a line with extra padding slipped from the shape that has nearly as much" {
  expect source("______9.999_aN", ["____9.999_aN", "_____9.999_aN"], neighbors: [0]) == 1
}

test "padding with anything else in it may still be a line that never ended" {
  front = each("__9", "-__", "_T_R", "UU")
  usuals = usuals_of(["__9.99_aRN", front + "N"])
  rare = front + "__9.99_aRN"
  expect nearest(rare, usuals, [])?.cause is some(:never_ended(_))
}

test "a line that never ended beats just the slips that are dearer, or that lose the tie" {
  (first, second) = ("+__9.9_aRN", "-__9.999_aaRN")

  // The prices of the first line's starts, from 2 bytes up to all but its LF.
  for at, price in [3, 4, 5, 5, 5, 5, 2, 2] {
    front = first[..at + 2]
    for changed, back in ["_-_9.999", "X__9.999", "XX_9.999", "XXX9.999", "XXXX.999", "XXXXX999"] {
      (rival, rival_cost) = ("{front}{back}_aaRN", 1 + changed)
      shapes: List<Str> = [first, second, rival]
      expect source(front + second, shapes) == if price <= rival_cost { 1 } else { 2 }
      expect source(front + second, shapes, neighbors: [2])
        == if price < rival_cost { 1 } else { 2 }
    }
  }
}

fn with_noise(noises: [Noise]) -> List<u8> {
  var damaged = Damaged("AA,+__9.99_aRN")
  for noise in noises.first_items(3) { damaged.add_noise(noise) }
  damaged.shape()
}

test "stopping early finds what trying every shape does" (
  noises: List<List<Noise>>,
  noise: List<Noise>,
) {
  usuals = List.filled_by(noises.size, at => Usual.new(at, with_noise(noises[at]), at % 3))
  rare = concat([each("", "AA,+", "__"), with_noise(noise)])
  if usuals.any(usual => usual.shape == rare) { return }

  candidates = usuals.filter_map(usual => from_usual(rare, usual, usuals, Hints {}))
  expect nearest(rare, usuals, [2]) == candidates.min_by(found => found.rank([2]))
}

// With so few, short shapes are often alike.
const few_symbols = "9_-."

test "slips that leave most of a line unchanged never get a dearer explanation, or none" (
  seed: u64,
) {
  var rng = random.new(seed)
  end = each("N", "RN")
  for _ in 0..500 {
    shapes = List.filled_by(3, _ => {
      size = 1 + rng.below(8)
      concat([damage.any_of(few_symbols, size, edit rng), end])
    })

    usuals = List.filled_by(1 + rng.below(3), at => Usual.new(at, shapes[at], at))
    cut = rng.below(shapes[0].size)
    (front_most, back_most) = [(1, 1), (2, 4), (4, 2)][rng.below(3)]
    var front = Damaged(shapes[0][..cut]), back = Damaged(shapes[0][cut..])
    first = front.make_slip(edit rng, front_most, few_symbols)
    second = back.make_slip(edit rng, back_most, few_symbols)
    made = first.cost + second.cost

    // These may be run together, as README.md says.
    if made > 4 and min(first.touched, second.touched) > 2 { continue }

    rare = front.shape() + back.shape()
    if usuals.any(usual => usual.shape == rare) { continue }

    longer = max(rare.trim_end_chars(ascii_set("RN")).size, shapes[0].size - end.size)
    found = nearest(rare, usuals, [])
    is_one_line = rare.find_or_end('N') >= rare.size - 1
    if is_one_line and 2 * (front.unchanged() + back.unchanged()) > longer {
      expect found is some(explanation) and explanation.cost <= made
    }
  }
}
