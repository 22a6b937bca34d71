import random
import ./plain { Scrap }

test "one line coincides only if fewer than 1 in 100 of all lines are near" {
  expect verdict_on(1, 1, 0.009) == :coincides
  expect verdict_on(1, 1, each(0.01, 0.011)) == :by_chance
  expect verdict_on(0, 1, each(0.0, 0.5)) == :no
}

test "more bursts are more evidence, unless they do no better than other lines" {
  expect verdict_on(2, 2, 0.2) == :by_chance
  expect verdict_on(3, 3, 0.2) == :coincides
  expect verdict_on(each(100_000, 200_000, 200_900), 1_000_000, 0.2) == :by_chance
  expect verdict_on(each(200_960, 999_000), 1_000_000, 0.2) == :coincides
  expect verdict_on(1_000_000, 1_000_000, 1.0) == :by_chance
}

test "bursts coincide just when luck would put as many near less than once in 100" {
  lucky_share = each(0.000_001, 0.003, 0.02, 0.3, 0.97)
  var chances: List<F64> = [1.0]  // of each count of bursts near
  for bursts in 1..=60 {
    chances = List.filled_by(bursts + 1, near => {
      (chances.get(near) else 0.0) * (1.0 - lucky_share)
        + (chances.get(near - 1) else 0.0) * lucky_share
    })

    for near in 1..=bursts {
      expected: Verdict = if chances[near..].sum() < 0.01 { :coincides } else { :by_chance }
      expect verdict_on(near, bursts, lucky_share) == expected
    }
  }
}

test "lines that fall at random are seldom said to coincide" {
  lucky_share = each(0.002, 0.05, 0.5)
  lines = each(1, 5, 40)
  var rng = random.new(7), mistakes = 0
  for _ in 0..2_000 {
    var near = 0
    for _ in 0..lines {
      if rng.float() < lucky_share { near += 1 }
    }

    if verdict_on(near, lines, lucky_share) == :coincides { mistakes += 1 }
  }

  expect mistakes <= 20
}

test "lines that could be near the same event are one burst" {
  census = Census.of("?\n?\n1\n1\n?\n1\n1\n1\n?\n", '\n')
  expect [0, 1, 2].map(window => gather_groups(census, [true, false], [], window).of(0).bursts)
    == [3, 2, 1]
}

test "the lines near an event are counted as one by one" (scraps: List<Scrap>, steps: List<u8>) {
  capture = plain.capture_of(scraps.flat_map(scrap => List.filled(3, scrap)))
  lines = plain.lines_of(capture, '\n')
  var near = List<Stretch>(), at = 0
  for step in steps {
    from = at + step % 4
    at = from + 2 + step / 32
    near.push(Stretch { from, to: at - 1 })
  }

  var expected = Map<List<u8>, Int>()
  for index, line in lines {
    is_near = near.any(stretch => stretch.from <= index < stretch.to)
    expected.get_or_insert(plain.shape_of(line), 0) += if is_near { 1 } else { 0 }
  }

  census = Census.of(capture, '\n')
  usual = each(-1..2)
  is_flagged = List.filled_by(census.groups.size, group => group != usual)
  if 0 <= usual < expected.size { expected.value_at(usual) = 0 }
  counted = gather_groups(census, is_flagged, [Timeline { event: :zero, near }], 0)
  expect List.filled_by(is_flagged.size, group => counted.of(group).hits[0].lines)
    == expected.values()
}

test "a burst can have lines of several groups, if they're in one pool" {
  census = Census.of("?\n!\n1\n1\n*\n!\n1\n?\n", '\n')
  timeline = Timeline { event: :zero, near: [Stretch { from: 0, to: 5 }] }
  gathered = gather_pools(census, [1, 1, none, 0], 2, [timeline], 0)
  expect [0, 1]
      .map(pool => gathered.of(pool).evidence)
      .map(it => (it.bursts, it.hits[0].bursts, it.hits[0].lines))
    == [(1, 1, 1), (3, 1, 2)]
}

test "the first three and the last three bursts are known by their first lines" {
  bursts = each(0..12)
  census = Census.of("1\n" + "?\n?\n1\n".repeat(bursts), '\n')
  all = List.filled_by(bursts, at => 2 + 3 * at)
  pool_of: List<u32?> = [none, 0]
  gathered = gather_pools(census, pool_of.first_items(census.groups.size), 1, [], 0)
  expect gathered.of(0).burst_starts()
    == if bursts <= 6 { all } else { all[..3] + all[bursts - 3..] }
}
