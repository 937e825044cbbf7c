// Compares `rank` with the model, and checks its laws on generated contests.

import random
import rankbounds { Item, Winner, rank }

import ./support/examples { ranges }
import ./support/model {
  Contest, Pairs, Score, check_advice, check_ranges, check_tiers, check_verdicts, combinations,
  contest_of, expect_tiers, is_idle, lag, large_contest, measurements, possible_scores, ranks_of,
  small_contests,
}

// The items' ranks, for each way that the contest could end.
fn endings(items: Contest, winner: Winner) -> List<List<Int>> {
  combinations(items.map(possible_scores)).map(scores => ranks_of(scores, winner))
}

// Whether measuring this item alone can change any range.
fn can_change_a_range(items: Contest, id: Int, winner: Winner) -> Bool {
  before = ranges(rank(items, 1, winner))
  measurements(items, it => it == id).any(measured => ranges(rank(measured, 1, winner)) != before)
}

fn check_measuring(items: Contest, places: Size, winner: Winner) {
  ranking = rank(items, places, winner)
  advised = ranking.worth_measuring().map(standing => standing.id)
  undecided = ranking.with_verdict(:undecided).map(standing => standing.id)
  expect advised.sorted() == undecided.filter(id => items[id].low < items[id].high)
  expect advised.is_empty() == ranking.is_decided()
  if advised.first() is some(first) { expect can_change_a_range(items, first, winner) }

  // Measuring the advised items settles every verdict, and measuring the rest changes none.
  for measured in measurements(items, id => advised.has(id)) {
    expect rank(measured, places, winner).is_decided()
  }

  for measured in measurements(items, id => not advised.has(id)) {
    expect rank(measured, places, winner).standings.map(it => it.verdict)
      == ranking.standings.map(it => it.verdict)
  }
}

fn check_contest(items: Contest, winner: Winner) {
  all_ranks = endings(items, winner)
  check_ranges(items, rank(items, 1, winner), all_ranks)
  check_tiers(items, rank(items, 1, winner), all_ranks)
  for item in items {
    expect is_idle(items, item, winner) == not can_change_a_range(items, item.id, winner)
  }

  for places in 0..=items.size + 1 {
    ranking = rank(items, places, winner)
    check_verdicts(items, ranking, places, all_ranks)
    check_advice(items, ranking, places, winner)
    check_measuring(items, places, winner)
  }
}

test "every contest of up to four items and three scores agrees with the model" {
  winner = each(Winner.all)
  for items in small_contests(each(0..=4)) { check_contest(items, winner) }
}

test "a generated contest agrees with the model" (pairs: Pairs) {
  for winner in Winner.all { check_contest(contest_of(pairs), winner) }
}

test "a large contest's advice is in order" (seed: u64) {
  var rng = random.new(seed)
  items = large_contest(edit rng)
  places = rng.below(items.size + 1)
  for winner in Winner.all {
    check_advice(items, rank(items, places, winner), places, winner)
  }
}

test "measuring the advised items decides a large contest" (seed: u64) {
  winner = each(Winner.all)
  var rng = random.new(seed)
  var items = large_contest(edit rng)
  places = rng.below(items.size + 1)
  for standing in rank(items, places, winner).worth_measuring() {
    edit item = items[standing.index]
    item.low += rng.below(item.high - item.low + 1)
    item.high = item.low
  }

  ranking = rank(items, places, winner)
  expect ranking.is_decided()
  expect ranking.with_verdict(:certainly_in).size == places
}

// Whether one item beats another, even if it does its worst and the other does its best.
fn always_beats(a: Item<Int, Int>, b: Item<Int, Int>, winner: Winner) -> Bool {
  match winner {
    :highest => (a.low, -a.id) > (b.high, -b.id)
    :lowest => (a.high, a.id) < (b.low, b.id)
  }
}

test "a large contest's tiers end wherever all those above always beat all those below" (
  seed: u64,
) {
  var rng = random.new(seed)
  items = large_contest(edit rng)
  winner = each(Winner.all)
  order = items.sorted_by(item => lag(item.low, winner))
  var expected = List<List<Int>>(), start = 0
  for end in 1..=order.size {
    if order[..end].all(above => order[end..].all(below => always_beats(above, below, winner))) {
      expected.push(order[start..end].map(item => item.id).sorted())
      start = end
    }
  }

  expect_tiers(rank(items, 1, winner), expected)
}

test "letting the lowest win gives what negating the bounds does, even with ties" (seed: u64) {
  var rng = random.new(seed)
  items = large_contest(edit rng)
  places = rng.below(items.size + 1)
  negated = items.map(item => Item { ..item, low: -item.high, high: -item.low })
  expect rank(items, places, winner: :lowest) == rank(negated, places)
}

test "ties aside, letting the lowest win turns the table upside down" (seed: u64) {
  var rng = random.new(seed)

  // Each item's bounds end in its own two digits, so they can't equal another's.
  items = large_contest(edit rng)
    .map(item => Item { ..item, low: item.low * 100 + item.id, high: item.high * 100 + item.id })
  (upright, flipped) = (rank(items, 1), rank(items, 1, winner: :lowest))
  expect ranges(flipped)
    == upright.standings.map(it => (items.size + 1 - it.worst, items.size + 1 - it.best))
  expect_tiers(flipped, upright.tiers().reversed().map(tier => tier.map(it => it.id).sorted()))
}

type Narrowing = raise_low(u8) | lower_high(u8)

test "narrowing bounds never takes back a verdict" (
  pairs: Pairs,
  places: Score,
  steps: List<Narrowing>,
) {
  winner = each(Winner.all)
  var items = contest_of(pairs)
  if items.is_empty() { return }
  for step in steps {
    before = rank(items, places, winner).standings
    (:raise_low(pick) | :lower_high(pick)) = step
    edit item = items[Int(pick) % items.size]
    if item.low == item.high { continue }
    if step is :raise_low(_) { item.low += 1 } else { item.high -= 1 }
    for index, after in rank(items, places, winner).standings {
      expect before[index].best <= after.best and after.worst <= before[index].worst
      expect before[index].verdict == :undecided or after.verdict == before[index].verdict
    }
  }
}

// The five values have to rise, as the model's five scores do.
fn check_score_type<Other: Ordered + Copy + Owned>(items: Contest, places: Size, values: [Other]) {
  others = items.map(item => Item { id: item.id, low: values[item.low], high: values[item.high] })
  for winner in Winner.all {
    (ranking, with_ints) = (rank(others, places, winner), rank(items, places, winner))
    expect ranking.standings == with_ints.standings
    expect ranking.worth_measuring() == with_ints.worth_measuring()
  }
}

type Points = Decimal(2)

data Season { wins: Int, average: F64 }
Season is Ordered

fn check_score_types(items: Contest, places: Size) {
  check_score_type<u64>(items, places, [0, 1, (1 << 63) - 1, 1 << 63, u64.max_value()])
  check_score_type<F32>(items, places, [-F32.infinity(), -0.5, 0.0, 0.5, F32.infinity()])
  check_score_type<Points>(items, places, [-0.01, 0.00, 0.01, 9.99, 10.00])
  check_score_type<Duration>(items, places, [-1h, -1us, 0s, 1us, 1h])
  check_score_type<Text>(items, places, ["", "a", "ab", "b", "é"])
  check_score_type<(Int, Int)>(items, places, [(-1, 9), (0, -1), (0, 0), (0, 9), (1, -9)])
  check_score_type<List<F64>>(items, places, [[], [-1.0], [0.0], [0.0, -1.0], [1.0]])

  seasons = [(0, 9.5), (1, -0.5), (1, 0.0), (1, 0.5), (2, -9.5)]
  check_score_type(items, places, seasons.map(((wins, average)) => Season { wins, average }))
}

test "other types of score rank as Ints do" (pairs: Pairs, places: Score) {
  check_score_types(contest_of(pairs), places)
}

// How a list is sorted depends on both its length and the type of its keys.
test "other types of score rank as Ints do in a large contest" (seed: u64) {
  var rng = random.new(seed)
  items =
    contest_of(List.filled_by(rng.below(100), _ => (Score(rng.below(5)), Score(rng.below(5)))))
  check_score_types(items, rng.below(items.size + 1))
}
