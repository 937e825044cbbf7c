// Compares `rank_with_total` and `votes_to_clinch` with the model, and checks their laws on
// generated counts.

import random
import rankbounds { InvalidCount, InvalidTotal, Item, rank, rank_with_total, votes_to_clinch }

import ./support/examples { ranges }
import ./support/model {
  Contest, Pairs, Score, check_advice, check_ranges, check_tiers, check_verdicts, combinations,
  contest_of, large_contest, measurements, possible_scores, ranks_of, small_contests,
}

type Pool = Int where 0 <= it <= 9

fn counted(items: Contest) -> Int { items.sum(item => item.low) }

// The items' scores, for each possible ending.
fn endings(items: Contest, total: Int) -> List<List<Int>> {
  combinations(items.map(possible_scores)).filter(scores => scores.sum() <= total)
}

// Raising a low bound leaves just the endings in which the item gets at least that many votes.
fn check_clinching(
  items: Contest,
  places: Size,
  total: Int,
  all_scores: [List<Int>],
  all_ranks: [List<Int>],
) {
  for id, item in items {
    fewest = possible_scores(item).find_where(low => {
      var ranks_left = List<Int>()
      for at, scores in all_scores {
        if scores[id] >= low { ranks_left.push(all_ranks[at][id]) }
      }

      ranks_left.max() is some(worst) and worst <= places
    })

    expect votes_to_clinch(items, places, total, id) == fewest
  }
}

fn check_count(items: Contest, total: Int) {
  all_scores = endings(items, total)
  all_ranks = all_scores.map(ranks_of)
  reachable = items.map(item => {
    reach = all_scores.map(scores => scores[item.id]).max() else panic("no ending is possible")
    Item { ..item, high: reach }
  })

  for places in 0..=items.size + 1 {
    ranking = rank_with_total(items, places, total)
    check_ranges(items, ranking, all_ranks)
    check_tiers(items, ranking, all_ranks)
    check_verdicts(items, ranking, places, all_ranks)
    check_advice(reachable, ranking, places)
    check_clinching(items, places, total, all_scores, all_ranks)
    expect ranking.standings.map(it => it.is_exact) == reachable.map(it => it.low == it.high)

    advised = ranking.worth_measuring().map(standing => standing.id)
    for measured in measurements(reachable, id => advised.has(id)) {
      if counted(measured) <= total { expect rank_with_total(measured, places, total).is_decided() }
    }
  }
}

test "every count of up to four items and three scores agrees with the model" {
  for items in small_contests(each(0..=4)) {
    for total in counted(items)..=items.sum(item => item.high) { check_count(items, total) }
  }
}

test "a generated count agrees with the model" (pairs: Pairs, pool: Pool) {
  items = contest_of(pairs)
  check_count(items, counted(items) + pool)
}

test "a total that covers every high bound changes nothing" (
  pairs: Pairs,
  places: Score,
  spare: Pool,
) {
  items = contest_of(pairs)
  expect rank_with_total(items, places, items.sum(item => item.high) + spare) == rank(items, places)
}

type Narrowing = raise_low(u8) | lower_high(u8) | lower_total

test "narrowing bounds or lowering the total never takes back a verdict" (
  pairs: Pairs,
  places: Score,
  pool: Pool,
  steps: List<Narrowing>,
) {
  var items = contest_of(pairs), total = counted(items) + pool
  if items.is_empty() { return }
  for step in steps {
    var next_items = items, next_total = total
    match step {
      :raise_low(pick) => next_items[Int(pick) % items.size].low += 1
      :lower_high(pick) => next_items[Int(pick) % items.size].high -= 1
      :lower_total => next_total -= 1
    }

    if next_items.any(it => it.low > it.high) or counted(next_items) > next_total { continue }
    before = rank_with_total(items, places, total).standings
    (items, total) = (next_items, next_total)
    for index, after in rank_with_total(items, places, total).standings {
      expect before[index].best <= after.best and after.worst <= before[index].worst
      expect before[index].verdict == :undecided or after.verdict == before[index].verdict
    }
  }
}

test "any Ints are either ranked or refused for the right cause" (items: Contest, total: Int) {
  if items.find_where(item => item.low < 0 or item.high < item.low) is some(first_bad) {
    expect rank_with_total(items, 1, total) fails InvalidCount { index } and index == first_bad
  } else if items.sum(item => i128(item.low)) > total {
    expect rank_with_total(items, 1, total) fails InvalidTotal { .. }
  } else {
    expect rank_with_total(items, 1, total).standings.size == items.size
  }
}

// For a count that's too large to play out. This sorts what each rival needs, for each item anew.
fn plain_range(items: Contest, total: Int, own: Item<Int, Int>) -> (Int, Int) {
  pool = total - counted(items)
  reach = min(own.high, own.low + pool)
  var best = 1, costs = List<i128>()
  for rival in items.filter(it => it.id != own.id) {
    if (rival.low, -rival.id) > (reach, -own.id) { best += 1 }
    needed = i128(own.low) + if rival.id < own.id { 0 } else { 1 }
    if needed <= rival.high { costs.push(max(needed - rival.low, 0)) }
  }

  var worst = 1, spent = i128(0)
  for cost in costs.sorted() {
    spent += cost
    if spent <= pool { worst += 1 }
  }

  (best, worst)
}

fn is_in_with(take items: Contest, places: Size, total: Int, id: Int, votes: Int) -> Bool {
  items[id].low += votes
  rank_with_total(items, places, total).standings[id].verdict == :certainly_in
}

fn check_large_count(items: Contest, total: Int, edit rng: random.Rng) {
  places = rng.below(items.size + 1)
  ranking = rank_with_total(items, places, total)
  expect ranges(ranking) == items.map(it => plain_range(items, total, it))

  pool = total - counted(items)
  reachable = items.map(item => Item { ..item, high: min(item.high, item.low + pool) })
  check_advice(reachable, ranking, places)
  for id, item in reachable {
    if votes_to_clinch(items, places, total, id) is some(votes) {
      expect is_in_with(items, places, total, id, votes)
      expect votes == 0 or not is_in_with(items, places, total, id, votes - 1)
    } else {
      expect not is_in_with(items, places, total, id, item.high - item.low)
    }
  }
}

test "a large count agrees with a plain way to rank it" (seed: u64) {
  var rng = random.new(seed)
  items = large_contest(edit rng)
  total = counted(items) + rng.below(2 << rng.below(11))
  check_large_count(items, total, edit rng)
}

test "a count whose total is the largest Int agrees with a plain way to rank it" (seed: u64) {
  var rng = random.new(seed), items = Contest(), left = Int.max_value()
  for id in 0..1 + rng.below(20) {
    low = rng.below(1 + left / (2 + rng.below(20)))
    high = if rng.below(2) == 0 { Int.max_value() } else { low + rng.below(left - low) }
    items.push(Item { id, low, high })
    left -= low
  }

  check_large_count(items, Int.max_value(), edit rng)
}
