// Ranks a million items in five shapes. It checks the order of the advice, and a sample of the
// ranges by plain counting. Then it negates the bounds, and checks that the lowest winning agrees.
import random
import rankbounds { Item, Ranking, Standing, rank }

const count = 1_000_000
const places = 1000

// Counts the rivals whose score would beat this one.
fn rank_against(
  items: [Item<Int, Int>],
  index: Int,
  score: Int,
  rival_score: fn(Item<Int, Int>) -> Int,
) -> Int {
  1 + items.count(rival => {
    other = rival_score(rival)
    rival.id != index and (other > score or (other == score and rival.id < index))
  })
}

// An item is idle if its two bounds are side by side, once all the bounds are sorted together.
fn find_idle(items: [Item<Int, Int>]) -> List<Bool> {
  bounds = items.flat_map(item => [(-item.low, item.id), (-item.high, item.id)].list()).sorted()
  var is_idle = List.filled(items.size, false)
  for at in 1..bounds.size {
    if bounds[at - 1].1 == bounds[at].1 { is_idle[bounds[at].1] = true }
  }

  is_idle
}

// This rises along the advice.
fn advice_key(
  items: [Item<Int, Int>],
  is_idle: [Bool],
  standing: Standing<Int>,
) -> (Int, Bool, (Int, Int), Int) {
  item = items[standing.index]
  to_out = places + 1 - standing.best
  to_in = standing.worst - places
  by_bounds = if to_out <= to_in { (0, -item.high) } else { (1, item.low) }
  (-min(to_out, to_in), is_idle[item.id], by_bounds, item.id)
}

fn check(shape: Str, items: [Item<Int, Int>]) {
  start = Clock.monotonic()
  ranking = rank(items, places)
  tiers = ranking.tiers()
  advised = ranking.worth_measuring()
  took = Clock.monotonic() - start
  Console.print("{shape}: {tiers.size} tiers and {advised.size} to measure, in {took}")

  if tiers.sum(tier => tier.size) != count { panic("{shape}: the tiers don't hold every item") }
  if advised.is_empty() != ranking.is_decided() {
    panic("{shape}: the advice doesn't fit the verdicts")
  }

  is_idle = find_idle(items)
  for later in 1..advised.size {
    if advice_key(items, is_idle, advised[later - 1])
        >= advice_key(items, is_idle, advised[later]) {
      panic("{shape}: the advice is out of order at {later}")
    }
  }

  for index in 0..count by 9973 {
    best = rank_against(items, index, items[index].high, rival => rival.low)
    worst = rank_against(items, index, items[index].low, rival => rival.high)
    standing = ranking.standings[index]
    if (standing.best, standing.worst) != (best, worst) { panic("{shape}: item {index} is wrong") }
  }

  check_lowest(shape, items.map(item => Item { ..item, low: -item.high, high: -item.low }), ranking)
}

fn check_lowest(shape: Str, items: [Item<Int, Int>], expected: Ranking<Int>) {
  start = Clock.monotonic()
  ranking = rank(items, places, winner: :lowest)
  tiers = ranking.tiers()
  advised = ranking.worth_measuring()
  took = Clock.monotonic() - start
  Console.print("{shape}, lowest wins: {tiers.size} tiers and {advised.size} to measure, in {took}")

  if ranking != expected { panic("{shape}: the ranking differs when the lowest wins") }
}

fn main() {
  var rng = random.new(1)
  check("scattered", List.filled_by(count, id => {
    low = rng.below(1_000_000_000)
    Item<Int, Int> { id, low, high: low + rng.below(5000) }
  }))

  check("all open", List.filled_by(count, id => Item<Int, Int> {
    id,
    low: rng.below(100),
    high: 100 + rng.below(100),
  }))

  check("all open, with few equal bounds", List.filled_by(count, id => Item<Int, Int> {
    id,
    low: -rng.below(1_000_000_000),
    high: 1 + rng.below(1_000_000_000),
  }))

  // Many of the narrow items are idle.
  check("narrow among wide", List.filled_by(count, id => {
    low = rng.below(1_000_000_000)
    Item<Int, Int> { id, low, high: low + rng.below(if id % 4 == 0 { 2_000_000 } else { 500 }) }
  }))

  check("all tied", List.filled_by(count, id => Item<Int, Int> { id, low: 7, high: 7 }))
}
