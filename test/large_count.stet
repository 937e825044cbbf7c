// Ranks 100,000 items with a total, in several shapes, and fails if a call takes over two seconds.
import random
import rankbounds { Item, rank_with_total, votes_to_clinch }

const count = 100_000
const time_limit = 2s
const no_limit = Int.max_value()

fn check_falling_lows() {
  items = List.filled_by(count, id => Item<Int, Int> {
    id,
    low: (count - id) * 1000,
    high: 1_000_000_000_000,
  })

  total = 5_000_051_000_000
  standings = rank_with_total(items, 100, total).standings
  if (standings[0].best, standings[0].worst) != (1, 45) { panic("the first item's range is wrong") }
  if standings[56].worst != 101 { panic("the 57th item's worst rank is wrong") }
  if votes_to_clinch(items, 100, total, 56) != 222 { panic("the 57th item's votes are wrong") }
  for id, standing in standings {
    if (standing.verdict == :certainly_in) != (id < 56)
        or (standing.verdict == :certainly_out) != (id >= 1099) {
      panic("the verdict of item {id} is wrong")
    }
  }

  check("falling", items)
}

// Gives the pool to the rivals that need the least.
fn plain_worst_rank(items: [Item<Int, Int>], pool: Int, own: Item<Int, Int>) -> Int {
  costs = items.filter_map(rival => {
    needed = own.low + Int(rival.id > own.id)
    if rival.id != own.id and needed <= rival.high { max(needed - rival.low, 0) } else { none }
  })

  var worst = 1, left = pool
  for cost in costs.sorted() {
    if cost > left { break }
    left -= cost
    worst += 1
  }

  worst
}

fn check(shape: Str, items: [Item<Int, Int>]) {
  counted = items.sum(item => item.low)
  var to_rank = 0s, to_clinch = 0s
  for pool in [0, 30_000, 1_000_000_000, 10_000_000_000_000, no_limit - counted] {
    places = count / 2
    start = Clock.monotonic()
    ranking = rank_with_total(items, places, counted + pool)
    tiers = ranking.tiers()
    advised = ranking.worth_measuring()
    to_rank = max(to_rank, Clock.monotonic() - start)
    if tiers.sum(tier => tier.size) != count { panic("{shape}: the tiers don't hold every item") }
    if advised.is_empty() != ranking.is_decided() { panic("{shape}: the advice doesn't fit") }

    for index in 0..count by 33_333 {
      standing = ranking.standings[index]
      if standing.worst != plain_worst_rank(items, pool, items[index]) {
        panic("{shape}: item {index} is wrong")
      }

      asked = Clock.monotonic()
      votes = votes_to_clinch(items, places, counted + pool, index)
      to_clinch = max(to_clinch, Clock.monotonic() - asked)
      if (votes == 0) != (standing.verdict == :certainly_in) {
        panic("{shape}: the votes of item {index} don't fit its verdict")
      }
    }
  }

  Console.print("{shape}: up to {to_rank} to rank, and {to_clinch} to find the votes to clinch")
  if max(to_rank, to_clinch) > time_limit { panic("{shape}: that's over {time_limit}") }
}

fn main() {
  var rng = random.new(1)
  check_falling_lows()
  check("rising", List.filled_by(count, id => Item<Int, Int> { id, low: id, high: no_limit }))
  check("all tied", List.filled_by(count, id => Item<Int, Int> { id, low: 7, high: no_limit }))
  for spread in [3, 1_000_000_000, no_limit / count] {
    check("scattered below {spread}", List.filled_by(count, id => {
      low = rng.below(spread)
      Item<Int, Int> {
        id,
        low,
        high: if rng.below(2) == 0 { no_limit } else { low + rng.below(spread) },
      }
    }))
  }
}
