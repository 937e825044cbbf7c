// Lemmas for worst.stet, which show that no use of the pool gets more rivals past an item than
// giving it to those that need the least.

part of rankbounds

spec fn are_lows_of<Id>(lows: [Mark<Int>], items: [Item<Id, Int>]) -> Bool {
  lows.size == items.size
    and every index, mark in lows { mark.index == index and mark.score == items[index].low }
}

spec fn are_sorted_lows_of<Id>(lows: SortedMarks<Int>, items: [Item<Id, Int>]) -> Bool {
  lows.winner == :highest
    and lows.are_in_order()
    and (every mark in lows.marks {
      0 <= mark.index < items.size and mark.score == items[mark.index].low
    })
    and every index in 0..items.size { times_in(lows.marks, index) == 1 }
}

// Whether the item at this index can end ahead of `own`, or is its item.
spec fn can_pass<Id>(items: [Item<Id, Int>], index: Int, own: Mark<Int>) -> Bool {
  require 0 <= index < items.size

  items[index].high >= own.score + Int(own.index < index)
}

// Whether the pool can get all these past `own`, and none of them is listed twice.
spec fn can_all_pass<Id>(
  items: [Item<Id, Int>],
  lows: [Mark<Int>],
  pool: Int,
  own: Mark<Int>,
  passing: [Mark<Int>],
) -> Bool {
  are_among(passing, lows) and total_cost(passing, own) <= pool and every index in 0..items.size {
    times_in(passing, index) <= Int(can_pass(items, index, own))
  }
}

// Whether those passing cost no more than the price, the rest no less, and it can't be paid again.
spec fn is_spent_at<Id>(
  items: [Item<Id, Int>],
  lows: [Mark<Int>],
  pool: Int,
  own: Mark<Int>,
  passing: [Mark<Int>],
  price: Int,
) -> Bool {
  require lows.size == items.size

  total_cost(passing, own) + price > pool and every index, low in lows {
    if times_in(passing, index) > 0 {
      cost(low, own) <= price
    } else {
      cost(low, own) >= price or not can_pass(items, index, own)
    }
  }
}

// The item itself costs nothing, so it's among those passing, and their number is its rank.
proof fn cheapest_first_is_worst<Id>(
  items: [Item<Id, Int>],
  lows: [Mark<Int>],
  total: Int,
  index: Int,
  passing: [Mark<Int>],
  price: Int,
) {
  require 0 <= index < items.size, fit_in_a_list(items)
  require counts_are_valid(items), are_lows_of(lows, items)
  require can_all_pass(items, lows, pool_of(items, total), lows[index], passing)
  require is_spent_at(items, lows, pool_of(items, total), lows[index], passing, price)
  claim is_worst_rank(items, total, index, passing.size)

  own = lows[index]
  add_up_by_index(passing, lows, own)
  ending = range_list(0, items.size).map(
    other => items[other].low
      + if times_in(passing, other) > 0 { cost(lows[other], own) } else { 0 }
  )
  gains_add_up(items, ending, items.size)
  prove is_outcome(items, ending)
  sum_same(
    range_list(0, items.size),
    other => ending[other] - items[other].low,
    other => if times_in(passing, other) > 0 { cost(lows[other], own) } else { 0 },
  )
  count_same(
    range_list(0, items.size),
    other => times_in(passing, other) > 0,
    other => ending[other] > ending[index] or (ending[other] == ending[index] and other <= index),
  )
  rank_counts_the_item(ending, index)

  // So this ending reaches the rank.
  prove rank_of(ending, index) == passing.size

  prove every scores: List<Int> {
    if is_ending(items, total, scores) { rank_of(scores, index) <= passing.size }
  } by {
    gains_add_up(items, scores, items.size)

    // A worse rank would take an extra rival, which the pool can't pay for.
    rank_counts_the_item(scores, index)
    each_extra_rival_costs_the_price(
      items,
      lows,
      pool_of(items, total),
      index,
      passing,
      price,
      scores,
      items.size,
    )
  }
}

proof fn rank_counts_the_item<Score: Ordered>(scores: [Score], index: Int) {
  require 0 <= index < scores.size, scores[index] == scores[index]
  claim rank_of(scores, index) == range_list(0, scores.size).count(
    other => scores[other] > scores[index] or (scores[other] == scores[index] and other <= index)
  )

  count_differs_at(
    range_list(0, scores.size),
    index,
    other => scores[other] > scores[index] or (scores[other] == scores[index] and other <= index),
    other => scores[other] > scores[index] or (scores[other] == scores[index] and other < index),
  )
}

proof fn gains_add_up<Id>(items: [Item<Id, Int>], scores: [Int], end: Int) {
  require scores.size == items.size, 0 <= end <= items.size
  claim range_list(0, end).sum(other => scores[other] - items[other].low)
    == scores[..end].sum() - items[..end].sum(item => item.low)

  if end > 0 { gains_add_up(items, scores, end - 1) }
}

proof fn each_extra_rival_costs_the_price<Id>(
  items: [Item<Id, Int>],
  lows: [Mark<Int>],
  pool: Int,
  index: Int,
  passing: [Mark<Int>],
  price: Int,
  scores: [Int],
  end: Int,
) {
  require 0 <= index < items.size, 0 <= end <= items.size, are_lows_of(lows, items), price >= 0
  require is_outcome(items, scores), is_spent_at(items, lows, pool, lows[index], passing, price)

  spec passed = range_list(0, end).count(
    other => scores[other] > scores[index] or (scores[other] == scores[index] and other <= index)
  )
  spec chosen = range_list(0, end).count(other => times_in(passing, other) > 0)
  claim range_list(0, end).sum(other => scores[other] - items[other].low)
    >= range_list(0, end)
        .sum(other => if times_in(passing, other) > 0 { cost(lows[other], lows[index]) } else { 0 })
      + price * (passed - chosen)

  if end > 0 {
    each_extra_rival_costs_the_price(items, lows, pool, index, passing, price, scores, end - 1)
  }
}

// The high bounds are in order, so those before the first that's too low are all that can pass.
proof fn admitted_can_pass<Id>(
  items: [Item<Id, Int>],
  highs: [Mark<Int>],
  admitted: Int,
  own: Mark<Int>,
) {
  require 0 <= admitted <= highs.size, highs.sorted((a, b) => is_ahead(a, b))
  require every high in highs {
    0 <= high.index < items.size and high.score == items[high.index].high
  }

  require every index in 0..items.size { times_in(highs, index) == 1 }
  require every high in highs[..admitted] { not is_ahead(own, high) }
  require admitted == highs.size or is_ahead(own, highs[admitted])
  claim every index in 0..items.size {
    times_in(highs[..admitted], index) == Int(can_pass(items, index, own))
  }
}

proof fn chase_finds_worst<Id>(items: [Item<Id, Int>], total: Int, chase: Chase) {
  require fit_in_a_list(items), counts_are_valid(items), are_lows_of(chase.lifted.lows, items)
  require chase.is_valid(),
    chase.pool == pool_of(items, total),
    chase.spent() + chase.price() > chase.pool
  require 0 <= chase.target.index < items.size, chase.target.score == items[chase.target.index].low
  require every index in 0..items.size {
    chase.times_admitted(index) == Int(can_pass(items, index, chase.target))
  }

  claim is_worst_rank(items, total, chase.target.index, chase.passing.size)

  prove every mark in chase.passing.items() { cost(mark, chase.target) <= chase.price() }

  cheapest_first_is_worst(
    items,
    chase.lifted.lows,
    total,
    chase.target.index,
    chase.passing.items(),
    chase.price(),
  )
}

proof fn none_comes_between(sorted: [Mark<Int>], lows: [Mark<Int>], at: Int) {
  require 0 <= at < sorted.size - 1, sorted.sorted((a, b) => is_ahead(a, b))
  require are_among(sorted, lows), every index in 0..lows.size { times_in(sorted, index) == 1 }
  claim every low in lows {
    is_ahead(sorted[at], low) == not is_ahead(low, sorted[at + 1])
  }
}

// Whether `passing` has `own`, and each of these rivals whose high bound is enough to pass it.
spec fn are_all_that_can_pass<Id>(
  passing: [Mark<Int>],
  rivals: [Mark<Int>],
  items: [Item<Id, Int>],
  own: Mark<Int>,
) -> Bool {
  (every mark in passing {
    mark == own or (mark.index != own.index and rivals.has(mark))
  })
    and every index in 0..items.size {
      times_in(passing, index)
        == if index == own.index {
          1
        } else if can_pass(items, index, own) {
          times_in(rivals, index)
        } else {
          0
        }
    }
}

// The rivals are in order, so the first that the pool can't pay for sets the price.
proof fn stopping_finds_worst<Id>(
  items: [Item<Id, Int>],
  lows: [Mark<Int>],
  total: Int,
  index: Int,
  sorted: [Mark<Int>],
  stop: Int,
  passing: [Mark<Int>],
) {
  require 0 <= index < items.size, fit_in_a_list(items)
  require counts_are_valid(items), are_lows_of(lows, items)
  require 0 <= stop <= sorted.size, sorted.sorted((a, b) => is_ahead(a, b))
  require every mark in sorted { mark.index == index or are_among([mark], lows) }
  require every other in 0..items.size { times_in(sorted, other) == 1 }
  require are_all_that_can_pass(passing, sorted[..stop], items, lows[index])
  require total_cost(passing, lows[index]) <= pool_of(items, total)
  require stop == sorted.size
    or total_cost(passing, lows[index]) + cost(sorted[stop], lows[index]) > pool_of(items, total)
  claim is_worst_rank(items, total, index, passing.size)

  own = lows[index]
  price = if stop < sorted.size { cost(sorted[stop], own) } else { pool_of(items, total) + 1 }
  prove every mark in passing { cost(mark, own) <= total_cost(passing, own) }
  prove every mark in passing { cost(mark, own) <= price }
  prove every mark in sorted[stop..] { cost(mark, own) >= price }
  prove every other in 0..items.size {
    times_in(sorted[..stop], other) + times_in(sorted[stop..], other) == 1
  }

  cheapest_first_is_worst(items, lows, total, index, passing, price)
}
