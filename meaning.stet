// What a rank means. The claims are written in these terms, which share no code with the package.

part of rankbounds

// Whether the first score finishes ahead of the second, without a tie.
spec fn is_better<Score: Ordered>(a: Score, b: Score, winner: Winner) -> Bool {
  if winner == :highest { a > b } else { a < b }
}

// The tie rule: whether the score `a`, of the item at index `i`, finishes ahead of `b` at `j`.
internal spec fn beats<Score: Ordered>(a: Score, i: Int, b: Score, j: Int, winner: Winner) -> Bool {
  opaque
  is_better(a, b, winner) or (a == b and i < j)
}

internal spec fn best_score<Id, Score>(item: Item<Id, Score>, winner: Winner) -> Score {
  if winner == :highest { item.high } else { item.low }
}

internal spec fn worst_score<Id, Score>(item: Item<Id, Score>, winner: Winner) -> Score {
  if winner == :highest { item.low } else { item.high }
}

// The rank that an item gets once all the scores are known, by the tie rule.
pub spec fn rank_for<Score: Ordered>(scores: [Score], index: Int, winner: Winner) -> Int {
  require 0 <= index < scores.size

  1 + range_list(0, scores.size).count(
    other => is_better(scores[other], scores[index], winner)
      or (scores[other] == scores[index] and other < index)
  )
}

// Whether these could be the items' final scores.
pub spec fn is_outcome<Id, Score: Ordered>(items: [Item<Id, Score>], scores: [Score]) -> Bool {
  scores.size == items.size
    and every index, item in items { item.low <= scores[index] <= item.high }
}

// Whether each item's bounds are in order, and free of NaN.
pub spec fn bounds_are_valid<Id, Score: Ordered>(items: [Item<Id, Score>]) -> Bool {
  every item in items {
    item.low <= item.high and item.low == item.low and item.high == item.high
  }
}

// The scores if one item gets its best bound, and the rest their worst ones.
pub spec fn best_case_for<Id, Score>(
  items: [Item<Id, Score>],
  index: Int,
  winner: Winner,
) -> [Score] {
  require 0 <= index < items.size

  items.map(item => worst_score(item, winner)).with_item_at(index, best_score(items[index], winner))
}

// The scores if one item gets its worst bound, and the rest their best ones.
pub spec fn worst_case_for<Id, Score>(
  items: [Item<Id, Score>],
  index: Int,
  winner: Winner,
) -> [Score] {
  require 0 <= index < items.size

  items.map(item => best_score(item, winner)).with_item_at(index, worst_score(items[index], winner))
}

// Whether every item's worst rank is above the best rank of every item in a later tier.
pub spec fn are_in_settled_order<Id>(tiers: [List<Standing<Id>>]) -> Bool {
  every later in 0..tiers.size {
    every earlier in 0..later {
      every above in tiers[earlier] {
        every below in tiers[later] { above.worst < below.best }
      }
    }
  }
}

// The order within a tier: by best rank, and then as the items were given.
pub spec fn is_listed_before<Id>(a: Standing<Id>, b: Standing<Id>) -> Bool {
  a.best < b.best or (a.best == b.best and a.index < b.index)
}

// Whether a tier has an item, and each range after its first shares a rank with an earlier one.
pub spec fn is_unbroken<Id>(tier: [Standing<Id>]) -> Bool {
  tier.size > 0 and every later in 1..tier.size {
    any earlier in 0..later {
      tier[earlier].best <= tier[later].best <= tier[earlier].worst
    }
  }
}

// The fewest ranks that a range can lose, and be left wholly inside or outside the top places.
pub spec fn ranks_to_lose<Id>(standing: Standing<Id>, places: Int) -> Int {
  opaque
  ranks = range_list(standing.best, standing.worst + 1)
  min(ranks.count(place => place <= places), ranks.count(place => place > places))
}

// All that two standings show of the order of the advice: `a` is at least as far from a verdict.
pub spec fn is_more_worth_measuring<Id>(a: Standing<Id>, b: Standing<Id>, places: Int) -> Bool {
  ranks_to_lose(a, places) >= ranks_to_lose(b, places)
}

// Whether an item's distance to out is no more than its distance to in.
spec fn leans_out<Id>(standing: Standing<Id>, places: Int) -> Bool {
  places + 1 - standing.best <= standing.worst - places
}

// Whether the item at this index can land on either side of a bound of the item at `other`.
spec fn can_cross<Id, Score: Ordered>(
  item: Item<Id, Score>,
  index: Int,
  bound: Score,
  other: Int,
  winner: Winner,
) -> Bool {
  beats(best_score(item, winner), index, bound, other, winner)
    and not beats(worst_score(item, winner), index, bound, other, winner)
}

// Whether an item stays on the same side of each bound of every other item, wherever it lands.
pub spec fn is_idle<Id, Score: Ordered>(
  items: [Item<Id, Score>],
  index: Int,
  winner: Winner,
) -> Bool {
  opaque

  require 0 <= index < items.size

  every other, rival in items {
    other == index
      or not (can_cross(items[index], index, best_score(rival, winner), other, winner)
        or can_cross(items[index], index, worst_score(rival, winner), other, winner))
  }
}

// Whether `a` is advised before `b`, if they're equally far from a verdict.
spec fn wins_tie<Id, Score: Ordered>(
  items: [Item<Id, Score>],
  a: Standing<Id>,
  b: Standing<Id>,
  places: Int,
  winner: Winner,
) -> Bool {
  require a.index < items.size, b.index < items.size

  if is_idle(items, a.index, winner) != is_idle(items, b.index, winner) {
    is_idle(items, b.index, winner)
  } else {
    wins_by_bounds(items, a, b, places, winner)
  }
}

// The same, if both are idle or neither is.
spec fn wins_by_bounds<Id, Score: Ordered>(
  items: [Item<Id, Score>],
  a: Standing<Id>,
  b: Standing<Id>,
  places: Int,
  winner: Winner,
) -> Bool {
  require a.index < items.size, b.index < items.size

  by_high = if winner == :highest { leans_out(a, places) } else { not leans_out(a, places) }
  if leans_out(a, places) != leans_out(b, places) {
    leans_out(a, places)
  } else if by_high and items[a.index].high != items[b.index].high {
    items[a.index].high > items[b.index].high
  } else if not by_high and items[a.index].low != items[b.index].low {
    items[a.index].low < items[b.index].low
  } else {
    a.index < b.index
  }
}

// The whole order of the advice: further from a verdict, then not idle, and then by the bounds.
pub spec fn is_advised_before_for<Id, Score: Ordered>(
  items: [Item<Id, Score>],
  a: Standing<Id>,
  b: Standing<Id>,
  places: Int,
  winner: Winner,
) -> Bool {
  require a.index < items.size, b.index < items.size

  ranks_to_lose(a, places) > ranks_to_lose(b, places)
    or (ranks_to_lose(a, places) == ranks_to_lose(b, places)
      and wins_tie(items, a, b, places, winner))
}

// The next four are for when the highest score wins. A spec function can't have a default.
pub spec fn rank_of<Score: Ordered>(scores: [Score], index: Int) -> Int {
  require 0 <= index < scores.size

  rank_for(scores, index, :highest)
}

pub spec fn best_case<Id, Score>(items: [Item<Id, Score>], index: Int) -> [Score] {
  require 0 <= index < items.size

  best_case_for(items, index, :highest)
}

pub spec fn worst_case<Id, Score>(items: [Item<Id, Score>], index: Int) -> [Score] {
  require 0 <= index < items.size

  worst_case_for(items, index, :highest)
}

pub spec fn is_advised_before<Id, Score: Ordered>(
  items: [Item<Id, Score>],
  a: Standing<Id>,
  b: Standing<Id>,
  places: Int,
) -> Bool {
  require a.index < items.size, b.index < items.size

  is_advised_before_for(items, a, b, places, :highest)
}

// Whether these could be the items' final scores, if they can add up to no more than the total.
pub spec fn is_ending<Id>(items: [Item<Id, Int>], total: Int, scores: [Int]) -> Bool {
  is_outcome(items, scores) and scores.sum() <= total
}

pub spec fn pool_of<Id>(items: [Item<Id, Int>], total: Int) -> Int {
  total - items.sum(item => item.low)
}

// The most that an item can end with.
pub spec fn reach_of<Id>(items: [Item<Id, Int>], total: Int, index: Int) -> Int {
  require 0 <= index < items.size

  min(items[index].low + pool_of(items, total), items[index].high)
}

// The items, with each reach in place of the high bound.
pub spec fn within_reach<Id>(items: [Item<Id, Int>], total: Int) -> [Item<Id, Int>] {
  require pool_of(items, total) >= 0

  items.map(item => Item { ..item, high: min(item.low + pool_of(items, total), item.high) })
}

// Whether no item has crossed bounds, or a negative low bound.
pub spec fn counts_are_valid<Id>(items: [Item<Id, Int>]) -> Bool {
  every item in items { 0 <= item.low <= item.high }
}

pub spec fn is_first_invalid_count<Id>(items: [Item<Id, Int>], index: Int) -> Bool {
  0 <= index < items.size
    and counts_are_valid(items[..index])
    and not counts_are_valid([items[index]])
}

// Whether the item gets this rank in some possible ending, and a better one in none.
pub spec fn is_best_rank<Id>(items: [Item<Id, Int>], total: Int, index: Int, best: Int) -> Bool {
  opaque

  require 0 <= index < items.size

  (any scores: List<Int> {
    is_ending(items, total, scores) and rank_of(scores, index) == best
  })
    and every scores: List<Int> {
      if is_ending(items, total, scores) { rank_of(scores, index) >= best }
    }
}

// Whether the item gets this rank in some possible ending, and a worse one in none.
pub spec fn is_worst_rank<Id>(items: [Item<Id, Int>], total: Int, index: Int, worst: Int) -> Bool {
  opaque

  require 0 <= index < items.size

  (any scores: List<Int> {
    is_ending(items, total, scores) and rank_of(scores, index) == worst
  })
    and every scores: List<Int> {
      if is_ending(items, total, scores) { rank_of(scores, index) <= worst }
    }
}

// Whether the item makes the top places in every possible ending.
pub spec fn is_always_in<Id>(items: [Item<Id, Int>], total: Int, places: Int, index: Int) -> Bool {
  require 0 <= index < items.size

  every scores: List<Int> {
    if is_ending(items, total, scores) { rank_of(scores, index) <= places }
  }
}

// The items, once one's low bound has risen by some votes.
pub spec fn with_votes<Id>(items: [Item<Id, Int>], index: Int, votes: Int) -> [Item<Id, Int>] {
  require 0 <= index < items.size, 0 <= votes <= items[index].high - items[index].low

  items.with_item_at(index, Item { ..items[index], low: items[index].low + votes })
}
