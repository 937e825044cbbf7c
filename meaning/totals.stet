// What ranks and votes to clinch mean, when the scores can add up to no more than a total.

part of rankbounds

// Whether these could be the items' final scores, if they can add up to no more than the total.
pub spec fn is_ending<Id>(items: [Item<Id, Int>], total: Int, scores: [Int]) -> Bool {
  is_outcome(items, scores) and scores.sum() <= total
}

pub spec fn pool_of<Id>(items: [Item<Id, Int>], total: Int) -> Int {
  total - items.sum(item => item.low)
}

// The most that an item can end with.
pub spec fn reach_of<Id>(items: [Item<Id, Int>], total: Int, index: Int) -> Int {
  require 0 <= index < items.size

  min(items[index].low + pool_of(items, total), items[index].high)
}

// The items, with each reach in place of the high bound.
pub spec fn within_reach<Id>(items: [Item<Id, Int>], total: Int) -> [Item<Id, Int>] {
  require pool_of(items, total) >= 0

  items.map(item => Item { ..item, high: min(item.low + pool_of(items, total), item.high) })
}

// Whether no item has crossed bounds, or a negative low bound.
pub spec fn counts_are_valid<Id>(items: [Item<Id, Int>]) -> Bool {
  every item in items { 0 <= item.low <= item.high }
}

pub spec fn is_first_invalid_count<Id>(items: [Item<Id, Int>], index: Int) -> Bool {
  0 <= index < items.size
    and counts_are_valid(items[..index])
    and not counts_are_valid([items[index]])
}

// Whether the item gets this rank in some possible ending, and a better one in none.
pub spec fn is_best_rank<Id>(items: [Item<Id, Int>], total: Int, index: Int, best: Int) -> Bool {
  opaque

  require 0 <= index < items.size

  (any scores: List<Int> {
    is_ending(items, total, scores) and rank_of(scores, index) == best
  })
    and every scores: List<Int> {
      if is_ending(items, total, scores) { rank_of(scores, index) >= best }
    }
}

// Whether the item gets this rank in some possible ending, and a worse one in none.
pub spec fn is_worst_rank<Id>(items: [Item<Id, Int>], total: Int, index: Int, worst: Int) -> Bool {
  opaque

  require 0 <= index < items.size

  (any scores: List<Int> {
    is_ending(items, total, scores) and rank_of(scores, index) == worst
  })
    and every scores: List<Int> {
      if is_ending(items, total, scores) { rank_of(scores, index) <= worst }
    }
}

// Whether the item makes the top places in every possible ending.
pub spec fn is_always_in<Id>(items: [Item<Id, Int>], total: Int, places: Int, index: Int) -> Bool {
  require 0 <= index < items.size

  every scores: List<Int> {
    if is_ending(items, total, scores) { rank_of(scores, index) <= places }
  }
}

// The items, once one's low bound has risen by some votes.
pub spec fn with_votes<Id>(items: [Item<Id, Int>], index: Int, votes: Int) -> [Item<Id, Int>] {
  require 0 <= index < items.size, 0 <= votes <= items[index].high - items[index].low

  items.with_item_at(index, Item { ..items[index], low: items[index].low + votes })
}
