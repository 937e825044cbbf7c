// Lemmas for the proofs in totals.stet.

part of rankbounds

// A List holds at most 2^48 values, so any real items fit, but a lemma's lists have no limit. A
// lemma needs this to show that an ending exists, since the claims make that a `List<Int>`.
internal spec fn fit_in_a_list<Id>(items: [Item<Id, Int>]) -> Bool { items.size <= 1 << 48 }

// No ending is better for an item than its reach, with its rivals at their low bounds.
proof fn reach_is_best<Id>(
  items: [Item<Id, Int>],
  total: Int,
  lows: [Mark<Int>],
  sorted: [Mark<Int>],
  own: Mark<Int>,
) {
  require 0 <= own.index < items.size, own.score == reach_of(items, total, own.index)
  require fit_in_a_list(items), counts_are_valid(items), pool_of(items, total) >= 0
  require are_lows_of(lows, items), is_permutation(sorted, lows)
  claim is_best_rank(items, total, own.index, 1 + sorted.count(mark => is_ahead(mark, own)))

  ending = items.map(item => item.low).with_item_at(own.index, own.score)
  counting_gives_rank(ending, lows, sorted, own.index, own, :highest)

  // Only this item takes votes, and its reach is within the pool.
  prove is_ending(items, total, ending)
  prove every scores: List<Int> {
    if is_ending(items, total, scores) { rank_of(scores, own.index) >= rank_of(ending, own.index) }
  } by {
    endings_are_within_reach(items, total, scores)
  }
}

proof fn endings_are_within_reach<Id>(items: [Item<Id, Int>], total: Int, scores: [Int]) {
  require is_ending(items, total, scores)
  claim every index, score in scores { score <= reach_of(items, total, index) }
}

// More votes only rule endings out.
proof fn more_votes_never_hurt<Id>(items: [Item<Id, Int>], total: Int, places: Int, index: Int) {
  require 0 <= index < items.size
  claim every more in 0..=items[index].high - items[index].low {
    every fewer in 0..=more {
      if is_always_in(with_votes(items, index, fewer), total, places, index) {
        is_always_in(with_votes(items, index, more), total, places, index)
      }
    }
  }
}
