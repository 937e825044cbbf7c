// Lemmas for proved_totals.stet, about the endings that are left once more is counted.

part of proved

proof fn later_count_has_fewer_endings(
  before: [Item<Text, Int>],
  total_before: Int,
  after: [Item<Text, Int>],
  total_after: Int,
) {
  claim if is_later_count(before, total_before, after, total_after) {
    pool_of(before, total_before) >= pool_of(after, total_after) and every scores: List<Int> {
      if is_ending(after, total_after, scores) { is_ending(before, total_before, scores) }
    }
  }
}

// Whether any two endings give the item the same score, or else the same side of the cut-off.
spec fn is_fixed_or_certain(items: [Item<Text, Int>], total: Int, places: Int, index: Int) -> Bool {
  require 0 <= index < items.size

  every a: List<Int> {
    every b: List<Int> {
      if is_ending(items, total, a) and is_ending(items, total, b) {
        a[index] == b[index] or (rank_of(a, index) <= places) == (rank_of(b, index) <= places)
      }
    }
  }
}

proof fn stays_fixed_or_certain(
  before: [Item<Text, Int>],
  after: [Item<Text, Int>],
  total: Int,
  places: Int,
  index: Int,
  best: Int,
  worst: Int,
) {
  require 0 <= index < before.size, is_narrowing(before, after)
  require is_best_rank(before, total, index, best), is_worst_rank(before, total, index, worst)
  require not best <= places < worst
    or after[index].low == after[index].high
    or reach_of(before, total, index) == before[index].low
  claim is_fixed_or_certain(after, total, places, index)

  prove every scores: List<Int> {
    if is_ending(after, total, scores) {
      best <= rank_of(scores, index) <= worst and scores[index] <= reach_of(before, total, index)
    }
  } by {
    prove is_ending(before, total, scores)
  }
}

proof fn none_can_drop_out(
  items: [Item<Text, Int>],
  total: Int,
  places: Int,
  index: Int,
  best: Int,
  worst: Int,
) {
  require 0 <= index < items.size
  require is_best_rank(items, total, index, best), is_worst_rank(items, total, index, worst)
  require every other in 0..items.size { is_fixed_or_certain(items, total, places, other) }
  claim not best <= places < worst

  prove every a: List<Int> {
    every b: List<Int> {
      if is_ending(items, total, a) and is_ending(items, total, b) {
        not rank_of(a, index) <= places < rank_of(b, index)
      }
    }
  } by {
    dropping_out_takes_a_change(a, b, places, index, :highest)
  }
}
