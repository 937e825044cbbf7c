// Ranks a count whose votes come from one pool, so that a vote for one item can't go to another.

part of rankbounds

// The item at this index has a low bound that is negative, or above its high one.
pub data InvalidCount { index: Int }

InvalidCount is Shown {
  fn text(self) -> Text {
    "the item at index {@index} has a low bound that is negative, or above its high one"
  }
}

// The low bounds add up to more than this total, so no ending is possible.
pub data InvalidTotal { total: Int }

InvalidTotal is Shown {
  fn text(self) -> Text { "the total of {@total} is below the sum of the low bounds" }
}

// No item in the list has this index.
pub data NoSuchItem { index: Int }

NoSuchItem is Shown {
  fn text(self) -> Text { "there is no item at index {@index}" }
}

// Ranks as `rank` does, but only over the endings whose scores add up to no more than `total`.
pub fn rank_with_total<Id: Copy>(items: [Item<Id, Int>], places: Size, total: Int) -> Ranking<Id>
    fails InvalidCount | InvalidTotal {
  claim fails == not (counts_are_valid(items) and pool_of(items, total) >= 0)
  claim if fails InvalidCount { index } { is_first_invalid_count(items, index) }
  claim if fails InvalidTotal { total: refused } { counts_are_valid(items) and refused == total }
  claim if succeeds {
    result.places == places and result.standings.size == items.size
  }

  claim if succeeds {
    every index, standing in result.standings {
      standing.index == index
        and identical(standing.id, items[index].id)
        and standing.is_exact == (reach_of(items, total, index) == items[index].low)
    }
  }

  // Each item's rank is in its range in every possible ending, and possible endings reach both
  // ends.
  claim if succeeds {
    every index, standing in result.standings {
      is_best_rank(items, total, index, standing.best)
        and is_worst_rank(items, total, index, standing.worst)
    }
  }

  claim if succeeds {
    every standing in result.standings {
      (standing.verdict == :certainly_in) == (standing.worst <= places)
        and (standing.verdict == :undecided) == (standing.best <= places < standing.worst)
    }
  }

  // From this, proved_totals.stet shows that the advice is in order.
  claim if succeeds {
    are_turns_of(result.turns, within_reach(items, total), result.standings, places, :highest)
  }

  // Idle or not, peers go by their bounds. proofs/code/peers.stet says why importers need this.
  claim if succeeds {
    peers_are_in_order(result.turns, within_reach(items, total), result.standings, places, :highest)
  }

  pool = checked_pool(items, total)
  reachable = items.map(item => Item { ..item, high: reach(item, pool) })
  prove identical(reachable, within_reach(items, total))
  idle = find_idle(reachable, Bounds.of(reachable, :highest), :highest)
  ranking = ranking_of(reachable, pooled_ranges(items, pool), idle, places, :highest)
  proof pooled_ranges_follow_bounds(items, total, ranking.standings)
  proof idleness_reorders_no_peers(
    ranking.turns,
    within_reach(items, total),
    ranking.standings,
    places,
    :highest,
  )
  ranking
}

// The least that this item's low bound has to rise by, to make it certainly in, if the total and
// all other bounds stay as they are. It's none if no amount within the item's reach is enough.
pub fn votes_to_clinch<Id>(items: [Item<Id, Int>], places: Size, total: Int, index: Int) -> Int?
    fails InvalidCount | InvalidTotal | NoSuchItem {
  spec is_valid = counts_are_valid(items) and pool_of(items, total) >= 0
  claim fails == not (is_valid and 0 <= index < items.size)
  claim if fails InvalidCount { index: refused } { is_first_invalid_count(items, refused) }
  claim if fails InvalidTotal { total: refused } {
    counts_are_valid(items) and not is_valid and refused == total
  }

  claim if fails NoSuchItem { index: refused } { is_valid and refused == index }
  claim if succeeds and result is some(needed) {
    0 <= needed <= reach_of(items, total, index) - items[index].low
  }

  // Of the amounts within its reach, just those from the result up make the item certainly in.
  claim if succeeds {
    every votes in 0..=reach_of(items, total, index) - items[index].low {
      is_always_in(with_votes(items, index, votes), total, places, index)
        == (result is some(needed) and votes >= needed)
    }
  }

  pool = checked_pool(items, total)
  item = items.get(index) else fail NoSuchItem { index }
  lows = sort_lows(items)
  most = reach(item, pool) - item.low
  proof more_votes_never_hurt(items, total, places, index)
  if not clinches(items, lows, pool, places, index, votes: most) { return none }

  // More votes never make a worst rank worse, so a binary search finds the fewest.
  most.partition_point(votes => not clinches(items, lows, pool, places, index, votes))
}

// Whether the item at this index is certainly in, once it has `votes` from the pool.
fn clinches<Id>(
  items: [Item<Id, Int>],
  lows: SortedMarks<Int>,
  pool: Pool,
  places: Size,
  index: Int,
  votes: Int,
) -> Bool {
  require 0 <= index < items.size, 0 <= votes <= pool, items[index].low + votes <= items[index].high
  proved require every mark in lows.marks { 0 <= mark.index < items.size }
  claim if counts_are_valid(items) and are_sorted_lows_of(lows, items) {
    result == is_always_in(
      with_votes(items, index, votes),
      pool + items.sum(item => item.low),
      places,
      index,
    )
  }

  worst_rank(items, lows, pool, index, votes) <= places
}

// The votes that are left once each item has its low bound.
type Pool = Int where it >= 0

fn checked_pool<Id>(items: [Item<Id, Int>], total: Int) -> Pool fails InvalidCount | InvalidTotal {
  claim fails == not (counts_are_valid(items) and pool_of(items, total) >= 0)
  claim if fails InvalidCount { index } { is_first_invalid_count(items, index) }
  claim if fails InvalidTotal { total: refused } { counts_are_valid(items) and refused == total }
  claim if succeeds { result == pool_of(items, total) }

  if items.find_where(item => not 0 <= item.low <= item.high) is some(index) {
    fail InvalidCount { index }
  }

  counted = items.sum(item => i128(item.low))
  if counted > total { fail InvalidTotal { total } }
  Int(total - counted)
}

// The most that an item can end with.
fn reach<Id>(item: Item<Id, Int>, pool: Pool) -> Int { Int(min(i128(item.low) + pool, item.high)) }

// Each item's best and worst rank. An item does best at its reach, with no votes for its rivals.
fn pooled_ranges<Id>(items: [Item<Id, Int>], pool: Pool) -> List<(Size, Size)> {
  spec total = pool + items.sum(item => item.low)
  claim result.size == items.size
  claim if counts_are_valid(items) {
    every index, (best, worst) in result {
      is_best_rank(items, total, index, best) and is_worst_rank(items, total, index, worst)
    }
  }

  lows = sort_lows(items)
  worsts = worst_ranks(items, lows, pool)
  var ranges = List<(Size, Size)>()
  for index, item in items {
    at_reach = Mark { score: reach(item, pool), index }
    best = 1 + lows.count_ahead_of(at_reach)
    prove if counts_are_valid(items) { is_best_rank(items, total, index, best) } by {
      reach_is_best(items, total, low_marks(items), lows.marks, at_reach)
    }

    ranges.push((best, worsts[index]))
  }

  ranges
}

fn sort_lows<Id>(items: [Item<Id, Int>]) -> SortedMarks<Int> {
  claim is_permutation(result.marks, low_marks(items)) and are_sorted_lows_of(result, items)

  lows = SortedMarks.of(low_marks(items), :highest)
  proof each_is_there_once(lows.marks, low_marks(items))
  lows
}
