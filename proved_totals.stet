// The laws of ranking with a total that take several calls.

part of proved

// Whether some ending is still possible, after bounds were narrowed or the total was lowered.
spec fn is_later_count(
  before: [Item<Text, Int>],
  total_before: Int,
  after: [Item<Text, Int>],
  total_after: Int,
) -> Bool {
  counts_are_valid(before)
    and is_narrowing(before, after)
    and total_after <= total_before
    and pool_of(after, total_after) >= 0
}

// A later count never has a wider range, and keeps each certain verdict.
pub fn count_twice(
  before: [Item<Text, Int>],
  total_before: Int,
  after: [Item<Text, Int>],
  total_after: Int,
  places: Size,
) -> (Ranking<Text>, Ranking<Text>) {
  spec is_later = is_later_count(before, total_before, after, total_after)
  claim if is_later { succeeds and only_sharpened(result.0, result.1) }

  proof later_count_has_fewer_endings(before, total_before, after, total_after)
  (rank_with_total(before, places, total_before), rank_with_total(after, places, total_after))
}

// An item that is given its votes to clinch, or more, is ranked as certainly in. With fewer, or if
// the answer was none, it isn't.
pub fn give_votes(
  items: [Item<Text, Int>],
  places: Size,
  total: Int,
  index: Int,
  votes: Int,
) -> (Int?, Ranking<Text>) {
  require 0 <= index < items.size, 0 <= votes, items[index].low + votes <= items[index].high
  claim if counts_are_valid(items) and votes <= pool_of(items, total) {
    succeeds
      and (result.1.standings[index].verdict == :certainly_in)
        == (result.0 is some(needed) and votes >= needed)
  }

  var raised = copy items
  raised[index].low += votes
  prove identical(raised, with_votes(items, index, votes))
  (votes_to_clinch(items, places, total, index), rank_with_total(raised, places, total))
}

// A total that covers every high bound changes no standing.
pub fn rank_both_ways(
  items: [Item<Text, Int>],
  places: Size,
  total: Int,
) -> (Ranking<Text>, Ranking<Text>) {
  spec is_loose = counts_are_valid(items) and items.sum(item => item.high) <= total
  claim if is_loose { succeeds and result.0.standings == result.1.standings }

  free = rank(items, places)
  pooled = rank_with_total(items, places, total)
  prove if is_loose {
    every index, standing in pooled.standings { standing == free.standings[index] }
  } by {
    prove every scores: List<Int> {
      if is_outcome(items, scores) { is_ending(items, total, scores) }
    }

    prove every index, standing in pooled.standings { standing == free.standings[index] } by {
      prove reach_of(items, total, index) == items[index].high
    }
  }

  (free, pooled)
}

// The advice is in order, by each item's reach.
pub fn read_advice_with_total(
  items: [Item<Text, Int>],
  places: Size,
  total: Int,
) -> List<Standing<Text>> {
  claim if counts_are_valid(items) and pool_of(items, total) >= 0 {
    succeeds and every later in 0..result.size {
      every earlier in 0..later {
        is_advised_before(within_reach(items, total), result[earlier], result[later], places)
      }
    }
  }

  rank_with_total(items, places, total).worth_measuring()
}

// The first advised item is never idle, with each reach in place of the high bound.
pub fn first_advised_with_total(
  items: [Item<Text, Int>],
  places: Size,
  total: Int,
) -> Standing<Text>? {
  claim if succeeds and result is some(first) {
    not is_idle(within_reach(items, total), first.index, :highest)
  }

  ranking = rank_with_total(items, places, total)
  advised = ranking.worth_measuring()
  first = try advised.first()
  proof if is_idle(within_reach(items, total), first.index, :highest) {
    idle_has_wider_range_with_total(items, total, ranking.standings, first.index)
    wider_comes_first(within_reach(items, total), ranking.standings, advised, places, :highest)
  }

  first
}

// Making each advised item exact, in any way that the total allows, settles every verdict.
pub fn count_the_advised(
  before: [Item<Text, Int>],
  after: [Item<Text, Int>],
  places: Size,
  total: Int,
) -> (List<Standing<Text>>, Ranking<Text>) {
  spec is_later = is_later_count(before, total, after, total)
  claim if is_later {
    succeeds and if are_measured(result.0, after) { result.1.is_decided() }
  }

  first = rank_with_total(before, places, total)
  second = rank_with_total(after, places, total)
  advised = first.worth_measuring()
  prove if is_later and are_measured(advised, after) {
    every standing in second.standings { standing.verdict != :undecided }
  } by {
    prove every index in 0..after.size { is_fixed_or_certain(after, total, places, index) } by {
      was = first.standings[index]
      stays_fixed_or_certain(before, after, total, places, index, was.best, was.worst)
    }

    prove every index, standing in second.standings { standing.verdict != :undecided } by {
      none_can_drop_out(after, total, places, index, standing.best, standing.worst)
    }
  }

  (advised, second)
}

spec fn always_ends_ahead(items: [Item<Text, Int>], total: Int, a: Int, b: Int) -> Bool {
  0 <= a < items.size and 0 <= b < items.size and every scores: List<Int> {
    if is_ending(items, total, scores) { rank_of(scores, a) < rank_of(scores, b) }
  }
}

// Each item finishes ahead of all those in later tiers, in every possible ending.
pub fn split_count_into_tiers(
  items: [Item<Text, Int>],
  places: Size,
  total: Int,
) -> List<List<Standing<Text>>> {
  claim if succeeds {
    every later in 0..result.size {
      every earlier in 0..later {
        every above in result[earlier] {
          every below in result[later] { always_ends_ahead(items, total, above.index, below.index) }
        }
      }
    }
  }

  ranking = rank_with_total(items, places, total)
  tiers = ranking.tiers()
  proof tiers_hold_the_standings(tiers, ranking.standings)
  tiers
}
