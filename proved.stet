// This file is only here for its proofs, and users can't import it.

part proved_totals, proofs/places, proofs/tiers

import ./rankbounds {
  Item, Ranking, Standing, best_case, bounds_are_valid, counts_are_valid, is_advised_before,
  is_always_in, is_best_rank, is_ending, is_outcome, is_unbroken, is_worst_rank, pool_of, rank,
  rank_of, rank_with_total, reach_of, votes_to_clinch, with_votes, within_reach, worst_case,
}

// Whether these are the same items, each with valid bounds that lie within those it had before.
spec fn is_narrowing<Score: Ordered>(
  before: [Item<Text, Score>],
  after: [Item<Text, Score>],
) -> Bool {
  after.size == before.size and every index, item in after {
    before[index].low <= item.low <= item.high <= before[index].high
  }
}

// Narrowing any number of bounds never widens a range, and never changes a certain verdict.
spec fn only_sharpened(before: Ranking<Text>, after: Ranking<Text>) -> Bool {
  after.standings.size == before.standings.size and every index, now in after.standings {
    spec was = before.standings[index]
    was.best <= now.best
      and now.worst <= was.worst
      and (was.verdict == :undecided or now.verdict == was.verdict)
  }
}

// A law about two calls goes on a function that makes them.
fn rank_twice<Score: Ordered + Copy>(
  before: [Item<Text, Score>],
  after: [Item<Text, Score>],
  places: Size,
) -> (Ranking<Text>, Ranking<Text>) {
  claim if is_narrowing(before, after) { succeeds and only_sharpened(result.0, result.1) }

  first = rank(before, places)
  second = rank(after, places)
  prove if is_narrowing(before, after) {
    every index in 0..after.size {
      is_outcome(before, best_case(after, index)) and is_outcome(before, worst_case(after, index))
    }
  }

  (first, second)
}

// Whether the item at this index is among these standings.
spec fn lists(standings: [Standing<Text>], index: Int) -> Bool {
  any standing in standings { standing.index == index }
}

// Whether some scores within the bounds put this item in the top places.
spec fn can_make_it<Score: Ordered>(items: [Item<Text, Score>], places: Int, index: Int) -> Bool {
  require 0 <= index < items.size

  any scores: List<Score> {
    is_outcome(items, scores) and rank_of(scores, index) <= places
  }
}

// Whether some scores within the bounds leave this item out of the top places.
spec fn can_miss_it<Score: Ordered>(items: [Item<Text, Score>], places: Int, index: Int) -> Bool {
  require 0 <= index < items.size

  any scores: List<Score> {
    is_outcome(items, scores) and rank_of(scores, index) > places
  }
}

// What a caller reads by `with_verdict` and `is_decided` is just what can happen to the items.
fn read_verdicts<Score: Ordered + Copy>(items: [Item<Text, Score>], places: Size) -> Ranking<Text> {
  claim if succeeds {
    every index in 0..items.size {
      spec can_make = can_make_it(items, places, index)
      spec can_miss = can_miss_it(items, places, index)
      lists(result.with_verdict(:certainly_in), index) == (not can_miss)
        and lists(result.with_verdict(:certainly_out), index) == (not can_make)
        and lists(result.with_verdict(:undecided), index) == (can_make and can_miss)
    }
  }

  claim if succeeds {
    result.is_decided() == every index in 0..items.size {
      not (can_make_it(items, places, index) and can_miss_it(items, places, index))
    }
  }

  // The places are never overfilled, and once all is decided, none is empty while an item is out.
  claim if succeeds { result.with_verdict(:certainly_in).size <= places }
  claim if succeeds and result.is_decided() {
    result.with_verdict(:certainly_in).size == min(places, items.size)
  }

  ranking = rank(items, places)
  spec lows = items.map(item => item.low)
  prove is_outcome(items, lows)
  proof count_certainly_in(ranking.standings, lows, places)
  ranking
}

// The advice is in order, by the bounds that were given.
fn read_advice<Score: Ordered + Copy>(
  items: [Item<Text, Score>],
  places: Size,
) -> List<Standing<Text>> {
  claim if bounds_are_valid(items) {
    succeeds and every later in 0..result.size {
      every earlier in 0..later {
        is_advised_before(items, result[earlier], result[later], places)
      }
    }
  }

  rank(items, places).worth_measuring()
}

// Whether each of these standings' items has equal bounds.
spec fn are_measured<Score: Ordered>(
  standings: [Standing<Text>],
  items: [Item<Text, Score>],
) -> Bool {
  every index, item in items { item.low == item.high or not lists(standings, index) }
}

// Making each advised item exact, anywhere within its bounds, settles every verdict.
fn measure_the_advised<Score: Ordered + Copy>(
  before: [Item<Text, Score>],
  after: [Item<Text, Score>],
  places: Size,
) -> (List<Standing<Text>>, Ranking<Text>) {
  claim if is_narrowing(before, after) {
    succeeds and if are_measured(result.0, after) { result.1.is_decided() }
  }

  first = rank(before, places)
  second = rank(after, places)
  advised = first.worth_measuring()
  prove if is_narrowing(before, after) and are_measured(advised, after) {
    every standing in second.standings { standing.verdict != :undecided }
  } by {
    prove every index, standing in first.standings {
      if standing.verdict == :undecided and not standing.is_exact { lists(advised, index) }
    }

    prove every index, standing in first.standings {
      if standing.verdict == :undecided { after[index].low == after[index].high }
    }

    prove every index, standing in second.standings { standing.verdict != :undecided } by {
      best = best_case(after, index)
      worst = worst_case(after, index)
      prove is_outcome(before, best) and is_outcome(before, worst)

      // The only scores that can still vary are those of items whose verdict was already certain.
      prove every other in 0..after.size {
        best[other] == worst[other]
          or (rank_of(best, other) <= places) == (rank_of(worst, other) <= places)
      }

      dropping_out_takes_a_change(best, worst, places, index)
    }
  }

  (advised, second)
}

// Whether each of these standings' items has the bounds that it had before.
spec fn are_left_alone<Score: Ordered>(
  standings: [Standing<Text>],
  before: [Item<Text, Score>],
  after: [Item<Text, Score>],
) -> Bool {
  require after.size == before.size

  every index, item in after { item == before[index] or not lists(standings, index) }
}

// The advice misses nothing: narrowing only the items that it leaves out changes no verdict.
fn measure_the_others<Score: Ordered + Copy>(
  before: [Item<Text, Score>],
  after: [Item<Text, Score>],
  places: Size,
) -> (Ranking<Text>, List<Standing<Text>>, Ranking<Text>) {
  claim if is_narrowing(before, after) {
    succeeds
      and if are_left_alone(result.1, before, after) {
        every index, was in result.0.standings { result.2.standings[index].verdict == was.verdict }
      }
  }

  first = rank(before, places)
  second = rank(after, places)
  advised = first.worth_measuring()
  prove if is_narrowing(before, after) and are_left_alone(advised, before, after) {
    every index, was in first.standings { second.standings[index].verdict == was.verdict }
  } by {
    prove every index, standing in first.standings {
      if standing.verdict == :undecided and not standing.is_exact { lists(advised, index) }
    }

    prove every index, standing in first.standings {
      if standing.verdict == :undecided {
        after[index].low == before[index].low and after[index].high == before[index].high
      }
    }

    prove every index, was in first.standings {
      second.standings[index].verdict == was.verdict
    } by {
      prove is_outcome(before, best_case(after, index))
        and is_outcome(before, worst_case(after, index))
      if was.verdict == :undecided {
        prove every other in 0..after.size {
          best_case(before, index)[other] == best_case(after, index)[other]
            or (rank_of(best_case(before, index), other) <= places)
              == (rank_of(best_case(after, index), other) <= places)
        }

        prove every other in 0..after.size {
          worst_case(before, index)[other] == worst_case(after, index)[other]
            or (rank_of(worst_case(before, index), other) <= places)
              == (rank_of(worst_case(after, index), other) <= places)
        }

        dropping_out_takes_a_change(
          best_case(before, index),
          best_case(after, index),
          places,
          index,
        )
        dropping_out_takes_a_change(
          worst_case(after, index),
          worst_case(before, index),
          places,
          index,
        )
      }
    }
  }

  (first, advised, second)
}

// Whether the item at index a finishes ahead of that at b, for any scores within the bounds.
spec fn is_always_ahead<Score: Ordered>(items: [Item<Text, Score>], a: Int, b: Int) -> Bool {
  0 <= a < items.size and 0 <= b < items.size and every scores: List<Score> {
    if is_outcome(items, scores) { rank_of(scores, a) < rank_of(scores, b) }
  }
}

// Whether `upper` has the indexes of some of a tier's items but not all, and each of those always
// finishes ahead of the rest.
spec fn is_split<Score: Ordered>(
  items: [Item<Text, Score>],
  tier: [Standing<Text>],
  upper: [Int],
) -> Bool {
  (any member in tier { upper.has(member.index) })
    and (any member in tier { not upper.has(member.index) })
    and every a in tier {
      every b in tier {
        if upper.has(a.index) and not upper.has(b.index) {
          is_always_ahead(items, a.index, b.index)
        }
      }
    }
}

fn split_into_tiers<Score: Ordered + Copy>(
  items: [Item<Text, Score>],
  places: Size,
) -> List<List<Standing<Text>>> {
  // Each item finishes ahead of all those in later tiers, whatever the scores turn out to be.
  claim if succeeds {
    every later in 0..result.size {
      every earlier in 0..later {
        every above in result[earlier] {
          every below in result[later] { is_always_ahead(items, above.index, below.index) }
        }
      }
    }
  }

  // No tier could be split in two, however its items were shared out.
  claim if succeeds {
    every tier in result {
      every upper: List<Int> { not is_split(items, tier, upper) }
    }
  }

  ranking = rank(items, places)
  tiers = ranking.tiers()
  proof tiers_hold_the_standings(tiers, ranking.standings)
  prove every later in 0..tiers.size {
    every earlier in 0..later {
      every above in tiers[earlier] {
        every below in tiers[later] { is_always_ahead(items, above.index, below.index) }
      }
    }
  }

  // Every other item is in an earlier tier or a later one, so none can come between a tier's items.
  prove every tier in tiers { stands_apart(items, tier) }
  prove every tier in tiers {
    every upper: List<Int> { not is_split(items, tier, upper) }
  } by {
    unbroken_tier_has_no_split(items, tier, upper)
  }

  tiers
}

// Generic code is only proved for the types that it's used with, so this uses it with Int and F64.
pub fn use_with_ints(before: [Item<Text, Int>], after: [Item<Text, Int>], places: Size) {
  _ = rank_twice(before, after, places)
  _ = read_verdicts(before, places)
  _ = read_advice(before, places)
  _ = measure_the_advised(before, after, places)
  _ = measure_the_others(before, after, places)
  _ = split_into_tiers(before, places)
}

pub fn use_with_floats(before: [Item<Text, F64>], after: [Item<Text, F64>], places: Size) {
  _ = rank_twice(before, after, places)
  _ = read_verdicts(before, places)
  _ = read_advice(before, places)
  _ = measure_the_advised(before, after, places)
  _ = measure_the_others(before, after, places)
  _ = split_into_tiers(before, places)
}
