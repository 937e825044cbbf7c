// The laws of ranking that take several calls. This file is only here for its proofs, and users
// can't import it.

part proved_totals

// The lemmas that only these laws need. No importer's release has to prove them.
part proofs/laws/idle, proofs/laws/places, proofs/laws/tiers, proofs/laws/totals

import ./marks { beats, have_no_nan }
import ./rankbounds {
  Item, Ranking, Standing, Winner, best_case_for, best_score, bounds_are_valid, cases_are_extremes,
  count_ranks_around, counts_are_valid, fit_in_a_list, is_advised_before, is_advised_before_for,
  is_always_in, is_best_rank, is_ending, is_idle, is_outcome, is_range_of, is_unbroken,
  is_worst_rank, pool_of, rank, rank_counts_those_ahead, rank_for, rank_of, rank_with_total,
  ranks_to_lose, reach_of, votes_to_clinch, with_votes, within_reach, worst_case_for, worst_score,
}

// Whether these are the same items, each with valid bounds that lie within those it had before.
spec fn is_narrowing<Score: Ordered>(
  before: [Item<Text, Score>],
  after: [Item<Text, Score>],
) -> Bool {
  after.size == before.size and every index, item in after {
    before[index].low <= item.low <= item.high <= before[index].high
  }
}

// Narrowing any number of bounds never widens a range, and never changes a certain verdict.
spec fn only_sharpened(before: Ranking<Text>, after: Ranking<Text>) -> Bool {
  after.standings.size == before.standings.size and every index, now in after.standings {
    spec was = before.standings[index]
    was.best <= now.best
      and now.worst <= was.worst
      and (was.verdict == :undecided or now.verdict == was.verdict)
  }
}

// A law about two calls goes on a function that makes them.
fn rank_twice<Score: Ordered + Copy>(
  before: [Item<Text, Score>],
  after: [Item<Text, Score>],
  places: Size,
  winner: Winner,
) -> (Ranking<Text>, Ranking<Text>) {
  claim if is_narrowing(before, after) { succeeds and only_sharpened(result.0, result.1) }

  first = rank(before, places, winner)
  second = rank(after, places, winner)
  prove if is_narrowing(before, after) {
    every index in 0..after.size {
      is_outcome(before, best_case_for(after, index, winner))
        and is_outcome(before, worst_case_for(after, index, winner))
    }
  }

  (first, second)
}

// Whether the item at this index is among these standings.
spec fn lists(standings: [Standing<Text>], index: Int) -> Bool {
  any standing in standings { standing.index == index }
}

// Whether some scores within the bounds put this item in the top places.
spec fn can_make_it<Score: Ordered>(
  items: [Item<Text, Score>],
  places: Int,
  index: Int,
  winner: Winner,
) -> Bool {
  require 0 <= index < items.size

  any scores: List<Score> {
    is_outcome(items, scores) and rank_for(scores, index, winner) <= places
  }
}

// Whether some scores within the bounds leave this item out of the top places.
spec fn can_miss_it<Score: Ordered>(
  items: [Item<Text, Score>],
  places: Int,
  index: Int,
  winner: Winner,
) -> Bool {
  require 0 <= index < items.size

  any scores: List<Score> {
    is_outcome(items, scores) and rank_for(scores, index, winner) > places
  }
}

// What a caller reads by `with_verdict` and `is_decided` is just what can happen to the items.
fn read_verdicts<Score: Ordered + Copy>(
  items: [Item<Text, Score>],
  places: Size,
  winner: Winner,
) -> Ranking<Text> {
  claim if succeeds {
    every index in 0..items.size {
      spec can_make = can_make_it(items, places, index, winner)
      spec can_miss = can_miss_it(items, places, index, winner)
      lists(result.with_verdict(:certainly_in), index) == (not can_miss)
        and lists(result.with_verdict(:certainly_out), index) == (not can_make)
        and lists(result.with_verdict(:undecided), index) == (can_make and can_miss)
    }
  }

  claim if succeeds {
    result.is_decided() == every index in 0..items.size {
      not (can_make_it(items, places, index, winner) and can_miss_it(items, places, index, winner))
    }
  }

  // The places are never overfilled, and once all is decided, none is empty while an item is out.
  claim if succeeds { result.with_verdict(:certainly_in).size <= places }
  claim if succeeds and result.is_decided() {
    result.with_verdict(:certainly_in).size == min(places, items.size)
  }

  ranking = rank(items, places, winner)
  spec lows = items.map(item => item.low)
  prove is_outcome(items, lows)
  proof count_certainly_in(ranking.standings, lows, places, winner)
  ranking
}

// The advice is in order, by the bounds that were given.
fn read_advice<Score: Ordered + Copy>(
  items: [Item<Text, Score>],
  places: Size,
  winner: Winner,
) -> List<Standing<Text>> {
  claim if bounds_are_valid(items) {
    succeeds and every later in 0..result.size {
      every earlier in 0..later {
        is_advised_before_for(items, result[earlier], result[later], places, winner)
      }
    }
  }

  rank(items, places, winner).worth_measuring()
}

// The first advised item is never idle.
fn first_advised<Score: Ordered + Copy>(
  items: [Item<Text, Score>],
  places: Size,
  winner: Winner,
) -> Standing<Text>? {
  claim if succeeds and result is some(first) {
    first.index < items.size and not is_idle(items, first.index, winner)
  }

  ranking = rank(items, places, winner)
  advised = ranking.worth_measuring()
  first = try advised.first()
  proof if is_idle(items, first.index, winner) {
    idle_has_wider_range(items, ranking.standings, first.index, winner)
    wider_comes_first(items, ranking.standings, advised, places, winner)
  }

  first
}

// Measuring the first advised item is never pointless: its range depends on where it lands.
fn measure_the_first<Score: Ordered + Copy>(
  items: [Item<Text, Score>],
  places: Size,
  winner: Winner,
) -> (Standing<Text>, Standing<Text>)? {
  claim if succeeds and result is some((at_low, at_high)) {
    at_low.best != at_high.best or at_low.worst != at_high.worst
  }

  index = (try first_advised(items, places, winner)).index
  var at_low = copy items, at_high = copy items
  at_low[index].high = items[index].low
  at_high[index].low = items[index].high
  proof crossing_changes_range(items, at_low, at_high, index, winner)
  (rank(at_low, places, winner).standings[index], rank(at_high, places, winner).standings[index])
}

// Whether each of these standings' items has equal bounds.
spec fn are_measured<Score: Ordered>(
  standings: [Standing<Text>],
  items: [Item<Text, Score>],
) -> Bool {
  every index, item in items { item.low == item.high or not lists(standings, index) }
}

// Making each advised item exact, anywhere within its bounds, settles every verdict.
fn measure_the_advised<Score: Ordered + Copy>(
  before: [Item<Text, Score>],
  after: [Item<Text, Score>],
  places: Size,
  winner: Winner,
) -> (List<Standing<Text>>, Ranking<Text>) {
  claim if is_narrowing(before, after) {
    succeeds and if are_measured(result.0, after) { result.1.is_decided() }
  }

  first = rank(before, places, winner)
  second = rank(after, places, winner)
  advised = first.worth_measuring()
  prove if is_narrowing(before, after) and are_measured(advised, after) {
    every standing in second.standings { standing.verdict != :undecided }
  } by {
    prove every index, standing in first.standings {
      if standing.verdict == :undecided and not standing.is_exact { lists(advised, index) }
    }

    prove every index, standing in first.standings {
      if standing.verdict == :undecided { after[index].low == after[index].high }
    }

    prove every index, standing in second.standings { standing.verdict != :undecided } by {
      best = best_case_for(after, index, winner)
      worst = worst_case_for(after, index, winner)
      prove is_outcome(before, best) and is_outcome(before, worst)

      // The only scores that can still vary are those of items whose verdict was already certain.
      prove every other in 0..after.size {
        best[other] == worst[other]
          or (rank_for(best, other, winner) <= places) == (rank_for(worst, other, winner) <= places)
      }

      dropping_out_takes_a_change(best, worst, places, index, winner)
    }
  }

  (advised, second)
}

// Whether each of these standings' items has the bounds that it had before.
spec fn are_left_alone<Score: Ordered>(
  standings: [Standing<Text>],
  before: [Item<Text, Score>],
  after: [Item<Text, Score>],
) -> Bool {
  require after.size == before.size

  every index, item in after { item == before[index] or not lists(standings, index) }
}

// The advice misses nothing: narrowing only the items that it leaves out changes no verdict.
fn measure_the_others<Score: Ordered + Copy>(
  before: [Item<Text, Score>],
  after: [Item<Text, Score>],
  places: Size,
  winner: Winner,
) -> (Ranking<Text>, List<Standing<Text>>, Ranking<Text>) {
  claim if is_narrowing(before, after) {
    succeeds
      and if are_left_alone(result.1, before, after) {
        every index, was in result.0.standings { result.2.standings[index].verdict == was.verdict }
      }
  }

  first = rank(before, places, winner)
  second = rank(after, places, winner)
  advised = first.worth_measuring()
  prove if is_narrowing(before, after) and are_left_alone(advised, before, after) {
    every index, was in first.standings { second.standings[index].verdict == was.verdict }
  } by {
    prove every index, standing in first.standings {
      if standing.verdict == :undecided and not standing.is_exact { lists(advised, index) }
    }

    prove every index, standing in first.standings {
      if standing.verdict == :undecided {
        after[index].low == before[index].low and after[index].high == before[index].high
      }
    }

    prove every index, was in first.standings {
      second.standings[index].verdict == was.verdict
    } by {
      prove is_outcome(before, best_case_for(after, index, winner))
        and is_outcome(before, worst_case_for(after, index, winner))
      if was.verdict == :undecided {
        prove every other in 0..after.size {
          best_case_for(before, index, winner)[other] == best_case_for(after, index, winner)[other]
            or (rank_for(best_case_for(before, index, winner), other, winner) <= places)
              == (rank_for(best_case_for(after, index, winner), other, winner) <= places)
        }

        prove every other in 0..after.size {
          worst_case_for(before, index, winner)[other]
              == worst_case_for(after, index, winner)[other]
            or (rank_for(worst_case_for(before, index, winner), other, winner) <= places)
              == (rank_for(worst_case_for(after, index, winner), other, winner) <= places)
        }

        dropping_out_takes_a_change(
          best_case_for(before, index, winner),
          best_case_for(after, index, winner),
          places,
          index,
          winner,
        )
        dropping_out_takes_a_change(
          worst_case_for(after, index, winner),
          worst_case_for(before, index, winner),
          places,
          index,
          winner,
        )
      }
    }
  }

  (first, advised, second)
}

// Whether the item at index a finishes ahead of that at b, for any scores within the bounds.
spec fn is_always_ahead<Score: Ordered>(
  items: [Item<Text, Score>],
  a: Int,
  b: Int,
  winner: Winner,
) -> Bool {
  0 <= a < items.size and 0 <= b < items.size and every scores: List<Score> {
    if is_outcome(items, scores) { rank_for(scores, a, winner) < rank_for(scores, b, winner) }
  }
}

// Whether `upper` has the indexes of some of a tier's items but not all, and each of those always
// finishes ahead of the rest.
spec fn is_split<Score: Ordered>(
  items: [Item<Text, Score>],
  tier: [Standing<Text>],
  upper: [Int],
  winner: Winner,
) -> Bool {
  (any member in tier { upper.has(member.index) })
    and (any member in tier { not upper.has(member.index) })
    and every a in tier {
      every b in tier {
        if upper.has(a.index) and not upper.has(b.index) {
          is_always_ahead(items, a.index, b.index, winner)
        }
      }
    }
}

fn split_into_tiers<Score: Ordered + Copy>(
  items: [Item<Text, Score>],
  places: Size,
  winner: Winner,
) -> List<List<Standing<Text>>> {
  // Each item finishes ahead of all those in later tiers, whatever the scores turn out to be.
  claim if succeeds {
    every later in 0..result.size {
      every earlier in 0..later {
        every above in result[earlier] {
          every below in result[later] { is_always_ahead(items, above.index, below.index, winner) }
        }
      }
    }
  }

  // No tier could be split in two, however its items were shared out.
  claim if succeeds {
    every tier in result {
      every upper: List<Int> { not is_split(items, tier, upper, winner) }
    }
  }

  ranking = rank(items, places, winner)
  tiers = ranking.tiers()
  proof tiers_hold_the_standings(tiers, ranking.standings)
  prove every later in 0..tiers.size {
    every earlier in 0..later {
      every above in tiers[earlier] {
        every below in tiers[later] { is_always_ahead(items, above.index, below.index, winner) }
      }
    }
  }

  // Every other item is in an earlier tier or a later one, so none can come between a tier's items.
  prove every tier in tiers { stands_apart(items, tier, winner) }
  prove every tier in tiers {
    every upper: List<Int> { not is_split(items, tier, upper, winner) }
  } by {
    unbroken_tier_has_no_split(items, tier, upper, winner)
  }

  tiers
}

// Whether one item's low bound equals another's high bound, so that a tie decides a range.
spec fn have_touching_bounds<Score: Ordered>(items: [Item<Text, Score>]) -> Bool {
  any a in 0..items.size {
    any b in 0..items.size { a != b and items[a].low == items[b].high }
  }
}

// Ties aside, letting the lowest score win turns the table upside down.
fn turn_upside_down<Score: Ordered + Copy>(
  items: [Item<Text, Score>],
  places: Size,
) -> (Ranking<Text>, Ranking<Text>) {
  claim if bounds_are_valid(items) and not have_touching_bounds(items) {
    succeeds and every index, upright in result.0.standings {
      spec flipped = result.1.standings[index]
      flipped.best == items.size + 1 - upright.worst
        and flipped.worst == items.size + 1 - upright.best
    }
  }

  highest = rank(items, places)
  lowest = rank(items, places, winner: :lowest)
  prove every index, upright in highest.standings {
    if not have_touching_bounds(items) {
      lowest.standings[index].best + upright.worst == items.size + 1
        and lowest.standings[index].worst + upright.best == items.size + 1
    }
  } by {
    prove identical(best_case_for(items, index, :lowest), worst_case_for(items, index, :highest))
    prove identical(worst_case_for(items, index, :lowest), best_case_for(items, index, :highest))
    untied_rank_is_mirrored(best_case_for(items, index, :highest), index)
    untied_rank_is_mirrored(worst_case_for(items, index, :highest), index)
  }

  (highest, lowest)
}

// Generic code is only proved for the types that it's used with. So call each new law here, and
// it's proved for both Int and F64.
fn use_every_law<Score: Ordered + Copy>(
  before: [Item<Text, Score>],
  after: [Item<Text, Score>],
  places: Size,
  winner: Winner,
) {
  _ = rank_twice(before, after, places, winner)
  _ = read_verdicts(before, places, winner)
  _ = read_advice(before, places, winner)
  _ = measure_the_first(before, places, winner)
  _ = measure_the_advised(before, after, places, winner)
  _ = measure_the_others(before, after, places, winner)
  _ = split_into_tiers(before, places, winner)
  _ = turn_upside_down(before, places)
}

pub fn use_with_ints(
  before: [Item<Text, Int>],
  after: [Item<Text, Int>],
  places: Size,
  winner: Winner,
) {
  use_every_law(before, after, places, winner)
}

pub fn use_with_floats(
  before: [Item<Text, F64>],
  after: [Item<Text, F64>],
  places: Size,
  winner: Winner,
) {
  use_every_law(before, after, places, winner)
}

data Season { wins: Int, average: F64, name: Text }
Season is Ordered

// An importer that relies on `rank` proves its claims again, for its own type of score. So they're
// proved here for each way to build a score out of parts, with floats and without.
pub fn use_with_compound_scores(places: Size, winner: Winner) {
  _ = read_advice<[Int; 3]>([], places, winner)
  _ = read_advice<[F64; 3]>([], places, winner)
  _ = read_advice<List<Text>>([], places, winner)
  _ = read_advice<List<F64>>([], places, winner)
  _ = read_advice<List<List<F64>>>([], places, winner)
  _ = read_advice<(Int, List<(Int, Int)>)>([], places, winner)
  _ = read_advice<Season>([], places, winner)
}
