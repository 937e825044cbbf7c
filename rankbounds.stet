// Ranks items whose scores are only known to lie between two bounds.
//
// A higher score ranks higher, unless `rank` is told that the lowest wins, and rank 1 is the top.
// Either way, of two equal scores, the item that is listed first ranks higher, so no two items ever
// share a rank.

pub module

part advice, bounds, totals, worst

// The definitions that the claims are written in.
part meaning/ranks, meaning/tiers, meaning/advice, meaning/totals

// The lemmas that the code's own claims need. An importer's release proves these again.
part proofs/code/advice, proofs/code/bounds, proofs/code/peers, proofs/code/ranks
part proofs/code/totals, proofs/code/worst

must not panic

import ./chase { Chase }
import ./marks {
  Mark, SortedMarks, beats, beats_carries_over, beats_goes_one_way, have_no_nan, is_ahead,
  is_as_good, is_better, is_better_goes_one_way, mark_beats, scores_can_be_sorted, still_beats,
  votes_to_pass, worst_is_not_ahead,
}
import ./proofs/code/costs {
  add_up_by_index, are_among, are_by_index, cost, each_is_there_once, times_in, total_cost,
}

// Something to rank, whose final score will be from low to high, both included. The id is only a
// label, which is copied to the item's Standing.
pub data Item<Id, Score> { id: Id, low: Score, high: Score }

// Which score finishes ahead: `:highest`, as with votes, or `:lowest`, as with lap times.
pub type Winner = marks.Winner

// Whether an item makes the top places: whatever happens, never, or depending on the final scores.
pub type Verdict = certainly_in | certainly_out | undecided

// Where one item can finish.
pub data Standing<Id> {
  id: Id,
  index: Size,  // The item's position in the list that was ranked.
  best: Size,
  worst: Size,
  verdict: Verdict,
  is_exact: Bool,  // It has only one possible score, so there's nothing left to measure.
}

// The item at this index has a low bound above its high one, or a bound that is NaN.
pub data InvalidBounds { index: Int }

InvalidBounds is Shown {
  fn text(self) -> Text {
    "the item at index {@index} has a low bound above its high one, or a bound that is NaN"
  }
}

// The standings are in the order that the items were given.
pub type Ranking<Id> {
  pub readonly places: Size,
  pub readonly standings: List<Standing<Id>>,

  // Each item's turn in the advice, among those as far from a verdict. The lower turn goes first.
  turns: List<Size>,
} where turns.size == standings.size
  // An importer's release proves these for its own type of score, so keep them simple. One such as
  // best <= worst rests on the whole proof of the ranges, which isn't found for every type.
  claim every index, standing in @standings { standing.index == index }
  claim every standing in @standings {
    if standing.verdict == :undecided { standing.best <= @places < standing.worst }
  }

// This lets importers compare rankings, despite the private field. Equal ones give the same advice.
Ranking is Equal

// Works out the best and the worst rank of each item, and whether it makes the top `places`. It
// takes O(n log n) time. Whichever score wins, an item's low bound is its smaller one.
pub fn rank<Id: Copy, Score: Ordered + Copy>(
  items: [Item<Id, Score>],
  places: Size,
  winner: Winner = :highest,
) -> Ranking<Id> fails InvalidBounds {
  claim fails == not bounds_are_valid(items)

  // A failure names the first item that's at fault.
  claim if fails InvalidBounds { index } {
    0 <= index < items.size
      and bounds_are_valid(items[..index])
      and not bounds_are_valid([items[index]])
  }

  claim if succeeds {
    result.places == places and result.standings.size == items.size
  }

  claim if succeeds {
    every index, standing in result.standings {
      standing.index == index
        and identical(standing.id, items[index].id)
        and standing.is_exact == (items[index].low == items[index].high)
    }
  }

  // Whatever the scores turn out to be, each item's rank is in its range.
  claim if succeeds {
    every scores: List<Score> {
      if is_outcome(items, scores) {
        every index, standing in result.standings {
          standing.best <= rank_for(scores, index, winner) <= standing.worst
        }
      }
    }
  }

  // Both ends of each range are reached, by scores that are within the bounds.
  claim if succeeds {
    every index, standing in result.standings {
      is_outcome(items, best_case_for(items, index, winner))
        and standing.best == rank_for(best_case_for(items, index, winner), index, winner)
        and is_outcome(items, worst_case_for(items, index, winner))
        and standing.worst == rank_for(worst_case_for(items, index, winner), index, winner)
    }
  }

  // A certain verdict holds in every outcome, and an undecided item can really go either way.
  claim if succeeds {
    every index, standing in result.standings {
      match standing.verdict {
        :certainly_in => every scores: List<Score> {
          if is_outcome(items, scores) { rank_for(scores, index, winner) <= places }
        }
        :certainly_out => every scores: List<Score> {
          if is_outcome(items, scores) { rank_for(scores, index, winner) > places }
        }
        :undecided => rank_for(best_case_for(items, index, winner), index, winner)
          <= places
          < rank_for(worst_case_for(items, index, winner), index, winner)
      }
    }
  }

  // From this, proved.stet shows that the advice is in order.
  claim if succeeds {
    are_turns_of(result.turns, items, result.standings, places, winner)
  }

  // Idle or not, peers go by their bounds. proofs/code/peers.stet says why importers need this.
  claim if succeeds {
    peers_are_in_order(result.turns, items, result.standings, places, winner)
  }

  if items.find_where(item => not item.has_valid_bounds()) is some(index) {
    fail InvalidBounds { index }
  }

  bounds = Bounds.of(items, winner)
  ranking = ranking_of(
    items,
    rank_ranges(items, bounds, winner),
    find_idle(items, bounds, winner),
    places,
    winner,
  )
  prove every scores: List<Score> {
    if is_outcome(items, scores) {
      every index, standing in ranking.standings {
        standing.best <= rank_for(scores, index, winner) <= standing.worst
      }
    }
  } by {
    cases_are_extremes(items, scores, winner)
  }

  proof true_ranges_follow_bounds(items, ranking.standings, winner)
  proof idleness_reorders_no_peers(ranking.turns, items, ranking.standings, places, winner)

  ranking
}

// The items that have this verdict, in the order that they were given.
pub fn Ranking.with_verdict<Id: Copy>(self, verdict: Verdict) -> List<Standing<Id>> {
  claim identical(result, @standings.filter(it => it.verdict == verdict))

  @standings.filter(standing => standing.verdict == verdict)
}

// Whether it's known who makes the top places. Their order may still be open.
pub fn Ranking.is_decided(self) -> Bool {
  claim result == every standing in @standings { standing.verdict != :undecided }

  @standings.all(standing => standing.verdict != :undecided)
}

// Splits the items into as many tiers as it can, top tier first, so that each item is sure to
// finish ahead of all those in later tiers. A tier is listed by best rank, and then as the items
// were given.
pub fn Ranking.tiers<Id: Copy>(self) -> List<List<Standing<Id>>> {
  claim is_permutation(result.flat_map(tier => tier), @standings)
  claim are_in_settled_order(result)
  claim every tier in result { is_unbroken(tier) }
  claim every tier in result { tier.strictly_sorted((a, b) => is_listed_before(a, b)) }

  var by_best = copy @standings
  by_best.sort_by_int(standing => standing.best)

  var tiers = List<List<Standing<Id>>>(), worst_so_far = 0
  spec sorted = by_best
  prove sorted.strictly_sorted((a, b) => is_listed_before(a, b))
  for at, standing in take by_best {
    invariant identical(tiers.flat_map(tier => tier), sorted[..at])
    invariant are_in_settled_order(tiers)
    invariant every tier in tiers {
      every member in tier { member.worst <= worst_so_far }
    }

    invariant every earlier in 0..tiers.size - 1 {
      every member in tiers[earlier] { at == sorted.size or member.worst < sorted[at].best }
    }

    invariant every tier in tiers { is_unbroken(tier) }
    invariant every tier in tiers { tier.strictly_sorted((a, b) => is_listed_before(a, b)) }
    invariant every tier in tiers {
      every member in tier { at == sorted.size or is_listed_before(member, sorted[at]) }
    }

    invariant if tiers.is_empty() { worst_so_far == 0 }
    invariant if 0 < at < sorted.size and sorted[at].best <= worst_so_far {
      any member in tiers[tiers.size - 1] { member.worst == worst_so_far }
    }

    if tiers.is_empty() or standing.best > worst_so_far { tiers.push([]) }
    worst_so_far = max(worst_so_far, standing.worst)
    tiers[tiers.size - 1].push(standing)
  }

  tiers
}

// All the rest of a ranking follows from each item's best and worst rank, and whether it's idle.
fn ranking_of<Id: Copy, Score: Ordered + Copy>(
  items: [Item<Id, Score>],
  ranges: [(Size, Size)],
  idle: [Bool],
  places: Size,
  winner: Winner,
) -> Ranking<Id> {
  require ranges.size == items.size, idle.size == items.size

  standings = List.filled_by(items.size, index => {
    item = items[index]
    (best, worst) = ranges[index]
    verdict = verdict_of(best, worst, places)
    Standing { id: item.id, index, best, worst, verdict, is_exact: item.low == item.high }
  })

  turns = turns_of(items, standings, idle, places, winner)
  Ranking { places, standings, turns }
}

fn verdict_of(best: Size, worst: Size, places: Size) -> Verdict {
  if worst <= places { :certainly_in } else if best > places { :certainly_out } else { :undecided }
}

// A NaN isn't equal to itself. Testing for that finds one inside a tuple too, where <= may not
// look.
fn Item.has_valid_bounds<Id, Score: Ordered>(self) -> Bool {
  @low <= @high and @low == @low and @high == @high
}
