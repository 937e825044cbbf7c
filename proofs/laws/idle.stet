// Lemmas for proved.stet, which show that the first advised item is never idle. An idle item can
// only be undecided if it lies within a rival's bounds. That rival isn't idle, and its range is at
// least as wide, so it's advised earlier.

part of proved

// Whether a rival isn't idle or exact, and can finish as high as the item does in the first
// outcome, and as low as it does in the second.
spec fn is_wider_rival<Score: Ordered>(
  items: [Item<Text, Score>],
  first: [Score],
  second: [Score],
  index: Int,
  other: Int,
  winner: Winner,
) -> Bool {
  require 0 <= index < items.size,
    0 <= other < items.size,
    first.size == items.size,
    second.size == items.size

  not is_idle(items, other, winner)
    and items[other].low != items[other].high
    and rank_for(best_case_for(items, other, winner), other, winner)
      <= rank_for(first, index, winner)
    and rank_for(second, index, winner)
      <= rank_for(second.with_item_at(other, worst_score(items[other], winner)), other, winner)
}

proof fn idle_has_wider_rival<Score: Ordered>(
  items: [Item<Text, Score>],
  first: [Score],
  second: [Score],
  index: Int,
  winner: Winner,
) {
  require bounds_are_valid(items), is_outcome(items, first), is_outcome(items, second)
  require 0 <= index < items.size, is_idle(items, index, winner)
  require rank_for(first, index, winner) < rank_for(second, index, winner)
  claim any other in 0..items.size { is_wider_rival(items, first, second, index, other, winner) }

  someone_passes(first, second, index, winner)
  prove every other in 0..items.size {
    if passes(first, second, index, other, winner) {
      is_wider_rival(items, first, second, index, other, winner)
    }
  } by {
    passing_rival_is_wider(items, first, second, index, other, winner)
  }
}

// Whether a rival is ahead of an item in the second outcome, and not in the first.
spec fn passes<Score: Ordered>(
  first: [Score],
  second: [Score],
  index: Int,
  other: Int,
  winner: Winner,
) -> Bool {
  require 0 <= index < first.size, 0 <= other < first.size, second.size == first.size

  beats(second[other], other, second[index], index, winner)
    and not beats(first[other], other, first[index], index, winner)
}

proof fn someone_passes<Score: Ordered>(
  first: [Score],
  second: [Score],
  index: Int,
  winner: Winner,
) {
  require 0 <= index < first.size, second.size == first.size
  require rank_for(first, index, winner) < rank_for(second, index, winner)
  claim any other in 0..first.size { passes(first, second, index, other, winner) }

  rank_counts_those_ahead(first, index, winner)
  rank_counts_those_ahead(second, index, winner)
}

proof fn passing_rival_is_wider<Score: Ordered>(
  items: [Item<Text, Score>],
  first: [Score],
  second: [Score],
  index: Int,
  other: Int,
  winner: Winner,
) {
  require bounds_are_valid(items), is_outcome(items, first), is_outcome(items, second)
  require 0 <= index < items.size, 0 <= other < items.size, is_idle(items, index, winner)
  require passes(first, second, index, other, winner)
  claim is_wider_rival(items, first, second, index, other, winner)

  (own, rival) = (items[index], items[other])
  unfold is_idle(items, index, winner)
  prove beats(best_score(rival, winner), other, best_score(own, winner), index, winner)
  prove beats(worst_score(own, winner), index, worst_score(rival, winner), other, winner)
  prove not is_idle(items, other, winner) by { unfold is_idle(items, other, winner) }
  prove rank_for(best_case_for(items, other, winner), other, winner)
    <= rank_for(first, index, winner)
  dropping_behind(second, index, other, worst_score(rival, winner), winner)
}

// A rival that drops from ahead of an item to behind it finishes no higher than that item did.
proof fn dropping_behind<Score: Ordered>(
  scores: [Score],
  index: Int,
  other: Int,
  score: Score,
  winner: Winner,
) {
  require 0 <= index < scores.size, 0 <= other < scores.size, other != index
  require have_no_nan(scores), score == score, beats(scores[index], index, score, other, winner)

  spec after = scores.with_item_at(other, score)
  claim rank_for(scores, index, winner) <= rank_for(after, other, winner)

  rank_counts_those_ahead(scores, index, winner)
  rank_counts_those_ahead(after, index, winner)
  rank_counts_those_ahead(after, other, winner)
  prove rank_for(scores, index, winner) <= rank_for(after, index, winner) + 1
  prove rank_for(after, index, winner) <= rank_for(after, other, winner)
  ranks_are_distinct(after, winner)
}

// Whether some item that isn't idle or exact has a range that covers this one's.
spec fn has_wider_range<Score: Ordered>(
  items: [Item<Text, Score>],
  standings: [Standing<Text>],
  own: Standing<Text>,
  winner: Winner,
) -> Bool {
  require standings.size == items.size

  any other, standing in standings {
    standing.best <= own.best
      and own.worst <= standing.worst
      and not standing.is_exact
      and not is_idle(items, other, winner)
  }
}

proof fn idle_has_wider_range<Score: Ordered>(
  items: [Item<Text, Score>],
  standings: [Standing<Text>],
  index: Int,
  winner: Winner,
) {
  require bounds_are_valid(items), standings.size == items.size
  require every at, standing in standings {
    standing.index == at
      and is_range_of(items, at, standing.best, standing.worst, winner)
      and standing.is_exact == (items[at].low == items[at].high)
  }

  require 0 <= index < items.size,
    standings[index].best < standings[index].worst,
    is_idle(items, index, winner)
  claim has_wider_range(items, standings, standings[index], winner)

  own = standings[index]
  (first, second) = (best_case_for(items, index, winner), worst_case_for(items, index, winner))
  idle_has_wider_rival(items, first, second, index, winner)
  prove every other, standing in standings {
    if is_wider_rival(items, first, second, index, other, winner) {
      standing.best <= own.best and own.worst <= standing.worst
    }
  } by {
    cases_are_extremes(items, second.with_item_at(other, worst_score(items[other], winner)), winner)
  }
}

// The same holds with a total, since the rival's best and worst endings fit within it.
proof fn idle_has_wider_range_with_total(
  items: [Item<Text, Int>],
  total: Int,
  standings: [Standing<Text>],
  index: Int,
) {
  require counts_are_valid(items), pool_of(items, total) >= 0, standings.size == items.size
  require every at, standing in standings {
    is_best_rank(items, total, at, standing.best)
      and is_worst_rank(items, total, at, standing.worst)
      and standing.is_exact == (reach_of(items, total, at) == items[at].low)
  }

  spec reachable = within_reach(items, total)

  require 0 <= index < items.size,
    standings[index].best < standings[index].worst,
    is_idle(reachable, index, :highest)

  claim has_wider_range(reachable, standings, standings[index], :highest)

  own = standings[index]
  prove every first: List<Int> {
    every second: List<Int> {
      if is_ending(items, total, first)
          and rank_of(first, index) == own.best
          and is_ending(items, total, second)
          and rank_of(second, index) == own.worst {
        has_wider_range(reachable, standings, own, :highest)
      }
    }
  } by {
    idle_has_wider_rival(reachable, first, second, index, :highest)
    prove every other, standing in standings {
      if is_wider_rival(reachable, first, second, index, other, :highest) {
        standing.best <= own.best and own.worst <= standing.worst
      }
    } by {
      endings_bound_range(items, total, second, other, standing.best, standing.worst)
    }
  }
}

proof fn endings_bound_range(
  items: [Item<Text, Int>],
  total: Int,
  scores: [Int],
  index: Int,
  best: Int,
  worst: Int,
) {
  require fit_in_a_list(items), counts_are_valid(items), pool_of(items, total) >= 0
  require 0 <= index < items.size, is_ending(items, total, scores)
  require is_best_rank(items, total, index, best), is_worst_rank(items, total, index, worst)

  spec at_reach = best_case_for(within_reach(items, total), index, :highest)
  spec at_low = scores.with_item_at(index, items[index].low)
  claim best <= rank_of(at_reach, index) and rank_of(at_low, index) <= worst

  prove is_ending(items, total, at_reach) and is_ending(items, total, at_low)
}

// An idle item isn't first in the advice if one that isn't idle has a range that covers its own.
proof fn wider_comes_first<Score: Ordered>(
  items: [Item<Text, Score>],
  standings: [Standing<Text>],
  advised: [Standing<Text>],
  places: Int,
  winner: Winner,
) {
  require standings.size == items.size, advised.size > 0
  require every index, standing in standings {
    standing.index == index
      and (standing.verdict == :undecided) == (standing.best <= places < standing.worst)
  }

  require is_permutation(
    advised,
    standings.filter(it => it.verdict == :undecided and not it.is_exact),
  )
  require every it in advised { it.index < items.size }
  require every later in 1..advised.size {
    is_advised_before_for(items, advised[0], advised[later], places, winner)
  }

  require has_wider_range(items, standings, advised[0], winner)
  claim not is_idle(items, advised[0].index, winner)

  first = advised[0]
  prove every standing in standings {
    if standing.best <= first.best and first.worst <= standing.worst {
      ranks_to_lose(first, places) <= ranks_to_lose(standing, places)
    }
  } by {
    count_ranks_around(first.best, first.worst + 1, places)
    count_ranks_around(standing.best, standing.worst + 1, places)
  }
}

// An item that isn't idle has a different range at its low bound than at its high one.
proof fn crossing_changes_range<Score: Ordered>(
  items: [Item<Text, Score>],
  at_low: [Item<Text, Score>],
  at_high: [Item<Text, Score>],
  index: Int,
  winner: Winner,
) {
  require bounds_are_valid(items), 0 <= index < items.size, not is_idle(items, index, winner)
  require identical(at_low, items.with_item_at(index, Item {
    ..items[index],
    high: items[index].low,
  }))

  require identical(at_high, items.with_item_at(index, Item {
    ..items[index],
    low: items[index].high,
  }))

  claim rank_for(best_case_for(at_low, index, winner), index, winner)
      != rank_for(best_case_for(at_high, index, winner), index, winner)
    or rank_for(worst_case_for(at_low, index, winner), index, winner)
      != rank_for(worst_case_for(at_high, index, winner), index, winner)

  (better, worse) = if winner == :highest { (at_high, at_low) } else { (at_low, at_high) }
  unfold is_idle(items, index, winner)
  passing_lowers_rank(
    best_case_for(better, index, winner),
    best_case_for(worse, index, winner),
    index,
    winner,
  )
  passing_lowers_rank(
    worst_case_for(better, index, winner),
    worst_case_for(worse, index, winner),
    index,
    winner,
  )
}

// If only one item's score gets worse, and a rival passes it, its rank is worse.
proof fn passing_lowers_rank<Score: Ordered>(
  first: [Score],
  second: [Score],
  index: Int,
  winner: Winner,
) {
  require 0 <= index < first.size, second.size == first.size
  require every other in 0..first.size { other == index or identical(first[other], second[other]) }
  require if winner == :highest {
    first[index] >= second[index]
  } else {
    first[index] <= second[index]
  }

  claim every other in 0..first.size {
    if passes(first, second, index, other, winner) {
      rank_for(first, index, winner) < rank_for(second, index, winner)
    }
  }
}
