// Peers are advised items that lean the same way, and are as far from a verdict. This shows that
// being idle doesn't move an item past a peer with a different bound. A rival on that side of an
// idle item lies wholly beyond it, so its distance is different, and it's no peer.
//
// An importer needs this to claim that, with one place, the first advised item has the highest high
// bound. That doesn't follow from `is_advised_before` alone.

part of rankbounds

// Whether any two peers take their turns in the order of their bounds.
spec fn peers_are_in_order<Id, Score: Ordered>(
  turns: [Size],
  items: [Item<Id, Score>],
  standings: [Standing<Id>],
  places: Int,
  winner: Winner,
) -> Bool {
  every i, a in standings {
    every j, b in standings {
      if i != j and a.is_worth_measuring() and b.is_worth_measuring() and turns[i] <= turns[j] {
        may_precede_peer(items, a, b, places, winner)
      }
    }
  }
}

// Whether the bounds let `a` come before `b`, if they're peers. Two that lean in and have the same
// worst bound may come in either order, since the idle one may have been listed first.
spec fn may_precede_peer<Id, Score: Ordered>(
  items: [Item<Id, Score>],
  a: Standing<Id>,
  b: Standing<Id>,
  places: Int,
  winner: Winner,
) -> Bool {
  require a.index < items.size, b.index < items.size

  (worst_a, worst_b) = (worst_score(items[a.index], winner), worst_score(items[b.index], winner))
  if leans_out(a, places) != leans_out(b, places) {
    true
  } else if leans_out(a, places) {
    a.best != b.best or is_first_by_bounds(items, a, b, places, winner)
  } else {
    a.worst != b.worst or worst_a == worst_b or is_better(worst_b, worst_a, winner)
  }
}

// Whether the item at index a is ahead of that at b, even at its worst bound against b's best.
spec fn is_wholly_ahead<Id, Score: Ordered>(
  items: [Item<Id, Score>],
  a: Int,
  b: Int,
  winner: Winner,
) -> Bool {
  require 0 <= a < items.size, 0 <= b < items.size

  beats(worst_score(items[a], winner), a, best_score(items[b], winner), b, winner)
}

// Whether an item that's wholly ahead of another has a better best rank, and a better worst one.
spec fn ranges_follow_bounds<Id, Score: Ordered>(
  items: [Item<Id, Score>],
  standings: [Standing<Id>],
  winner: Winner,
) -> Bool {
  require standings.size == items.size

  every i, a in standings {
    every j, b in standings {
      if is_wholly_ahead(items, i, j, winner) { a.best < b.best and a.worst < b.worst }
    }
  }
}

proof fn idleness_reorders_no_peers<Id, Score: Ordered>(
  turns: [Size],
  items: [Item<Id, Score>],
  standings: [Standing<Id>],
  places: Int,
  winner: Winner,
) {
  require are_standings_of(standings, items), turns.size == items.size
  require are_turns_of(turns, items, standings, places, winner)
  require ranges_follow_bounds(items, standings, winner)
  claim peers_are_in_order(turns, items, standings, places, winner)

  prove every i, a in standings {
    every j, b in standings {
      if i != j and has_earlier_turn(items, a, b, places, winner) {
        may_precede_peer(items, a, b, places, winner)
      }
    }
  } by {
    earlier_turn_suits_peer(items, a, b, places, winner)
  }
}

proof fn earlier_turn_suits_peer<Id, Score: Ordered>(
  items: [Item<Id, Score>],
  a: Standing<Id>,
  b: Standing<Id>,
  places: Int,
  winner: Winner,
) {
  require bounds_are_valid(items), a.index < items.size, b.index < items.size, a.index != b.index
  require if is_wholly_ahead(items, b.index, a.index, winner) { b.best < a.best }
  require if is_wholly_ahead(items, a.index, b.index, winner) { a.worst < b.worst }
  require has_earlier_turn(items, a, b, places, winner)
  claim may_precede_peer(items, a, b, places, winner)

  if is_idle(items, b.index, winner) {
    unfold is_idle(items, b.index, winner)
    rival_is_beyond_idle(items[a.index], a.index, items[b.index], b.index, winner)
  }
}

// Each bound of a rival is ahead of both of an idle item's, or behind both.
proof fn rival_is_beyond_idle<Id, Score: Ordered>(
  rival: Item<Id, Score>,
  other: Int,
  idle: Item<Id, Score>,
  index: Int,
  winner: Winner,
) {
  spec (best, worst) = (best_score(idle, winner), worst_score(idle, winner))
  spec (rival_best, rival_worst) = (best_score(rival, winner), worst_score(rival, winner))

  require other != index, best == best, rival_best == rival_best, rival_worst == rival_worst
  require not can_cross(idle, index, rival_best, other, winner)
  require not can_cross(idle, index, rival_worst, other, winner)

  claim beats(worst, index, rival_best, other, winner)
    or if rival_best == best { other < index } else { is_better(rival_best, best, winner) }
  claim beats(rival_worst, other, best, index, winner)
    or rival_worst == worst
    or is_better(worst, rival_worst, winner)
}

proof fn wholly_ahead_ranks_higher<Id, Score: Ordered>(
  items: [Item<Id, Score>],
  scores: [Score],
  a: Int,
  b: Int,
  winner: Winner,
) {
  require is_outcome(items, scores), 0 <= a < items.size, 0 <= b < items.size
  require is_wholly_ahead(items, a, b, winner)
  claim rank_for(scores, a, winner) < rank_for(scores, b, winner)

  still_beats(
    worst_score(items[a], winner),
    scores[a],
    a,
    best_score(items[b], winner),
    scores[b],
    b,
    winner,
  )
  rank_counts_those_ahead(scores, a, winner)
  rank_counts_those_ahead(scores, b, winner)
  fewer_are_ahead(scores, a, b, winner)
}

proof fn fewer_are_ahead<Score: Ordered>(scores: [Score], a: Int, b: Int, winner: Winner) {
  require 0 <= a < scores.size, 0 <= b < scores.size, beats(scores[a], a, scores[b], b, winner)
  claim range_list(0, scores.size).count(other => beats(scores[other], other, scores[a], a, winner))
    < range_list(0, scores.size).count(other => beats(scores[other], other, scores[b], b, winner))

  // Whoever beats the first item beats the second.
  prove every other, score in scores {
    if beats(score, other, scores[a], a, winner) { beats(score, other, scores[b], b, winner) }
  } by {
    // Citing this law spares the prover from taking the scores apart.
    beats_carries_over(score, other, scores[a], a, scores[b], b, winner)
  }

  count_differs_at(
    range_list(0, scores.size),
    a,
    other => other == a or beats(scores[other], other, scores[a], a, winner),
    other => beats(scores[other], other, scores[a], a, winner),
  )
}

proof fn true_ranges_follow_bounds<Id, Score: Ordered>(
  items: [Item<Id, Score>],
  standings: [Standing<Id>],
  winner: Winner,
) {
  require are_standings_of(standings, items)
  require every index, it in standings { is_range_of(items, index, it.best, it.worst, winner) }
  claim ranges_follow_bounds(items, standings, winner)

  prove every i, a in standings {
    every j, b in standings {
      if is_wholly_ahead(items, i, j, winner) { a.best < b.best and a.worst < b.worst }
    }
  } by {
    cases_are_extremes(items, best_case_for(items, j, winner), winner)
    cases_are_extremes(items, worst_case_for(items, i, winner), winner)

    // The first item is ahead in the second's best case.
    wholly_ahead_ranks_higher(items, best_case_for(items, j, winner), i, j, winner)

    // It's ahead in its own worst case too.
    wholly_ahead_ranks_higher(items, worst_case_for(items, i, winner), i, j, winner)
  }
}

proof fn pooled_ranges_follow_bounds<Id>(
  items: [Item<Id, Int>],
  total: Int,
  standings: [Standing<Id>],
) {
  require counts_are_valid(items), pool_of(items, total) >= 0, standings.size == items.size
  require every index, it in standings {
    is_best_rank(items, total, index, it.best) and is_worst_rank(items, total, index, it.worst)
  }

  spec reachable = within_reach(items, total)
  claim ranges_follow_bounds(reachable, standings, :highest)

  prove every i, a in standings {
    every j, b in standings {
      if is_wholly_ahead(reachable, i, j, :highest) { a.best < b.best and a.worst < b.worst }
    }
  } by {
    prove every scores: List<Int> {
      if is_ending(items, total, scores) { rank_of(scores, i) < rank_of(scores, j) }
    } by {
      endings_are_within_reach(items, total, scores)
      wholly_ahead_ranks_higher(reachable, scores, i, j, :highest)
    }
  }
}
