// Terms and lemmas for the proofs in advice.stet.

part of rankbounds

// Whether the items' bounds are valid, and there's a standing for each, in the same order.
spec fn are_standings_of<Id, Score: Ordered>(
  standings: [Standing<Id>],
  items: [Item<Id, Score>],
) -> Bool {
  bounds_are_valid(items)
    and standings.size == items.size
    and every index, standing in standings { standing.index == index }
}

// Whether, of any two items that are worth measuring, one whose turn is no later is due first.
spec fn are_turns_of<Id, Score: Ordered>(
  turns: [Size],
  items: [Item<Id, Score>],
  standings: [Standing<Id>],
  places: Int,
  winner: Winner,
) -> Bool {
  every i, a in standings {
    every j, b in standings {
      if i != j and a.is_worth_measuring() and b.is_worth_measuring() and turns[i] <= turns[j] {
        has_earlier_turn(items, a, b, places, winner)
      }
    }
  }
}

// This is `is_first_by_bounds` for two indexes. It's opaque, so that a proof about a whole list
// doesn't take each score apart, which would stop the release of an importer with compound scores.
spec fn is_sorted_pair<Id, Score: Ordered>(
  items: [Item<Id, Score>],
  standings: [Standing<Id>],
  first: Int,
  second: Int,
  places: Int,
  winner: Winner,
) -> Bool {
  opaque
  0 <= first < standings.size
    and 0 <= second < standings.size
    and standings[first].index < items.size
    and standings[second].index < items.size
    and is_first_by_bounds(items, standings[first], standings[second], places, winner)
}

// Whether these are in the order that their items were given, and free of NaN.
spec fn are_ready_to_sort<Score: Ordered>(marks: [Mark<Score>]) -> Bool {
  marks.strictly_sorted((a, b) => a.index < b.index) and have_no_nan(marks)
}

spec fn are_best_first<Score: Ordered>(marks: [Mark<Score>], winner: Winner) -> Bool {
  every later in 0..marks.size {
    every earlier in 0..later { mark_beats(marks[earlier], marks[later], winner) }
  }
}

// Whether these are the original marks, by rising score, with equal ones in the order they had.
spec fn is_stable_sort<Score: Ordered>(marks: [Mark<Score>], original: [Mark<Score>]) -> Bool {
  opaque
  have_no_nan(marks)
    and marks.sorted((a, b) => a.score < b.score)
    and keeps_ties(marks, original, (a, b) => a.score < b.score)
}

// Sorting marks that are in the order given puts the lowest first. Sorting them from the opposite
// order puts the highest last.
proof fn stable_sort_follows_tie_rule<Score: Ordered>(
  marks: [Mark<Score>],
  original: [Mark<Score>],
) {
  claim every later in 0..marks.size {
    every earlier in 0..later {
      if is_stable_sort(marks, original) {
        is_kept_in_order(marks[earlier], marks[later], original)
      }
    }
  } by {
    pair_is_kept_in_order(marks, original, earlier, later)
  }
}

spec fn is_kept_in_order<Score: Ordered>(
  a: Mark<Score>,
  b: Mark<Score>,
  original: [Mark<Score>],
) -> Bool {
  (if original.strictly_sorted((x, y) => x.index < y.index) { mark_beats(a, b, :lowest) })
    and if original.strictly_sorted((x, y) => x.index > y.index) { mark_beats(b, a, :highest) }
}

proof fn pair_is_kept_in_order<Score: Ordered>(
  marks: [Mark<Score>],
  original: [Mark<Score>],
  earlier: Int,
  later: Int,
) {
  require is_stable_sort(marks, original), 0 <= earlier < later < marks.size

  spec (a, b) = (marks[earlier], marks[later])
  claim is_kept_in_order(a, b, original)

  // These steps shorten the search, for importers with deeply nested scores.
  unfold is_stable_sort(marks, original)

  // The sort is stable, so two scores that aren't in rising order kept their places.
  tied_items_kept_order(marks, original, earlier, later, (x, y) => x.score < y.score)

  // Such scores are equal.
  is_better_goes_one_way(a.score, b.score, :lowest)

  // That leaves the two cases of the tie rule.
  prove a.score < b.score or (a.score == b.score and appears_before(original, a, b))
}

// The bound that an item is sorted by.
spec fn sorting_bound<Id, Score>(item: Item<Id, Score>, lean_out: Bool, winner: Winner) -> Score {
  if lean_out { best_score(item, winner) } else { worst_score(item, winner) }
}

// Those that lean out come first, by best bound. The rest start from the other end.
proof fn marks_order_their_items<Id, Score: Ordered>(
  items: [Item<Id, Score>],
  standings: [Standing<Id>],
  first: Mark<Score>,
  second: Mark<Score>,
  places: Int,
  winner: Winner,
) {
  require are_standings_of(standings, items),
    0 <= first.index < items.size,
    0 <= second.index < items.size

  spec (a, b) = (standings[first.index], standings[second.index])

  require identical(first.score, sorting_bound(items[first.index], leans_out(a, places), winner))
  require identical(second.score, sorting_bound(items[second.index], leans_out(b, places), winner))
  require if leans_out(a, places) != leans_out(b, places) {
    leans_out(a, places)
  } else if leans_out(a, places) == (winner == :highest) {
    mark_beats(first, second, :highest)
  } else {
    mark_beats(first, second, :lowest)
  }

  claim is_sorted_pair(items, standings, first.index, second.index, places, winner)
}

// Whether these are the sorting bounds of the items that lean one way, in the order given.
spec fn are_marks_of<Id, Score: Ordered>(
  marks: [Mark<Score>],
  items: [Item<Id, Score>],
  standings: [Standing<Id>],
  places: Int,
  winner: Winner,
  lean_out: Bool,
) -> Bool {
  require standings.size <= items.size

  marks.strictly_sorted((a, b) => a.index < b.index)
    and (every mark in marks {
      0 <= mark.index < standings.size
        and leans_out(standings[mark.index], places) == lean_out
        and identical(mark.score, sorting_bound(items[mark.index], lean_out, winner))
    })
    and every index, standing in standings {
      if standing.is_worth_measuring() and leans_out(standing, places) == lean_out {
        any mark in marks { mark.index == index }
      }
    }
}

// Whether the idle items come last, and any two others, or any two idle ones, kept their order.
spec fn has_idle_last(order: [Int], original: [Int], idle: [Bool]) -> Bool {
  (every index in order { 0 <= index < idle.size }) and every later in 0..order.size {
    every earlier in 0..later {
      spec (a, b) = (order[earlier], order[later])
      if idle[a] == idle[b] { appears_before(original, a, b) } else { idle[b] }
    }
  }
}

proof fn idle_last_is_turn_order<Id, Score: Ordered>(
  items: [Item<Id, Score>],
  standings: [Standing<Id>],
  idle: [Bool],
  by_bounds: [Int],
  order: [Int],
  places: Int,
  winner: Winner,
) {
  require are_standings_of(standings, items), says_who_is_idle(idle, items, winner)
  require has_idle_last(order, by_bounds, idle),
    every later in 0..by_bounds.size {
      every earlier in 0..later {
        is_sorted_pair(items, standings, by_bounds[earlier], by_bounds[later], places, winner)
      }
    }

  claim every later in 0..order.size {
    every earlier in 0..later {
      has_earlier_turn(items, standings[order[earlier]], standings[order[later]], places, winner)
    }
  } by {
    // Two items that are both idle, or both not, are still in the order of their bounds.
    prove idle[order[earlier]] != idle[order[later]]
      or is_sorted_pair(items, standings, order[earlier], order[later], places, winner)
  }
}
