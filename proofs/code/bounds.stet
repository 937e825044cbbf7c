// Terms and lemmas for the proofs in bounds.stet.

part of rankbounds

// Whether the items' bounds are valid, and these are they.
spec fn Bounds.are_of<Score: Ordered, Id>(self, items: [Item<Id, Score>], winner: Winner) -> Bool {
  bounds_are_valid(items)
    and @bests.size == items.size
    and (every index, item in items {
      @bests[index].index == index
        and identical(@bests[index].score, best_score(item, winner))
        and @worsts[index].index == index
        and identical(@worsts[index].score, worst_score(item, winner))
    })
    and is_sorted_from(@sorted_bests, @bests, winner)
    and is_sorted_from(@sorted_worsts, @worsts, winner)
}

spec fn is_sorted_from<Score: Ordered>(
  sorted: SortedMarks<Score>,
  marks: [Mark<Score>],
  winner: Winner,
) -> Bool {
  is_permutation(sorted.marks, marks) and sorted.winner == winner and sorted.are_in_order()
}

proof fn counting_gives_range<Id, Score: Ordered>(
  items: [Item<Id, Score>],
  bounds: Bounds<Score>,
  index: Int,
  winner: Winner,
) {
  require 0 <= index < items.size, bounds.are_of(items, winner)

  spec (own_best, own_worst) = (bounds.bests[index], bounds.worsts[index])
  spec best = 1 + bounds.sorted_worsts.marks.count(mark => is_ahead(mark, own_best, winner))
  spec itself = Int(is_ahead(own_best, own_worst, winner))
  spec worst =
    1 + bounds.sorted_bests.marks.count(mark => is_ahead(mark, own_worst, winner)) - itself
  claim is_range_of(items, index, best, worst, winner)

  worst_is_not_ahead(own_best, own_worst, winner)
  counting_gives_rank(
    best_case_for(items, index, winner),
    bounds.worsts,
    bounds.sorted_worsts.marks,
    index,
    own_best,
    winner,
  )
  counting_gives_rank(
    worst_case_for(items, index, winner),
    bounds.bests,
    bounds.sorted_bests.marks,
    index,
    own_worst,
    winner,
  )
}

spec fn says_who_is_idle<Id, Score: Ordered>(
  idle: [Bool],
  items: [Item<Id, Score>],
  winner: Winner,
) -> Bool {
  idle.size == items.size
    and every index in 0..items.size { idle[index] == is_idle(items, index, winner) }
}

// Whether an item can cross the best bound at this position, and its own is just before that. Or
// else its own worst bound is at this position, and it can cross the one just before.
spec fn Bounds.crosses_neighbor<Score: Ordered>(self, index: Int, at: Int, winner: Winner) -> Bool {
  require 0 <= index < @bests.size, 0 < at < @bests.size

  (bests, worsts) = (@sorted_bests.marks, @sorted_worsts.marks)
  (bests[at - 1].index == index and mark_beats(bests[at], @worsts[index], winner))
    or (worsts[at].index == index and mark_beats(@bests[index], worsts[at - 1], winner))
}

proof fn neighbors_show_idle<Id, Score: Ordered>(
  items: [Item<Id, Score>],
  bounds: Bounds<Score>,
  index: Int,
  winner: Winner,
) {
  require 0 <= index < items.size, bounds.are_of(items, winner)
  claim is_idle(items, index, winner)
    == every at in 1..items.size { not bounds.crosses_neighbor(index, at, winner) }

  idle_surrounds_nothing(items, bounds, index, winner)

  // No two best bounds tie, so the next one is the nearest.
  sorted_is_strict(bounds.sorted_bests, bounds.bests, winner)
  next_is_nearest(bounds.sorted_bests.marks, bounds.bests, index, bounds.worsts[index], winner)

  // The worst bounds go the same way, from the other end.
  sorted_is_strict(bounds.sorted_worsts, bounds.worsts, winner)
  previous_is_nearest(bounds.sorted_worsts.marks, bounds.worsts, index, bounds.bests[index], winner)
}

proof fn idle_surrounds_nothing<Id, Score: Ordered>(
  items: [Item<Id, Score>],
  bounds: Bounds<Score>,
  index: Int,
  winner: Winner,
) {
  require 0 <= index < items.size, bounds.are_of(items, winner)

  spec (own_best, own_worst) = (bounds.bests[index], bounds.worsts[index])
  claim is_idle(items, index, winner)
    == not (has_between(bounds.bests, own_best, own_worst, winner)
      or has_between(bounds.worsts, own_best, own_worst, winner))

  unfold is_idle(items, index, winner)
  prove every other, rival in items {
    is_between(own_best, bounds.bests[other], own_worst, winner)
        == (other != index
          and can_cross(items[index], index, best_score(rival, winner), other, winner))
      and is_between(own_best, bounds.worsts[other], own_worst, winner)
        == (other != index
          and can_cross(items[index], index, worst_score(rival, winner), other, winner))
  } by {
    // No bound beats itself, and a rival's beats the item's worst one unless it loses to it.
    beats_goes_one_way(own_best, own_best, winner)
    beats_goes_one_way(bounds.bests[other], own_worst, winner)
    beats_goes_one_way(bounds.worsts[other], own_worst, winner)
  }
}

spec fn is_between<Score: Ordered>(
  a: Mark<Score>,
  b: Mark<Score>,
  c: Mark<Score>,
  winner: Winner,
) -> Bool {
  mark_beats(a, b, winner) and mark_beats(b, c, winner)
}

spec fn has_between<Score: Ordered>(
  marks: [Mark<Score>],
  above: Mark<Score>,
  below: Mark<Score>,
  winner: Winner,
) -> Bool {
  any mark in marks { is_between(above, mark, below, winner) }
}

// Whether the sorted marks are just these, and each beats all that come after it.
spec fn is_order_of<Score: Ordered>(
  sorted: [Mark<Score>],
  marks: [Mark<Score>],
  winner: Winner,
) -> Bool {
  sorted.size == marks.size
    and are_best_first(sorted, winner)
    and (every mark in sorted {
      0 <= mark.index < marks.size and identical(mark, marks[mark.index])
    })
    and every index in 0..marks.size {
      any mark in sorted { mark.index == index }
    }
}

proof fn sorted_is_strict<Score: Ordered>(
  sorted: SortedMarks<Score>,
  marks: [Mark<Score>],
  winner: Winner,
) {
  require is_sorted_from(sorted, marks, winner), every index, mark in marks { mark.index == index }
  claim is_order_of(sorted.marks, marks, winner)

  // No item is there twice.
  prove every later in 0..marks.size {
    every earlier in 0..later { sorted.marks[earlier].index != sorted.marks[later].index }
  }

  // So no two marks tie.
  prove every later in 0..marks.size {
    every earlier in 0..later {
      mark_beats(sorted.marks[earlier], sorted.marks[later], winner)
    }
  } by {
    beats_goes_one_way(sorted.marks[later], sorted.marks[earlier], winner)
  }
}

proof fn next_is_nearest<Score: Ordered>(
  sorted: [Mark<Score>],
  marks: [Mark<Score>],
  index: Int,
  below: Mark<Score>,
  winner: Winner,
) {
  require is_order_of(sorted, marks, winner), 0 <= index < marks.size
  claim has_between(marks, marks[index], below, winner) == any at in 1..sorted.size {
    sorted[at - 1].index == index and mark_beats(sorted[at], below, winner)
  }

  prove every own in 0..sorted.size {
    every other in 0..sorted.size {
      if is_between(sorted[own], sorted[other], below, winner) {
        own < other and mark_beats(sorted[own + 1], below, winner)
      }
    }
  } by {
    beats_goes_one_way(sorted[own], sorted[other], winner)
    if own < other {
      (a, b) = (sorted[own + 1], sorted[other])
      beats_carries_over(a.score, a.index, b.score, b.index, below.score, below.index, winner)
    }
  }
}

proof fn previous_is_nearest<Score: Ordered>(
  sorted: [Mark<Score>],
  marks: [Mark<Score>],
  index: Int,
  above: Mark<Score>,
  winner: Winner,
) {
  require is_order_of(sorted, marks, winner), 0 <= index < marks.size
  claim has_between(marks, above, marks[index], winner) == any at in 1..sorted.size {
    sorted[at].index == index and mark_beats(above, sorted[at - 1], winner)
  }

  prove every own in 0..sorted.size {
    every other in 0..sorted.size {
      if is_between(above, sorted[other], sorted[own], winner) {
        other < own and mark_beats(above, sorted[own - 1], winner)
      }
    }
  } by {
    beats_goes_one_way(sorted[other], sorted[own], winner)
    if other < own {
      (b, c) = (sorted[other], sorted[own - 1])
      beats_carries_over(above.score, above.index, b.score, b.index, c.score, c.index, winner)
    }
  }
}
