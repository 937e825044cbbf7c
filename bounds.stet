// Sorts the items' bounds, and reads from them each item's range, and whether it's idle.

part of rankbounds

// Each item's best bound and its worst, in the order given, and from the one that's furthest ahead.
type Bounds<Score: Ordered> {
  bests: List<Mark<Score>>,
  worsts: List<Mark<Score>>,
  sorted_bests: SortedMarks<Score>,
  sorted_worsts: SortedMarks<Score>,
} where bests.size == worsts.size == sorted_bests.marks.size == sorted_worsts.marks.size
  // These show that no index panics, so they mustn't rest on the order of scores.
  claim every mark in @sorted_bests.marks { 0 <= mark.index < @bests.size }
  claim every mark in @sorted_worsts.marks { 0 <= mark.index < @bests.size }

fn Bounds.of<Score: Ordered + Copy, Id>(items: [Item<Id, Score>], winner: Winner) -> Bounds<Score> {
  claim result.bests.size == items.size
  claim if bounds_are_valid(items) { result.are_of(items, winner) }

  (bests, worsts) = match winner {
    :highest => (high_marks(items), low_marks(items))
    :lowest => (low_marks(items), high_marks(items))
  }

  sorted_bests = SortedMarks.of(bests, winner)
  sorted_worsts = SortedMarks.of(worsts, winner)
  Bounds { bests, worsts, sorted_bests, sorted_worsts }
}

// Each item's best and worst rank. An item does best at its best bound with its rivals at their
// worst ones, and worst the other way round.
fn rank_ranges<Id, Score: Ordered + Copy>(
  items: [Item<Id, Score>],
  bounds: Bounds<Score>,
  winner: Winner,
) -> List<(Size, Size)> {
  require bounds.bests.size == items.size
  claim result.size == items.size
  claim if bounds.are_of(items, winner) {
    every index, (best, worst) in result {
      best == rank_for(best_case_for(items, index, winner), index, winner)
        and worst == rank_for(worst_case_for(items, index, winner), index, winner)
    }
  }

  var ranges = List<(Size, Size)>()
  for index in 0..items.size {
    // The opaque term keeps the scores out of the loop's proof.
    invariant if bounds.are_of(items, winner) {
      every done, (best, worst) in ranges { is_range_of(items, done, best, worst, winner) }
    }

    best = 1 + bounds.sorted_worsts.count_ahead_of(bounds.bests[index])

    // An item's own best bound is among the bests, but it isn't its own rival.
    itself = Int(is_ahead(bounds.bests[index], bounds.worsts[index], winner))
    worst = 1 + bounds.sorted_bests.count_ahead_of(bounds.worsts[index]) - itself
    prove if bounds.are_of(items, winner) { is_range_of(items, index, best, worst, winner) } by {
      counting_gives_range(items, bounds, index, winner)
    }

    ranges.push((best, worst))
  }

  ranges
}

// Whether each item is idle. If a rival's best bound lies between an item's own two, so does the
// next best bound after its own. The same goes for the worst bound before its own.
fn find_idle<Id, Score: Ordered + Copy>(
  items: [Item<Id, Score>],
  bounds: Bounds<Score>,
  winner: Winner,
) -> List<Bool> {
  require bounds.bests.size == items.size
  claim result.size == items.size
  claim if bounds.are_of(items, winner) { says_who_is_idle(result, items, winner) }

  (bests, worsts) = (bounds.sorted_bests.marks[..], bounds.sorted_worsts.marks[..])
  var idle = List.filled(items.size, true)
  for at in 1..items.size {
    invariant every index in 0..items.size {
      idle[index] == every done in 1..at { not bounds.crosses_neighbor(index, done, winner) }
    }

    above = bests[at - 1].index
    if is_ahead(bests[at], bounds.worsts[above], winner) { idle[above] = false }

    below = worsts[at].index
    if is_ahead(bounds.bests[below], worsts[at - 1], winner) { idle[below] = false }
  }

  prove every index in 0..items.size {
    if bounds.are_of(items, winner) { idle[index] == is_idle(items, index, winner) }
  } by {
    neighbors_show_idle(items, bounds, index, winner)
  }

  idle
}

fn low_marks<Id, Score: Copy>(items: [Item<Id, Score>]) -> List<Mark<Score>> {
  claim result.size == items.size

  List.filled_by(items.size, index => Mark { score: items[index].low, index })
}

fn high_marks<Id, Score: Copy>(items: [Item<Id, Score>]) -> List<Mark<Score>> {
  claim result.size == items.size

  List.filled_by(items.size, index => Mark { score: items[index].high, index })
}
