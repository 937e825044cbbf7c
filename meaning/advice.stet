// The order of the advice, which `is_advised_before_for` puts together from the terms above it.

part of rankbounds

// The fewest ranks that a range can lose, and be left wholly inside or outside the top places.
pub spec fn ranks_to_lose<Id>(standing: Standing<Id>, places: Int) -> Int {
  opaque
  ranks = range_list(standing.best, standing.worst + 1)
  min(ranks.count(place => place <= places), ranks.count(place => place > places))
}

// All that two standings show of the order of the advice: `a` is at least as far from a verdict.
pub spec fn is_more_worth_measuring<Id>(a: Standing<Id>, b: Standing<Id>, places: Int) -> Bool {
  ranks_to_lose(a, places) >= ranks_to_lose(b, places)
}

// Whether an item's distance to out is no more than its distance to in.
spec fn leans_out<Id>(standing: Standing<Id>, places: Int) -> Bool {
  places + 1 - standing.best <= standing.worst - places
}

// Whether the item at this index can land on either side of a bound of the item at `other`.
spec fn can_cross<Id, Score: Ordered>(
  item: Item<Id, Score>,
  index: Int,
  bound: Score,
  other: Int,
  winner: Winner,
) -> Bool {
  beats(best_score(item, winner), index, bound, other, winner)
    and not beats(worst_score(item, winner), index, bound, other, winner)
}

// Whether an item stays on the same side of each bound of every other item, wherever it lands.
pub spec fn is_idle<Id, Score: Ordered>(
  items: [Item<Id, Score>],
  index: Int,
  winner: Winner,
) -> Bool {
  opaque

  require 0 <= index < items.size

  every other, rival in items {
    other == index
      or not (can_cross(items[index], index, best_score(rival, winner), other, winner)
        or can_cross(items[index], index, worst_score(rival, winner), other, winner))
  }
}

// Whether `a` is advised before `b`, if they're as far from a verdict, and both or neither is idle.
spec fn is_first_by_bounds<Id, Score: Ordered>(
  items: [Item<Id, Score>],
  a: Standing<Id>,
  b: Standing<Id>,
  places: Int,
  winner: Winner,
) -> Bool {
  require a.index < items.size, b.index < items.size

  by_high = if winner == :highest { leans_out(a, places) } else { not leans_out(a, places) }
  if leans_out(a, places) != leans_out(b, places) {
    leans_out(a, places)
  } else if by_high and items[a.index].high != items[b.index].high {
    items[a.index].high > items[b.index].high
  } else if not by_high and items[a.index].low != items[b.index].low {
    items[a.index].low < items[b.index].low
  } else {
    a.index < b.index
  }
}

// Whether `a` is advised before `b`, if they're equally far from a verdict.
spec fn has_earlier_turn<Id, Score: Ordered>(
  items: [Item<Id, Score>],
  a: Standing<Id>,
  b: Standing<Id>,
  places: Int,
  winner: Winner,
) -> Bool {
  require a.index < items.size, b.index < items.size

  if is_idle(items, a.index, winner) != is_idle(items, b.index, winner) {
    is_idle(items, b.index, winner)
  } else {
    is_first_by_bounds(items, a, b, places, winner)
  }
}

// The whole order of the advice: further from a verdict, then not idle, and then by the bounds.
pub spec fn is_advised_before_for<Id, Score: Ordered>(
  items: [Item<Id, Score>],
  a: Standing<Id>,
  b: Standing<Id>,
  places: Int,
  winner: Winner,
) -> Bool {
  require a.index < items.size, b.index < items.size

  ranks_to_lose(a, places) > ranks_to_lose(b, places)
    or (ranks_to_lose(a, places) == ranks_to_lose(b, places)
      and has_earlier_turn(items, a, b, places, winner))
}

// The same, when the highest score wins. A spec function can't have a default.
pub spec fn is_advised_before<Id, Score: Ordered>(
  items: [Item<Id, Score>],
  a: Standing<Id>,
  b: Standing<Id>,
  places: Int,
) -> Bool {
  require a.index < items.size, b.index < items.size

  is_advised_before_for(items, a, b, places, :highest)
}
