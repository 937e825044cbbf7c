// Finds worst ranks, when the rivals share a pool of votes. An item does worst when it gets none of
// them, and they go to the rivals that need the fewest to pass it. Whichever item that is, those
// are the rivals whose low bounds are furthest ahead.

part of rankbounds

// The worst rank of the item at this index, once it has `votes` from the pool. It takes O(n) time.
fn worst_rank<Id>(
  items: [Item<Id, Int>],
  lows: SortedMarks<Int>,
  pool: Int,
  index: Int,
  votes: Int,
) -> Size {
  own = Mark { score: items[index].low + votes, index }
  var worst = 1, left = i128(pool) - votes
  for rival in lows.marks {
    if not is_ahead(Mark { ..rival, score: items[rival.index].high }, own) { continue }
    if rival.index == index { continue }
    cost = votes_to_pass(rival, own)
    if cost > left { break }
    left -= cost
    worst += 1
  }

  worst
}

// Every item's worst rank. It takes O(n log n) time, where `worst_rank` for each would take O(n²).
fn worst_ranks<Id>(items: [Item<Id, Int>], lows: SortedMarks<Int>, pool: Int) -> List<Size> {
  highs = SortedMarks.of(high_marks(items)).marks
  var chase = Chase.new(low_marks(items), pool)
  var ranks = List.filled(items.size, Size(0)), admitted = 0
  for own in lows.marks {
    chase.turn_to(own)
    while admitted < highs.size and not is_ahead(own, highs[admitted]) {
      index = highs[admitted].index
      chase.admit(Mark { score: items[index].low, index })
      admitted += 1
    }

    ranks[own.index] = chase.spend_pool()
  }

  ranks
}
