// Finds worst ranks, when the rivals share a pool of votes. An item does worst when it gets none of
// them, and they go to the rivals that need the fewest to pass it. Whichever item that is, those
// are the rivals whose low bounds are furthest ahead.

part of rankbounds

// The worst rank of the item at this index, once it has `votes` from the pool. It takes O(n) time.
fn worst_rank<Id>(
  items: [Item<Id, Int>],
  lows: SortedMarks<Int>,
  pool: Int,
  index: Int,
  votes: Int,
) -> Size {
  own = Mark { score: items[index].low + votes, index }
  var worst = 1, left = i128(pool) - votes
  for rival in lows.marks {
    if not is_ahead(Mark { ..rival, score: items[rival.index].high }, own) { continue }
    if rival.index == index { continue }
    cost = votes_to_pass(rival, own)
    if cost > left { break }
    left -= cost
    worst += 1
  }

  worst
}
