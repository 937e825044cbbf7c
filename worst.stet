// Finds worst ranks, when the rivals share a pool of votes. An item does worst when it gets none of
// them, and they go to the rivals that need the fewest to pass it. Whichever item that is, those
// are the rivals whose low bounds are furthest ahead.

part of rankbounds

// The worst rank of the item at this index, once it has `votes` from the pool. It takes O(n) time.
fn worst_rank<Id>(
  items: [Item<Id, Int>],
  lows: SortedMarks<Int>,
  pool: Pool,
  index: Int,
  votes: Int,
) -> Size {
  require 0 <= index < items.size, 0 <= votes <= pool, items[index].low + votes <= items[index].high
  proved require every mark in lows.marks { 0 <= mark.index < items.size }
  spec total = pool + items.sum(item => item.low)
  spec is_ready = counts_are_valid(items) and are_sorted_lows_of(lows, items)
  claim if is_ready {
    is_worst_rank(with_votes(items, index, votes), total, index, result)
  }

  own = Mark { score: items[index].low + votes, index }
  var worst = 1, left = i128(pool) - votes
  spec var passing: List<Mark<Int>> = [own]
  spec var stop = 0
  for at, rival in lows.marks {
    invariant stop == at and worst == passing.size and worst <= at + 1
    invariant 0 <= left <= pool and left == pool - votes - total_cost(passing, own)
    invariant if is_ready { are_all_that_can_pass(passing, lows.marks[..at], items, own) }

    if rival.index != index and is_ahead(Mark { ..rival, score: items[rival.index].high }, own) {
      needed = votes_to_pass(rival, own)
      if needed > left { break }
      left -= needed
      worst += 1
      spec passing = passing + [rival]
    }

    spec stop = at + 1
  }

  prove if is_ready {
    is_worst_rank(with_votes(items, index, votes), total, index, worst)
  } by {
    stopping_finds_worst(
      with_votes(items, index, votes),
      low_marks(items).with_item_at(index, own),
      total,
      index,
      lows.marks,
      stop,
      passing,
    )
  }

  worst
}

// Every item's worst rank. It takes O(n log n) time, where `worst_rank` for each would take O(n²).
fn worst_ranks<Id>(items: [Item<Id, Int>], lows: SortedMarks<Int>, pool: Pool) -> List<Size> {
  proved require every mark in lows.marks { 0 <= mark.index < items.size }
  spec total = pool + items.sum(item => item.low)
  spec is_ready = counts_are_valid(items) and are_sorted_lows_of(lows, items)
  claim result.size == items.size
  claim if is_ready {
    every index, worst in result { is_worst_rank(items, total, index, worst) }
  }

  highs = SortedMarks.of(high_marks(items), :highest).marks
  var chase = Chase.new(low_marks(items), pool)
  var ranks = List.filled(items.size, Size(0)), admitted = 0
  spec by_index = chase.lifted.lows
  proof each_is_there_once(highs, high_marks(items))
  for turn, own in lows.marks {
    invariant chase.lifted.lows == by_index and chase.pool == pool
    invariant 0 <= admitted <= highs.size
    invariant every index in 0..items.size {
      chase.times_admitted(index) == times_in(highs[..admitted], index)
    }

    invariant if is_ready { chase.is_valid() }
    invariant if is_ready and turn < lows.marks.size { chase.is_next(lows.marks[turn]) }
    invariant if is_ready {
      every high in highs[..admitted] { not is_ahead(chase.target, high) }
    }

    invariant if is_ready {
      every done in lows.marks[..turn] {
        is_worst_rank(items, total, done.index, ranks[done.index])
      }
    }

    prove if is_ready { is_ahead(chase.target, own) }
    chase.turn_to(own)
    while admitted < highs.size and not is_ahead(own, highs[admitted]) {
      invariant chase.lifted.lows == by_index and chase.pool == pool and chase.target == own
      invariant 0 <= admitted <= highs.size
      invariant every index in 0..items.size {
        chase.times_admitted(index) == times_in(highs[..admitted], index)
      }

      invariant if is_ready { chase.is_valid() }
      invariant if is_ready {
        every high in highs[..admitted] { not is_ahead(own, high) }
      }

      index = highs[admitted].index
      prove times_in(highs[..admitted], index) == 0
      chase.admit(Mark { score: items[index].low, index })
      admitted += 1
    }

    ranks[own.index] = chase.spend_pool()
    prove if is_ready { is_worst_rank(items, total, own.index, ranks[own.index]) } by {
      admitted_can_pass(items, highs, admitted, own)
      chase_finds_worst(items, total, chase)
    }

    prove if is_ready and turn + 1 < lows.marks.size { chase.is_next(lows.marks[turn + 1]) } by {
      none_comes_between(lows.marks, by_index, turn)
    }
  }

  ranks
}
