// Terms and lemmas for the proofs in chase.stet.

part of chase

// Whether those passing are the first of all that were admitted, and the pool can pay for them.
pub spec fn Chase.is_valid(self) -> Bool {
  @is_consistent()
    and are_among(@waiting.items(), @lifted.lows)
    and is_heap(@waiting.items(), is_ahead)
    and @spent() <= @pool
    and (every index in 0..@lifted.lows.size { @times_admitted(index) <= 1 })
    and are_all_ahead(@passing.items(), @waiting.items())
}

pub spec fn are_all_ahead(upper: [Mark<Int>], lower: [Mark<Int>]) -> Bool {
  every a in upper {
    every b in lower { not is_ahead(b, a) }
  }
}

// Whether `passing` is a heap of low bounds, and `lifted` has just those behind the target.
pub spec fn Chase.is_consistent(self) -> Bool {
  are_by_index(@lifted.lows)
    and are_among(@passing.items(), @lifted.lows)
    and is_heap(@passing.items(), is_behind)
    and every index, low in @lifted.lows {
      @lifted.members.has[index]
        == (times_in(@passing.items(), index) > 0 and is_ahead(@target, low))
    }
}

pub spec fn Chase.times_admitted(self, index: Int) -> Int {
  times_in(@passing.items(), index) + times_in(@waiting.items(), index)
}

pub spec fn Chase.spent(self) -> Int { total_cost(@passing.items(), @target) }

// What one more rival would cost. If there is none, it's more than the whole pool.
pub spec fn Chase.price(self) -> Int {
  if @waiting.size > 0 { cost(@waiting.items()[0], @target) } else { @pool + 1 }
}

// Whether this is the first low bound behind the target.
pub spec fn Chase.is_next(self, next: Mark<Int>) -> Bool {
  are_among([next], @lifted.lows)
    and every low in @lifted.lows { is_ahead(@target, low) == not is_ahead(low, next) }
}

// Whether this is a low bound that hasn't been admitted.
pub spec fn Chase.is_new(self, rival: Mark<Int>) -> Bool {
  are_among([rival], @lifted.lows) and @times_admitted(rival.index) == 0
}

// What follows if one list has the marks of another, and one more.
spec fn has_one_more(
  more: [Mark<Int>],
  fewer: [Mark<Int>],
  extra: Mark<Int>,
  own: Mark<Int>,
) -> Bool {
  total_cost(more, own) == total_cost(fewer, own) + cost(extra, own)
    and more.has(extra)
    and (every mark in more { mark == extra or fewer.has(mark) })
    and every index: Int {
      times_in(more, index) == times_in(fewer, index) + Int(index == extra.index)
    }
}

proof fn one_more(more: [Mark<Int>], fewer: [Mark<Int>], extra: Mark<Int>, own: Mark<Int>) {
  require is_permutation(more, fewer + [extra])
  claim has_one_more(more, fewer, extra, own)
}

proof fn lifted_take_all_votes(chase: Chase) {
  spec lows = chase.lifted.lows
  claim if chase.is_valid() {
    chase.spent() == sum_of_gaps(lows, chase.lifted.members.has, chase.target, lows.size)
  } by {
    add_up_by_index(chase.passing.items(), lows, chase.target)
  }
}

// If a rival joins those passing and the last of them goes to wait, the rest are still the first.
proof fn swap_keeps_order(
  before: Chase,
  joined: [Mark<Int>],
  rival: Mark<Int>,
  last: Mark<Int>,
  after: Chase,
) {
  spec (passed, waited) = (before.passing.items(), before.waiting.items())
  spec (passing, waiting) = (after.passing.items(), after.waiting.items())

  require are_all_ahead(passed, waited), every mark in passing { not is_ahead(last, mark) }
  require is_permutation(joined, passed + [rival]), is_permutation(passing + [last], joined)
  require is_permutation(waiting, waited + [last])

  claim are_all_ahead(passing, waiting)

  // Either the same marks are passing, or the rival is ahead of one that was.
  if last == rival { prove is_permutation(passing, passed) } else { prove passed.has(last) }
}
