// Keeps the largest group of rivals that a pool can get past an item, for each item in turn.
//
// The items take their turns from the highest low bound down. Each is easier to pass than the one
// before, so the group never has to shrink, and all the turns together take O(n log n) time.

import ./group { Group }
import ./marks { Mark, is_ahead, votes_to_pass }

// Every mark here is a low bound.
pub type Chase {
  pool: Int,
  target: Mark<Int>,
  passing: Heap<Mark<Int>>,  // Those that end no lower than the target, with the last on top.
  waiting: Heap<Mark<Int>>,  // Those that could, with a larger pool, with the first on top.
  lifted: Group,             // Those of `passing` that start behind the target, and so take votes.
}

pub fn Chase.new(take lows: List<Mark<Int>>, pool: Int) -> Chase {
  ahead_of_all = Mark { score: Int.max_value(), index: -1 }
  Chase { pool, target: ahead_of_all, passing: Heap(), waiting: Heap(), lifted: Group.new(lows) }
}

// Starts the turn of the next item down.
pub fn Chase.turn_to(edit self, target: Mark<Int>) {
  @target = target
  @lifted.set(target.index, false)
}

// Takes in an item whose high bound is enough to pass the target. It replaces the last of those
// that are passing, unless it would be last itself.
pub fn Chase.admit(edit self, rival: Mark<Int>) {
  @add_passing(rival)
  if @passing.pop(is_behind) is some(last) {
    @lifted.set(last.index, false)
    @waiting.push(last, is_ahead)
  }
}

// Lets as many more rivals pass as the pool allows, and returns the rank that leaves the target.
pub fn Chase.spend_pool(edit self) -> Size {
  while @waiting.peek() is some(next) {
    decreases @waiting.size

    if @lifted.votes_to_pass(@target) + votes_to_pass(next, @target) > @pool { break }
    @add_passing(next)
    @waiting.pop(is_ahead)
  }

  @passing.size
}

fn Chase.add_passing(edit self, rival: Mark<Int>) {
  @passing.push(rival, is_behind)
  @lifted.set(rival.index, is_behind(rival, @target))
}

fn is_behind(a: Mark<Int>, b: Mark<Int>) -> Bool { is_ahead(b, a) }
