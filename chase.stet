// Keeps the largest group of rivals that a pool can get past an item, for each item in turn.
//
// The items take their turns from the highest low bound down. Each is easier to pass than the one
// before, so the group never has to shrink, and all the turns together take O(n log n) time.

part proofs/code/chase

import ./group { Group, sum_of_gaps }
import ./marks { Mark, is_ahead, votes_to_pass }
import ./proofs/code/costs { add_up_by_index, are_among, are_by_index, cost, times_in, total_cost }

// Every mark here is a low bound.
pub type Chase {
  pub readonly pool: Int,
  pub readonly target: Mark<Int>,
  pub readonly passing: Heap<Mark<Int>>,  // Those that end no lower than the target, last on top.
  pub readonly waiting: Heap<Mark<Int>>,  // Those that could with a larger pool, first on top.
  pub readonly lifted: Group,  // Those passing that start behind the target, and so take votes.
}
  claim every mark in @passing.items() { 0 <= mark.index < @lifted.lows.size }
  claim every mark in @waiting.items() { 0 <= mark.index < @lifted.lows.size }

pub fn Chase.new(take lows: List<Mark<Int>>, pool: Int) -> Chase {
  claim result.pool == pool and result.lifted.lows == old lows
  claim result.passing.size == 0 and result.waiting.size == 0
  claim result.target == Mark { score: Int.max_value(), index: -1 }
  claim if are_by_index(old lows) and pool >= 0 { result.is_valid() }

  ahead_of_all = Mark { score: Int.max_value(), index: -1 }
  Chase { pool, target: ahead_of_all, passing: Heap(), waiting: Heap(), lifted: Group.new(lows) }
}

// Starts the turn of the next item down.
pub fn Chase.turn_to(edit self, target: Mark<Int>) {
  require 0 <= target.index < @lifted.lows.size
  claim @target == target and @lifted.lows == old @lifted.lows
  claim if (old self).is_valid() and (old self).is_next(target) { @is_valid() }

  @target = target
  @lifted.set(target.index, false)

  // The new target is easier to pass, so the pool still pays for those that are passing.
  prove if (old self).is_valid() and (old self).is_next(target) { @spent() <= (old self).spent() }
}

// Takes in an item whose high bound is enough to pass the target. It replaces the last of those
// that are passing, unless it would be last itself.
pub fn Chase.admit(edit self, rival: Mark<Int>) {
  require 0 <= rival.index < @lifted.lows.size
  claim @lifted.lows == old @lifted.lows
  claim every index in 0..@lifted.lows.size {
    @times_admitted(index) == (old self).times_admitted(index) + Int(index == rival.index)
  }

  claim if (old self).is_valid() and (old self).is_new(rival) { @is_valid() }

  spec was_valid = (old self).is_valid() and (old self).is_new(rival)
  @add_passing(rival)
  spec middle = self
  if @passing.pop(is_behind) is some(last) {
    @lifted.set(last.index, false)
    @waiting.push(last, is_ahead)
    proof one_more(middle.passing.items(), @passing.items(), last, @target)
    proof one_more(@waiting.items(), middle.waiting.items(), last, @target)
    prove if was_valid { middle.passing.items().has(rival) }
    prove if was_valid { not is_behind(rival, last) }
    prove if was_valid { @spent() <= @pool }
    prove if was_valid { @is_consistent() }
    prove if was_valid { are_all_ahead(@passing.items(), @waiting.items()) } by {
      swap_keeps_order(old self, middle.passing.items(), rival, last, self)
    }
  }
}

// Lets as many more rivals pass as the pool allows, and returns the rank that leaves the target.
pub fn Chase.spend_pool(edit self) -> Size {
  require 0 <= @target.index < @lifted.lows.size
  claim result == @passing.size and @lifted.lows == old @lifted.lows
  claim every index in 0..@lifted.lows.size {
    @times_admitted(index) == (old self).times_admitted(index)
  }

  claim if (old self).is_valid() { @is_valid() and @spent() + @price() > @pool }

  while @waiting.peek() is some(next) {
    invariant @lifted.lows == old @lifted.lows
    invariant every index in 0..@lifted.lows.size {
      @times_admitted(index) == (old self).times_admitted(index)
    }

    invariant if (old self).is_valid() { @is_valid() }
    decreases @waiting.size

    spec before = self
    proof lifted_take_all_votes(self)
    if @lifted.votes_to_pass(@target) + votes_to_pass(next, @target) > @pool { break }
    @add_passing(next)
    @waiting.pop(is_ahead)
    proof one_more(before.waiting.items(), @waiting.items(), next, @target)
    prove if before.is_valid() { @spent() <= @pool }
    prove if before.is_valid() { @is_consistent() }
  }

  @passing.size
}

fn Chase.add_passing(edit self, rival: Mark<Int>) {
  require 0 <= rival.index < @lifted.lows.size
  claim @lifted.lows == old @lifted.lows
  claim is_permutation(@passing.items(), (old self).passing.items() + [rival])
  claim has_one_more(@passing.items(), (old self).passing.items(), rival, @target)
  claim if (old self).is_consistent() and rival == @lifted.lows[rival.index] { @is_consistent() }

  @passing.push(rival, is_behind)
  @lifted.set(rival.index, is_behind(rival, @target))
  proof one_more(@passing.items(), (old self).passing.items(), rival, @target)
}

fn is_behind(a: Mark<Int>, b: Mark<Int>) -> Bool { is_ahead(b, a) }
