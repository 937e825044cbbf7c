// A changing group of rivals, which can tell in O(log n) time what it takes for all to pass a mark.

import ./index_set { IndexSet, members_in }
import ./marks { Mark }

pub type Group {
  pub readonly lows: List<Mark<Int>>,  // Every item's low bound, in the order given.
  pub readonly members: IndexSet,
  low_sum: i128,
} where members.has.size == lows.size
  claim @low_sum == sum_of_lows(@lows, @members.has, @lows.size)

// A group with no members yet.
pub fn Group.new(take lows: List<Mark<Int>>) -> Group {
  claim result.lows == old lows and every is_member in result.members.has { not is_member }

  Group { members: IndexSet.new(lows.size), lows, low_sum: 0 }
}

pub fn Group.set(edit self, index: Int, is_member: Bool) {
  require 0 <= index < @lows.size
  claim @lows == old @lows and @members.has == (old @members.has).with_item_at(index, is_member)

  if @members.has[index] == is_member { return }
  proof sum_is_bounded(@lows, @members.has, @lows.size)
  if is_member { @low_sum += @lows[index].score } else { @low_sum -= @lows[index].score }
  @members.set(index, is_member)
  proof one_member_changes(@lows, old @members.has, @members.has, index)
}

// The votes that the members need in all to pass `own`, if they're all behind it. Each has to draw
// level, and those that are listed later need one more.
pub fn Group.votes_to_pass(self, own: Mark<Int>) -> i128 {
  require 0 <= own.index < @lows.size
  claim result == sum_of_gaps(@lows, @members.has, own, @lows.size)
  claim -(1 << 122) <= result <= 1 << 122  // This removes the callers' guards.

  count = @members.count_below(@lows.size)
  listed_later = count - @members.count_below(own.index + 1)
  proof sum_is_bounded(@lows, @members.has, @lows.size)
  proof gaps_add_up(@lows, @members.has, own, @lows.size)
  i128(count) * own.score - @low_sum + listed_later
}

// How far behind `own` the members before `end` are, in all.
pub spec fn sum_of_gaps(lows: [Mark<Int>], has: [Bool], own: Mark<Int>, end: Int) -> Int {
  require 0 <= end <= lows.size, has.size == lows.size

  range_list(0, end).sum(index => if has[index] {
    own.score - lows[index].score + Int(index > own.index)
  } else {
    0
  })
}

spec fn sum_of_lows(lows: [Mark<Int>], has: [Bool], end: Int) -> Int {
  require 0 <= end <= lows.size, has.size == lows.size

  range_list(0, end).sum(index => if has[index] { lows[index].score } else { 0 })
}

proof fn sum_is_bounded(lows: [Mark<Int>], has: [Bool], end: Int) {
  require 0 <= end <= lows.size, has.size == lows.size
  claim end * Int.min_value() <= sum_of_lows(lows, has, end) <= end * Int.max_value()

  if end > 0 { sum_is_bounded(lows, has, end - 1) }
}

proof fn one_member_changes(lows: [Mark<Int>], before: [Bool], after: [Bool], index: Int) {
  require 0 <= index < lows.size, before.size == lows.size
  require after == before.with_item_at(index, not before[index])
  claim sum_of_lows(lows, after, lows.size) - sum_of_lows(lows, before, lows.size)
    == if after[index] { lows[index].score } else { -lows[index].score }

  sum_differs_at(
    range_list(0, lows.size),
    index,
    at => if before[at] { lows[at].score } else { 0 },
    at => if after[at] { lows[at].score } else { 0 },
  )
}

proof fn gaps_add_up(lows: [Mark<Int>], has: [Bool], own: Mark<Int>, end: Int) {
  require 0 <= end <= lows.size, has.size == lows.size, own.index >= 0

  spec count = members_in(has, 0, end)
  claim sum_of_gaps(lows, has, own, end)
    == count * own.score
      - sum_of_lows(lows, has, end)
      + count
      - members_in(has, 0, min(end, own.index + 1))

  if end > 0 { gaps_add_up(lows, has, own, end - 1) }
}
