// A changing group of rivals, which can tell in O(log n) time what it takes for all to pass a mark.

import ./index_set { IndexSet }
import ./marks { Mark }

pub type Group {
  pub readonly lows: List<Mark<Int>>,  // Every item's low bound, in the order given.
  pub readonly members: IndexSet,
  low_sum: i128,  // Of the members only.
} where members.has.size == lows.size

// A group with no members yet.
pub fn Group.new(take lows: List<Mark<Int>>) -> Group {
  Group { members: IndexSet.new(lows.size), lows, low_sum: 0 }
}

pub fn Group.set(edit self, index: Int, is_member: Bool) {
  require 0 <= index < @lows.size

  if @members.has[index] == is_member { return }
  if is_member { @low_sum += @lows[index].score } else { @low_sum -= @lows[index].score }
  @members.set(index, is_member)
}

// The votes that the members need in all to pass `own`, if they're all behind it. Each has to draw
// level, and those that are listed later need one more.
pub fn Group.votes_to_pass(self, own: Mark<Int>) -> i128 {
  require 0 <= own.index < @lows.size

  count = @members.count_below(@lows.size)
  listed_later = count - @members.count_below(own.index + 1)
  i128(count) * own.score - @low_sum + listed_later
}
