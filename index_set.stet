// A set of indexes that can count its members below any index in O(log n) time: a Fenwick tree.

pub type IndexSet { pub readonly has: List<Bool>, counts: List<Size> } where counts.size == has.size
  claim every last, count in @counts { count == members_in(@has, span_start(last), last + 1) }

// An empty set, which can hold the indexes below `size`.
pub fn IndexSet.new(size: Size) -> IndexSet {
  claim result.has.size == size and every is_member in result.has { not is_member }

  IndexSet { has: List.filled(size, false), counts: List.filled(size, Size(0)) }
}

pub fn IndexSet.set(edit self, index: Int, is_member: Bool) {
  require 0 <= index < @has.size
  claim @has == (old @has).with_item_at(index, is_member)

  change = Int(is_member) - Int(@has[index])
  @has[index] = is_member
  var at = index
  while at < @counts.size {
    invariant 0 <= index <= at and span_start(at) <= index
    invariant every last, count in @counts {
      count
        == members_in(@has, span_start(last), last + 1)
          - if last >= at and span_start(last) <= index { change } else { 0 }
    }

    decreases @counts.size - at

    @counts[at] += change
    proof next_span_skips_none(at)
    at |= at + 1  // This is the next span that holds the index.
  }
}

pub fn IndexSet.count_below(self, index: Int) -> Size {
  require 0 <= index <= @has.size
  claim result == members_in(@has, 0, index)

  var count = 0, end = index
  while end > 0 {
    invariant 0 <= end <= index and count == members_in(@has, end, index)
    decreases end

    count += @counts[end - 1]
    end &= end - 1  // This is where that span starts.
  }

  count
}

pub spec fn members_in(has: [Bool], from: Int, to: Int) -> Int {
  require 0 <= from <= to <= has.size
  claim 0 <= result <= to - from

  has[from..to].count(is_member => is_member)
}

// Each count covers a span of indexes that ends with its own.
spec fn span_start(last: Int) -> Int {
  require 0 <= last
  claim 0 <= result <= last

  last & (last + 1)
}

// The next span holds all of this one, and those between them hold none of it.
proof fn next_span_skips_none(at: Size) {
  claim at < (at | (at + 1)) and span_start(at | (at + 1)) <= span_start(at) by bits
  claim every last in at + 1..(at | (at + 1)) { span_start(last) > at }
}
