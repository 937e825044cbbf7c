// A set of indexes that can count its members below any index in O(log n) time: a Fenwick tree.

pub type IndexSet {
  pub readonly has: List<Bool>,
  counts: List<Size>,  // Each counts the members from its `span_start` through its own index.
} where counts.size == has.size

// An empty set, which can hold the indexes below `size`.
pub fn IndexSet.new(size: Size) -> IndexSet {
  IndexSet { has: List.filled(size, false), counts: List.filled(size, Size(0)) }
}

pub fn IndexSet.set(edit self, index: Int, is_member: Bool) {
  require 0 <= index < @has.size

  change = Int(is_member) - Int(@has[index])
  @has[index] = is_member
  var at = index
  while at < @counts.size {
    @counts[at] += change
    at |= at + 1  // This is the next span that holds the index.
  }
}

pub fn IndexSet.count_below(self, index: Int) -> Size {
  require 0 <= index <= @has.size

  var count = 0, end = index
  while end > 0 {
    count += @counts[end - 1]
    end = span_start(end - 1)
  }

  count
}

fn span_start(last: Size) -> Size { last & (last + 1) }
