// Ranks a count whose votes come from one pool, so that a vote for one item can't go to another.

part of rankbounds

// The item at this index has a low bound that is negative, or above its high one.
pub data InvalidCount { index: Int }

InvalidCount is Shown {
  fn text(self) -> Text {
    "the item at index {@index} has a low bound that is negative, or above its high one"
  }
}

// The low bounds add up to more than this total, so no ending is possible.
pub data InvalidTotal { total: Int }

InvalidTotal is Shown {
  fn text(self) -> Text { "the total of {@total} is below the sum of the low bounds" }
}

// No item in the list has this index.
pub data NoSuchItem { index: Int }

NoSuchItem is Shown {
  fn text(self) -> Text { "there is no item at index {@index}" }
}

// Ranks as `rank` does, but only over the endings whose scores add up to no more than `total`.
pub fn rank_with_total<Id: Copy>(items: [Item<Id, Int>], places: Size, total: Int) -> Ranking<Id>
    fails InvalidCount | InvalidTotal {
  pool = checked_pool(items, total)
  reachable = items.map(item => Item { ..item, high: item.low + most_to_gain(item, pool) })
  ranking_of(reachable, pooled_ranges(reachable, pool), places)
}

// The least that this item's low bound has to rise by, to make it certainly in, if the total and
// all other bounds stay as they are. It's none if no amount within the item's reach is enough.
pub fn votes_to_clinch<Id>(items: [Item<Id, Int>], places: Size, total: Int, index: Int) -> Int?
    fails InvalidCount | InvalidTotal | NoSuchItem {
  pool = checked_pool(items, total)
  item = items.get(index) else fail NoSuchItem { index }
  lows = SortedMarks.of(low_marks(items))
  most = most_to_gain(item, pool)
  if worst_rank(items, lows, pool, index, votes: most) > places { return none }

  // More votes never make a worst rank worse, so a binary search finds the fewest.
  most.partition_point(votes => worst_rank(items, lows, pool, index, votes) > places)
}

// The votes that are left once each item has its low bound.
fn checked_pool<Id>(items: [Item<Id, Int>], total: Int) -> Int fails InvalidCount | InvalidTotal {
  if items.find_where(item => not 0 <= item.low <= item.high) is some(index) {
    fail InvalidCount { index }
  }

  counted = items.sum(item => i128(item.low))
  if counted > total { fail InvalidTotal { total } }
  Int(total - counted)
}

// How far an item's reach is above its low bound.
fn most_to_gain<Id>(item: Item<Id, Int>, pool: Int) -> Int { min(item.high - item.low, pool) }

// Each item's best and worst rank, if the high bounds are the reaches. An item does best at its
// reach, with no more votes for its rivals.
fn pooled_ranges<Id>(items: [Item<Id, Int>], pool: Int) -> List<(Size, Size)> {
  lows = SortedMarks.of(low_marks(items))
  worst = worst_ranks(items, lows, pool)
  List.filled_by(items.size, index => {
    best = 1 + lows.count_ahead_of(Mark { score: items[index].high, index })
    (best, worst[index])
  })
}
