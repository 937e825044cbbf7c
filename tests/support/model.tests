// A slow model that plays out every way the scores could end, and the contests to try it on. It
// shares no code with the package or its claims, so that one slip can't change both.

import random
import rankbounds { Item, Ranking, Verdict, Winner }

import ./examples { items_of }

// With so few scores, most contests have ties.
pub type Score = Int where 0 <= it <= 4
pub type Pairs = List<(Score, Score)> where it.size <= 6
pub type Contest = List<Item<Int, Int>>

// The two scores of a pair may be in either order.
pub fn contest_of(pairs: [(Score, Score)]) -> Contest {
  items_of(pairs.map(((a, b)) => (Int(min(a, b)), Int(max(a, b)))))
}

// Every contest that has this many items, and scores from 0 to 2.
pub fn small_contests(size: Size) -> List<Contest> {
  bounds: List<(Score, Score)> = [(0, 0), (0, 1), (0, 2), (1, 1), (1, 2), (2, 2)]
  combinations(List.filled(size, bounds)).map(contest_of)
}

// Up to 100 items, which is too many to play out. The seed also chooses how often they tie, and how
// far they overlap.
pub fn large_contest(edit rng: random.Rng) -> Contest {
  spread = 2 << rng.below(10)
  width = 2 << rng.below(8)
  List.filled_by(1 + rng.below(100), id => {
    low = rng.below(spread)
    Item<Int, Int> { id, low, high: low + rng.below(width) }
  })
}

// Every list that has one choice from each of the options.
pub fn combinations<T: Copy + Owned>(options: [List<T>]) -> List<List<T>> {
  var lists: List<List<T>> = [[]]
  for choices in options {
    lists = lists.flat_map(list => choices.map(choice => list + [choice]))
  }

  lists
}

pub fn possible_scores(item: Item<Int, Int>) -> List<Int> {
  List.filled_by(item.high - item.low + 1, step => item.low + step)
}

// Every way to make the chosen items exact, at their bounds or between them.
pub fn measurements(items: Contest, is_chosen: fn(Int) -> Bool) -> List<Contest> {
  combinations(items.map(item => {
    if is_chosen(item.id) {
      possible_scores(item).map(score => Item { id: item.id, low: score, high: score })
    } else {
      [item]
    }
  }))
}

// The less that a score lags, the further ahead it finishes.
pub fn lag(score: Int, winner: Winner) -> Int {
  if winner == :lowest { score } else { -score }
}

// The sort is stable, so tied items stay in the order that they were listed.
pub fn ranks_of(scores: [Int], winner: Winner = :highest) -> List<Int> {
  order = List.filled_by(scores.size, index => index).sorted_by(index => lag(scores[index], winner))
  var ranks = List.filled(scores.size, 0)
  for at, index in order { ranks[index] = at + 1 }
  ranks
}

pub fn check_ranges(items: Contest, ranking: Ranking<Int>, all_ranks: [List<Int>]) {
  standings = ranking.standings
  expect standings.size == items.size
  for index, standing in standings {
    reached = all_ranks.map(ranks => ranks[index])
    expect standing.id == index and standing.index == index
    expect standing.best == reached.min() and standing.worst == reached.max()
  }
}

pub fn check_verdicts(items: Contest, ranking: Ranking<Int>, places: Size, all_ranks: [List<Int>]) {
  expected = items.map(item => {
    times_in = all_ranks.count(ranks => ranks[item.id] <= places)
    if times_in == all_ranks.size {
      Verdict.certainly_in
    } else if times_in == 0 {
      :certainly_out
    } else {
      :undecided
    }
  })

  expect ranking.standings.map(standing => standing.verdict) == expected
  expect ranking.is_decided() == not expected.has(:undecided)
  for verdict in Verdict.all {
    expect ranking.with_verdict(verdict).map(standing => standing.id)
      == items.map(item => item.id).filter(id => expected[id] == verdict)
  }
}

// A tier ends at each place down to which every ending has the same items.
pub fn check_tiers(items: Contest, ranking: Ranking<Int>, all_ranks: [List<Int>]) {
  var expected = List<List<Int>>(), start = 0
  for end in 1..=items.size {
    tops = all_ranks.map(ranks => ranks.map(place => place <= end))
    if tops.all(top => top == tops[0]) {
      expected.push(items.map(item => item.id).filter(id => start < all_ranks[0][id] <= end))
      start = end
    }
  }

  expect_tiers(ranking, expected)
}

pub fn expect_tiers(ranking: Ranking<Int>, expected: [List<Int>]) {
  tiers = ranking.tiers()
  expect tiers.map(tier => tier.map(standing => standing.id).sorted()) == expected
  expect tiers.all(tier => tier.map(standing => (standing.best, standing.index)).is_sorted())
}

// Whether an item is on the same side of each bound of the others, at both of its own.
pub fn is_idle(items: Contest, own: Item<Int, Int>, winner: Winner) -> Bool {
  items.all(
    rival => rival.id == own.id or [rival.low, rival.high].all(bound => {
      key = (lag(bound, winner), rival.id)
      ((lag(own.low, winner), own.id) < key) == ((lag(own.high, winner), own.id) < key)
    })
  )
}

// To get a verdict, a range has to lose all its ranks on one side of the cut-off.
pub fn check_advice(
  items: Contest,
  ranking: Ranking<Int>,
  places: Size,
  winner: Winner = :highest,
) {
  var expected = List<(Int, Bool, (Int, Int), Int)>()
  for id, standing in ranking.standings {
    var inside = 0, outside = 0
    for place in standing.best..=standing.worst {
      if place <= places { inside += 1 } else { outside += 1 }
    }

    if inside > 0 and outside > 0 and items[id].low < items[id].high {
      tie_break = match winner {
        :highest => if inside <= outside { (0, -items[id].high) } else { (1, items[id].low) }
        :lowest => if inside <= outside { (0, items[id].low) } else { (1, -items[id].high) }
      }

      expected.push((-min(inside, outside), is_idle(items, items[id], winner), tie_break, id))
    }
  }

  expect ranking.worth_measuring().map(standing => standing.id)
    == expected.sorted().map(((_, _, _, id)) => id)
  if ranking.worth_measuring().first() is some(first) {
    expect not is_idle(items, items[first.index], winner)
  }
}
