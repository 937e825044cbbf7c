// Compares the package with a model that plays out every way the scores could end.

import rankbounds { Item, rank }

// With so few scores, most contests have ties.
type Score = Int where 0 <= it <= 4
type Pairs = List<(Score, Score)> where it.size <= 6
type Contest = List<Item<Int, Int>>

// Each item's id is its index.
fn contest_of(pairs: [(Score, Score)]) -> Contest {
  List.filled_by(pairs.size, id => {
    (a, b) = pairs[id]
    Item<Int, Int> { id, low: min(a, b), high: max(a, b) }
  })
}

// Every list that has one choice from each of the options.
fn combinations<T: Copy + Owned>(options: [List<T>]) -> List<List<T>> {
  var lists: List<List<T>> = [[]]
  for choices in options {
    lists = lists.flat_map(list => choices.map(choice => list + [choice]))
  }

  lists
}

// The sort is stable, so tied items stay in the order that they were listed.
fn ranks_of(scores: [Int]) -> List<Int> {
  order = List.filled_by(scores.size, index => index).sorted_by(index => -scores[index])
  var ranks = List.filled(scores.size, 0)
  for at, index in order { ranks[index] = at + 1 }
  ranks
}

// The items' ranks, for each way that the contest could end.
fn endings(items: Contest) -> List<List<Int>> {
  scores = items.map(item => List.filled_by(item.high - item.low + 1, step => item.low + step))
  combinations(scores).map(ranks_of)
}

fn check_ranges(items: Contest, all_ranks: [List<Int>]) {
  standings = rank(items).standings
  expect standings.size == items.size
  for index, standing in standings {
    reached = all_ranks.map(ranks => ranks[index])
    expect standing.id == index and standing.index == index
    expect standing.best == reached.min() and standing.worst == reached.max()
  }
}

fn check_contest(items: Contest) {
  all_ranks = endings(items)
  check_ranges(items, all_ranks)
}

test "every contest of up to four items and three scores agrees with the model" {
  bounds: List<(Score, Score)> = [(0, 0), (0, 1), (0, 2), (1, 1), (1, 2), (2, 2)]
  for pairs in combinations(List.filled(each(0..=4), bounds)) { check_contest(contest_of(pairs)) }
}

test "a generated contest agrees with the model" (pairs: Pairs) { check_contest(contest_of(pairs)) }
