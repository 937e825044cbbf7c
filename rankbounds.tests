// Each item's id is its index.
fn items_of<Score: Copy + Owned>(bounds: [(Score, Score)]) -> List<Item<Int, Score>> {
  List.filled_by(bounds.size, id => Item { id, low: bounds[id].0, high: bounds[id].1 })
}

fn ranges<Score: Ordered + Copy + Owned>(bounds: [(Score, Score)]) -> List<(Int, Int)> {
  rank(items_of(bounds), 1).standings.map(standing => (standing.best, standing.worst))
}

test "bounds that don't overlap settle every rank" {
  expect ranges([(1, 2), (7, 9), (4, 5)]) == [(3, 3), (1, 1), (2, 2)]
}

test "an item can finish on either side of those that it overlaps" {
  expect ranges([(0, 4), (3, 7), (6, 9)]) == [(2, 3), (1, 3), (1, 2)]
}

test "a tie goes to the item that is listed first" {
  expect ranges([(5, 5), (5, 5), (5, 5)]) == [(1, 1), (2, 2), (3, 3)]
  expect ranges([(5, 9), (0, 5)]) == [(1, 1), (2, 2)]
  expect ranges([(0, 5), (5, 9)]) == [(1, 2), (1, 2)]
}

test "there may be one item, or none" {
  expect ranges([(0, 9)]) == [(1, 1)]
  expect ranges(List<(Int, Int)>()).is_empty()
}

test "a standing has its item's id and index, even if ids repeat" {
  items = [Item { id: "ann", low: 1, high: 2 }, Item { id: "ann", low: 3, high: 4 }]
  expect rank(items, 1).standings.map(it => (it.id, it.index, it.best))
    == [("ann", 0, 2), ("ann", 1, 1)]
}

test "bounds may be as wide as their type" {
  expect ranges([(Int.min_value(), Int.max_value()), (0, 0)]) == [(1, 2), (1, 2)]
  expect ranges([(-F64.infinity(), F64.infinity()), (0.5, 0.5)]) == [(1, 2), (1, 2)]
}

test "the two zeros of a float are a tie" {
  expect ranges([(-0.0, -0.0), (0.0, 0.0), (0.0, -0.0)]) == [(1, 1), (2, 2), (3, 3)]
}

test "a tuple as a score breaks ties by its second part" {
  expect ranges([((9, 1), (9, 2)), ((9, 3), (12, 0))]) == [(2, 2), (1, 1)]
}

type Points = Decimal(2)

test "a score may be a Decimal or a Duration" {
  points: List<(Points, Points)> = [(9.25, 9.50), (9.51, 9.75)]
  expect ranges(points) == [(2, 2), (1, 1)]
  expect ranges([(1s, 3s), (2s, 2s)]) == [(1, 2), (1, 2)]
}

test "with negated times, the fastest ranks highest" {
  times = [(58s, 61s), (50s, 55s), (60s, 60s)]
  expect ranges(times.map(((fastest, slowest)) => (-slowest, -fastest))) == [(2, 3), (1, 1), (2, 3)]
}

test "the first item with crossed bounds is refused" {
  expect ranges([(1, 2), (4, 3), (9, 0)]) fails InvalidBounds { index: 1 }
  expect "{InvalidBounds { index: 1 }}".starts_with("the item at index 1 has a low bound above")
}

test "a NaN is refused, even inside a tuple" {
  nan = 0.0 / 0.0
  expect ranges([(0.0, 1.0), each((nan, 1.0), (0.0, nan), (nan, nan))]) fails InvalidBounds {
    index: 1,
  }

  expect ranges([((1, nan), (2, 0.0))]) fails InvalidBounds { index: 0 }
  expect ranges([((1, 0.0), (2, nan))]) fails InvalidBounds { index: 0 }
}

fn ids(standings: [Standing<Int>]) -> List<Int> { standings.map(standing => standing.id) }

test "items are sorted into in, out and undecided" {
  ranking = rank(items_of([(40, 60), (0, 10), (90, 99), (50, 70)]), 2)
  expect ids(ranking.with_verdict(:certainly_in)) == [2]
  expect ids(ranking.with_verdict(:undecided)) == [0, 3]
  expect ids(ranking.with_verdict(:certainly_out)) == [1]
  expect not ranking.is_decided()
}

test "the top places can be decided while their order isn't" {
  expect rank(items_of([(40, 60), (0, 10), (50, 70)]), 2).is_decided()
}

test "a tie for the last place that matters goes to the item that is listed first" {
  ranking = rank(items_of([(5, 5), (5, 5), (9, 9)]), 2)
  expect ids(ranking.with_verdict(:certainly_in)) == [0, 2]
  expect ids(ranking.with_verdict(:certainly_out)) == [1]
}

test "with no places everyone is out, and with enough everyone is in" {
  items = items_of([(0, 9), (0, 9)])
  expect ids(rank(items, 0).with_verdict(:certainly_out)) == [0, 1]
  expect ids(rank(items, each(2, 3, 1 << 56)).with_verdict(:certainly_in)) == [0, 1]
}

fn tier_ids(bounds: [(Int, Int)]) -> List<List<Int>> { rank(items_of(bounds), 1).tiers().map(ids) }

test "tiers come from the top down" {
  expect tier_ids([(40, 60), (0, 10), (90, 99), (50, 70)]) == [[2], [0, 3], [1]]
}

test "a chain of overlaps is one tier, though its ends are in a settled order" {
  expect tier_ids([(0, 4), (3, 7), (6, 9)]) == [[1, 2, 0]]
}

test "one wide item joins the tiers that it spans" {
  expect tier_ids([(9, 9), (5, 5), (1, 1), (0, 10)]) == [[0, 3, 1, 2]]
}

test "the tie rule settles tiers too" {
  expect tier_ids([(5, 5), (5, 5), (0, 5)]) == [[0], [1], [2]]
  expect tier_ids([(0, 5), (5, 5), (5, 5)]) == [[0, 1, 2]]
}

test "no items make no tiers" { expect tier_ids([]).is_empty() }

fn to_measure<Score: Ordered + Copy + Owned>(bounds: [(Score, Score)], places: Size) -> List<Int> {
  ids(rank(items_of(bounds), places).worth_measuring())
}

test "the item that is furthest from a verdict is measured first" {
  // The ranges are 1 to 3, 2 to 4, 1 to 4 and 1 to 4. Only the last two are two ranks from a
  // verdict.
  expect to_measure([(6, 9), (0, 4), (3, 7), (1, 8)], 2) == [3, 2, 1, 0]
}

// The advice for two items, ranked among exact rivals that score 10, 20 and so on up to 1000.
fn to_measure_among_rivals(first: (Int, Int), second: (Int, Int), places: Size) -> List<Int> {
  var bounds: List<(Int, Int)> = [first, second]
  for score in 10..=1000 by 10 { bounds.push((score, score)) }
  to_measure(bounds, places)
}

test "one more rank of distance counts, however far from a verdict both items are" {
  // The ranges are 21 to 82 and 20 to 83, which are 30 and 31 ranks from a verdict.
  expect to_measure_among_rivals((205, 805), (195, 815), places: 50) == [1, 0]
}

test "of items that are nearer to out, the highest high bound is measured first" {
  expect to_measure([(49, 51), (0, 100)], 1) == [1, 0]
  expect to_measure([("m", "n"), ("a", "z")], 1) == [1, 0]
}

test "of items that are nearer to in, the lowest low bound is measured first" {
  expect to_measure([(40, 60), (30, 70), (0, 50)], 2) == [2, 1, 0]
}

test "at the same distance, an item that is nearer to out is measured before one nearer to in" {
  bounds = [(10, 30), (20, 60), (25, 70), (50, 90), (0, 22)]
  expect ranges(bounds) == [(2, 5), (1, 5), (1, 4), (1, 3), (3, 5)]
  expect to_measure(bounds, 2) == [2, 1, 0, 3]

  // The ranges are 48 to 60 and 41 to 53.
  expect to_measure_among_rivals((425, 535), (495, 605), places: 50) == [0, 1]
  expect to_measure_among_rivals((495, 605), (425, 535), places: 50) == [1, 0]
}

test "the number of possible ranks doesn't count" {
  expect to_measure([(0, 9), (6, 8), (1, 2)], 1) == [0, 1]

  // The ranges are 21 to 53 and 41 to 53, so only their best ranks tell them apart.
  expect to_measure_among_rivals((495, 805), (495, 605), places: 50) == [0, 1]
  expect to_measure_among_rivals((495, 605), (495, 805), places: 50) == [0, 1]
}

test "where the bounds that are compared are equal, the item listed first is measured first" {
  expect to_measure([(5, 9), (0, 9), (7, 7), (3, 9)], 1) == [0, 1, 3]
  expect to_measure([(0, 9), (0, 5), (0, 7)], 2) == [0, 1, 2]
}

test "the two zeros of a float are equal bounds for the advice" {
  expect to_measure([(-1.0, -0.0), (-2.0, 0.0), (-F64.infinity(), F64.infinity())], 1) == [2, 0, 1]

  // A long list may be sorted in another way than a short one.
  count = each(3, 100, 5000)
  zeros = List.filled_by(count, index => if index % 2 == 0 { 0.0 } else { -0.0 })
  as_listed = List.filled_by(count, index => Int(index))
  expect to_measure(zeros.map(zero => (-1.0, zero)), 1) == as_listed
  expect to_measure(zeros.map(zero => (zero, 1.0)), count - 1) == as_listed
}

test "the advice can compare bounds that are as wide as their type" {
  bounds = [(0, 1), (-1, 2), (Int.min_value(), Int.max_value())]
  expect to_measure(bounds, each(1, 2)) == [2, 1, 0]
}

test "halving the wide item twice decides a contest against a narrow one" {
  var items = items_of([(400, 600), (0, 1000)]), measured = List<Item<Int, Int>>()
  scores = [500, 900]
  while rank(items, 1).worth_measuring().first() is some(next) {
    edit item = items[next.index]
    middle = (item.low + item.high) / 2
    if scores[next.index] <= middle { item.high = middle } else { item.low = middle + 1 }
    measured.push(item)
  }

  expect measured == [Item { id: 1, low: 501, high: 1000 }, Item { id: 1, low: 751, high: 1000 }]
  expect rank(items, 1).is_decided()
}

test "rankings are compared by their advice too, but not by the bounds themselves" {
  ranking = rank(items_of([(49, 51), (0, 100)]), 1)
  swapped = rank(items_of([(0, 100), (49, 51)]), 1)
  expect ranking == rank(items_of([(4, 6), (1, 9)]), 1)
  expect ranking.standings == swapped.standings and ranking != swapped
}

test "an exact item isn't worth measuring, even if it's undecided" {
  expect rank(items_of([(5, 5), (0, 9)]), 1).with_verdict(:undecided).size == 2
  expect to_measure([(5, 5), (0, 9)], 1) == [1]
}

test "a decided item isn't worth measuring, however wide it is" {
  expect to_measure([(10, 1000), (0, 5), (3, 8), (-1000, -1)], 2) == [2, 1]
}
