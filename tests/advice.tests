// Examples of which items are worth measuring, and in what order.

import rankbounds { Item, Ranking, rank }

import ./support/examples { advice, ids, items_of, letters, pooled, ranges, ranked }

test "an exact item isn't worth measuring, even if it's undecided" {
  expect ranked([(5, 5), (0, 9)], 1).with_verdict(:undecided).size == 2
  expect advice(ranked([(5, 5), (0, 9)], 1)) == "B"
}

test "a decided item isn't worth measuring, however wide it is" {
  expect advice(ranked([(10, 1000), (0, 5), (3, 8), (-1000, -1)], 2)) == "CB"
}

test "the item that is furthest from a verdict is measured first" {
  // The ranges are 1 to 3, 2 to 4, 1 to 4 and 1 to 4. Only the last two are two ranks from a
  // verdict.
  expect advice(ranked([(6, 9), (0, 4), (3, 7), (1, 8)], 2)) == "DCBA"
}

// Ranks two items among exact rivals that score 10, 20 and so on up to 1000.
fn among_rivals(first: (Int, Int), second: (Int, Int), places: Size) -> Ranking<Int> {
  var bounds: List<(Int, Int)> = [first, second]
  for score in 10..=1000 by 10 { bounds.push((score, score)) }
  ranked(bounds, places)
}

test "one more rank of distance counts, however far from a verdict both items are" {
  // The ranges are 21 to 82 and 20 to 83, which are 30 and 31 ranks from a verdict.
  expect advice(among_rivals((205, 805), (195, 815), places: 50)) == "BA"
}

test "of items that are nearer to out, the highest high bound is measured first" {
  expect advice(ranked([(49, 51), (0, 100)], 1)) == "BA"
  expect advice(ranked([("m", "n"), ("a", "z")], 1)) == "BA"
}

test "of items that are nearer to in, the lowest low bound is measured first" {
  expect advice(ranked([(40, 60), (30, 70), (0, 50)], 2)) == "CBA"
}

test "at the same distance, an item that is nearer to out is measured before one nearer to in" {
  bounds = [(10, 30), (20, 60), (25, 70), (50, 90), (0, 22)]
  expect ranges(ranked(bounds)) == [(2, 5), (1, 5), (1, 4), (1, 3), (3, 5)]
  expect advice(ranked(bounds, 2)) == "CBAD"

  // The ranges are 48 to 60 and 41 to 53.
  expect advice(among_rivals((425, 535), (495, 605), places: 50)) == "AB"
  expect advice(among_rivals((495, 605), (425, 535), places: 50)) == "BA"
}

test "the number of possible ranks doesn't count" {
  expect advice(ranked([(0, 9), (6, 8), (1, 2)], 1)) == "AB"

  // The ranges are 21 to 53 and 41 to 53, so only their best ranks tell them apart.
  expect advice(among_rivals((495, 805), (495, 605), places: 50)) == "AB"
  expect advice(among_rivals((495, 605), (495, 805), places: 50)) == "AB"
}

test "where the bounds that are compared are equal, the item listed first is measured first" {
  expect advice(ranked([(5, 9), (0, 9), (7, 7), (3, 9)], 1)) == "ABD"
  expect advice(ranked([(0, 9), (0, 5), (0, 7)], 2)) == "ABC"
}

test "the two zeros of a float are equal bounds for the advice" {
  expect advice(ranked([(-1.0, -0.0), (-2.0, 0.0), (-F64.infinity(), F64.infinity())], 1)) == "CAB"

  // A long list may be sorted in another way than a short one.
  count = each(3, 100, 5000)
  zeros = List.filled_by(count, index => if index % 2 == 0 { 0.0 } else { -0.0 })
  as_listed = List.filled_by(count, index => Int(index))
  expect ids(ranked(zeros.map(zero => (-1.0, zero)), 1).worth_measuring()) == as_listed
  expect ids(ranked(zeros.map(zero => (zero, 1.0)), count - 1).worth_measuring()) == as_listed
}

test "the advice can compare bounds that are as wide as their type" {
  bounds = [(0, 1), (-1, 2), (Int.min_value(), Int.max_value())]
  expect advice(ranked(bounds, each(1, 2))) == "CBA"
}

test "an idle item comes after one that is as far from a verdict" {
  expect advice(ranked([(70, 70), (0, 100), (49, 51)], places: 2)) == "BC"

  narrowed = ranked([(70, 70), (51, 100), (49, 51)], places: 2)
  expect letters(narrowed.with_verdict(:certainly_in)) == "AB"
  expect advice(narrowed) == ""
}

test "an idle item comes last when the lowest score wins" {
  expect advice(ranked([(30, 30), (0, 100), (49, 51)], places: 2, winner: :lowest)) == "BC"
}

test "an item is idle if it would lose the tie at its best bound" {
  expect advice(ranked([(70, 70), (0, 100), (49, 70)], places: 2)) == "BC"
  expect advice(ranked([(49, 70), (0, 100), (70, 70)], places: 2)) == "BA"
  expect advice(ranked([(30, 30), (0, 100), (30, 51)], places: 2, winner: :lowest)) == "BC"
}

test "an item is idle if it would win every tie at its worst bound" {
  expect advice(ranked([(0, 5), (0, 9), (0, 7)], places: 2)) == "BCA"
  expect advice(ranked([(0, 9), (0, 5), (0, 7)], places: 2)) == "ABC"
  expect advice(ranked([(5, 9), (0, 9), (3, 9)], places: 2, winner: :lowest)) == "BCA"
}

test "an idle item stays ahead of one that is nearer to a verdict" {
  ranking = ranked([(25, 55), (10, 65), (40, 45), (50, 60), (30, 100)], places: 3)
  expect ranges(ranking) == [(1, 5), (1, 5), (2, 5), (1, 4), (1, 5)]
  expect advice(ranking) == "BAECD"
}

test "two idle items keep the usual order between them" {
  bounds = [(15, 100), (20, 95), (45, 50), (25, 30)]  // C and D are idle.
  highest = ranked(bounds, places: 2)
  expect ranges(highest) == [(1, 4), (1, 4), (1, 3), (2, 4)]
  expect advice(highest) == "ABDC"

  lowest = ranked(bounds, places: 2, winner: :lowest)
  expect ranges(lowest) == [(1, 4), (1, 4), (2, 4), (1, 3)]
  expect advice(lowest) == "ABCD"
}

test "when the lowest wins, those nearer to out go by lowest low, and the rest by highest high" {
  bounds = [(12, 50), (10, 60), (14, 70), (11, 40)]
  expect ranges(ranked(bounds, places: 1, winner: :lowest)) == [(1, 4), (1, 4), (1, 4), (1, 4)]
  expect advice(ranked(bounds, places: 1, winner: :lowest)) == "BDAC"
  expect advice(ranked(bounds, places: 3, winner: :lowest)) == "CBAD"
}

test "the advice takes its distances from the ranks with the lowest first" {
  bounds = [(10, 45), (20, 60), (30, 50), (40, 70), (25, 80), (5, 35)]
  ranking = ranked(bounds, places: 3, winner: :lowest)
  expect ranges(ranking) == [(1, 6), (1, 6), (1, 6), (2, 6), (1, 6), (1, 5)]
  expect advice(ranking) == "ABECDF"
}

test "when the lowest wins, equal bounds are still advised in the order given" {
  expect advice(ranked([(0, 5), (0, 9), (0, 7)], places: 1, winner: :lowest)) == "ABC"
  expect advice(ranked([(0, 9), (5, 9), (3, 9)], places: 2, winner: :lowest)) == "ABC"
}

test "the advice goes by each item's reach" {
  bounds = [(10, 100), (12, 20)]
  expect pooled(bounds, 1, 120) == ranked(bounds, 1)
  expect advice(pooled(bounds, 1, 120)) == "AB"
  expect advice(pooled(bounds, 1, 27)) == "BA"
}

test "with a total, each reach counts as the high bound in what is idle" {
  ranking = pooled([(70, 95), (15, 80), (75, 85), (90, 100)], places: 2, total: 280)
  expect ranges(ranking) == [(1, 3), (4, 4), (2, 3), (1, 2)]
  expect advice(ranking) == "AC"
}

test "halving the wide item twice decides a contest against a narrow one" {
  var items = items_of([(400, 600), (0, 1000)]), measured = List<Item<Int, Int>>()
  scores = [500, 900]
  while rank(items, 1).worth_measuring().first() is some(next) {
    edit item = items[next.index]
    middle = (item.low + item.high) / 2
    if scores[next.index] <= middle { item.high = middle } else { item.low = middle + 1 }
    measured.push(item)
  }

  expect measured == [Item { id: 1, low: 501, high: 1000 }, Item { id: 1, low: 751, high: 1000 }]
  expect rank(items, 1).is_decided()
}

test "rankings are compared by their advice too, but not by the bounds themselves" {
  ranking = ranked([(49, 51), (0, 100)], 1)
  swapped = ranked([(0, 100), (49, 51)], 1)
  expect ranking == ranked([(4, 6), (1, 9)], 1)
  expect ranking.standings == swapped.standings and ranking != swapped
}
