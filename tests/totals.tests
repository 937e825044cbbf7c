// Examples of counts whose votes come from one pool.

import rankbounds {
  InvalidCount, InvalidTotal, Item, NoSuchItem, Ranking, Standing, rank, rank_with_total,
  votes_to_clinch,
}

const no_limit = Int.max_value()
const quintillion = 1_000_000_000_000_000_000

// The ids are A, B, C and so on.
fn items_of(bounds: [(Int, Int)]) -> List<Item<Char, Int>> {
  List.filled_by(bounds.size, at => Item {
    id: Char(u8(65 + at)),
    low: bounds[at].0,
    high: bounds[at].1,
  })
}

fn ranked(bounds: [(Int, Int)], places: Size, total: Int) -> Ranking<Char> {
  rank_with_total(items_of(bounds), places, total)
}

fn ranges(ranking: Ranking<Char>) -> List<(Int, Int)> {
  ranking.standings.map(standing => (standing.best, standing.worst))
}

fn letters(standings: [Standing<Char>]) -> Text { standings.map(it => "{it.id}").join("") }

test "a leader is called once the pool can't lift both its rivals" {
  bounds = [(40, 50), (34, 44), (34, 44)]
  ranking = ranked(bounds, places: 2, total: 118)
  expect ranges(ranking) == [(1, 2), (1, 3), (1, 3)]
  expect letters(ranking.with_verdict(:certainly_in)) == "A"
  expect letters(ranking.worth_measuring()) == "BC"
  expect rank(items_of(bounds), places: 2).standings[0].verdict == :undecided
}

test "votes for one item shrink the pool for the rest" {
  expect ranked([(40, 50), (38, 44), (34, 44)], 2, 118).standings[1].verdict == :undecided

  ranking = ranked([(40, 50), (39, 44), (34, 44)], 2, 118)
  expect letters(ranking.with_verdict(:certainly_in)) == "AB"
  expect letters(ranking.with_verdict(:certainly_out)) == "C"
  expect ranking.tiers().map(letters) == ["AB", "C"]
}

test "a rival that is listed earlier needs only a tie, and a later one needs a vote more" {
  expect ranges(ranked([(35, 45), (35, 45), (40, 50)], 2, 120)) == [(1, 3), (1, 3), (1, 3)]
  expect ranges(ranked([(35, 45), (40, 50), (35, 45)], 2, 120)) == [(1, 3), (1, 2), (1, 3)]
}

test "a ballot may mark two candidates" {
  ranking = ranked([50, 44, 43, 42, 20].map(count => (count, count + 10)), 3, 219)
  expect ranges(ranking) == [(1, 3), (1, 4), (1, 4), (1, 4), (5, 5)]
  expect letters(ranking.with_verdict(:certainly_in)) == "A"
  expect ranking.tiers().map(letters) == ["ABCD", "E"]
  expect letters(ranking.worth_measuring()) == "DCB"
}

test "a near rival whose high bound is too low takes none of the pool" {
  ranking = ranked([(20, 30), (19, 20), (18, 20), (15, 25), (14, 24)], 2, 92)
  expect ranges(ranking) == [(1, 2), (2, 3), (2, 4), (1, 5), (2, 5)]
  expect letters(ranking.with_verdict(:certainly_in)) == "A"
  expect letters(ranking.with_verdict(:undecided)) == "BCDE"
  expect letters(ranking.worth_measuring()) == "DBCE"
}

test "the advice goes by each item's reach" {
  bounds = [(10, 100), (12, 20)]
  expect ranked(bounds, 1, 120) == rank(items_of(bounds), 1)
  expect letters(ranked(bounds, 1, 120).worth_measuring()) == "AB"
  expect letters(ranked(bounds, 1, 27).worth_measuring()) == "BA"
}

test "with an empty pool, every item is exact" {
  ranking = ranked([(10, 100), (12, 20)], 1, 22)
  expect ranking.standings.all(standing => standing.is_exact)
  expect letters(ranking.with_verdict(:certainly_in)) == "B"
  expect ranking.worth_measuring().is_empty()
}

test "the first bad item is refused, ahead of a bad total" {
  expect ranked([(5, 9), (-1, 3), (4, 2)], 1, 0) fails InvalidCount { index: 1 }
  expect ranked([(5, 9), (4, 2), (-1, 3)], 1, 0) fails InvalidCount { index: 1 }
  expect ranked([(Int.min_value(), no_limit)], 1, no_limit) fails InvalidCount { index: 0 }
  expect "{InvalidCount { index: 1 }}"
    == "the item at index 1 has a low bound that is negative, or above its high one"
}

test "a total below the sum of the low bounds is refused" {
  expect ranked([(10, 100), (12, 20)], 1, 21) fails InvalidTotal { total: 21 }
  expect ranked([(1, 1)], 1, Int.min_value()) fails InvalidTotal { .. }
  expect "{InvalidTotal { total: 21 }}" == "the total of 21 is below the sum of the low bounds"
}

test "there may be no items, but the total still can't be negative" {
  ranking = ranked([], 1, 0)
  expect ranking.standings.is_empty() and ranking.is_decided()
  expect ranked([], 1, -1) fails InvalidTotal { total: -1 }
}

test "bounds and totals may be as large as an Int" {
  bounds = [3 * quintillion, 0, 0, 0, 0].map(low => (low, no_limit))
  expect ranges(ranked(bounds, 2, 9 * quintillion)) == [(1, 2), (1, 5), (1, 5), (1, 5), (1, 5)]
  expect ranges(ranked([(no_limit, no_limit), (0, no_limit)], 1, no_limit)) == [(1, 1), (2, 2)]
  expect ranges(ranked([(0, no_limit), (0, no_limit)], 1, no_limit)) == [(1, 2), (1, 2)]

  total = each(9 * quintillion, no_limit)
  expect ranked(List.filled(5, (no_limit, no_limit)), 2, total) fails InvalidTotal { .. }
}

fn to_clinch(bounds: [(Int, Int)], places: Size, total: Int) -> List<Int?> {
  List.filled_by(bounds.size, index => votes_to_clinch(items_of(bounds), places, total, index))
}

test "an item that is certainly in needs no votes, and one that loses ties needs more" {
  expect to_clinch([(40, 50), (34, 44), (34, 44)], 2, 118) == [0, 5, 6]
  expect to_clinch([(35, 45), (35, 45), (40, 50)], 2, 120) == [5, 5, 1]
  expect to_clinch([(35, 45), (40, 50), (35, 45)], 2, 120) == [5, 0, 6]
}

test "no votes are enough for an item that is certainly out" {
  bounds = [50, 44, 43, 42, 20].map(count => (count, count + 10))
  expect to_clinch(bounds, 3, 219) == [0, 6, 7, 8, none]
}

test "an undecided item may be unable to clinch by its own votes" {
  expect to_clinch([(20, 30), (19, 20), (18, 20), (15, 25), (14, 24)], 2, 92) == [0, 1, none, 6, 6]
}

test "a smaller pool takes fewer votes to clinch" {
  expect to_clinch([(10, 100), (12, 20)], 1, 120) == [10, none]
  expect to_clinch([(10, 100), (12, 20)], 1, 27) == [4, 2]
}

test "the votes to clinch may be as large as an Int" {
  bounds = [3 * quintillion, 0, 0, 0, 0].map(low => (low, no_limit))
  expect to_clinch(bounds, 2, 9 * quintillion)[..3] == [0, 3 * quintillion, 3 * quintillion + 1]
  expect to_clinch([(0, no_limit), (0, no_limit)], 1, no_limit) == [1 << 62, 1 << 62]
  expect to_clinch([(no_limit, no_limit), (0, no_limit)], 1, no_limit) == [0, none]
}

test "asking about an item that isn't in the list is refused" {
  items = items_of([(40, 50), (34, 44), (34, 44)])
  asked = each(3, -1, no_limit, Int.min_value())
  expect votes_to_clinch(items, 2, 118, asked) fails NoSuchItem { index } and index == asked
  expect "{NoSuchItem { index: 3 }}" == "there is no item at index 3"
}

test "a bad item or total is refused, whichever item is asked about" {
  asked = each(0, 2)
  expect votes_to_clinch(items_of([(5, 9), (-1, 3)]), 1, 0, asked) fails InvalidCount { index: 1 }
  expect votes_to_clinch(items_of([(5, 9), (1, 3)]), 1, 5, asked) fails InvalidTotal { total: 5 }
}
