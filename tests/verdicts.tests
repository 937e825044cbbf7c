// Examples of who is certainly in, certainly out or undecided.

import rankbounds { rank }

import ./support/examples { advice, items_of, letters, pooled, ranges, ranked, to_clinch }

test "items are sorted into in, out and undecided" {
  ranking = ranked([(40, 60), (0, 10), (90, 99), (50, 70)], 2)
  expect letters(ranking.with_verdict(:certainly_in)) == "C"
  expect letters(ranking.with_verdict(:undecided)) == "AD"
  expect letters(ranking.with_verdict(:certainly_out)) == "B"
  expect not ranking.is_decided()
}

test "the top places can be decided while their order isn't" {
  expect ranked([(40, 60), (0, 10), (50, 70)], 2).is_decided()
}

test "a tie for the last place that matters goes to the item that is listed first" {
  ranking = ranked([(5, 5), (5, 5), (9, 9)], 2)
  expect letters(ranking.with_verdict(:certainly_in)) == "AC"
  expect letters(ranking.with_verdict(:certainly_out)) == "B"
}

test "with no places everyone is out, and with enough everyone is in" {
  items = items_of([(0, 9), (0, 9)])
  expect letters(rank(items, 0).with_verdict(:certainly_out)) == "AB"
  expect letters(rank(items, each(2, 3, 1 << 56)).with_verdict(:certainly_in)) == "AB"
}

test "raising a low bound can put a rival in" {
  ranking = ranked([(63, 66), (58, 62), (64, 64), (70, 90), (50, 55)], places: 2, winner: :lowest)
  expect ranges(ranking) == [(3, 4), (2, 2), (3, 4), (5, 5), (1, 1)]
  expect letters(ranking.with_verdict(:certainly_in)) == "BE"
  expect ranking.is_decided()
  expect ranking.tiers().map(letters) == ["E", "B", "AC", "D"]
  expect ranking.worth_measuring().is_empty()
}

test "when the lowest wins, no items give an empty, decided ranking" {
  ranking = ranked(List<(Int, Int)>(), places: 1, winner: :lowest)
  expect ranking.standings.is_empty() and ranking.is_decided()
  expect ranking.tiers().is_empty() and ranking.worth_measuring().is_empty()
}

test "a leader is called once the pool can't lift both its rivals" {
  bounds = [(40, 50), (34, 44), (34, 44)]
  ranking = pooled(bounds, places: 2, total: 118)
  expect ranges(ranking) == [(1, 2), (1, 3), (1, 3)]
  expect letters(ranking.with_verdict(:certainly_in)) == "A"
  expect advice(ranking) == "BC"
  expect ranked(bounds, places: 2).standings[0].verdict == :undecided
}

test "votes for one item shrink the pool for the rest" {
  expect pooled([(40, 50), (38, 44), (34, 44)], 2, 118).standings[1].verdict == :undecided

  ranking = pooled([(40, 50), (39, 44), (34, 44)], 2, 118)
  expect letters(ranking.with_verdict(:certainly_in)) == "AB"
  expect letters(ranking.with_verdict(:certainly_out)) == "C"
  expect ranking.tiers().map(letters) == ["AB", "C"]
}

test "one vote in the total can decide a contest" {
  bounds = [(40, 50), (35, 45)]
  expect letters(pooled(bounds, places: 1, total: 80).with_verdict(:certainly_in)) == "A"
  expect to_clinch(bounds, places: 1, total: 80) == [0, none]
  expect letters(pooled(bounds, places: 1, total: 81).with_verdict(:undecided)) == "AB"
  expect to_clinch(bounds, places: 1, total: 81) == [1, 6]
}

test "votes for an item that is out can settle the others" {
  bounds = [(40, 50), (35, 45), (0, 10)]
  before = pooled(bounds, places: 1, total: 85)
  expect letters(before.with_verdict(:certainly_out)) == "C"
  expect advice(before) == "AB"
  expect to_clinch(bounds, places: 1, total: 85) == [3, 8, none]

  after = pooled([(40, 50), (35, 45), (5, 10)], places: 1, total: 85)
  expect letters(after.with_verdict(:certainly_in)) == "A"
  expect after.tiers().map(letters) == ["A", "B", "C"]
  expect advice(after) == ""
}

test "with an empty pool, every item is exact" {
  ranking = pooled([(10, 100), (12, 20)], 1, 22)
  expect ranking.standings.all(standing => standing.is_exact)
  expect letters(ranking.with_verdict(:certainly_in)) == "B"
  expect ranking.worth_measuring().is_empty()
}
