// Examples of each item's best and worst rank, and of the tie rule.

import rankbounds { InvalidTotal, Item, rank }

import ./support/examples { advice, letters, no_limit, pooled, quintillion, ranges, ranked }

test "bounds that don't overlap settle every rank" {
  expect ranges(ranked([(1, 2), (7, 9), (4, 5)])) == [(3, 3), (1, 1), (2, 2)]
}

test "an item can finish on either side of those that it overlaps" {
  expect ranges(ranked([(0, 4), (3, 7), (6, 9)])) == [(2, 3), (1, 3), (1, 2)]
}

test "there may be one item, or none" {
  expect ranges(ranked([(0, 9)])) == [(1, 1)]
  expect ranges(ranked(List<(Int, Int)>())).is_empty()
}

test "a standing has its item's id and index, even if ids repeat" {
  items = [Item { id: "ann", low: 1, high: 2 }, Item { id: "ann", low: 3, high: 4 }]
  expect rank(items, 1).standings.map(it => (it.id, it.index, it.best))
    == [("ann", 0, 2), ("ann", 1, 1)]
}

test "the lowest score ranks first" {
  ranking = ranked([(61, 66), (58, 62), (64, 64), (70, 90), (50, 55)], places: 2, winner: :lowest)
  expect ranges(ranking) == [(2, 4), (2, 3), (3, 4), (5, 5), (1, 1)]
  expect letters(ranking.with_verdict(:certainly_in)) == "E"
  expect letters(ranking.with_verdict(:certainly_out)) == "CD"
  expect letters(ranking.with_verdict(:undecided)) == "AB"
  expect ranking.tiers().map(letters) == ["E", "ABC", "D"]
  expect advice(ranking) == "BA"
}

test "with negated times, the fastest ranks highest" {
  times = [(58s, 61s), (50s, 55s), (60s, 60s)]
  expect ranges(ranked(times.map(((fastest, slowest)) => (-slowest, -fastest))))
    == [(2, 3), (1, 1), (2, 3)]
}

test "a tie goes to the item that is listed first" {
  expect ranges(ranked([(5, 5), (5, 5), (5, 5)])) == [(1, 1), (2, 2), (3, 3)]
  expect ranges(ranked([(5, 9), (0, 5)])) == [(1, 1), (2, 2)]
  expect ranges(ranked([(0, 5), (5, 9)])) == [(1, 2), (1, 2)]
}

// Turning the table upside down would give these ties to the item listed last.
test "when the lowest wins, a tie still goes to the item that is listed first" {
  tied = ranked([(5, 5), (5, 5), (5, 5)], places: 1, winner: :lowest)
  expect ranges(tied) == [(1, 1), (2, 2), (3, 3)]
  expect letters(tied.with_verdict(:certainly_in)) == "A"
  expect tied.tiers().map(letters) == ["A", "B", "C"]
  expect ranges(ranked([(0, 5), (5, 9)], places: 1, winner: :lowest)) == [(1, 1), (2, 2)]
  expect ranges(ranked([(5, 9), (0, 5)], places: 1, winner: :lowest)) == [(1, 2), (1, 2)]
  expect ranges(ranked([(0.0, 0.0), (-0.0, -0.0)], places: 1, winner: :lowest)) == [(1, 1), (2, 2)]
}

test "a tie can rule out a rank inside a range" {
  ranking = ranked([(0, 9), (5, 5), (5, 5)], places: 2)
  expect ranges(ranking) == [(1, 3), (1, 2), (2, 3)]
  expect letters(ranking.with_verdict(:certainly_in)) == "B"
  expect advice(ranking) == "A"

  score: Int = each(0..=9)
  measured = ranked([(score, score), (5, 5), (5, 5)], places: 2)
  expect ranges(measured)[0] == if score >= 5 { (1, 1) } else { (3, 3) }
  expect letters(measured.with_verdict(:certainly_in)) == if score >= 5 { "AB" } else { "BC" }
}

test "a rival that is listed earlier needs only a tie, and a later one needs a vote more" {
  expect ranges(pooled([(35, 45), (35, 45), (40, 50)], 2, 120)) == [(1, 3), (1, 3), (1, 3)]
  expect ranges(pooled([(35, 45), (40, 50), (35, 45)], 2, 120)) == [(1, 3), (1, 2), (1, 3)]
}

test "a ballot may mark two candidates" {
  ranking = pooled([50, 44, 43, 42, 20].map(count => (count, count + 10)), 3, 219)
  expect ranges(ranking) == [(1, 3), (1, 4), (1, 4), (1, 4), (5, 5)]
  expect letters(ranking.with_verdict(:certainly_in)) == "A"
  expect ranking.tiers().map(letters) == ["ABCD", "E"]
  expect advice(ranking) == "DCB"
}

test "a near rival whose high bound is too low takes none of the pool" {
  ranking = pooled([(20, 30), (19, 20), (18, 20), (15, 25), (14, 24)], 2, 92)
  expect ranges(ranking) == [(1, 2), (2, 3), (2, 4), (1, 5), (2, 5)]
  expect letters(ranking.with_verdict(:certainly_in)) == "A"
  expect letters(ranking.with_verdict(:undecided)) == "BCDE"
  expect advice(ranking) == "DBCE"
}

test "bounds and totals may be as large as an Int" {
  bounds = [3 * quintillion, 0, 0, 0, 0].map(low => (low, no_limit))
  expect ranges(pooled(bounds, 2, 9 * quintillion)) == [(1, 2), (1, 5), (1, 5), (1, 5), (1, 5)]
  expect ranges(pooled([(no_limit, no_limit), (0, no_limit)], 1, no_limit)) == [(1, 1), (2, 2)]
  expect ranges(pooled([(0, no_limit), (0, no_limit)], 1, no_limit)) == [(1, 2), (1, 2)]

  total = each(9 * quintillion, no_limit)
  expect pooled(List.filled(5, (no_limit, no_limit)), 2, total) fails InvalidTotal { .. }
}
