// Examples with other types of score, and with the ends of their ranges.

import ./support/examples { advice, letters, ranges, ranked }

test "bounds may be as wide as their type" {
  expect ranges(ranked([(Int.min_value(), Int.max_value()), (0, 0)])) == [(1, 2), (1, 2)]
  expect ranges(ranked([(-F64.infinity(), F64.infinity()), (0.5, 0.5)])) == [(1, 2), (1, 2)]
}

test "the two zeros of a float are a tie" {
  expect ranges(ranked([(-0.0, -0.0), (0.0, 0.0), (0.0, -0.0)])) == [(1, 1), (2, 2), (3, 3)]
}

test "a tuple as a score breaks ties by its second part" {
  expect ranges(ranked([((9, 1), (9, 2)), ((9, 3), (12, 0))])) == [(2, 2), (1, 1)]
}

type Points = Decimal(2)

test "a score may be a Decimal or a Duration" {
  points: List<(Points, Points)> = [(9.25, 9.50), (9.51, 9.75)]
  expect ranges(ranked(points)) == [(2, 2), (1, 1)]
  expect ranges(ranked([(1s, 3s), (2s, 2s)])) == [(1, 2), (1, 2)]
}

test "a score may be a Bool" {
  bounds = [(false, true), (true, true), (false, true)]
  highest = ranked(bounds, places: 1)
  expect ranges(highest) == [(1, 3), (1, 2), (2, 3)]
  expect letters(highest.with_verdict(:certainly_out)) == "C"
  expect advice(highest) == "A"

  lowest = ranked(bounds, places: 1, winner: :lowest)
  expect ranges(lowest) == [(1, 2), (2, 3), (1, 3)]
  expect letters(lowest.with_verdict(:certainly_out)) == "B"
  expect advice(lowest) == "AC"
}

test "the lowest score wins with a bound that can't be negated" {
  ranking =
    ranked([(0, Int.max_value()), (Int.min_value(), -5), (-7, 3)], places: 1, winner: :lowest)
  expect ranges(ranking) == [(2, 3), (1, 2), (1, 3)]
  expect letters(ranking.with_verdict(:certainly_out)) == "A"
  expect advice(ranking) == "BC"
}

test "the lowest score may be unsigned, or a moment in time" {
  ranking = ranked<u64>([(10, u64.max_value()), (0, 4), (7, 12)], places: 1, winner: :lowest)
  expect ranges(ranking) == [(2, 3), (1, 1), (2, 3)]
  expect letters(ranking.with_verdict(:certainly_in)) == "B"
  expect ranking.tiers().map(letters) == ["B", "AC"]

  start = Moment.from_seconds(1_800_000_000)
  finishes = [(10s, 99s), (0s, 4s), (7s, 12s)].map(((low, high)) => (start + low, start + high))
  expect ranked(finishes, places: 1, winner: :lowest) == ranking
}

test "the lowest score may be a float, with no upper limit" {
  ranking = ranked([(9.75, F64.infinity()), (9.5, 9.5), (9.25, 10.0)], places: 2, winner: :lowest)
  expect ranges(ranking) == [(2, 3), (1, 2), (1, 3)]
  expect letters(ranking.with_verdict(:certainly_in)) == "B"
  expect advice(ranking) == "AC"
}
