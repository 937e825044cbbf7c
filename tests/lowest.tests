// Examples of contests that the lowest score wins.

import rankbounds { InvalidBounds, Item, Ranking, Standing, rank }

// The ids are A, B, C and so on.
fn ranked<Score: Ordered + Copy + Owned>(bounds: [(Score, Score)], places: Size) -> Ranking<Char> {
  items = List.filled_by(bounds.size, at => Item {
    id: Char(u8(65 + at)),
    low: bounds[at].0,
    high: bounds[at].1,
  })

  rank(items, places, winner: :lowest)
}

fn ranges(ranking: Ranking<Char>) -> List<(Int, Int)> {
  ranking.standings.map(standing => (standing.best, standing.worst))
}

fn letters(standings: [Standing<Char>]) -> Text { standings.map(it => "{it.id}").join("") }

test "the lowest score ranks first" {
  ranking = ranked([(61, 66), (58, 62), (64, 64), (70, 90), (50, 55)], places: 2)
  expect ranges(ranking) == [(2, 4), (2, 3), (3, 4), (5, 5), (1, 1)]
  expect letters(ranking.with_verdict(:certainly_in)) == "E"
  expect letters(ranking.with_verdict(:certainly_out)) == "CD"
  expect letters(ranking.with_verdict(:undecided)) == "AB"
  expect ranking.tiers().map(letters) == ["E", "ABC", "D"]
  expect letters(ranking.worth_measuring()) == "BA"
}

test "raising a low bound can put a rival in" {
  ranking = ranked([(63, 66), (58, 62), (64, 64), (70, 90), (50, 55)], places: 2)
  expect ranges(ranking) == [(3, 4), (2, 2), (3, 4), (5, 5), (1, 1)]
  expect letters(ranking.with_verdict(:certainly_in)) == "BE"
  expect ranking.is_decided()
  expect ranking.tiers().map(letters) == ["E", "B", "AC", "D"]
  expect ranking.worth_measuring().is_empty()
}

test "those nearer to out go by lowest low bound, and those nearer to in by highest high bound" {
  bounds = [(12, 50), (10, 60), (14, 70), (11, 40)]
  expect ranges(ranked(bounds, places: 1)) == [(1, 4), (1, 4), (1, 4), (1, 4)]
  expect letters(ranked(bounds, places: 1).worth_measuring()) == "BDAC"
  expect letters(ranked(bounds, places: 3).worth_measuring()) == "CBAD"
}

test "the advice takes its distances from the ranks with the lowest first" {
  ranking = ranked([(10, 45), (20, 60), (30, 50), (40, 70), (25, 80), (5, 35)], places: 3)
  expect ranges(ranking) == [(1, 6), (1, 6), (1, 6), (2, 6), (1, 6), (1, 5)]
  expect letters(ranking.worth_measuring()) == "ABECDF"
}

test "the lowest score wins with a bound that can't be negated" {
  ranking = ranked([(0, Int.max_value()), (Int.min_value(), -5), (-7, 3)], places: 1)
  expect ranges(ranking) == [(2, 3), (1, 2), (1, 3)]
  expect letters(ranking.with_verdict(:certainly_out)) == "A"
  expect letters(ranking.worth_measuring()) == "BC"
}

test "the lowest score may be unsigned, or a moment in time" {
  ranking = ranked<u64>([(10, u64.max_value()), (0, 4), (7, 12)], places: 1)
  expect ranges(ranking) == [(2, 3), (1, 1), (2, 3)]
  expect letters(ranking.with_verdict(:certainly_in)) == "B"
  expect ranking.tiers().map(letters) == ["B", "AC"]

  start = Moment.from_seconds(1_800_000_000)
  finishes = [(10s, 99s), (0s, 4s), (7s, 12s)].map(((low, high)) => (start + low, start + high))
  expect ranked(finishes, places: 1) == ranking
}

test "the lowest score may be a float, with no upper limit" {
  ranking = ranked([(9.75, F64.infinity()), (9.5, 9.5), (9.25, 10.0)], places: 2)
  expect ranges(ranking) == [(2, 3), (1, 2), (1, 3)]
  expect letters(ranking.with_verdict(:certainly_in)) == "B"
  expect letters(ranking.worth_measuring()) == "AC"
}

test "when the lowest wins, the first item with crossed bounds or a NaN is refused" {
  expect ranked([(5, 9), (4, 2), (8, 1)], places: 1) fails InvalidBounds { index: 1 }

  with_nan = [(9.75, F64.infinity()), (9.5, 9.5), (9.25, 0.0 / 0.0)]
  expect ranked(with_nan, places: 2) fails InvalidBounds { index: 2 }
}

test "when the lowest wins, no items give an empty, decided ranking" {
  ranking = ranked(List<(Int, Int)>(), places: 1)
  expect ranking.standings.is_empty() and ranking.is_decided()
  expect ranking.tiers().is_empty() and ranking.worth_measuring().is_empty()
}

// Turning the table upside down would give these ties to the item listed last.
test "when the lowest wins, a tie still goes to the item that is listed first" {
  tied = ranked([(5, 5), (5, 5), (5, 5)], places: 1)
  expect ranges(tied) == [(1, 1), (2, 2), (3, 3)]
  expect letters(tied.with_verdict(:certainly_in)) == "A"
  expect tied.tiers().map(letters) == ["A", "B", "C"]
  expect ranges(ranked([(0, 5), (5, 9)], places: 1)) == [(1, 1), (2, 2)]
  expect ranges(ranked([(5, 9), (0, 5)], places: 1)) == [(1, 2), (1, 2)]
  expect ranges(ranked([(0.0, 0.0), (-0.0, -0.0)], places: 1)) == [(1, 1), (2, 2)]
}

test "when the lowest wins, equal bounds are still advised in the order given" {
  expect letters(ranked([(0, 5), (0, 9), (0, 7)], places: 1).worth_measuring()) == "ABC"
  expect letters(ranked([(0, 9), (5, 9), (3, 9)], places: 2).worth_measuring()) == "ABC"
}
