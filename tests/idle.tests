// Examples of advice with idle items, which stay on the same side of every other item's bounds.

import rankbounds { Item, Ranking, Winner, rank, rank_with_total }

// The ids are A, B, C and so on.
fn items_of(bounds: [(Int, Int)]) -> List<Item<Char, Int>> {
  List.filled_by(bounds.size, at => Item {
    id: Char(u8(65 + at)),
    low: bounds[at].0,
    high: bounds[at].1,
  })
}

fn letters(ranking: Ranking<Char>) -> Text {
  ranking.worth_measuring().map(it => "{it.id}").join("")
}

fn advice(bounds: [(Int, Int)], places: Size, winner: Winner = :highest) -> Text {
  letters(rank(items_of(bounds), places, winner))
}

fn ranges(ranking: Ranking<Char>) -> List<(Int, Int)> {
  ranking.standings.map(standing => (standing.best, standing.worst))
}

test "an idle item comes after one that is as far from a verdict" {
  expect advice([(70, 70), (0, 100), (49, 51)], places: 2) == "BC"

  narrowed = rank(items_of([(70, 70), (51, 100), (49, 51)]), places: 2)
  expect narrowed.with_verdict(:certainly_in).map(it => it.id) == ['A', 'B']
  expect letters(narrowed) == ""
}

test "an idle item comes last when the lowest score wins" {
  expect advice([(30, 30), (0, 100), (49, 51)], places: 2, winner: :lowest) == "BC"
}

test "an item is idle if it would lose the tie at its best bound" {
  expect advice([(70, 70), (0, 100), (49, 70)], places: 2) == "BC"
  expect advice([(49, 70), (0, 100), (70, 70)], places: 2) == "BA"
  expect advice([(30, 30), (0, 100), (30, 51)], places: 2, winner: :lowest) == "BC"
}

test "an item is idle if it would win every tie at its worst bound" {
  expect advice([(0, 5), (0, 9), (0, 7)], places: 2) == "BCA"
  expect advice([(0, 9), (0, 5), (0, 7)], places: 2) == "ABC"
  expect advice([(5, 9), (0, 9), (3, 9)], places: 2, winner: :lowest) == "BCA"
}

test "an idle item stays ahead of one that is nearer to a verdict" {
  ranking = rank(items_of([(25, 55), (10, 65), (40, 45), (50, 60), (30, 100)]), places: 3)
  expect ranges(ranking) == [(1, 5), (1, 5), (2, 5), (1, 4), (1, 5)]
  expect letters(ranking) == "BAECD"
}

test "with a total, each reach counts as the high bound in what is idle" {
  items = items_of([(70, 95), (15, 80), (75, 85), (90, 100)])
  ranking = rank_with_total(items, places: 2, total: 280)
  expect ranges(ranking) == [(1, 3), (4, 4), (2, 3), (1, 2)]
  expect letters(ranking) == "AC"
}
