// Short ways to write an example's items and its answers.

import rankbounds { Item, Ranking, Standing, Winner, rank, rank_with_total, votes_to_clinch }

pub const no_limit = Int.max_value()
pub const quintillion = 1_000_000_000_000_000_000

// Each item's id is its index.
pub fn items_of<Score: Copy + Owned>(bounds: [(Score, Score)]) -> List<Item<Int, Score>> {
  List.filled_by(bounds.size, id => Item { id, low: bounds[id].0, high: bounds[id].1 })
}

pub fn ranked<Score: Ordered + Copy + Owned>(
  bounds: [(Score, Score)],
  places: Size = 1,
  winner: Winner = :highest,
) -> Ranking<Int> {
  rank(items_of(bounds), places, winner)
}

pub fn pooled(bounds: [(Int, Int)], places: Size, total: Int) -> Ranking<Int> {
  rank_with_total(items_of(bounds), places, total)
}

pub fn ranges(ranking: Ranking<Int>) -> List<(Int, Int)> {
  ranking.standings.map(standing => (standing.best, standing.worst))
}

pub fn ids(standings: [Standing<Int>]) -> List<Int> { standings.map(standing => standing.id) }

// Spells the ids 0, 1, 2 and so on as A, B, C.
pub fn letters(standings: [Standing<Int>]) -> Text {
  ids(standings).map(id => "{Char(u8(id) + 'A')}").join("")
}

pub fn advice(ranking: Ranking<Int>) -> Text { letters(ranking.worth_measuring()) }

pub fn to_clinch(bounds: [(Int, Int)], places: Size, total: Int) -> List<Int?> {
  List.filled_by(bounds.size, index => votes_to_clinch(items_of(bounds), places, total, index))
}
