// This file is only here for its proofs, and users can't import it.
import ./rankbounds {
  Item, Ranking, best_case, bounds_are_valid, is_outcome, rank, rank_of, worst_case,
}

// Whether these are the same items, each with valid bounds that lie within those it had before.
spec fn is_narrowing<Score: Ordered>(
  before: [Item<Text, Score>],
  after: [Item<Text, Score>],
) -> Bool {
  after.size == before.size and every index, item in after {
    before[index].low <= item.low <= item.high <= before[index].high
  }
}

// Narrowing any number of bounds never widens a range, and never changes a certain verdict.
spec fn only_sharpened(before: Ranking<Text>, after: Ranking<Text>) -> Bool {
  after.standings.size == before.standings.size and every index, now in after.standings {
    spec was = before.standings[index]
    was.best <= now.best
      and now.worst <= was.worst
      and (was.verdict == :undecided or now.verdict == was.verdict)
  }
}

// A law about two calls goes on a function that makes them.
fn rank_twice<Score: Ordered + Copy>(
  before: [Item<Text, Score>],
  after: [Item<Text, Score>],
  places: Size,
) -> (Ranking<Text>, Ranking<Text>) {
  claim if is_narrowing(before, after) { succeeds and only_sharpened(result.0, result.1) }

  first = rank(before, places)
  second = rank(after, places)
  prove if is_narrowing(before, after) {
    every index in 0..after.size {
      is_outcome(before, best_case(after, index)) and is_outcome(before, worst_case(after, index))
    }
  }

  (first, second)
}

// Generic code is only proved for the types that it's used with, so this uses it with Int and F64.
pub fn use_with_ints(before: [Item<Text, Int>], after: [Item<Text, Int>], places: Size) {
  _ = rank_twice(before, after, places)
}

pub fn use_with_floats(before: [Item<Text, F64>], after: [Item<Text, F64>], places: Size) {
  _ = rank_twice(before, after, places)
}
