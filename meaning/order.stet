// What it means for one score to finish ahead of another. `beats` is the tie rule as the claims
// have it. Keep it apart from `is_ahead`, the code that it checks.

part of marks

// Whether the first score finishes ahead of the second, without a tie.
pub spec fn is_better<Score: Ordered>(a: Score, b: Score, winner: Winner) -> Bool {
  if winner == :highest { a > b } else { a < b }
}

pub spec fn is_as_good<Score: Ordered>(a: Score, b: Score, winner: Winner) -> Bool {
  if winner == :highest { a >= b } else { a <= b }
}

// The tie rule: whether the score `a`, of the item at index `i`, finishes ahead of `b` at `j`.
pub spec fn beats<Score: Ordered>(a: Score, i: Int, b: Score, j: Int, winner: Winner) -> Bool {
  opaque
  is_better(a, b, winner) or (a == b and i < j)
}

pub spec fn mark_beats<Score: Ordered>(a: Mark<Score>, b: Mark<Score>, winner: Winner) -> Bool {
  beats(a.score, a.index, b.score, b.index, winner)
}

// Whether these scores, or these marks, are free of NaN, which isn't equal to itself.
pub spec fn have_no_nan<T: Equal>(values: [T]) -> Bool {
  every value in values { value == value }
}
