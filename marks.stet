// The tie rule, and a quick way to count the scores that beat a given one.

part meaning/order, proofs/code/order

// Which score finishes ahead. It's defined here because the tie rule needs it. Importers can't see
// this module, so rankbounds.stet gives it to them by an alias.
pub type Winner = highest | lowest

// A score that the item at this index might get.
pub data Mark<Score> { score: Score, index: Int }

// The tie rule: the better score is ahead, and of two equal scores, that of the item listed first.
pub fn is_ahead<Score: Ordered>(a: Mark<Score>, b: Mark<Score>, winner: Winner = :highest) -> Bool {
  is_better = match winner {
    :highest => a.score > b.score
    :lowest => a.score < b.score
  }

  is_better or (a.score == b.score and a.index < b.index)
}

// How far a rival's score has to rise so that `own` is no longer ahead of it.
pub fn votes_to_pass(rival: Mark<Int>, own: Mark<Int>) -> i128 {
  max(i128(own.score) - rival.score + Int(own.index < rival.index), 0)
}

// Marks in order, from the one that's furthest ahead.
pub type SortedMarks<Score: Ordered> {
  pub readonly marks: List<Mark<Score>>,
  pub readonly winner: Winner,
}

// Whether the marks are free of NaN, and in order. If this were a claim on the type, or a
// `proved require`, an importer couldn't be released without proving it for its own type of score,
// and that proof isn't found for every type.
pub spec fn SortedMarks.are_in_order<Score: Ordered>(self) -> Bool {
  have_no_nan(@marks) and @marks.sorted((a, b) => is_ahead(a, b, @winner))
}

pub fn SortedMarks.of<Score: Ordered>(
  take marks: List<Mark<Score>>,
  winner: Winner,
) -> SortedMarks<Score> {
  claim is_permutation(result.marks, old marks) and result.winner == winner
  claim if have_no_nan(old marks) { result.are_in_order() }

  proof marks_can_be_sorted(marks, winner)

  // Here and in the search, testing the winner in each comparison makes ranking a quarter slower.
  match winner {
    :highest => marks.sort_with((a, b) => is_ahead(a, b, :highest))
    :lowest => marks.sort_with((a, b) => is_ahead(a, b, :lowest))
  }

  SortedMarks { marks, winner }
}

pub fn SortedMarks.count_ahead_of<Score: Ordered>(self, mark: Mark<Score>) -> Size {
  // This bound removes the callers' guards, whatever the type of score.
  claim result <= @marks.size
  claim if @are_in_order() {
    result == @marks.count(other => is_ahead(other, mark, @winner))
  }

  // This spares the search from comparing the scores part by part.
  prove if @are_in_order() {
    @marks.is_partitioned(other => is_ahead(other, mark, @winner))
  } by {
    those_ahead_come_first(@marks, mark, @winner)
  }

  match @winner {
    :highest => @marks.partition_point(other => is_ahead(other, mark, :highest))
    :lowest => @marks.partition_point(other => is_ahead(other, mark, :lowest))
  }
}
