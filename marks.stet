// The tie rule, and a quick way to count the scores that beat a given one.

// A score that the item at this index might get.
pub data Mark<Score> { score: Score, index: Int }

// The tie rule: a higher score is ahead, and of two equal scores, that of the item listed first.
pub fn is_ahead<Score: Ordered>(a: Mark<Score>, b: Mark<Score>) -> Bool {
  a.score > b.score or (a.score == b.score and a.index < b.index)
}

// How far a rival's score has to rise so that `own` is no longer ahead of it.
pub fn votes_to_pass(rival: Mark<Int>, own: Mark<Int>) -> i128 {
  max(i128(own.score) - rival.score + Int(own.index < rival.index), 0)
}

// Marks in order, from the one that's furthest ahead.
pub type SortedMarks<Score: Ordered> { pub readonly marks: List<Mark<Score>> }

// Whether the marks are free of NaN, and in order. If this were a claim on the type, or a
// `proved require`, an importer couldn't be released without proving it for its own type of score,
// and that proof isn't found for every type.
pub spec fn SortedMarks.are_in_order<Score: Ordered>(self) -> Bool {
  (every mark in @marks { mark.score == mark.score }) and @marks.sorted((a, b) => is_ahead(a, b))
}

pub fn SortedMarks.of<Score: Ordered>(take marks: List<Mark<Score>>) -> SortedMarks<Score> {
  claim is_permutation(result.marks, old marks)
  claim if every mark in old marks { mark.score == mark.score } { result.are_in_order() }

  marks.sort_with(is_ahead)
  SortedMarks { marks }
}

pub fn SortedMarks.count_ahead_of<Score: Ordered>(self, mark: Mark<Score>) -> Size {
  // This bound removes the callers' guards, whatever the type of score.
  claim result <= @marks.size
  claim if @are_in_order() { result == @marks.count(other => is_ahead(other, mark)) }

  @marks.partition_point(other => is_ahead(other, mark))
}
