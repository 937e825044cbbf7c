// The tie rule, and a quick way to count the scores that beat a given one.

// A score that the item at this index might get.
pub data Mark<Score> { score: Score, index: Int }

// The tie rule: a higher score is ahead, and of two equal scores, that of the item listed first.
pub fn is_ahead<Score: Ordered>(a: Mark<Score>, b: Mark<Score>) -> Bool {
  a.score > b.score or (a.score == b.score and a.index < b.index)
}

// Marks in order, from the one that's furthest ahead.
pub type SortedMarks<Score: Ordered> { pub readonly marks: List<Mark<Score>> }
  claim every mark in @marks { mark.score == mark.score }
  claim @marks.sorted((a, b) => is_ahead(a, b))

pub fn SortedMarks.of<Score: Ordered>(take marks: List<Mark<Score>>) -> SortedMarks<Score> {
  // A NaN has no place in an order.
  proved require every mark in marks { mark.score == mark.score }
  claim is_permutation(result.marks, old marks)

  marks.sort_with(is_ahead)
  SortedMarks { marks }
}

pub fn SortedMarks.count_ahead_of<Score: Ordered>(self, mark: Mark<Score>) -> Size {
  // This follows from the next claim, but it's simple enough to remove the callers' guards. Without
  // it, the package's `must not panic` stops the release of a program that imports it, which
  // test/importer.sh checks.
  claim result <= @marks.size
  claim result == @marks.count(other => is_ahead(other, mark))

  @marks.partition_point(other => is_ahead(other, mark))
}
