// Lemmas for the proofs in rankbounds.stet.

part of rankbounds

// An item's rank can be found by counting the marks that are ahead of its own, in any order.
proof fn counting_gives_rank<Score: Ordered>(
  scores: [Score],
  marks: [Mark<Score>],
  sorted: [Mark<Score>],
  index: Int,
  own: Mark<Score>,
) {
  require 0 <= index < scores.size, marks.size == scores.size, is_permutation(sorted, marks)
  require own.index == index, identical(own.score, scores[index])
  require every at, mark in marks {
    mark.index == at and (at == index or identical(mark.score, scores[at]))
  }

  claim rank_of(scores, index)
    == 1 + sorted.count(mark => is_ahead(mark, own)) - Int(is_ahead(marks[index], own))

  count_differs_at(
    range_list(0, scores.size),
    index,
    other => is_ahead(marks[other], own),
    other => scores[other] > scores[index] or (scores[other] == scores[index] and other < index),
  )
}

// No outcome is better for an item than its best case, or worse than its worst case.
proof fn cases_are_extremes<Id, Score: Ordered>(items: [Item<Id, Score>], scores: [Score]) {
  require is_outcome(items, scores)
  claim every index in 0..items.size {
    rank_of(best_case(items, index), index)
      <= rank_of(scores, index)
      <= rank_of(worst_case(items, index), index)
  } by {
    doing_better_never_hurts(best_case(items, index), scores, index)
    doing_better_never_hurts(scores, worst_case(items, index), index)
  }
}

// An item's rank is no worse if its score rises, and its rivals' scores fall.
proof fn doing_better_never_hurts<Score: Ordered>(better: [Score], worse: [Score], index: Int) {
  require 0 <= index < better.size, worse.size == better.size, better[index] >= worse[index]
  require every other in 0..better.size { other == index or better[other] <= worse[other] }
  claim rank_of(better, index) <= rank_of(worse, index)
}

// How many of the ranks in `from..to` are on each side of the cut-off.
proof fn count_ranks_around(from: Int, to: Int, places: Int) {
  require from <= places < to
  claim range_list(from, to).count(place => place <= places) == places + 1 - from
  claim range_list(from, to).count(place => place > places) == to - 1 - places
}
