// Lemmas about `rank_for`: how to count a rank, and which way it moves when scores change.

part of rankbounds

// An item's rank can be found by counting the marks that are ahead of its own, in any order.
proof fn counting_gives_rank<Score: Ordered>(
  scores: [Score],
  marks: [Mark<Score>],
  sorted: [Mark<Score>],
  index: Int,
  own: Mark<Score>,
  winner: Winner,
) {
  require 0 <= index < scores.size, marks.size == scores.size, is_permutation(sorted, marks)
  require own.index == index, identical(own.score, scores[index])
  require every at, mark in marks {
    mark.index == at and (at == index or identical(mark.score, scores[at]))
  }

  claim rank_for(scores, index, winner)
    == 1
      + sorted.count(mark => is_ahead(mark, own, winner))
      - Int(is_ahead(marks[index], own, winner))

  count_differs_at(
    range_list(0, scores.size),
    index,
    other => is_ahead(marks[other], own, winner),
    other => is_better(scores[other], scores[index], winner)
      or (scores[other] == scores[index] and other < index),
  )
}

// No outcome is better for an item than its best case, or worse than its worst case.
internal proof fn cases_are_extremes<Id, Score: Ordered>(
  items: [Item<Id, Score>],
  scores: [Score],
  winner: Winner,
) {
  require is_outcome(items, scores)
  claim every index in 0..items.size {
    rank_for(best_case_for(items, index, winner), index, winner)
      <= rank_for(scores, index, winner)
      <= rank_for(worst_case_for(items, index, winner), index, winner)
  } by {
    doing_better_never_hurts(best_case_for(items, index, winner), scores, index, winner)
    doing_better_never_hurts(scores, worst_case_for(items, index, winner), index, winner)
  }
}

// An item's rank is no worse if its score gets better, and its rivals' scores get worse.
proof fn doing_better_never_hurts<Score: Ordered>(
  better: [Score],
  worse: [Score],
  index: Int,
  winner: Winner,
) {
  require 0 <= index < better.size, worse.size == better.size
  require is_as_good(better[index], worse[index], winner)
  require every other in 0..better.size {
    other == index or is_as_good(worse[other], better[other], winner)
  }

  claim rank_for(better, index, winner) <= rank_for(worse, index, winner)

  rank_counts_those_ahead(better, index, winner)
  rank_counts_those_ahead(worse, index, winner)

  // A rival that's ahead stays ahead.
  prove every other in 0..better.size {
    if beats(better[other], other, better[index], index, winner) {
      beats(worse[other], other, worse[index], index, winner)
    }
  } by {
    still_beats(better[other], worse[other], other, better[index], worse[index], index, winner)
  }
}

internal proof fn rank_counts_those_ahead<Score: Ordered>(
  scores: [Score],
  index: Int,
  winner: Winner,
) {
  require 0 <= index < scores.size
  claim rank_for(scores, index, winner)
    == 1 + range_list(0, scores.size)
      .count(other => beats(scores[other], other, scores[index], index, winner))
}

// How many of the ranks in `from..to` are on each side of the cut-off.
internal proof fn count_ranks_around(from: Int, to: Int, places: Int) {
  require from <= places < to
  claim range_list(from, to).count(place => place <= places) == places + 1 - from
  claim range_list(from, to).count(place => place > places) == to - 1 - places
}
