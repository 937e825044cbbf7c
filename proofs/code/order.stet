// The laws of the order. Cite the one that's named for the term in your goal: `is_better` for
// scores alone, `beats` for the tie rule in a claim, or `is_ahead` for the tie rule in the code.
//
// They look too plain to need lemmas. But an importer's release proves the package's claims again
// for its own type of score, and comparing an array or a list opens into many cases. So a proof
// about all the items keeps its comparisons behind an opaque term such as `beats`, and cites one of
// these, which is about just a few scores.

part of marks

// Of two scores that are free of NaN, just one is better, or else they're equal.
pub proof fn is_better_goes_one_way<Score: Ordered>(a: Score, b: Score, winner: Winner) {
  claim (a == b) == (b == a)
  claim not (is_better(a, b, winner) and is_better(b, a, winner))
  claim if a == b { not is_better(a, b, winner) and not is_better(b, a, winner) }
  claim if a == a and b == b { is_better(a, b, winner) or a == b or is_better(b, a, winner) }
}

proof fn is_better_carries_over<Score: Ordered>(a: Score, b: Score, c: Score, winner: Winner) {
  claim is_as_good(a, b, winner) == (is_better(a, b, winner) or a == b)
  claim is_as_good(b, c, winner) == (is_better(b, c, winner) or b == c)
  claim if is_better(a, b, winner) and is_better(b, c, winner) { is_better(a, c, winner) }
  claim if is_better(a, b, winner) and b == c { is_better(a, c, winner) }
  claim if a == b and is_better(b, c, winner) { is_better(a, c, winner) }
  claim if a == b and b == c { a == c }
}

// No two marks beat each other. If they're of different items, and free of NaN, one beats the
// other.
pub proof fn beats_goes_one_way<Score: Ordered>(a: Mark<Score>, b: Mark<Score>, winner: Winner) {
  claim not (mark_beats(a, b, winner) and mark_beats(b, a, winner))
  claim if a.index != b.index and a.score == a.score and b.score == b.score {
    mark_beats(a, b, winner) or mark_beats(b, a, winner)
  }

  // This follows from the same law for the scores.
  is_better_goes_one_way(a.score, b.score, winner)
}

pub proof fn beats_carries_over<Score: Ordered>(
  a: Score,
  i: Int,
  b: Score,
  j: Int,
  c: Score,
  k: Int,
  winner: Winner,
) {
  claim if beats(a, i, b, j, winner) and beats(b, j, c, k, winner) { beats(a, i, c, k, winner) }
}

// One score still beats another if it gets better, and the other gets worse. None beats itself.
pub proof fn still_beats<Score: Ordered>(
  a: Score,
  better_a: Score,
  i: Int,
  b: Score,
  worse_b: Score,
  j: Int,
  winner: Winner,
) {
  claim if beats(a, i, b, j, winner)
      and is_as_good(better_a, a, winner)
      and is_as_good(b, worse_b, winner) {
    beats(better_a, i, worse_b, j, winner)
  }

  claim not beats(a, i, a, i, winner)

  // The order carries over from `better_a` to `b`.
  is_better_carries_over(better_a, a, b, winner)

  // Then it carries over to `worse_b`.
  is_better_carries_over(better_a, b, worse_b, winner)
}

// What a sort or a binary search needs of its order.
proof fn is_ahead_is_weak_order<Score: Ordered>(
  a: Mark<Score>,
  b: Mark<Score>,
  c: Mark<Score>,
  winner: Winner,
) {
  claim not (is_ahead(a, b, winner) and is_ahead(b, a, winner))
  claim if is_ahead(a, c, winner) and a.score == a.score and b.score == b.score {
    is_ahead(a, b, winner) or is_ahead(b, c, winner)
  }
}

pub proof fn worst_is_not_ahead<Score: Ordered>(
  best: Mark<Score>,
  worst: Mark<Score>,
  winner: Winner,
) {
  require best.index == worst.index, is_as_good(best.score, worst.score, winner)
  claim not is_ahead(worst, best, winner)
}

// The last three give the same laws for a whole list, as the sorts and the search ask for them.
proof fn marks_can_be_sorted<Score: Ordered>(marks: [Mark<Score>], winner: Winner) {
  claim if have_no_nan(marks) {
    is_strict_weak_order(marks, (a, b) => is_ahead(a, b, winner))
  } by {
    // No two marks are each ahead of the other.
    prove every a in marks {
      every b in marks { not (is_ahead(a, b, winner) and is_ahead(b, a, winner)) }
    } by {
      // This is for importers with deeply nested scores.
      is_ahead_is_weak_order(a, b, b, winner)
    }

    // If one is ahead of another, any third is behind the first or ahead of the second.
    prove every a in marks {
      every b in marks {
        every c in marks {
          not is_ahead(a, c, winner) or is_ahead(a, b, winner) or is_ahead(b, c, winner)
        }
      }
    } by {
      // This is for those importers too.
      is_ahead_is_weak_order(a, b, c, winner)
    }
  }
}

pub proof fn scores_can_be_sorted<Score: Ordered>(marks: [Mark<Score>]) {
  require have_no_nan(marks)
  claim is_strict_weak_order(marks, (a, b) => a.score < b.score)
}

proof fn those_ahead_come_first<Score: Ordered>(
  marks: [Mark<Score>],
  own: Mark<Score>,
  winner: Winner,
) {
  require have_no_nan(marks)
  require marks.sorted((a, b) => is_ahead(a, b, winner))
  claim every later in 0..marks.size {
    every earlier in 0..later {
      is_ahead(marks[earlier], own, winner) or not is_ahead(marks[later], own, winner)
    }
  } by {
    is_ahead_is_weak_order(marks[later], marks[earlier], own, winner)
  }
}
