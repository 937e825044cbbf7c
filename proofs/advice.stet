// Terms for the proofs in advice.stet.

part of rankbounds

// Whether the items' bounds are valid, and there's a standing for each, in the same order.
spec fn are_standings_of<Id, Score: Ordered>(
  standings: [Standing<Id>],
  items: [Item<Id, Score>],
) -> Bool {
  bounds_are_valid(items)
    and standings.size == items.size
    and every index, standing in standings { standing.index == index }
}

// Whether, of any two items that are worth measuring, one whose turn is no later wins the tie.
spec fn are_tie_breaks<Id, Score: Ordered>(
  turns: [Size],
  items: [Item<Id, Score>],
  standings: [Standing<Id>],
  places: Int,
  winner: Winner,
) -> Bool {
  every i, a in standings {
    every j, b in standings {
      if i != j and a.is_worth_measuring() and b.is_worth_measuring() and turns[i] <= turns[j] {
        wins_tie(items, a, b, places, winner)
      }
    }
  }
}

// Whether these are in the order that their items were given, and free of NaN.
spec fn are_ready_to_sort<Score: Ordered>(marks: [Mark<Score>]) -> Bool {
  marks.strictly_sorted((a, b) => a.index < b.index)
    and every mark in marks { mark.score == mark.score }
}

// Whether these are the bounds that break ties for the items that lean one way, in the order given.
spec fn are_marks_of<Id, Score: Ordered>(
  marks: [Mark<Score>],
  items: [Item<Id, Score>],
  standings: [Standing<Id>],
  places: Int,
  winner: Winner,
  lean_out: Bool,
) -> Bool {
  require standings.size <= items.size

  marks.strictly_sorted((a, b) => a.index < b.index)
    and (every mark in marks {
      0 <= mark.index < standings.size
        and leans_out(standings[mark.index], places) == lean_out
        and identical(
          mark.score,
          if lean_out {
            best_score(items[mark.index], winner)
          } else {
            worst_score(items[mark.index], winner)
          },
        )
    })
    and every index, standing in standings {
      if standing.is_worth_measuring() and leans_out(standing, places) == lean_out {
        any mark in marks { mark.index == index }
      }
    }
}
