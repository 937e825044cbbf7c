// Says which items are worth measuring. They go by their distance to a verdict, and then by their
// turns. The turns are worked out while ranking, since a Ranking doesn't keep the bounds.

part of rankbounds

// The undecided items that aren't exact yet, starting with the one that's most worth measuring.
// Those furthest from a verdict come first. Among equals, the idle ones come last, which are those
// that can't cross any bound of another item. Within each of those two groups, first come those at
// least as near to out as to in, by highest high bound, and then the rest, by lowest low bound. If
// the lowest score wins, the former go by lowest low bound, and the rest by highest high bound. If
// those bounds are equal, the item listed first comes first.
pub fn Ranking.worth_measuring<Id: Copy>(self) -> List<Standing<Id>> {
  claim is_permutation(
    result,
    @standings.filter(it => it.verdict == :undecided and not it.is_exact),
  )

  claim every later in 0..result.size {
    every earlier in 0..later {
      is_more_worth_measuring(result[earlier], result[later], @places)
    }
  }

  claim every later in 0..result.size {
    every earlier in 0..later {
      spec (a, b) = (result[earlier], result[later])
      if ranks_to_lose(a, @places) == ranks_to_lose(b, @places) {
        a.index != b.index and @turns[a.index] <= @turns[b.index]
      }
    }
  }

  // Sorts are stable, so items at the same distance stay in the order of their turns.
  var open = @standings.filter(standing => standing.is_worth_measuring())
  open.sort_by_int(standing => @turns[standing.index])
  open.sort_by_int(standing => -standing.distance_to_verdict(@places))
  prove every standing in open {
    ranks_to_lose(standing, @places) == standing.distance_to_verdict(@places)
  } by {
    count_ranks_around(standing.best, standing.worst + 1, @places)
  }

  open
}

// Each item's turn. An item that isn't worth measuring gets 0.
fn turns_of<Id, Score: Ordered + Copy>(
  items: [Item<Id, Score>],
  standings: [Standing<Id>],
  idle: [Bool],
  places: Size,
  winner: Winner,
) -> List<Size> {
  require standings.size == items.size, idle.size == items.size
  claim result.size == items.size
  claim if are_standings_of(standings, items) and says_who_is_idle(idle, items, winner) {
    are_turns_of(result, items, standings, places, winner)
  }

  by_bounds = order_by_bounds(items, standings, places, winner)
  in_order = with_idle_last(by_bounds, idle)

  // Without this step the search is long, and an importer's release may give up on it.
  proof if are_standings_of(standings, items) and says_who_is_idle(idle, items, winner) {
    idle_last_is_turn_order(items, standings, idle, by_bounds, in_order, places, winner)
  }

  var turns = List.filled(items.size, Size(0))
  for turn, index in in_order {
    invariant every done in in_order[..turn] {
      turns[done] < turn and in_order[turns[done]] == done
    }

    turns[index] = turn
  }

  turns
}

// Moves the idle items to the end, and otherwise keeps the order. This sees no scores, so that its
// proof is the same for every importer.
fn with_idle_last(order: [Int], idle: [Bool]) -> List<Int> {
  proved require every index in order { 0 <= index < idle.size }
  claim is_permutation(result, order)
  claim has_idle_last(result, order, idle)

  order.filter(index => not idle[index]) + order.filter(index => idle[index])
}

// The indexes of the items that are worth measuring. First come those that are at least as near to
// out as to in, from the best bound that's furthest ahead. Then come the rest, from the worst bound
// that's furthest behind.
fn order_by_bounds<Id, Score: Ordered + Copy>(
  items: [Item<Id, Score>],
  standings: [Standing<Id>],
  places: Size,
  winner: Winner,
) -> List<Int> {
  require standings.size == items.size
  claim every index in result { 0 <= index < items.size }
  claim every index, standing in standings {
    if standing.is_worth_measuring() { result.has(index) }
  }

  claim if are_standings_of(standings, items) {
    every later in 0..result.size {
      every earlier in 0..later {
        is_sorted_pair(items, standings, result[earlier], result[later], places, winner)
      }
    }
  }

  var near_out = List<Mark<Score>>(), near_in = List<Mark<Score>>()
  for index, standing in standings {
    // An importer's release needs this, to prove the indexes safe for any type of score.
    invariant (every mark in near_out { 0 <= mark.index < index })
      and every mark in near_in { 0 <= mark.index < index }

    invariant are_marks_of(near_out, items, standings[..index], places, winner, lean_out: true)
    invariant are_marks_of(near_in, items, standings[..index], places, winner, lean_out: false)

    if not standing.is_worth_measuring() { continue }
    if standing.distance_to_out(places) <= standing.distance_to_in(places) {
      near_out.push(Mark { score: items[index].best_bound(winner), index })
    } else {
      near_in.push(Mark { score: items[index].worst_bound(winner), index })
    }
  }

  in_order = match winner {
    :highest => highest_first(near_out) + lowest_first(near_in)
    :lowest => lowest_first(near_out) + highest_first(near_in)
  }

  prove every later in 0..in_order.size {
    every earlier in 0..later {
      if are_standings_of(standings, items) {
        spec (a, b) = (in_order[earlier], in_order[later])
        is_sorted_pair(items, standings, a.index, b.index, places, winner)
      }
    }
  } by {
    marks_order_their_items(items, standings, in_order[earlier], in_order[later], places, winner)
  }

  in_order.map(mark => mark.index)
}

fn Item.best_bound<Id, Score: Copy>(self, winner: Winner) -> Score {
  match winner {
    :highest => @high
    :lowest => @low
  }
}

fn Item.worst_bound<Id, Score: Copy>(self, winner: Winner) -> Score {
  match winner {
    :highest => @low
    :lowest => @high
  }
}

fn Standing.is_worth_measuring(self) -> Bool { @verdict == :undecided and not @is_exact }

// How many ranks an undecided item's range has to lose, at its nearer end, to clear the cut-off. If
// that's few, measuring other items may well settle this one for free.
fn Standing.distance_to_verdict(self, places: Size) -> Int {
  min(@distance_to_out(places), @distance_to_in(places))
}

fn Standing.distance_to_out(self, places: Size) -> Int { places + 1 - @best }

fn Standing.distance_to_in(self, places: Size) -> Int { @worst - places }

// Marks with equal scores stay in the same order.
fn lowest_first<Score: Ordered + Copy>(take marks: List<Mark<Score>>) -> List<Mark<Score>> {
  claim is_permutation(result, old marks)
  claim if are_ready_to_sort(old marks) { are_best_first(result, :lowest) }

  sort_by_score(edit marks)
  proof stable_sort_follows_tie_rule(marks, old marks)
  marks
}

// Not every score can be negated, and `sort_with` is slower, so this sorts the list backward. Marks
// with equal scores are reversed twice, and so stay in the same order.
fn highest_first<Score: Ordered + Copy>(take marks: List<Mark<Score>>) -> List<Mark<Score>> {
  claim is_permutation(result, old marks)
  claim if are_ready_to_sort(old marks) { are_best_first(result, :highest) }

  marks.reverse()
  spec backward = marks
  prove if are_ready_to_sort(old marks) {
    backward.strictly_sorted((a, b) => a.index > b.index) and have_no_nan(backward)
  }

  sort_by_score(edit marks)
  proof stable_sort_follows_tie_rule(marks, backward)
  marks.reverse()
  marks
}

fn sort_by_score<Score: Ordered + Copy>(edit marks: List<Mark<Score>>) {
  claim is_permutation(marks, old marks)
  claim if have_no_nan(old marks) { is_stable_sort(marks, old marks) }

  // With a nested score, the search doesn't find these laws of the order in time.
  proof if have_no_nan(marks) { scores_can_be_sorted(marks) }
  marks.sort_by(mark => mark.score)
}
