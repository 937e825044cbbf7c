// Works out the order of the advice. `rank` does that, since a Ranking doesn't keep the bounds.

part of rankbounds

// An item that's worth measuring, with its distance to the nearer verdict, and the bound that
// breaks a tie on that.
data Candidate<Score> { index: Size, distance: Int, bound: Score }

// The indexes of the undecided items that aren't exact, from the one most worth measuring.
fn order_advice<Id, Score: Ordered + Copy>(
  items: [Item<Id, Score>],
  standings: [Standing<Id>],
  places: Size,
) -> List<Size> {
  var nearer_out = List<Candidate<Score>>(), nearer_in = List<Candidate<Score>>()
  for index, standing in standings {
    if standing.verdict != :undecided or standing.is_exact { continue }

    // These are how many ranks its range has to lose to get each verdict. If either is small,
    // measuring other items may well settle this one for free.
    to_out = places + 1 - standing.best
    to_in = standing.worst - places
    if to_out <= to_in {
      nearer_out.push(Candidate { index, distance: to_out, bound: items[index].high })
    } else {
      nearer_in.push(Candidate { index, distance: to_in, bound: items[index].low })
    }
  }

  // The sort is stable, so items at the same distance stay in the order of their bounds.
  var candidates = highest_first(nearer_out) + lowest_first(nearer_in)
  candidates.sort_by_int(candidate => -candidate.distance)
  candidates.map(candidate => candidate.index)
}

// Those with equal bounds stay in the same order.
fn lowest_first<Score: Ordered + Copy>(
  take candidates: List<Candidate<Score>>,
) -> List<Candidate<Score>> {
  candidates.sort_by(candidate => candidate.bound)
  candidates
}

// Not every score can be negated, and `sort_with` is slower, so this sorts the list backward. Those
// with equal bounds are reversed twice, and so stay in the same order.
fn highest_first<Score: Ordered + Copy>(
  take candidates: List<Candidate<Score>>,
) -> List<Candidate<Score>> {
  candidates.reverse()
  candidates.sort_by(candidate => candidate.bound)
  candidates.reverse()
  candidates
}
