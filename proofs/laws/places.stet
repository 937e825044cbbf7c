// Lemmas for proved.stet, which all follow from each place having exactly one item.

part of proved

// This is `rank_for` with a value for every index, which a closure that's given to a lemma needs.
spec fn place_of<Score: Ordered>(scores: [Score], index: Int, winner: Winner) -> Int {
  if 0 <= index < scores.size { rank_for(scores, index, winner) } else { 0 }
}

// A test that passes all the items that another does, and one more, has a higher count.
proof fn count_is_higher(xs: [Int], at: Int, fewer: fn(Int) -> Bool, more: fn(Int) -> Bool) {
  require 0 <= at < xs.size, more(xs[at]), not fewer(xs[at])
  require every x in xs { more(x) or not fewer(x) }
  claim xs.count(fewer) < xs.count(more)
}

// The ranks go from 1 to the number of items, and no two items share one.
proof fn ranks_are_distinct<Score: Ordered>(scores: [Score], winner: Winner) {
  require have_no_nan(scores)
  claim every index in 0..scores.size { 1 <= rank_for(scores, index, winner) <= scores.size }
  claim every a in 0..scores.size {
    every b in 0..a { rank_for(scores, a, winner) != rank_for(scores, b, winner) }
  }
}

// A rival that doesn't tie with an item is ahead of it for just one of the two winners.
proof fn untied_rank_is_mirrored<Score: Ordered>(scores: [Score], index: Int) {
  require have_no_nan(scores), 0 <= index < scores.size
  require every other in 0..scores.size { other == index or scores[other] != scores[index] }
  claim rank_for(scores, index, :lowest) + rank_for(scores, index, :highest) == scores.size + 1
}

// There are as many items in the top places as there are places.
proof fn top_places_are_filled<Score: Ordered>(scores: [Score], places: Int, winner: Winner) {
  require have_no_nan(scores), 0 <= places <= scores.size
  claim range_list(0, scores.size).count(index => place_of(scores, index, winner) <= places)
    == places
  claim range_list(0, scores.size).count(index => place_of(scores, index, winner) > places)
    == scores.size - places

  ranks_are_distinct(scores, winner)
  top = range_list(0, scores.size).filter(index => place_of(scores, index, winner) <= places)
  rest = range_list(0, scores.size).filter(index => place_of(scores, index, winner) > places)
  pigeonhole_in_range(top, index => place_of(scores, index, winner), 1, places + 1)
  pigeonhole_in_range(rest, index => place_of(scores, index, winner), places + 1, scores.size + 1)
}

// If an item is in the top places in one outcome and not in a second, another has taken its place.
proof fn someone_takes_its_place<Score: Ordered>(
  first: [Score],
  second: [Score],
  places: Int,
  index: Int,
  winner: Winner,
) {
  require have_no_nan(first), have_no_nan(second), second.size == first.size
  require 0 <= index < first.size,
    rank_for(first, index, winner) <= places < rank_for(second, index, winner)
  claim any other in 0..first.size {
    rank_for(second, other, winner) <= places < rank_for(first, other, winner)
  }

  top_places_are_filled(first, places, winner)
  top_places_are_filled(second, places, winner)
  if every other in 0..first.size {
    rank_for(first, other, winner) <= places or rank_for(second, other, winner) > places
  } {
    count_is_higher(
      range_list(0, first.size),
      index,
      other => place_of(second, other, winner) <= places,
      other => place_of(first, other, winner) <= places,
    )
  }
}

// An item only drops out of the top places if its score changes, or that of one that comes in.
proof fn dropping_out_takes_a_change<Score: Ordered>(
  first: [Score],
  second: [Score],
  places: Int,
  index: Int,
  winner: Winner,
) {
  require have_no_nan(first), have_no_nan(second), second.size == first.size
  require 0 <= index < first.size
  claim if rank_for(first, index, winner) <= places < rank_for(second, index, winner) {
    first[index] != second[index] or any other in 0..first.size {
      rank_for(second, other, winner) <= places < rank_for(first, other, winner)
        and first[other] != second[other]
    }
  } by {
    someone_takes_its_place(first, second, places, index, winner)
  }
}

// If b's rank in a second outcome is as good as a's in a first, some item does as well as a in the
// first, and as badly as b in the second.
proof fn someone_spans<Score: Ordered>(
  first: [Score],
  second: [Score],
  a: Int,
  b: Int,
  winner: Winner,
) {
  require have_no_nan(first), have_no_nan(second), second.size == first.size
  require 0 <= a < first.size,
    0 <= b < first.size,
    rank_for(second, b, winner) <= rank_for(first, a, winner)
  claim any other in 0..first.size {
    rank_for(first, other, winner) <= rank_for(first, a, winner)
      and rank_for(second, other, winner) >= rank_for(second, b, winner)
  }

  ranks_are_distinct(first, winner)
  through_a = rank_for(first, a, winner)
  before_b = rank_for(second, b, winner) - 1
  top_places_are_filled(first, through_a, winner)
  top_places_are_filled(second, before_b, winner)
  counts_overlap(
    range_list(0, first.size),
    other => place_of(first, other, winner) <= through_a,
    other => place_of(second, other, winner) > before_b,
  )
}

// Those who are certainly in are among an outcome's top places, and fill them if none is undecided.
proof fn count_certainly_in<Score: Ordered>(
  standings: [Standing<Text>],
  scores: [Score],
  places: Int,
  winner: Winner,
) {
  require have_no_nan(scores), standings.size == scores.size, places >= 0
  require every index, standing in standings {
    standing.verdict == :undecided
      or (standing.verdict == :certainly_in) == (rank_for(scores, index, winner) <= places)
  }

  spec certain = standings.count(it => it.verdict == :certainly_in)
  claim certain <= places
  claim if every it in standings { it.verdict != :undecided } {
    certain == min(places, scores.size)
  }

  filled = min(places, scores.size)
  top_places_are_filled(scores, filled, winner)
}
