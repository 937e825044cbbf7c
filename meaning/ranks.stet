// What a rank means. The claims are written in the terms of this folder, which share no code with
// the package, so that one slip can't change both.

part of rankbounds

internal spec fn best_score<Id, Score>(item: Item<Id, Score>, winner: Winner) -> Score {
  if winner == :highest { item.high } else { item.low }
}

internal spec fn worst_score<Id, Score>(item: Item<Id, Score>, winner: Winner) -> Score {
  if winner == :highest { item.low } else { item.high }
}

// The rank that an item gets once all the scores are known, by the tie rule.
pub spec fn rank_for<Score: Ordered>(scores: [Score], index: Int, winner: Winner) -> Int {
  require 0 <= index < scores.size

  1 + range_list(0, scores.size).count(
    other => is_better(scores[other], scores[index], winner)
      or (scores[other] == scores[index] and other < index)
  )
}

// Whether these could be the items' final scores.
pub spec fn is_outcome<Id, Score: Ordered>(items: [Item<Id, Score>], scores: [Score]) -> Bool {
  scores.size == items.size
    and every index, item in items { item.low <= scores[index] <= item.high }
}

// Whether each item's bounds are in order, and free of NaN.
pub spec fn bounds_are_valid<Id, Score: Ordered>(items: [Item<Id, Score>]) -> Bool {
  every item in items {
    item.low <= item.high and item.low == item.low and item.high == item.high
  }
}

// The scores if one item gets its best bound, and the rest their worst ones.
pub spec fn best_case_for<Id, Score>(
  items: [Item<Id, Score>],
  index: Int,
  winner: Winner,
) -> [Score] {
  require 0 <= index < items.size

  items.map(item => worst_score(item, winner)).with_item_at(index, best_score(items[index], winner))
}

// The scores if one item gets its worst bound, and the rest their best ones.
pub spec fn worst_case_for<Id, Score>(
  items: [Item<Id, Score>],
  index: Int,
  winner: Winner,
) -> [Score] {
  require 0 <= index < items.size

  items.map(item => best_score(item, winner)).with_item_at(index, worst_score(items[index], winner))
}

// Whether these are an item's ranks in its best case and its worst.
internal spec fn is_range_of<Id, Score: Ordered>(
  items: [Item<Id, Score>],
  index: Int,
  best: Int,
  worst: Int,
  winner: Winner,
) -> Bool {
  opaque

  require 0 <= index < items.size

  best == rank_for(best_case_for(items, index, winner), index, winner)
    and worst == rank_for(worst_case_for(items, index, winner), index, winner)
}

// The next three are the twins of the `_for` functions, for when the highest score wins. A spec
// function can't have a default, and importers' claims use both forms.
pub spec fn rank_of<Score: Ordered>(scores: [Score], index: Int) -> Int {
  require 0 <= index < scores.size

  rank_for(scores, index, :highest)
}

pub spec fn best_case<Id, Score>(items: [Item<Id, Score>], index: Int) -> [Score] {
  require 0 <= index < items.size

  best_case_for(items, index, :highest)
}

pub spec fn worst_case<Id, Score>(items: [Item<Id, Score>], index: Int) -> [Score] {
  require 0 <= index < items.size

  worst_case_for(items, index, :highest)
}
