// Lemmas for proved.stet, which show that no tier could be split.

part of proved

// Whether each item outside the tier is always ahead of all those in it, or always behind them.
spec fn stands_apart<Score: Ordered>(
  items: [Item<Text, Score>],
  tier: [Standing<Text>],
  winner: Winner,
) -> Bool {
  every index in 0..items.size {
    lists(tier, index)
      or (every member in tier { is_always_ahead(items, index, member.index, winner) })
      or (every member in tier { is_always_ahead(items, member.index, index, winner) })
  }
}

// If a tier could be split, no range in its upper part would reach one in its lower part.
proof fn split_parts_share_no_rank<Score: Ordered>(
  items: [Item<Text, Score>],
  tier: [Standing<Text>],
  upper: [Int],
  above: Standing<Text>,
  below: Standing<Text>,
  winner: Winner,
) {
  require bounds_are_valid(items),
    stands_apart(items, tier, winner),
    is_split(items, tier, upper, winner)
  require above.index < items.size, is_range_of(items, above.index, above.best, above.worst, winner)
  require below.index < items.size, is_range_of(items, below.index, below.best, below.worst, winner)
  require lists(tier, above.index), lists(tier, below.index)
  claim if upper.has(above.index) and not upper.has(below.index) { above.worst < below.best }

  // Otherwise some item can do as well as `above` and as badly as `below`, so it fits neither part.
  if upper.has(above.index) and not upper.has(below.index) and below.best <= above.worst {
    first = worst_case_for(items, above.index, winner)
    second = best_case_for(items, below.index, winner)
    prove is_outcome(items, first) and is_outcome(items, second)
    unfold is_range_of(items, above.index, above.best, above.worst, winner)
    unfold is_range_of(items, below.index, below.best, below.worst, winner)
    someone_spans(first, second, above.index, below.index, winner)
    prove every index in 0..items.size {
      is_always_ahead(items, index, below.index, winner)
        or is_always_ahead(items, above.index, index, winner)
    }

    prove every index in 0..items.size {
      rank_for(second, index, winner) < below.best or above.worst < rank_for(first, index, winner)
    }
  }
}

// Each range in a tier reaches an earlier one, so all its items are in the same part as its first.
proof fn unbroken_tier_has_no_split<Score: Ordered>(
  items: [Item<Text, Score>],
  tier: [Standing<Text>],
  upper: [Int],
  winner: Winner,
) {
  require bounds_are_valid(items), stands_apart(items, tier, winner), is_unbroken(tier)
  require every member in tier {
    member.index < items.size
      and is_range_of(items, member.index, member.best, member.worst, winner)
      and member.best <= member.worst
  }

  claim not is_split(items, tier, upper, winner)

  if is_split(items, tier, upper, winner) {
    prove every above in tier {
      every below in tier {
        if upper.has(above.index) and not upper.has(below.index) { above.worst < below.best }
      }
    } by {
      split_parts_share_no_rank(items, tier, upper, above, below, winner)
    }

    side = upper.has(tier[0].index)
    if tier.find_where(member => upper.has(member.index) != side) is some(later) {
      // The first item on the other side would reach no earlier range, and so break the tier.
      prove every earlier in 0..later {
        not (tier[earlier].best <= tier[later].best <= tier[earlier].worst)
      }
    }
  }
}

// The tiers have the same members as the list that they were made from.
proof fn tiers_hold_the_standings(tiers: [List<Standing<Text>>], standings: [Standing<Text>]) {
  require is_permutation(tiers.flat_map(tier => tier), standings)
  require every index, standing in standings { standing.index == index }
  claim every index in 0..standings.size {
    any tier in tiers { lists(tier, index) }
  }

  claim every tier in tiers {
    every member in tier {
      member.index < standings.size and identical(member, standings[member.index])
    }
  }
}
