#!/bin/sh
# Releases importers whose claims rest on the ranges, for either winner.
. test/support/importing.sh

# A program may prove its own guards, and rely on the claims for either winner. One that knows of no
# winner can still pass `rank` as a function of two arguments, and make its claims with `rank_of`.
release_and_run <<'END'
import local/rankbounds {
  InvalidBounds, Item, Ranking, Winner, best_case, best_case_for, rank, rank_for, rank_of,
}

must only panic explicitly

type Ranker = fn([Item<Int, u64>], Size) -> Ranking<Int> fails InvalidBounds

fn rank_for_winner(items: [Item<Int, u64>], winner: Winner) -> Ranking<Int> {
  claim if succeeds {
    every index, it in result.standings {
      it.best == rank_for(best_case_for(items, index, winner), index, winner)
    }
  }

  rank(items, places: 1, winner)
}

fn rank_as_usual(items: [Item<Int, u64>]) -> Ranking<Int> {
  claim if succeeds {
    every index, it in result.standings { it.best == rank_of(best_case(items, index), index) }
  }

  rank(items, places: 1)
}

fn rank_with(ranker: Ranker, items: [Item<Int, u64>]) -> Ranking<Int> { ranker(items, 1) }

fn tier_ids(ranking: Ranking<Int>) -> Text { "{ranking.tiers().map(tier => tier.map(it => it.id))}" }

fn main() {
  latencies: List<Item<Int, u64>> = [
    Item { id: 1, low: 10, high: u64.max_value() },
    Item { id: 2, low: 0, high: 4 },
    Item { id: 3, low: 7, high: 12 },
  ]

  Console.print(tier_ids(rank_for_winner(latencies, :lowest)))  // [[2], [1, 3]]
  Console.print(tier_ids(rank_as_usual(latencies)))  // [[1, 3], [2]]
  Console.print(tier_ids(rank_with(rank, latencies)))  // [[1, 3], [2]]

  start = Moment.epoch()
  finishes = [
    Item { id: 1, low: start + 10s, high: start + 99s },
    Item { id: 2, low: start, high: start + 4s },
    Item { id: 3, low: start + 7s, high: start + 12s },
  ]

  advised = rank(finishes, places: 2, winner: :lowest).worth_measuring()
  Console.print("{advised.map(it => finishes[it.index].low - start)}")  // [7s, 10s]
}
END

# A score may have several parts. slow/importer_ranges_by_type.sh tries many more types.
release_range_claim '[Int; 2]' '[1, 2]' '[2, 2]'
