#!/bin/sh
# Releases importers with other types of score. Run it from the package's top.
. test/support/importing.sh

# Generic code is proved again for each type that it's given, so try some others.
release_and_run <<'END'
import local/rankbounds { Item, rank }

type Points = Decimal(2)
type Rounds = List<List<F64>>

fn summary<Score: Ordered + Copy + Owned>(low: Score, middle: Score, high: Score) -> Text {
  items: List<Item<Int, Score>> = [
    Item { id: 1, low, high },
    Item { id: 2, low: middle, high: middle },
    Item { id: 3, low, high: low },
  ]

  ranking = rank(items, places: 1)
  undecided = ranking.with_verdict(:undecided).map(it => it.id)
  tiers = ranking.tiers().map(tier => tier.map(it => it.id))
  advised = ranking.worth_measuring().map(it => it.id)
  "{ranking.is_decided()} {undecided} {tiers} {advised}"
}

fn main() {
  Console.print(summary(0.5, 1.5, 2.5))  // false [1, 2] [[1, 2], [3]] [1]
  Console.print(summary<Points>(9.25, 9.50, 9.75))  // false [1, 2] [[1, 2], [3]] [1]
  Console.print(summary((1, 5), (1, 7), (2, 0)))  // false [1, 2] [[1, 2], [3]] [1]
  Console.print(summary<List<F64>>([1.0], [1.0, 0.5], [2.0]))  // false [1, 2] [[1, 2], [3]] [1]
  Console.print(summary<Rounds>([[1.0]], [[1.5]], [[2.0]]))  // false [1, 2] [[1, 2], [3]] [1]
}
END

# No release may need a proof about the order of scores, which isn't found for every type. The
# prover can't follow the order of a recursive record, so that stands for any type. This program has
# a claim of its own, which makes its release prove the claims on the package's types too.
release_and_run <<'END'
import local/rankbounds { Item, Ranking, rank }

data Tally { total: Int, parts: List<Tally> = [] }
Tally is Ordered

fn rank_tallies(items: [Item<Int, Tally>]) -> Ranking<Int> {
  claim if succeeds { result.standings.size == items.size }

  rank(items, places: 1)
}

fn main() {
  ranking = rank_tallies([
    Item { id: 1, low: Tally { total: 1 }, high: Tally { total: 3 } },
    Item { id: 2, low: Tally { total: 2 }, high: Tally { total: 2 } },
  ])

  Console.print("{ranking.is_decided()}")  // false
  Console.print("{ranking.with_verdict(:undecided).map(it => it.id)}")  // [1, 2]
  Console.print("{ranking.tiers().map(tier => tier.map(it => it.id))}")  // [[1, 2]]
  Console.print("{ranking.worth_measuring().map(it => it.id)}")  // [1]
}
END

# The same types, with the lowest score winning.
release_and_run <<'END'
import local/rankbounds { Item, Ranking, rank }

type Points = Decimal(2)
type Rounds = List<List<F64>>

data Tally { total: Int, parts: List<Tally> = [] }
Tally is Ordered

fn rank_lowest<Score: Ordered + Copy>(items: [Item<Int, Score>]) -> Ranking<Int> {
  claim if succeeds { result.standings.size == items.size }

  rank(items, places: 1, winner: :lowest)
}

fn summary<Score: Ordered + Copy + Owned>(low: Score, middle: Score, high: Score) -> Text {
  ranking = rank_lowest<Score>([
    Item { id: 1, low: high, high },
    Item { id: 2, low: middle, high: middle },
    Item { id: 3, low, high },
  ])

  undecided = ranking.with_verdict(:undecided).map(it => it.id)
  tiers = ranking.tiers().map(tier => tier.map(it => it.id))
  advised = ranking.worth_measuring().map(it => it.id)
  "{ranking.is_decided()} {undecided} {tiers} {advised}"
}

fn tally(total: Int) -> Tally { Tally { total } }

fn main() {
  Console.print(summary(0.5, 1.5, 2.5))  // false [2, 3] [[2, 3, 1]] [3]
  Console.print(summary<Points>(9.25, 9.50, 9.75))  // false [2, 3] [[2, 3, 1]] [3]
  Console.print(summary((1, 5), (1, 7), (2, 0)))  // false [2, 3] [[2, 3, 1]] [3]
  Console.print(summary<List<F64>>([1.0], [1.0, 0.5], [2.0]))  // false [2, 3] [[2, 3, 1]] [3]
  Console.print(summary<Rounds>([[1.0]], [[1.5]], [[2.0]]))  // false [2, 3] [[2, 3, 1]] [3]
  Console.print(summary(tally(1), tally(2), tally(3)))  // false [2, 3] [[2, 3, 1]] [3]
}
END

# A claim about the ranges does need that proof. The README's way round is to rank by a flat key.
release_and_run <<'END'
import local/rankbounds { Item, Ranking, rank }

data Tally { total: Int, parts: List<Tally> = [] }

fn key(tally: Tally) -> (Int, List<Int>) { (tally.total, tally.parts.map(part => part.total)) }

fn rank_tallies(items: [Item<Int, Tally>]) -> Ranking<Int> {
  claim if succeeds {
    every it in result.standings { it.best <= it.worst }
  }

  rank(items.map(it => Item { id: it.id, low: key(it.low), high: key(it.high) }), places: 1)
}

fn main() {
  ranking = rank_tallies([
    Item { id: 1, low: Tally { total: 1 }, high: Tally { total: 2 } },
    Item { id: 2, low: Tally { total: 2, parts: [Tally { total: 1 }] }, high: Tally { total: 3 } },
  ])

  Console.print("{ranking.standings.map(it => it.best)}")  // [2, 1]
}
END
