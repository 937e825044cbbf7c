#!/bin/sh
# Releases an importer with a claim about the ranges, for each type of score and either winner. Run
# it from the package's top.
. test/support/importing.sh

for winner in '' ', winner: :lowest'; do
  release_range_claim 'Int' '1' '2' "$winner"
  release_range_claim '(Int, Int, Int)' '(1, 2, 3)' '(2, 2, 2)' "$winner"
  release_range_claim 'List<Int>' '[1, 2]' '[2]' "$winner"
  release_range_claim '[Int; 2]' '[1, 2]' '[2, 2]' "$winner"
  release_range_claim 'List<Text>' '["a"]' '["a", "b"]' "$winner"
  release_range_claim 'List<(Int, Int)>' '[(1, 2)]' '[(2, 2)]' "$winner"
  release_range_claim '(Int, List<Int>)' '(1, [2])' '(2, [2])' "$winner"
  release_range_claim '[Int; 3]' '[1, 2, 3]' '[2, 2, 2]' "$winner"
  release_range_claim 'List<F64>' '[1.0, 2.0]' '[2.0]' "$winner"
  release_range_claim '[F64; 3]' '[1.0, 2.0, 3.0]' '[2.0, 2.0, 2.0]' "$winner"
  release_range_claim 'List<[F64; 3]>' '[]' '[[1.0, 2.0, 3.0]]' "$winner"
  release_range_claim 'List<List<F64>>' '[[1.0]]' '[[2.0]]' "$winner"
done

# The prover can't follow the order of a recursive score. The README's way round is a flat key.
release_and_run <<'END'
import local/rankbounds { Item, Ranking, rank }

data Tally { total: Int, parts: List<Tally> = [] }

fn key(tally: Tally) -> (Int, List<Int>) { (tally.total, tally.parts.map(part => part.total)) }

fn rank_tallies(items: [Item<Int, Tally>]) -> Ranking<Int> {
  claim if succeeds {
    every it in result.standings { it.best <= it.worst }
  }

  rank(items.map(it => Item { id: it.id, low: key(it.low), high: key(it.high) }), places: 1)
}

fn main() {
  ranking = rank_tallies([
    Item { id: 1, low: Tally { total: 1 }, high: Tally { total: 2 } },
    Item { id: 2, low: Tally { total: 2, parts: [Tally { total: 1 }] }, high: Tally { total: 3 } },
  ])

  Console.print("{ranking.standings.map(it => it.best)}")  // [2, 1]
}
END
