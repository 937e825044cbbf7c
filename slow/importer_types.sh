#!/bin/sh
# Releases importers with other types of score, whose claims don't rest on the order of scores. None
# may need a proof about that order, which isn't found for every type. The prover can't follow that
# of a recursive record, so Tally stands for any type. Run this from the package's top.
. test/support/importing.sh

# Releases a program that ranks the same contest with each type of score. The arguments are a claim
# or nothing, what to add to the call of `rank`, and the summary to expect. It reads the items from
# standard input, where `low`, `middle` and `high` are three rising scores.
release_with_each_type() {
  items=$(cat)
  release_and_run <<END
import local/rankbounds { Item, Ranking, rank }

type Points = Decimal(2)

data Tally { total: Int, parts: List<Tally> = [] }
Tally is Ordered

fn tally(total: Int) -> Tally { Tally { total } }

fn ranked<Score: Ordered + Copy>(items: [Item<Int, Score>]) -> Ranking<Int> {
  $1
  rank(items, places: 1$2)
}

fn summary<Score: Ordered + Copy + Owned>(low: Score, middle: Score, high: Score) -> Text {
  ranking = ranked<Score>([
$items
  ])

  undecided = ranking.with_verdict(:undecided).map(it => it.id)
  tiers = ranking.tiers().map(tier => tier.map(it => it.id))
  advised = ranking.worth_measuring().map(it => it.id)
  "{ranking.is_decided()} {undecided} {tiers} {advised}"
}

fn main() {
  Console.print(summary(0.5, 1.5, 2.5))  // $3
  Console.print(summary<Points>(9.25, 9.50, 9.75))  // $3
  Console.print(summary((1, 5), (1, 7), (2, 0)))  // $3
  Console.print(summary<List<F64>>([1.0], [1.0, 0.5], [2.0]))  // $3
  Console.print(summary<List<List<F64>>>([[1.0]], [[1.5]], [[2.0]]))  // $3
  Console.print(summary(tally(1), tally(2), tally(3)))  // $3
}
END
}

# With no claim, a release only has to prove that the package can't panic.
release_with_each_type '' '' 'false [1, 2] [[1, 2], [3]] [1]' <<'END'
    Item { id: 1, low, high },
    Item { id: 2, low: middle, high: middle },
    Item { id: 3, low, high: low },
END

# A claim of its own makes a program's release prove the claims on the package's types too.
size_claim='claim if succeeds { result.standings.size == items.size }'

release_with_each_type "$size_claim" '' 'false [1, 2] [[1, 2]] [1]' <<'END'
    Item { id: 1, low, high },
    Item { id: 2, low: middle, high: middle },
END

release_with_each_type "$size_claim" ', winner: :lowest' 'false [2, 3] [[2, 3, 1]] [3]' <<'END'
    Item { id: 1, low: high, high },
    Item { id: 2, low: middle, high: middle },
    Item { id: 3, low, high },
END
