#!/bin/sh
# Releases and runs programs that import the package, as a user's would. An importer's release has
# to prove the package's `must not panic` again, and can fail where `stet prove` passes here.
set -eu

package=$PWD
work=$(mktemp -d)
trap 'rm -rf "$work"' EXIT

cd "$work"
stet new importer tool empty
cd importer
stet add "$package" local/rankbounds

# Reads a program from standard input. Each line that prints has its output in a comment.
release_and_run() {
  cat > src/main.stet
  sed -n 's|.*Console\.print(.*)  // ||p' src/main.stet > "$work/expected"
  test -s "$work/expected"
  stet release
  out/main > "$work/printed"
  diff "$work/expected" "$work/printed"
}

# The README's example.
sed -n '/^```stet$/,/^```$/p' "$package/README.md" | grep -v '^```' | release_and_run

# Generic code is proved again for each type that it's given, so try some others.
release_and_run <<'END'
import local/rankbounds { Item, rank }

type Points = Decimal(2)
type Rounds = List<List<F64>>

fn summary<Score: Ordered + Copy + Owned>(low: Score, middle: Score, high: Score) -> Text {
  items: List<Item<Int, Score>> = [
    Item { id: 1, low, high },
    Item { id: 2, low: middle, high: middle },
    Item { id: 3, low, high: low },
  ]

  ranking = rank(items, places: 1)
  undecided = ranking.with_verdict(:undecided).map(it => it.id)
  tiers = ranking.tiers().map(tier => tier.map(it => it.id))
  advised = ranking.worth_measuring().map(it => it.id)
  "{ranking.is_decided()} {undecided} {tiers} {advised}"
}

fn main() {
  Console.print(summary(0.5, 1.5, 2.5))  // false [1, 2] [[1, 2], [3]] [1]
  Console.print(summary<Points>(9.25, 9.50, 9.75))  // false [1, 2] [[1, 2], [3]] [1]
  Console.print(summary((1, 5), (1, 7), (2, 0)))  // false [1, 2] [[1, 2], [3]] [1]
  Console.print(summary<List<F64>>([1.0], [1.0, 0.5], [2.0]))  // false [1, 2] [[1, 2], [3]] [1]
  Console.print(summary<Rounds>([[1.0]], [[1.5]], [[2.0]]))  // false [1, 2] [[1, 2], [3]] [1]
}
END

# A program that has to prove its own guards can look an item up by its standing's index.
release_and_run <<'END'
import local/rankbounds { Item, rank }

must only panic explicitly

fn highs_to_measure(items: [Item<Int, Int>]) -> List<Int> {
  rank(items, places: 1).worth_measuring().map(it => items[it.index].high)
}

fn main() {
  items = [Item { id: 1, low: 0, high: 9 }, Item { id: 2, low: 5, high: 5 }]
  Console.print("{highs_to_measure(items)}")  // [9]
}
END

# No release may need a proof about the order of scores, which isn't found for every type. The
# prover can't follow the order of a recursive record, so that stands for any type. This program has
# a claim of its own, which makes its release prove the claims on the package's types too.
release_and_run <<'END'
import local/rankbounds { Item, Ranking, rank }

data Tally { total: Int, parts: List<Tally> = [] }
Tally is Ordered

fn rank_tallies(items: [Item<Int, Tally>]) -> Ranking<Int> {
  claim if succeeds { result.standings.size == items.size }

  rank(items, places: 1)
}

fn main() {
  ranking = rank_tallies([
    Item { id: 1, low: Tally { total: 1 }, high: Tally { total: 3 } },
    Item { id: 2, low: Tally { total: 2 }, high: Tally { total: 2 } },
  ])

  Console.print("{ranking.is_decided()}")  // false
  Console.print("{ranking.with_verdict(:undecided).map(it => it.id)}")  // [1, 2]
  Console.print("{ranking.tiers().map(tier => tier.map(it => it.id))}")  // [[1, 2]]
  Console.print("{ranking.worth_measuring().map(it => it.id)}")  // [1]
}
END

# A program may compare rankings, use them as keys, build a standing, and rely on the advice's claims.
release_and_run <<'END'
import local/rankbounds { Item, Ranking, Standing, is_more_worth_measuring, rank }

fn advise(items: [Item<Int, Int>]) -> List<Standing<Int>> {
  claim if succeeds { every it in result { it.verdict == :undecided and not it.is_exact } }
  claim if succeeds and result.size > 1 { is_more_worth_measuring(result[0], result[1], 1) }

  rank(items, places: 1).worth_measuring()
}

fn main() {
  items = [Item { id: 1, low: 0, high: 9 }, Item { id: 2, low: 5, high: 5 }]
  Console.print("{rank(items, places: 1) == rank(items, places: 2)}")  // false

  var seen = Set<Ranking<Int>>()
  seen.add(rank(items, places: 1))
  Console.print("{seen.has(rank(items, places: 1))}")  // true

  wide = Standing { id: 1, index: 0, best: 1, worst: 2, verdict: :undecided, is_exact: false }
  Console.print("{advise(items) == [wide]}")  // true
}
END
