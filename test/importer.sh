#!/bin/sh
# Releases and runs programs that import the package, as a user's would. An importer's release has
# to prove the package's `must not panic` again, and can fail where `stet prove` passes here.
. test/support/importing.sh

# The README's examples.
for wanted in 1 2 3; do
  awk -v wanted=$wanted '/^```/ { inside = /stet/ && ++seen == wanted; next } inside' \
    "$package/README.md" | release_and_run
done

# A program that has to prove its own guards can look an item up by its standing's index.
release_and_run <<'END'
import local/rankbounds { Item, rank }

must only panic explicitly

fn highs_to_measure(items: [Item<Int, Int>]) -> List<Int> {
  rank(items, places: 1).worth_measuring().map(it => items[it.index].high)
}

fn main() {
  items = [Item { id: 1, low: 0, high: 9 }, Item { id: 2, low: 5, high: 5 }]
  Console.print("{highs_to_measure(items)}")  // [9]
}
END

# A program may compare rankings, use them as keys, build a standing, and rely on the advice's claims.
release_and_run <<'END'
import local/rankbounds { Item, Ranking, Standing, is_more_worth_measuring, rank }

fn advise(items: [Item<Int, Int>]) -> List<Standing<Int>> {
  claim if succeeds { every it in result { it.verdict == :undecided and not it.is_exact } }
  claim if succeeds and result.size > 1 { is_more_worth_measuring(result[0], result[1], 1) }

  rank(items, places: 1).worth_measuring()
}

fn main() {
  items = [Item { id: 1, low: 0, high: 9 }, Item { id: 2, low: 5, high: 5 }]
  Console.print("{rank(items, places: 1) == rank(items, places: 2)}")  // false

  var seen = Set<Ranking<Int>>()
  seen.add(rank(items, places: 1))
  Console.print("{seen.has(rank(items, places: 1))}")  // true

  wide = Standing { id: 1, index: 0, best: 1, worst: 2, verdict: :undecided, is_exact: false }
  Console.print("{advise(items) == [wide]}")  // true
}
END

# With one place, being idle changes no item's turn, so the highest still provably goes first.
release_and_run <<'END'
import local/rankbounds { Item, Standing, rank }

fn advise(items: [Item<Int, Int>]) -> List<Standing<Int>> {
  claim if succeeds and result.size > 1 {
    items[result[0].index].high >= items[result[1].index].high
  }

  rank(items, places: 1).worth_measuring()
}

fn main() {
  items = [Item { id: 1, low: 4, high: 6 }, Item { id: 2, low: 0, high: 9 }]
  Console.print("{advise(items).map(it => it.id)}")  // [2, 1]
}
END
