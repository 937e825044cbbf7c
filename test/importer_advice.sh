#!/bin/sh
# Releases importers whose guards and claims rest on the advice.
. test/support/importing.sh

# A program that has to prove its own guards can look an item up by its standing's index.
release_and_run <<'END'
import local/rankbounds { Item, rank }

must only panic explicitly

fn highs_to_measure(items: [Item<Int, Int>]) -> List<Int> {
  rank(items, places: 1).worth_measuring().map(it => items[it.index].high)
}

fn main() {
  items = [Item { id: 1, low: 0, high: 9 }, Item { id: 2, low: 5, high: 5 }]
  Console.print("{highs_to_measure(items)}")  // [9]
}
END

# A program may compare rankings, use them as keys, build a standing, and rely on the advice's claims.
release_and_run <<'END'
import local/rankbounds { Item, Ranking, Standing, is_more_worth_measuring, rank }

fn advise(items: [Item<Int, Int>]) -> List<Standing<Int>> {
  claim if succeeds { every it in result { it.verdict == :undecided and not it.is_exact } }
  claim if succeeds and result.size > 1 { is_more_worth_measuring(result[0], result[1], 1) }

  rank(items, places: 1).worth_measuring()
}

fn main() {
  items = [Item { id: 1, low: 0, high: 9 }, Item { id: 2, low: 5, high: 5 }]
  Console.print("{rank(items, places: 1) == rank(items, places: 2)}")  // false

  var seen = Set<Ranking<Int>>()
  seen.add(rank(items, places: 1))
  Console.print("{seen.has(rank(items, places: 1))}")  // true

  wide = Standing { id: 1, index: 0, best: 1, worst: 2, verdict: :undecided, is_exact: false }
  Console.print("{advise(items) == [wide]}")  // true
}
END

# With one place, being idle changes no item's turn, so the highest still provably goes first.
release_and_run <<'END'
import local/rankbounds { Item, Standing, rank }

fn advise(items: [Item<Int, Int>]) -> List<Standing<Int>> {
  claim if succeeds and result.size > 1 {
    items[result[0].index].high >= items[result[1].index].high
  }

  rank(items, places: 1).worth_measuring()
}

fn main() {
  items = [Item { id: 1, low: 4, high: 6 }, Item { id: 2, low: 0, high: 9 }]
  Console.print("{advise(items).map(it => it.id)}")  // [2, 1]
}
END

# A program may claim the whole order of the advice, with scores that have several parts.
release_and_run <<'END'
import local/rankbounds { Item, Standing, is_advised_before, rank }

fn advise(items: [Item<Int, List<Text>>]) -> List<Standing<Int>> {
  claim if succeeds and result.size > 1 { is_advised_before(items, result[0], result[1], 1) }

  rank(items, places: 1).worth_measuring()
}

fn main() {
  items: List<Item<Int, List<Text>>> = [
    Item { id: 1, low: ["m"], high: ["m", "n"] },
    Item { id: 2, low: [], high: ["z"] },
  ]

  Console.print("{advise(items).map(it => it.id)}")  // [2, 1]
}
END
