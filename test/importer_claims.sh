#!/bin/sh
# Releases importers whose own claims rest on the order of their scores, which have several parts.
# slow/importer_claims.sh has more of them.
. test/support/importing.sh

release_range_claim '[Int; 2]' '[1, 2]' '[2, 2]'

release_and_run <<'END'
import local/rankbounds { Item, Standing, is_advised_before, rank }

fn advise(items: [Item<Int, List<Text>>]) -> List<Standing<Int>> {
  claim if succeeds and result.size > 1 { is_advised_before(items, result[0], result[1], 1) }

  rank(items, places: 1).worth_measuring()
}

fn main() {
  items: List<Item<Int, List<Text>>> = [
    Item { id: 1, low: ["m"], high: ["m", "n"] },
    Item { id: 2, low: [], high: ["z"] },
  ]

  Console.print("{advise(items).map(it => it.id)}")  // [2, 1]
}
END
