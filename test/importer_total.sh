#!/bin/sh
# Releases an importer that needs the proofs about a total, which its release has to find again.
. test/support/importing.sh

# A program may rank both ways, prove its own guards, rely on the claims about a total, and tell the
# refusals apart.
release_and_run <<'END'
import local/rankbounds {
  InvalidCount, InvalidTotal, Item, NoSuchItem, Ranking, is_worst_rank, rank, rank_with_total,
  votes_to_clinch,
}

must only panic explicitly

data Candidate { name: Text, poll: F64 }

fn count(items: [Item<Candidate, Int>], total: Int) -> Ranking<Candidate> {
  claim if succeeds {
    every index, it in result.standings { is_worst_rank(items, total, index, it.worst) }
  }

  rank_with_total(items, 1, total)
}

fn needed(items: [Item<Candidate, Int>], total: Int, index: Int) -> Text {
  votes = votes_to_clinch(items, 1, total, index) catch e {
    return match e { InvalidCount(_) => "item"; InvalidTotal(_) => "total"; NoSuchItem(_) => "index" }
  }

  if votes is some(amount) { "{amount}" } else { "none" }
}

fn main() {
  ada = Item { id: Candidate { name: "Ada", poll: 0.4 }, low: 10, high: 100 }
  items = [ada, Item { id: Candidate { name: "Bo", poll: 0.6 }, low: 12, high: 20 }]
  Console.print("{count(items, 120) == rank(items, 1)}")  // true
  Console.print("{count(items, 27).worth_measuring().map(it => it.index)}")  // [1, 0]
  Console.print("{count(items, 22).tiers().size}")  // 2
  Console.print("{needed(items, 120, 0)} {needed(items, 120, 1)}")  // 10 none
  Console.print("{needed(items, 21, 0)} {needed(items, 27, 2)}")  // total index
  Console.print(needed([Item { ..ada, low: -1 }], 27, 0))  // item
}
END
