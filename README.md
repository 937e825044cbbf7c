# rankbounds
This package ranks items whose scores are only known to lie between two bounds, as they are while votes are still being counted. It gives each item its best and worst possible rank, says who is surely in the top few, and advises what to measure next.

## How to rank
Add it to a Stet program with `stet add PATH_TO_THIS_FOLDER local/rankbounds`. This program ranks four items for two places, and prints what its comments show.

```stet
import local/rankbounds { Item, Standing, rank }

fn names(standings: [Standing<Text>]) -> Text { standings.map(it => it.id).join(", ") }

fn main() {
  items: List<Item<Text, Int>> = [
    Item { id: "Ada", low: 90, high: 99 },
    Item { id: "Bo", low: 40, high: 60 },
    Item { id: "Cy", low: 55, high: 55 },
    Item { id: "Dee", low: 0, high: 10 },
  ]

  ranking = rank(items, places: 2)
  bo = ranking.standings[1]
  Console.print("{bo.best} to {bo.worst}")  // 2 to 3
  Console.print(names(ranking.with_verdict(:certainly_in)))  // Ada
  Console.print(names(ranking.with_verdict(:undecided)))  // Bo, Cy
  Console.print(ranking.tiers().map(names).join(" > "))  // Ada > Bo, Cy > Dee
  Console.print(names(ranking.worth_measuring()))  // Bo
}
```

`rank` returns a `Ranking`, which you can read in five ways.

- `standings` has a `Standing` for each item, in the order given, with its `id`, `index`, `best` and `worst` rank, `verdict` and `is_exact`. An item is exact if it has only one possible score.
- `with_verdict(v)` lists those that are `:certainly_in`, `:certainly_out` or `:undecided`, in the order given.
- `is_decided()` says whether nobody is undecided. The order of the top places may still be open.
- `tiers()` splits the items into groups whose order is settled, top first. Each is listed by best rank, and then in the order given.
- `worth_measuring()` gives the advice. It lists the undecided items that aren't exact, starting with the one to measure next.

Rank 1 is the top, and the highest score wins unless you [let the lowest win](#when-the-lowest-score-wins). **Of two equal scores, the item that is listed first always ranks higher,** so no rank is shared.

When you learn more, narrow the bounds and rank again, as demo/main.stet does. Keep the items in the same order, or a certain verdict that rests on a tie can be reversed. If the items share the uncounted votes, [give a total](#when-the-votes-come-from-one-pool) to call the winners sooner.

## What's proved
These are proved for any number of items and places, with Text ids. They hold of `rank`, with Int or F64 scores and either winner, and of `rank_with_total`. An *ending* gives each item a score within its bounds. With a total, the scores also add up to no more than it.

- Each item's rank is in its range in every ending, and some ending reaches each end of the range.
- An item that is certainly in makes the top places in every ending, and one that is certainly out makes them in none. An undecided item can go either way.
- Narrowing bounds or lowering the total never widens a range or changes a certain verdict. Some ending has to remain, and the items' order and the number of places have to stay the same.
- Each item is in exactly one tier, and always finishes ahead of every item in a later one. No tier is empty.
- The advice lists each undecided item that isn't exact, once, in [the order below](#the-order-of-the-advice). Making all of them exact, in any way that the bounds and the total allow, decides every verdict.
- With a total, `votes_to_clinch` gives the fewest votes that make an item certainly in. If the answer is none, no amount that it could get is enough.
- Each call fails for [the causes below](#what-is-refused), always and only.

These are proved without a total.

- No more items are certainly in than there are places. Once all is decided, they fill every place, if there are enough items.
- No tier could be split into two groups of which one always finishes ahead.
- The first advised item gets a different range at its low bound than at its high one.
- Narrowing only the items that aren't advised changes no verdict.
- Letting the lowest win turns the table upside down, unless one item's low bound equals another's high bound. Of `n` items, one that ranked from `b` to `w` then ranks from `n + 1 - w` to `n + 1 - b`.

It's also proved that a total which covers the sum of the high bounds gives the same standings as `rank`. The ranges, verdicts and order of the advice are proved for seven compound types of score too.

The proofs take the standard library's word that a sort only looks at the list's own items. No rule is left to a check at run time.

## What's only tested
- Other types of score rank as Ints do. The tests try Bools, u64s, F32s, Decimals, Durations, Moments, Texts, tuples, lists and records.
- Letting the lowest win gives the same ranking as negating the bounds. Ties aside, its tiers come in the opposite order.
- Without a total, measuring an [idle](#the-order-of-the-advice) item alone changes no range.
- With a total, no tier could be split. A total that covers the sum of the high bounds gives a ranking that is `==` to `rank`'s.
- The advice takes fewer measurements than list order, on average.
- Each failure's text has one example.
- Programs that import the package can be released, including each example on this page.
- Ranking 100,000 items with a total takes at most two seconds, and so does finding one item's votes to clinch. The other times on this page were measured by hand.

The tests also compare the package with a slow model that plays out every ending of small contests, and they rank a million items.

## Limits on releases
When you release a program that imports the package, Stet proves that none of its calls can panic, for your types. If your own claims rest on the ranges or on the order of the advice, it has to prove those again for your type of score. That has worked for numbers, Bools, Durations and Text, for arrays, lists, tuples and records of them, and for lists and tuples of those.

With such a claim, two kinds of score can't be released.

- **A recursive score fails,** such as a record that holds a list of its own type, because the prover can't follow its order. Rank by a flat key that holds all that you want compared, such as `(tally.total, tally.parts.map(part => part.total))`.
- **An array of arrays of floats fails,** such as `[[F64; 2]; 2]`, because the prover runs out of steps. Other deep nestings of floats may too. Use a list of arrays, or one flat array, which has been released with up to 20 floats.

## Finer points
### Scores, ids and rankings
- For `rank`, a score may have any ordered type. Both bounds are included, and a float's may be infinite.
- An id may be any value that can be copied. It's only a label, so ids may repeat.
- There may be no places, or more places than items.
- `rank` takes each score to be free of the others. If yours are linked, its ranges and certain verdicts still hold, but a range may be wider than it need be.
- A tie may rule out a rank inside a range. If the second and third items tie, the first can't finish between them.
- Rankings can be compared with `==`, and equal ones give the same advice. A `Ranking` has a private field, so a pattern for one has to end with `..`.
- Each call takes O(n log n) time. With `rank` and Int scores, a million items, with their tiers and advice, take about a second and 215 MB.

### When the lowest score wins
For lap times or latencies, pass `winner: :lowest`. The other `Winner` is `:highest`. The low bound is still the smaller one. Nothing is negated, so it accepts the same items and types of score, and takes about as long.

```stet
import local/rankbounds { Item, Standing, rank }

fn names(standings: [Standing<Text>]) -> Text { standings.map(it => it.id).join(", ") }

fn main() {
  laps: List<Item<Text, Duration>> = [
    Item { id: "Ada", low: 61s, high: 66s },
    Item { id: "Bo", low: 58s, high: 62s },
    Item { id: "Cy", low: 64s, high: 64s },
    Item { id: "Dee", low: 70s, high: 90s },
    Item { id: "Eli", low: 50s, high: 55s },
  ]

  ranking = rank(laps, places: 2, winner: :lowest)
  ada = ranking.standings[0]
  Console.print("{ada.best} to {ada.worst}")  // 2 to 4
  Console.print(names(ranking.with_verdict(:certainly_in)))  // Eli
  Console.print(ranking.tiers().map(names).join(" > "))  // Eli > Ada, Bo, Cy > Dee
  Console.print(names(ranking.worth_measuring()))  // Bo, Ada
}
```

### When the votes come from one pool
`rank` lets every rival have all the uncounted votes at once, so it calls winners late. `rank_with_total` also takes the most that the final scores can add up to. They may add up to less, since ballots can be spoiled. Its scores are Ints, and the highest wins. Bounds and totals may be as large as `Int.max_value()`, which serves as a high bound for no limit.

`votes_to_clinch` gives the least that one item's low bound has to rise by to make it certainly in, with the total and all other bounds unchanged. That's 0 if the item is certainly in already. It's none if no amount is enough, which can happen to an undecided item too.

This example works out the bounds and the total for ballots that mark one candidate, or up to two.

```stet
import local/rankbounds { Item, rank_with_total, votes_to_clinch }

fn report(counts: [(Text, Int)], places: Size, ballots_left: Int, marks_each: Int) -> Text {
  items = counts.map(((id, count)) => Item { id, low: count, high: count + ballots_left })
  total = items.sum(item => item.low) + ballots_left * marks_each
  rank_with_total(items, places, total).standings.map(it => {
    needed = votes_to_clinch(items, places, total, it.index)
    if needed is some(votes) { "{it.id} needs {votes}" } else { "{it.id} can't clinch" }
  }).join(", ")
}

fn main() {
  counts: List<(Text, Int)> = [("Ada", 40), ("Bo", 34), ("Cy", 34)]
  one_mark = report(counts, places: 2, ballots_left: 10, marks_each: 1)
  Console.print(one_mark)  // Ada needs 0, Bo needs 5, Cy needs 6
  two_marks = report(counts, places: 2, ballots_left: 10, marks_each: 2)
  Console.print(two_marks)  // Ada needs 3, Bo needs 9, Cy needs 9
}
```

Asking for every item's votes, as `report` does, takes time that grows with the square of their number. That's about six seconds for 10,000 items.

The *pool* is the total minus the sum of the low bounds. An item's *reach* is its low bound plus the pool, or its high bound if that is less.

- **A total that's too low can call the wrong winner.** It's your job to give one that isn't.
- The reach stands for the high bound in the advice, and in what is exact or idle. So once the pool is empty, every item is exact.
- Votes for any item shrink the pool. So they can settle other items, even if that one is idle or isn't advised.

### The order of the advice
The order is a rule of thumb. It may not take the fewest measurements, and measuring its first item needn't settle a verdict.

An item's distance to out is `places + 1 - best`, and its distance to in is `worst - places`. It's *idle* if, wherever it lands within its bounds, it stays on the same side of each bound of every other item, decided or not. Equal scores go by the tie rule.

1. The item whose smaller distance is greater comes first.
2. Among items that are equal on that, the idle ones come last. It's proved that the first advised item is never idle.
3. Among the idle ones, and among the others, first come those whose distance to out is no more than their distance to in, by highest high bound. Then come the rest, by lowest low bound. If the lowest score wins, the former go by lowest low bound, and the rest by highest high bound.
4. Where the bounds being compared are equal, the item listed first comes first.

These are the mean numbers of measurements that decided 500 random contests of 50 items, with widths up to ten times apart, ranking again after each one. A measurement either halves an item's bounds or makes it exact. `stet run test/savings.stet` prints the rows.

| Measurement | Places | Taking the first advised | Taking the advised in list order |
|-|-|-|-|
| halving | 1 | 15.1 | 46.0 |
| halving | 3 | 29.8 | 93.6 |
| halving | 10 | 51.7 | 171.6 |
| exact | 1 | 6.1 | 10.2 |
| exact | 3 | 12.1 | 17.9 |
| exact | 10 | 22.1 | 29.2 |

### What is refused
`rank` fails with `InvalidBounds { index }` at the first item whose low bound is above its high one, or that has a NaN.

`rank_with_total` and `votes_to_clinch` fail with the first of these that applies.

1. `InvalidCount { index }` names the first item whose low bound is negative, or above its high one.
2. `InvalidTotal { total }` means that the total is below the sum of the low bounds.
3. `NoSuchItem { index }` means that `votes_to_clinch` was given an index that is negative, or past the end of the list.

## For the next programmer
- **The code** starts in rankbounds.stet. The ranges are in bounds.stet, the tie rule is in marks.stet, and the advice is in advice.stet. Totals are in totals.stet, which gets its worst ranks from worst.stet, chase.stet, group.stet and index_set.stet.
- **The definitions** that the claims use are in meaning/. Keep them and the slow model apart from the code that they check, however alike they look.
- **The proofs** of single calls are on the functions, with their lemmas in proofs/code/, which an importer's release proves again. Read order.stet there first. Laws about several calls are in proved.stet and proved_totals.stet, with their lemmas in proofs/laws/. Stet writes proofs/found/ itself.
- **The tests** are in tests/, by subject, with their helpers and the slow model in tests/support/. The scripts in test/ release importers and rank large inputs.

A change has to keep the rules in NOTES.md, and pass `stet prove --thorough` and `stet test --thorough --scripts`.

Those don't run the two scripts in slow/, which take some minutes to release importers with many types of score. Run both from this folder after any change to the generic code, its claims, meaning/ or proofs/code/. They can fail where the package's own proof passes.

`stet prove --prune` only tries the types of score that are used here, so it can remove steps that only an importer's release needs. It keeps a step that has a comment just above it. Read its diff, and then run slow/.
