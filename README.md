# rankbounds
Ranks items whose scores are only known to lie between two bounds, as they are while votes are still being counted. It gives each item its best and worst possible rank, says who is surely in the top few, and suggests what to measure next.

Add it to a Stet program with `stet add PATH_TO_THIS_FOLDER local/rankbounds`, and then:

```stet
import local/rankbounds { Item, Standing, rank }

fn names(standings: [Standing<Text>]) -> Text { standings.map(it => it.id).join(", ") }

fn main() {
  items: List<Item<Text, Int>> = [
    Item { id: "Ada", low: 90, high: 99 },
    Item { id: "Bo", low: 40, high: 60 },
    Item { id: "Cy", low: 55, high: 55 },
    Item { id: "Dee", low: 0, high: 10 },
  ]

  ranking = rank(items, places: 2)
  bo = ranking.standings[1]
  Console.print("{bo.best} to {bo.worst}")  // 2 to 3
  Console.print(names(ranking.with_verdict(:certainly_in)))  // Ada
  Console.print(names(ranking.with_verdict(:undecided)))  // Bo, Cy
  Console.print(ranking.tiers().map(names).join(" > "))  // Ada > Bo, Cy > Dee
  Console.print(names(ranking.worth_measuring()))  // Bo
}
```

When you learn more, narrow the bounds and call `rank` again. demo/main.stet does that until a contest is decided. Build it with `stet build demo/main.stet -o tmp/demo`.

**The tie rule.** A higher score ranks higher, unless you let the lowest win, and rank 1 is the top. Either way, of two equal scores, the item that is listed first ranks higher, so no rank is shared. Keep the items in the same order from one call to the next, or a certain verdict that rests on a tie can be reversed.

| Call | What it gives |
|-|-|
| `rank(items, places)` | A `Ranking`. It fails with `InvalidBounds { index }` at the first item whose low bound is above its high one, or that has a NaN. `places` is a `Size`, which may be 0 or more than there are items. |
| `rank(items, places, winner: :lowest)` | The same, with the lower score finishing ahead. A `Winner` is `:highest`, the default, or `:lowest`. |
| `ranking.standings` | A `Standing` for each item, in the order given, with its `id`, `index`, `best` and `worst` rank, `verdict` and `is_exact`. |
| `ranking.with_verdict(v)` | The standings that are `:certainly_in`, `:certainly_out` or `:undecided`, in the order given. |
| `ranking.is_decided()` | Whether nobody is undecided. The order of the top places may still be open. |
| `ranking.tiers()` | As many tiers as possible, top first. Each item is sure to finish ahead of all those in later tiers. A tier is listed by best rank, and then in the order given. |
| `ranking.worth_measuring()` | The undecided items whose bounds aren't yet equal, in the order below. |

## The order of the advice
The order is a rule of thumb, and may not take the fewest measurements. An item's distance to out is `places + 1 - best`, and its distance to in is `worst - places`. It's *idle* if, wherever it lands within its bounds, it stays on the same side of each bound of every other item, decided or not. Equal scores go by the tie rule. Without a total, that's just when measuring it alone can change no range.

1. The item whose smaller distance is greater comes first.
2. Among items that are equal on that, the idle ones come last. They're still listed, but the first item of the advice is never idle.
3. Among the idle ones, and among the others, first come those whose distance to out is no more than their distance to in, by highest high bound.
4. Then come the rest of them, by lowest low bound.
5. Where the bounds being compared are equal, the item listed first comes first.

These are the mean numbers of measurements that decided 500 random contests of 50 items, with widths up to ten times apart, ranking again after each one. A measurement either halves an item's bounds or makes it exact. `stet run test/savings.stet` prints the rows. Your contests may differ.

| Measurement | Places | Taking the first advised | Taking the advised in list order |
|-|-|-|-|
| halving | 1 | 15.1 | 46.0 |
| halving | 3 | 29.8 | 93.6 |
| halving | 10 | 51.7 | 171.6 |
| exact | 1 | 6.1 | 10.2 |
| exact | 3 | 12.1 | 17.9 |
| exact | 10 | 22.1 | 29.2 |

## When the lowest score wins
For lap times, latencies or finishing times, pass `winner: :lowest`. The low bound is still the smaller one, and rank 1 is still the winner. Nothing is negated, so it takes any type of score that `rank` does, including unsigned numbers and Moments.

```stet
import local/rankbounds { Item, Standing, rank }

fn names(standings: [Standing<Text>]) -> Text { standings.map(it => it.id).join(", ") }

fn main() {
  laps: List<Item<Text, Duration>> = [
    Item { id: "Ada", low: 61s, high: 66s },
    Item { id: "Bo", low: 58s, high: 62s },
    Item { id: "Cy", low: 64s, high: 64s },
    Item { id: "Dee", low: 70s, high: 90s },
    Item { id: "Eli", low: 50s, high: 55s },
  ]

  ranking = rank(laps, places: 2, winner: :lowest)
  ada = ranking.standings[0]
  Console.print("{ada.best} to {ada.worst}")  // 2 to 4
  Console.print(names(ranking.with_verdict(:certainly_in)))  // Eli
  Console.print(ranking.tiers().map(names).join(" > "))  // Eli > Ada, Bo, Cy > Dee
  Console.print(names(ranking.worth_measuring()))  // Bo, Ada
}
```

- Ties aside, this turns the table upside down. Of `n` items, one that ranked from `b` to `w` ranks from `n + 1 - w` to `n + 1 - b`, and the tiers come in the opposite order.
- **A tie still goes to the item that is listed first.** So where one item's low bound equals another's high bound, the ranks can differ from that formula.
- The advice takes its distances from these ranks, and the bounds change roles: its rule 3 goes by lowest low bound, and its rule 4 by highest high bound.
- It refuses the same items, and takes about as long. `rank_with_total` and `votes_to_clinch` are for higher scores only.

## When the votes come from one pool
`rank` lets every rival have all the uncounted votes at once, so it calls winners late. For Int scores, `rank_with_total` also takes a total, which is the most that the final scores can add up to. An ending is possible if each score is within its bounds, and their sum is at most the total. It may be less, since ballots can be spoiled.

| A ballot marks | Low bound | High bound | Total |
|-|-|-|-|
| One candidate | The count so far | The count, plus the ballots left | The sum of the counts, plus the ballots left |
| Up to `m` candidates, once each | The count so far | The count, plus the ballots left | The sum of the counts, plus `m` times the ballots left |

```stet
import local/rankbounds { Item, rank_with_total, votes_to_clinch }

fn report(counts: [(Text, Int)], places: Size, ballots_left: Int, marks_each: Int) -> Text {
  items = counts.map(((id, count)) => Item { id, low: count, high: count + ballots_left })
  total = items.sum(item => item.low) + ballots_left * marks_each
  rank_with_total(items, places, total).standings.map(it => {
    needed = votes_to_clinch(items, places, total, it.index)
    if needed is some(votes) { "{it.id} needs {votes}" } else { "{it.id} can't clinch" }
  }).join(", ")
}

fn main() {
  counts: List<(Text, Int)> = [("Ada", 40), ("Bo", 34), ("Cy", 34)]
  one_mark = report(counts, places: 2, ballots_left: 10, marks_each: 1)
  Console.print(one_mark)  // Ada needs 0, Bo needs 5, Cy needs 6
  two_marks = report(counts, places: 2, ballots_left: 10, marks_each: 2)
  Console.print(two_marks)  // Ada needs 3, Bo needs 9, Cy needs 9
}
```

The *pool* is the total minus the sum of the low bounds. An item's *reach* is its low bound plus the pool, or its high bound if that is less. Bounds and totals may be as large as `Int.max_value()`, so that serves as a high bound for no limit.

| Call | What it gives |
|-|-|
| `rank_with_total(items, places, total)` | A `Ranking`, whose ranges, verdicts and tiers are over the possible endings only, by the same tie rule. An item is exact when its reach equals its low bound, and the advice has each reach in place of the high bound, also in what is idle. If the high bounds add up to no more than the total, it's what `rank` gives. |
| `votes_to_clinch(items, places, total, index)` | The least that this item's low bound has to rise by, within its reach, to make it certainly in, with the total and all other bounds unchanged. It's 0 if the item is certainly in already. It's none if no amount is enough, which can happen to an undecided item too. |

They fail with the first of these that applies:
1. `InvalidCount { index }`, at the first item whose low bound is negative, or above its high one.
2. `InvalidTotal { total }`, if the total is below the sum of the low bounds.
3. `NoSuchItem { index }`, if `votes_to_clinch` is asked about an index that isn't in the list.

Each takes O(n log n) time, and under a fifth of a second for 100,000 items. `votes_to_clinch` sorts the items anew on each call, so asking for every item's votes, as `report` does above, takes time that grows with the square of their number. That's about six seconds for 10,000 items.

**What doesn't hold with a total.** `rank` promises these, and `rank_with_total` doesn't:
- *Narrowing only the items that aren't advised changes no verdict.* Votes for such an item shrink the pool, and can settle others.
- *Ranges, certain verdicts and tiers hold for any scores within the bounds.* They needn't if the scores add up to more than the total, so a total that's too low can call the wrong winner. It's your job to give one that isn't.
- *An item does best at its high bound, and worst with every rival at theirs.* The pool may not allow either.
- *An item is exact just when its bounds are equal.* Once the pool is empty, every item is exact, and none is advised.
- *Measuring an idle item alone changes no range.* Its votes shrink the pool too.
- *Any bounds that aren't crossed are accepted, so items can be measured anywhere within them.* A negative low bound is refused, and so are low bounds that add up to more than the total.

## Good to know
- For `rank`, a score is any ordered type, such as Int, F64, a Decimal or a tuple. Both bounds are included, and a float's may be infinite.
- An id is any value that can be copied. It's only a label, so ids may repeat.
- `rank` takes each score to be free of the others. If yours are linked, the ranges and certain verdicts still hold, but a range may be wider than it need be, and an undecided item may really be settled. For a shared pool of votes, use `rank_with_total`.
- Both ends of a range can be reached, but a tie may rule out a rank between them. If the second and third items tie, the first can't finish between them.
- Rankings can be compared with `==`, and equal ones give the same advice. A `Ranking` has a private field, so a pattern that takes one apart has to end with `..`.
- `rank` takes O(n log n) time. A million items, with their tiers and advice, take up to about a second and 215 MB, with Int scores.

## What's proved
These hold of `rank`, for any number of items and places, and whether the highest or the lowest score wins. They're proved for Int and F64 scores with Text ids, against the definition of a rank in meaning.stet. The claims are in rankbounds.stet, and those that take several calls are in proved.stet. The claims on `rank` itself, and the order of the advice, are also proved for seven types of score that are built of arrays, lists, tuples and records.

- **Ranges.** For any scores within the bounds, each item's rank is in its range, and both ends of the range can be reached. Ties follow the rule above.
- **Verdicts.** Whatever the scores are within the bounds, an item that is certainly in makes the top places, and one that is certainly out doesn't. An undecided item can go either way. `with_verdict` lists just the items that have that verdict, in the order given, and `is_decided` is true just when no item can go either way.
- **Places.** No more items are certainly in than there are places. Once all is decided, they fill every place, if there are enough items.
- **Narrowing.** Narrowing any number of bounds never widens a range or changes a certain verdict.
- **Tiers.** Each item is in exactly one tier, and always finishes ahead of every item in a later one. No tier is empty, and none could be split into two groups of which one always finishes ahead. A tier is listed by best rank, and then in the order given.
- **Advice.** `worth_measuring` lists each undecided item that isn't exact, once, and no others. Its order follows the five rules above, with the bounds changing roles if the lowest wins. Its first item is never idle, and gets a different range if it's measured at its low bound than at its high one. Making all the advised items exact, anywhere within their bounds, decides every verdict. Narrowing only the other items changes no verdict.
- **Refusals.** `rank` fails only for crossed bounds or a NaN, and always for those. The failure has the index of the first such item.
- **Upside down.** Of `n` items, one that ranks from `b` to `w` when the highest wins ranks from `n + 1 - w` to `n + 1 - b` when the lowest does, if no item's low bound equals another's high bound.

With a total, these are proved for Text ids, and any bounds, places and total. The claims are in totals.stet and proved_totals.stet.

- **Ranges and verdicts.** Each item's rank is in its range in every possible ending, and possible endings reach both ends. An item is certainly in if its worst rank makes the top places, certainly out if its best rank doesn't, and otherwise undecided.
- **Narrowing.** Narrowing bounds or lowering the total, while some ending remains possible, never widens a range or changes a certain verdict.
- **Votes to clinch.** The answer is within the item's reach. Raising the item's low bound by at least that much makes it certainly in, and raising it by less doesn't, if the total and all other bounds stay the same. If the answer is none, no amount within its reach is enough.
- **Tiers.** Each item is in exactly one tier, and finishes ahead of every item in a later one, in every possible ending.
- **Advice.** An item is exact just when its reach equals its low bound. The advice lists each undecided item that isn't exact, once. Its order follows the five rules, and its first item is never idle, with each reach in place of the high bound. Making all the advised items exact, in any way that the total allows, decides every verdict.
- **A large total.** If the high bounds add up to no more than the total, and no low bound is negative, the standings are the same as `rank`'s.
- **Refusals.** Both calls fail only for the causes listed above, and always for those, with the first that applies.

Where the proofs stop:
- The rules about narrowing and measuring need the same items in the same order, and the same number of places.
- The advice is proved to follow its rule of thumb, which needn't save measurements. Measuring its first item can change a range, but needn't, and needn't settle a verdict.
- The proofs take the standard library's word that a sort only looks at the list's own items.
- If your own program makes a claim that rests on the ranges, its release has to prove them again for your type of score. So it does for a claim about the order of the advice. That has worked for numbers, Bools, Durations and Text, and for arrays, lists, tuples and records of them. It has worked for lists and tuples of those too.
- **It fails for a recursive score,** such as a record that holds a list of its own type, since the prover can't follow its order. Such a program is still released if its claims don't rest on the order of scores. Otherwise, rank by a key that isn't recursive, such as `(tally.total, tally.parts.map(part => part.total))`, which has to hold all that you want compared. slow/importer_ranges_by_type.sh releases a program that does.
- **It also fails for an array of arrays of floats,** such as `[[F64; 2]; 2]`, where the prover runs out of steps, and may for other deep nestings of floats. One flat array has the same order, and has been released with up to 20 floats. A list of arrays works too.
- That no call panics is proved when a program that imports the package is released, for the types that it uses. The importer scripts in test/ and slow/ make such releases, with Int, u64, F64, Decimal, Duration, Moment, array, tuple, list and record scores.

No rule is left to a check at run time.

## What's only tested
- **Other types of score.** Generated contests get the same standings and advice with u64, F32, Decimal, Duration, Text, tuple, list and record scores as with Ints, for either winner. Examples try Moments, and a NaN inside a tuple.
- **When the lowest wins,** that the ranking is `==` to that of the negated bounds, and that the tiers are the usual ones in the opposite order, ties aside.
- **Idle items.** Without a total, that measuring an idle item alone changes no range.
- **What the advice saves.** test/savings.stet fails unless it beats list order in each row of the table above.
- **With a total,** that no tier could be split, and that the whole ranking is `==` to `rank`'s if the high bounds add up to no more than the total.
- **The text of each failure** has one example.
- **That an importer can be released.** test/importer_readme.sh releases and runs the examples above, and checks what they print against their comments. The other importer scripts in test/ do the same for programs with claims and proved guards of their own. slow/importer_types.sh does it for other types of score, including one whose order the prover can't follow. slow/importer_ranges_by_type.sh does it for a claim about the ranges, with twelve types of score and either winner. Those two take over a minute each, so run them by hand.
- **Size.** test/large.stet ranks a million items for each winner, and checks the order of their advice. The time and the memory were measured by hand, and no test or proof limits them. test/large_count.stet ranks 100,000 items with a total, in six shapes with five pools each, and fails if that or finding an item's votes to clinch takes over two seconds.

The tests also check the proved rules against models that share nothing with the claims (tests/model.tests), for either winner. For every contest of up to four items and three scores, and for generated ones with up to six items, they play out every ending and every result of measuring the advised items. They check the tiers and the advice on generated contests of up to 100 items too. tests/totals_model.tests plays out the small contests with totals and votes to clinch, and compares the ranges of larger ones with a plain way to find them.
