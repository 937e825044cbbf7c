# rankbounds
Ranks items whose scores are only known to lie between two bounds, as they are while votes are still being counted. It gives each item its best and worst possible rank, says who is surely in the top few, and suggests what to measure next.

Add it to a Stet program with `stet add PATH_TO_THIS_FOLDER local/rankbounds`, and then:

```stet
import local/rankbounds { Item, Standing, rank }

fn names(standings: [Standing<Text>]) -> Text { standings.map(it => it.id).join(", ") }

fn main() {
  items: List<Item<Text, Int>> = [
    Item { id: "Ada", low: 90, high: 99 },
    Item { id: "Bo", low: 40, high: 60 },
    Item { id: "Cy", low: 55, high: 55 },
    Item { id: "Dee", low: 0, high: 10 },
  ]

  ranking = rank(items, places: 2)
  bo = ranking.standings[1]
  Console.print("{bo.best} to {bo.worst}")  // 2 to 3
  Console.print(names(ranking.with_verdict(:certainly_in)))  // Ada
  Console.print(names(ranking.with_verdict(:undecided)))  // Bo, Cy
  Console.print(ranking.tiers().map(names).join(" > "))  // Ada > Bo, Cy > Dee
  Console.print(names(ranking.worth_measuring()))  // Bo
}
```

When you learn more, narrow the bounds and call `rank` again. demo/main.stet does that until a contest is decided. Build it with `stet build demo/main.stet -o tmp/demo`.

**The tie rule.** A higher score ranks higher, and rank 1 is the top. Of two equal scores, the item that is listed first ranks higher, so no rank is shared. Keep the items in the same order from one call to the next.

| Call | What it gives |
|-|-|
| `rank(items, places)` | A `Ranking`. It fails with `InvalidBounds { index }` at the first item whose low bound is above its high one, or that has a NaN. `places` is a `Size`, which may be 0 or more than there are items. |
| `ranking.standings` | A `Standing` for each item, in the order given, with its `id`, `index`, `best` and `worst` rank, `verdict` and `is_exact`. |
| `ranking.with_verdict(v)` | The standings that are `:certainly_in`, `:certainly_out` or `:undecided`, in the order given. |
| `ranking.is_decided()` | Whether nobody is undecided. The order of the top places may still be open. |
| `ranking.tiers()` | As many tiers as possible, top first. Each item is sure to finish ahead of all those in later tiers. A tier is listed by best rank, and then in the order given. |
| `ranking.worth_measuring()` | The undecided items whose bounds aren't yet equal. First comes the one whose range must lose the most ranks to get either verdict, then the one with the shorter range, then the one listed first. That order is a rule of thumb, and may not take the fewest measurements. |

- A score is any ordered type, such as Int, F64, a Decimal or a tuple. Both bounds are included, and a float's may be infinite. If lower is better, pass `low: -slowest, high: -fastest`.
- An id is any value that can be copied. It's only a label, so ids may repeat.
- Each score is taken to be free of the others. If yours are linked, as by a shared pool of votes, the ranges and certain verdicts still hold, but a range may be wider than it need be.
- Both ends of a range can be reached, but a tie may rule out a rank between them. If the second and third items tie, the first can't finish between them.
- It takes O(n log n) time. A million items, with their tiers and advice, take about half a second and 200 MB.

## What's proved
These are proved for Int and F64 scores, against the definition of a rank in meaning.stet.
- For any scores within the bounds, each item's rank is in its range, and both ends of the range can be reached. Ties follow the rule above.
- An item that is certainly in or certainly out is so for any scores within the bounds, and an undecided one can go either way.
- Narrowing any number of bounds never widens a range or changes a certain verdict (proved.stet).
- `rank` fails only for crossed bounds or a NaN, and always for those.

These are proved too, with Int and Text ids.
- Each item is in exactly one tier, and its worst rank is better than the best rank of any item in a later tier.
- `worth_measuring` lists each undecided item that isn't exact, once, and no others.
- No call panics.

## What's only tested
A model plays out every ending of every contest of up to four items and three scores, and of generated ones with up to six items. It checks the ranges and verdicts again, and also:
- that no tier could be split, and the order within a tier
- `with_verdict` and `is_decided`
- that measuring the advised items exactly decides every verdict, and measuring the others changes none.

Examples test the order of the advice, the index in a failure, and other types of score. test/large.stet ranks a million items.
