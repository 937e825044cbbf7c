# Notes

## Open questions about the spec
None.

## Rules that must always hold
Rules 1 to 8 hold whether the highest or the lowest score wins.

1. Whatever the scores turn out to be within their bounds, each item's rank is in its reported range.
2. Each item can really reach both its best and its worst reported rank.
3. An item is certainly in if it makes the top places whatever happens, certainly out if it never
   does, and otherwise undecided.
4. Narrowing bounds never takes back a certain verdict, if the items stay in the same order.
5. Ties follow the one rule everywhere: of two equal scores, the item listed first ranks higher.
6. Every item in a tier finishes ahead of every item in a later tier, and no tier could be split.
7. I'm only told to measure items that are undecided and not yet exact, and measuring all of those
   exactly settles every verdict.
8. The advice is always in this order. An item's distance to out is the number of places, plus one,
   minus its best rank. Its distance to in is its worst rank minus the number of places. It's idle
   if, wherever it lands within its bounds, it stays on the same side of each bound of every other
   item, decided or not, with equal scores going by rule 5. The first advised item is never idle.
   - The item whose smaller distance is greater comes first.
   - Among items that are equal on that, the idle ones come last.
   - Among the idle ones, and among the others, first come those whose distance to out is no more
     than their distance to in, by highest high bound. Then come the rest, by lowest low bound. If
     the lowest score wins, the former go by lowest low bound, and the rest by highest high bound.
   - Where the bounds being compared are equal, the item listed first comes first.
9. With a total, an ending is possible if each score is a whole number within its bounds, and their
   sum is at most the total. Rules 1 to 8 then hold over the possible endings only. The pool is the
   total minus the sum of the low bounds. An item's reach is its low bound plus the pool, or its high
   bound if that is less. The reach stands for the high bound in the advice, and in what is exact or
   idle.
10. Narrowing bounds or lowering the total, while some ending remains possible, never widens a range
    or reverses a certain verdict.
11. If the high bounds add up to no more than the total, every answer is as it is without a total.
12. An item given its votes to clinch is certainly in, and given fewer it isn't. They raise its low
    bound, within its reach, and leave the total and all other bounds alone. Where no amount is
    enough, the answer is none.
13. With a total, the first item with crossed bounds or a negative low bound is refused. If there is
    none, a total below the sum of the low bounds is. No sum overflows, however large the numbers.
14. An importer that can be released stays so, unedited, also if it makes a claim about the ranges,
    or about the advice through the package's definitions.

## The owner's decisions
- Ties go by the order of the list, and not by id. Keeping the items in the same order from call to
  call is the caller's job. So is giving a total that isn't too low.
- A tie goes to the item listed first, whichever score wins.
- A higher score is better, unless `rank` is told that the lowest wins. The low bound is still the
  smaller one then, rank 1 is still the winner, and the same items and types of score are accepted.
  It takes about as long. A total, and the votes to clinch, are for higher scores only.
- Letting the lowest score win turns the table upside down only ties aside. Of n items, one that
  ranked from b to w ranks from n + 1 - w to n + 1 - b, and the tiers come in the opposite order.
- `rank` takes each score to be free of the others. A shared pool of votes needs `rank_with_total`.
- It's acceptable that an importer's pattern for a Ranking has to end with `..`.
- With a total, ranking 100,000 items takes two seconds at most, and so does finding one item's
  votes to clinch.
- The votes to clinch stay one item to a call, though asking for every item's takes time that grows
  with the square of their number.
- The order of the advice is a rule of thumb. It only compares bounds, so it works for scores that
  can't be subtracted. Any figure for what it saves must come from something here that can be run
  again.

## Other rules
- Two rankings are equal if they have the same places and standings, and their bounds put the
  advised items in the same order for breaking ties.
- The votes to clinch are asked for by an item's index, since ids may repeat. An index that isn't in
  the list is refused, even a negative one, but only if the items and the total are good.
