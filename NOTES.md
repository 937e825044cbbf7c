# Notes

## Open questions about the spec
None.

## Rules that must always hold
These hold whichever score wins, and with a total or without. An ending gives each item a score
within its bounds. With a total, only the endings whose scores add up to no more than it count.
README.md defines the other terms.

1. Each item's rank is in its reported range in every ending, and some ending reaches each end.
2. An item is certainly in if it makes the top places in every ending, certainly out if it does in
   none, and otherwise undecided.
3. Narrowing bounds or lowering the total never widens a range or takes back a certain verdict, so
   long as some ending remains, and the items stay in the same order.
4. Of two equal scores, the item listed first ranks higher, whatever their ids.
5. Every item in a tier finishes ahead of every item in a later tier, and no tier could be split.
6. I'm only told to measure items that are undecided and not yet exact, and measuring all of those
   exactly settles every verdict.
7. The advice is always in the order that README.md gives under "The order of the advice", and its
   first item is never idle. It only compares bounds, so it works for scores that can't be
   subtracted.
8. If the high bounds add up to no more than the total, every answer is as it is without a total.
9. An item given its votes to clinch is certainly in, and given fewer it isn't. They raise its low
   bound, within its reach, and leave the total and all other bounds alone. Where no amount is
   enough, the answer is none.
10. With a total, the first item with crossed bounds or a negative low bound is refused. If there is
    none, a total below the sum of the low bounds is. No sum overflows, however large the numbers.
11. An importer that can be released stays so, unedited, also if it makes a claim about the ranges,
    or about the advice through the package's definitions.

## Other rules
- Two rankings are equal if they have the same places and standings, and their advised items would
  come in the same order if all were equally far from a verdict.
- Any figure for what the advice saves must come from something here that can be run again.
