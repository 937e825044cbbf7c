# Notes

## Open questions about the spec
- **Is one kind of edit to an importer acceptable?** Importers were to need no edit for the advice to
  look at the bounds. But one that writes the pattern `Ranking { places, standings }` has to add `..`.
  Two contests can have the same places and standings and need different advice, so either Ranking
  or Standing needs another field, and Stet's patterns have to allow for every field. A private one
  on Ranking breaks the least.

## Rules that must always hold
1. Whatever the scores turn out to be within their bounds, each item's rank is in its reported range.
2. Each item can really reach both its best and its worst reported rank.
3. An item is certainly in if it makes the top places whatever happens, certainly out if it never
   does, and otherwise undecided.
4. Narrowing bounds never takes back a certain verdict, if the items stay in the same order.
5. Ties follow the one rule everywhere: of two equal scores, the item listed first ranks higher.
6. Every item in a tier finishes ahead of every item in a later tier, and no tier could be split.
7. I'm only told to measure items that are undecided and not yet exact, and measuring all of those
   exactly settles every verdict.
8. The advice is always in this order. An item's distance to out is the number of places, plus one,
   minus its best rank. Its distance to in is its worst rank minus the number of places.
   - The item whose smaller distance is greater comes first.
   - Among items that are equal on that, first come those whose distance to out is no more than their
     distance to in, by highest high bound. Then come the rest, by lowest low bound.
   - Where the bounds being compared are equal, the item listed first comes first.

## The owner's decisions
- Ties go by the order of the list, and not by id. Keeping the items in the same order from call to
  call is the caller's job.
- A higher score is better.
- `rank` takes each score to be free of the others. It knows nothing of a shared pool of votes.
- The order of the advice is a rule of thumb. It only compares bounds, so it works for scores that
  can't be subtracted. Any figure for what it saves must come from something here that can be run
  again.

## Other rules
- Two rankings are equal if they have the same places and standings, and their bounds put the
  advised items in the same order for breaking ties.
