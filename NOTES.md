# Notes

## Open questions about the spec
- **Which tie rule?** The spec asks for one and doesn't name it. Of two equal scores, the item that
  is listed first ranks higher. So no place is shared, and the top 3 never has 4 items. A contest
  that shares places would need another rule.
- **What is "most worth measuring"?** Here it is the undecided item that is furthest from either
  verdict, counted in places. That is a rule of thumb, which knows nothing of what a measurement
  costs or of where in its bounds a score is likely to be.
- **Is a higher score better?** The spec speaks of scores, so yes. There is no option to turn that
  round.

## Rules that must always hold
1. Whatever the scores turn out to be within their bounds, each item's rank is in its reported range.
2. Each item can really reach both its best and its worst reported rank.
3. An item is certainly in if it makes the top places whatever happens, certainly out if it never
   does, and otherwise undecided.
4. Narrowing bounds never takes back a certain verdict.
5. Ties follow the one rule everywhere: of two equal scores, the item listed first ranks higher.
6. Every item in a tier finishes ahead of every item in a later tier, and no tier could be split.
7. I'm only told to measure items that are undecided and not yet exact, and measuring all of those
   exactly settles every verdict.
