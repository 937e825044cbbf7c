# Notes

## Open questions about the spec
- **Which tie rule?** The spec asks for one and doesn't name it. Of two equal scores, the item that
  is listed first ranks higher. So no place is shared, and the top 3 never has 4 items. A contest
  that shares places would need another rule.
- **Should a verdict survive reordering the items?** It doesn't if it rests on a tie. With one
  place, A (5 to 9) listed before B (0 to 5) is certainly in. If both narrow to 5 and B is now listed
  first, A is out. Breaking ties by id would prevent that, but ids would have to be ordered and
  unique.
- **What is "most worth measuring"?** Here it is the undecided item that is furthest from either
  verdict, counted in places. That is a rule of thumb, which knows nothing of what a measurement
  costs or of where in its bounds a score is likely to be.
- **Should the advice look at the bounds, when two items are equally far from a verdict?** Today it
  takes the shorter range of ranks, and then the one listed first. So with one place it names
  A (49 to 51) before B (0 to 100), though measuring A alone can't settle anything. The alternative
  is to take first those at least as near to out as to in, by highest high bound, and then the rest,
  by lowest low bound. It would change the order that README.md promises. These are the mean numbers
  of exact measurements to decide 2,000 random contests of 50 items, ranking again after each one,
  with each score spread evenly within its bounds:

  | Widths of the bounds | Places | Today | In the order given | The alternative |
  |-|-|-|-|-|
  | All the same | 1 | 6.4 | 10.6 | 6.3 |
  | All the same | 3 | 11.8 | 18.1 | 11.8 |
  | Up to 1,000 times apart | 1 | 8.8 | 7.1 | 4.7 |
  | Up to 1,000 times apart | 3 | 10.6 | 11.6 | 9.0 |
  | Up to 1,000 times apart | 10 | 12.4 | 17.1 | 12.2 |

- **Do the scores share a pool of votes?** The spec gives only bounds, so each score is taken to be
  free of the others. With two places, counts of 40, 34 and 34, and 10 votes to come, the leader is
  called undecided, though there aren't enough votes for both rivals to pass. To see that, `rank`
  would have to be given the total.
- **Is a higher score better?** The spec speaks of scores, so yes. There is no option to turn that
  round. A caller can negate numbers and Durations, but not a Text, for example.

## Rules that must always hold
1. Whatever the scores turn out to be within their bounds, each item's rank is in its reported range.
2. Each item can really reach both its best and its worst reported rank.
3. An item is certainly in if it makes the top places whatever happens, certainly out if it never
   does, and otherwise undecided.
4. Narrowing bounds never takes back a certain verdict, if the items stay in the same order.
5. Ties follow the one rule everywhere: of two equal scores, the item listed first ranks higher.
6. Every item in a tier finishes ahead of every item in a later tier, and no tier could be split.
7. I'm only told to measure items that are undecided and not yet exact, and measuring all of those
   exactly settles every verdict.
