# Reviews

## 2027-01-08, of f82eb7c: no bug found

What I tried, from programs that import the package:
- **Types of score.** 24 types, each in 2,904 heavily tied contests of up to 70,000 items, for either
  winner. They included both zeros, infinities, the ends of Int, u64 and i128, Moments, and texts with
  long shared prefixes. All ranked as Ints do, and up to 130 items I checked the ranges by plain
  counting. A NaN was refused inside a list, an array, a record, a Box and a Frozen.
- **Totals.** 60,000 counts of up to 200 items, with bounds and totals up to the largest Int. The
  ranges agreed with a plain model, and so did the votes to clinch, checked for up to 9 items.
- **Size.** A million sorted, nested or random items took about half a second at most, for either
  winner, and two shapes that I measured took up to 196 MB. With a total, 100,000 took under 0.1 s.
  The README's table of savings came out the same.
- **Releases.** Importers were released with 6 odd types of id and 11 of score. A panic planted in a
  copy of the package stopped its importer's release, as the README says.

### For the owner to decide
1. **The first advice can keep naming an item whose measurement settles nothing.** With two places and
   F64 scores, A is exactly 70, B is 0 to 100, and C is 49 to 51. The advice is C, B. But C's bounds
   lie inside B's, so no measurement of C alone can decide anything, and C stays first until it's
   exact. With true scores of 90 for B and 50.3 for C, I halved the first advised item each time, as
   demo/main.stet measures it. That took 51 measurements, 49 of them of C, where list order took 2.
   A user whose bounds never become exact, as with sampling, would never get to B. This follows rule
   8 of NOTES.md, so a cure means changing that rule.
2. **An importer that makes a claim about the ranges can't be released if its scores are lists or
   arrays of floats.** Its function returns `rank(items, places: 1, winner: :lowest)` and says
   `claim if succeeds { every it in result.standings { it.best <= it.worst } }`. With `List<F64>` or
   `[F64; 3]`, `stet release` fails on three claims inside the package. `List<F64>` fails with
   `:highest` too. It passes with F64, `(F64, F64)`, `List<Int>` or Text, and importers without such
   a claim are released with all that I tried. The ticket "Let the lowest score win" asks for
   releases "with any type of score". Should that cover an importer's own claims?
3. **Ties when the lowest score wins** (the open question in NOTES.md). With one place, and A and B
   both exactly 5, A is certainly in. The ticket's formula would put B in. The program follows
   SPEC.md's one rule for ties.
4. **A total that's too low calls a winner without warning,** as the README says it can. With one
   place, A at 40 to 50 and B at 35 to 45, a total of 80 makes A certainly in, and 85 leaves both
   undecided. The package can't tell which total is right.
5. **The README's `report` example takes quadratic time,** since it calls `votes_to_clinch` for each
   item. It took 0.04 s for 1,000 items, 4 s for 10,000 and 15 s for 20,000. No call gives every
   item's votes at once. That only matters for counts far larger than an election's.
