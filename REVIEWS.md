# Reviews

## 2027-01-08, of f82eb7c: no bug found

What I tried, from programs that import the package:
- **Types of score.** 24 types, each in 2,904 heavily tied contests of up to 70,000 items, for either
  winner. They included both zeros, infinities, the ends of Int, u64 and i128, Moments, and texts with
  long shared prefixes. All ranked as Ints do, and up to 130 items I checked the ranges by plain
  counting. A NaN was refused inside a list, an array, a record, a Box and a Frozen.
- **Totals.** 60,000 counts of up to 200 items, with bounds and totals up to the largest Int. The
  ranges agreed with a plain model, and so did the votes to clinch, checked for up to 9 items.
- **Size.** A million sorted, nested or random items took about half a second at most, for either
  winner, and two shapes that I measured took up to 196 MB. With a total, 100,000 took under 0.1 s.
  The README's table of savings came out the same.
- **Releases.** Importers were released with 6 odd types of id and 11 of score. A panic planted in a
  copy of the package stopped its importer's release, as the README says.

### For the owner to decide
1. **The first advice can keep naming an item whose measurement settles nothing.** With two places and
   F64 scores, A is exactly 70, B is 0 to 100, and C is 49 to 51. The advice is C, B. But C's bounds
   lie inside B's, so no measurement of C alone can decide anything, and C stays first until it's
   exact. With true scores of 90 for B and 50.3 for C, I halved the first advised item each time, as
   demo/main.stet measures it. That took 51 measurements, 49 of them of C, where list order took 2.
   A user whose bounds never become exact, as with sampling, would never get to B. This follows rule
   8 of NOTES.md, so a cure means changing that rule.
2. **An importer that makes a claim about the ranges can't be released if its scores are lists or
   arrays of floats.** Its function returns `rank(items, places: 1, winner: :lowest)` and says
   `claim if succeeds { every it in result.standings { it.best <= it.worst } }`. With `List<F64>` or
   `[F64; 3]`, `stet release` fails on three claims inside the package. `List<F64>` fails with
   `:highest` too. It passes with F64, `(F64, F64)`, `List<Int>` or Text, and importers without such
   a claim are released with all that I tried. The ticket "Let the lowest score win" asks for
   releases "with any type of score". Should that cover an importer's own claims?
3. **Ties when the lowest score wins** (the open question in NOTES.md). With one place, and A and B
   both exactly 5, A is certainly in. The ticket's formula would put B in. The program follows
   SPEC.md's one rule for ties.
4. **A total that's too low calls a winner without warning,** as the README says it can. With one
   place, A at 40 to 50 and B at 35 to 45, a total of 80 makes A certainly in, and 85 leaves both
   undecided. The package can't tell which total is right.
5. **The README's `report` example takes quadratic time,** since it calls `votes_to_clinch` for each
   item. It took 0.04 s for 1,000 items, 4 s for 10,000 and 15 s for 20,000. No call gives every
   item's votes at once. That only matters for counts far larger than an election's.

## 2027-01-08, of c3cb08e: one bug, and no wrong answer

What I tried, where the review above didn't look:
- **Upgrading.** I released the same importers against this version and e84a5c4, the last before the
  ticket "Let the lowest score win". Between them they had 23 types of score and 7 kinds of claim.
  That found the bug below. The package's own release passes, and so does that of an importer with
  claims about a total and the votes to clinch.
- **Real ballots.** For 30,000 small elections, set up by the README's table for one mark or several,
  I played out every way to cast the ballots left. Ranges, verdicts, tiers and advice all agreed.
- **Tiers and advice with a total.** Those and the votes to clinch agreed with a plain model, in
  30,000 tied counts of up to 30 items with repeated ids. No tier could be split.
- **JavaScript.** An importer run with `--js` printed the same as a native one, for those 60,000
  counts and 5,000 more contests with Ints beyond 2^53, both zeros, infinities or non-ASCII scores.
- **Size, changing the places and the pool.** With 100,000 items and 0 to 2^56 places, the votes to
  clinch took under 0.1 s. They were enough each time, and one fewer wasn't. Ranking with a total,
  with tiers and advice, took about 0.1 s at most, or 0.3 s with ids of 1,000 bytes.

### Bug
1. **An importer that could be released before "Let the lowest score win" no longer can.** Put this
   in a new project's src/main.stet:

   ```stet
   import local/rankbounds { Item, rank, Ranking }

   fn ranked(items: [Item<Int, [Int; 2]>]) -> Ranking<Int> {
     claim if succeeds {
       every it in result.standings { it.best <= it.worst }
     }

     rank(items, places: 1)
   }

   fn main() {
     items: List<Item<Int, [Int; 2]>> = [Item { id: 1, low: [1, 2], high: [2, 2] }]
     Console.print("{ranked(items).standings.size}")
   }
   ```

   Add the package as of e84a5c4, and run `stet release --fresh`, which passes. Then add today's
   package in its place, and release again.
   - **The right answer:** it's still released. The ticket says "Today's calls give the same answers,
     and their importers need no edit", and this program uses nothing new.
   - **What happened:** `release: FAILED: 2 claims aren't proved`, at the package's advice.stet:116
     and lemmas.stet:68. It still builds and runs, and is released if its claim is deleted.
   - **Other scores that passed then and fail now:** `List<Text>` on the same two claims, and
     `List<(Int, Int)>` and `(Int, List<Int>)` on the first. The last fails with `--thorough` too.

   Point 2 above is a different case, since `List<F64>` already failed at e84a5c4.

### For the owner to decide
1. **The gap in point 2 above isn't only for floats.** With `[Int; 3]` scores, the same program can't
   be released with either version. Nor can one with `List<Text>` scores that claims the order of the
   advice, by `is_advised_before`. The README names only `List<F64>` and `[F64; 3]`.
2. **Reordering the items reverses a certain verdict without warning,** as the README says it can.
   With one place, A at 5 to 9 and then B at 0 to 5, A is certainly in. Narrow both to 5 and list B
   first, and A is certainly out. NOTES.md already makes keeping the order the caller's job.
