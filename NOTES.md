# Notes

## Rules that must always hold
1. Every example really passes the check unnoticed, at the length that it's shown for.
2. I'm promised protection only for flip counts and lengths that were fully examined. The rest is
   marked unknown.
3. Reported protection never rises as messages get longer.
4. The tables stay within my memory cap, both the search's and those for the chances.
5. A candidate never ranks below one that protects no length of my traffic better, and I'm told when
   something unknown could change its rank. In the ranking by chance, protecting a length better
   means having a lower chance there.
6. No printed chance is ever below the true chance, however tiny it is.
7. The same arguments print the same report on any machine, with any number of cores.
8. With `--top`, each table and each row that's printed says just what it says without it, apart from
   spacing.
9. With `--top`, I'm told of every candidate left out whose own unknowns could put it among the printed
   rows.

## Other rules
These are the ones that neither SPEC.md nor README.md gives.

### Arguments
- A bare number such as 0x1021 is refused as a polynomial, since catalogs disagree on what it means.
  So is a polynomial with no +1 term.
- A length is at most 2^60 bits.
- An option that's given twice is refused. A length or a candidate may be repeated, in any spelling,
  and each repeat has its own column, or its own row and table.
- K, M and G in a cap are powers of 1,024.
- A rate is a decimal number with no sign, and is taken exactly, however many digits it has. `.5` and
  `1E-6` will do.
- The N of `--top` is in digits alone. `007` will do, and `+7` won't.

### How far it looks
- Lengths are examined from 1 bit to the longest that's given.
- Short messages, of up to half the check's width plus one bit and at most 24 bits, are settled
  whatever the cap is, even 0.
- A flip count is only searched as far as all smaller counts were cleared. A row's unknown counts are
  all those between what's certain and its example.
- A cap reaches as far as the plain meeting's tables would fit, even where a quick search needs less.
  That depends on the longest length, so adding a longer one can settle or unsettle a shorter one.
- Whatever the cap is, three or more flips are never searched in frames of over 2^32 bits, or with a
  table of over 2^32 entries.
- Whether a chance is worked out depends only on the check's width, that length and the cap.

### What it prints
- Among equally short examples, a search shows the one that the plain meeting comes to first, which
  can depend on the cap.
- Candidates that tie share a rank, and stay in the order that they were given. The count of ties
  under a cut ranking goes by the rank alone, whatever the "could be" ranges are.
- A cut ranking's columns are only as wide as its own rows need.
- The largest figure is 1.00e0. A chance that's under a figure by less than one part in 2^80 gets the
  next one up, as an equal one does, so that a lower chance never gets a higher figure.

### Memory and time
- Memory is only taken as a search needs it. Outside the cap, the arguments and the rankings take up
  to 2 KB for each candidate, and half a KB for each length.
- Time has no limit, and nothing is printed until a candidate is done.
