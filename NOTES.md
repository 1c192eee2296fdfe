# Notes

## Open questions
- **May the choice among equally short examples stop depending on the cap?** To keep reports as they
  were, it follows the plain meeting's order, which goes by a count over a table as large as the cap
  allows. Counting it all takes seconds to minutes. So under caps of over 64M, it stops once the part
  that's counted puts the answer 20 standard deviations beyond doubt. That's a statistical argument and
  not a proof. If it ever failed, a row would show another true example, with as many flips and as short.
  A rule such as "the lowest positions win" would need no count, but would change some examples.

## Rules that must always hold
1. Every example really passes the check unnoticed, at the length that it's shown for.
2. I'm promised protection only for flip counts and lengths that were fully examined. The rest is
   marked unknown.
3. Reported protection never rises as messages get longer.
4. The tables stay within my memory cap, both the search's and those for the chances.
5. A candidate never ranks below one that protects no length of my traffic better, and I'm told when
   something unknown could change its rank. In the ranking by chance, protecting a length better
   means having a lower chance there.
6. No printed chance is ever below the true chance, however tiny it is.
7. The same arguments print the same report on any machine, with any number of cores.
8. With `--top`, each table and each row that's printed says just what it says without it, apart from
   spacing.
9. With `--top`, I'm told of every candidate left out whose own unknowns could put it among the printed
   rows.

## Other rules
- A bare number such as 0x1021 is refused as a polynomial, since catalogs disagree on what it means.
  So is a polynomial with no +1 term.
- A length is at most 2^60 bits. Lengths are examined from 1 bit to the longest that's given.
- An option that's given twice is refused. A length or a candidate may be repeated.
- K, M and G in a cap are powers of 1,024. Memory is only taken as a search needs it.
- Short messages, of up to half the check's width plus one bit and at most 24 bits, are settled
  whatever the cap is, even 0.
- A flip count is only searched as far as all smaller counts were cleared. A row's unknown counts are
  all those between what's certain and its example.
- Three or more flips are never searched in frames of over 2^32 bits, or with a table of over 2^32
  entries, whatever the cap is. What's beyond is marked unknown.
- Candidates that tie share a rank, and stay in the order that they were given.
- The worst case decides the first ranking, and shares only count in the second.
- A comma always separates lengths, so `1,500B` is two.
- The cap covers only the tables. The program itself, its report and the few sets of flips that a
  search has found take a few megabytes more, and the allocator may keep up to 512 KB of freed tables
  for each core. The arguments and the rankings take up to 2 KB for each candidate, and half a KB for
  each length.
- A cap reaches as far as the plain meeting's tables would fit, even where a quick search needs less.
  That depends on the longest length, so adding a longer one can settle or unsettle a shorter one.
  A larger cap can also settle less at some lengths, and the report doesn't warn of that.
- Time has no limit, and nothing is printed until a candidate is done.

### With an error rate
- A rate is a decimal number from 1e-18 to 0.5, and is taken exactly, however many digits it has. It
  has no sign. `.5` and `1E-6` will do.
- A rate adds a second ranking, and changes nothing before it, except that with `--top` its rows get
  their tables too.
- A length's chance is that at least one bit of the message and its check flips, and the check still
  passes. It's worked out for checks of up to 32 bits and messages of up to 2^20 bits, if its tables
  fit in the cap, as they always do in the default. That doesn't depend on the other arguments.
- Any other length reads `at most`, and the chance that more bits flip than are always caught there.
- A repeated length or candidate is the same one however it's spelled. It keeps its own column, row and
  table, and shares the work on its chance.
- All traffic is the mean of the unrounded chances, weighted by the shares. It reads `at most` if any
  length does.
- Figures are rounded up to three digits, and 1.00e0 is the largest. A chance that equals a figure,
  or is under it by less than one part in 2^80, always gets the next one up, so that a lower chance
  never gets a higher figure.
- A rank is 1 plus the number of candidates with a lower all-traffic figure. Its "could be" range
  allows for each `at most` length being anything down to zero.

### With `--top N`
- N is from 1 to 1000000, in digits alone. `007` will do, and `+7` won't.
- Every candidate is still measured and ranked. Each ranking prints its own first N rows, even if that
  cuts a tie, in columns that are only as wide as those rows need.
- A ranking that was cut ends by counting the rest, and those of them that share its last row's rank.
  That goes by the rank alone, whatever their "could be" ranges are.
- One more line counts those of the rest that are in the running, if there are any, and names the first
  three. Such a row has an `at least` or `at most` cell, and its best possible rank is N or less. One
  that could only move up through others' unknowns isn't counted. Being named earns no table.
- Only candidates with a row in either ranking get tables, in the order that they were given. One
  that's given twice counts as two.
- If N is at least the number of candidates, the report is the usual one. Otherwise nothing is printed
  until every candidate is ranked, and up to about 1 MB of the report is held until then.
