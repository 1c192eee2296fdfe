# Notes

## Open questions
SPEC.md is a brief, so these were decided here.
- **What makes one candidate better for some traffic?** The worst case decides: the higher lowest
  protection wins, then the smaller share of traffic at that level, and so on upward. An average
  would let strong protection of short messages hide a weak spot in long ones.
- **Should shares matter?** Under that rule they never change a rank, since protection only falls
  with length. Either they can go, or they need a rule that trades a rare long message against
  common short ones.
- **Is `-l 1,500B` a mistake?** It's taken as two lengths, 1 bit and 500 bytes, and only the
  ranking's headings show that. It could be refused if lengths were separated in another way.
- **What does the memory cap cover?** The search's tables. The program itself, its report and the
  few sets of flips that a search has found take a few megabytes more, and the allocator may keep up
  to 512 KB of freed tables for each core. The arguments and the ranking take up to 2 KB for each
  candidate, and half a KB for each length.
- **Should a cap reach further, now that the searches are smaller?** It reaches as far as the plain
  meeting's tables would fit, even where a quick search needs a tenth of that. Reaching further would
  turn some unknowns into answers, but it would change reports and take longer.
- **Should a cap's reach depend on the longest length?** It does, so adding a longer length can
  settle or unsettle a shorter one. Both reports are true. A fixed reach would change reports.
- **Should time be limited too?** It has no limit of its own. The cap bounds it, because a search
  that doesn't fit is marked unknown and isn't done by a slower method. But time grows faster than
  the cap, and nothing is printed until a candidate is done.
- **How short is a short check?** From 1 to 64 bits, so that a remainder is one machine word.

## Rules that must always hold
1. Every example really passes the check unnoticed, at the length that it's shown for.
2. I'm promised protection only for flip counts and lengths that were fully examined. The rest is
   marked unknown.
3. Reported protection never rises as messages get longer.
4. The search's tables stay within my memory cap.
5. A candidate never ranks below one that protects no length of my traffic better, and I'm told when
   something unknown could change its rank.

## Other rules
- A bare number such as 0x1021 is refused as a polynomial, since catalogs disagree on what it means.
  So is a polynomial with no +1 term.
- A length is at most 2^60 bits. Lengths are examined from 1 bit to the longest that's given.
- An option that's given twice is refused. A length or a candidate may be repeated.
- K, M and G in a cap are powers of 1,024. Memory is only taken as a search needs it.
- Short messages, of up to half the check's width plus one bit and at most 24 bits, are settled
  whatever the cap is, even 0.
- A flip count is only searched as far as all smaller counts were cleared. A row's unknown counts are
  all those between what's certain and its example.
- Three or more flips are never searched in frames of over 2^32 bits, or with a table of over 2^32
  entries, whatever the cap is. What's beyond is marked unknown.
- The same arguments print the same report on any machine, with any number of cores.
- Candidates that tie share a rank, and stay in the order that they were given.
