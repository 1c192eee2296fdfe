# Notes

## Open questions
SPEC.md is a brief, so these were decided here.
- **What makes one candidate better for some traffic?** The worst case decides: the higher lowest
  protection wins, then the smaller share of traffic at that level, and so on upward. An average
  would let strong protection of short messages hide a weak spot in long ones.
- **What does the memory cap cover?** The search's tables. The program itself and its report take a
  few megabytes more.
- **How short is a short check?** From 1 to 64 bits, so that a remainder is one machine word.

## Rules that must always hold
1. Every example really passes the check unnoticed, at the length that it's shown for.
2. I'm promised protection only for flip counts and lengths that were fully examined. The rest is
   marked unknown.
3. Reported protection never rises as messages get longer.
4. The search's tables stay within my memory cap.
5. A candidate never ranks below one that protects no length of my traffic better, and I'm told when
   something unknown could change its rank.
