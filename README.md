# crcpick

Measures how many flipped bits a cyclic redundancy check (CRC) is certain to catch at each message
length, and ranks candidate polynomials for your traffic. `stet build -o tmp/crcpick` builds it.

    $ tmp/crcpick --lengths 8B:90,30B:10 16:0x1021 16:0x3D65 16:0x5935
    16:0x1021  x^16+x^12+x^5+1
    message bits  always caught  unknown  unnoticed  example
    1-240         3              -        4          0 4 11 16

    16:0x3D65  x^16+x^13+x^12+x^11+x^10+x^8+x^6+x^5+x^2+1
    message bits  always caught  unknown  unnoticed  example
    1-4           9              -        10         0 3 4 5 6 8 10 11 14 16
    5-6           7              -        8          0 1 3 4 16 17 18 20
    7-135         5              -        6          0 6 16 18 21 22
    136-240       1              -        2          0 151

    16:0x5935  x^16+x^14+x^12+x^11+x^8+x^5+x^4+x^2+1
    message bits  always caught  unknown  unnoticed  example
    1-3           8              -        9          0 2 4 5 8 11 12 14 16
    4-8           7              -        8          0 1 5 9 10 14 18 19
    9-10          6              -        7          0 3 10 11 15 16 24
    11-35         5              -        6          0 2 3 23 24 26
    36-240        4              -        5          0 7 15 45 51

    Ranking, with the flips always caught at each length
    rank  polynomial  64 bits  240 bits
    1     16:0x5935   4        4
    2     16:0x1021   3        3
    3     16:0x3D65   5        1

## What you give it
- **Polynomials** of 1 to 64 bits. `16:0x1021` (the width, and the pattern without its top term),
  `koopman:0x8810` and `x^16+x^12+x^5+1` are the same one. Give the normal pattern even for a
  reflected CRC. A starting value or a final xor doesn't change what's caught.
- **`--lengths`**: your messages without their checks, in bits, or in bytes with `B`. `:90` gives a
  length's share of the traffic, which is 1 otherwise. A comma always separates lengths, so
  **`1,500B` is two lengths**, of 1 bit and 500 bytes. Write `1500B`.
- **`--memory`**: the cap on the tables for searches and chances, 64M by default.
- **`--error-rate`**, if you know it: the chance that each bit flips, from 1e-18 to 0.5. It adds a
  second ranking, by the chance of unnoticed damage.
- **`--top`**, for a short report: how many rows of each ranking to print, from 1 to 1000000.

## What it prints
Each row is a range of lengths, so protection drops where a row begins. The example has the fewest
flips that were found to go unnoticed. It numbers the bits of the message and then its check from 0,
in the order that they're sent, which for a reflected CRC is each byte's low bit first.

Flip counts that the cap kept it from examining are listed as unknown, and never count as caught:

    $ tmp/crcpick --memory 1K --lengths 256B 16:0x1021
    16:0x1021  x^16+x^12+x^5+1
    message bits  always caught  unknown  unnoticed  example
    1-1009        3              -        4          0 4 11 16
    1010-2048     1              2-3      4          0 4 11 16

    Ranking, with the flips always caught at each length
    rank  polynomial  2,048 bits
    1     16:0x1021   at least 1

**A larger cap usually settles more, but it can settle less.** The cap decides where each round of a
search ends, and a round that doesn't fit is cut short. For `-l 1500B 40:0x8AF6F22F41`, 101 bits always
catches 7 flips with `-m 304K`, but only 5 with `-m 356K`, where 6 to 11 are unknown. Both reports are
true, so you can rely on the higher figure.

The ranking goes by the worst case: the higher lowest protection wins, then the smaller share of
traffic at that level, and so on upward. That comes down to who protects the longest length best,
then the next longest, and so on, whatever the shares are. A rank that an unknown could change reads
like `1 (could be 1-2)`. The exit code is 0, even with unknowns, or 2 for a bad argument.

## The chance of unnoticed damage
Checks that always catch as many flips can differ a lot in how often they miss more. With `-e` or
`--error-rate`, a second ranking follows the first:

    $ tmp/crcpick -e 0.01 -l 8B:1000000,30B:1 16:0x1021 16:0x3D65 16:0x5935
    ...
    Ranking at an error rate of 0.01, with the chance of unnoticed damage
    rank  polynomial  all traffic  64 bits  240 bits
    1     16:0x3D65   5.20e-9      4.38e-9  8.23e-4
    2     16:0x5935   1.66e-8      1.66e-8  1.81e-6
    3     16:0x1021   7.60e-7      7.60e-7  5.27e-6

**It assumes that each bit of a message and its check flips independently, and bursts don't.** If
your link's errors come in bursts, these aren't its chances.

- A length's chance is that at least one bit flips and the check still passes. Every number of flips
  counts. It's worked out for checks of up to 32 bits and messages of up to 2^20 bits.
- Beyond those limits, or if the cap is too small, a cell reads `at most` and the chance that more
  bits flip than are always caught. A length's tables take up to 44 bytes for each bit of the message
  and its check, and never over 13M, so the default cap is always enough.
- All traffic is the mean of the unrounded chances, weighted by the shares. It reads `at most` if any
  length does.
- Figures are rounded up to three digits. A chance that's exactly 1.00e-2 prints as 1.01e-2.
- The lowest all-traffic figure ranks first, and equal figures share a rank. An `at most` chance could
  be anything down to zero, and a rank which that could change reads like `2 (could be 1-3)`.

## Only the best few
With `-t` or `--top N`, every candidate is still measured and ranked, but each ranking prints only its
first N rows, even if that cuts a tie:

    $ tmp/crcpick -t 1 -l 32B 16:0x1021 16:0x3D65 16:0x8005 16:0x5935 16:0x0589 16:0x8BB7
    16:0x1021  x^16+x^12+x^5+1
    message bits  always caught  unknown  unnoticed  example
    1-256         3              -        4          0 4 11 16

    Ranking, with the flips always caught at each length
    rank  polynomial  256 bits
    1     16:0x1021   3
    and 5 more, 2 of them tied at rank 1

- The `and` line counts the rest, and any of them that share the last row's rank. Those rank just as
  well, and were only given later.
- With an error rate, each ranking has its own first N.
- Tables are printed for the candidates that have a row in either ranking, in the order that you gave
  them. A candidate that's given twice counts as two.
- Each table and row says just what it does in the whole report, apart from spacing. If N is at least
  the number of candidates, you get the whole report. Otherwise nothing is printed until all are ranked.

The cut goes by the rank, so a candidate with unknowns may be left out though it could be better. The
ranking then ends with one more line:

    $ tmp/crcpick -t 1 -m 4K -l 16B 16:0x8BB7 16:0x3D65
    ...
    rank  polynomial  128 bits
    1     16:0x3D65   at least 3
    and 1 more
    unknowns leave 1 of them in the running: 16:0x8BB7

A candidate that's left out is *in the running* if its row in that ranking has an `at least` or `at most`
cell, and its best possible rank is N or less. That's the start of its "could be" range, or else its
rank. The line counts them all, names the first three in the ranking's order, and ends with `...` if
there are more. Being named earns no table, so raise N to see one, or the cap to settle more.

## How long it takes
A smaller cap is usually quicker, since less gets examined. With the default, on four cores:

| Candidates | Lengths | Time |
|-|-|-|
| One of 32 bits | any | about 0.01 s |
| All 32,768 of 16 bits | up to 256 bytes | 0.15 s |
| 2,000 of 24 bits | up to 256 bytes | 0.05 s |
| 300 of 32 bits | up to 9,000 bytes | 0.1 s |
| One of 64 bits | up to 1,500 bytes | 0.12 s |
| One of 64 bits | up to 16,384 bytes | about 5 s |
| One of 64 bits, dense or a Fire code, with `-m 16G` | up to 32 bytes | under 1 s |
| ECMA-182's, ISO's or Jones's, of 64 bits | up to 2^60 bits | 0.5 to 23 s |

An error rate adds time for each different candidate at each different length, and next to none for a
repeat. For these a smaller cap can be slower:

| Candidates | Lengths | Time with a rate |
|-|-|-|
| All 32,768 of 16 bits | three, of up to 256 bytes | about 8 s |
| One of 24 bits | one | about 0.1 s or less |
| One of 32 bits | up to 3 bytes | about 0.01 s |
| One of 32 bits | 1,514 bytes | about 5 s |
| One of 32 bits | 2^20 bits | about 20 s |

If the ranking has over 65,536 cells, and over 32 lengths, not counting repeats, it takes up to twice as
long, since cells are worked out again instead of being kept. A repeated candidate's may then be too,
if it ties with many others whose rows come between its own.

A small `--top` takes about as long as the whole report. Only the first 1 MB of tables is held for it,
so later candidates that make the list are surveyed again. With thousands of rows that can take twice
as long, or three times for a ranking by chance whose cells aren't kept.

src/contest.stet shares the candidates among the cores, and src/survey.stet runs the searches for
each. Short messages are all tried, and two flips are found from the polynomial's period. The rest
meet in the middle, and src/many_flips.stet chooses how:
- src/meeting.stet is the plain meeting, which copes with any polynomial. Its tables decide how far
  a cap reaches, and its order decides which of several equally short examples is shown.
- src/three_flips.stet, src/five_flips.stet and src/free_flips.stet give the same answers with far
  less work, by letting spare bits of a remainder stand for some of the flips. They leave very long
  frames, tiny caps and a few very regular polynomials to the plain meeting.
- src/ties.stet picks the example that the plain meeting would. Where that takes one of the meeting's
  filters, src/suspects.stet builds it a piece at a time, and stops when the choice is clear.

For the chances, src/weights.stet counts a check's parity tests by how many bits each covers. If a
message is no longer than its check, it gets those counts by listing the unnoticed changes.
src/chance.stet turns the counts into a chance. That uses whole numbers of any size, with a bound on
each side of the exact answer, and src/score.stet takes more bits until both bounds give one figure.

## What's proved
**Examples.** Each is checked when it's found, on every run. That check is proved right: flips that
pass it leave the receiver's remainder unchanged, in every frame that's long enough to hold them.

**Protection.** What a row calls always caught changes the receiver's remainder, whatever the frame
holds, *provided that the searches under "What's only tested" miss nothing*. The claim on `survey`
states that condition, as `tested_searches_missed_nothing`. The rest of the way is proved:
- One flip is always caught, and so is any odd number if the polynomial has an even number of terms.
- Trying short messages, the search for two flips and the quick search for three miss nothing in
  the lengths that they cover. That each example has the right count is checked on every run.
- A flip count is only called caught at lengths that were searched, or that need no search. No length
  is skipped on the way, even where the cap stops a search or another search takes over.
- A table's rows cover each length once, and their protection never rises. What a row promises holds
  for its whole range, and its example fits its shortest message.

**Memory.** The blocks of memory that hold the tables, for searches and for chances, stay within the
cap together, however many cores are at work. Outside them, a quick search keeps at most 128 sets of
flips for each core. How much the whole program takes is only tested.

**Both rankings** go by what's certain, so a candidate with unknowns can rank below one that's really
worse. However the unknowns turn out, each true rank is in its "could be" range. The candidates are
listed once each, by rank.
- In the first, a rank is 1 plus the number of candidates that are better by the worst-case rule. A
  candidate never ranks below one that's certain of no more protection at any of your lengths.
- In the ranking by chance, a rank is 1 plus the number of candidates with a lower all-traffic figure.
  Finding that figure, and how low it could really be if it reads `at most`, is only tested.

**Chances.** No printed chance should ever be below the true one. What's proved is that rounding can't
cause that: a figure is never below the exact value of its formula, however tiny, and a lower value
never gets a higher figure. That the formulas are right, and are given the right numbers, is only
tested. An `at most` figure is just a bound, so the true chance may be far lower.

**The best few.** A cut ranking has the first N rows of the whole one, and no candidate is left out for
one that ranks below it. The counts of the rest, and of those tied with the last row, are exact. The
candidates chosen for tables are just those with a row in either ranking, once each, in the order given.
Those in the running are just the left-out ones that have an unknown and a best rank of N or less, in the
ranking's order. So however the unknowns turn out, a candidate that has one, and that truly ranks N or
better, has a row or is in the running. That the command hands the right N and ranks to this code, marks
the rows that read `at most`, and prints what it chose, is only tested.

## What's only tested
- That these miss nothing: the quick searches for four or more flips (src/five_flips.stet and
  src/free_flips.stet), and the plain meeting, which may stand in for any quick search. Nothing at
  run time would notice a miss. They're compared with:
  - a slow model, for checks of up to 12 bits, and published figures for 32 and 64 bits
  - each other, on dense and sparse checks of up to 64 bits
  - sets of flips that were planted in dense checks of 33 to 64 bits (src/planting.tests)
  - a script's own search and planted sets, through the built program (test/wide_checks.py)
- That the proofs' receiver is a real CRC. It shares one tick of its register, `times_x`, with the
  searches, and that's compared with a published check value and published periods.
- That the chances' formulas and counts are right, and so are the means for all traffic. They're
  compared with:
  - exact fractions from a slow model, for checks of up to 6 bits, and plain counts for up to 12
  - every undetected change to a short message, for checks of up to 32 bits (test/chances.py)
  - a formula for interleaved parity, in messages of up to 2^20 bits
  - given figures for 16, 24 and 32 bits, and each check of 16 bits against its mirror image
- That the ranking by chance is the same on any number of cores, and that the default cap is enough.
- That enough memory leaves nothing unknown. The proofs would allow a search that stopped too soon.
- That a large cap isn't taken for what a small one would settle.
- That the quick searches print what the plain meeting would, on any number of cores.
  Under a cap of over 64M, the choice among equally short examples stops early, so it's statistical and
  not proved. Any of them would be a true example.
- That regular polynomials, such as Fire codes and those with only low terms, take about as long as
  dense ones, and that repeats and very short messages add little time with a rate.
- Reading the arguments, passing each candidate's results to the ranking, and printing the report.
  Printed examples are tried on the CRCs of zlib and Python.
- That `--top` prints each table and row as the whole report does, apart from spacing, and cuts a tie in
  the order given. test/top.py cuts whole reports down by itself, and compares them.
- That the searches and the chances keep no large table outside the blocks, and that the whole
  process stays within 4 MB of the cap with a few candidates. With hundreds, or with an error rate,
  it may take 512 KB more for each core.
  Beyond that, memory grows with the number of candidates plus the number of lengths.
