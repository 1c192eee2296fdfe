# crcpick

crcpick helps a protocol designer choose the polynomial for a cyclic redundancy check (CRC). You give
it candidates and the lengths of your messages. It works out how many flipped bits each candidate is
certain to catch at each length, and ranks them for your traffic.

## Running it
Build it with `stet build -o tmp/crcpick`. This compares two checks of 16 bits, for traffic in which
90% of the messages have 8 bytes and the rest have 30:

    $ tmp/crcpick --lengths 8B:90,30B:10 16:0x1021 16:0x3D65
    16:0x1021  x^16+x^12+x^5+1
    message bits  always caught  unknown  unnoticed  example
    1-240         3              -        4          0 4 11 16

    16:0x3D65  x^16+x^13+x^12+x^11+x^10+x^8+x^6+x^5+x^2+1
    message bits  always caught  unknown  unnoticed  example
    1-4           9              -        10         0 3 4 5 6 8 10 11 14 16
    5-6           7              -        8          0 1 3 4 16 17 18 20
    7-135         5              -        6          0 6 16 18 21 22
    136-240       1              -        2          0 151

    Ranking, with the flips always caught at each length
    rank  polynomial  64 bits  240 bits
    1     16:0x1021   3        3
    2     16:0x3D65   5        1

Each row of a table is a range of lengths, so protection drops where a row begins. The example has the
fewest flips that were found to go unnoticed. It numbers the bits of the message and then its check
from 0, in the order that they're sent, which for a reflected CRC is each byte's low bit first.

The ranking goes by the worst case: the higher lowest protection wins, then the smaller share of
traffic at that level, and so on upward. That comes down to who protects your longest length best, then
the next longest, whatever the shares are. The exit code is 2 for a bad argument, and otherwise 0.

- **A polynomial** has 1 to 64 bits. `16:0x1021` gives its width and its pattern without the top term,
  and `koopman:0x8810` and `x^16+x^12+x^5+1` are the same one. Give the normal pattern even for a
  reflected CRC. A starting value or a final xor doesn't change what's caught.
- **`--lengths` (`-l`)** lists your messages without their checks, in bits, or in bytes with `B`. `:90`
  gives a length's share of the traffic, which is 1 otherwise. A comma always separates lengths, so
  **`1,500B` is two lengths**, of 1 bit and 500 bytes. Write `1500B`.
- **`--memory` (`-m`)** caps the program's tables, at 64M by default. Flip counts that the cap kept it
  from examining are listed as unknown, and never count as caught. The ranking then says `at least`,
  and a rank that an unknown could change reads like `1 (could be 1-2)`.
- **`--error-rate` (`-e`)** takes the chance that each bit flips, from 1e-18 to 0.5, and adds a
  [ranking by the chance of unnoticed damage](#the-ranking-by-chance). **It assumes that bits flip
  independently, and bursts don't.** If your link's errors come in bursts, these aren't its chances.
- **`--top` (`-t`)** takes a number of rows from 1 to 1000000, and prints a
  [short report](#short-reports) on just the best candidates.

**A larger cap usually settles more, but it can settle less,** because it moves where each round of a
search ends. For `-l 1500B 40:0x8AF6F22F41`, a message of 101 bits is promised 7 flips with `-m 304K`,
but only 5 with `-m 356K`. The report doesn't warn of this. Both are true, so rely on the higher figure.

## What's proved
- **Every example goes unnoticed.** Each is checked when it's found, on every run, and that check is
  proved right for every frame that's long enough to hold the flips.
- **What a row calls always caught is caught,** *provided that the searches which are only tested miss
  nothing*. One flip is always caught, and so is any odd number if the polynomial has an even number
  of terms. Trying short messages, the search for two flips and the quick search for three miss
  nothing in the lengths that they cover. No length that needs a search is promised without one.
- **Protection never rises with length.** A table's rows cover each length once, each promise holds for
  its whole row, and each example fits its row's shortest message.
- **The blocks of memory that hold the tables stay within the cap** together, on any number of cores.
- **A rank is 1 plus the number of better candidates,** going by what's certain, and each candidate is
  listed once, by rank. In the first ranking, none ranks below one that's certain of no more protection
  at any of your lengths. In the ranking by chance, better means a lower all-traffic figure. However
  the unknowns turn out, each true rank is in its "could be" range.
- **Rounding never makes a chance too low.** A figure is never below the exact value of its formula,
  however tiny, and a lower value never gets a higher figure.
- **A short report chooses the right rows.** They're the first N of the whole ranking, the counts of the
  rest are exact, and just the candidates with a row are chosen for tables. A candidate that has an
  unknown, and that truly ranks N or better, has a row or is in the running.

## What's only tested
- **It's only tested that the other searches miss nothing,** and a miss would overstate protection with
  no warning. They're the quick searches for four or more flips, and the plain meeting, which may stand
  in for any quick search. The tests compare them with a slow model, with published figures, with each
  other, and with sets of flips that were planted in wide checks.
- **The chances' formulas and counts are only tested,** and so are the mean for all traffic and how low
  an `at most` mean could really be. The tests compare them with exact fractions, with lists of every
  unnoticed change to a short message, and with known figures.
- The proofs' receiver shares one step of its register with the searches. Tests against a published
  check value, and against the CRCs of zlib and Python, show that it's a real CRC.
- Only tests cover reading the arguments, passing N and each candidate's results to the rankings,
  marking the rows that read `at most`, and printing. They also show that `--top` prints each table and
  row as the whole report does, apart from spacing.
- Tests show that the report is the same on any number of cores, and that the quick searches print what
  the plain meeting would. Under a cap of over 64M, the choice among equally short examples stops
  early, so it's statistical and not proved. Any of them would be a true example.
- Tests show that enough memory leaves nothing unknown, and that regular polynomials and repeats aren't
  slow. The proofs would allow a search that stopped too soon, or took any time.
- The whole program's memory is only tested. With a few candidates it stays within 4 MB of the cap, and
  with hundreds, or with an error rate, it may take 512 KB more for each core.

## The ranking by chance
Checks that always catch as many flips can differ a lot in how often they miss more. With an error
rate, a second ranking follows the first, and this one does go by the shares:

    $ tmp/crcpick -e 0.01 -l 8B:1000000,30B:1 16:0x1021 16:0x3D65
    ...
    Ranking at an error rate of 0.01, with the chance of unnoticed damage
    rank  polynomial  all traffic  64 bits  240 bits
    1     16:0x3D65   5.20e-9      4.38e-9  8.23e-4
    2     16:0x1021   7.60e-7      7.60e-7  5.27e-6

A length's chance is that at least one bit of the message and its check flips, and the check still
passes. "All traffic" is the mean of the unrounded chances, weighted by the shares, and its lowest
figure ranks first. Figures are rounded up to three digits, so exactly 1.00e-2 prints as 1.01e-2.

A chance is worked out for checks of up to 32 bits and messages of up to 2^20 bits, if its tables fit
in the cap. They take up to 44 bytes a bit and never over 13M, so the default is always enough.
Otherwise the cell reads `at most`, and gives the chance that more bits flip than are always caught.
The mean then reads `at most` too, and the "could be" ranges allow for that cell being anything down to
zero.

## Short reports
With `--top N`, every candidate is still measured and ranked, but each ranking prints only its own
first N rows, even if that cuts a tie. Tables are printed for the candidates that have a row in either
ranking, in the order that you gave them. If N is at least the number of candidates, you get the whole
report, and otherwise nothing is printed until all are ranked.

    $ tmp/crcpick -t 1 -m 4K -l 16B 16:0x8BB7 16:0x3D65
    ...
    rank  polynomial  128 bits
    1     16:0x3D65   at least 3
    and 1 more
    unknowns leave 1 of them in the running: 16:0x8BB7

The `and` line counts the rest, and says how many of them tie with the last row, if any do. A candidate
that's left out is *in the running* if its row has an `at least` or `at most` cell, and its best possible
rank is N or less. The last line counts those, and names the first three in the ranking's order, with
`...` if there are more. Being named earns no table, so raise N to see one, or the cap to settle more.

## How long it takes
These times are with the default cap, on four cores. A smaller cap usually makes the searches quicker,
but can make the chances slower.

| Candidates | Lengths | Time |
|-|-|-|
| All 32,768 of 16 bits | up to 256 bytes | 0.15 s |
| 300 of 32 bits | up to 9,000 bytes | 0.1 s |
| One of 64 bits | up to 1,500 bytes | 0.12 s |
| ECMA-182's, ISO's or Jones's, of 64 bits | up to 2^60 bits | 0.5 to 23 s |
| All 32,768 of 16 bits, with a rate | three, of up to 256 bytes | about 8 s |
| One of 32 bits, with a rate | up to 3 bytes | about 0.01 s |
| One of 32 bits, with a rate | 1,514 bytes | about 5 s |
| One of 32 bits, with a rate | 2^20 bits | about 20 s |

A rate adds time for each different candidate at each different length, and usually next to none for a
repeat. A very large report can take two or three times as long, since some of it is worked out again
instead of being held. That happens to a ranking by chance with over 65,536 different cells and over 32
lengths, and to the tables after the first 1 MB with `--top`.

## The source
src/contest.stet divides the candidates among the cores, and src/survey.stet runs the searches for
each. Short messages are all tried, and two flips are found from the polynomial's period. Larger counts
meet in the middle, and src/many_flips.stet chooses how. The *plain meeting* in src/meeting.stet copes
with any polynomial, and decides how far a cap reaches. The *quick searches* in src/three_flips.stet,
src/five_flips.stet and src/free_flips.stet give the same answers with far less work, and src/ties.stet
picks the example that the plain meeting would.

For the chances, src/weights.stet counts a check's parity tests, src/chance.stet turns the counts into a
chance, and src/scoresheet.stet collects every candidate's figures. src/shortlist.stet chooses a
ranking's rows, and src/report.stet lays them out.

`stet prove` checks the proofs, and `stet test --scripts` runs the tests, along with the scripts in
test/ that try the built program. NOTES.md has the rules that must always hold, and the finer ones.
