# Reviews

## Independent review, 2027-01-06
No wrong row, example or rank was found. The bugs are in time and memory.

### What was tried
- 617 checks of up to 23 bits, each under nine caps and lengths, against an exact search in C.
- 2,587 checks of 24 to 64 bits, against their own mirror images and under other caps and lengths.
  Most were regular on purpose: sparse, nearly all ones, repeating, squared, or BCH codes.
- 28,000 reports against a build that only has the plain meeting, on one to four cores.
- 3,700 rankings of up to 80 candidates, against ranks worked out from the printed tables.
- Each limit on a width, a length, a share and a cap, odd arguments, a full disk and a closed output.
- Peak memory under caps of up to 4G, and with long lists of lengths.

### Bugs, worst first (all since fixed)
1. **Traffic with many lengths takes gigabytes, whatever the cap.** With `-m 1M`, all 32,768 checks
   of 16 bits and every length from 1B to 1500B, the peak is 770 MB. With every length from 1 to
   2048 bits it's 1.8 GB. NOTES.md says that the ranking takes 7 MB for that many candidates.
2. **A wide check with only low terms takes minutes.** `-l 16384B x^64+x^8+x^5+x^4+x^3+x^2+1` takes
   156 s, where a dense check of 64 bits takes 1 s. Such checks are cheap in hardware, so a designer
   would try them. `-l 1000000B 64:0x566B1` hadn't finished after 150 s.
3. **A short period takes the whole cap.** `-m 4G -l 1152921504606846976 x^64+x+1` takes 4 GB and 3 s
   to find two flips that are 4,095 bits apart. NOTES.md says that memory is only taken as a search
   needs it.

### For the owner to decide
- **Shares never change a ranking.** Protection only falls with length, so the rule always comes down
  to who protects the longest length best, then the next longest, and so on. `-l 8B:1000000,30B:1`
  ranks as `-l 8B:1,30B:1000000` does, and 300 drawn cases agreed. Either shares can go, or they need
  a rule that trades a rare long message against common short ones.
- **How far a cap reaches depends on the longest length that's asked for.** For ECMA-182's check at
  4,500 bits, `-l 4500` says "at least 5" and `-l 4500,12000` says "at least 7". Both are true. A
  reach that depended on the cap alone would be less surprising, and would change reports.
- **A comma in a number makes two lengths.** `-l 2,048` means 2 bits and 48 bits, though the ranking
  prints 2048 as "2,048". The headings show it. Refusing a leading zero would catch some of these.
- **Time has no limit, and grows faster than the cap.** `-l 1152921504606846976 64:0x1B` takes 8 s
  with the default cap and 35 s with 130M, and prints nothing meanwhile.
- **That the searches for four or more flips miss nothing is only tested,** as README.md says, and a
  miss would overstate protection without warning. None of the runs above showed one.

## Second pass, 2027-01-07
It read the code and the first bug's fix afresh, and fixed the other two bugs. No wrong row, example
or rank was found. The owner's questions above are in NOTES.md, apart from the one on proofs.

### What was tried
- 2,500 command lines against the program from before all three fixes, and their rankings, for up to
  40 candidates, against ranks worked out from the printed tables.
- 6,000 more, mostly of regular checks, against the program from before the second fix.
- The time that some 1,600 checks of twelve patterns take, and 184 BCH codes and their powers.
- Fourteen slips, put in one at a time. The tests missed three, each of which skipped a slice that
  didn't fit. Two are now caught, and after the third the next step still reports the crowding.

### What the claims permit
- Any miss by the searches for four or more flips, since the claim on `survey` supposes that there's
  none. That's still the largest gap.
- A search that clears too little, or takes any time, or any memory up to the cap. Two of the three
  bugs were of that kind, and tests now cover both.
- A wrong `times_x`, since the proofs' receiver shares it with the code. README.md now says so.

### What's still slow
- A few squares and cubes of other checks, such as `-l 2000B 52:0x511101111045`, take up to 1.6 s of
  one core where they took a tenth of that or less. The quick searches now try longer before they
  give up.
- A check that misses three flips just beyond the longest length slows the search for five.
  `-l 6000B 64:0x179` takes about five times as long as a dense check.

## Review of the chances and `--top`, 2027-01-07
No wrong figure, row, rank or cut was found. The two bugs are in the time that an error rate takes.

### What was tried
- 6,900 reports with a rate, against a count in C that follows the remainder a bit at a time: 197,000
  chances and `at most` bounds, the means, the tables' counts, and both rankings with their ranges.
  They had checks of up to 23 bits, messages of up to 2^20 + 1 bits, rates from 1e-18 to 0.5, shares
  of up to 2^63 - 1, caps from 0 up, and 1 to 64 cores. Each was also run with `--top`, and compared.
- 50 checks of 32 bits at 2 bytes, against exact fractions from a list of every unnoticed change.
- 43 lists of 1,500 or 2,500 checks, most of 33 to 64 bits and many regular, under small caps. Each was
  cut twice, on other numbers of cores. Most had too many tables to hold.
- The edges and odd spellings of N, the rate and the cap, a rate of 100,000 digits, and a full disk.
- Time and peak memory with all checks of 16 bits, 9,000 lengths, a full cap of 200M, and 64 cores.

### Bugs, worst first (both since fixed)
Both print the right figures. Times are on four cores.
1. **Wide checks on very short messages take minutes.** Picking from 50 checks of 32 bits for a
   message of 2 bytes takes 194 s, and 0.003 s without the rate:

       crcpick -e 1e-6 -l 2B $(printf '32:0x4C11D%02X ' $(seq 1 2 99))

   It should take seconds at most. Each check has only 65,535 unnoticed changes, and a Python script
   that lists them confirmed all 50 figures in 3 s on one core. Even `-l 1` takes 3 s for one check.
2. **Repeating a length takes minutes.** A list of captured packets' sizes is mostly repeats, and
   NOTES.md allows them. Forty packets of 64 bytes take 131 s:

       crcpick -e 1e-6 -l $(yes 64B | head -40 | paste -sd,) 32:0x04C11DB7

   It should take about 3 s, as `-l 64B:40` does, since it's the same traffic and the same figure.
   Giving a candidate twice doubles the time too.

### For the owner to decide
- **`--top` can leave out the best candidate,** as README.md says, and only a printed row's "could be"
  range hints at it. `-t 1 -m 0 -l 1500B 8:0x07 16:0x1021 32:0x04C11DB7` shows just the check of 8 bits,
  which is the worst of the three. It happens under the default cap too, since a check of over 32 bits
  only gets an `at most` chance. With `-t 1 -e 0.001 -l 1500B 8:0x07 16:0x1021 64:0x42F0E1EBA9EA3693`,
  the ranking by chance shows just the one of 16 bits. The last line could count those that were left
  out and could be better.
- **Each different length of a 32-bit check adds 3 s or more,** and the ranking prints nothing
  meanwhile. At that pace every Ethernet size from 64B to 1514B would take over an hour for one
  candidate. All lengths from 1B to 1500B took 27 s for one check of 24 bits.
- **That no printed chance is too low rests on formulas and counts that are only tested,** and nothing
  at run time would notice a slip. None of the runs above showed one.

## Review of wide checks and large caps, 2027-01-07
No wrong row, example or figure was found. The one new bug is in time. The last review's two bugs are
still open, since the code hasn't changed.

### What was tried
- 4,961 reports for checks of 24 to 64 bits, of twelve patterns such as dense, Fire codes, palindromes
  and products, under caps from 16K to 4G. None panicked or went 3 MB over its cap, and all 27,670
  examples divide by their polynomials.
- 22,000 of those rows, against a search in C that shares no method with the program. It tries random
  information sets, and found no set of flips that a row calls caught. Given one more flip, it found a
  set in all 1,624 rows where it should. Another 4,300 rows were too slow for it.
- 101 chances for checks of 24 to 32 bits, at up to 2^20 bits and rates from 1e-18 to 0.5, against a
  count that walks every cycle of the register. Only six were of 32 bits.
- 3,000 checks under each of 19 caps, from 256 bytes to 64M. A larger cap never promised less.
- The time that 3,200 Fire codes of 48 to 64 bits take under caps of 1G and 4G.
- Options spelled with `=` or joined to their values, bytes that aren't UTF-8, wild exponents, 100 wide
  checks at 1,500 lengths with a rate, and a report's own formulas given back as candidates.

### Bug (since fixed)
1. **Under a large cap, a few Fire codes take minutes on short messages.** A Fire code is x^m+1 times
   another polynomial, and is a usual choice against bursts. This one, with m = 35, takes 134 s and
   676 MB, and uses only one of four cores:

       crcpick -m 16G -l 32B 64:0x1866E1E8230CDC3D

   It should take about a second. Twenty dense checks of 64 bits each took at most 0.5 s and 2 MB with
   the same options, and README.md says that regular polynomials take about as long as dense ones. The
   report is the same as with `-m 3G`, which takes 11 s. A designer gets here by raising the cap to
   settle the unknowns that `-m 2G` leaves.

   Likewise `-m 4G -l 64B 64:0x175794000045D5E5`, with m = 42, takes 30 s and 190 MB, where `-m 2G`
   prints the very same report in 0.02 s. NOTES.md says that memory is only taken as a search needs it.

   It's rare: six of the 3,200 took over 4 s, and half took about 0.1 s or less. With `-m 16G`, one of
   twenty more took 32 s (`-l 32B 64:0x8D88348831B10691`). None was seen under the default cap.

### For the owner to decide
Nothing new. That the searches for four or more flips miss nothing is still only tested.
