#!/usr/bin/env python3
# Runs searches that fill the memory cap, and checks the built program's real peak memory.
import random

from harness import ECMA, FREED_KB, ISO, JONES, LONGEST, OVERHEAD_KB, SCRIPT_KB, every_16, first_table, peak_kb, report

for cap_mb, lengths, candidates in [(16, LONGEST, [ECMA, ISO]), (24, LONGEST, [ISO, ISO]), (24, "1500B", [JONES]),
                                    (300, LONGEST, ["x^63+x+1"])]:
    peak = peak_kb(["--memory", f"{cap_mb}M", "--lengths", lengths, *candidates])
    assert peak <= cap_mb * 1024 + OVERHEAD_KB, f"{candidates} took {peak} KB under a cap of {cap_mb} MB"

# With many candidates, each core has a quota of the cap, and those that need all of it come in
# between.
narrow = [f"32:{0x04C11DB7 + 0x01010100 * i:#x}" for i in range(150)]
for lengths in ["9000B", "40000B", LONGEST]:
    peak = peak_kb(["--memory", "16M", "--lengths", lengths, *narrow, ISO, *narrow, "64:0xAD93D23594C93651"])
    assert peak <= 16 * 1024 + OVERHEAD_KB + FREED_KB, f"many candidates took {peak} KB at {lengths}"

# Every check of 16 bits, at every length of an Ethernet frame.
peak = peak_kb(["--memory", "1M", "--lengths", ",".join(f"{size}B" for size in range(1, 1501)), *every_16()])
assert peak <= SCRIPT_KB + FREED_KB, f"every length of an Ethernet frame took {peak} KB"

# With --top the tables wait for the ranking, and these ones come to 14 MB.
for top in ["5", "32767"]:
    peak = peak_kb(["--top", top, "--memory", "1M", "--lengths", "8B,64B,256B", *every_16()])
    assert peak <= SCRIPT_KB + FREED_KB, f"the best {top} took {peak} KB"

# Whatever the traffic is, each candidate and each length adds a little, and each pair of them nothing.
random.seed(1)
for width, count, lengths in [(12, 2000, 10_000), (16, 8000, 1000), (20, 4000, 3000), (32, 2000, 2000)]:
    for cap_kb in [4, 256]:
        candidates = [f"{width}:{random.getrandbits(width) | 1:#x}" for _ in range(count)]
        traffic = ",".join(f"{int(2 ** random.uniform(0, 13))}:{random.randint(1, 9)}" for _ in range(lengths))
        peak = peak_kb(["--memory", f"{cap_kb}K", "--lengths", traffic, *candidates])
        allowed = cap_kb + OVERHEAD_KB + FREED_KB + 2 * count + lengths // 2
        assert peak <= max(allowed, SCRIPT_KB), f"{count} candidates at {lengths} lengths took {peak} KB"

# A generous cap isn't taken unless it's needed. These two flips are only 4,095 bits apart.
peak = peak_kb(["--memory", "1G", "--lengths", LONGEST, "x^64+x+1"])
assert peak <= SCRIPT_KB, f"a short period took {peak} KB"

# Whichever searches it takes, what a small cap settles needs little more under a large one. These
# checks are narrow ones with their terms spaced out, so they're wide and their examples are short.
settled = 0
for _ in range(200):
    spacing = random.randint(1, 8)
    terms = random.randint(2, min(64 // spacing, 24))
    taps = sum(1 << (spacing * term) for term in range(terms) if term == 0 or random.random() < 0.5)
    arguments = ["--lengths", random.choice([LONGEST, str(1 << random.randint(20, 59))]), f"{spacing * terms}:{taps:#x}"]
    if all(row.unknown == "-" for row in first_table(report(["--memory", "1M", *arguments]))):
        settled += 1
        peak = peak_kb(["--memory", "1G", *arguments])
        assert peak <= SCRIPT_KB, f"{arguments} is settled within 1 MB, and took {peak} KB"

assert settled >= 100, settled
