#!/usr/bin/env python3
# Runs searches that fill the memory cap, and checks the built program's real peak memory.
import os
import random
import subprocess

# The program itself, its threads' stacks and its report.
OVERHEAD_KB = 4096

LONGEST = str(1 << 60)
JONES, ECMA, ISO = "64:0xAD93D23594C93659", "64:0x42F0E1EBA9EA3693", "64:0x1B"


def peak_kb(arguments):
    process = subprocess.Popen([os.environ["PROGRAM"], *arguments], stdout=subprocess.DEVNULL)
    _, status, usage = os.wait4(process.pid, 0)
    assert status == 0, f"{arguments} ended with status {status}"
    return usage.ru_maxrss


for cap_mb, lengths, candidates in [(16, LONGEST, [ECMA, ISO]), (24, LONGEST, [ISO, ISO]), (24, "1500B", [JONES]),
                                    (300, LONGEST, ["x^63+x+1"])]:
    peak = peak_kb(["--memory", f"{cap_mb}M", "--lengths", lengths, *candidates])
    assert peak <= cap_mb * 1024 + OVERHEAD_KB, f"{candidates} took {peak} KB under a cap of {cap_mb} MB"

# With many candidates, each core has a share of the cap, and those that need all of it come in
# between. The allocator may keep the shares after they're freed.
SHARES_KB = 512 * len(os.sched_getaffinity(0))
narrow = [f"32:{0x04C11DB7 + 0x01010100 * i:#x}" for i in range(150)]
for lengths in ["9000B", "40000B", LONGEST]:
    peak = peak_kb(["--memory", "16M", "--lengths", lengths, *narrow, ISO, *narrow, "64:0xAD93D23594C93651"])
    assert peak <= 16 * 1024 + OVERHEAD_KB + SHARES_KB, f"many candidates took {peak} KB at {lengths}"

# The peak that's reported is never below this script's own, which is largest with many arguments.
SCRIPT_KB = 24 * 1024
every_16 = [f"16:{taps:#x}" for taps in range(1, 1 << 16, 2)]
peak = peak_kb(["--memory", "1M", "--lengths", ",".join(f"{size}B" for size in range(1, 1501)), *every_16])
assert peak <= SCRIPT_KB + SHARES_KB, f"every length of an Ethernet frame took {peak} KB"

# With --top the tables wait for the ranking, and these ones come to 14 MB.
for top in ["5", "32767"]:
    peak = peak_kb(["--top", top, "--memory", "1M", "--lengths", "8B,64B,256B", *every_16])
    assert peak <= SCRIPT_KB + SHARES_KB, f"the best {top} took {peak} KB"

# Whatever the traffic is, each candidate and each length adds a little, and each pair of them nothing.
random.seed(1)
for width, count, lengths in [(12, 2000, 10_000), (16, 8000, 1000), (20, 4000, 3000), (32, 2000, 2000)]:
    for cap_kb in [4, 256]:
        candidates = [f"{width}:{random.getrandbits(width) | 1:#x}" for _ in range(count)]
        traffic = ",".join(f"{int(2 ** random.uniform(0, 13))}:{random.randint(1, 9)}" for _ in range(lengths))
        peak = peak_kb(["--memory", f"{cap_kb}K", "--lengths", traffic, *candidates])
        allowed = cap_kb + OVERHEAD_KB + SHARES_KB + 2 * count + lengths // 2
        assert peak <= max(allowed, SCRIPT_KB), f"{count} candidates at {lengths} lengths took {peak} KB"

# A generous cap isn't taken unless it's needed. These two flips are only 4,095 bits apart.
peak = peak_kb(["--memory", "1G", "--lengths", LONGEST, "x^64+x+1"])
assert peak <= SCRIPT_KB, f"a short period took {peak} KB"


def report(arguments):
    return subprocess.run([os.environ["PROGRAM"], *arguments], check=True, capture_output=True, text=True).stdout


# Whichever searches it takes, what a small cap settles needs little more under a large one. These
# checks are narrow ones with their terms spaced out, so they're wide and their examples are short.
settled = 0
for _ in range(200):
    spacing = random.randint(1, 8)
    terms = random.randint(2, min(64 // spacing, 24))
    taps = sum(1 << (spacing * term) for term in range(terms) if term == 0 or random.random() < 0.5)
    arguments = ["--lengths", random.choice([LONGEST, str(1 << random.randint(20, 59))]), f"{spacing * terms}:{taps:#x}"]
    rows = report(["--memory", "1M", *arguments]).split("\n\n")[0].splitlines()[2:]
    if all(row.split()[2] == "-" for row in rows):
        settled += 1
        peak = peak_kb(["--memory", "1G", *arguments])
        assert peak <= SCRIPT_KB, f"{arguments} is settled within 1 MB, and took {peak} KB"

assert settled >= 100, settled
