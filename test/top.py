#!/usr/bin/env python3
# Cuts the built program's whole reports down as README.md describes, and compares what --top prints.
import random
import re

from harness import every_16, report


def is_in_the_running(row, top):
    best = re.search(r"could be (\d+)", row[0])
    return any(cell.startswith(("at least", "at most")) for cell in row) and int(best[1] if best else row[0]) <= top


def cut_ranking(ranking, top):
    title, *lines = ranking.split("\n")
    heading, *rows = [re.split("  +", line) for line in lines]
    shown, rest = rows[:top], rows[top:]
    widths = [max(map(len, column)) for column in zip(heading, *shown)]
    lines = ["  ".join(map(str.ljust, row, widths)).rstrip() for row in [heading, *shown]]
    if rest:
        rank = shown[-1][0].split()[0]
        tied = sum(row[0].split()[0] == rank for row in rest)
        lines.append(f"and {len(rest):,} more" + (f", {tied:,} of them tied at rank {rank}" if tied else ""))
    if running := [row[1] for row in rest if is_in_the_running(row, top)]:
        names = " ".join(running[:3]) + (" ..." if running[3:] else "")
        lines.append(f"unknowns leave {len(running):,} of them in the running: {names}")
    return "\n".join([title, *lines]), [row[1] for row in shown]


# A repeated candidate ties with itself, so its rows belong to the first times that it was given.
def cut_report(whole, top):
    parts = whole.rstrip("\n").split("\n\n")
    tables = [part for part in parts if not part.startswith("Ranking")]
    rankings, wanted = [], set()
    for ranking in parts[len(tables):]:
        text, names = cut_ranking(ranking, top)
        rankings.append(text)
        unused = {}
        for number, table in enumerate(tables):
            unused.setdefault(table.split()[0], []).append(number)
        wanted |= {unused[name].pop(0) for name in names}
    return "\n\n".join([tables[number] for number in sorted(wanted)] + rankings) + "\n"


def compare(arguments, tops):
    whole = report(arguments)
    for top in tops:
        found = report(["--top", str(top), *arguments], cores=random.choice([1, 3, 4]))
        assert found == cut_report(whole, top), (top, arguments[:50])


def drawn(width):
    return f"{width}:{random.getrandbits(width) | 1:#x}"


# A check of over 32 bits only gets a bound on its chance, so it could be first.
assert report("-t 1 -e 0.001 -l 1500B 8:0x07 16:0x1021 64:0x42F0E1EBA9EA3693".split()).endswith("""
Ranking, with the flips always caught at each length
rank  polynomial             12,000 bits
1     64:0x42F0E1EBA9EA3693  at least 5
and 2 more

Ranking at an error rate of 0.001, with the chance of unnoticed damage
rank              polynomial  all traffic  12,000 bits
1 (could be 1-2)  16:0x1021   1.53e-5      1.53e-5
and 2 more
unknowns leave 1 of them in the running: 64:0x42F0E1EBA9EA3693
""")

# Small caps and wide checks give unknowns, bounds and ranges, which make some cells wider than others.
random.seed(1)
for _ in range(150):
    pool = [drawn(random.choice([random.randint(1, 14), random.randint(1, 14), random.randint(33, 64)]))
            for _ in range(random.randint(1, 12))]
    candidates = random.choices(pool, k=random.randint(1, 20))
    lengths = ",".join(f"{int(2 ** random.uniform(0, 9))}:{random.randint(1, 99)}" for _ in range(random.randint(1, 4)))
    rate = random.choice([[], ["-e", "0.3"], ["-e", "1e-3"], ["-e", "1e-12"]])
    count = len(candidates)
    compare(["-m", random.choice(["0", "300", "4K", "64K"]), "-l", lengths, *rate, *candidates],
            {1, random.randint(1, count), max(count - 1, 1), count})

# These have too many tables to hold, and the last has too many cells to keep.
compare(["-l", "8B,64B,256B", *every_16()], [5, 20_000, 32_767, 1_000_000])
compare(["-e", "1e-6", "-l", "2B", *every_16()], [5])
compare(["-e", "0.5", "-m", "0", "-l", ",".join(map(str, range(1, 41))), *[drawn(9) for _ in range(1800)]], [1700])
