#!/usr/bin/env python3
# Checks how long the built program's chances take.
import random

from harness import ranking_by_chance, timed

timed("-e 1e-6 -l 1 32:0x04C11DB7".split(), 0.5)
fifty = [f"32:0x04C11D{low:02X}" for low in range(1, 100, 2)]
report = timed(["-t", "2", "-e", "1e-6", "-l", "2B", *fifty], 3).report
assert report.endswith("""
rank  polynomial     all traffic  16 bits
1     32:0x04C11D53  4.00e-72     4.00e-72
2     32:0x04C11D17  1.10e-71     1.10e-71
and 48 more, 1 of them tied at rank 2
""")

# Any one check is quick on a message of up to 3 bytes.
random.seed(1)
for width in range(1, 65):
    for length in [random.randint(1, 23), 24]:
        rate = random.choice(["1e-18", "1e-6", "0.5"])
        timed(["-e", rate, "-l", str(length), f"{width}:{random.getrandbits(width) | 1:#x}"], 0.5)

# The sizes of captured packets are mostly repeats, which add next to no time.
once, usual, _ = timed("-e 1e-6 -l 64B:40 28:0x4C11DB7".split(), 20)
report = timed(["-e", "1e-6", "-l", ",".join(["64B"] * 40), "28:0x4C11DB7"], 3 * usual).report
assert report.split()[-41:] == once.split()[-1:] * 41
report = timed(["-e", "1e-6", "-l", "64B:40", *["28:0x4C11DB7"] * 10], 3 * usual).report
assert report.splitlines()[-10:] == once.splitlines()[-1:] * 10

lengths = ",".join(["64B,512:3,1B"] * 10)
candidates = ["30:0x2030B9C7", "16:0x1021", "koopman:0x30185CE3", "30:0x2030B9C7"]
report = timed(["-e", "1e-6", "-l", lengths, *candidates], 12 * usual).report
assert report.count("30:0x2030B9C7  x^30") == 3 and [row.split() for row in report.splitlines()[-4:]] == [
    *[["1", "30:0x2030B9C7", "4.47e-32", *["5.59e-32", "5.59e-32", "7.00e-72"] * 10]] * 3,
    ["4", "16:0x1021", "7.60e-20", *["9.50e-20", "9.50e-20", "8.00e-24"] * 10],
]


def spellings(width, taps):
    terms = [f"x^{power}" for power in range(width + 1) if (1 << width | taps) >> power & 1]
    return [f"{width}:{taps:#x}", f"koopman:{(1 << width | taps) >> 1:#x}", "+".join(terms)]


def chance_rows(report):
    return [row.split()[1:] for row in ranking_by_chance(report).splitlines()[1:] if row[0].isdigit()]


# However they're spelled and wherever they come, repeats take about as long as the same traffic without
# them, and each keeps its own cells. The longest lists have too many cells to keep one for each repeat.
for columns, rows, top in [(12, 9, []), (200, 30, []), (200, 30, ["-t", "20"]), (4000, 200, [])]:
    sizes = random.sample(range(4, 200), 3)
    checks = [spellings(24, random.getrandbits(24) | 1) for _ in range(3)]
    sent = [(size, random.randint(1, 9)) for size in sizes + random.choices(sizes, k=columns - 3)]
    given = checks + random.choices(checks, k=rows - 3)
    random.shuffle(sent)
    random.shuffle(given)

    merged = ",".join(f"{size}B:{sum(share for other, share in sent if other == size)}" for size in sizes)
    once, usual, _ = timed(["-e", "1e-6", "-l", merged, *[names[0] for names in checks]], 20)
    lengths = ",".join(f"{random.choice([f'{size}B', 8 * size])}:{share}" for size, share in sent)
    report = timed([*top, "-e", "1e-6", "-l", lengths, *map(random.choice, given)], 2 * usual + 1).report
    expected = {name: [total, *[cells[sizes.index(size)] for size, _ in sent]] for name, total, *cells in chance_rows(once)}
    assert len(chance_rows(report)) == int(top[1] if top else rows)
    assert all(cells == expected[name] for name, *cells in chance_rows(report))
