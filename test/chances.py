#!/usr/bin/env python3
# Checks the built program's chances where they take too long for a Stet test: wide checks, the
# longest messages and every check of 16 bits.
import math
import random
from fractions import Fraction

from harness import every_16, ranking_by_chance, report


def ranking(arguments, cores=None):
    return ranking_by_chance(report(arguments, cores))


assert ranking("-e 2.5e-7 -l 8B:9,32B 24:0x864CFB 40:0x0004820009 24:0x5D6DCB 16:0x1021".split()) == """\
rank              polynomial       all traffic       64 bits           256 bits
1 (could be 1-2)  24:0x864CFB      1.79e-36          1.69e-38          1.78e-35
2 (could be 2-3)  24:0x5D6DCB      1.83e-36          1.19e-49          1.83e-35
3 (could be 1-3)  40:0x0004820009  at most 2.21e-29  at most 3.71e-31  at most 2.17e-28
4                 16:0x1021        3.15e-24          6.33e-25          2.58e-23
"""

for cores in [1, 3, 16]:
    assert ranking("-e 1e-18 -l 1048576:3,1048577 8:0x07 16:0x1021 24:0x864CFB".split(), cores) == """\
rank              polynomial   all traffic       1,048,576 bits  1,048,577 bits
1                 24:0x864CFB  at most 1.26e-50  6.01e-57        at most 5.04e-50
2 (could be 2-3)  16:0x1021    at most 1.38e-25  1.63e-29        at most 5.50e-25
3 (could be 2-3)  8:0x07       at most 1.41e-25  4.33e-27        at most 5.50e-25
"""

assert ranking("-e 1e-6 -l 1514B 32:0x04C11DB7".split()).split()[-1] == "2.21e-19"


# A short message has few enough undetected changes to list: they're the polynomial's multiples.
def listed_chance(width, taps, length, rate):
    multiples = [0]
    for shift in range(length):
        multiples += [multiple ^ ((1 << width | taps) << shift) for multiple in multiples]
    flips = [bin(multiple).count("1") for multiple in multiples[1:]]
    return sum(flips.count(count) * rate**count * (1 - rate) ** (length + width - count) for count in set(flips))


def assert_rounded_up(figure, chance):
    digits, exponent = figure.split("e")
    step = Fraction(10) ** (int(exponent) - (3 if digits == "1.00" else 2))
    assert (Fraction(figure) - step) * (1 - Fraction(1, 10**9)) < chance <= Fraction(figure), figure


random.seed(1)
for width in range(1, 33):
    for taps in [random.getrandbits(width) | 1, (1 << width) - 1]:
        length, rate = random.randint(1, 14), random.choice(["1e-18", "3.7e-11", "1e-6", "0.013", "0.31", "0.5"])
        figure = ranking(["-e", rate, "-l", str(length), f"{width}:{taps:#x}"]).split()[-1]
        assert_rounded_up(figure, listed_chance(width, taps, length, Fraction(rate)))

# x^width+1 is a parity check on each of `width` interleaved parts, which gives a long message's chance.
# In a message that's as long as the check, each part has two bits.
for width in [20, 27, 32]:
    figure = ranking(["-e", "0.3", "-l", str(width), f"{width}:0x1"]).split()[-1]
    assert_rounded_up(figure, Fraction(58, 100) ** width - Fraction(49, 100) ** width)

for width, length in [(1, 1 << 20), (7, 99_995), (16, 1 << 20), (22, 22 * 40_000)]:
    part = length // width + 1
    chance = ((1 + (1 - 2e-6) ** part) / 2) ** width - math.exp((length + width) * math.log1p(-1e-6))
    assert_rounded_up(ranking(["-e", "1e-6", "-l", str(length), f"{width}:0x1"]).split()[-1], chance)

# A check's mirror image has the same chances, so it has the same rank too.
rows = [row.split() for row in ranking(["-e", "1e-6", "-l", "8B,32B,256B", *every_16()]).splitlines()[1:]]
found = {int(name[3:], 16): (rank, figures) for rank, name, *figures in rows}
assert len(found) == len(every_16()) and found[0x002B][1][2] == "1.81e-21" and found[0x3827][1][2] == "1.58e-19"
assert all(found[taps] == found[int(f"1{taps:016b}"[::-1], 2) & 0xFFFF] for taps in found)
assert rows == sorted(rows, key=lambda row: (float(row[2]), row[1]))
