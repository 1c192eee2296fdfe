#!/usr/bin/env python3
# Looks for a miss in the built program, on dense checks of 33 to 64 bits and at real lengths. The
# answers come from this script's own arithmetic, so they don't depend on an earlier report.
import itertools
import random

from harness import first_table, report

random.seed(1)


def reduced(number, divisor):
    while (shift := number.bit_length() - divisor.bit_length()) >= 0:
        number ^= divisor << shift
    return number


def checked_table(polynomial, longest):
    """Returns the polynomial's table, and checks that each example is a multiple of it."""
    width = polynomial.bit_length() - 1
    table = first_table(report(["-l", str(longest), f"{width}:{polynomial ^ (1 << width):#x}"]))
    for row in table:
        frame = sum(1 << (row.first + width - 1 - position) for position in row.positions)
        assert reduced(frame, polynomial) == 0, (hex(polynomial), longest, row)
    return table


def wide_factor(multiple):
    """x^(2^d) + x is the product of the primes whose degrees divide d."""
    squared = 2
    for d in range(1, 65):
        squared = reduced(int(f"{squared:b}", 4), multiple)
        factor, rest = multiple, squared ^ 2
        while d >= 33 and rest:
            factor, rest = rest, reduced(factor, rest)
        if 33 <= factor.bit_length() - 1 <= 64:
            return factor


def plant(flips, longest_span):
    """Returns a check, and the length of a message in which it misses this many flips."""
    while True:
        span = random.randrange(max(longest_span // 2, 65), longest_span)
        powers = [0, span, *random.sample(range(1, span), flips - 2)]
        if polynomial := wide_factor(sum(1 << power for power in powers)):
            return polynomial, span - (polynomial.bit_length() - 1) + 1


# A planted set is never promised to be caught, whether its length is the last or there are more.
for flips, longest_span, count in [(2, 9000, 1), (3, 9000, 2), (4, 9000, 4), (5, 9000, 4), (5, 2000, 12), (6, 2000, 12),
                                   (7, 500, 12), (8, 300, 12), (9, 150, 8), (10, 130, 8), (12, 100, 8), (15, 90, 8)]:
    for _ in range(count):
        polynomial, length = plant(flips, longest_span)
        for longest in [length, length + random.randrange(length)]:
            for row in checked_table(polynomial, longest):
                assert row.last < length or row.caught < flips, (hex(polynomial), flips, length, longest)


def first_miss(polynomial, flips, longest):
    """Returns the shortest length that misses this many flips, given that fewer are all caught."""
    width = polynomial.bit_length() - 1
    low_flips = (flips - 1) // 2
    remainders, lows = [1], set()
    for top in range(1, longest + width):
        remainders.append(reduced(remainders[-1] << 1, polynomial))
        if not lows.isdisjoint(sums(remainders[top] ^ 1, remainders[1:top], flips - 2 - low_flips)):
            return top - width + 1
        lows.update(sums(remainders[top], remainders[1:top], low_flips - 1))


def sums(start, remainders, count):
    if count == 0:
        return [start]
    if count == 1:
        return [start ^ remainder for remainder in remainders]
    return itertools.chain.from_iterable(
        sums(start ^ remainder, remainders[:i], count - 1) for i, remainder in enumerate(remainders))


# In drawn checks, each drop from 3 to 7 flips is at just the length that a plain search gives.
for width in [33, 34, 35, 36, 37]:
    polynomial = (1 << width) | random.getrandbits(width) | 1
    polynomial ^= 2 * (bin(polynomial).count("1") % 2 == 0)
    table, longest = checked_table(polynomial, 2500), 2500
    for flips in range(3, 8):
        miss = first_miss(polynomial, flips, longest)
        longest = miss - 1 if miss else longest
        assert max(row.last for row in table if row.caught >= flips) == longest, (hex(polynomial), flips)
