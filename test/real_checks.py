#!/usr/bin/env python3
# Reads the built program's reports as a user would, and tries them on CRCs that others wrote.
import binascii
import random
import zlib

from harness import ECMA, LONGEST, first_table, report

random.seed(1)


def try_examples(name, check_of, mask_of):
    for first, _, _, _, positions in first_table(report(["-l", "12000B", name])):
        for size in [(first + 7) // 8, (first + 7) // 8 + 5]:
            message = random.randbytes(size)
            frame = bytearray(message + check_of(message))
            for position in positions:
                frame[position // 8] ^= mask_of(position % 8)
            assert frame[:size] != message and check_of(frame[:size]) == frame[size:], (name, positions)


# Ethernet sends each byte's low bit first, and CCITT's check its high bit.
try_examples("32:0x04C11DB7", lambda message: zlib.crc32(message).to_bytes(4, "little"), lambda bit: 1 << bit)
try_examples("16:0x1021", lambda message: binascii.crc_hqx(message, 0xFFFF).to_bytes(2, "big"), lambda bit: 128 >> bit)

# The widest check and the longest message. What a small cap can't reach is marked unknown.
ecma = [row[:4] for row in first_table(report(["-m", "8M", "-l", LONGEST, ECMA]))]
assert ecma[-2:] == [(126702, 8589606850, 3, "-"), (8589606851, 1 << 60, 1, "-")], ecma
assert ecma[-3][1:] == (126701, 5, "6-21"), ecma

# Every 12-bit polynomial at once. In Koopman's tables, the best of them catch four flips up to 53 bits.
everything = [f"koopman:{pattern:#x}" for pattern in range(1 << 11, 1 << 12)]
for length, caught in [("53", "4"), ("54", "3")]:
    ranking = [line.split() for line in report(["-l", length, *everything]).split("\n\n")[-1].splitlines()[2:]]
    assert len(ranking) == len(everything) and ranking[0][2] == caught, ranking[0]
