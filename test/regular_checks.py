#!/usr/bin/env python3
# Checks that a regular polynomial, which is cheap in hardware, takes about as long as a dense one.
import random

from harness import JONES, timed

# Leaving a search to the plain meeting takes from 30 to 100 times as long.
SLACK = 8


def expect_usual_time(options, candidates):
    usual = timed([*options, JONES]).seconds
    for candidate in candidates:
        taken = timed([*options, candidate]).seconds
        if taken <= SLACK * usual:
            continue

        # One run's time varies by a third, and a square takes six or seven times as long as a dense
        # check. So a miss is decided by several more runs of each, in turn.
        runs = [(timed([*options, candidate]).seconds, timed([*options, JONES]).seconds) for _ in range(5)]
        own, dense = (sum(times) / len(runs) for times in zip(*runs))
        assert own <= SLACK * dense, f"{candidate} took {own:.1f} s, and a dense check {dense:.1f} s"


expect_usual_time(["-l", "4000B"], ["x^64+x^8+x^5+x^4+x^3+x^2+1", "64:0x566B1"])
expect_usual_time(["-l", "200B", "-m", "600M"], ["64:0x01D000000001D151"])


def drawn(pattern):
    """Returns a check with an odd number of terms, so that no flip count is skipped."""
    while True:
        degree = random.randint(6, 18)
        taps = pattern(random.getrandbits(degree), degree) | 1
        if bin(taps).count("1") % 2 == 0 and bin(taps).count("1") >= 6:
            return f"64:{taps:#x}"


random.seed(1)
PATTERNS = [
    lambda bits, _: bits,
    lambda bits, degree: bits << (64 - degree),
    lambda bits, degree: bits << (32 - degree // 2),
    lambda bits, degree: bits << (64 - degree) | random.getrandbits(degree),
    lambda bits, _: bits ^ ((1 << 64) - 1),
]
expect_usual_time(["-l", "1500B"], [drawn(pattern) for pattern in PATTERNS for _ in range(4)])

# In a BCH code's square or cube, so many halves collide that the plain meeting is the quicker.
expect_usual_time(["-l", "2000B"], ["62:0x1501554505050511", "54:0x201041240201", "36:0x41115041"])
