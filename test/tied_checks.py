#!/usr/bin/env python3
# Checks that a large cap doesn't make it slow, or costly in memory, to choose among examples that are
# equally short.
import random

from harness import JONES, SCRIPT_KB, digest, timed

SLACK = 5


def in_little_memory(arguments, limit):
    run = timed(arguments, limit)
    assert run.peak_kb <= SCRIPT_KB, f"{' '.join(arguments)} took {run.peak_kb} KB"
    return run


dense = in_little_memory(["-m", "16G", "-l", "32B", JONES], 60).seconds

# These are Fire codes. The digests are of the reports from when every suspect was counted.
for arguments, expected in [("-m 4G -l 64B 64:0x175794000045D5E5", "24fefdbbc45245d3"),
                            ("-m 16G -l 32B 64:0x1866E1E8230CDC3D", "5469ead1ee4cb956"),
                            ("-m 16G -l 32B 64:0x8D88348831B10691", "27f6f0d9c9741533")]:
    assert digest(in_little_memory(arguments.split(), SLACK * dense).report) == expected, arguments


def fire_code(width):
    degree = random.randint(width // 4, width // 2)
    factor = 1 << degree | random.getrandbits(degree) | 1
    return factor ^ factor << (width - degree)


# Each example's mirror image is an example too.
def palindrome(width):
    low = random.getrandbits(width // 2 + 1) | 1
    return low | int(f"{low:0{width + 1}b}"[::-1], 2)


# Both kinds often have ties, and some of those go by the batches of a large filter.
random.seed(1)
reports = ""
for _ in range(300):
    width = random.randint(48, 64)
    check = f"{width}:{random.choice([fire_code, palindrome])(width) ^ 1 << width:#x}"
    reports += in_little_memory(["-m", random.choice(["1G", "4G", "16G"]), "-l", "8B", check], SLACK * dense).report

assert digest(reports) == "da1d4443143946fb"
