#!/usr/bin/env python3
# Checks that a large cap doesn't make it slow, or costly in memory, to choose among examples that are
# equally short. It compares processor times on one core, so a slow or busy machine doesn't matter.
import hashlib
import os
import random
import resource
import subprocess

JONES = "64:0xAD93D23594C93659"
SLACK = 5

# The peak that's reported is never below this script's own.
SCRIPT_KB = 24 * 1024


def measured(arguments, limit):
    """Returns the report and its time, which has to be within the limit, in seconds."""
    stop = int(limit) + 1
    process = subprocess.Popen([os.environ["PROGRAM"], *arguments], env=os.environ | {"STET_CORES": "1"},
                               preexec_fn=lambda: resource.setrlimit(resource.RLIMIT_CPU, (stop, stop)),
                               stdout=subprocess.PIPE)
    report = process.stdout.read()
    _, status, usage = os.wait4(process.pid, 0)
    taken = usage.ru_utime + usage.ru_stime
    assert taken <= limit, f"{' '.join(arguments)} took over {limit:.1f} s"
    assert status == 0, f"{arguments} ended with status {status}"
    assert usage.ru_maxrss <= SCRIPT_KB, f"{' '.join(arguments)} took {usage.ru_maxrss} KB"
    return report, taken


def digest(report):
    return hashlib.sha256(report).hexdigest()[:16]


_, dense = measured(["-m", "16G", "-l", "32B", JONES], 60)

# These are Fire codes. The digests are of the reports from when every suspect was counted.
for arguments, expected in [("-m 4G -l 64B 64:0x175794000045D5E5", "24fefdbbc45245d3"),
                            ("-m 16G -l 32B 64:0x1866E1E8230CDC3D", "5469ead1ee4cb956"),
                            ("-m 16G -l 32B 64:0x8D88348831B10691", "27f6f0d9c9741533")]:
    assert digest(measured(arguments.split(), SLACK * dense)[0]) == expected, arguments


def fire_code(width):
    degree = random.randint(width // 4, width // 2)
    factor = 1 << degree | random.getrandbits(degree) | 1
    return factor ^ factor << (width - degree)


# Each example's mirror image is an example too.
def palindrome(width):
    low = random.getrandbits(width // 2 + 1) | 1
    return low | int(f"{low:0{width + 1}b}"[::-1], 2)


# Both kinds often have ties, and some of those go by the batches of a large filter.
random.seed(1)
reports = b""
for _ in range(300):
    width = random.randint(48, 64)
    check = f"{width}:{random.choice([fire_code, palindrome])(width) ^ 1 << width:#x}"
    reports += measured(["-m", random.choice(["1G", "4G", "16G"]), "-l", "8B", check], SLACK * dense)[0]

assert digest(reports) == "da1d4443143946fb"
