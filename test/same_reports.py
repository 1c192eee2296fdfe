#!/usr/bin/env python3
# Runs the built program on large loads, with all cores and with one. The digests are of the reports
# that it printed when every search was the plain meeting, on one candidate at a time.
import hashlib

from harness import ECMA, ISO, JONES, LONGEST, digest, every_16, report


def drawn(width, count):
    numbers = [int.from_bytes(hashlib.sha256(f"{width} {i}".encode()).digest()[:8], "big") for i in range(count)]
    return [f"{width}:{number >> (64 - width) | 1:#x}" for number in numbers]


LOADS = {
    "16 bits": ["-l", "8B,64B,256B", *every_16()],
    "24 bits": ["-l", "8B,64B,256B", *drawn(24, 2000)],
    "32 bits": ["-l", "64B,576B,1500B,9000B", *drawn(32, 300)],
    "64 bits": ["-l", "64B,576B,1500B", ECMA, JONES],
    "40 bits": ["-l", "64B:9,1500B", *drawn(40, 30)],
    "every width": ["-m", "300K", "-l", f"100,{LONGEST}", *[drawn(width, 1)[0] for width in range(1, 65)], ISO],
}

DIGESTS = {
    "16 bits": "6c7952d2e7cf125b",
    "24 bits": "1001dff38e8f7dda",
    "32 bits": "99f9d9a23795c18f",
    "64 bits": "30ce2b39878b8f5d",
    "40 bits": "84bd8e29e60e9646",
    "every width": "478786ac314b8731",
}

for name, arguments in LOADS.items():
    for cores in [None, 1]:
        assert digest(report(arguments, cores)) == DIGESTS[name], (name, cores)
