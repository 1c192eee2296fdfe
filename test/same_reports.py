#!/usr/bin/env python3
# Runs the built program on large loads, with all cores and with one. The digests are of the reports
# that it printed when every search was the plain meeting, on one candidate at a time.
import hashlib
import os
import subprocess

LONGEST = str(1 << 60)
JONES, ECMA, ISO = "64:0xAD93D23594C93659", "64:0x42F0E1EBA9EA3693", "64:0x1B"


def drawn(width, count):
    numbers = [int.from_bytes(hashlib.sha256(f"{width} {i}".encode()).digest()[:8], "big") for i in range(count)]
    return [f"{width}:{number >> (64 - width) | 1:#x}" for number in numbers]


LOADS = {
    "16 bits": ["-l", "8B,64B,256B", *[f"16:{taps:#x}" for taps in range(1, 1 << 16, 2)]],
    "24 bits": ["-l", "8B,64B,256B", *drawn(24, 2000)],
    "32 bits": ["-l", "64B,576B,1500B,9000B", *drawn(32, 300)],
    "64 bits": ["-l", "64B,576B,1500B", ECMA, JONES],
    "40 bits": ["-l", "64B:9,1500B", *drawn(40, 30)],
    "every width": ["-m", "300K", "-l", f"100,{LONGEST}", *[drawn(width, 1)[0] for width in range(1, 65)], ISO],
}

DIGESTS = {
    "16 bits": "6c7952d2e7cf125b",
    "24 bits": "1001dff38e8f7dda",
    "32 bits": "99f9d9a23795c18f",
    "64 bits": "30ce2b39878b8f5d",
    "40 bits": "84bd8e29e60e9646",
    "every width": "478786ac314b8731",
}

for name, arguments in LOADS.items():
    for cores in [{}, {"STET_CORES": "1"}]:
        run = subprocess.run([os.environ["PROGRAM"], *arguments], env=os.environ | cores, check=True, capture_output=True)
        assert hashlib.sha256(run.stdout).hexdigest()[:16] == DIGESTS[name], (name, cores)
