#!/usr/bin/env python3
# Checks that a regular polynomial, which is cheap in hardware, takes about as long as a dense one.
# It compares processor times on one core, so a slow or busy machine doesn't matter.
import os
import subprocess

JONES = "64:0xAD93D23594C93659"

# Leaving a search to the plain meeting takes from 30 to 100 times as long.
SLACK = 8


def seconds(arguments):
    command = [os.environ["PROGRAM"], *arguments]
    process = subprocess.Popen(command, env=os.environ | {"STET_CORES": "1"}, stdout=subprocess.DEVNULL)
    _, status, usage = os.wait4(process.pid, 0)
    assert status == 0, f"{arguments} ended with status {status}"
    return usage.ru_utime + usage.ru_stime


def expect_usual_time(options, candidates):
    usual = seconds([*options, JONES])
    for candidate in candidates:
        taken = seconds([*options, candidate])
        assert taken <= SLACK * usual, f"{candidate} took {taken:.1f} s, and a dense check {usual:.1f} s"


expect_usual_time(["-l", "4000B"], ["x^64+x^8+x^5+x^4+x^3+x^2+1", "64:0x566B1"])
