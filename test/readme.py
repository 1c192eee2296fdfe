#!/usr/bin/env python3
# Checks that README.md's examples run as shown.
import pathlib
import re
import textwrap

from harness import first_table, report

readme = (pathlib.Path(__file__).parent.parent / "README.md").read_text()
examples = re.findall(r"^    \$ tmp/crcpick (.*)\n((?:\n*    .*\n)+)", readme, re.MULTILINE)
assert examples and len(examples) == readme.count("$ tmp/crcpick")
for command, shown in examples:
    printed, shown = report(command.split()), textwrap.dedent(shown)
    assert printed.endswith(shown[3:]) if shown.startswith("...\n") else printed == shown, command

# It gives this as a larger cap that settles less.
for cap, row in [("304K", (23, 130, 7, "8-11")), ("356K", (101, 8814, 5, "6-11"))]:
    table = first_table(report(["-m", cap, "-l", "1500B", "40:0x8AF6F22F41"]))
    assert row in [found[:4] for found in table], table
