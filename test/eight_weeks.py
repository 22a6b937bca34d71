#!/usr/bin/env python3
"""Pipes eight weeks of readings, 50 million lines, through the built program, $PROGRAM."""
import os
import re
import subprocess
import sys

sys.dont_write_bytecode = True
import soak

REPEATS = 100
LINES = 500_000

[capture] = soak.rounds(LINES, garbled_one_in=LINES + 1)
values = [float(line[3:13].replace(b" ", b"")) for line in capture.splitlines()]
sides = [(value > 0) - (value < 0) for value in values]
crossings = sum(before != after for before, after in zip(sides, sides[1:]))
all_crossings = REPEATS * crossings + (REPEATS - 1) * (sides[-1] != sides[0])

# With no shape rare, every line is read for events.
command = [os.environ["PROGRAM"], "--rare", "0"]
with subprocess.Popen(command, stdin=subprocess.PIPE, stdout=subprocess.PIPE) as program:
    for _ in range(REPEATS):
        program.stdin.write(capture)
    report = program.communicate()[0].decode("ascii")

assert program.returncode == 0
assert report.startswith(f"{REPEATS * LINES:,} lines in "), report
assert re.search(rf"^crossing zero +{all_crossings:,} ", report, re.MULTILINE), report
