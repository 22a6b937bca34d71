#!/usr/bin/env python3
"""Runs the built program, $PROGRAM, on millions of lines, and checks it against a plain pass."""
import collections
import itertools
import os
import random
import re
import string
import subprocess
import sys

sys.dont_write_bytecode = True
import balance
import soak

FINDING = re.compile(r"^Finding \d+: .*\n((?:  .*\n)+)", re.MULTILINE)


def symbol(byte):
    for members, shown in [(string.digits, "9"), (string.ascii_uppercase, "A"),
                           (string.ascii_lowercase, "a"), *zip(" _#\t\r\n", "_UHTRN")]:
        if chr(byte) in members:
            return shown
    return chr(byte) if chr(byte) in string.punctuation else "C" if byte < 128 else "X"


SYMBOLS = "".join(map(symbol, range(256))).encode()


def run(exit_code, *args, stdin=b""):
    done = subprocess.run([os.environ["PROGRAM"], *args], input=stdin, capture_output=True)
    assert (done.returncode, done.stderr) == (exit_code, b""), (args, done.returncode, done.stderr)
    return done.stdout.decode("ascii")


def survey(lines):
    """Checks the counts and each finding's line, and returns the findings by shape."""
    capture = b"".join(lines)
    with open("capture", "wb") as file:
        file.write(capture)

    counts, firsts, offset = collections.Counter(), {}, 0
    for number, line in enumerate(lines, 1):
        shape = line.translate(SYMBOLS).decode()
        counts[shape] += 1
        firsts.setdefault(shape, (line, offset, number))
        offset += len(line)

    listed = run(0, "--shapes", "capture")
    assert listed == "".join(f"{shape}  # {count}\n" for shape, count in counts.most_common())

    report = run(1, "capture")
    assert run(1, stdin=capture) == report
    findings = {}
    for rows in FINDING.findall(report):
        finding = {row[:19].strip(): row[19:] for row in rows.splitlines()}
        line, offset, number = firsts[finding["shape"]]
        shown = finding["first line"][1:-1].encode().decode("unicode_escape")
        assert shown == line.decode("latin-1")
        assert finding["found at"] == f"offset {offset}, line {number}"
        findings[finding["shape"]] = finding

    rare_lines = -(-len(lines) // 10_000)
    assert set(findings) == {shape for shape, count in counts.items() if count <= rare_lines}

    with open("approved", "w") as file:
        file.write(listed)
    assert run(0, "--approved", "approved", "capture").endswith("\n0 findings.\n")
    return findings


def lines_of(capture):
    return re.findall(rb"[^\n]*\n|[^\n]+", capture)


def summary(finding):
    return finding["slip"], [row for row, text in finding.items() if text.startswith("coincides")]


def event_rows(report):
    return report[report.index("\nevent  "):]


# Each of the firmware's faults is found, explained, and tied to the event that sets it off.
faults = survey(list(balance.lines(3_000_000)))
found = {shape: summary(finding) for shape, finding in faults.items()}
assert found == {
    "AA,___+99.999_a_RN": ("a plus sign moved from column 4 to 7", ["crossing zero"]),
    "AA,+___99999_a_RN": ("a point is missing at column 10", ["changing range"]),
    "AA,+___99999_aaRN": ("a point is missing at column 11", ["changing range"]),
    "AA,+___99.999_aaaRN": ("a small letter is extra at column 17", ["switching units"]),
    "AA,+___99AA,+___99.999_aaRN": ("it follows 9 bytes of a line that never ended", []),
    "AX,-____9.999_a_RN": ("a capital became a non-ASCII byte at column 2", []),
}, found

# A soak test flickers at zero, and a bad cable gives it thousands of rare shapes.
for is_dated in [False, True]:
    survey(lines_of(b"".join(soak.rounds(1_000_000, is_dated, garbled_one_in=500))))

# A marked last place, and a temperature outside the reading's columns, change no event.
weights = [line[:-2] for line in itertools.islice(soak.readings(random.Random(3)), 1_000_000)]
events = event_rows(run(0, "--rare", "0", stdin=b"\n".join(weights)))
for mark in [b"[%c]", b"/%c"]:
    capture = b"".join(line[:12] + mark % line[12] + line[13:] + b"  21.5 C\n" for line in weights)
    with open("capture", "wb") as file:
        file.write(capture)
    report = run(0, "--rare", "0", "--reading", "4-18", "capture")
    assert run(0, "--rare", "0", "--reading", "4-18", stdin=capture) == report
    assert event_rows(report) == events, report

# A wrong baud rate gives noise, and a wrong line ending gives one line that's longer than a piece.
survey(lines_of(random.Random(2).randbytes(3_000_000)))
survey([b"+1.5 g\r" * 500_000])
