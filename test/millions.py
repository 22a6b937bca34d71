#!/usr/bin/env python3
"""Runs the built program, $PROGRAM, on millions of lines, and checks it against a plain pass."""
import collections
import itertools
import os
import random
import re
import string
import subprocess
import sys

sys.dont_write_bytecode = True
import balance
import soak

FINDING = re.compile(r"^Finding \d+: .*\n((?:  .*\n)+)", re.MULTILINE)
FAULT = re.compile(r"^Fault \d+: (.*)\n((?:  .*\n)+)", re.MULTILINE)
EVENTS = ["crossing zero", "changing range", "switching units"]


def symbol(byte):
    for members, shown in [(string.digits, "9"), (string.ascii_uppercase, "A"),
                           (string.ascii_lowercase, "a"), *zip(" _#\t\r\n", "_UHTRN")]:
        if chr(byte) in members:
            return shown
    return chr(byte) if chr(byte) in string.punctuation else "C" if byte < 128 else "X"


SYMBOLS = "".join(map(symbol, range(256))).encode()


def run(exit_code, *args, stdin=b""):
    done = subprocess.run([os.environ["PROGRAM"], *args], input=stdin, capture_output=True)
    assert (done.returncode, done.stderr) == (exit_code, b""), (args, done.returncode, done.stderr)
    return done.stdout.decode("ascii")


def by_label(rows):
    return {row[:19].strip(): row[19:] for row in rows.splitlines()}


def counted(count, noun):
    return f"{count:,} {noun}{'s' * (count != 1)}"


def coinciding(rows):
    return [event for event in EVENTS if rows[event].startswith("coincides")]


def fault_name(finding):
    if any(slip.endswith("a line that never ended") for slip in finding["slips"]):
        return "a line never ended"
    usual = finding["slipped from"].split()[0] if finding["slips"] else ""
    if len(re.findall("[CX]", finding["shape"])) > len(re.findall("[CX]", usual)):
        return "stray bytes"
    columns = r" at (column )?\d+| from column \d+ to \d+"
    return re.sub(columns, "", " and ".join(finding["slips"])) or "unexplained"


def check_faults(report, findings, numbers):
    """Gathers the findings by the words that they're reported in, and expects the same faults."""
    by_name = collections.defaultdict(list)
    for number, (shape, finding) in enumerate(findings.items(), 1):
        count = len(numbers[shape])
        row = (f"  finding {number:<9}{counted(count, 'line')}  {finding['found at']}"
               f"  {finding['first line']}")
        row += "".join(f"  coincides with {event}" for event in coinciding(finding))
        by_name[fault_name(finding)].append((-count, numbers[shape], row))

    assert report.endswith(f"\n{counted(len(findings), 'finding')} in "
                           f"{counted(len(by_name), 'fault')}.\n")
    ranks = []
    for heading, rows in FAULT.findall(report):
        name = heading.rpartition(" (")[0]
        members = sorted(by_name.pop(name))
        lines = sorted(number for member in members for number in member[1])
        size = f"{counted(len(lines), 'line')} in {counted(len(members), 'shape')}"
        assert heading == f"{name} ({size})"
        assert rows.splitlines()[4:] == [member[2] for member in members]

        # Up to two windows of other lines may lie within a burst.
        starts = [line for before, line in zip([-7, *lines], lines) if line - before > 7]
        shown = starts if len(starts) <= 6 else [*starts[:3], "...", *starts[-3:]]
        fault = by_label(rows)
        assert fault["bursts at line"] == ", ".join(map(str, shown))
        is_first = coinciding(fault) or re.search("(plus|minus) sign moved", name)
        ranks.append((name == "stray bytes", not is_first, -len(lines), lines[0]))

    assert not by_name and ranks == sorted(ranks)


def survey(lines, suspects=()):
    """Checks the counts, each finding's line and the faults, and returns the findings by shape."""
    capture = b"".join(lines)
    with open("capture", "wb") as file:
        file.write(capture)

    with open("suspects", "w") as file:
        file.write("\n".join(suspects))
    options = ["--suspect", "suspects"] if suspects else []

    numbers, firsts, offset = collections.defaultdict(list), {}, 0
    for number, line in enumerate(lines, 1):
        shape = line.translate(SYMBOLS).decode()
        numbers[shape].append(number)
        firsts.setdefault(shape, (line, offset, number))
        offset += len(line)

    counts = collections.Counter({shape: len(found) for shape, found in numbers.items()})
    listed = run(0, *options, "--shapes", "capture")
    assert listed == "".join(f"{shape}  # {count}\n" for shape, count in counts.most_common())

    report = run(1, *options, "capture")
    assert run(1, *options, stdin=capture) == report
    findings = {}
    for rows in FINDING.findall(report):
        finding = by_label(rows)
        finding["slips"] = re.findall(r"^  slip  +(.*)", rows, re.MULTILINE)
        line, offset, number = firsts[finding["shape"]]
        shown = finding["first line"][1:-1].encode().decode("unicode_escape")
        assert shown == line.decode("latin-1")
        assert finding["found at"] == f"offset {offset}, line {number}"
        findings[finding["shape"]] = finding

    rare_lines = -(-len(lines) // 10_000)
    assert set(findings) == {
        shape for shape, count in counts.items() if count <= rare_lines or shape in suspects}

    gathered = run(1, *options, "--faults", "capture")
    assert run(1, *options, "--faults", stdin=capture) == gathered
    assert gathered.split("\nFault 1: ")[0] == report.split("\nFinding 1: ")[0]
    check_faults(gathered, findings, numbers)

    with open("approved", "w") as file:
        file.write(listed)
    assert run(0, *options, "--approved", "approved", "capture").endswith("\n0 findings.\n")
    return findings


def lines_of(capture):
    return re.findall(rb"[^\n]*\n|[^\n]+", capture)


def summary(finding):
    return finding["slip"], coinciding(finding)


def event_rows(report):
    return report[report.index("\nevent  "):]


# Each of the firmware's faults is found, explained, and tied to the event that sets it off.
faults = survey(list(balance.lines(3_000_000)))
found = {shape: summary(finding) for shape, finding in faults.items()}
assert found == {
    "AA,___+99.999_a_RN": ("a plus sign moved from column 4 to 7", ["crossing zero"]),
    "AA,+___99999_a_RN": ("a point is missing at column 10", ["changing range"]),
    "AA,+___99999_aaRN": ("a point is missing at column 11", ["changing range"]),
    "AA,+___99.999_aaaRN": ("a small letter is extra at column 17", ["switching units"]),
    "AA,+___99AA,+___99.999_aaRN": ("it follows 9 bytes of a line that never ended", []),
    "AX,-____9.999_a_RN": ("a capital became a non-ASCII byte at column 2", []),
}, found

# A soak test flickers at zero, and a bad cable gives it thousands of rare shapes.
for is_dated in [False, True]:
    survey(lines_of(b"".join(soak.rounds(1_000_000, is_dated, garbled_one_in=500))))

# A sign that's misplaced in one line of 500 has common shapes, which are findings once suspected.
clean = list(itertools.islice(soak.readings(random.Random(3)), 1_000_000))
faulty = list(clean)
faulty[::500] = map(soak.misplace_sign, clean[::500])
wrong = collections.Counter(line.translate(SYMBOLS).decode() for line in faulty[::500])
assert max(wrong.values()) > len(faulty) / 10_000
suspected = survey(faulty, suspects=wrong)
assert {fault_name(suspected[shape]) for shape in wrong} == {
    "a plus sign moved", "a minus sign moved"}

# So is the commonest shape, which flickers with its twin at zero.
survey(clean, suspects=["AA,+____9.999_aaRN"])

# If every minus sign is misplaced, only the faulty lines show that the balance ever left zero.
dipping = ([b"+  0.00 g\n"] * 49_999 + [b"  -0.01 g\n"]) * 20
assert survey(dipping)["__-9.99_aN"]["crossing zero"].startswith("can't tell")

# It's no dip if the balance was below zero already, even a million lines earlier.
below = [b"-  5.00 g\n"] * 1_000 + [b"OL\n", b"Err\n"] * 500_000 + [b"  -0.01 g\n"]
assert survey(below)["__-9.99_aN"]["crossing zero"] == "no"

# A marked last place, and a temperature outside the reading's columns, change no event.
weights = [line[:-2] for line in clean]
events = event_rows(run(0, "--rare", "0", stdin=b"\n".join(weights)))
for mark in [b"[%c]", b"/%c"]:
    capture = b"".join(line[:12] + mark % line[12] + line[13:] + b"  21.5 C\n" for line in weights)
    with open("capture", "wb") as file:
        file.write(capture)
    report = run(0, "--rare", "0", "--reading", "4-18", "capture")
    assert run(0, "--rare", "0", "--reading", "4-18", stdin=capture) == report
    assert event_rows(report) == events, report

# A wrong baud rate gives noise, and a wrong line ending gives one line that's longer than a piece.
survey(lines_of(random.Random(2).randbytes(3_000_000)))
survey([b"+1.5 g\r" * 500_000])
