"""Makes up a soak test's capture: python3 soak.py LINES [--dated] [--garbled ONE_IN] > capture

The balance is loaded or unloaded every few hundred lines, and rests at zero for half of the time,
with its last digit flickering. Its firmware misplaces a sign now and then, and its cable garbles a
byte or two. The readings repeat after a million lines, but the faults don't.
"""
import argparse
import datetime
import itertools
import random
import sys

ROUND_LINES = 1_000_000
FINE_RANGE_MG = 60_000
MG_PER_UNIT = {"g ": 1000, "ct": 200, "oz": 28_350}


def readings(rng):
    milligrams, unit = 0, "g "
    for is_loaded in itertools.cycle([False, True]):
        target = int(is_loaded * rng.choice([-0.2, 1, 1, 1]) * 10 ** rng.uniform(2.5, 5.5))
        if rng.random() < 0.02:
            unit = rng.choice(list(MG_PER_UNIT))
        for _ in range(rng.randint(100, 700)):
            milligrams = target + int((milligrams - target) * 0.6)
            places = 3 if abs(milligrams) <= FINE_RANGE_MG else 2
            flicker = rng.choice([-1, 0, 0, 0, 0, 1])
            steps = round(milligrams / MG_PER_UNIT[unit] * 10**places) + flicker
            status = "ST" if milligrams == target else "US"
            sign = "-" if steps < 0 else "+"
            yield f"{status},{sign}{abs(steps) / 10**places:9.{places}f} {unit}\r\n".encode()


def stamp(number):
    moment = datetime.datetime(2027, 1, 4) + datetime.timedelta(milliseconds=100 * number)
    return moment.isoformat(" ", "milliseconds").encode() + b" "


def misplace_sign(line):
    head, sign, tail = line[:-15], line[-15:-14], line[-14:]
    number = tail.lstrip()
    return head + tail[:-len(number)] + sign + number


def garble(line, rng):
    garbled = bytearray(line)
    for _ in range(rng.randint(1, 2)):
        garbled[rng.randrange(len(line))] = rng.randrange(256)
    return bytes(garbled)


def rounds(count, is_dated=False, garbled_one_in=50_000):
    """Yields the capture in pieces."""
    rng = random.Random(1)
    clean = list(itertools.islice(readings(rng), min(count, ROUND_LINES)))
    if is_dated:
        clean = [stamp(number) + line for number, line in enumerate(clean)]

    for done in range(0, count, ROUND_LINES):
        lines = clean[:count - done]
        for at in rng.sample(range(len(lines)), len(lines) // 15_000):
            lines[at] = misplace_sign(lines[at])
        for at in rng.sample(range(len(lines)), len(lines) // garbled_one_in):
            lines[at] = garble(lines[at], rng)
        yield b"".join(lines)


if __name__ == "__main__":
    parser = argparse.ArgumentParser()
    parser.add_argument("lines", type=int)
    parser.add_argument("--dated", action="store_true")
    parser.add_argument("--garbled", type=int, default=50_000, metavar="ONE_IN")
    args = parser.parse_args()
    sys.stdout.buffer.writelines(rounds(args.lines, args.dated, args.garbled))
