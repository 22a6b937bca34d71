"""Makes up what a balance with a faulty firmware prints: python3 balance.py LINES > capture

The balance weighs in grams or carats, with three decimal places up to 60 g and two above that.
"""
import itertools
import random
import sys

FINE_RANGE_MG = 60_000


def steady_lines(rng):
    """Yields each correct line, with the event that it's the first line after, if any."""
    milligrams, unit, last = 0, "g ", None
    while True:
        loads = [0, rng.randint(-900, 0), rng.randint(1, 200_000), rng.randint(1, 50_000)]
        target = rng.choice(loads)
        if rng.random() < 0.05:
            unit = "ct" if unit == "g " else "g "
        for _ in range(rng.randint(100, 1500)):
            milligrams = target + int((milligrams - target) * 0.6)
            places = 3 if abs(milligrams) <= FINE_RANGE_MG else 2
            value = milligrams / (1000 if unit == "g " else 200)
            status = "ST" if milligrams == target else "US"
            sign = "-" if value < 0 else "+"
            state = {"unit": unit, "range": places, "zero": (value > 0) - (value < 0)}
            event = next((name for name in state if last and state[name] != last[name]), None)
            last = state
            yield f"{status},{sign}{abs(value):9.{places}f} {unit}\r\n", event


def lines(count):
    """Yields `count` lines, with faults at the same places for any count of 500,000 or more."""
    events = {"zero": 0, "range": 0, "unit": 0, None: 0}
    for line, event in itertools.islice(steady_lines(random.Random(1)), count):
        events[event] += 1
        nth = (event, events[event])
        if nth == ("zero", 100):
            line = line[:3] + line[4:7] + line[3] + line[7:]  # the sign is printed late
        elif nth in (("range", 20), ("range", 60), ("range", 100)):
            line = line.replace(".", "")
        elif nth in (("unit", 5), ("unit", 10)):
            line = line[:14] + "gct\r\n"
        elif nth == (None, 123_456):
            line = line[:9] + line  # cut short, and joined to the next
        elif nth == (None, 345_678):
            line = line[:1] + "\xff" + line[2:]
        yield line.encode("latin-1")


if __name__ == "__main__":
    sys.stdout.buffer.writelines(lines(int(sys.argv[1])))
