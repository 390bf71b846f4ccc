#!/usr/bin/env python3
# Checks what the built program prints against exact fractions and the textbook formulas.
# Random histories archive random temperatures, and every printed reading is sent through again.
# What `values` lists is compared with sending every reading near its window through the history.
import csv
import io
import math
import os
import random
import subprocess
from decimal import Decimal
from fractions import Fraction

# Each scale's degrees for one Celsius degree, and its reading where water freezes.
SCALES = {"C": (1, 0), "F": (Fraction(9, 5), 32), "R": (Fraction(4, 5), 0), "K": (1, Fraction("273.15"))}
HALF = Fraction(1, 2)
ROUNDINGS = {
    "": lambda x: math.floor(x + HALF) if x >= 0 else math.ceil(x - HALF),
    "half-up": lambda x: math.floor(x + HALF),
    "half-down": lambda x: math.ceil(x - HALF),
    "half-even": round,
    "truncate": math.trunc,
    "floor": math.floor,
    "ceiling": math.ceil,
}


def convert(degrees, source, target):
    celsius = (degrees - SCALES[source][1]) / SCALES[source][0]
    return celsius * SCALES[target][0] + SCALES[target][1]


def steps_of(history):
    for step in history.split("/"):
        amount, _, rounding = step.partition(":")
        yield Fraction(amount[:-1]), amount[-1], ROUNDINGS[rounding]


def archive(history, degrees, scale):
    for size, target, rounding in steps_of(history):
        degrees, scale = rounding(convert(degrees, scale, target) / size) * size, target
    return degrees


def random_history(rng, archive_scale):
    scales = rng.choices(list(SCALES), k=rng.randrange(3)) + [archive_scale]
    sizes = ["0.01", "0.1", "0.1", "0.125", "0.25", "0.5", "1", "1", "2"]
    return "/".join(f"{rng.choice(sizes)}{scale}:{rng.choice(list(ROUNDINGS))}".rstrip(":") for scale in scales)


def check_readings(offer, value):
    readings, history = offer.split(" by ")
    size, scale, _ = next(steps_of(history))
    ends = readings.split(" to ")
    assert all(end[-1] == scale for end in ends), offer
    first, last = Fraction(ends[0][:-1]), Fraction(ends[-1][:-1])
    assert first <= last and first % size == 0 and last % size == 0, offer
    for number in range(first // size - 1, last // size + 2):
        reading = number * size
        assert (archive(history, reading, scale) == value) == (first <= reading <= last), (offer, value)
    return history


def check_narrowest(low, high, histories, value, scale):
    # Printing widens a range by at most a thousandth, and no history's range here is as narrow.
    inside = Fraction(1, 1000) + Fraction(1, 10**9)
    for end in [Fraction(low) + inside, Fraction(high) - inside]:
        assert any(archive(history, end, scale) == value for history in histories), (low, high, histories, value)


def check_station(rng):
    scale = rng.choice(list(SCALES))
    histories = [random_history(rng, scale) for _ in range(3)]

    # Twentieths of a degree are often ties, and sevenths fall between the program's ticks.
    cases = []
    for history in histories:
        for _ in range(15):
            truth = convert(Fraction(rng.randint(-420, 420), rng.choice([7, 20, 140])), rng.choice("CFR"), scale)
            cases.append((history, truth, archive(history, truth, scale)))

    texts = [str(Decimal(value.numerator) / value.denominator) for _, _, value in cases]
    command = [os.environ["PROGRAM"], "readings", "-"] + [f"--history={each}" for each in histories]
    output = subprocess.run(command, input="\n".join(texts), capture_output=True, text=True, check=True).stdout
    rows = list(csv.DictReader(io.StringIO(output)))
    assert [row["archived"] for row in rows] == texts

    for row, (history, truth, value) in zip(rows, cases):
        offered = [check_readings(offer, value) for offer in row["readings"].split(" | ")]
        assert Fraction(row["outer_low"]) <= truth <= Fraction(row["outer_high"]), (history, truth, row)
        check_narrowest(row["low"], row["high"], offered, value, scale)
        check_narrowest(row["outer_low"], row["outer_high"], histories, value, scale)
        if history in offered:
            assert Fraction(row["low"]) <= truth <= Fraction(row["high"]), (history, truth, row)


def check_values(rng):
    scale = rng.choice(list(SCALES))
    history = random_history(rng, scale)
    low = Decimal(rng.randint(-30, 30)) / 10
    high = low + Decimal(rng.randint(0, 30)) / 10
    command = [os.environ["PROGRAM"], "values", f"--history={history}", f"--from={low}", f"--to={high}"]
    heading, *lines, footer = subprocess.run(command, capture_output=True, text=True, check=True).stdout.splitlines()
    assert heading == history

    # Three steps of at most 2 degrees move a temperature by less than 15 on any scale.
    size, first_scale, _ = next(steps_of(history))
    first, last = (convert(Fraction(end), scale, first_scale) // size for end in [low - 15, high + 15])
    produced = {archive(history, number * size, first_scale) for number in range(first, last + 1)}
    expected = sorted(value for value in produced if Fraction(low) <= value <= Fraction(high))

    listed = [line.strip().split(f"{scale}  from ") for line in lines]
    assert [Fraction(value) for value, _ in listed] == expected, command
    for value, readings in listed:
        check_readings(f"{readings} by {history}", Fraction(value))

    absent = [digit for digit in "0123456789" if not any(value.endswith(digit) for value, _ in listed)]
    assert footer == f"  Final digits that never appear: {' '.join(absent) or 'none'}", command


for seed in range(100):
    check_station(random.Random(seed))
    check_values(random.Random(seed))
