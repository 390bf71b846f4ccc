#!/usr/bin/env python3
# Checks what the built program prints against exact fractions and the textbook formulas.
# Random histories archive random temperatures, and every printed reading is sent through again.
import csv
import io
import math
import os
import random
import subprocess
from decimal import Decimal
from fractions import Fraction

# Each scale's degrees for one Celsius degree, and its reading where water freezes.
SCALES = {"C": (1, 0), "F": (Fraction(9, 5), 32), "R": (Fraction(4, 5), 0), "K": (1, Fraction("273.15"))}
HALF = Fraction(1, 2)
ROUNDINGS = {
    "": lambda x: math.floor(x + HALF) if x >= 0 else math.ceil(x - HALF),
    "half-up": lambda x: math.floor(x + HALF),
    "half-down": lambda x: math.ceil(x - HALF),
    "half-even": round,
    "truncate": math.trunc,
    "floor": math.floor,
    "ceiling": math.ceil,
}


def convert(degrees, source, target):
    celsius = (degrees - SCALES[source][1]) / SCALES[source][0]
    return celsius * SCALES[target][0] + SCALES[target][1]


def steps_of(history):
    for step in history.split("/"):
        amount, _, rounding = step.partition(":")
        yield Fraction(amount[:-1]), amount[-1], ROUNDINGS[rounding]


def archive(history, degrees, scale):
    for size, target, rounding in steps_of(history):
        degrees, scale = rounding(convert(degrees, scale, target) / size) * size, target
    return degrees


def random_history(rng, archive_scale):
    scales = rng.choices(list(SCALES), k=rng.randrange(3)) + [archive_scale]
    sizes = ["0.01", "0.1", "0.1", "0.125", "0.25", "0.5", "1", "1", "2"]
    return "/".join(f"{rng.choice(sizes)}{scale}:{rng.choice(list(ROUNDINGS))}".rstrip(":") for scale in scales)


def check_readings(offer, value):
    readings, history = offer.split(" by ")
    size, scale, _ = next(steps_of(history))
    ends = readings.split(" to ")
    assert all(end[-1] == scale for end in ends), offer
    first, last = Fraction(ends[0][:-1]), Fraction(ends[-1][:-1])
    assert first <= last and first % size == 0 and last % size == 0, offer
    for number in range(first // size - 1, last // size + 2):
        reading = number * size
        assert (archive(history, reading, scale) == value) == (first <= reading <= last), (offer, value)
    return history


def check_station(rng):
    scale = rng.choice(list(SCALES))
    histories = [random_history(rng, scale) for _ in range(3)]

    # Twentieths of a degree are often ties, and sevenths fall between the program's ticks.
    cases = []
    for history in histories:
        for _ in range(15):
            truth = convert(Fraction(rng.randint(-420, 420), rng.choice([7, 20, 140])), rng.choice("CFR"), scale)
            cases.append((history, truth, archive(history, truth, scale)))

    texts = [str(Decimal(value.numerator) / value.denominator) for _, _, value in cases]
    command = [os.environ["PROGRAM"], "readings", "-"] + [f"--history={each}" for each in histories]
    output = subprocess.run(command, input="\n".join(texts), capture_output=True, text=True, check=True).stdout
    rows = list(csv.DictReader(io.StringIO(output)))
    assert [row["archived"] for row in rows] == texts

    for row, (history, truth, value) in zip(rows, cases):
        offered = [check_readings(offer, value) for offer in row["readings"].split(" | ")]
        assert Fraction(row["outer_low"]) <= truth <= Fraction(row["outer_high"]), (history, truth, row)
        if history in offered:
            assert Fraction(row["low"]) <= truth <= Fraction(row["high"]), (history, truth, row)


for seed in range(100):
    check_station(random.Random(seed))
