#!/usr/bin/env python3
# Checks what the built program prints against exact fractions and the textbook formulas.
# Random histories archive random temperatures, and every printed reading or sum is sent through again.
# What `values` lists is compared with sending every reading near its window through the history.
import csv
import functools
import io
import math
import os
import random
import re
import subprocess
from decimal import Decimal
from fractions import Fraction

# Each scale's degrees for one Celsius degree, and its reading where water freezes.
SCALES = {"C": (1, 0), "F": (Fraction(9, 5), 32), "R": (Fraction(4, 5), 0), "K": (1, Fraction("273.15"))}
HALF = Fraction(1, 2)
ROUNDINGS = {
    "": lambda x: math.floor(x + HALF) if x >= 0 else math.ceil(x - HALF),
    "half-up": lambda x: math.floor(x + HALF),
    "half-down": lambda x: math.ceil(x - HALF),
    "half-even": round,
    "truncate": math.trunc,
    "floor": math.floor,
    "ceiling": math.ceil,
}


def convert(degrees, source, target):
    celsius = (degrees - SCALES[source][1]) / SCALES[source][0]
    return celsius * SCALES[target][0] + SCALES[target][1]


def parse_step(step):
    amount, _, rounding = step.partition(":")
    return Fraction(amount[:-1]), amount[-1], None if step[0] in "+-" else ROUNDINGS[rounding]


# The first step, how many of its readings are averaged, and the later steps.
@functools.cache
def parse(history):
    first, *later = history.split("/")
    count = int(later.pop(0).removeprefix("mean")) if "mean" in history else 1
    return parse_step(first), count, [parse_step(step) for step in later]


def total_correction(history, scale):
    _, _, later = parse(history)
    return sum(size / SCALES[source][0] * SCALES[scale][0] for size, source, rounding in later if not rounding)


def send(history, total):
    (_, scale, _), count, later = parse(history)
    degrees = total / count
    for size, target, rounding in later:
        degrees, scale = convert(degrees, scale, target), target
        degrees = rounding(degrees / size) * size if rounding else degrees + size
    return degrees


def archive(history, truths, scale):
    (size, target, rounding), _, _ = parse(history)
    error = total_correction(history, scale)
    return send(history, sum(rounding(convert(truth - error, scale, target) / size) * size for truth in truths))


# Days with this true mean, which between them give each sum that it can have. A day has up to
# `on_mark` temperatures on a mark, more just beside a mark or a halfway point, and a last one that
# makes up the mean.
def days_with_mean(history, mean, scale, on_mark):
    (size, source, _), count, _ = parse(history)
    zero = convert(Fraction(0), source, scale) + total_correction(history, scale)
    pitch = size / SCALES[source][0] * SCALES[scale][0]
    nudge = Fraction(1, 10**15)
    for offset in [HALF - nudge, nudge - HALF, 1 - nudge, nudge - 1]:
        others = [zero if at < on_mark else zero + offset * pitch for at in range(count - 1)]
        yield others + [mean * count - sum(others)]


def random_history(rng, archive_scale):
    scales = rng.choices(list(SCALES), k=rng.randrange(3)) + [archive_scale]
    sizes = ["0.01", "0.1", "0.1", "0.125", "0.25", "0.5", "1", "1", "2"]
    return "/".join(f"{rng.choice(sizes)}{scale}:{rng.choice(list(ROUNDINGS))}".rstrip(":") for scale in scales)


def averaged_or_corrected_history(rng, archive_scale):
    history, *later = random_history(rng, archive_scale).split("/")
    if later and "truncate" not in history and rng.random() < 0.75:
        history += f"/mean{rng.choice([2, 3, 7, rng.randint(2, 24)])}"
    for step in later:
        for _ in range(rng.choice([0, 0, 1, 2])):
            history += f"/{rng.choice('+-')}{rng.choice(['0.000001', '0.05', '0.3', '0.5'])}{rng.choice(list(SCALES))}"
        history += f"/{step}"
    return history


def check_readings(offer, value):
    readings, history = offer.split(" by ")
    (size, scale, _), count, _ = parse(history)
    assert readings.startswith("sum ") == (count > 1), offer
    ends = readings.removeprefix("sum ").split(" to ")
    assert all(end[-1] == scale for end in ends), offer
    first, last = Fraction(ends[0][:-1]), Fraction(ends[-1][:-1])
    assert first <= last and first % size == 0 and last % size == 0, offer
    for number in range(first // size - 1, last // size + 2):
        total = number * size
        assert (send(history, total) == value) == (first <= total <= last), (offer, value)
    return history


def check_narrowest(low, high, histories, value, scale):
    # Printing widens a range by at most a thousandth, and no history's range here is as narrow.
    inside = Fraction(1, 1000) + Fraction(1, 10**9)
    for end in [Fraction(low) + inside, Fraction(high) - inside]:
        assert any(
            archive(history, day, scale) == value
            for on_mark in range(24)
            for history in histories
            for day in days_with_mean(history, end, scale, on_mark)
        ), (low, high, histories, value)


def check_margin(text, low, high, value):
    assert re.fullmatch(r"\d+\.\d{3}", text), text
    margin = Fraction(text)
    for tried in [margin, margin - Fraction(1, 1000)]:
        holds_range = value - tried <= Fraction(low) and Fraction(high) <= value + tried
        assert holds_range == (tried == margin), (text, low, high, value)
    return margin


def read_table(command, texts):
    output = subprocess.run(command, input="\n".join(texts), capture_output=True, text=True, check=True).stdout
    return list(csv.DictReader(io.StringIO(output)))


def check_station(rng, make_history):
    scale = rng.choice(list(SCALES))
    histories = [make_history(rng, scale) for _ in range(3)]

    # Twentieths of a degree are often ties, and sevenths fall between the program's ticks.
    cases = []
    for history in histories:
        for _ in range(15):
            _, count, _ = parse(history)
            day = [
                convert(Fraction(rng.randint(-420, 420), rng.choice([7, 20, 140])), rng.choice("CFR"), scale)
                for _ in range(count)
            ]
            cases.append((history, sum(day) / count, archive(history, day, scale)))

    texts = [str(Decimal(value.numerator) / value.denominator) for _, _, value in cases]
    command = [os.environ["PROGRAM"], "readings", "-"] + [f"--history={each}" for each in histories]
    rows = read_table(command, texts)
    assert [row["archived"] for row in rows] == texts

    for row, (history, truth, value) in zip(rows, cases):
        offered = [check_readings(offer, value) for offer in row["readings"].split(" | ")]
        assert Fraction(row["outer_low"]) <= truth <= Fraction(row["outer_high"]), (history, truth, row)
        check_narrowest(row["low"], row["high"], offered, value, scale)
        check_narrowest(row["outer_low"], row["outer_high"], histories, value, scale)
        if history in offered:
            assert Fraction(row["low"]) <= truth <= Fraction(row["high"]), (history, truth, row)

    with_margins = read_table(command + ["--plus-minus"], texts)
    for row, (_, truth, value) in zip(with_margins, cases):
        margin = check_margin(row.pop("plus_minus"), row["low"], row["high"], value)
        outer_margin = check_margin(row.pop("outer_plus_minus"), row["outer_low"], row["outer_high"], value)
        assert margin <= outer_margin and abs(truth - value) <= outer_margin, (truth, row)
    assert with_margins == rows


def check_values(rng, make_history):
    scale = rng.choice(list(SCALES))
    history = make_history(rng, scale)
    low = Decimal(rng.randint(-30, 30)) / 10
    high = low + Decimal(rng.randint(0, 30)) / 10
    command = [os.environ["PROGRAM"], "values", f"--history={history}", f"--from={low}", f"--to={high}"]
    heading, *lines, footer = subprocess.run(command, capture_output=True, text=True, check=True).stdout.splitlines()
    assert heading == history

    # No step moves a temperature by more than its size, nor is any scale's degree three of another's.
    (size, first_scale, _), count, later = parse(history)
    reach = 3 * (size + sum(abs(step[0]) for step in later))
    ends = [Fraction(low) - reach, Fraction(high) + reach]
    first, last = (convert(end, scale, first_scale) * count // size for end in ends)
    produced = {send(history, number * size) for number in range(first, last + 1)}
    expected = sorted(value for value in produced if Fraction(low) <= value <= Fraction(high))

    listed = [line.strip().split(f"{scale}  from ") for line in lines]
    assert [Fraction(value) for value, _ in listed] == expected, command
    for value, readings in listed:
        check_readings(f"{readings} by {history}", Fraction(value))

    absent = [digit for digit in "0123456789" if not any(value.endswith(digit) for value, _ in listed)]
    assert footer == f"  Final digits that never appear: {' '.join(absent) or 'none'}", command


for seed in range(100):
    for make_history in [random_history, averaged_or_corrected_history]:
        check_station(random.Random(seed), make_history)
        check_values(random.Random(seed), make_history)
