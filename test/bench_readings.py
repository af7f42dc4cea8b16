#!/usr/bin/env python3
"""Checks the built program's advice against the true narrowing, worked out in Python's fractions.

The readings are like those from a bench: narrow, far from zero, and up to eight at once.

Usage: bench_readings.py [SEED [ROUNDS]]
"""
import itertools
import math
from concurrent.futures import ThreadPoolExecutor
from decimal import Decimal
from fractions import Fraction

from helpers import check_retake, read_arguments, run

rng, rounds = read_arguments(default_count=1)
NAMES = "abcdefgh"

# An instrument's error, and each measurement's nominal value. An error only rises or only falls as
# any one measurement moves, so its extremes are at corners.
ERRORS = [
    ("a * b / c * d / e - 5", "10 0.1 100 1000 2"),  # a chain of ratios
    ("100 * ((a + b + c + d + e) / 5 - f) / f", "10 10 10 10 10 10"),  # a mean and a reference
    ("200 * (a - b) / (a + b)", "10 10"),  # a percent difference
    ("e * (a / (a + b) - c / (c + d))", "350 350 350 350 5"),  # a bridge
    ("d + (a - b) * (e - d) / (c - b) - 300", "12 4 20 100 500"),  # a 4 to 20 mA loop
    ("d + (a - b) * (e - d) / (c - b) - 100", "4 4 20 100 500"),  # the same, at its low end
    ("(1 + a * (c - 20)) / (1 + b * (c - 20)) - 1", "11.5e-6 11.5e-6 20"),  # thermal expansion
    ("(a - b) / b - (c - d) / d", "1e7 1e7 1e7 1e7"),  # a frequency's drift
    ("(a - b) * (c - d) / b + (e - f) * (g - h) / f", "10 10 23 23 -10 -10 23 23"),  # corrections
]

# What a formula makes of the error E. Each has its extremes at the error's own, or at 0 or at K.
SHAPES = [
    ("E", lambda error, k: error),
    ("abs(E)", lambda error, k: abs(error)),
    ("sqrt(abs(E))", lambda error, k: math.sqrt(abs(error))),
    ("E^2", lambda error, k: error**2),
    ("E * E", lambda error, k: error**2),
    ("E * (2 * K - E)", lambda error, k: error * (2 * k - error)),
]


def reading(nominal, digits):
    """Returns a reading as it's typed, such as 9.998 +/- 0.003, and its ends."""
    unit = abs(Decimal(nominal)).scaleb(-digits - rng.randint(0, 1))
    middle, margin = Decimal(nominal) + unit * rng.randint(-9, 9), unit * rng.randint(0, 9)
    return f"{middle} +/- {margin}", (Fraction(middle - margin), Fraction(middle + margin))


def error_range(error, ends):
    python = compile(error, error, "eval")
    values = [eval(python, dict(zip(NAMES, corner))) for corner in itertools.product(*ends)]
    return min(values), max(values)


def draw(error, nominals, shape, result):
    """Returns a calibration, and the percentage of its width that each measurement accounts for."""
    digits = rng.randint(3, 10)
    typed, ends = zip(*(reading(nominal, digits) for nominal in nominals.split()))
    k = f"{rng.uniform(*error_range(error, ends)):.3g}"

    def width(ends):
        low, high = error_range(error, ends)
        turns = [min(max(turn, low), high) for turn in (low, high, 0, Fraction(k))]
        results = [result(turn, Fraction(k)) for turn in turns]
        return max(results) - min(results)

    whole, gains = width(ends), {}
    for index, (low, high) in enumerate(ends):
        pinned = [*ends[:index], [(low + high) / 2], *ends[index + 1 :]]
        gains[NAMES[index]] = float(100 * (1 - width(pinned) / whole)) if whole else 0

    formula = shape.replace("E", f"({error})").replace("K", k)
    lines = [f"formula: {formula}", "tolerance: 0 +/- 1e9"]
    lines += [f"{name} = {text}" for name, text in zip(NAMES, typed)]
    return "\n".join(lines), gains


def check(calibration, gains):
    done = run(calibration)
    assert done.code == 0, done
    if "Retake:     nothing" in done.stdout:
        assert max(gains.values()) <= 0.1, f"{done}true gains: {gains}"
    else:
        check_retake(done, gains)


cases = [draw(*error, *shape) for _ in range(rounds) for error in ERRORS for shape in SHAPES]
with ThreadPoolExecutor(4) as pool:
    list(pool.map(check, *zip(*cases)))
print(f"{len(cases)} calibrations got the right advice")
