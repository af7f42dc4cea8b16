#!/usr/bin/env python3
"""Checks that the built program's advice is right or has the caution, on peaks that are easy to miss.

Usage: hidden_peaks.py [SEED [ROUNDS]]
"""
from concurrent.futures import ThreadPoolExecutor

from helpers import check_retake, read_arguments, run

rng, rounds = read_arguments(default_count=3)

# Each of these goes from 0 to 1 as x does, to within 0.0001, and peaks at C.
PEAKS = [
    "1 / (1 + 1e6 * (x - C)^2)",
    "(1 - 100 * abs(x - C) + abs(1 - 100 * abs(x - C))) / 2",
    "(1 - (x - C) * (x - C))^200",
]

# Each of these is X + Y in some unit, but floats lose P of the digits of one or both.
DISGUISES = [
    "(1 + 1e-P * (X + Y)) - 1",
    "((1 + 1e-P * X) - 1) * 1eP + Y",
    "1eP - X - Y",
    "abs((1eP - X) - 1eP) + Y",
]


def draw(peak, disguise):
    """Returns a calibration, its lost digits, and each measurement's percentage of its width."""
    places = rng.choice([0, rng.randint(11, 17), rng.randint(18, 30)])
    x, y = rng.randint(1, 9), rng.randint(0, 5)
    formula = disguise.replace("X", f"{x} * {peak}").replace("Y", f"{y} * y")
    formula = formula.replace("C", f"0.{rng.randint(11, 89)}").replace("P", str(places))
    calibration = f"formula: {formula}\ntolerance: 0 +/- 1e99\nx = 0 to 1\ny = 0 to 1"
    return calibration, places, {"x": 100 * x / (x + y), "y": 100 * y / (x + y)}


def check(calibration, places, gains):
    """Returns whether the report has the caution."""
    done = run(calibration)
    assert done.code == 0, done
    if "Caution:" in done.stdout:
        assert places > 0, done  # There's nothing hard about these in plain floats.
        return True

    check_retake(done, gains)
    return False


cases = [draw(peak, disguise) for _ in range(rounds) for peak in PEAKS for disguise in DISGUISES]
with ThreadPoolExecutor(4) as pool:
    cautions = sum(pool.map(check, *zip(*cases)))
print(f"{len(cases) - cautions} calibrations got the right advice, and {cautions} got the caution")
