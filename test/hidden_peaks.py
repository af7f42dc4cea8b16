#!/usr/bin/env python3
"""Checks that the built program's advice is right or has the caution, on peaks that are easy to miss.

Usage: hidden_peaks.py [SEED [ROUNDS]]
"""
import os
import random
import re
import subprocess
import sys
from concurrent.futures import ThreadPoolExecutor

rng = random.Random(int(sys.argv[1]) if len(sys.argv) > 1 else 1)
rounds = int(sys.argv[2]) if len(sys.argv) > 2 else 3

# Each of these goes from 0 to 1 as x does, to within 0.0001, and peaks at C.
PEAKS = [
    "1 / (1 + 1e6 * (x - C)^2)",
    "(1 - 100 * abs(x - C) + abs(1 - 100 * abs(x - C))) / 2",
    "(1 - (x - C) * (x - C))^200",
]

# Each of these is X + Y in some unit, but floats lose P of the digits of one or both.
DISGUISES = [
    "(1 + 1e-P * (X + Y)) - 1",
    "((1 + 1e-P * X) - 1) * 1eP + Y",
    "1eP - X - Y",
    "abs((1eP - X) - 1eP) + Y",
]


def draw(peak, disguise):
    """Returns a calibration, its lost digits, and each measurement's percentage of its width."""
    places = rng.choice([0, rng.randint(11, 17), rng.randint(18, 30)])
    x, y = rng.randint(1, 9), rng.randint(0, 5)
    formula = disguise.replace("X", f"{x} * {peak}").replace("Y", f"{y} * y")
    formula = formula.replace("C", f"0.{rng.randint(11, 89)}").replace("P", str(places))
    calibration = f"formula: {formula}\ntolerance: 0 +/- 1e99\nx = 0 to 1\ny = 0 to 1"
    return calibration, places, {"x": 100 * x / (x + y), "y": 100 * y / (x + y)}


def check(calibration, places, gains):
    """Returns whether the report has the caution."""
    run = subprocess.run([os.environ["PROGRAM"]], input=calibration, capture_output=True, text=True)
    context = "\n".join([calibration, run.stdout, run.stderr, f"true gains: {gains}"])
    assert run.returncode == 0, context
    if "Caution:" in run.stdout:
        assert places > 0, context  # There's nothing hard about these in plain floats.
        return True

    advice = re.search(r"Retake: +(\w) \(.* about (\d+)%\)", run.stdout)
    assert advice, context
    name, percent = advice.groups()
    assert max(gains.values()) - gains[name] <= 1, context
    assert abs(int(percent) - gains[name]) <= 1, context
    return False


cases = [draw(peak, disguise) for _ in range(rounds) for peak in PEAKS for disguise in DISGUISES]
with ThreadPoolExecutor(4) as pool:
    cautions = sum(pool.map(check, *zip(*cases)))
print(f"{len(cases) - cautions} calibrations got the right advice, and {cautions} got the caution")
