#!/usr/bin/env python3
"""Runs the built program on random calibrations, and checks what it prints with Python's fractions.

Usage: against_fractions.py [SEED [COUNT]]
"""
import collections
import itertools
import math
import os
import random
import re
import subprocess
import sys
from fractions import Fraction

rng = random.Random(int(sys.argv[1]) if len(sys.argv) > 1 else 1)
count = int(sys.argv[2]) if len(sys.argv) > 2 else 120
NAMES = ["x", "y", "z"]
ROOT_SCALE = 10**1200


def root(number):
    """Returns the square root, to more places than the program can print."""
    return Fraction(math.isqrt(math.floor(number * ROOT_SCALE**2)), ROOT_SCALE)


def decimal():
    return f"{rng.randint(1, 999)}e{rng.choice([-25, -3, -2, -2, -1, 0])}"


def formula(depth):
    if depth == 0:
        return rng.choice(NAMES + [decimal()])
    left, right = formula(depth - 1), formula(rng.randrange(depth))
    shapes = ["({} + {})", "({} - {})", "({} * {})", "({} / {})"] * 2
    return rng.choice(shapes + ["sqrt({})", "abs({})", "(-{})", "({}^2)", "({}^3)"]).format(left, right)


def measurement():
    """Returns a range as it's typed, and its ends. With no margin, only rounding widens a result."""
    middle = rng.choice(["", "", "", "-"]) + decimal()
    margin = rng.choice(["0", "1e-20", "0.01", decimal()])
    return f"{middle} +/- {margin}", Fraction(middle) - Fraction(margin), Fraction(middle) + Fraction(margin)


def results(text, ranges):
    """Returns the results on a grid that includes the corners, or None if one has no value."""
    python = compile(re.sub(r"\d+e-?\d+", r"F('\g<0>')", text).replace("^", "**"), text, "eval")
    axes = [{low + (high - low) * step / 3 for step in range(4)} for _, low, high in ranges]
    try:
        return [
            eval(python, {"F": Fraction, "sqrt": root, **dict(zip(NAMES, point))})
            for point in itertools.product(*axes)
        ]
    except (ZeroDivisionError, ValueError):
        return None


def check_one():
    text = formula(rng.randint(1, 3))
    ranges = [measurement() for _ in NAMES]
    values = results(text, ranges)

    # A limit that's almost on one of the results is the hardest to judge.
    near = rng.choice(values or [0])
    middle, margin = f"{float(near):.17g}", f"{abs(float(near)) * rng.choice([0, 1e-16, 0.1, 2]):.3g}"
    middle = rng.choice([middle, middle, "0"])
    lower_limit, upper_limit = Fraction(middle) - Fraction(margin), Fraction(middle) + Fraction(margin)

    lines = [f"formula: {text}", f"tolerance: {middle} +/- {margin}"]
    lines += [f"{name} = {typed}" for name, (typed, _, _) in zip(NAMES, ranges)]
    run = subprocess.run([os.environ["PROGRAM"]], input="\n".join(lines), capture_output=True, text=True)
    context = "\n".join(lines + [run.stdout, run.stderr])

    if run.returncode == 4:
        assert run.stdout == "" and ("/" in text or "sqrt" in text), context
        return "no verdict"

    assert run.returncode in (0, 1, 3) and values is not None, context
    low, high = map(Fraction, re.search(r"Result: +(\S+) to (\S+)", run.stdout).groups())
    assert all(low <= value <= high for value in values), context
    if lower_limit <= low and high <= upper_limit:
        expected = (0, "PASS")
    elif high < lower_limit or upper_limit < low:
        expected = (1, "FAIL")
    else:
        expected = (3, "TOO CLOSE TO CALL")
    assert (run.returncode, run.stdout.splitlines()[0]) == expected, context
    return expected[1]


outcomes = collections.Counter(check_one() for _ in range(count))
print(dict(outcomes))
assert len(outcomes) == 4 and outcomes["no verdict"] < count / 3, "the cases were too one-sided"
