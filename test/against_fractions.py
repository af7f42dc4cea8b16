#!/usr/bin/env python3
"""Runs the built program on random calibrations, and checks what it prints with Python's fractions.

Usage: against_fractions.py [SEED [COUNT]]
"""
import collections
import itertools
import re
from fractions import Fraction

from helpers import read_arguments, root, run

rng, count = read_arguments(default_count=120)
NAMES = ["x", "y", "z"]
ROOT_PLACES = 1200  # more than the program can print


def decimal():
    return f"{rng.randint(1, 999)}e{rng.choice([-25, -3, -2, -2, -1, 0])}"


def formula(depth):
    if depth == 0:
        return rng.choice(NAMES + [decimal()])
    left, right = formula(depth - 1), formula(rng.randrange(depth))
    shapes = ["({} + {})", "({} - {})", "({} * {})", "({} / {})"] * 2
    return rng.choice(shapes + ["sqrt({})", "abs({})", "(-{})", "({}^2)", "({}^3)"]).format(left, right)


def measurement():
    """Returns a range as it's typed, and its ends. With no margin, only rounding widens a result."""
    middle = rng.choice(["", "", "", "-"]) + decimal()
    margin = rng.choice(["0", "1e-20", "0.01", decimal()])
    return f"{middle} +/- {margin}", Fraction(middle) - Fraction(margin), Fraction(middle) + Fraction(margin)


def results(text, ranges):
    """Returns the results on a grid that includes the corners, or None if one has no value."""
    python = compile(re.sub(r"\d+e-?\d+", r"F('\g<0>')", text).replace("^", "**"), text, "eval")
    axes = [{low + (high - low) * step / 3 for step in range(4)} for _, low, high in ranges]
    functions = {"F": Fraction, "sqrt": lambda number: root(number, ROOT_PLACES)}
    try:
        return [eval(python, functions | dict(zip(NAMES, values))) for values in itertools.product(*axes)]
    except (ZeroDivisionError, ValueError):
        return None


def check_one():
    text = formula(rng.randint(1, 3))
    ranges = [measurement() for _ in NAMES]
    values = results(text, ranges)

    # A limit that's almost on one of the results is the hardest to judge.
    near = rng.choice(values or [0])
    middle, margin = f"{float(near):.17g}", f"{abs(float(near)) * rng.choice([0, 1e-16, 0.1, 2]):.3g}"
    middle = rng.choice([middle, middle, "0"])
    lower_limit, upper_limit = Fraction(middle) - Fraction(margin), Fraction(middle) + Fraction(margin)

    lines = [f"formula: {text}", f"tolerance: {middle} +/- {margin}"]
    lines += [f"{name} = {typed}" for name, (typed, _, _) in zip(NAMES, ranges)]
    done = run("\n".join(lines))

    if done.code == 4:
        assert done.stdout == "" and ("/" in text or "sqrt" in text), done
        return "no verdict"

    assert done.code in (0, 1, 3) and values is not None, done
    low, high = done.shown_ends()
    assert all(low <= value <= high for value in values), done
    if lower_limit <= low and high <= upper_limit:
        expected = (0, "PASS")
    elif high < lower_limit or upper_limit < low:
        expected = (1, "FAIL")
    else:
        expected = (3, "TOO CLOSE TO CALL")
    assert (done.code, done.stdout.splitlines()[0]) == expected, done
    return expected[1]


outcomes = collections.Counter(check_one() for _ in range(count))
print(dict(outcomes))
assert len(outcomes) == 4 and outcomes["no verdict"] < count / 3, "the cases were too one-sided"
