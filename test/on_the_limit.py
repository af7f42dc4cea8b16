#!/usr/bin/env python3
"""Runs the built program on random results that end on a limit, or just beside one.

Their true ends are worked out here with fractions. No formula has a root, or repeats a range.

Usage: on_the_limit.py [SEED [COUNT]]
"""
import collections
import math
from fractions import Fraction

from helpers import OPERATORS, read_arguments, run, turning_points

rng, count = read_arguments(default_count=300)
SCALE = 10**400
HAIR = Fraction(1, SCALE)


def decimal():
    """Half of these have a reciprocal that's a decimal too."""
    digits = rng.choice([rng.randint(1, 999), rng.choice([1, 2, 4, 5, 8, 25])])
    return Fraction(rng.choice([1, 1, -1]) * digits, 10 ** rng.randint(0, 3))


def written(number):
    return f"{int(number * SCALE)}e-400"


def formula(depth, ranges):
    """Returns its text and its turning points, and adds each new measurement to `ranges`."""
    if depth == 0:
        name = rng.choice(["ref", f"m{len(ranges)}", f"m{len(ranges)}"])
        ends = ranges.setdefault(name, sorted([decimal(), decimal()]))
        return name, turning_points(ends)

    text, xs = formula(depth - 1, ranges)
    step, exponent = rng.choice([*OPERATORS, *OPERATORS, "abs", "-x", "^"]), rng.randint(1, 5)
    if step == "abs":
        return f"abs({text})", turning_points([abs(x) for x in xs])
    if step == "-x":
        return f"(-{text})", turning_points([-x for x in xs])
    if step == "^":
        return f"({text}^{exponent})", turning_points([x**exponent for x in xs])

    other, ys = formula(rng.randrange(depth), ranges)
    step = "*" if step == "/" and 0 in ys else step
    return f"({text} {step} {other})", turning_points([OPERATORS[step](x, y) for x in xs for y in ys])


def limit_above(end):
    """Returns the end itself, or its first 400 places, or a number near those."""
    offset = rng.choice([0, 0, 0, 0, 1, abs(end) / 10**9, abs(end) / 10**25, -abs(end) / 10**25])
    return Fraction(math.ceil((end + offset) * SCALE), SCALE)


def run_against(file, lower, upper):
    """Returns the exit code, the ends that are shown, and the lines after the tolerance."""
    done = run(f"{file}tolerance: {written(lower)} to {written(upper)}\n")
    assert done.code in (0, 1, 3), done
    return done.code, done.shown_ends(), done.stdout.splitlines()[3:]


def check_one():
    ranges = {"ref": [decimal()] * 2}
    text, results = formula(rng.randint(0, 3), ranges)
    low, high = min(results), max(results)
    lower, upper = sorted([-limit_above(-low), limit_above(high)])
    file = f"formula: {text}\n"
    file += "".join(f"{name} = {written(a)} to {written(b)}\n" for name, (a, b) in ranges.items())

    code, shown, rest = run_against(file, lower, upper)
    context = (file, lower, upper, code, shown)
    assert shown[0] <= low and high <= shown[1], context
    assert (code == 0) == (lower <= low and high <= upper) == (lower <= shown[0] and shown[1] <= upper), context
    if code != 0:
        return "outside"
    if lower == upper or (low != lower and high != upper):
        return "other pass"

    # Moving a limit in by a hair leaves the bounds as they were, and has them shown as they are.
    moved_in = lower + HAIR * (low == lower), upper - HAIR * (high == upper)
    was_code, was_shown, was_rest = run_against(file, *moved_in)
    assert was_code != 0 and rest == was_rest, context
    if lower <= was_shown[0] and was_shown[1] <= upper:
        assert shown == was_shown, context
        return "passed by its bounds"

    for end, now, was in zip([low, high], shown, was_shown):
        if end in (lower, upper):
            assert now == end, context
        elif lower <= was <= upper:
            assert now == was, context
    return "on a limit"


outcomes = collections.Counter(check_one() for _ in range(count))
print(dict(outcomes))
assert len(outcomes) == 4 and outcomes["on a limit"] > count / 4, "the cases were too one-sided"
