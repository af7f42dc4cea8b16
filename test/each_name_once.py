#!/usr/bin/env python3
"""Runs the built program on random formulas in which each name appears once.

Their true ranges, and which divisors and roots are unsafe, are worked out here with fractions.

Usage: each_name_once.py [SEED [COUNT]]
"""
import collections
import math
from fractions import Fraction

from helpers import OPERATORS, read_arguments, root, run, turning_points

rng, count = read_arguments(default_count=400)
ROOT_PLACES = 40


class ZeroDivisor(Exception):
    """Has the quotient's text, and the divisor's."""


def formula(depth, lines, unsafe_roots):
    """Returns its text, and its turning points where it has a value."""
    if depth == 0:
        name, ends = f"m{len(lines)}", sorted(Fraction(rng.randint(-8, 8), 4) for _ in range(2))
        lines.append(f"{name} = {float(ends[0])} to {float(ends[1])}\n")
        return name, turning_points(ends)

    text, xs = formula(depth - 1, lines, unsafe_roots)
    step, exponent = rng.choice([*OPERATORS, "/", "sqrt", "abs", "^", "^", "^"]), rng.choice([1, 2, 3, 3, 5, 6])
    if step == "^":
        return f"({text}^{exponent})", turning_points([x**exponent for x in xs])
    if step == "sqrt" and max(xs) > 0:
        if min(xs) < 0:
            unsafe_roots.append(text)
        return f"sqrt({text})", turning_points([root(x, ROOT_PLACES) for x in xs if x >= 0])
    if step in ("sqrt", "abs"):
        return f"abs({text})", turning_points([abs(x) for x in xs])

    # Most divisors that reach zero are moved until they only just clear it.
    if step == "/" and 0 in xs and rng.random() < 0.8:
        shift = math.floor(-min(xs) * 4) / 4 + 0.5
        text, xs = f"({text} + {shift})", {x + Fraction(shift) for x in xs}

    other, ys = formula(rng.randrange(depth), lines, unsafe_roots)
    if step == "/" and 0 in xs:
        raise ZeroDivisor(f"{other} / {text}", text)
    return f"({other} {step} {text})", turning_points([OPERATORS[step](y, x) for x in xs for y in ys])


def run_formula(text, lines, lower=0, upper=0):
    return run(f"formula: {text}\ntolerance: {float(lower)} to {float(upper)}\n{''.join(lines)}")


def check_one():
    lines, unsafe_roots = [], []
    try:
        text, results = formula(rng.randint(1, 4), lines, unsafe_roots)
    except ZeroDivisor as trouble:
        done = run_formula(trouble.args[0], lines)
        assert done.stderr == f"bounds: no verdict: the divisor {trouble.args[1]} might be zero\n", done
        return "zero divisor"

    # It only passes if its bounds are the true range, apart from rounding.
    slack = (1 + max(map(abs, results))) / 10**9
    done = run_formula(text, lines, min(results) - slack, max(results) + slack)
    if unsafe_roots:
        reasons = [f"sqrt({operand}) might be the root of a negative number" for operand in unsafe_roots]
        assert done.stderr in [f"bounds: no verdict: {reason}\n" for reason in reasons], done
        return "negative root"

    assert done.code == 0 and "\nSplits:     0\n" in done.stdout, done

    # Nor is it blamed as a divisor that only just clears zero, if there's other trouble in that.
    # The rules that look for such a zero allow for more rounding, even in a step that's exact.
    divisor = f"{text} - {float(min(results) - 1000 * slack)} + sqrt(z)"
    done = run_formula(f"1 / ({divisor})", lines + ["z = -1 to 1"])
    assert done.stderr == "bounds: no verdict: sqrt(z) might be the root of a negative number\n", done
    return "bounded"


outcomes = collections.Counter(check_one() for _ in range(count))
print(dict(outcomes))
assert len(outcomes) == 3 and outcomes["bounded"] > count / 2, "the cases were too one-sided"
