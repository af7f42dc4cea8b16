#!/usr/bin/env python3
"""Runs the built program on random files with points, and again on each point in a file of its own.

Those files have no margins or accuracies, since their ends are worked out here with fractions.

Usage: points_alone.py [SEED [COUNT]]
"""
import collections
import re
from fractions import Fraction

from helpers import read_arguments, run

rng, count = read_arguments(default_count=150)
NAMES = ["point", "accuracy", "ppm", "of"]
FORMULAS = ["point - of", "accuracy + ppm", "of / point", "sqrt(ppm) - point", "of * ppm + of"]
UNITS = {"%": Fraction(1, 100), " ppm": Fraction(1, 10**6), "ppm": Fraction(1, 10**6)}
TITLES = {1: "FAIL", 4: "NO VERDICT", 3: "TOO CLOSE TO CALL", 0: "PASS"}

# `shares` has (fraction, name) for each share, and its name is None if there's no "of".
Margin = collections.namedtuple("Margin", "text fixed shares")
Typed = collections.namedtuple("Typed", "text low high margin")
NO_MARGIN = Margin("", 0, [])


def decimal():
    return f"{rng.randint(0, 99)}e{rng.choice([-25, -2, -1, -1, -1])}"


def margin(names=()):
    terms, fixed, shares = [], 0, []
    for _ in range(rng.randint(1, 3)):
        number, unit, name = decimal(), rng.choice(["", *UNITS, "%"]), rng.choice([None, None, *names])
        if unit:
            shares.append((Fraction(number) * UNITS[unit], name))
        else:
            fixed += Fraction(number)
        terms.append(number + unit + (f" of {name}" if unit and name else ""))
    return Margin(rng.choice([" +/- ", "±"]) + rng.choice([" + ", "+"]).join(terms), fixed, shares)


def typed(names=()):
    low, high = sorted((rng.choice(["", "", "-"]) + decimal() for _ in range(2)), key=Fraction)
    if rng.random() < 0.3:
        return Typed(f"{low} to {high}", Fraction(low), Fraction(high), NO_MARGIN)
    added = margin(names) if names or rng.random() < 0.5 else NO_MARGIN
    return Typed(high + added.text, Fraction(high), Fraction(high), added)


def section(chance):
    """Returns each line's value by the words that begin the line, in the order of the file."""
    lines = [("tolerance: ", typed(NAMES))] + [(f"{name} = ", typed()) for name in NAMES]
    lines = [line for line in lines if rng.random() < chance]
    lines += [(f"accuracy: {name}", margin()) for name in NAMES if rng.random() < 0.25]
    rng.shuffle(lines)
    return dict(lines)


def widened(low, high, added, ranges):
    sizes = {None: max(abs(low), abs(high))} | {name: abs(sum(ends)) / 2 for name, ends in ranges.items()}
    amount = added.fixed + sum(share * sizes[name] for share, name in added.shares)
    return low - amount, high + amount


def written(ends):
    scaled = [end * 10**200 for end in ends]
    assert all(end.denominator == 1 for end in scaled)
    return f"{scaled[0]}e-200 to {scaled[1]}e-200"


def file_of_its_own(formula, shared, own):
    """Returns None if the point lacks something, or has no line of its own that counts."""
    lines = shared | own
    ranges = {start[:-3]: widened(*given[1:], {}) for start, given in lines.items() if "=" in start}
    accuracies = {name: lines[f"accuracy: {name}"] for name in NAMES if f"accuracy: {name}" in lines}
    if "tolerance: " not in lines:
        return None
    in_formula = {name for name in NAMES if name in formula}
    in_tolerance = {name for _, name in lines["tolerance: "].margin.shares if name}
    if not in_formula | in_tolerance | set(accuracies) <= set(ranges):
        return None
    counted = {start for name in in_formula | in_tolerance for start in (f"{name} = ", f"accuracy: {name}")}
    if not set(own) & (counted | {"tolerance: "}):
        return None

    for name, accuracy in accuracies.items():
        ranges[name] = widened(*ranges[name], accuracy, {})
    text = f"formula: {formula}\ntolerance: {written(widened(*lines['tolerance: '][1:], ranges))}\n"
    kept = [name for name in ranges if name in in_formula or name not in in_tolerance]
    return text + "".join(f"{name} = {written(ranges[name])}\n" for name in kept)


def has_share_of_zero(lines):
    tolerance = lines.get("tolerance: ")
    return tolerance and tolerance.low == 0 and any(name is None for _, name in tolerance.margin.shares)


def check_one():
    formula, shared = rng.choice(FORMULAS), section(0.9)
    points = {f"no. {number}": section(0.5) for number in range(rng.randint(1, 4))}
    text = f"formula: {formula}\n"
    for heading, lines in [("", shared)] + [(f"point: {label}\n", own) for label, own in points.items()]:
        text += heading + "".join(f"{start}{value.text}\n" for start, value in lines.items())

    done = run(text)
    if any(map(has_share_of_zero, [shared, *points.values()])):
        assert (done.code, done.stdout) == (2, "") and "a share of zero" in done.stderr, done
        return "mistake"

    files = {label: file_of_its_own(formula, shared, own) for label, own in points.items()}
    lacking = [label for label, file in files.items() if file is None]
    if lacking:
        assert (done.code, done.stdout) == (2, "") and f'"{lacking[0]}"' in done.stderr, done
        return "mistake"

    codes, reports = [], ""
    for label, file in files.items():
        alone = run(file)
        codes.append(alone.code)
        reports += f"\nPoint:      {label}\n{alone.stdout}"
        reports += re.sub("^bounds: no verdict: ", "NO VERDICT\nReason:     ", alone.stderr)

    code = next(code for code in TITLES if code in codes)
    counts = "{} pass, {} fail, {} too close to call, {} no verdict".format(*map(codes.count, [0, 1, 3, 4]))
    expected = f"{TITLES[code]}\nPoints:     {counts}\n{reports}"
    assert (done.code, done.stdout, done.stderr) == (code, expected, ""), f"{done}expected:\n{expected}"
    return TITLES[code]


outcomes = collections.Counter(check_one() for _ in range(count))
print(dict(outcomes))
assert len(outcomes) == 5 and outcomes["mistake"] < count / 2, "the cases were too one-sided"
