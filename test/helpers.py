"""What the Python scripts here share. This has no #! line, so it isn't run as a test."""
import collections
import math
import operator
import os
import random
import re
import subprocess
import sys
from fractions import Fraction

OPERATORS = {"+": operator.add, "-": operator.sub, "*": operator.mul, "/": operator.truediv}


def read_arguments(default_count):
    """Reads [SEED [COUNT]]. Returns a source of random numbers with that seed, and the count."""
    seed = int(sys.argv[1]) if len(sys.argv) > 1 else 1
    count = int(sys.argv[2]) if len(sys.argv) > 2 else default_count
    return random.Random(seed), count


class Run(collections.namedtuple("Run", "file code stdout stderr")):
    """A calibration file, and what the built program made of it."""

    def __str__(self):
        return f"{self.file}\nexit code {self.code}\n{self.stdout}{self.stderr}"

    def shown_ends(self):
        """Returns the two ends on the Result line."""
        return [Fraction(end) for end in re.search(r"Result: +(\S+) to (\S+)", self.stdout).groups()]


def run(file):
    """Runs the built program, with this text as its standard input."""
    done = subprocess.run([os.environ["PROGRAM"]], input=file.encode(), capture_output=True)
    return Run(file, done.returncode, done.stdout.decode(), done.stderr.decode())


def check_retake(done, gains):
    """Checks that a measurement is named, and that the advice is right to one percentage point.

    `gains` has the percentage of the true range that each measurement accounts for, by its name.
    """
    context = f"{done}true gains: {gains}"
    advice = re.search(r"Retake: +(\w) \(.* about (\d+)%\)", done.stdout)
    assert advice, f"nothing is named\n{context}"
    name, percent = advice.groups()
    assert max(gains.values()) - gains[name] <= 1, f"another would narrow the result more\n{context}"
    assert abs(int(percent) - gains[name]) <= 1, f"the percentage is off\n{context}"


def turning_points(results):
    """No operation has an extreme anywhere but at an operand's ends, or at zero."""
    low, high = min(results), max(results)
    return {low, high, Fraction(0)} if low < 0 < high else {low, high}


def root(number, places):
    """Returns the square root, rounded down to this many decimal places."""
    scale = 10**places
    return Fraction(math.isqrt(math.floor(number * scale**2)), scale)
