#!/usr/bin/env python3
"""Runs each example in README.md from the project's top, and checks that it prints what's shown."""
import os
import pathlib
import re
import subprocess
import textwrap

top = pathlib.Path(__file__).resolve().parent.parent
program = os.path.abspath(os.environ["PROGRAM"])
readme = (top / "README.md").read_text(encoding="utf-8")

# An example is an indented "$ command", and the indented or empty lines up to the next one.
examples = re.findall(r"^    \$ (.*)\n((?:    (?!\$ ).*\n|\n)*)", readme, re.MULTILINE)
assert examples, "README.md has no examples"

for command, shown in examples:
    words = [program if word == "out/bounds" else word for word in command.split()]
    done = subprocess.run(words, cwd=top, stdout=subprocess.PIPE, stderr=subprocess.STDOUT, encoding="utf-8")
    assert done.stdout == textwrap.dedent(shown).rstrip("\n") + "\n", f"$ {command}\n{done.stdout}"

print(f"{len(examples)} examples ran as shown")
