#!/usr/bin/env python3
"""Runs each example in README.md through the built program, $PROGRAM."""
import re
import subprocess
from pathlib import Path

PROJECT = Path(__file__).resolve().parent.parent

# An example is an indented `$ COMMAND`, and its output is the indented or blank lines after it.
EXAMPLE = re.compile(r"^    \$ (.*)\n((?:    (?!\$ ).*\n|\n)*)", re.MULTILINE)

examples = EXAMPLE.findall((PROJECT / "README.md").read_text(encoding="utf-8"))
assert examples
for command, shown in examples:
    output = subprocess.run(
        command.replace("out/linebudget", '"$PROGRAM"'),
        shell=True, cwd=PROJECT, stdout=subprocess.PIPE, check=True, timeout=15,
    ).stdout.decode()

    # The page can't show the space at the end of a line.
    expected = [line.removeprefix("    ") for line in shown.rstrip().splitlines()]
    assert [line.rstrip() for line in output.splitlines()] == expected, command
