#!/usr/bin/env python3
"""Runs each command that README.md shows after a $, and checks that it prints what's shown."""
import os
import pathlib
import re
import subprocess
import textwrap

project = pathlib.Path(__file__).parent.parent
readme = (project / "README.md").read_text(encoding="utf-8")
examples = re.findall(r"^    \$ (.*)\n((?:    .*\n)*)", readme, re.MULTILINE)
assert examples

for command, shown in examples:
    words = [os.environ["PROGRAM"] if word == "tmp/main" else word for word in command.split()]
    printed = subprocess.run(words, cwd=project, check=True, stdout=subprocess.PIPE, text=True).stdout
    assert printed == textwrap.dedent(shown), f"{command} printed:\n{printed}"
