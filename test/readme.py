#!/usr/bin/env python3
"""Runs README.md's examples in order, in one folder, and compares what they print."""
import pathlib
import re
import shlex
import textwrap

import program

readme = (pathlib.Path(__file__).parent.parent / "README.md").read_text("utf-8")
examples = re.findall(r"^    \$ (.+)\n((?:    .+\n)*)", readme, re.M)
assert examples

for command, indented in examples:
    shown = textwrap.dedent(indented)
    match shlex.split(command):
        case ["cat", name]:  # This shows a file that the teacher makes.
            pathlib.Path(name).write_text(shown, "utf-8")
        case ["out/hares", *args]:
            printed = program.run(*args)
            assert printed == shown, f"{command}\n{printed}"
        case _:
            raise ValueError(f"an unknown command: {command}")
