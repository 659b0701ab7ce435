#!/usr/bin/env python3
"""Runs each command that README.md shows, and expects the output that's shown after it."""
import os
import re
import subprocess
import textwrap
from pathlib import Path

project = Path(__file__).resolve().parent.parent
os.mkdir("tmp")
os.symlink(project / "examples", "examples")

readme = (project / "README.md").read_text()
blocks = [textwrap.dedent(block) for block in re.findall(r"(?<=\n\n)(?:    .*\n|\n(?=    ))+", readme)]
examples = [(command, shown) for command, shown in zip(blocks, blocks[1:]) if command.startswith("tmp/main ")]
assert len(examples) == readme.count("    tmp/main ") > 0, examples

for command, shown in examples:
    result = subprocess.run([os.environ["PROGRAM"], *command.split()[1:]], capture_output=True, text=True, check=True)

    # The report is only shown where it's all that's printed.
    printed = result.stdout or result.stderr
    assert printed == shown, f"{command}printed:\n{printed}"
