#!/usr/bin/env python3
"""Runs the examples in README.md, in order, and expects just the output that it shows."""
import os
import re
import subprocess
from pathlib import Path

from trees import PROGRAM

Path("bin").mkdir()
Path("bin/ancestors").symlink_to(PROGRAM)
os.environ["PATH"] = f"{Path('bin').resolve()}:{os.environ['PATH']}"

readme = (Path(__file__).parent.parent / "README.md").read_text(encoding="utf-8")
shown = "".join(re.findall(r"^    (.*\n)", readme, flags=re.MULTILINE))
nothing, *examples = re.split(r"^\$ ", shown, flags=re.MULTILINE)
assert nothing == "" and examples

for example in examples:
    # A command is one line, unless it goes on to give a file's text.
    command, end, output = example.partition("\nEND\n" if "<<'END'" in example else "\n")
    done = subprocess.run(command + end, shell=True, capture_output=True, text=True)
    assert (done.returncode, done.stdout, done.stderr) == (0, output, ""), done
