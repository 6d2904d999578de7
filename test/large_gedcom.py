#!/usr/bin/env python3
"""Imports a large and deep file, kills that partway, and exports it. An argument sets its size."""
import signal
import subprocess
import sys
import time
from pathlib import Path

from trees import PROGRAM, refusal, run, timed

people = int(sys.argv[1]) if len(sys.argv) > 1 else 100_000
heirs = range(1, people - 1, 2)  # Each marries the next person, and their child is the next heir.


def person(number):
    family = (number + 1) // 2
    yield from [f"0 @P{number}@ INDI", f"1 NAME No. {number} /Müller/", f"1 SEX {'FM'[number % 2]}"]
    yield from ["1 BIRT", "2 DATE 3 MAR 1801", "2 PLAC Leeds, Yorkshire"]
    if number % 2 == 1 and number > 1:
        yield f"1 FAMC @F{family - 1}@"
    if family <= len(heirs):
        yield f"1 FAMS @F{family}@"


def family(number, heir):
    yield from [f"0 @F{number}@ FAM", "1 MARR Y"]
    yield from [f"1 HUSB @P{heir}@", f"1 WIFE @P{heir + 1}@", f"1 CHIL @P{heir + 2}@"]


# The file is written just as an export would be.
run("tree", "init")
lines = run("tree", "export").stdout.splitlines()[:-1]
lines += [line for number in range(1, people + 1) for line in person(number)]
lines += [line for number, heir in enumerate(heirs, 1) for line in family(number, heir)]
text = "\n".join([*lines, "0 TRLR\n"])
Path("large.ged").write_text(text, encoding="utf-8")

Path("loop.ged").write_text("\n".join([*lines, "1 CHIL @P1@", "0 TRLR"]), encoding="utf-8")
assert refusal("tree", "import", "loop.ged").count(", child of @P") == len(heirs)

totals = f"{people:,} people, {len(heirs):,} families, {3 * people + len(heirs):,} facts"
assert timed("tree", "import", "large.ged", "--dry-run").startswith(f"imported {totals}")

# A person's file only appears once the import is committed, so the next command has to finish it.
importing = subprocess.Popen([PROGRAM, "tree", "import", "large.ged"], stdout=subprocess.DEVNULL)
while importing.poll() is None and not Path("tree/people/P1.json").exists():
    time.sleep(0.001)
importing.kill()
assert importing.wait() == -signal.SIGKILL and Path("tree/.journal/plan.json").exists()

assert timed("tree", "check").startswith(f"the tree is sound: {totals}")
assert timed("tree", "export") == text
assert timed("tree", "list", f"No. {people} Muller") == f"P{people} No. {people} /Müller/\n"
