#!/usr/bin/env python3
"""Drops a great many repeats, and gets them back. An argument sets how many facts a record has."""
import sys
from pathlib import Path

from trees import read_sheets, run, timed

facts = int(sys.argv[1]) if len(sys.argv) > 1 else 25_000

# P1 and P2 each have a family with P3. Those two and both families have all the same notes.
notes = [f"1 NOTE No. {number}" for number in range(facts)]
lines = ["0 HEAD", "0 @I1@ INDI", *notes, "0 @I2@ INDI", *reversed(notes), "0 @I3@ INDI"]
for husband in "@I1@", "@I2@":
    lines += ["0 FAM", f"1 HUSB {husband}", "1 WIFE @I3@", *notes]
Path("twice.ged").write_text("\n".join([*lines, "0 TRLR"]))
run("tree", "init")
run("tree", "import", "twice.ged")
before = read_sheets("tree")

numbers = [*range(facts + 1, 2 * facts + 1), *range(3 * facts + 1, 4 * facts + 1)]
assert timed("tree", "merge", "P2", "P1", "--drop-repeats").splitlines() == [
    "P2 and P1 become P4",
    "F1 and F2 become F3",
    "dropped as repeats: " + ", ".join(f"N{number}" for number in numbers),
]
assert f" {2 * facts:,} facts" in timed("tree", "check")
assert [line for line in timed("tree", "export").splitlines() if " NOTE " in line] == 2 * notes

timed("tree", "separate", "P4")
assert read_sheets("tree") == before
