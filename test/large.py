#!/usr/bin/env python3
"""Runs each kind of command on a large and deep tree. An argument sets the number of people."""
import sys

from trees import check_both_ends, read_sheets, refusal, run, timed, write_tree

people = int(sys.argv[1]) if len(sys.argv) > 1 else 20_000

# P1 and P2 have 100 children each with P3. From the last of those, one line runs on to the end.
families = [([1, 3], range(4, 104)), ([2, 3], range(104, 204))]
families += [([heir, heir + 1], [heir + 2]) for heir in range(203, people - 1, 2)]
youngest = f"P{families[-1][1][0]}"
merged = f"P{people + 1}"
write_tree("tree", people, families)
before = read_sheets("tree")

assert "their own ancestor" in refusal("tree", "merge", "P2", youngest)

assert f"become {merged}" in timed("tree", "merge", "P1", "P2")
check_both_ends(read_sheets("tree"))
assert len(timed("tree", "list").splitlines()) == len(before) - 2
assert timed("tree", "show", "F1").count(" child ") == 200

fact = timed("tree", "fact", merged, "death", "1870").strip()
assert f"{fact} death: 1870 (P1 or P2)" in timed("tree", "separate", merged)
assert read_sheets("tree") == before

timed("tree", "assign", fact, "P2")
timed("tree", "family", "-p", "P4", *(f"-cP{child}" for child in range(5, 15)))
assert "sound" in timed("tree", "check")

# Merged again, they lose their children, whose relationships are R3 to R102 and R105 to R204.
merged = f"P{people + 2}"
removed = [f"R{number}" for number in [*range(3, 103), *range(105, 205)]]
run("tree", "merge", "P1", "P2")
timed("tree", "remove", *reversed(removed))
timed("tree", "correct", "N1", "John")
listed = timed("tree", "changes", merged).splitlines()
assert [line.split()[0] for line in listed] == ["N1", *removed]
separated = timed("tree", "separate", merged).splitlines()
assert separated[-len(listed):] == [f"  {line}" for line in listed]
