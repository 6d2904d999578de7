#!/usr/bin/env python3
"""Edits a large tree whose merges don't say what they were built on. An argument sets its size."""
import json
import sys
from pathlib import Path

from trees import refusal, run, write_tree

couples = int(sys.argv[1]) if len(sys.argv) > 1 else 3_000
people = 6 * couples


def union(letter, whole, *parts):
    return {"whole": f"{letter}{whole}", "parts": [f"{letter}{part}" for part in parts]}


# Each couple was entered twice, with a son each time. The husbands were merged, and then the wives.
families, merges = [], []
for at in range(couples):
    john, jon, mary, maria, tom, will = range(6 * at + 1, 6 * at + 7)
    families += [([john, mary], [tom]), ([jon, maria], [will])]
    collapsed = union("F", 2 * couples + at + 1, 2 * at + 1, 2 * at + 2)
    merges.append({"people": union("P", people + 2 * at + 1, john, jon), "families": []})
    merges.append({"people": union("P", people + 2 * at + 2, mary, maria), "families": [collapsed]})
write_tree("tree", people, families, merges)

run("tree", "remove", "R4")
saved = json.loads(Path("tree/tree.json").read_text())["history"]["merges"]
assert len(saved) == len(merges)
for husbands, wives in zip(saved[::2], saved[1::2]):
    assert husbands["built_on"] == [] and wives["built_on"] == [husbands["people"]["whole"]]

husband, wife = f"P{people + 1}", f"P{people + 2}"
assert f"so separate {wife} first" in refusal("tree", "separate", husband)
run("tree", "separate", wife)
run("tree", "separate", husband)
