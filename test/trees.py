"""Helpers for the scripts, which write large trees directly since that's quicker than commands."""
import json
import os
import subprocess
from pathlib import Path

PROGRAM = os.environ["PROGRAM"]


def run(*arguments):
    done = subprocess.run([PROGRAM, *arguments], capture_output=True, text=True)
    assert done.returncode == 0, (arguments, done.returncode, done.stderr)
    return done


def write_tree(folder, people, families):
    """Each family is a list of its partners' numbers, and a list of its children's."""
    sheets = {}
    for number in range(1, people + 1):
        name = {"id": f"N{number}", "kind": "name", "value": f"No. {number}", "origin": f"P{number}"}
        sheets[f"P{number}"] = {"facts": [name], "relationships": []}

    links = 0
    for number, (partners, children) in enumerate(families, 1):
        family = f"F{number}"
        sheets[family] = {"facts": [], "relationships": []}
        for role, members in ("partner", partners), ("child", children):
            for member in members:
                links += 1
                tie = {"person": f"P{member}", "role": role, "family": family}
                for end in f"P{member}", family:
                    sheets[end]["relationships"].append({"id": f"R{links}", "now": tie, "origin": tie})

    run(folder, "init")
    index = json.loads(Path(folder, "tree.json").read_text())
    index["issued"] = dict(people=people, families=len(families), facts=people, relationships=links)
    Path(folder, "tree.json").write_text(json.dumps(index))

    subfolders = {"P": Path(folder, "people"), "F": Path(folder, "families")}
    for subfolder in subfolders.values():
        subfolder.mkdir()
    for record, sheet in sheets.items():
        (subfolders[record[0]] / f"{record}.json").write_text(json.dumps(sheet, indent=2) + "\n")


def read_sheets(folder):
    paths = [*Path(folder).glob("people/*"), *Path(folder).glob("families/*")]
    return {path.stem: path.read_bytes() for path in paths}


def check_both_ends(sheets):
    links = {record: json.loads(text)["relationships"] for record, text in sheets.items()}
    for held in links.values():
        for link in held:
            assert link in links[link["now"]["person"]] and link in links[link["now"]["family"]], link
