"""Helpers for the scripts. Large trees are written directly, since that's quicker than commands."""
import json
import os
import subprocess
import time
from pathlib import Path

PROGRAM = os.environ["PROGRAM"]


def run(*arguments, exit_code=0):
    done = subprocess.run([PROGRAM, *arguments], capture_output=True, text=True)
    assert done.returncode == exit_code, (arguments, done.returncode, done.stderr[:500])
    return done


def refusal(*arguments):
    """Runs a command that has to be refused, and returns the reason."""
    return run(*arguments, exit_code=1).stderr


def timed(folder, *command):
    """Runs a command, prints how long it took, and returns its output."""
    start = time.monotonic()
    output = run(folder, *command).stdout
    options = [word for word in command if word.startswith("--")]
    print(f"{' '.join([command[0], *options])}: {time.monotonic() - start:.2f} s")
    return output


def write_tree(folder, people, families, merges=()):
    """Each family is a list of its partners' numbers, and a list of its children's.

    The merges are as in tree.json, and none of their wholes may be a part of another.
    """
    unions = [union for merge in merges for union in [merge["people"], *merge["families"]]]
    wholes = {part: union["whole"] for union in unions for part in union["parts"]}
    sheets = {}

    def holder(record):
        return wholes.get(record, record)

    def sheet_of(record):
        return sheets.setdefault(holder(record), {"facts": [], "relationships": []})

    for number in range(1, people + 1):
        name = {"id": f"N{number}", "kind": "name", "value": f"No. {number}", "origin": f"P{number}"}
        sheet_of(f"P{number}")["facts"].append(name)

    links = 0
    for number, (partners, children) in enumerate(families, 1):
        family = f"F{number}"
        family_sheet = sheet_of(family)
        for role, members in ("partner", partners), ("child", children):
            for member in members:
                links += 1
                tie = {"person": f"P{member}", "role": role, "family": family}
                now = {**tie, "person": holder(tie["person"]), "family": holder(family)}
                for sheet in sheet_of(tie["person"]), family_sheet:
                    sheet["relationships"].append({"id": f"R{links}", "now": now, "origin": tie})

    run(folder, "init")
    index = json.loads(Path(folder, "tree.json").read_text())
    index["issued"] = dict(people=people, families=len(families), facts=people, relationships=links)
    index["issued"]["people"] += len(merges)
    index["issued"]["families"] += len(unions) - len(merges)
    index["history"]["merges"] = merges
    Path(folder, "tree.json").write_text(json.dumps(index))

    subfolders = {"P": Path(folder, "people"), "F": Path(folder, "families")}
    for subfolder in subfolders.values():
        subfolder.mkdir()
    for record, sheet in sheets.items():
        (subfolders[record[0]] / f"{record}.json").write_text(json.dumps(sheet, indent=2) + "\n")


def read_sheets(folder):
    paths = [*Path(folder).glob("people/*"), *Path(folder).glob("families/*")]
    return {path.stem: path.read_bytes() for path in paths}


def check_both_ends(sheets):
    links = {record: json.loads(text)["relationships"] for record, text in sheets.items()}
    for held in links.values():
        for link in held:
            assert link in links[link["now"]["person"]] and link in links[link["now"]["family"]], link
