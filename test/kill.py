#!/usr/bin/env python3
"""Kills real merges and separations, and their recoveries, and runs real commands side by side."""
import shutil
import subprocess
import time
from concurrent.futures import ThreadPoolExecutor
from pathlib import Path

from trees import PROGRAM, check_both_ends, read_sheets, run, write_tree


def kill_when(is_time, *arguments):
    process = subprocess.Popen(
        [PROGRAM, "work", *arguments], stdout=subprocess.DEVNULL, stderr=subprocess.DEVNULL
    )
    while process.poll() is None and not is_time():
        time.sleep(0)
    process.kill()
    process.wait()


def journal_has(name):
    return Path("work/.journal", name).exists()


def has_renamed(step):
    return journal_has("plan.json") and not journal_has(str(step))


MOMENTS = [
    lambda: journal_has("0"),
    lambda: journal_has("30"),
    lambda: journal_has("plan.json"),
    lambda: has_renamed(0),
    lambda: has_renamed(30),
    lambda: has_renamed(60),
]


def survive_kills(start, end, *command):
    shutil.copytree(start, end)
    run(end, *command)
    before, after = read_sheets(start), read_sheets(end)
    check_both_ends(after)

    def interrupts(is_time):
        shutil.copytree(start, "work")
        kill_when(is_time, *command)
        is_committed = journal_has("plan.json")
        kill_when(lambda: has_renamed(45), "check")

        run("work", "check")
        assert read_sheets("work") in ([after] if is_committed else [before, after])
        shutil.rmtree("work")
        return is_committed

    # On a busy machine a whole round of kills may come too late, and so show nothing.
    rounds = ([interrupts(is_time) for is_time in MOMENTS * 2] for _ in range(20))
    assert any(any(hits) for hits in rounds), "no kill came while a change was under way"


write_tree("apart", 63, [([1, 3], range(4, 34)), ([2, 3], range(34, 64))])
survive_kills("apart", "merged", "merge", "P1", "P2")
survive_kills("merged", "separated", "separate", "P64")
assert read_sheets("separated") == read_sheets("apart")

with ThreadPoolExecutor(8) as volunteers:
    list(volunteers.map(lambda page: run("apart", "fact", "P1", "source", f"page {page}"), range(24)))
assert run("apart", "show", "P1").stdout.count("source: page") == 24
