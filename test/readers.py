#!/usr/bin/env python3
"""Edits a tree while scripts keep reading it, and kills an edit that waits. An argument sets its size."""
import fcntl
import os
import subprocess
import sys
import threading
import time
from concurrent.futures import ThreadPoolExecutor

from trees import PROGRAM, run, write_tree

people = int(sys.argv[1]) if len(sys.argv) > 1 else 10_000
LOOPS = 3
reads, is_over = [], threading.Event()


def read_on():
    while not is_over.is_set():
        reads.append(run("tree", "show", "P1").stdout)


def edit_among_reads(year):
    """The wait is judged by how many reads go ahead, which doesn't depend on the machine's speed."""
    start, before = time.monotonic(), len(reads)
    edit = subprocess.Popen([PROGRAM, "tree", "fact", "P1", "birth", year], stdout=subprocess.DEVNULL)
    while edit.poll() is None and len(reads) - before <= 5 * LOOPS:
        time.sleep(0.01)
    edit.kill()
    assert edit.wait() == 0, f"the edit was still waiting after {len(reads) - before} reads"
    print(f"{time.monotonic() - start:.2f} s, beside {len(reads) - before} reads")


write_tree("tree", people, [])
with ThreadPoolExecutor(LOOPS) as scripts:
    loops = [scripts.submit(read_on) for _ in range(LOOPS)]
    try:
        for year in range(1801, 1806):
            time.sleep(0.5)
            edit_among_reads(str(year))
    finally:
        is_over.set()
    for loop in loops:
        loop.result()

assert run("tree", "show", "P1").stdout.count("birth") == 5


def is_held_up(read):
    try:
        assert read.wait(2) == 0
    except subprocess.TimeoutExpired:
        return True
    return False


# This lock stands for a read that never ends. Others still run beside it, until an edit is waiting.
run("small", "init")
fcntl.flock(os.open("small", os.O_RDONLY), fcntl.LOCK_SH)
run("small", "check")
edit = subprocess.Popen([PROGRAM, "small", "person", "John"])
try:
    deadline = time.monotonic() + 60
    while not is_held_up(read := subprocess.Popen([PROGRAM, "small", "list"])):
        assert time.monotonic() < deadline, "reads still go ahead of the edit"
finally:
    edit.kill()
assert read.wait(60) == 0 and run("small", "list").stdout == ""
