#!/usr/bin/env python3
"""Kills each command that writes, and each recovery, after every system call that changes a file.

The program is stepped by ptrace, so no moment is missed. A kill at any other system call would
leave the same names and contents as one of these.
"""
import ctypes
import itertools
import os
import re
import shutil
import signal
import subprocess
import sys
from pathlib import Path

from trees import PROGRAM, check_both_ends, read_sheets, run

PTRACE_TRACEME, PTRACE_SYSCALL = 0, 24
ptrace = ctypes.CDLL(None).ptrace
ptrace.argtypes = [ctypes.c_long] * 4

# Each starts from what the one before it left.
COMMANDS = [
    "init",
    "person John",
    "person Jon",
    "person Mary",
    "family -p P1 -p P3",
    "family -p P2",
    "relate F2 -p P3",
    "merge P1 P2",
    "fact P4 death 1807",
    "correct N4 1870",
    "correct N1 Jack",
    "remove N2",
    "separate P4",
    "assign N4 P2",
    "remove R4 N4",
    "import son.ged",
    "fact P2 name Jack",
    "merge P1 P2 --drop-repeats",
    "separate P6",
]


def trace_me():
    return ptrace(PTRACE_TRACEME, 0, 0, 0) == 0


def can_trace():
    if (child := os.fork()) == 0:
        os._exit(0 if trace_me() else 1)
    return os.waitpid(child, 0)[1] == 0


def outline(folder):
    """The names, sizes and inodes of all that's in a folder, which is quicker than reading it."""
    return {
        entry.name: outline(entry) if entry.is_dir() else (entry.stat().st_size, entry.inode())
        for entry in os.scandir(folder)
    }


def kill_after(changes, command):
    """Runs a command in the folder "work". Returns False if it made fewer changes than this."""
    process = subprocess.Popen(
        [PROGRAM, "work", *command.split()],
        preexec_fn=trace_me,
        stdout=subprocess.DEVNULL,
        stderr=subprocess.DEVNULL,
    )
    seen = outline("work")
    while os.WIFSTOPPED(status := os.waitpid(process.pid, 0)[1]):
        now = outline("work")
        changes -= now != seen
        seen = now
        if changes == 0:
            os.kill(process.pid, signal.SIGKILL)
            assert process.wait() == -signal.SIGKILL
            return True

        stop = os.WSTOPSIG(status)
        ptrace(PTRACE_SYSCALL, process.pid, 0, 0 if stop == signal.SIGTRAP else stop)

    process.returncode = os.waitstatus_to_exitcode(status)
    assert process.returncode == 0, (command, process.returncode)
    return False


def snapshot():
    """Every file's bytes, and None for a folder. Temporary names lose their random part."""
    return frozenset(
        (re.sub("[0-9a-f]{16}", "0" * 16, str(path)), None if path.is_dir() else path.read_bytes())
        for path in Path("work").rglob("*")
    )


def restore(files):
    shutil.rmtree("work")
    Path("work").mkdir()
    for path, contents in sorted(files):
        if contents is None:
            Path(path).mkdir()
        else:
            Path(path).write_bytes(contents)


def visible(files):
    return {(path, text) for path, text in files if text is not None and "/." not in path}


def has_journal(files):
    return "work/.journal" in dict(files)


def left_by_kills(start, command):
    for changes in itertools.count(1):
        restore(start)
        if not kill_after(changes, command):
            return
        yield snapshot()


def survive_kills(command):
    """Returns how many different states the kills left, and how many showed part of the change."""
    before = snapshot()
    run("work", *command.split())
    after = snapshot()
    check_both_ends(read_sheets("work"))

    waiting, seen = list(left_by_kills(before, command)), set()
    while waiting:
        files = waiting.pop()
        if files in seen:
            continue
        seen.add(files)

        # Until the plan is saved nothing has happened, so the volunteer runs the command again.
        is_committed = "work/.journal/plan.json" in dict(files) or visible(files) == visible(after)
        assert is_committed or visible(files) == visible(before), (command, sorted(dict(files)))
        recovery = "check" if is_committed else command

        restore(files)
        run("work", *recovery.split())
        assert visible(snapshot()) == visible(after), (command, sorted(dict(files)))
        assert not Path("work/.journal/plan.json").exists()

        # Recovery is over once the old journal is gone.
        if has_journal(files):
            waiting += itertools.takewhile(has_journal, left_by_kills(files, recovery))

    restore(after)
    return len(seen), sum(visible(files) not in (visible(before), visible(after)) for files in seen)


if not can_trace():
    Path(os.environ["SKIP_FILE"]).write_text("this machine doesn't allow ptrace")
    sys.exit()

Path("son.ged").write_text("0 HEAD\n0 @I1@ INDI\n1 NAME Tom\n0 FAM\n1 CHIL @I1@\n0 TRLR\n")
Path("work").mkdir()
for command in COMMANDS:
    states, torn = survive_kills(command)
    print(f"{command}: {states} states, {torn} with part of the change")
    assert torn > 0 or command in ("init", "correct N4 1870"), "those alone change just one file"

assert run("work", "changes", "P4").stdout.splitlines() == [
    "N1 name: John [from P1] was corrected to Jack",
    "N2 name: Jon [from P2] was removed",
]
