#!/usr/bin/env python3
"""Counts the built program's threads. The floor is the same on any number, so it can't show them."""
import os
import pathlib
import re
import subprocess
import sys


def threads_used(arguments):
    """The first byte comes after the sweeps. These pictures are too large for a pipe, so the
    program is then still there to be looked at."""
    command = [os.environ["PROGRAM"], *arguments.split(), "--seed", "1"]
    with subprocess.Popen(command, stdout=subprocess.PIPE) as program:
        program.stdout.read(1)
        count = len(os.listdir(f"/proc/{program.pid}/task"))
        program.stdout.read()
    assert program.returncode == 0
    return count


if sys.platform != "linux" or len(os.sched_getaffinity(0)) < 2:
    pathlib.Path(os.environ["SKIP_FILE"]).write_text("counting threads needs Linux and two cores")
    sys.exit()

# On just two cores the count is exact. With cores to spare, Stet sometimes starts an extra thread.
os.sched_setaffinity(0, sorted(os.sched_getaffinity(0))[:2])
os.environ.pop("STET_CORES", None)

# This keeps a floor's dark tiles along its top wall, and draws the rest again.
plan = subprocess.check_output([os.environ["PROGRAM"], "120", "--seed", "2", "--plan"], text=True)
top, *rest = plan.splitlines()[2:]
rows = [re.sub("[LM]", ".", top), *(re.sub("[LMD]", ".", row) for row in rest)]
pathlib.Path("marks.txt").write_text("\n".join(rows))

for arguments, expected in [
    ("120", 2),
    ("120 --threads 1", 1),
    ("120 --threads 9", 2),
    ("60", 1),
    ("120 --keep marks.txt", 2),
    ("120 --keep marks.txt --threads 1", 1),
]:
    used = threads_used(arguments)
    assert used == expected, f"lozenge {arguments} used {used} threads, not {expected}"
