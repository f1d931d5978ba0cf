#!/usr/bin/env python3
"""Tries the line of waiting changes on real locks."""
import fcntl
import os
import subprocess
import time

COMMAND = [os.environ["PROGRAM"], "access"]
PATIENCE = 60


def start(*arguments):
    return subprocess.Popen(COMMAND + list(arguments), stdout=subprocess.PIPE, text=True)


def output_of(process):
    output, _ = process.communicate(timeout=PATIENCE)
    assert process.returncode == 0
    return output


def waiting_count():
    """Starts counts until one has to wait."""
    deadline = time.monotonic() + PATIENCE
    while time.monotonic() < deadline:
        count = start("count")
        try:
            count.communicate(timeout=2)
        except subprocess.TimeoutExpired:
            return count
    raise AssertionError("lookups keep overtaking the change")


output_of(start("init"))
slow_lookup = os.open("access", os.O_RDONLY)
fcntl.flock(slow_lookup, fcntl.LOCK_SH)

killed = start("add", "clinic", "ramp", "no")
count = waiting_count()
killed.kill()
killed.wait()
assert output_of(count) == "0\n"

add = start("add", "library", "ramp", "yes")
count = waiting_count()
os.close(slow_lookup)
assert output_of(add) == "1 added, 0 already known\n"
assert output_of(count) == "1\n"
