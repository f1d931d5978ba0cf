#!/usr/bin/env python3
"""Times merges of 500,000 facts, and lookups during them.

It takes minutes and needs a quiet machine, so run it by hand: PROGRAM=tmp/main slow/merges.py
"""
import os
import random
import shutil
import subprocess
import tempfile
import time

PROGRAM = os.path.abspath(os.environ["PROGRAM"])
SIZE = 500_000
LONGEST_WAIT = 2

# The lines for each number `i` of a survey, where `j` is another number, in no order.
PHONES = "Building {i}\tphone\t07{j:08}\nBuilding {i}\tramp\tyes\n"
OTHER_SHAPES = {
    "a subject": "phone\tdesk {i}\t07{j:08}\n",
    "a value of many properties": "Building {i}\tdesk {j}\tphone\n",
    "facts that collapse": PHONES + "Building {i}\ttelephone\t07{j:08}\n",
    "five facts for each building": PHONES + "".join(f"Building {{i}}\tdoor {n}\twide\n" for n in range(3)),
}


def facts(*arguments, given=None):
    subprocess.run([PROGRAM, *arguments], check=True, input=given, stdout=subprocess.DEVNULL, text=True)


def make_store(lines):
    shuffled = random.Random(1).sample(range(SIZE), SIZE)
    survey = "".join(lines.format(i=i, j=j) for i, j in enumerate(shuffled))
    shutil.rmtree("store", ignore_errors=True)
    facts("store", "init")
    facts("store", "import", "-", given=survey + "Archives\ttelephone\t0712\nArchives\tramp\tYes\n")


def time_merge(*arguments):
    """Merges in a copy of the store, with small lookups meanwhile, and returns the seconds that it took."""
    shutil.rmtree("copy", ignore_errors=True)
    shutil.copytree("store", "copy")
    os.sync()
    began, waited = time.monotonic(), 0
    with subprocess.Popen([PROGRAM, "copy", "merge", *arguments], stdout=subprocess.DEVNULL) as merge:
        while merge.poll() is None:
            asked = time.monotonic()
            facts("copy", "find", "-s", "Archives")
            waited = max(waited, time.monotonic() - asked)
            time.sleep(0.1)
    took = time.monotonic() - began
    print("merge", *arguments, f"took {took:.1f} s, and a lookup up to {waited:.1f} s", flush=True)
    assert merge.returncode == 0 and waited <= LONGEST_WAIT
    facts("copy", "check")
    return took


with tempfile.TemporaryDirectory() as folder:
    os.chdir(folder)
    make_store(PHONES)
    yardstick = time_merge("yes", "Yes", "--step-size", "1000")
    assert time_merge("phone", "telephone") <= 3 * yardstick
    assert time_merge("yes", "Yes") <= yardstick
    for shape, lines in OTHER_SHAPES.items():
        print(f"{shape}: ", end="")
        make_store(lines)
        assert time_merge("phone", "telephone") <= 3 * yardstick
