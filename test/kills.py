#!/usr/bin/env python3
"""Kills the built program again and again in a large merge and its unmerge, and compares it with a set."""
import os
import random
import subprocess
import time

COMMAND = [os.environ["PROGRAM"], "access"]


def facts(*arguments):
    return subprocess.run(COMMAND + list(arguments), check=True, stdout=subprocess.PIPE, text=True).stdout


def kill_after(seconds, *arguments):
    with subprocess.Popen(COMMAND + list(arguments), stdout=subprocess.DEVNULL) as process:
        time.sleep(seconds)
        process.kill()


def checked_facts():
    facts("check")
    return [tuple(line.split("\t")) for line in facts("find").splitlines()]


rng = random.Random(1)
survey = [
    (f"Building {rng.randrange(10_000)}", f"door {rng.randrange(10)}", rng.choice(["yes", "ndiyo", "no"]))
    for _ in range(100_000)
]
survey.append(("Building 1", "notes", "x" * 100_000))
with open("survey", "w") as file:
    file.writelines("\t".join(fact) + "\n" for fact in survey)

imported = sorted(set(survey))
merged = sorted({tuple("yes" if part == "ndiyo" else part for part in fact) for fact in survey})

facts("init")
for _ in range(8):
    kill_after(rng.uniform(0, 0.25), "import", "survey")
    assert checked_facts() in ([], imported)

facts("import", "survey")
assert checked_facts() == imported

facts("merge", "ndiyo", "yes", "--steps", "0")
for _ in range(15):
    kill_after(rng.uniform(0, 0.06), "resume", "--step-size", "200")
    assert checked_facts() == merged

facts("resume")
assert facts("merges") == '"ndiyo" is now "yes"\n'
assert checked_facts() == merged

for _ in range(8):
    kill_after(rng.uniform(0, 0.35), "unmerge", "ndiyo")
    assert checked_facts() == (merged if facts("merges") else imported)

facts("unmerge", "ndiyo")
assert facts("merges") == ""
assert checked_facts() == imported
