#!/usr/bin/env python3
"""Imports a large survey as Python's csv module saves it for a spreadsheet, and compares the cells."""
import csv
import os
import random
import subprocess


def facts(store, *arguments, given=None):
    command = [os.environ["PROGRAM"], store, *arguments]
    return subprocess.run(command, check=True, input=given, stdout=subprocess.PIPE, encoding="utf-8").stdout


def cell():
    return "".join(rng.choices('""",aũ3', k=rng.randrange(1, 8)))


rng = random.Random(1)
survey = {(cell(), cell(), cell()) for _ in range(100_000)}
survey.add(("Building 1", "notes", '32"' * 100_000))

for store, quoting in [("where_needed", csv.QUOTE_MINIMAL), ("everywhere", csv.QUOTE_ALL)]:
    with open("survey", "w", encoding="utf-8-sig", newline="") as file:
        csv.writer(file, dialect="excel-tab", quoting=quoting).writerows(sorted(survey))

    facts(store, "init")
    assert facts(store, "import", "survey") == f"{len(survey)} added, 0 already known\n"
    printed = facts(store, "find")
    assert [tuple(line.split("\t")) for line in printed.splitlines()] == sorted(survey)

    # Many of these names look quoted themselves.
    assert facts(store, "import", "-", given=printed) == f"0 added, {len(survey)} already known\n"
