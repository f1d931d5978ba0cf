#!/usr/bin/env python3
"""Runs the example in README.md, and compares what each command prints with what's shown there."""
import os
import re
import subprocess
from pathlib import Path

README = (Path(__file__).resolve().parent.parent / "README.md").read_text(encoding="utf-8")
SESSION = "".join(re.findall("```console\n(.*?)```", README, re.S))

Path("facts").symlink_to(os.environ["PROGRAM"])
os.environ["PATH"] = f"{Path.cwd()}:{os.environ['PATH']}"

steps = re.split(r"^\$ ", SESSION, flags=re.M)[1:]
assert steps
for step in steps:
    command, _, shown = step.partition("\n")
    printed = subprocess.run(["sh", "-c", command], check=True, stdout=subprocess.PIPE, text=True).stdout
    assert printed == shown, f"{command} printed:\n{printed}"
