#!/usr/bin/env python3
"""Runs the commands that README.md gives to back up and restore a store, just as they're printed there."""
import os
import re
import subprocess
import tempfile
from pathlib import Path

README = (Path(__file__).resolve().parent.parent / "README.md").read_text(encoding="utf-8")
BACK_UP, RESTORE = (re.search(f"```sh\n# {job}.\n(.*?)```", README, re.S)[1] for job in ["Back up", "Restore"])

TOP = Path.cwd()
(TOP / "facts").symlink_to(os.environ["PROGRAM"])
os.environ["PATH"] = f"{TOP}:{os.environ['PATH']}"


def facts(store, *arguments):
    return subprocess.run(["facts", store, *arguments], check=True, stdout=subprocess.PIPE, text=True).stdout


def run(commands):
    subprocess.run(["sh", "-c", commands], check=True, stdout=subprocess.DEVNULL)


def start_afresh():
    os.chdir(tempfile.mkdtemp(dir=TOP))
    facts("access", "init")


def second_backup_is_restored_twice():
    start_afresh()
    for place in ["A", "B"]:
        facts("access", "add", place, "ramp", "yes")
        run(BACK_UP)
    for _ in range(2):
        facts("access", "remove", "A", "ramp", "yes")
        run(RESTORE)
        assert facts("access", "find") == "A\tramp\tyes\nB\tramp\tyes\n"


second_backup_is_restored_twice()
