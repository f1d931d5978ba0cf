#!/usr/bin/env python3
"""Runs the commands that README.md gives to back up and restore a store, just as they're printed there."""
import itertools
import os
import random
import re
import shutil
import signal
import subprocess
import tempfile
from concurrent.futures import ThreadPoolExecutor
from pathlib import Path

README = (Path(__file__).resolve().parent.parent / "README.md").read_text(encoding="utf-8")
BACK_UP, RESTORE = (re.search(f"```sh\n# {job}.\n(.*?)```", README, re.S)[1] for job in ["Back up", "Restore"])

TOP = Path.cwd()
(TOP / "facts").symlink_to(os.environ["PROGRAM"])
os.environ["PATH"] = f"{TOP}:{os.environ['PATH']}"

# This takes the place of each program that the commands use. At call number CUT_AT, it kills them all.
STAND_IN = """#!/bin/sh
echo >> "$CALLS"
[ "$(wc -l < "$CALLS")" = "$CUT_AT" ] || exec {program} "$@"
if [ {name} = cp ]; then
  {program} "$@"
  for copy; do :; done
  : > "$copy/facts.root"
fi
kill -KILL 0
"""
STAND_INS = TOP / "stand_ins"
STAND_INS.mkdir()
for name in ["cp", "facts", "flock", "ln", "mkdir", "mktemp", "mv", "rm", "sync"]:
    (STAND_INS / name).write_text(STAND_IN.format(name=name, program=shutil.which(name)))
    (STAND_INS / name).chmod(0o755)


def facts(store, *arguments):
    return subprocess.run(["facts", store, *arguments], check=True, stdout=subprocess.PIPE, text=True).stdout


def run(commands):
    subprocess.run(["sh", "-c", commands], check=True, stdout=subprocess.DEVNULL)


def finishes(commands, cut_at):
    """Runs the commands until that call, and says whether they ended first."""
    calls = TOP / "calls"
    calls.write_text("")
    settings = {"PATH": f"{STAND_INS}:{os.environ['PATH']}", "CALLS": str(calls), "CUT_AT": str(cut_at)}
    code = subprocess.run(
        ["sh", "-c", commands], env=os.environ | settings, stdout=subprocess.PIPE, start_new_session=True
    ).returncode
    assert code in (0, -signal.SIGKILL)
    return code == 0


def start_afresh():
    os.chdir(tempfile.mkdtemp(dir=TOP))
    facts("access", "init")


def second_backup_is_restored_twice():
    start_afresh()
    for place in ["A", "B"]:
        facts("access", "add", place, "ramp", "yes")
        run(BACK_UP)
    for _ in range(2):
        facts("access", "remove", "A", "ramp", "yes")
        run(RESTORE)
        assert facts("access", "find") == "A\tramp\tyes\nB\tramp\tyes\n"


NUMBERS = itertools.count()


def change_store():
    """Makes the store unlike any other, and returns its facts."""
    facts("access", "add", f"School {next(NUMBERS)}", "notes", "x" * 2000)
    return facts("access", "find")


def stores_set_aside():
    return sorted(facts(root.parent, "find") for root in Path().glob("replaced*/facts.root"))


def any_history_restores_the_latest_and_keeps_the_rest(rng):
    start_afresh()
    set_aside = []
    for commands in [BACK_UP] + rng.choices([BACK_UP, RESTORE], k=25):
        current = change_store()
        run(commands)
        if commands == BACK_UP:
            latest = current
        else:
            set_aside.append(current)
        assert facts("access", "find") == latest
        assert stores_set_aside() == sorted(set_aside)


def backup_that_is_cut_short_is_whole_or_ignored():
    start_afresh()
    for cut_at in itertools.count(1):
        finished = change_store()
        run(BACK_UP)
        run(RESTORE)
        assert facts("access", "find") == finished
        later = change_store()
        if finishes(BACK_UP, cut_at):
            return
        change_store()
        run(RESTORE)
        assert facts("access", "find") in (finished, later)


def restore_that_is_cut_short_can_be_run_again():
    start_afresh()
    latest, set_aside = change_store(), []
    run(BACK_UP)
    for cut_at in itertools.count(1):
        set_aside.append(change_store())
        if finishes(RESTORE, cut_at):
            return
        run(RESTORE)
        assert facts("access", "find") == latest
        assert set(stores_set_aside()) - {latest} == set(set_aside)


def ruined_store_is_never_the_latest_backup():
    start_afresh()
    latest = change_store()
    run(BACK_UP)
    for mishap in [": > access/facts.pages", "rm -r access"]:
        run(mishap)
        assert subprocess.run(["sh", "-c", BACK_UP], capture_output=True).returncode != 0
        run(RESTORE)
        assert facts("access", "find") == latest


def several_can_run_at_once():
    start_afresh()
    latest = change_store()
    run(BACK_UP)
    with ThreadPoolExecutor(12) as pool:
        list(pool.map(run, [BACK_UP, RESTORE] * 6))
    assert facts("access", "find") == latest and stores_set_aside() == [latest] * 6


any_history_restores_the_latest_and_keeps_the_rest(random.Random(1))
second_backup_is_restored_twice()
backup_that_is_cut_short_is_whole_or_ignored()
restore_that_is_cut_short_can_be_run_again()
ruined_store_is_never_the_latest_backup()
several_can_run_at_once()
