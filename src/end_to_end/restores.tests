// Commands that are running when a backup is restored, or when their merge is undone.
import server/scenarios {
  CommandResult, HostProcess, main_host, read_file_bytes, run_command, write_file,
}
import ../main { with_no_store }
import ./helpers {
  facts, failure, import_large_survey, large_survey, launch, paused_at_each_operation, rows,
  state_of, while_store_is_held, with_store,
}
import ./merges { with_duplicate }

fn move_folder(old_path: Path, new_path: Path) {
  main_host().edit_disk(disk => {
    with Fs = edit disk { expect Fs.rename(:path(old_path), :path(new_path)) is :done }
  })
}

// Moves the store aside, and puts the one in the folder backup in its place.
fn restore_backup() {
  move_folder("db", "aside")
  move_folder("backup", "db")
}

fn was_restored() -> Bool { read_file_bytes("aside/facts.root") is not none }

// Restores the backup at each moment of a command, or just after it.
fn restored_during(arguments: Str) -> Text {
  output = paused_at_each_operation(() => facts(arguments), restore_backup)
  if not was_restored() { restore_backup() }
  output
}

test "a backup that's restored during an import stays whole" with scenarios {
  with_store(() => {
    for command in ["init", "add museum lift yes"] { _ = run_command("backup {command}") }
    write_file("survey", large_survey())
    _ = restored_during("import survey")
    expect facts("find -s museum") == "museum\tlift\tyes\n"
  })
}

test "a command whose folder is replaced acts on the old store or the new one, never both"
    with scenarios {
  set_time_limit(120s)
  with_no_store(() => {
    for folder in ["db", "db_twin", "backup", "backup_twin"] {
      survey = large_survey().replace("primary", folder.trim_suffix("_twin"))
      for command in ["init", "import -"] {
        expect run_command("{folder} {command}", input: survey).exit_code == 0
      }
    }

    command = each("init", "add a ramp yes", "merge ramp yes --steps 0", "find", "check")
    on_old = (run_command("db_twin {command}").stdout, state_of("db_twin"), state_of("backup"))
    on_new = (run_command("backup_twin {command}").stdout, state_of("db"), state_of("backup_twin"))
    outcome = (restored_during(command), state_of("aside"), state_of("db"))
    expect outcome == on_old or outcome == on_new
  })
}

// A merge that's taken away mustn't say that it's done.

fn did_not_finish(merge: Str) -> CommandResult {
  failure(1, "the merge of {merge} didn't finish: it was undone, or the store was replaced")
}

fn expect_unfinished(merge: HostProcess) {
  expect merge.wait_for_exit(5s) == 1 and merge.stdout() == ""
  expect merge.stderr() == did_not_finish(`"yes" into "no"`).stderr
}

test "a running merge says that it didn't finish when a backup is restored" with scenarios {
  with_store(() => {
    write_file("survey", large_survey())
    for command in ["db import survey", "backup init", "backup import survey"] {
      expect run_command(command).exit_code == 0
    }

    restored = state_of("backup")
    merge = launch("merge yes no --step-size 1")
    while_store_is_held(false, restore_backup)
    expect_unfinished(merge)
    expect state_of("db") == restored
  })
}

test "whenever a backup is restored, a merge is done only if nothing is under the old name"
    with scenarios {
  set_time_limit(120s)
  with_duplicate(() => {
    (history, can_finish): (List<Text>, Bool) = each(
      ([], false),
      (["merge libary clinic --steps 0"], false),
      (["merge clinic libary --steps 0", "remove libary door wide"], false),
      (["merge libary library"], true),
      (["remove libary door wide"], true),
    )
    write_file("survey", rows(["libary, door, wide", "library, ramp, no", "clinic, lift, no"]))
    for command in ["init", "import survey"] + history {
      expect run_command("backup {command}").exit_code == 0
    }

    restored = read_file_bytes("backup/facts.root")
    _ = facts("merge libary library --steps 0")
    outcome = paused_at_each_operation(() => run_command("db resume"), restore_backup, limit: 90)
    if not was_restored() { return }

    expect read_file_bytes("db/facts.root") == restored or outcome.stdout.contains(`"clinic"`)
    if outcome.stdout.contains(`"libary" into "library"`) { expect can_finish }
    if outcome.exit_code != 0 {
      expect not can_finish and outcome == did_not_finish(`"libary" into "library"`)
    }
  })
}

test "a merge that finds no store, halfway through a restore, says that it didn't finish"
    with scenarios {
  with_store(() => {
    import_large_survey()
    merge = launch("merge yes no --step-size 1")
    move_folder("db", "aside")
    expect_unfinished(merge)
  })
}

test "a running merge stops when it's undone" with scenarios {
  with_store(() => {
    import_large_survey()
    before = state_of("db")
    merge = launch("merge yes no --step-size 1")
    expect facts("unmerge yes") == "unmerged \"yes\" from \"no\": 152 restored, 152 withdrawn\n"
    expect_unfinished(merge)
    expect state_of("db") == before
  })
}
