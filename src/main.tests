// These tests run the real main on a simulated machine.
import codec
import random
import sim
import tasks
import server/scenarios {
  CommandResult, HostProcess, check_all_or_nothing, check_concurrent, main_host, power_loss,
  read_file_bytes, run_command, write_file,
}
import ./end_to_end/helpers {
  every_change, every_lookup, facts, failure, import_large_survey, import_text, large_survey,
  launch, longest_pause, output_of, paused_at_each_operation, rows, state_of, while_store_is_held,
  with_empty_store, with_store,
}
import ./end_to_end/spellings { with_pasted_survey }

pub fn with_no_store(scene: fn()) { scenarios.run(main, autostart: false, scene: scene) }

test "any parts find their facts and counts" with scenarios {
  with_store(() => {
    expect facts("find -s library") == "library\tlift\tno\nlibrary\tramp\tyes\n"
    expect facts("find -p ramp -v yes") == "clinic\tramp\tyes\nlibrary\tramp\tyes\n"
    expect facts("find -v no -s ' market '") == "market\tramp\tno\n"
    expect facts("find -s lib") == ""
    expect facts("count") == "4\n"
    expect facts("count -p ramp") == "3\n"
    expect facts("count -s library -p ramp -v no") == "0\n"
    expect facts("tally value -p ramp") == "2\tyes\n1\tno\n"
    expect facts("tally subject") == "2\tlibrary\n1\tclinic\n1\tmarket\n"
    expect facts("explain -s library -v yes") == "order vsp: yes > library > *\n"
  })
}

test "a fact is kept once, and can be removed" with scenarios {
  with_store(() => {
    expect facts("add library ramp yes") == "0 added, 1 already known\n"
    expect facts("remove library ramp yes") == "1 removed\n"
    expect facts("remove library ramp yes") == "0 removed\n"
    expect facts("find -v yes") == "clinic\tramp\tyes\n"
    expect facts("check") == "ok: all three orders hold the same 3 facts\n"
  })
}

test "conflicts are the properties that have several values" with scenarios {
  with_store(() => {
    expect facts("conflicts") == ""
    for fact in ["market ramp yes", "market ramp steep", "library ramp no"] {
      _ = facts("add {fact}")
    }

    at_market = "market\tramp\tno\nmarket\tramp\tsteep\nmarket\tramp\tyes\n"
    expect facts("conflicts market") == at_market
    expect facts("conflicts") == "library\tramp\tno\nlibrary\tramp\tyes\n{at_market}"
  })
}

test "each kind of failure has its message and exit code" with scenarios {
  with_store(() => {
    expect run_command("bd add a b c") == failure(1, "there's no store in bd: make one with init")
    expect run_command("db add a '' c") == failure(2, "a part can't be blank")
    expect run_command("db find -s a -s b").exit_code == 2
    write_file("db/facts.root", "")
    expect run_command("db find")
      == failure(4, "the store is damaged: the root file has no signature")
  })
}

table Concurrent | arguments: Str {
  init           | "db init"
  add            | "db add school ramp yes"
  remove         | "db remove clinic ramp yes"
  find           | "db find -p ramp"
}

test "two commands at once act as if one ran after the other" (
  first: Concurrent,
  second: Concurrent,
) with scenarios {
  with_store(() => check_concurrent(first.arguments, second.arguments, reads: ["db find"]))
}

test "whatever fails, a store is made whole or not at all" with scenarios {
  with_no_store(() => check_all_or_nothing("db init", reads: ["db count"]))
}

test "whatever fails, a removal is whole or not at all" with scenarios {
  with_store(() => {
    check_all_or_nothing("db remove clinic ramp yes", reads: [
      "db find", "db find -p ramp", "db find -v yes",
    ])
  })
}

test "whatever fails, an import is whole or not at all" with scenarios {
  with_store(() => {
    write_file("survey", large_survey())
    check_all_or_nothing("db import survey", reads: [
      "db find", "db find -p ramp", "db find -v yes",
    ])
  })
}

test "a slow lookup sees one whole state, while changes wait to reuse its pages" with scenarios {
  with_store(() => {
    import_large_survey()
    lookup = each("find", "check")
    before = facts(lookup)
    seen = paused_at_each_operation(
      () => facts(lookup),
      () => {
        // The first change frees the pages that the lookup's root names, and the next writes there.
        for number in 0..2 { _ = facts("add 'primary school number {number}a' ramp yes") }
      },
    )

    expect seen == before or seen == facts(lookup)
  })
}

test "a lookup doesn't wait for another" with scenarios {
  with_store(() => {
    _ = paused_at_each_operation(
      () => facts("find"),
      () => {
        started = Clock.monotonic()
        expect facts("count") == "4\n"
        expect Clock.monotonic() - started < longest_pause / 2
      },
    )
  })
}

fn move_folder(old_path: Path, new_path: Path) {
  main_host().edit_disk(disk => {
    with Fs = edit disk { expect Fs.rename(:path(old_path), :path(new_path)) is :done }
  })
}

// Moves the store aside, and puts the one in the folder backup in its place.
fn restore_backup() {
  move_folder("db", "aside")
  move_folder("backup", "db")
}

fn was_restored() -> Bool { read_file_bytes("aside/facts.root") is not none }

// Restores the backup at each moment of a command, or just after it.
fn restored_during(arguments: Str) -> Text {
  output = paused_at_each_operation(() => facts(arguments), restore_backup)
  if not was_restored() { restore_backup() }
  output
}

test "a backup that's restored during an import stays whole" with scenarios {
  with_store(() => {
    for command in ["init", "add museum lift yes"] { _ = run_command("backup {command}") }
    write_file("survey", large_survey())
    _ = restored_during("import survey")
    expect facts("find -s museum") == "museum\tlift\tyes\n"
  })
}

test "a command whose folder is replaced acts on the old store or the new one, never both"
    with scenarios {
  set_time_limit(120s)
  with_no_store(() => {
    for folder in ["db", "db_twin", "backup", "backup_twin"] {
      survey = large_survey().replace("primary", folder.trim_suffix("_twin"))
      for command in ["init", "import -"] {
        expect run_command("{folder} {command}", input: survey).exit_code == 0
      }
    }

    command = each("init", "add a ramp yes", "merge ramp yes --steps 0", "find", "check")
    on_old = (run_command("db_twin {command}").stdout, state_of("db_twin"), state_of("backup"))
    on_new = (run_command("backup_twin {command}").stdout, state_of("db"), state_of("backup_twin"))
    outcome = (restored_during(command), state_of("aside"), state_of("db"))
    expect outcome == on_old or outcome == on_new
  })
}

test "a damaged page gives no answer" with scenarios {
  with_store(() => {
    import_large_survey()
    pages = read_file_bytes("db/facts.pages") else panic("init makes this file")
    write_file("db/facts.pages", pages.replace("number 0", "number O"))
    expect run_command(each("db find", "db check", "db add a b c"))
      == failure(4, "the store is damaged: the checksum of pages [0] is wrong")
  })
}

type Mishap = flipped_bit | zeroed | misplaced

test "whichever page is damaged, check says so, and a lookup is right or says so" with scenarios {
  with_store(() => {
    import_large_survey()
    lookups = ["find", "find -p ramp", "find -v yes", "count -s library"]
    answers = lookups.map(lookup => facts(lookup))

    // This import freed no pages, so they're all in use.
    var pages = read_file_bytes("db/facts.pages") else panic("init makes this file")
    start = each(0..pages.size / 4096) * 4096
    match each(Mishap.all) {
      :flipped_bit => pages[start + 500] ^= 1
      :zeroed => for at in start..start + 4096 { pages[at] = 0 }
      :misplaced => for at in start..start + 4096 { pages[at] = pages[(at + 4096) % pages.size] }
    }

    write_file("db/facts.pages", pages)
    expect run_command("db check").exit_code == 4
    for index, lookup in lookups {
      outcome = run_command("db {lookup}")
      expect (outcome.exit_code, outcome.stdout) is (4, "")
        or outcome == CommandResult { stdout: answers[index] }
    }
  })
}

test "check reports a file that has lost only free pages, since a change would refuse it"
    with scenarios {
  with_store(() => {
    for verb in ["add", "remove"] { _ = facts("{verb} library notes {"x".repeat(5000)}") }
    write_file("db/facts.pages", "")
    expect run_command(each("db check", "db init"))
      == failure(4, "the store is damaged: the file of pages is cut short")
  })
}

test "every command reports a file that was deleted, and doesn't make a new one" with scenarios {
  with_store(() => {
    // A few facts fit in the root, and leave the file of pages empty.
    expect import_text(each("", large_survey())).exit_code == 0
    (path, problem) = each(
      ("db/facts.pages", "the file of pages is missing"),
      ("db/facts.root", "the root file is missing"),
    )
    main_host().edit_disk(disk => { _ = disk.files.swap_remove(path) })
    write_file("survey", "")
    for command in every_change + every_lookup {
      expect run_command("db {command}") == failure(4, "the store is damaged: {problem}")
    }

    expect read_file_bytes(path) is none
  })
}

fn with_duplicate(scene: fn()) {
  with_store(() => {
    write_file("survey", "libary\tramp\tyes\nlibary\tlift\tyes\nclinic\tnear\tlibary\n")
    _ = facts("import survey")
    scene()
  })
}

const merged_facts = "clinic\tnear\tlibrary\nclinic\tramp\tyes\n"
  + "library\tlift\tno\nlibrary\tlift\tyes\nlibrary\tramp\tyes\nmarket\tramp\tno\n"

const merged_conflicts = "these facts conflict:\nlibrary\tlift\tno\nlibrary\tlift\tyes\n"

fn expect_merged() {
  expect facts("find") == merged_facts
  expect facts("check") == "ok: all three orders hold the same 6 facts\n"
  expect facts("merges") == "\"libary\" is now \"library\"\n"
}

test "a merge is paused and resumed, and reports its conflicts" with scenarios {
  with_duplicate(() => {
    paused = "still merging \"libary\" into \"library\": 1 moved, 0 collapsed\n"
    expect facts("merge libary library --steps 1 --step-size 1") == paused
    expect facts("merges") == paused
    expect facts("find") == merged_facts and facts("count") == "6\n"

    busy = failure(1, `the merge of "libary" into "library" is unfinished: resume it first`)
    expect run_command("db merge clinic market") == busy
    expect run_command("db unalias libary") == busy

    expect facts("resume")
      == "merged \"libary\" into \"library\": 2 moved, 1 collapsed\n" + merged_conflicts
    expect facts("resume") == "nothing is left to merge\n"
    expect_merged()
  })
}

test "tally, conflicts and explain show an unfinished merge as complete" with scenarios {
  with_empty_store(() => {
    survey = rows([
      "McMillan Library, side entrance, ramp",
      "McMillan Library, lift, broken",
      "Macmillan, side entrance, ramp",
      "Macmillan, lift, working",
      "Macmillan, toilet, accessible",
      "Stage 4, serves, Macmillan",
      "archives, lift, working",
      "archives, lift, none",
      "Ward 4, lift, working",
      "annex, ramp, no",
    ])
    expect import_text(survey) == CommandResult { stdout: "10 added, 0 already known\n" }
    merge = `"Macmillan" into "McMillan Library"`
    paused = "still merging {merge}: 1 moved, 1 collapsed\n"
    expect facts("merge Macmillan 'McMillan Library' --steps 2 --step-size 1") == paused

    expect facts("tally subject")
      == rows(["4, McMillan Library", "2, archives", "1, Stage 4", "1, Ward 4", "1, annex"])
    expect facts("conflicts Macmillan")
      == rows(["McMillan Library, lift, broken", "McMillan Library, lift, working"])
    expect facts("explain -s 'Stage 4' -v Macmillan")
      == "order vsp: McMillan Library > Stage 4 > *\n"
    expect run_command("db unalias Macmillan")
      == failure(1, "the merge of {merge} is unfinished: resume it first")
    expect facts("merges") == paused
  })
}

test "a merged name stands for the kept one until it's freed" with scenarios {
  with_duplicate(() => {
    _ = facts("merge libary library")
    expect facts("import survey") == "0 added, 3 already known\n"
    expect facts("find -v libary") == "clinic\tnear\tlibrary\n"
    expect facts("explain -v libary") == "order vsp: library > * > *\n"

    expect facts("unalias libary") == "\"libary\" is free to use again\n"
    expect facts("unalias libary") == "\"libary\" isn't an alias\n"
    _ = facts("add libary ramp no")
    expect facts("find -s libary") == "libary\tramp\tno\n"
  })
}

test "a repeated merge speaks only of itself, and lists its conflicts" with scenarios {
  with_duplicate(() => {
    _ = facts("merge libary library")
    _ = facts("merge clinic market --steps 0")
    expect facts("merge libary library")
      == "nothing is left to merge from \"libary\" into \"library\"\n" + merged_conflicts
  })
}

test "a merge says why it's refused" with scenarios {
  with_store(() => {
    expect run_command("db merge clinic clinic") == failure(1, "a name can't be merged into itself")
    expect run_command("db merge clinic school") == failure(1, `no fact has the name "school"`)
    expect facts("merge clinic library")
      == "merged \"clinic\" into \"library\": 0 moved, 1 collapsed\n"
    expect run_command("db merge clinic market")
      == failure(1, `there has already been a merge of "clinic" into "library"`)
  })
}

test "whatever fails in a merge, the orders agree, and it ends the same" with scenarios {
  with_duplicate(() => {
    before = facts("find")
    outcome = simulate(() => run_command("db merge libary library --step-size 2"))
    _ = facts("check")
    expect facts("find") == merged_facts or (outcome.exit_code != 0 and facts("find") == before)

    expect facts("merge libary library").ends_with(merged_conflicts)
    power_loss()
    expect_merged()
  })
}

table BesideMerge | arguments: Str {
  add             | "db add libary toilet no"
  remove          | "db remove library ramp yes"
  find            | "db find"
}

test "a command between a merge's steps sees it as whole" (other: BesideMerge) with scenarios {
  with_duplicate(() => {
    _ = facts("merge libary library --steps 0")
    outcomes = simulate(only: [], () => {
      tasks.map(
        ["db resume --step-size 1", other.arguments, "db resume --step-size 1"],
        arguments => run_command(arguments),
      )
    })

    expect outcomes.all(outcome => outcome.exit_code == 0)
    match other {
      :add => expect facts("remove library toilet no") == "1 removed\n"
      :remove => expect facts("add library ramp yes") == "1 added, 0 already known\n"
      :find => expect outcomes[1].stdout == merged_facts
    }

    expect_merged()
  })
}

test "a wrong merge is undone, and the work since is kept" with scenarios {
  with_empty_store(() => {
    write_file("survey", rows([
      "Kisumu PO, toilet, accessible",
      "Kisumu Post Office, ramp, yes",
      "Kisumu Post Office, entrance, front",
      "Kisumu Post Office, parking, yes",
      "Kisumu Post Office, lift, broken",
      "Stage 4, serves, Kisumu Post Office",
      "Kisii Post Office, entrance, front",
      "Kisii Post Office, ramp, no",
    ]))
    expect facts("import survey") == "8 added, 0 already known\n"
    expect facts("merge 'Kisumu PO' 'Kisumu Post Office'")
      == "merged \"Kisumu PO\" into \"Kisumu Post Office\": 1 moved, 0 collapsed\n"
    expect facts("merge 'Kisumu Post Office' 'Kisii Post Office'")
      == "merged \"Kisumu Post Office\" into \"Kisii Post Office\": 5 moved, 1 collapsed\n"
        + "these facts conflict:\n"
        + rows(["Kisii Post Office, ramp, no", "Kisii Post Office, ramp, yes"])

    write_file("survey", rows([
      "Kisumu PO, door, wide",
      "Kisii Post Office, parking, yes",
      "Kisii Post Office, steps, 12",
    ]))
    expect facts("import survey") == "2 added, 1 already known\n"
    expect facts("remove 'Kisii Post Office' lift broken") == "1 removed\n"

    expect facts("unmerge 'Kisumu Post Office'")
      == "unmerged \"Kisumu Post Office\" from \"Kisii Post Office\": 6 restored, 4 withdrawn\n"
    expect facts("unmerge 'Kisumu Post Office'") == "\"Kisumu Post Office\" isn't an alias\n"
    expect facts("merges") == "\"Kisumu PO\" is now \"Kisumu Post Office\"\n"
    expect facts("find") == rows([
      "Kisii Post Office, entrance, front",
      "Kisii Post Office, parking, yes",
      "Kisii Post Office, ramp, no",
      "Kisii Post Office, steps, 12",
      "Kisumu Post Office, door, wide",
      "Kisumu Post Office, entrance, front",
      "Kisumu Post Office, parking, yes",
      "Kisumu Post Office, ramp, yes",
      "Kisumu Post Office, toilet, accessible",
      "Stage 4, serves, Kisumu Post Office",
    ])
  })
}

const unmerged = "unmerged \"libary\" from \"library\": 3 restored, 2 withdrawn\n"

test "an unfinished merge is undone, leaves nothing to resume, and can be made again"
    with scenarios {
  with_duplicate(() => {
    before = state_of("db")
    _ = facts("merge libary library --step-size 1 --steps {each(0..=3)}")
    expect facts("unmerge libary") == unmerged
    expect facts("resume") == "nothing is left to merge\n"
    expect state_of("db") == before
    _ = facts("merge libary library")
    expect_merged()
  })
}

test "whatever fails, an unmerge is whole or not at all" with scenarios {
  set_time_limit(120s)
  with_store(() => {
    import_large_survey()
    _ = facts("merge yes no --step-size 100 --steps {each(1, 2)}")
    check_all_or_nothing("db unmerge yes", reads: ["db find", "db merges", "db check"])
  })
}

test "an unmerge and another command at once act as if one ran after the other" with scenarios {
  set_time_limit(120s)
  with_duplicate(() => {
    _ = facts("merge libary library")
    other = each(
      "add libary lift no",
      "remove library ramp yes",
      "unmerge libary",
      "unalias libary",
      "find",
    )
    check_concurrent("db unmerge libary", "db {other}", reads: ["db find", "db merges", "db check"])
  })
}

fn did_not_finish(merge: Str) -> CommandResult {
  failure(1, "the merge of {merge} didn't finish: it was undone, or the store was replaced")
}

fn expect_unfinished(merge: HostProcess) {
  expect merge.wait_for_exit(5s) == 1 and merge.stdout() == ""
  expect merge.stderr() == did_not_finish(`"yes" into "no"`).stderr
}

test "a running merge says that it didn't finish when a backup is restored" with scenarios {
  with_store(() => {
    write_file("survey", large_survey())
    for command in ["db import survey", "backup init", "backup import survey"] {
      expect run_command(command).exit_code == 0
    }

    restored = state_of("backup")
    merge = launch("merge yes no --step-size 1")
    while_store_is_held(false, restore_backup)
    expect_unfinished(merge)
    expect state_of("db") == restored
  })
}

test "whenever a backup is restored, a merge is done only if nothing is under the old name"
    with scenarios {
  set_time_limit(120s)
  with_duplicate(() => {
    (history, can_finish): (List<Text>, Bool) = each(
      ([], false),
      (["merge libary clinic --steps 0"], false),
      (["merge clinic libary --steps 0", "remove libary door wide"], false),
      (["merge libary library"], true),
      (["remove libary door wide"], true),
    )
    write_file("survey", rows(["libary, door, wide", "library, ramp, no", "clinic, lift, no"]))
    for command in ["init", "import survey"] + history {
      expect run_command("backup {command}").exit_code == 0
    }

    restored = read_file_bytes("backup/facts.root")
    _ = facts("merge libary library --steps 0")
    outcome = paused_at_each_operation(() => run_command("db resume"), restore_backup, limit: 90)
    if not was_restored() { return }

    expect read_file_bytes("db/facts.root") == restored or outcome.stdout.contains(`"clinic"`)
    if outcome.stdout.contains(`"libary" into "library"`) { expect can_finish }
    if outcome.exit_code != 0 {
      expect not can_finish and outcome == did_not_finish(`"libary" into "library"`)
    }
  })
}

test "a merge that finds no store, halfway through a restore, says that it didn't finish"
    with scenarios {
  with_store(() => {
    import_large_survey()
    merge = launch("merge yes no --step-size 1")
    move_folder("db", "aside")
    expect_unfinished(merge)
  })
}

test "a running merge stops when it's undone" with scenarios {
  with_store(() => {
    import_large_survey()
    before = state_of("db")
    merge = launch("merge yes no --step-size 1")
    expect facts("unmerge yes") == "unmerged \"yes\" from \"no\": 152 restored, 152 withdrawn\n"
    expect_unfinished(merge)
    expect state_of("db") == before
  })
}

test "an unmerge is refused while another merge is unfinished" with scenarios {
  with_duplicate(() => {
    for merge in ["libary library", "clinic market --steps 0"] { _ = facts("merge {merge}") }
    before = read_file_bytes("db/facts.root")
    expect run_command("db unmerge libary")
      == failure(1, `the merge of "clinic" into "market" is unfinished: resume it first`)
    expect facts("unmerge market") == "\"market\" isn't an alias\n"
    expect read_file_bytes("db/facts.root") == before
  })
}

test "a new place with a freed name never gets the old one's facts" with scenarios {
  with_duplicate(() => {
    for command in [
      "merge libary library",
      "merge library market",
      "unalias libary",
      "add libary door wide",
      "merge libary market",
      "unmerge libary",
      "unmerge library",
    ] {
      _ = facts(command)
    }

    expect facts("remove libary door wide") == "1 removed\n"
    expect facts("find") == merged_facts and facts("merges") == ""
  })
}

test "a name can be freed while the one that it was merged into is being merged" with scenarios {
  with_duplicate(() => {
    for command in [
      "merge libary library",
      "merge library market --steps 0",
      "add libary lift yes",
      "unalias libary",
      "check",
      "unmerge library",
    ] {
      _ = facts(command)
    }

    expect facts("find") == merged_facts
  })
}

// The last version without `unmerge` wrote this. It merged a into b and b into c, and then took the
// first of two steps from d into e.
const earlier_root =
  "YWNjZXNzIGZhY3RzIDEKHftyFYXfwtbXZekE73H5gTzaZkFhQWNBYkFjQWRBZYJod16ZQAAZABCDQR7qulH/AAGCeBE4"
    + "r0FkQWWjArguReTB9MBYSgABYwECHAAEbGlmdAEBBQACbm8ABHJhbXABAQYAA3llcwABZAEBDgAFc3RlcHMBAQQAATMA"
    + "AWUBARAABGRvb3IBAQcABHdpZGUABMH0wFhQAARkb29yAQENAAR3aWRlAQEEAAFlAARsaWZ0AQELAAJubwEBBAABYwAE"
    + "cmFtcAEBDAADeWVzAQEEAAFjAAVzdGVwcwEBCgABMwEBBAABZAAEwfTAWFAAATMBAQ4AAWQBAQgABXN0ZXBzAAJubwEB"
    + "DQABYwEBBwAEbGlmdAAEd2lkZQEBDQABZQEBBwAEZG9vcgADeWVzAQENAAFjAQEHAARyYW1wAAQ="

fn expect_too_early(alias: Str) {
  expect run_command("db unmerge {alias}")
    == failure(1, "an earlier version began the merge of \"{alias}\", so it can't be undone")
}

test "in an earlier version's store, only the new merges can be undone" with scenarios {
  with_store(() => {
    write_file("db/facts.root", codec.from_base64(earlier_root) else panic("it's base64"))
    expect facts("find") == rows(["c, lift, no", "c, ramp, yes", "e, door, wide", "e, steps, 3"])
    expect_too_early("d")
    expect facts("resume") == "merged \"d\" into \"e\": 1 moved, 1 collapsed\n"
    expect facts("add a toilet yes") == "1 added, 0 already known\n"
    before = state_of("db")

    _ = facts("merge c d")
    for alias in ["a", "b", "d"] { expect_too_early(alias) }
    expect facts("unmerge c") == "unmerged \"c\" from \"e\": 3 restored, 3 withdrawn\n"
    expect state_of("db") == before

    freed = each("a", "d")
    for command in ["unalias {freed}", "add {freed} gate locked", "merge {freed} c"] {
      _ = facts(command)
    }

    expect facts("unmerge {freed}") == "unmerged \"{freed}\" from \"c\": 1 restored, 1 withdrawn\n"
    expect facts("check") == "ok: all three orders hold the same 6 facts\n"
  })
}

test "a merge of properties lists the conflicts of the kept one, old and new" with scenarios {
  with_pasted_survey(() => {
    listed = "these facts conflict:\nArchives\tlift\tbroken\nArchives\tlift\tworking\n"
      + "City Hall\tlift\tbroken\nCity Hall\tlift\tworking\n"
    finish = each("merge elevator lift", "resume")
    if finish == "resume" {
      expect facts("merge ele\u{ad}vator lift --steps 0")
        == "still merging \"elevator\" into \"lift\": 0 moved, 0 collapsed\n"
    }

    expect facts(finish) == "merged \"elevator\" into \"lift\": 1 moved, 1 collapsed\n" + listed
    expect facts("merge elevator lift")
      == "nothing is left to merge from \"elevator\" into \"lift\"\n" + listed
  })
}

// With so few names, each is a subject, a property and a value, and most merges make conflicts.
fn random_survey(seed: u64) -> Text {
  var rng = random.new(seed), survey = "a\tb\tc\n"
  for _ in 0..16 {
    survey += List.filled_by(3, _ => ["a", "ab", "b", "c"][rng.below(4)]).join("\t") + "\n"
  }

  survey
}

test "a merge lists each conflict that it made, with the kept name's others and no more" (seed: u64)
    with scenarios {
  set_time_limit(120s)
  with_no_store(() => {
    write_file("survey", random_survey(seed))
    for command in ["init", "import survey"] { _ = facts(command) }
    before = facts("conflicts")

    var report = facts("merge a b"), kept = "b"
    is_repeated_during_another = each(false, true)
    if is_repeated_during_another {
      _ = facts("merge b c --steps 1 --step-size 1")
      report = facts("merge a b")
      kept = "c"
    }

    listed = report.lines().filter(line => line.has('\t'))
    after = facts("conflicts")
    expect listed == after.lines().filter(line => subject_and_property(line).has(kept))
    for line in after.lines() {
      expect listed.has(line)
        or before.lines()
          .any(earlier => subject_and_property(earlier) == subject_and_property(line))
    }
  })
}

fn subject_and_property(line: Str) -> List<Str> { copy line.split('\t').list()[..2] }

test "a lookup doesn't overtake an add that's waiting" with scenarios {
  with_store(() => {
    var started = List<HostProcess>()
    while_store_is_held(true, () => started = [launch("add school ramp yes"), launch("count")])
    expect started.map(output_of) == ["1 added, 0 already known\n", "5\n"]
  })
}

test "every kind of lookup waits behind every kind of change, until that's killed" with scenarios {
  with_store(() => {
    write_file("survey", "")
    while_store_is_held(true, () => {
      change = launch(each(every_change))
      behind = every_lookup.map(lookup => launch(lookup))
      expect behind.all(lookup => lookup.exit_code() is none)
      change.signal(:kill)
      for lookup in behind { expect lookup.wait_for_exit(50ms) == 0 }
    })
  })
}

test "in any crowd, a lookup sees each change that was waiting when it started" (seed: u64)
    with scenarios {
  set_time_limit(120s)
  with_store(() => {
    var rng = random.new(seed), changes = Map<Int, HostProcess>(), lookups = Map<Int, HostProcess>()
    while_store_is_held(each(true, false), () => {
      before = read_file_bytes("db/facts.root")
      for arrival in 0..12 {
        match rng.below(5) {
          0 | 1 => changes[arrival] = launch("add school door {arrival}")
          2 | 3 => lookups[arrival] = launch("find -s school")
          else => if changes.swap_remove(rng.below(arrival + 1)) is some(change) {
            change.signal(:kill)
          }
        }
      }

      expect read_file_bytes("db/facts.root") == before
    })

    for _, change in changes { expect output_of(change) == "1 added, 0 already known\n" }
    for started, lookup in lookups {
      seen = output_of(lookup)
      for arrival, _ in changes {
        if arrival < started { expect seen.contains("school\tdoor\t{arrival}\n") }
      }
    }
  })
}

test "wherever a lookup has stalled, it doesn't let later ones overtake a change" with scenarios {
  with_store(() => while_store_is_held(true, () => {
    _ = paused_at_each_operation(
      () => facts("find"),
      () => {
        change = launch("add school ramp yes")
        lookup = launch("count")
        expect lookup.exit_code() is none
        change.signal(:kill)
        expect output_of(lookup) == "4\n"
      },
    )
  }))
}

test "a lookup doesn't wait behind a change that came after it" with scenarios {
  with_store(() => while_store_is_held(true, () => {
    earlier = launch("add a b c")
    lookup = launch("count")
    later = launch("add d e f")
    earlier.signal(:kill)
    expect output_of(lookup) == "4\n"
    later.signal(:kill)
  }))
}

test "lookups get in between the steps of a long merge" with scenarios {
  with_store(() => {
    import_large_survey()
    merge = launch("merge yes no --step-size 1")
    for _ in 0..5 { expect facts("merges").starts_with("still merging") }
    expect output_of(merge).starts_with("merged")
  })
}

fn with_many_ramps(count: Size, scene: fn()) {
  with_store(() => {
    expect import_text(List.filled_by(count, i => "{i}\tramp\tndiyo\n").join("")).exit_code == 0
    scene()
  })
}

test "steps that are counted have 1,000 facts, unless a size is given" with scenarios {
  with_many_ramps(2500, () => {
    expect facts("merge ndiyo yes --steps 2")
      == "still merging \"ndiyo\" into \"yes\": 2000 moved, 0 collapsed\n"
  })
}

test "a lookup gets in after a slow step, even from behind a waiting change" with scenarios {
  set_time_limit(120s)
  with_many_ramps(10_001, () => {
    _ = facts("merge ndiyo yes --steps 0")
    is_behind_a_change = each(false, true)
    step_time = each(1.4s, 6s, 7s, 8s, 9s)

    // Any file operation of that step would do. `resume` takes under 40 to begin it, and refiling
    // its 10,000 facts takes hundreds. A pause outside it would show another number moved.
    during_first_step = 100
    (_, seen) = sim.pause_at_file_operation(
      during_first_step,
      step_time,
      () => facts("resume"),
      _ => {
        if is_behind_a_change { _ = launch("add school lift yes") }
        facts("merges")
      },
    )

    expect seen == "still merging \"ndiyo\" into \"yes\": 10000 moved, 0 collapsed\n"
  })
}
