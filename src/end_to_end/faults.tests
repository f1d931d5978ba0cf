// Kills, power cuts, failing disks and damaged files.
import server/scenarios {
  CommandResult, check_all_or_nothing, main_host, read_file_bytes, run_command, write_file,
}
import ../main { with_no_store }
import ./helpers {
  every_change, every_lookup, facts, failure, import_large_survey, import_text, large_survey,
  with_store,
}

test "whatever fails, a store is made whole or not at all" with scenarios {
  with_no_store(() => check_all_or_nothing("db init", reads: ["db count"]))
}

test "whatever fails, a removal is whole or not at all" with scenarios {
  with_store(() => {
    check_all_or_nothing("db remove clinic ramp yes", reads: [
      "db find", "db find -p ramp", "db find -v yes",
    ])
  })
}

test "whatever fails, an import is whole or not at all" with scenarios {
  with_store(() => {
    write_file("survey", large_survey())
    check_all_or_nothing("db import survey", reads: [
      "db find", "db find -p ramp", "db find -v yes",
    ])
  })
}

// Damage is reported, and never read as facts.

test "a damaged page gives no answer" with scenarios {
  with_store(() => {
    import_large_survey()
    pages = read_file_bytes("db/facts.pages") else panic("init makes this file")
    write_file("db/facts.pages", pages.replace("number 0", "number O"))
    expect run_command(each("db find", "db check", "db add a b c"))
      == failure(4, "the store is damaged: the checksum of pages [0] is wrong")
  })
}

type Mishap = flipped_bit | zeroed | misplaced

test "whichever page is damaged, check says so, and a lookup is right or says so" with scenarios {
  with_store(() => {
    import_large_survey()
    lookups = ["find", "find -p ramp", "find -v yes", "count -s library"]
    answers = lookups.map(lookup => facts(lookup))

    // This import freed no pages, so they're all in use.
    var pages = read_file_bytes("db/facts.pages") else panic("init makes this file")
    start = each(0..pages.size / 4096) * 4096
    match each(Mishap.all) {
      :flipped_bit => pages[start + 500] ^= 1
      :zeroed => for at in start..start + 4096 { pages[at] = 0 }
      :misplaced => for at in start..start + 4096 { pages[at] = pages[(at + 4096) % pages.size] }
    }

    write_file("db/facts.pages", pages)
    expect run_command("db check").exit_code == 4
    for index, lookup in lookups {
      outcome = run_command("db {lookup}")
      expect (outcome.exit_code, outcome.stdout) is (4, "")
        or outcome == CommandResult { stdout: answers[index] }
    }
  })
}

test "check reports a file that has lost only free pages, since a change would refuse it"
    with scenarios {
  with_store(() => {
    for verb in ["add", "remove"] { _ = facts("{verb} library notes {"x".repeat(5000)}") }
    write_file("db/facts.pages", "")
    expect run_command(each("db check", "db init"))
      == failure(4, "the store is damaged: the file of pages is cut short")
  })
}

test "every command reports a file that was deleted, and doesn't make a new one" with scenarios {
  with_store(() => {
    // A few facts fit in the root, and leave the file of pages empty.
    expect import_text(each("", large_survey())).exit_code == 0
    (path, problem) = each(
      ("db/facts.pages", "the file of pages is missing"),
      ("db/facts.root", "the root file is missing"),
    )
    main_host().edit_disk(disk => { _ = disk.files.swap_remove(path) })
    write_file("survey", "")
    for command in every_change + every_lookup {
      expect run_command("db {command}") == failure(4, "the store is damaged: {problem}")
    }

    expect read_file_bytes(path) is none
  })
}
