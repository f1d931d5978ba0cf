// Undoing a merge, and making one final.
import codec
import server/scenarios {
  check_all_or_nothing, check_concurrent, read_file_bytes, run_command, write_file,
}
import ./helpers {
  facts, failure, import_large_survey, rows, state_of, with_empty_store, with_store,
}
import ./merges { expect_merged, merged_facts, with_duplicate }

test "a wrong merge is undone, and the work since is kept" with scenarios {
  with_empty_store(() => {
    write_file("survey", rows([
      "Kisumu PO, toilet, accessible",
      "Kisumu Post Office, ramp, yes",
      "Kisumu Post Office, entrance, front",
      "Kisumu Post Office, parking, yes",
      "Kisumu Post Office, lift, broken",
      "Stage 4, serves, Kisumu Post Office",
      "Kisii Post Office, entrance, front",
      "Kisii Post Office, ramp, no",
    ]))
    expect facts("import survey") == "8 added, 0 already known\n"
    expect facts("merge 'Kisumu PO' 'Kisumu Post Office'")
      == "merged \"Kisumu PO\" into \"Kisumu Post Office\": 1 moved, 0 collapsed\n"
    expect facts("merge 'Kisumu Post Office' 'Kisii Post Office'")
      == "merged \"Kisumu Post Office\" into \"Kisii Post Office\": 5 moved, 1 collapsed\n"
        + "these facts conflict:\n"
        + rows(["Kisii Post Office, ramp, no", "Kisii Post Office, ramp, yes"])

    write_file("survey", rows([
      "Kisumu PO, door, wide",
      "Kisii Post Office, parking, yes",
      "Kisii Post Office, steps, 12",
    ]))
    expect facts("import survey") == "2 added, 1 already known\n"
    expect facts("remove 'Kisii Post Office' lift broken") == "1 removed\n"

    expect facts("unmerge 'Kisumu Post Office'")
      == "unmerged \"Kisumu Post Office\" from \"Kisii Post Office\": 6 restored, 4 withdrawn\n"
    expect facts("unmerge 'Kisumu Post Office'") == "\"Kisumu Post Office\" isn't an alias\n"
    expect facts("merges") == "\"Kisumu PO\" is now \"Kisumu Post Office\"\n"
    expect facts("find") == rows([
      "Kisii Post Office, entrance, front",
      "Kisii Post Office, parking, yes",
      "Kisii Post Office, ramp, no",
      "Kisii Post Office, steps, 12",
      "Kisumu Post Office, door, wide",
      "Kisumu Post Office, entrance, front",
      "Kisumu Post Office, parking, yes",
      "Kisumu Post Office, ramp, yes",
      "Kisumu Post Office, toilet, accessible",
      "Stage 4, serves, Kisumu Post Office",
    ])
  })
}

const unmerged = "unmerged \"libary\" from \"library\": 3 restored, 2 withdrawn\n"

test "an unfinished merge is undone, leaves nothing to resume, and can be made again"
    with scenarios {
  with_duplicate(() => {
    before = state_of("db")
    _ = facts("merge libary library --step-size 1 --steps {each(0..=3)}")
    expect facts("unmerge libary") == unmerged
    expect facts("resume") == "nothing is left to merge\n"
    expect state_of("db") == before
    _ = facts("merge libary library")
    expect_merged()
  })
}

test "an unmerge is refused while another merge is unfinished" with scenarios {
  with_duplicate(() => {
    for merge in ["libary library", "clinic market --steps 0"] { _ = facts("merge {merge}") }
    before = read_file_bytes("db/facts.root")
    expect run_command("db unmerge libary")
      == failure(1, `the merge of "clinic" into "market" is unfinished: resume it first`)
    expect facts("unmerge market") == "\"market\" isn't an alias\n"
    expect read_file_bytes("db/facts.root") == before
  })
}

test "whatever fails, an unmerge is whole or not at all" with scenarios {
  set_time_limit(120s)
  with_store(() => {
    import_large_survey()
    _ = facts("merge yes no --step-size 100 --steps {each(1, 2)}")
    check_all_or_nothing("db unmerge yes", reads: ["db find", "db merges", "db check"])
  })
}

test "an unmerge and another command at once act as if one ran after the other" with scenarios {
  set_time_limit(120s)
  with_duplicate(() => {
    _ = facts("merge libary library")
    other = each(
      "add libary lift no",
      "remove library ramp yes",
      "unmerge libary",
      "unalias libary",
      "find",
    )
    check_concurrent("db unmerge libary", "db {other}", reads: ["db find", "db merges", "db check"])
  })
}

// Names that were freed by `unalias`.

test "a new place with a freed name never gets the old one's facts" with scenarios {
  with_duplicate(() => {
    for command in [
      "merge libary library",
      "merge library market",
      "unalias libary",
      "add libary door wide",
      "merge libary market",
      "unmerge libary",
      "unmerge library",
    ] {
      _ = facts(command)
    }

    expect facts("remove libary door wide") == "1 removed\n"
    expect facts("find") == merged_facts and facts("merges") == ""
  })
}

test "a name can be freed while the one that it was merged into is being merged" with scenarios {
  with_duplicate(() => {
    for command in [
      "merge libary library",
      "merge library market --steps 0",
      "add libary lift yes",
      "unalias libary",
      "check",
      "unmerge library",
    ] {
      _ = facts(command)
    }

    expect facts("find") == merged_facts
  })
}

// Merges that an earlier version began.

// The last version without `unmerge` wrote this. It merged a into b and b into c, and then took the
// first of two steps from d into e.
const earlier_root =
  "YWNjZXNzIGZhY3RzIDEKHftyFYXfwtbXZekE73H5gTzaZkFhQWNBYkFjQWRBZYJod16ZQAAZABCDQR7qulH/AAGCeBE4"
    + "r0FkQWWjArguReTB9MBYSgABYwECHAAEbGlmdAEBBQACbm8ABHJhbXABAQYAA3llcwABZAEBDgAFc3RlcHMBAQQAATMA"
    + "AWUBARAABGRvb3IBAQcABHdpZGUABMH0wFhQAARkb29yAQENAAR3aWRlAQEEAAFlAARsaWZ0AQELAAJubwEBBAABYwAE"
    + "cmFtcAEBDAADeWVzAQEEAAFjAAVzdGVwcwEBCgABMwEBBAABZAAEwfTAWFAAATMBAQ4AAWQBAQgABXN0ZXBzAAJubwEB"
    + "DQABYwEBBwAEbGlmdAAEd2lkZQEBDQABZQEBBwAEZG9vcgADeWVzAQENAAFjAQEHAARyYW1wAAQ="

fn expect_too_early(alias: Str) {
  expect run_command("db unmerge {alias}")
    == failure(1, "an earlier version began the merge of \"{alias}\", so it can't be undone")
}

test "in an earlier version's store, only the new merges can be undone" with scenarios {
  with_store(() => {
    write_file("db/facts.root", codec.from_base64(earlier_root) else panic("it's base64"))
    expect facts("find") == rows(["c, lift, no", "c, ramp, yes", "e, door, wide", "e, steps, 3"])
    expect_too_early("d")
    expect facts("resume") == "merged \"d\" into \"e\": 1 moved, 1 collapsed\n"
    expect facts("add a toilet yes") == "1 added, 0 already known\n"
    before = state_of("db")

    _ = facts("merge c d")
    for alias in ["a", "b", "d"] { expect_too_early(alias) }
    expect facts("unmerge c") == "unmerged \"c\" from \"e\": 3 restored, 3 withdrawn\n"
    expect state_of("db") == before

    freed = each("a", "d")
    for command in ["unalias {freed}", "add {freed} gate locked", "merge {freed} c"] {
      _ = facts(command)
    }

    expect facts("unmerge {freed}") == "unmerged \"{freed}\" from \"c\": 1 restored, 1 withdrawn\n"
    expect facts("check") == "ok: all three orders hold the same 6 facts\n"
  })
}
