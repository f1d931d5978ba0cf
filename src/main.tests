// These tests run the real main on a simulated machine.
import random
import server/scenarios {
  CommandResult, HostProcess, check_all_or_nothing, check_concurrent, main_host, read_file_bytes,
  run_command, write_file,
}
import ./end_to_end/helpers {
  every_change, every_lookup, facts, failure, import_large_survey, import_text, large_survey,
  launch, longest_pause, output_of, paused_at_each_operation, while_store_is_held, with_store,
}

pub fn with_no_store(scene: fn()) { scenarios.run(main, autostart: false, scene: scene) }

test "any parts find their facts and counts" with scenarios {
  with_store(() => {
    expect facts("find -s library") == "library\tlift\tno\nlibrary\tramp\tyes\n"
    expect facts("find -p ramp -v yes") == "clinic\tramp\tyes\nlibrary\tramp\tyes\n"
    expect facts("find -v no -s ' market '") == "market\tramp\tno\n"
    expect facts("find -s lib") == ""
    expect facts("count") == "4\n"
    expect facts("count -p ramp") == "3\n"
    expect facts("count -s library -p ramp -v no") == "0\n"
    expect facts("tally value -p ramp") == "2\tyes\n1\tno\n"
    expect facts("tally subject") == "2\tlibrary\n1\tclinic\n1\tmarket\n"
    expect facts("explain -s library -v yes") == "order vsp: yes > library > *\n"
  })
}

test "a fact is kept once, and can be removed" with scenarios {
  with_store(() => {
    expect facts("add library ramp yes") == "0 added, 1 already known\n"
    expect facts("remove library ramp yes") == "1 removed\n"
    expect facts("remove library ramp yes") == "0 removed\n"
    expect facts("find -v yes") == "clinic\tramp\tyes\n"
    expect facts("check") == "ok: all three orders hold the same 3 facts\n"
  })
}

test "conflicts are the properties that have several values" with scenarios {
  with_store(() => {
    expect facts("conflicts") == ""
    for fact in ["market ramp yes", "market ramp steep", "library ramp no"] {
      _ = facts("add {fact}")
    }

    at_market = "market\tramp\tno\nmarket\tramp\tsteep\nmarket\tramp\tyes\n"
    expect facts("conflicts market") == at_market
    expect facts("conflicts") == "library\tramp\tno\nlibrary\tramp\tyes\n{at_market}"
  })
}

test "each kind of failure has its message and exit code" with scenarios {
  with_store(() => {
    expect run_command("bd add a b c") == failure(1, "there's no store in bd: make one with init")
    expect run_command("db add a '' c") == failure(2, "a part can't be blank")
    expect run_command("db find -s a -s b").exit_code == 2
    write_file("db/facts.root", "")
    expect run_command("db find")
      == failure(4, "the store is damaged: the root file has no signature")
  })
}

table Concurrent | arguments: Str {
  init           | "db init"
  add            | "db add school ramp yes"
  remove         | "db remove clinic ramp yes"
  find           | "db find -p ramp"
}

test "two commands at once act as if one ran after the other" (
  first: Concurrent,
  second: Concurrent,
) with scenarios {
  with_store(() => check_concurrent(first.arguments, second.arguments, reads: ["db find"]))
}

test "whatever fails, a store is made whole or not at all" with scenarios {
  with_no_store(() => check_all_or_nothing("db init", reads: ["db count"]))
}

test "whatever fails, a removal is whole or not at all" with scenarios {
  with_store(() => {
    check_all_or_nothing("db remove clinic ramp yes", reads: [
      "db find", "db find -p ramp", "db find -v yes",
    ])
  })
}

test "whatever fails, an import is whole or not at all" with scenarios {
  with_store(() => {
    write_file("survey", large_survey())
    check_all_or_nothing("db import survey", reads: [
      "db find", "db find -p ramp", "db find -v yes",
    ])
  })
}

test "a slow lookup sees one whole state, while changes wait to reuse its pages" with scenarios {
  with_store(() => {
    import_large_survey()
    lookup = each("find", "check")
    before = facts(lookup)
    seen = paused_at_each_operation(
      () => facts(lookup),
      () => {
        // The first change frees the pages that the lookup's root names, and the next writes there.
        for number in 0..2 { _ = facts("add 'primary school number {number}a' ramp yes") }
      },
    )

    expect seen == before or seen == facts(lookup)
  })
}

test "a lookup doesn't wait for another" with scenarios {
  with_store(() => {
    _ = paused_at_each_operation(
      () => facts("find"),
      () => {
        started = Clock.monotonic()
        expect facts("count") == "4\n"
        expect Clock.monotonic() - started < longest_pause / 2
      },
    )
  })
}

test "a damaged page gives no answer" with scenarios {
  with_store(() => {
    import_large_survey()
    pages = read_file_bytes("db/facts.pages") else panic("init makes this file")
    write_file("db/facts.pages", pages.replace("number 0", "number O"))
    expect run_command(each("db find", "db check", "db add a b c"))
      == failure(4, "the store is damaged: the checksum of pages [0] is wrong")
  })
}

type Mishap = flipped_bit | zeroed | misplaced

test "whichever page is damaged, check says so, and a lookup is right or says so" with scenarios {
  with_store(() => {
    import_large_survey()
    lookups = ["find", "find -p ramp", "find -v yes", "count -s library"]
    answers = lookups.map(lookup => facts(lookup))

    // This import freed no pages, so they're all in use.
    var pages = read_file_bytes("db/facts.pages") else panic("init makes this file")
    start = each(0..pages.size / 4096) * 4096
    match each(Mishap.all) {
      :flipped_bit => pages[start + 500] ^= 1
      :zeroed => for at in start..start + 4096 { pages[at] = 0 }
      :misplaced => for at in start..start + 4096 { pages[at] = pages[(at + 4096) % pages.size] }
    }

    write_file("db/facts.pages", pages)
    expect run_command("db check").exit_code == 4
    for index, lookup in lookups {
      outcome = run_command("db {lookup}")
      expect (outcome.exit_code, outcome.stdout) is (4, "")
        or outcome == CommandResult { stdout: answers[index] }
    }
  })
}

test "check reports a file that has lost only free pages, since a change would refuse it"
    with scenarios {
  with_store(() => {
    for verb in ["add", "remove"] { _ = facts("{verb} library notes {"x".repeat(5000)}") }
    write_file("db/facts.pages", "")
    expect run_command(each("db check", "db init"))
      == failure(4, "the store is damaged: the file of pages is cut short")
  })
}

test "every command reports a file that was deleted, and doesn't make a new one" with scenarios {
  with_store(() => {
    // A few facts fit in the root, and leave the file of pages empty.
    expect import_text(each("", large_survey())).exit_code == 0
    (path, problem) = each(
      ("db/facts.pages", "the file of pages is missing"),
      ("db/facts.root", "the root file is missing"),
    )
    main_host().edit_disk(disk => { _ = disk.files.swap_remove(path) })
    write_file("survey", "")
    for command in every_change + every_lookup {
      expect run_command("db {command}") == failure(4, "the store is damaged: {problem}")
    }

    expect read_file_bytes(path) is none
  })
}

test "a lookup doesn't overtake an add that's waiting" with scenarios {
  with_store(() => {
    var started = List<HostProcess>()
    while_store_is_held(true, () => started = [launch("add school ramp yes"), launch("count")])
    expect started.map(output_of) == ["1 added, 0 already known\n", "5\n"]
  })
}

test "every kind of lookup waits behind every kind of change, until that's killed" with scenarios {
  with_store(() => {
    write_file("survey", "")
    while_store_is_held(true, () => {
      change = launch(each(every_change))
      behind = every_lookup.map(lookup => launch(lookup))
      expect behind.all(lookup => lookup.exit_code() is none)
      change.signal(:kill)
      for lookup in behind { expect lookup.wait_for_exit(50ms) == 0 }
    })
  })
}

test "in any crowd, a lookup sees each change that was waiting when it started" (seed: u64)
    with scenarios {
  set_time_limit(120s)
  with_store(() => {
    var rng = random.new(seed), changes = Map<Int, HostProcess>(), lookups = Map<Int, HostProcess>()
    while_store_is_held(each(true, false), () => {
      before = read_file_bytes("db/facts.root")
      for arrival in 0..12 {
        match rng.below(5) {
          0 | 1 => changes[arrival] = launch("add school door {arrival}")
          2 | 3 => lookups[arrival] = launch("find -s school")
          else => if changes.swap_remove(rng.below(arrival + 1)) is some(change) {
            change.signal(:kill)
          }
        }
      }

      expect read_file_bytes("db/facts.root") == before
    })

    for _, change in changes { expect output_of(change) == "1 added, 0 already known\n" }
    for started, lookup in lookups {
      seen = output_of(lookup)
      for arrival, _ in changes {
        if arrival < started { expect seen.contains("school\tdoor\t{arrival}\n") }
      }
    }
  })
}

test "wherever a lookup has stalled, it doesn't let later ones overtake a change" with scenarios {
  with_store(() => while_store_is_held(true, () => {
    _ = paused_at_each_operation(
      () => facts("find"),
      () => {
        change = launch("add school ramp yes")
        lookup = launch("count")
        expect lookup.exit_code() is none
        change.signal(:kill)
        expect output_of(lookup) == "4\n"
      },
    )
  }))
}

test "a lookup doesn't wait behind a change that came after it" with scenarios {
  with_store(() => while_store_is_held(true, () => {
    earlier = launch("add a b c")
    lookup = launch("count")
    later = launch("add d e f")
    earlier.signal(:kill)
    expect output_of(lookup) == "4\n"
    later.signal(:kill)
  }))
}
