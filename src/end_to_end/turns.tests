// Commands that run at the same time, and take turns with the store.
import random
import server/scenarios { HostProcess, check_concurrent, read_file_bytes, write_file }
import ./helpers {
  every_change, every_lookup, facts, import_large_survey, launch, longest_pause, output_of,
  paused_at_each_operation, while_store_is_held, with_store,
}

table Concurrent | arguments: Str {
  init           | "db init"
  add            | "db add school ramp yes"
  remove         | "db remove clinic ramp yes"
  find           | "db find -p ramp"
}

test "two commands at once act as if one ran after the other" (
  first: Concurrent,
  second: Concurrent,
) with scenarios {
  with_store(() => check_concurrent(first.arguments, second.arguments, reads: ["db find"]))
}

test "a slow lookup sees one whole state, while changes wait to reuse its pages" with scenarios {
  with_store(() => {
    import_large_survey()
    lookup = each("find", "check")
    before = facts(lookup)
    seen = paused_at_each_operation(
      () => facts(lookup),
      () => {
        // The first change frees the pages that the lookup's root names, and the next writes there.
        for number in 0..2 { _ = facts("add 'primary school number {number}a' ramp yes") }
      },
    )

    expect seen == before or seen == facts(lookup)
  })
}

test "a lookup doesn't wait for another" with scenarios {
  with_store(() => {
    _ = paused_at_each_operation(
      () => facts("find"),
      () => {
        started = Clock.monotonic()
        expect facts("count") == "4\n"
        expect Clock.monotonic() - started < longest_pause / 2
      },
    )
  })
}

// New lookups never keep a waiting change out.

test "a lookup doesn't overtake an add that's waiting" with scenarios {
  with_store(() => {
    var started = List<HostProcess>()
    while_store_is_held(true, () => started = [launch("add school ramp yes"), launch("count")])
    expect started.map(output_of) == ["1 added, 0 already known\n", "5\n"]
  })
}

test "every kind of lookup waits behind every kind of change, until that's killed" with scenarios {
  with_store(() => {
    write_file("survey", "")
    while_store_is_held(true, () => {
      change = launch(each(every_change))
      behind = every_lookup.map(lookup => launch(lookup))
      expect behind.all(lookup => lookup.exit_code() is none)
      change.signal(:kill)
      for lookup in behind { expect lookup.wait_for_exit(50ms) == 0 }
    })
  })
}

test "in any crowd, a lookup sees each change that was waiting when it started" (seed: u64)
    with scenarios {
  set_time_limit(120s)
  with_store(() => {
    var rng = random.new(seed), changes = Map<Int, HostProcess>(), lookups = Map<Int, HostProcess>()
    while_store_is_held(each(true, false), () => {
      before = read_file_bytes("db/facts.root")
      for arrival in 0..12 {
        match rng.below(5) {
          0 | 1 => changes[arrival] = launch("add school door {arrival}")
          2 | 3 => lookups[arrival] = launch("find -s school")
          else => if changes.swap_remove(rng.below(arrival + 1)) is some(change) {
            change.signal(:kill)
          }
        }
      }

      expect read_file_bytes("db/facts.root") == before
    })

    for _, change in changes { expect output_of(change) == "1 added, 0 already known\n" }
    for started, lookup in lookups {
      seen = output_of(lookup)
      for arrival, _ in changes {
        if arrival < started { expect seen.contains("school\tdoor\t{arrival}\n") }
      }
    }
  })
}

test "wherever a lookup has stalled, it doesn't let later ones overtake a change" with scenarios {
  with_store(() => while_store_is_held(true, () => {
    _ = paused_at_each_operation(
      () => facts("find"),
      () => {
        change = launch("add school ramp yes")
        lookup = launch("count")
        expect lookup.exit_code() is none
        change.signal(:kill)
        expect output_of(lookup) == "4\n"
      },
    )
  }))
}

test "a lookup doesn't wait behind a change that came after it" with scenarios {
  with_store(() => while_store_is_held(true, () => {
    earlier = launch("add a b c")
    lookup = launch("count")
    later = launch("add d e f")
    earlier.signal(:kill)
    expect output_of(lookup) == "4\n"
    later.signal(:kill)
  }))
}
