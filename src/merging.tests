import system { FakeDisk }
import ./audit
import ./store { change, create, view }

with Fs, Disk, FileInfo, FileControl = FakeDisk.new()

const the_merge = Merge { duplicate: "Libary", kept: "Library" }

fn set_up() {
  create("db", page_size: 64)
  facts = [
    Fact("Libary", "ramp", "yes"),
    Fact("Library", "ramp", "yes"),
    Fact("Libary", "lift", "no"),
    Fact("Library", "lift", "yes"),
    Fact("Libary", "Libary", "Libary"),
    Fact("Bus stop", "near", "Libary"),
  ]
  _ = change("db", (edit store) => store.apply(:add, facts))
}

fn saved_facts(store: Store) -> List<Fact> {
  audit.check(store)
  var facts = List<Fact>()
  store.scan(Plan { order: :spv }, fact => {
    facts.push(fact)
    :go_on
  })

  facts
}

test "in steps of any size, duplicates collapse and conflicts stay" {
  set_up()
  size = each(1..=5)
  var stage = change("db", (edit store) => begin(edit store, "Libary", "Library")), steps = 0
  while stage is :unfinished(_) {
    stage = change("db", (edit store) => step(edit store, the_merge, size))
    steps += 1
  }

  expect steps == 4.ceil_div(size)
  expect stage == :finished(Progress { merge: the_merge, moved: 3, collapsed: 1 })
  expect view("db", saved_facts) == [
    Fact("Bus stop", "near", "Library"),
    Fact("Library", "Library", "Library"),
    Fact("Library", "lift", "no"),
    Fact("Library", "lift", "yes"),
    Fact("Library", "ramp", "yes"),
  ]
}

test "a step stops at its limit of bytes, but always refiles a fact" {
  set_up()
  (most_bytes, refiled) = each((1, 1), (3 * "Libary".size, 1), (3 * "Libary".size + 1, 2))
  change("db", (edit store) => {
    _ = begin(edit store, "Libary", "Library")
    expect step(edit store, the_merge, 9, most_bytes) is :unfinished(progress)
      and progress.moved + progress.collapsed == refiled
  })
}

test "a merge that looks like a mistake is refused" {
  set_up()
  change("db", (edit store) => {
    expect begin(edit store, "Library", "Library") fails Refusal.same_name
    expect begin(edit store, "Libary", "Lbrary") fails Refusal.unknown_name("Lbrary")
    expect begin(edit store, "Lbary", "Library") fails Refusal.unknown_name("Lbary")

    started = begin(edit store, "Libary", "Library")
    expect begin(edit store, "Libary", "Library") == started
    expect begin(edit store, "no", "yes") fails Refusal.busy(_)

    _ = step(edit store, the_merge, 9)
    expect step(edit store, the_merge, 9) == :done_before(the_merge)
    expect begin(edit store, "Libary", "Library") == :done_before(the_merge)
    expect begin(edit store, "Library", "Libary") fails Refusal.merged_before(_)
    expect begin(edit store, "Libary", "Bus stop") fails Refusal.merged_before(_)
  })
}
