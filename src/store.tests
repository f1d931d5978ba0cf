import system { FakeDisk }

with Fs, Disk, FileInfo, FileControl = FakeDisk.new()

fn survey(first: Int, count: Size) -> List<Fact> {
  List.filled_by(
    count,
    i => Fact("place {(first + i) / 4}", "door {(first + i) % 4}", "{(first + i) % 7} steps"),
  )
}

fn apply(action: Action, facts: [Fact]) -> Int {
  change("db", (edit store) => store.apply(action, facts))
}

// The facts that are saved, which have to be the same in every order.
fn saved_facts() -> Set<Fact> {
  by_order = Order.all.map(order => {
    var facts = Set<Fact>()
    view("db", store => store.scan(Plan { order }, fact => {
      facts.add(fact)
      :go_on
    }))

    facts
  })

  expect by_order[0] == by_order[1] and by_order[0] == by_order[2]
  by_order[0]
}

test "changes are saved in all three orders" {
  create("db")
  expect apply(:add, survey(0, 300)) == 300
  expect apply(:add, survey(200, 200)) == 100
  expect apply(:remove, survey(350, 100)) == 50
  create("db")
  expect saved_facts() == Set.of(survey(0, 350))
}

test "a store whose making was cut short can be made again" {
  last_moment = 20
  moment = each(0..=last_moment)
  Disk.power_loss_after = moment
  create("db") catch _ { expect moment < last_moment }  // So no moment was left out.
  Disk.restart(each(0..4))

  create("db")
  expect apply(:add, survey(0, 1)) == 1
  expect io.list_names("db").filter(name => name.starts_with("facts."))
    == ["facts.pages", "facts.root"]
}

test "a change that fails saves nothing" {
  create("db")
  expect change("db", (edit store) => {
    if store.apply(:add, survey(0, 300)) > 0 { fail NoStore {} }
  }) fails NoStore {}

  expect saved_facts().is_empty()
}

test "the file stops growing when the facts do" {
  create("db", page_size: 256)
  _ = apply(:add, survey(0, 100))
  sizes = List.filled_by(20, _ => {
    _ = apply(:add, survey(100, 1))
    _ = apply(:remove, survey(100, 1))
    io.read("db/facts.pages").size
  })

  expect sizes[19] == sizes[2]
}

test "after a power cut at any moment, all orders have the old facts or all have the new" {
  create("db")
  _ = apply(:add, survey(0, 80))
  _ = apply(:add, survey(80, 10))  // This frees pages for the next change to reuse.

  last_moment = 20
  moment = each(0..=last_moment)
  Disk.power_loss_after = moment
  var was_reported = true
  _ = apply(:add, survey(90, 100)) catch _ { was_reported = false }
  Disk.restart(each(0..4))

  facts = saved_facts()
  expect facts == Set.of(survey(0, 190)) or (not was_reported and facts == Set.of(survey(0, 90)))
  if moment == last_moment { expect was_reported }  // So no moment was left out.
}

test "a change that follows a failed one survives a power cut, or is lost whole" {
  create("db")
  _ = apply(:add, survey(0, 60))

  // The failure may leave a root that isn't durable, or pages that their sync didn't save.
  Fs.failing_changes = [each(0..14)]
  _ = apply(:add, survey(60, 1)) catch _ {}
  Fs.failing_changes = []
  before = saved_facts()
  after = before.union(Set.of(survey(61, 1)))

  Disk.power_loss_after = each(0..16)
  var was_reported = true
  _ = apply(:add, survey(61, 1)) catch _ { was_reported = false }
  Disk.restart(each(0..2))

  facts = saved_facts()
  expect facts == after
    or (not was_reported and (facts == before or facts == Set.of(survey(0, 60))))
}

test "a change to any byte of the root file is noticed" {
  create("db")
  _ = apply(:add, survey(0, 2))
  saved = io.read("db/facts.root")
  for at in 0..saved.size {
    var damaged = copy saved
    damaged[at] ^= 1
    expect root.decode(damaged) fails Damage { .. }
    expect root.decode(saved[..at]) fails Damage { .. }
  }
}

test "a store that has lost its root isn't replaced by an empty one" {
  create("db")
  _ = apply(:add, survey(0, 300))
  io.remove("db/facts.root")
  expect create("db") fails Damage { problem: "the root file is missing" }
}

test "nothing is added to a file of pages that was cut short" {
  create("db")
  _ = apply(:add, survey(0, 300))
  io.open_to_write("db/facts.pages").resize(4096)
  expect apply(:add, survey(300, 1)) fails Damage { problem: "the file of pages is cut short" }
}

test "one long note doesn't stop the short values after it from being added" {
  create("db", page_size: 64)
  _ = apply(:add, [Fact("library", "door", "(see note) {"x".repeat(64)}")])
  for width in reverse 700..1000 {
    expect apply(:add, [Fact("library", "door", "{width} mm")]) == 1
  }

  expect saved_facts().size == 301
}
