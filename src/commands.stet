// What each command does. A command returns its output, to be printed once the store is unlocked,
// so that someone paging through an answer doesn't hold up everyone else.
import ./audit
import ./catalog
import ./fact { Fact, Part, Pattern }
import ./order
import ./store { change, create, view }

pub fn init(folder: Path) -> Text {
  create(folder)
  "the store is ready\n"
}

pub fn add(folder: Path, take facts: List<Fact>) -> Text {
  given = facts.size
  added = change(folder, (edit store) => catalog.add(edit store, replace(edit facts, [])))
  "{added} added, {given - added} already known\n"
}

pub fn remove(folder: Path, fact: Fact) -> Text {
  was_there = change(folder, (edit store) => catalog.remove(edit store, fact))
  "{Int(was_there)} removed\n"
}

pub fn find(folder: Path, pattern: Pattern) -> Text {
  var output = ""
  view(folder, store => catalog.find(store, pattern, fact => add_line(edit output, fact)))
  output
}

pub fn count(folder: Path, pattern: Pattern) -> Text {
  "{view(folder, store => catalog.count(store, pattern))}\n"
}

pub fn tally(folder: Path, pattern: Pattern, part: Part) -> Text {
  totals = view(folder, store => catalog.tally(store, pattern, part))
  totals.map(((name, total)) => "{total}\t{name}\n").join("")
}

pub fn conflicts(folder: Path, subject: Text?) -> Text {
  var output = ""
  view(folder, store => catalog.conflicts(store, subject, fact => add_line(edit output, fact)))
  output
}

pub fn explain(pattern: Pattern) -> Text {
  plan = order.plan(pattern)
  "order {plan.order.name}: {(plan.prefix + ["*", "*", "*"])[..3].join(" > ")}\n"
}

pub fn check(folder: Path) -> Text {
  view(folder, store => {
    audit.check(store)
    "ok: all three orders hold the same {store.tree(:spv).count.with_noun("fact", "facts")}\n"
  })
}

fn add_line(edit output: Text, fact: Fact) {
  output.add("{fact.subject}\t{fact.property}\t{fact.value}\n")
}
