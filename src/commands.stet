// What each command does. A command returns its output, to be printed once the store is unlocked,
// so that someone paging through an answer doesn't hold up everyone else.
//
// `merge` and `resume` lock it many times, and are in merge_run.stet.
import ./arguments { GivenFact, GivenName, GivenPattern }
import ./audit
import ./catalog
import ./fact { Fact, Part, add_line }
import ./merging
import ./order
import ./store { Store, change, create, view }
import ./survey { Survey }
import ./unmerging

pub fn init(folder: Path) -> Text {
  create(folder)
  "the store is ready\n"
}

pub fn add(folder: Path, fact: GivenFact) -> Text {
  change(folder, (edit store) => add_all(edit store, [fact.settle(store)]))
}

pub fn import_survey(folder: Path, take survey: Survey) -> Text {
  change(folder, (edit store) => add_all(edit store, survey.take_facts(store)))
}

fn add_all(edit store: Store, take facts: List<Fact>) -> Text {
  given = facts.size
  added = catalog.add(edit store, facts)
  "{added} added, {given - added} already known\n"
}

pub fn remove(folder: Path, fact: GivenFact) -> Text {
  was_there = change(folder, (edit store) => catalog.remove(edit store, fact.settle(store)))
  "{Int(was_there)} removed\n"
}

pub fn find(folder: Path, pattern: GivenPattern) -> Text {
  var output = ""
  view(
    folder,
    store => catalog.find(store, pattern.settle(store), fact => add_line(edit output, fact)),
  )
  output
}

pub fn count(folder: Path, pattern: GivenPattern) -> Text {
  "{view(folder, store => catalog.count(store, pattern.settle(store)))}\n"
}

pub fn tally(folder: Path, pattern: GivenPattern, part: Part) -> Text {
  totals = view(folder, store => catalog.tally(store, pattern.settle(store), part))
  totals.map(((name, total)) => "{total}\t{name}\n").join("")
}

pub fn conflicts(folder: Path, subject: GivenName?) -> Text {
  var output = ""
  view(
    folder,
    store => catalog.conflicts(store, subject?.settle(store), fact => add_line(edit output, fact)),
  )
  output
}

pub fn explain(folder: Path, pattern: GivenPattern) -> Text {
  plan = view(folder, store => order.plan(store.aliases.resolve_pattern(pattern.settle(store))))
  "order {plan.order.name}: {(plan.prefix + ["*", "*", "*"])[..3].join(" > ")}\n"
}

pub fn merges(folder: Path) -> Text {
  view(folder, store => {
    store.aliases.kept_for
      .map((duplicate, kept) => {
        if store.unfinished is some(progress) and progress.merge.duplicate == duplicate {
          "still merging {progress.describe()}\n"
        } else {
          "\"{duplicate}\" is now \"{kept}\"\n"
        }
      })
      .join("")
  })
}

pub fn unmerge(folder: Path, given: GivenName) -> Text {
  change(folder, (edit store) => {
    name = given.settle(store)
    done = unmerging.unmerge(edit store, name) else return not_an_alias(name)
    counts = "{done.restored} restored, {done.withdrawn} withdrawn"
    "unmerged \"{name}\" from \"{done.kept}\": {counts}\n"
  })
}

fn not_an_alias(name: Str) -> Text { "\"{name}\" isn't an alias\n" }

pub fn unalias(folder: Path, given: GivenName) -> Text {
  change(folder, (edit store) => {
    name = given.settle(store)
    was_alias = merging.unalias(edit store, name)
    if was_alias { "\"{name}\" is free to use again\n" } else { not_an_alias(name) }
  })
}

pub fn check(folder: Path) -> Text {
  view(folder, store => {
    audit.check(store)
    "ok: all three orders hold the same {store.tree(:spv).count.with_noun("fact", "facts")}\n"
  })
}
