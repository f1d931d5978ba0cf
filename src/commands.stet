// What each command does. A command returns its output, to be printed once the store is unlocked,
// so that someone paging through an answer doesn't hold up everyone else.
import ./arguments { GivenFact, GivenName, GivenPattern }
import ./audit
import ./catalog
import ./fact { Fact, Part }
import ./merging { Refusal, Stage }
import ./names { Merge, Progress }
import ./order
import ./pacing { Pace }
import ./store { NoStore, Store, change, create, view, view_latest }
import ./survey { Survey }
import ./unmerging

pub fn init(folder: Path) -> Text {
  create(folder)
  "the store is ready\n"
}

pub fn add(folder: Path, fact: GivenFact) -> Text {
  change(folder, (edit store) => add_all(edit store, [fact.settle(store)]))
}

pub fn import_survey(folder: Path, take survey: Survey) -> Text {
  change(folder, (edit store) => add_all(edit store, survey.take_facts(store)))
}

fn add_all(edit store: Store, take facts: List<Fact>) -> Text {
  given = facts.size
  added = catalog.add(edit store, facts)
  "{added} added, {given - added} already known\n"
}

pub fn remove(folder: Path, fact: GivenFact) -> Text {
  was_there = change(folder, (edit store) => catalog.remove(edit store, fact.settle(store)))
  "{Int(was_there)} removed\n"
}

pub fn find(folder: Path, pattern: GivenPattern) -> Text {
  var output = ""
  view(
    folder,
    store => catalog.find(store, pattern.settle(store), fact => add_line(edit output, fact)),
  )
  output
}

pub fn count(folder: Path, pattern: GivenPattern) -> Text {
  "{view(folder, store => catalog.count(store, pattern.settle(store)))}\n"
}

pub fn tally(folder: Path, pattern: GivenPattern, part: Part) -> Text {
  totals = view(folder, store => catalog.tally(store, pattern.settle(store), part))
  totals.map(((name, total)) => "{total}\t{name}\n").join("")
}

pub fn conflicts(folder: Path, subject: GivenName?) -> Text {
  var output = ""
  view(
    folder,
    store => catalog.conflicts(store, subject?.settle(store), fact => add_line(edit output, fact)),
  )
  output
}

pub fn explain(folder: Path, pattern: GivenPattern) -> Text {
  plan = view(folder, store => order.plan(store.aliases.resolve_pattern(pattern.settle(store))))
  "order {plan.order.name}: {(plan.prefix + ["*", "*", "*"])[..3].join(" > ")}\n"
}

pub fn merge(folder: Path, duplicate: GivenName, kept: GivenName, pace: Pace) -> Text {
  stage = change(folder, (edit store) => {
    merging.begin(edit store, duplicate.settle(store), kept.settle(store))
  })

  carry_on(folder, stage, pace)
}

pub fn resume(folder: Path, pace: Pace) -> Text {
  // This is a change so that it also makes durable a last step whose run was killed.
  unfinished = change(folder, (edit store) => store.unfinished)
  progress = unfinished else return "nothing is left to merge\n"
  carry_on(folder, :unfinished(progress), pace)
}

fn carry_on(folder: Path, take stage: Stage, pace: Pace) -> Text {
  if stage is :unfinished(progress) {
    stage = pacing.take_steps(folder, progress, pace) catch NoStore(_) {
      fail Refusal.did_not_finish(progress.merge)  // For a moment, a restore leaves no store.
    }
  }

  match stage {
    :unfinished(progress) => "still merging {describe(progress)}\n"
    :finished(progress) => "merged {describe(progress)}\n{conflicts_after(folder, progress.merge)}"
    :done_before(done) => "nothing is left to merge from {done}\n{conflicts_after(folder, done)}"
  }
}

// This is a merge's last look at the store, which may have changed since its last step.
fn conflicts_after(folder: Path, done: Merge) -> Text {
  rivals = view_latest(folder, store => {
    merging.confirm_done(store, done)
    var listed = ""
    catalog.conflicts_under(store, done.kept, fact => add_line(edit listed, fact))
    listed
  }) catch NoStore(_) {
    fail Refusal.did_not_finish(done)
  }

  if rivals.is_empty() { "" } else { "these facts conflict:\n{rivals}" }
}

fn describe(progress: Progress) -> Text {
  "{progress.merge}: {progress.moved} moved, {progress.collapsed} collapsed"
}

pub fn merges(folder: Path) -> Text {
  view(folder, store => {
    store.aliases.kept_for
      .map((duplicate, kept) => {
        if store.unfinished is some(progress) and progress.merge.duplicate == duplicate {
          "still merging {describe(progress)}\n"
        } else {
          "\"{duplicate}\" is now \"{kept}\"\n"
        }
      })
      .join("")
  })
}

pub fn unmerge(folder: Path, given: GivenName) -> Text {
  change(folder, (edit store) => {
    name = given.settle(store)
    done = unmerging.unmerge(edit store, name) else return not_an_alias(name)
    counts = "{done.restored} restored, {done.withdrawn} withdrawn"
    "unmerged \"{name}\" from \"{done.kept}\": {counts}\n"
  })
}

fn not_an_alias(name: Str) -> Text { "\"{name}\" isn't an alias\n" }

pub fn unalias(folder: Path, given: GivenName) -> Text {
  change(folder, (edit store) => {
    name = given.settle(store)
    was_alias = merging.unalias(edit store, name)
    if was_alias { "\"{name}\" is free to use again\n" } else { not_an_alias(name) }
  })
}

pub fn check(folder: Path) -> Text {
  view(folder, store => {
    audit.check(store)
    "ok: all three orders hold the same {store.tree(:spv).count.with_noun("fact", "facts")}\n"
  })
}

fn add_line(edit output: Text, fact: Fact) {
  output.add("{fact.subject}\t{fact.property}\t{fact.value}\n")
}
