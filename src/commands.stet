// What each command does. A command returns its output, to be printed once the store is unlocked,
// so that someone paging through an answer doesn't hold up everyone else.
import cli
import tasks
import ./audit
import ./catalog
import ./fact { Fact, Part, Pattern }
import ./merging { Stage, StepSize }
import ./names { Merge, Progress }
import ./order
import ./store { change, create, view }

pub fn init(folder: Path) -> Text {
  create(folder)
  "the store is ready\n"
}

pub fn add(folder: Path, take facts: List<Fact>) -> Text {
  given = facts.size
  added = change(folder, (edit store) => catalog.add(edit store, replace(edit facts, [])))
  "{added} added, {given - added} already known\n"
}

pub fn remove(folder: Path, fact: Fact) -> Text {
  was_there = change(folder, (edit store) => catalog.remove(edit store, fact))
  "{Int(was_there)} removed\n"
}

pub fn find(folder: Path, pattern: Pattern) -> Text {
  var output = ""
  view(folder, store => catalog.find(store, pattern, fact => add_line(edit output, fact)))
  output
}

pub fn count(folder: Path, pattern: Pattern) -> Text {
  "{view(folder, store => catalog.count(store, pattern))}\n"
}

pub fn tally(folder: Path, pattern: Pattern, part: Part) -> Text {
  totals = view(folder, store => catalog.tally(store, pattern, part))
  totals.map(((name, total)) => "{total}\t{name}\n").join("")
}

pub fn conflicts(folder: Path, subject: Text?) -> Text {
  var output = ""
  view(folder, store => catalog.conflicts(store, subject, fact => add_line(edit output, fact)))
  output
}

pub fn explain(folder: Path, pattern: Pattern) -> Text {
  plan = view(folder, store => order.plan(store.aliases.resolve_pattern(pattern)))
  "order {plan.order.name}: {(plan.prefix + ["*", "*", "*"])[..3].join(" > ")}\n"
}

pub data Pace {
  steps: Size?,                // pause after this many steps
  step_size: StepSize = 1000,  // facts to refile in each step
}

pub Pace is cli.Cli

// A waiting command tries the lock about every millisecond, so this lets it in.
const pause_between_steps = 2ms

pub fn merge(folder: Path, duplicate: Str, kept: Str, pace: Pace) -> Text {
  take_steps(
    folder,
    change(folder, (edit store) => merging.begin(edit store, duplicate, kept)),
    pace,
  )
}

pub fn resume(folder: Path, pace: Pace) -> Text {
  // This is a change so that it also makes durable a last step whose run was killed.
  unfinished = change(folder, (edit store) => store.unfinished)
  progress = unfinished else return "nothing is left to merge\n"
  take_steps(folder, :unfinished(progress), pace)
}

fn take_steps(folder: Path, take stage: Stage, pace: Pace) -> Text {
  var taken = 0
  while stage is :unfinished(progress) and pace.steps != taken {
    if taken > 0 { _ = tasks.sleep(pause_between_steps) }
    stage = change(folder, (edit store) => merging.step(edit store, progress.merge, pace.step_size))
    taken += 1
  }

  match stage {
    :unfinished(progress) => "still merging {describe(progress)}\n"
    :finished(progress) => "merged {describe(progress)}\n{conflicts_after(folder, progress.merge)}"
    :done_before(done) => "nothing is left to merge from {done}\n{conflicts_after(folder, done)}"
  }
}

fn conflicts_after(folder: Path, done: Merge) -> Text {
  rivals = conflicts(folder, done.kept)
  if rivals.is_empty() { "" } else { "these facts conflict:\n{rivals}" }
}

fn describe(progress: Progress) -> Text {
  "{progress.merge}: {progress.moved} moved, {progress.collapsed} collapsed"
}

pub fn merges(folder: Path) -> Text {
  view(folder, store => {
    store.aliases.kept_for
      .map((duplicate, kept) => {
        if store.unfinished is some(progress) and progress.merge.duplicate == duplicate {
          "still merging {describe(progress)}\n"
        } else {
          "\"{duplicate}\" is now \"{kept}\"\n"
        }
      })
      .join("")
  })
}

pub fn unalias(folder: Path, name: Str) -> Text {
  was_alias = change(folder, (edit store) => merging.unalias(edit store, name))
  if was_alias { "\"{name}\" is free to use again\n" } else { "\"{name}\" isn't an alias\n" }
}

pub fn check(folder: Path) -> Text {
  view(folder, store => {
    audit.check(store)
    "ok: all three orders hold the same {store.tree(:spv).count.with_noun("fact", "facts")}\n"
  })
}

fn add_line(edit output: Text, fact: Fact) {
  output.add("{fact.subject}\t{fact.property}\t{fact.value}\n")
}
