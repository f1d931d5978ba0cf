// Merging two names. restores.tests has the merges that a restore takes away.
import random
import sim
import tasks
import server/scenarios { CommandResult, power_loss, run_command, write_file }
import ../main { with_no_store }
import ./helpers {
  facts, failure, import_large_survey, import_text, launch, output_of, rows, with_empty_store,
  with_store,
}
import ./spellings { with_pasted_survey }

pub fn with_duplicate(scene: fn()) {
  with_store(() => {
    write_file("survey", "libary\tramp\tyes\nlibary\tlift\tyes\nclinic\tnear\tlibary\n")
    _ = facts("import survey")
    scene()
  })
}

pub const merged_facts = "clinic\tnear\tlibrary\nclinic\tramp\tyes\n"
  + "library\tlift\tno\nlibrary\tlift\tyes\nlibrary\tramp\tyes\nmarket\tramp\tno\n"

const merged_conflicts = "these facts conflict:\nlibrary\tlift\tno\nlibrary\tlift\tyes\n"

pub fn expect_merged() {
  expect facts("find") == merged_facts
  expect facts("check") == "ok: all three orders hold the same 6 facts\n"
  expect facts("merges") == "\"libary\" is now \"library\"\n"
}

// Beginning, pausing and resuming.

test "a merge is paused and resumed, and reports its conflicts" with scenarios {
  with_duplicate(() => {
    paused = "still merging \"libary\" into \"library\": 1 moved, 0 collapsed\n"
    expect facts("merge libary library --steps 1 --step-size 1") == paused
    expect facts("merges") == paused
    expect facts("find") == merged_facts and facts("count") == "6\n"

    busy = failure(1, `the merge of "libary" into "library" is unfinished: resume it first`)
    expect run_command("db merge clinic market") == busy
    expect run_command("db unalias libary") == busy

    expect facts("resume")
      == "merged \"libary\" into \"library\": 2 moved, 1 collapsed\n" + merged_conflicts
    expect facts("resume") == "nothing is left to merge\n"
    expect_merged()
  })
}

test "tally, conflicts and explain show an unfinished merge as complete" with scenarios {
  with_empty_store(() => {
    survey = rows([
      "McMillan Library, side entrance, ramp",
      "McMillan Library, lift, broken",
      "Macmillan, side entrance, ramp",
      "Macmillan, lift, working",
      "Macmillan, toilet, accessible",
      "Stage 4, serves, Macmillan",
      "archives, lift, working",
      "archives, lift, none",
      "Ward 4, lift, working",
      "annex, ramp, no",
    ])
    expect import_text(survey) == CommandResult { stdout: "10 added, 0 already known\n" }
    merge = `"Macmillan" into "McMillan Library"`
    paused = "still merging {merge}: 1 moved, 1 collapsed\n"
    expect facts("merge Macmillan 'McMillan Library' --steps 2 --step-size 1") == paused

    expect facts("tally subject")
      == rows(["4, McMillan Library", "2, archives", "1, Stage 4", "1, Ward 4", "1, annex"])
    expect facts("conflicts Macmillan")
      == rows(["McMillan Library, lift, broken", "McMillan Library, lift, working"])
    expect facts("explain -s 'Stage 4' -v Macmillan")
      == "order vsp: McMillan Library > Stage 4 > *\n"
    expect run_command("db unalias Macmillan")
      == failure(1, "the merge of {merge} is unfinished: resume it first")
    expect facts("merges") == paused
  })
}

test "a merge says why it's refused" with scenarios {
  with_store(() => {
    expect run_command("db merge clinic clinic") == failure(1, "a name can't be merged into itself")
    expect run_command("db merge clinic school") == failure(1, `no fact has the name "school"`)
    expect facts("merge clinic library")
      == "merged \"clinic\" into \"library\": 0 moved, 1 collapsed\n"
    expect run_command("db merge clinic market")
      == failure(1, `there has already been a merge of "clinic" into "library"`)
  })
}

test "a merged name stands for the kept one until it's freed" with scenarios {
  with_duplicate(() => {
    _ = facts("merge libary library")
    expect facts("import survey") == "0 added, 3 already known\n"
    expect facts("find -v libary") == "clinic\tnear\tlibrary\n"
    expect facts("explain -v libary") == "order vsp: library > * > *\n"

    expect facts("unalias libary") == "\"libary\" is free to use again\n"
    expect facts("unalias libary") == "\"libary\" isn't an alias\n"
    _ = facts("add libary ramp no")
    expect facts("find -s libary") == "libary\tramp\tno\n"
  })
}

test "whatever fails in a merge, the orders agree, and it ends the same" with scenarios {
  with_duplicate(() => {
    before = facts("find")
    outcome = simulate(() => run_command("db merge libary library --step-size 2"))
    _ = facts("check")
    expect facts("find") == merged_facts or (outcome.exit_code != 0 and facts("find") == before)

    expect facts("merge libary library").ends_with(merged_conflicts)
    power_loss()
    expect_merged()
  })
}

// The conflicts that a merge lists at its end.

test "a repeated merge speaks only of itself, and lists its conflicts" with scenarios {
  with_duplicate(() => {
    _ = facts("merge libary library")
    _ = facts("merge clinic market --steps 0")
    expect facts("merge libary library")
      == "nothing is left to merge from \"libary\" into \"library\"\n" + merged_conflicts
  })
}

test "a merge of properties lists the conflicts of the kept one, old and new" with scenarios {
  with_pasted_survey(() => {
    listed = "these facts conflict:\nArchives\tlift\tbroken\nArchives\tlift\tworking\n"
      + "City Hall\tlift\tbroken\nCity Hall\tlift\tworking\n"
    finish = each("merge elevator lift", "resume")
    if finish == "resume" {
      expect facts("merge ele\u{ad}vator lift --steps 0")
        == "still merging \"elevator\" into \"lift\": 0 moved, 0 collapsed\n"
    }

    expect facts(finish) == "merged \"elevator\" into \"lift\": 1 moved, 1 collapsed\n" + listed
    expect facts("merge elevator lift")
      == "nothing is left to merge from \"elevator\" into \"lift\"\n" + listed
  })
}

// With so few names, each is a subject, a property and a value, and most merges make conflicts.
fn random_survey(seed: u64) -> Text {
  var rng = random.new(seed), survey = "a\tb\tc\n"
  for _ in 0..16 {
    survey += List.filled_by(3, _ => ["a", "ab", "b", "c"][rng.below(4)]).join("\t") + "\n"
  }

  survey
}

fn subject_and_property(line: Str) -> List<Str> { copy line.split('\t').list()[..2] }

test "a merge lists each conflict that it made, with the kept name's others and no more" (seed: u64)
    with scenarios {
  set_time_limit(120s)
  with_no_store(() => {
    write_file("survey", random_survey(seed))
    for command in ["init", "import survey"] { _ = facts(command) }
    before = facts("conflicts")

    var report = facts("merge a b"), kept = "b"
    is_repeated_during_another = each(false, true)
    if is_repeated_during_another {
      _ = facts("merge b c --steps 1 --step-size 1")
      report = facts("merge a b")
      kept = "c"
    }

    listed = report.lines().filter(line => line.has('\t'))
    after = facts("conflicts")
    expect listed == after.lines().filter(line => subject_and_property(line).has(kept))
    for line in after.lines() {
      expect listed.has(line)
        or before.lines()
          .any(earlier => subject_and_property(earlier) == subject_and_property(line))
    }
  })
}

// A merge's steps, and the commands between them.

table BesideMerge | arguments: Str {
  add             | "db add libary toilet no"
  remove          | "db remove library ramp yes"
  find            | "db find"
}

test "a command between a merge's steps sees it as whole" (other: BesideMerge) with scenarios {
  with_duplicate(() => {
    _ = facts("merge libary library --steps 0")
    outcomes = simulate(only: [], () => {
      tasks.map(
        ["db resume --step-size 1", other.arguments, "db resume --step-size 1"],
        arguments => run_command(arguments),
      )
    })

    expect outcomes.all(outcome => outcome.exit_code == 0)
    match other {
      :add => expect facts("remove library toilet no") == "1 removed\n"
      :remove => expect facts("add library ramp yes") == "1 added, 0 already known\n"
      :find => expect outcomes[1].stdout == merged_facts
    }

    expect_merged()
  })
}

test "lookups get in between the steps of a long merge" with scenarios {
  with_store(() => {
    import_large_survey()
    merge = launch("merge yes no --step-size 1")
    for _ in 0..5 { expect facts("merges").starts_with("still merging") }
    expect output_of(merge).starts_with("merged")
  })
}

fn with_many_ramps(count: Size, scene: fn()) {
  with_store(() => {
    expect import_text(List.filled_by(count, i => "{i}\tramp\tndiyo\n").join("")).exit_code == 0
    scene()
  })
}

test "steps that are counted have 1,000 facts, unless a size is given" with scenarios {
  with_many_ramps(2500, () => {
    expect facts("merge ndiyo yes --steps 2")
      == "still merging \"ndiyo\" into \"yes\": 2000 moved, 0 collapsed\n"
  })
}

test "a lookup gets in after a slow step, even from behind a waiting change" with scenarios {
  set_time_limit(120s)
  with_many_ramps(10_001, () => {
    _ = facts("merge ndiyo yes --steps 0")
    is_behind_a_change = each(false, true)
    step_time = each(1.4s, 6s, 7s, 8s, 9s)

    // Any file operation of that step would do. `resume` takes under 40 to begin it, and refiling
    // its 10,000 facts takes hundreds. A pause outside it would show another number moved.
    during_first_step = 100
    (_, seen) = sim.pause_at_file_operation(
      during_first_step,
      step_time,
      () => facts("resume"),
      _ => {
        if is_behind_a_change { _ = launch("add school lift yes") }
        facts("merges")
      },
    )

    expect seen == "still merging \"ndiyo\" into \"yes\": 10000 moved, 0 collapsed\n"
  })
}
