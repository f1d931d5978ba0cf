// A run of `merge` or `resume`, from its first change to its report. It takes steps, lets other
// commands in between them, and has a last look at the store before it says that it's done.
//
// merging.stet has what each of those changes does, and pacing.stet says how large a step is.
import tasks
import ./arguments { GivenName }
import ./catalog
import ./fact { add_line }
import ./merging { Refusal, Stage }
import ./names { Merge }
import ./pacing { Pace, Stride }
import ./store { NoStore, change, view, view_latest }

pub fn start(folder: Path, duplicate: GivenName, kept: GivenName, pace: Pace) -> Text {
  stage = change(folder, (edit store) => {
    merging.begin(edit store, duplicate.settle(store), kept.settle(store))
  })

  carry_on(folder, stage, pace)
}

pub fn resume(folder: Path, pace: Pace) -> Text {
  // This is a change so that it also makes durable a last step whose run was killed.
  unfinished = change(folder, (edit store) => store.unfinished)
  progress = unfinished else return "nothing is left to merge\n"
  carry_on(folder, :unfinished(progress), pace)
}

fn carry_on(folder: Path, stage: Stage, pace: Pace) -> Text {
  conclude(folder, take_steps(folder, stage, pace)) catch NoStore(_) {
    fail Refusal.did_not_finish(stage.merge())  // For a moment, a restore leaves no store.
  }
}

// Goes on until the merge is over, or it has taken the steps that were asked for.
fn take_steps(folder: Path, from_stage: Stage, pace: Pace) -> Stage {
  if from_stage is not :unfinished(_) or pace.steps == 0 { return from_stage }

  merge = from_stage.merge()
  var stride = pace.first_stride(), taken = 0
  loop {
    (began, stage) = change(folder, (edit store) => {
      (Clock.monotonic(), merging.step(edit store, merge, stride.most_facts(), stride.most_bytes()))
    })

    taken += 1
    if stage is not :unfinished(_) or pace.steps == taken { return stage }

    stride = stride.next(took: Clock.monotonic() - began)
    let_others_in(folder, stride, step_began: began)
  }
}

// A waiting command tries the lock about every millisecond, so this lets it in.
const short_pause = 2ms

fn let_others_in(folder: Path, stride: Stride, step_began: MonotonicTime) {
  match stride {
    :fixed(_) => { _ = tasks.sleep(short_pause) }
    :timed(_) => {
      // Waiting changes go first, so that the pause is left for the lookups behind them. It grows
      // with their wait, since they then try the lock less often, and a miss costs a whole step.
      view(folder, _ => {})
      _ = tasks.sleep(short_pause + (Clock.monotonic() - step_began) / 50)
    }
  }
}

fn conclude(folder: Path, stage: Stage) -> Text {
  headline = match stage {
    :unfinished(progress) => return "still merging {progress.describe()}\n"
    :finished(progress) => "merged {progress.describe()}\n"
    :done_before(merge) => "nothing is left to merge from {merge}\n"
  }

  // A merge never claims to be done while a fact remains under the old name, and an unmerge or a
  // restore may have put some back since its last step.
  conflicts = view_latest(folder, store => {
    merging.confirm_done(store, stage.merge())
    var listed = ""
    catalog.conflicts_under(store, stage.merge().kept, fact => add_line(edit listed, fact))
    listed
  })

  if conflicts.is_empty() { headline } else { "{headline}these facts conflict:\n{conflicts}" }
}
