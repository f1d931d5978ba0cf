// Takes a merge's steps, and lets other commands in between them.
import cli
import tasks
import ./merging { Stage, StepSize }
import ./names { Merge, Progress }
import ./store { change, view }

pub data Pace {
  steps: Size? = none,          // pause after this many steps, of 1000 facts by default
  step_size: StepSize? = none,  // facts to refile in each step
}

pub Pace is cli.Cli

pub fn take_steps(folder: Path, progress: Progress, pace: Pace) -> Stage {
  if pace == Pace {} { return take_timed_steps(folder, progress.merge) }

  size = pace.step_size else small_step
  var stage: Stage = :unfinished(progress), taken = 0
  while stage is :unfinished(_) and pace.steps != taken {
    if taken > 0 { _ = tasks.sleep(short_pause) }
    stage = change(folder, (edit store) => merging.step(edit store, progress.merge, size))
    taken += 1
  }

  stage
}

// A waiting command tries the lock about every millisecond, so this lets it in.
const short_pause = 2ms

const small_step = 1000
const first_timed_step = 10_000
const time_for_a_step = 1.4s

// Time only tells what the last step cost. These limit the next, whose facts may be more scattered
// or have longer names.
const largest_timed_step = 60_000
const bytes_per_fact = 250

// Facts that are neighbors in one order may be scattered in another, so that even a small step
// rewrites many of its pages. A large one shares those among more facts. So each step is as large
// as a lookup can wait for.
fn take_timed_steps(folder: Path, merge: Merge) -> Stage {
  var size: StepSize = first_timed_step
  loop {
    (began, stage) = change(folder, (edit store) => {
      (Clock.monotonic(), merging.step(edit store, merge, size, most_bytes: size * bytes_per_fact))
    })

    if stage is not :unfinished(_) { return stage }

    size = next_size(size, took: Clock.monotonic() - began)

    // Waiting changes go first, so that the pause is left for the lookups behind them. It grows
    // with their wait, since they then try the lock less often, and a miss would cost a whole step.
    view(folder, _ => {})
    _ = tasks.sleep(short_pause + (Clock.monotonic() - began) / 50)
  }
}

fn next_size(size: StepSize, took: Duration) -> StepSize {
  (time_for_a_step * size / max(took, 1us)).clamp(small_step, largest_timed_step)
}
