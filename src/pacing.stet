// How large a merge's steps are.
import cli
import ./merging { ByteCount, FactCount }

pub data Pace {
  steps: Size? = none,           // pause after this many steps, of 1000 facts by default
  step_size: FactCount? = none,  // facts to refile in each step
}

pub Pace is cli.Cli

// The size of the next step. With either option, it's fixed, and otherwise it goes by the clock.
//
// Facts that are neighbors in one order may be scattered in another, so that even a small step
// rewrites many of its pages. A large one shares those among more facts. So a timed step is as
// large as a lookup can wait for.
pub type Stride = fixed(FactCount) | timed(FactCount)

const default_fixed_step = 1000

const time_for_a_step = 1.4s
const first_timed_step = 10_000
const smallest_timed_step = 1000

// Time only tells what the last step cost. These limit the next, whose facts may be more scattered
// or have longer names.
const largest_timed_step = 60_000
const bytes_per_fact = 250

pub fn Pace.first_stride(self) -> Stride {
  if self == Pace {} {
    :timed(first_timed_step)
  } else {
    :fixed(@step_size else default_fixed_step)
  }
}

// The stride after this one, whose step took that long.
pub fn Stride.next(self, took: Duration) -> Stride {
  :timed(size) = self else return self
  :timed((time_for_a_step * size / max(took, 1us)).clamp(smallest_timed_step, largest_timed_step))
}

pub fn Stride.most_facts(self) -> FactCount {
  match self {
    :fixed(size) | :timed(size) => size
  }
}

pub fn Stride.most_bytes(self) -> ByteCount? {
  match self {
    :fixed(_) => none
    :timed(size) => size * bytes_per_fact
  }
}
