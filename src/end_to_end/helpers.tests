// What the tests in this folder share. They run the real main on a simulated machine, where the
// store is in the folder db. A helper that one file needs is in that file, above its first use.
import io
import sim
import server/scenarios { CommandResult, HostProcess, main_host, run_command, start_command }
import ../fact { Fact }
import ../main { with_no_store }
import ../store

// Running commands.

// Runs a command that has to succeed, on the store in db.
pub fn facts(arguments: Str) -> Text {
  outcome = run_command("db {arguments}")
  expect outcome.stderr == "" and outcome.exit_code == 0
  outcome.stdout
}

pub fn import_text(survey: Str) -> CommandResult { run_command("db import -", input: survey) }

pub fn failure(exit_code: u8, message: Str) -> CommandResult {
  CommandResult { exit_code, stderr: "facts: {message}\n" }
}

// All that a user can see of a store.
pub fn state_of(folder: Str) -> List<CommandResult> {
  ["find", "merges", "check"].map(lookup => run_command("{folder} {lookup}"))
}

// The lines of a survey or an answer, written with ", " for each tab.
pub fn rows(lines: [Str]) -> Text { lines.map(line => line.replace(", ", "\t") + "\n").join("") }

// The import needs a file named survey.
pub const every_change: List<Text> = [
  "init",
  "add a b c",
  "import survey",
  "remove a b c",
  "merge clinic library",
  "resume",
  "unmerge a",
  "unalias a",
]

pub const every_lookup: List<Text> = [
  "find", "count", "tally value", "conflicts", "explain", "merges", "check",
]

// Stores to start from.

pub fn with_empty_store(scene: fn()) {
  with_no_store(() => {
    expect facts("init") == "the store is ready\n"
    scene()
  })
}

pub fn with_store(scene: fn()) {
  with_empty_store(() => {
    for fact in ["library ramp yes", "library lift no", "clinic ramp yes", "market ramp no"] {
      expect facts("add {fact}") == "1 added, 0 already known\n"
    }

    scene()
  })
}

// Enough facts for several pages in each order.
pub fn large_survey() -> Text {
  List.filled_by(150, i => "primary school number {i}\tramp\tyes\n").join("")
}

pub fn import_large_survey() {
  expect import_text(large_survey()) == CommandResult { stdout: "150 added, 0 already known\n" }
}

// Files facts just as they're spelled, as an earlier version with other rules for names did.
pub fn store_as_spelled(folder: Str, rows: [Fact]) {
  _ = main_host().run_function(() => {
    store.change("./{folder}", (edit stored) => stored.apply(:add, rows))
  })
}

// Commands that overlap.

// Starts a command, and gives it time to end or to begin waiting.
pub fn launch(arguments: Str) -> HostProcess {
  process = start_command("db {arguments}")
  sim.sleep(50ms)
  process
}

pub fn output_of(process: HostProcess) -> Text {
  expect process.wait_for_exit(5s) == 0
  process.stdout()
}

// Holds the store as a slow lookup does, or if the lock isn't shared, as a copy under flock does.
pub fn while_store_is_held(shared: Bool, scene: fn()) {
  _lock = main_host().run_function(() => io.lock("db/", shared: shared))
  scene()
}

pub const longest_pause = 1s

// Pauses a command before each of its file operations in turn, and calls `meanwhile` there. It has
// to have fewer than `limit` of them. In the runs after its last one, `meanwhile` isn't called.
pub fn paused_at_each_operation<T>(
  command: concurrent fn() -> T,
  meanwhile: concurrent fn(),
  limit: Int = 36,
) -> T {
  operation = each(1..=limit)
  (outcome, interruption) =
    sim.pause_at_file_operation(operation, longest_pause, command, _ => meanwhile())
  if operation == limit { expect interruption is none }  // So none was left out.
  outcome
}
