// The command line, and the exit code for each way that a command can fail.
import cli
import io
import system
import ./arguments { GivenName, GivenPattern }
import ./commands
import ./contents { Nodes }
import ./fact { Part }
import ./merge_run
import ./merging
import ./pacing { Pace }
import ./pager
import ./root
import ./store
import ./survey
import ./tidying

// No command has a way to write that gets around the claims on `write_page` and `commit`.
claim never uses files except [
  files.read,
  io.Folder.open_to_edit,
  io.Folder.lock,
  system.Disk.lock,
  store.create,
  store.begin_change,
  store.Store.commit,
  pager.Pager.write_page,
]

// Whatever the command, a root is saved only if its three orders have the same facts. That's on
// condition that they did in the root before it, and that nodes read back as they were written.
claim before root.Root.encode(saving) inside store.create, store.change {
  every nodes: Nodes {
    if nodes.match_the_file()
        and every root.decode(_) returned saved { nodes.orders_agree(saved.trees) } {
      nodes.orders_agree(saving.trees)
    }
  }
}

// The old name of an unfinished merge is always an alias of the kept one, which lookups rely on.
claim before root.Root.encode(saving) inside store.create, store.change {
  if every root.decode(_) returned saved { saved.aliases.lead_through(saved.unfinished) } {
    saving.aliases.lead_through(saving.unfinished)
  }
}

// What reaches the file is the root that those claims are about.
claim before io.Folder.save(_, _, bytes, _, _) inside store.create, store.change {
  last root.Root.encode returned encoded and bytes == encoded
}

// No command carries on after a batch has failed partway.
claim before store.Store.commit(_, _) inside store.change {
  store.Store.apply never failed
    and store.Store.edit_originals never failed
    and store.Store.edit_derived never failed
}

// Keeps facts about buildings in the folder STORE. A fact has a subject, a property and a value.
data Options { folder: cli.File, command: Command }

Options is cli.Cli { folder as "STORE", command as "COMMAND" }

type Command =
  | init  // make an empty store
  | add(subject: Text, property: Text, value: Text)  // add a fact
  | import_file(file: cli.FileOrDash)  // add a fact from each line: three parts, with tabs between
  | remove(subject: Text, property: Text, value: Text)  // remove a fact
  | find(Known)  // print the facts that have the given parts
  | count(Known)  // count the facts that have the given parts
  | tally(part: Part, Known)  // count them for each subject, property or value
  | conflicts(subject: Text?)  // print the facts that give one property several values
  | explain(Known)  // say which order a lookup reads
  | merge(duplicate: Text, kept: Text, Pace)  // replace one name with another everywhere
  | resume(Pace)  // go on with an unfinished merge
  | merges  // list the merged names, and any unfinished merge
  | unmerge(name: Text)  // undo the merge that made a name an alias
  | unalias(name: Text)  // free a merged name to be used again, and make its merge final
  | check  // read the whole store, and compare its three orders

Command is cli.Cli { import_file as "import" }

data Known {
  subject: Text?,   // only facts with this subject
  property: Text?,  // only facts with this property
  value: Text?,     // only facts with this value
}

Known is cli.Cli {
  subject as "-s --subject NAME", property as "-p --property NAME", value as "-v --value NAME"
}

fn Known.pattern(self) -> GivenPattern { arguments.pattern(@subject, @property, @value) }

table Exit   | code: u8 {
  refused    | 1
  bad_input  | 2
  file_error | 3
  damaged    | 4
}

fn run(folder: Path, command: Command) -> Text {
  match command {
    :init => commands.init(folder)
    :add(subject, property, value) =>
      commands.add(folder, arguments.whole_fact(subject, property, value))
    :import_file(file) =>
      commands.import_survey(folder, survey.read(io.reader_or_stdin(file.path())))
    :remove(subject, property, value) =>
      commands.remove(folder, arguments.whole_fact(subject, property, value))
    :find(known) => commands.find(folder, known.pattern())
    :count(known) => commands.count(folder, known.pattern())
    :tally(part, known) => commands.tally(folder, known.pattern(), part)
    :conflicts(subject) => commands.conflicts(folder, arguments.known_name(subject))
    :explain(known) => commands.explain(folder, known.pattern())
    :merge(duplicate, kept, pace) =>
      merge_run.start(folder, GivenName(duplicate), GivenName(kept), pace)
    :resume(pace) => merge_run.resume(folder, pace)
    :merges => commands.merges(folder)
    :unmerge(name) => commands.unmerge(folder, GivenName(name))
    :unalias(name) => commands.unalias(folder, GivenName(name))
    :check => commands.check(folder)
  }
}

fn report(exit: Exit, message: Str) -> u8 {
  io.report(exit.code, "facts: {system.unquoted_line(message)}")
}

fn main() -> u8 {
  options = cli.read<Options>("facts", reject_repeats: true) catch e { return cli.report(e) }
  io.with_stdout(print => print(run(options.folder.path(), options.command))) catch failure {
    return match failure {
      store.NoStore(_) =>
        report(:refused, "there's no store in {options.folder}: make one with init")
      merging.Refusal(refusal) => report(:refused, refusal.message())
      survey.Doubt(doubt) => report(:refused, doubt.message())
      tidying.Problem(problem) => report(:bad_input, problem.message)
      survey.BadLine(line) => report(:bad_input, line.message())
      io.Error(error) => report(:file_error, "{error}")
      pager.Damage(damage) => report(:damaged, "the store is damaged: {damage.problem}")
    }
  }

  0
}
