// A spelling is tidied wherever it's given, unless the store holds it exactly as it is.
import server/scenarios { run_command, write_file }
import ../fact { Fact }
import ../main { with_no_store }
import ./helpers {
  facts, failure, import_text, state_of, store_as_spelled, with_empty_store, with_store,
}

// New names.

// Every place where a command takes a name. "café" is in facts, and "thé" is an alias.
const commands_with_names: List<Text> = [
  "add café a b",
  "add a café b",
  "add a b café",
  "remove café café café",
  "find -s café",
  "find -p café",
  "find -v café",
  "count -s café",
  "tally value -p café",
  "conflicts café",
  "explain -v café",
  "merge café market",
  "merge market café",
  "unmerge thé",
  "unalias thé",
]

test "every command trims and normalizes each of its names" with scenarios {
  with_no_store(() => {
    write_file("survey", "café\tcafé\tcafé\ncafé\tcafé\tno\nmarket\tsells\tthé\n")
    for folder in ["db", "twin"] {
      for command in ["init", "import survey", "merge thé no"] {
        expect run_command("{folder} {command}").exit_code == 0
      }
    }

    command = each(commands_with_names)
    hidden = each("", "\u{200b}")
    untidy = command
      .replace("café", "' cafe{hidden}\u{301}\u{a0}'")
      .replace("thé", "' the{hidden}\u{301} '")
    expect facts(untidy) == run_command("twin {command}").stdout
    for lookup in ["find", "merges"] { expect facts(lookup) == run_command("twin {lookup}").stdout }
  })
}

test "every command refuses a name that no fact could have" with scenarios {
  with_store(() => {
    for command in commands_with_names {
      expect run_command("db {command.replace("café", "' '").replace("thé", "' '")}")
        == failure(2, "a part can't be blank")
    }
  })
}

test "a no-break space between a name's words doesn't hide its facts" with scenarios {
  with_store(() => {
    write_file("survey", "City Hall\tlift\tworking\nCity\u{a0}Hall\tlift\tbroken\n")
    _ = facts("import survey")
    expect facts(each("find -s 'City Hall'", "conflicts"))
      == "City Hall\tlift\tbroken\nCity Hall\tlift\tworking\n"
  })
}

const pasted_survey = "City Hall\tlift\tworking\nCity\u{a0}Hall\tlift\tbroken\n\u{200b} \u{2060}\n"
  + "City \u{200b} Hall\u{200b}\tli\u{ad}ft\tworking\nCity\u{2009} Ha\u{feff}ll\tramp\tyes\n"
  + "City Hall\tramp\tno\nCity Ha\u{200d}ll\tramp\tyes\n"
  + "Archives\tlift\tworking\nArchives\televator\tbroken\nArchives\tramp\tyes\nArchives\tramp\tno\n"
  + "Mu\u{200b}\u{303}rang'a Market\televator\tnone\nMũrang'a  Market\tlift\tnone\n"

pub fn with_pasted_survey(scene: fn()) {
  with_empty_store(() => {
    expect import_text(pasted_survey).stdout == "11 added, 1 already known\n"
    scene()
  })
}

test "pasted names are tidied, and then checked" with scenarios {
  with_pasted_survey(() => {
    expect facts("find -s 'City\u{202f}\u{2060}Hall'")
      == "City Hall\tlift\tbroken\nCity Hall\tlift\tworking\n"
        + "City Hall\tramp\tno\nCity Hall\tramp\tyes\n"
    expect run_command("db add '\u{200b} \u{ad}' lift working")
      == failure(2, "a part can't be blank")
    expect run_command("db add 'City \t Hall' lift working")
      == failure(2, "a part can't have a tab, a line break or another control character")
  })
}

// Untidy names that an earlier version stored.

pub const marked_row = "\u{feff}library\tlift\tyes\n"

pub fn with_marked_name(scene: fn()) {
  with_store(() => {
    store_as_spelled("db", [Fact("\u{feff}library", "lift", "yes")])
    scene()
  })
}

test "a name that was stored with a byte-order mark can be found, removed and merged"
    with scenarios {
  with_marked_name(() => {
    (command, output) = each(
      ("find -s \u{feff}library", marked_row),
      ("remove \u{feff}library lift yes", "1 removed\n"),
      (
        "merge \u{feff}library library",
        "merged \"\u{feff}library\" into \"library\": 1 moved, 0 collapsed\n"
          + "these facts conflict:\nlibrary\tlift\tno\nlibrary\tlift\tyes\n",
      ),
    )
    expect facts(command) == output
  })
}

test "only the parts that are spelled exactly as they're stored are left untidied" with scenarios {
  with_marked_name(() => {
    write_file("survey", "\n\u{feff}library\t door\twide \n\u{feff}library \tdoor\tnarrow\n")
    _ = facts("import survey")
    expect facts("find -p door") == "library\tdoor\tnarrow\n\u{feff}library\tdoor\twide\n"
  })
}

// The one thing that keeps a name in a store.
pub type Holder = subject | property | value | alias | kept_name

pub fn hold_name(folder: Str, name: Str, holder: Holder) {
  _ = run_command("{folder} init")
  held = match holder {
    :property => Fact("market", name, "no")
    :value => Fact("market", "ramp", name)
    :subject | :alias | :kept_name => Fact(name, "ramp", "no")
  }

  rival = Fact { ..held, value: "steep" }
  store_as_spelled(folder, [held, rival, Fact("market", "ramp", "yes"), Fact("soko", "ramp", "no")])
  then: List<Text> = match holder {
    :subject | :property | :value => []
    :alias => ["merge -- '{name}' soko"]
    :kept_name => ["merge -- soko '{name}'", "remove soko ramp no", "remove soko ramp steep"]
  }

  for command in then { expect run_command("{folder} {command}").exit_code == 0 }
}

// Every way to give a name. An import is given a line of just that name, and what `find` printed.
const ways_to_give: List<Text> = [
  "find --subject=NAME",
  "find --property=NAME",
  "find --value=NAME",
  "count --subject=NAME",
  "tally value --property=NAME",
  "conflicts -- NAME",
  "explain --value=NAME",
  "add -- NAME NAME NAME",
  "import -",
  "remove -- NAME ramp no",
  "remove -- market NAME no",
  "remove -- market ramp NAME",
  "merge -- NAME market",
  "merge -- market NAME",
  "unmerge -- NAME",
  "unalias -- NAME",
]

// What a command prints, and the state that it leaves, as sorted lines with NAME for the name.
fn effect_of(command: Str, folder: Str, name: Str, holder: Holder) -> List<Text> {
  hold_name(folder, name, holder)
  survey = "{name}\t{name}\t{name}\r\n" + run_command("{folder} find").stdout
  outcome = run_command("{folder} {command.replace("NAME", "'{name}'")}", input: survey)
  ([outcome] + state_of(folder)).map(printed => {
    text = "{printed.exit_code}\n{printed.stdout}{printed.stderr}".replace(name, "NAME")
    text.lines().sorted().join("\n")
  })
}

test "however a stored name is spelled, every command treats it as it would a plain one"
    with scenarios {
  set_time_limit(120s)
  with_no_store(() => {
    name = each("\u{feff}market", "\u{feff}", "\u{200b}", "-City\u{a0} Ha\u{ad}ll", " cafe\u{301}")
    holder = each(Holder.all)
    command = each(ways_to_give)
    expect effect_of(command, "db", name, holder) == effect_of(command, "twin", "Plain", holder)
  })
}
