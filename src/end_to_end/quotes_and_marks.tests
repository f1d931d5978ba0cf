// What an import makes of the quotes and byte-order marks that a spreadsheet saves.
import random
import server/scenarios { CommandResult, read_file_bytes, run_command, write_file }
import ../fact { Fact }
import ../main { with_no_store }
import ./helpers {
  facts, failure, import_text, rows, state_of, store_as_spelled, with_empty_store, with_store,
}
import ./spellings { Holder, hold_name, marked_row, with_marked_name }

// Quoted cells.

const quoted_survey = "\u{feff}"
  + [
    `"Kenyatta Hospital, Ward 4"|door width|"32"""`,
    `Kenyatta Hospital, Ward 4|door width|32"`,
    `"St Mary's ""Annex"""|"ramp"|" yes "`,
    `""|""|""`,
    `City Hall|sign|"Exit" or "Toka"`,
    `City Hall|lift|"broken`,
    `City Hall|sign|"""Karibu"""`,
  ]
    .map(row => row.replace("|", "\t") + "\r\n")
    .join("")

fn with_quoted_survey(scene: fn()) {
  with_empty_store(() => {
    expect import_text(quoted_survey) == CommandResult { stdout: "5 added, 1 already known\n" }
    scene()
  })
}

test "an import takes off a spreadsheet's quoting, and the command line doesn't" with scenarios {
  with_quoted_survey(() => {
    expect facts("find")
      == "City Hall\tlift\t\"broken\nCity Hall\tsign\t\"Exit\" or \"Toka\"\n"
        + "City Hall\tsign\t\"Karibu\"\nKenyatta Hospital, Ward 4\tdoor width\t32\"\n"
        + "St Mary's \"Annex\"\tramp\tyes\n"
    expect facts(`add 'City Hall' sign '"Karibu"'`) == "0 added, 1 already known\n"
    expect facts(`count -v '32"'`) == "1\n" and facts(`count -v '"yes"'`) == "0\n"
  })
}

test "quotes don't make a bad line good, and its import adds nothing" with scenarios {
  with_quoted_survey(() => {
    not_three = "expected a subject, a property and a value, with tabs between them"
    (value, message) = each(
      (`" "`, "line 2: a part can't be blank"),
      (`""`, "line 2: a part can't be blank"),
      ("\"ring\tthe bell\"", "line 2: {not_three}"),
      ("\"ring\nthe bell\"", "line 3: {not_three}"),
      ("\"a\rb\"", "line 2: a part can't have a tab, a line break or another control character"),
    )
    expect import_text("Archives\ttoilet\tyes\nArchives\tnote\t{value}\n") == failure(2, message)
    expect facts("count") == "5\n"
  })
}

test "what's between the quotes may be a stored name that isn't tidy" with scenarios {
  with_store(() => {
    name = each("\u{feff}market", "\u{200b}", " cafe\u{301}", `32"  wide`)
    store_as_spelled("db", [Fact(name, name, name)])
    cell = `"` + name.replace(`"`, `""`) + `"`
    expect import_text("{each("", "\u{feff}")}{cell}\t{cell}\t{cell}\r\n").stdout
      == "0 added, 1 already known\n"
  })
}

// Stored names that look quoted, and so have two readings.

test "a printed name that looks quoted is the same name when it's imported" with scenarios {
  with_quoted_survey(() => {
    before = state_of("db")
    expect import_text(facts("find")).stdout == "0 added, 5 already known\n"
    expect import_text(quoted_survey).stdout == "0 added, 6 already known\n"
    expect state_of("db") == before
  })
}

fn two_readings(line: Int, part: Str) -> CommandResult {
  advice = "merge the two names, or correct the cell"
  failure(1, "line {line}: {part} could be the stored name or a quoted cell: {advice}")
}

test "a name in quotes doesn't capture later surveys" with scenarios {
  with_empty_store(() => {
    joined = rows([
      "\u{feff}Archives, ramp, yes",
      "\u{feff}\"WARD\", lift, broken",
      `"WARD", lift, working`,
      "\u{feff}" + `"", "", ""`,
      "\u{feff}\u{feff}" + `"City Hall", "ramp", """yes"""`,
      `City Hall, note, """"""`,
    ])
    expect import_text(joined.replace("WARD", "Ward 4, East").replace("\n", "\r\n")).stdout
      == "5 added, 0 already known\n"

    market = rows(["Market, toilet, yes", `"Market", "ramp", "yes"`])
    expect import_text(market) == two_readings(2, `"yes"`)
    expect import_text(rows([`Library, ramp, ""`])) == two_readings(1, `""`)
    expect import_text(facts("find") + rows([`School, ramp, """yes"""`])).stdout
      == "1 added, 5 already known\n"

    expect facts(`merge '"yes"' yes`) == "merged \"\"yes\"\" into \"yes\": 2 moved, 0 collapsed\n"
    expect import_text(market).stdout == "2 added, 0 already known\n"
    expect facts("find")
      == rows([
        "Archives, ramp, yes",
        `City Hall, note, ""`,
        "City Hall, ramp, yes",
        "Market, ramp, yes",
        "Market, toilet, yes",
        "School, ramp, yes",
      ]) + "Ward 4, East\tlift\tbroken\nWard 4, East\tlift\tworking\n"
  })
}

test "a cell that an earlier import stored with its quoting is mended by a merge" with scenarios {
  with_store(() => {
    store_as_spelled("db", [Fact("clinic", "door", `"32"""`)])
    survey = rows([`market, door, "32"""`, `library, door, "32"""`])
    expect import_text(survey) == two_readings(1, `"32"""`)

    _ = facts(`add school door '32"'`)
    _ = facts(`merge '"32"""' '32"'`)
    _ = import_text(survey)
    expect facts("tally value -p door") == "4\t32\"\n"
  })
}

test "an accepted line with two readings counts as given under the stored name" with scenarios {
  with_store(() => {
    (kept, place) = each(("yes", "clinic"), ("no", "market"))
    for command in [`add school ramp '"yes"'`, `merge '"yes"' ` + kept] { _ = facts(command) }
    expect import_text("{place}\tramp\t\"yes\"\n").stdout == "0 added, 1 already known\n"
    _ = facts(`unmerge '"yes"'`)
    expect facts(`tally subject -v '"yes"'`) == "1\t{place}\n1\tschool\n"
  })
}

test "a refusal names the first doubtful part, even if another line gives the same fact"
    with scenarios {
  with_store(() => {
    for command in [`add '"clinic"' '"ramp"' '"yes"'`, `merge '"clinic"' clinic`] {
      _ = facts(command)
    }

    survey =
      rows([`clinic, """ramp""", """ramp"""`, `"clinic", "ramp", "ramp"`, `"yes", "ramp", no`])
    expect import_text(survey) == two_readings(2, `"ramp"`)
    expect import_text(survey.lines()[2]) == two_readings(1, `"yes"`)
  })
}

test "a stored name that looks quoted is quoted again in a new fact, whatever holds it"
    with scenarios {
  with_no_store(() => {
    name = each(`"market"`, `"32"""`, `""`, `" "`, `"a  b"`, "\u{feff}\"market\"")
    holder = each(Holder.all)
    for folder in ["db", "twin"] { hold_name(folder, name, holder) }
    var line = "{each("", "\u{feff}")}{name}\t{name}\t{name}\r\n"
    if name.starts_with(`"`) {
      expect import_text(line) == two_readings(1, name)
      line = line.replace(name, `"` + name.replace(`"`, `""`) + `"`)
    }

    expect import_text(line) == run_command("twin add '{name}' '{name}' '{name}'")
    expect state_of("db") == state_of("twin")
  })
}

// Some parts of a line, and the cell that a spreadsheet means by each.
const cell_in: Map<Text, Text> = Map.of_pairs([
  ("yes", "yes"),
  ("no", "no"),
  (`"yes"`, "yes"),
  (`" yes"`, "yes"),
  (`"""yes"""`, `"yes"`),
  (`""`, ""),
])

// Gives the store some of those parts as names, merges some, and returns the ones that it holds.
fn hold_random_names(edit rng: random.Rng) -> List<Text> {
  var held = cell_in.keys().filter(part => not part.has('"') or rng.below(4) > 0)
  for name in held { _ = facts("add school ramp '{name}'") }
  for _ in 0..rng.below(4) {
    rng.shuffle(edit held)
    _ = run_command("db merge '{held[0]}' '{held[1]}' --steps {rng.below(2)}")
  }

  held
}

// The name that this one stands for on the command line, or none if it's blank.
fn meaning_of(name: Str) -> Text? {
  try run_command("db explain -s '{name}'").stdout
    .trim_prefix("order spv: ")
    .strip_suffix(" > * > *\n")
}

test "an import is refused just when it would have to guess at a new fact" (seed: u64)
    with scenarios {
  set_time_limit(120s)
  with_store(() => {
    var rng = random.new(seed), survey = "", problems = List<CommandResult>()
    held = hold_random_names(edit rng)
    known = facts("find")
    var expected = copy known
    for number in 1..=3 {
      place = ["school", "school", "market"][rng.below(3)]
      part = cell_in.keys()[rng.below(cell_in.size)]
      survey += "{place}\tramp\t{part}\n"
      as_cell = meaning_of(cell_in[part])
      value = (if held.has(part) { meaning_of(part) } else { as_cell }) else {
        problems.push(failure(2, "line {number}: a part can't be blank"))
        continue
      }

      shown = "{place}\tramp\t{value}\n"
      if as_cell != value and not known.contains(shown) {
        problems.push(two_readings(number, part))
      }

      expected += shown
    }

    root_before = read_file_bytes("db/facts.root")
    outcome = import_text(survey)
    if (problems.first_where(problem => problem.exit_code == 2) else problems.first())
        is some(worst) {
      expect outcome == worst and read_file_bytes("db/facts.root") == root_before
    } else {
      expect outcome.exit_code == 0 and Set.of(facts("find").lines()) == Set.of(expected.lines())
    }

    printed = facts("find")
    expect import_text(printed).stdout == "0 added, {printed.lines().size} already known\n"
  })
}

// Byte-order marks, which begin a saved file, and so may begin any line of files that were joined.

test "two surveys that were joined into one file name the same place" with scenarios {
  with_store(() => {
    write_file("survey", "\u{feff}school\tramp\tyes\r\n\u{feff}school\tramp\tno\r\n")
    _ = facts("import survey")
    expect facts("conflicts school") == "school\tramp\tno\nschool\tramp\tyes\n"
  })
}

fn each_saved_survey(place: Str) -> Text {
  mark = each("", "\u{feff}")
  mark + each("", "\t\t\r\n", "PLACE\tramp\tyes\n", " PLACE\tlift\tno\r\n").replace("PLACE", place)
}

test "importing files that were joined is the same as importing each" with scenarios {
  with_no_store(() => {
    surveys = [each_saved_survey("school"), each_saved_survey("clinic")]
    for folder in ["db", "twin"] { _ = run_command("{folder} init") }
    for survey in surveys {
      expect run_command("twin import -", input: survey).exit_code == 0
    }

    write_file("joined", surveys.join("").repeat(2))
    _ = facts("import joined")
    expect state_of("db") == state_of("twin")
  })
}

test "a byte-order mark may come before an opening quote, but only at the start of a line"
    with scenarios {
  with_store(() => {
    _ = import_text(
      "\u{feff}\"a\"\tdoor\t \"wide\"\n\u{feff}\"b\"\tdoor\t\"wide\"\nc\tdoor\t\u{feff}\"wide\""
    )
    expect facts("find -p door") == "a\tdoor\t\"wide\"\nc\tdoor\t\"wide\"\nb\tdoor\twide\n"
  })
}

test "a joined survey that begins with a quoted place doesn't split it in two" with scenarios {
  with_store(() => {
    first = "\u{feff}\"Ward 4, East\"\tlift\tworking\r\n"
    _ = import_text(first + first.replace("working", "broken"))
    expect facts(each("find -s 'Ward 4, East'", "conflicts"))
      == "Ward 4, East\tlift\tbroken\nWard 4, East\tlift\tworking\n"
  })
}

test "a file's own byte-order mark doesn't hide the stored name after it" with scenarios {
  with_marked_name(() => {
    write_file("survey", each("", "\u{feff}") + marked_row)
    expect facts("import survey") == "0 added, 1 already known\n"
  })
}

test "the marks that begin any line are dropped, but for those that a stored name has"
    with scenarios {
  set_time_limit(120s)
  with_no_store(() => {
    (part, unmarked) = each(("ward", "ward"), (`"ward, 4"`, "ward, 4"))
    (stored_marks, given_marks) = (each(1, 2), each(0..=3))
    stored = "\u{feff}".repeat(stored_marks) + part
    holder = each(Holder.all)
    for folder in ["db", "twin"] { hold_name(folder, stored, holder) }

    line = "\u{feff}".repeat(given_marks) + "{part}\tlift\tbroken\r\n"
    meant = if given_marks >= stored_marks { stored[..] } else { unmarked }
    expect import_text(each("", "\u{feff}\r\n\u{feff}\u{feff}\"\"\t\"\"\t\"\"\r\n") + line)
      == run_command("twin add '{meant}' lift broken")
    expect state_of("db") == state_of("twin")
  })
}

test "after any number of marks, the stored name with the most of them is meant" with scenarios {
  with_marked_name(() => {
    store_as_spelled("db", [Fact("\u{feff}\u{feff}\u{feff}library", "door", "wide")])
    survey = "\u{feff}{marked_row}" + "\u{feff}".repeat(each(3, 300_000)) + "library\tdoor\twide\n"
    expect import_text(survey).stdout == "0 added, 2 already known\n"
  })
}
