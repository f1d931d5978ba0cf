// Imports of plain surveys. quotes_and_marks.tests has the cells that need more care.
import server/scenarios { run_command, write_file }
import ./helpers { facts, failure, import_text, with_store }

test "an import reads what find prints, and what a spreadsheet saves" with scenarios {
  with_store(() => {
    expect import_text(facts("find")).stdout == "0 added, 4 already known\n"
    write_file(
      "survey",
      "\u{feff}school\tramp\t no \r\n\t\t\r\nschool\tramp\tno\r\nschool\tlift\tno",
    )
    expect facts("import survey") == "2 added, 1 already known\n"
    expect facts("find -s school") == "school\tlift\tno\nschool\tramp\tno\n"
  })
}

test "an import skips a row that has only a no-break space" with scenarios {
  with_store(() => {
    write_file("survey", "school\tramp\tyes\n\u{a0}\t\t\n")
    expect facts("import survey") == "1 added, 0 already known\n"
  })
}

test "an import with a bad line adds nothing" with scenarios {
  with_store(() => {
    expect import_text("a\tb\tc\n\na\t\tc\n") == failure(2, "line 3: a part can't be blank")
    expect run_command("db import survey") == failure(3, "\"survey\": no such file or folder")
    expect facts("count") == "4\n"
  })
}

test "bad input is refused at its first bad line, and before the store is opened if it can be"
    with scenarios {
  with_store(() => {
    expect import_text("a\tb\tc\na\t\u{feff}\tc\na\tb\n")
      == failure(2, "line 2: a part can't be blank")
    expect run_command("bd import -", input: "a \tb\tc\na\t\tc\n")
      == failure(2, "line 2: a part can't be blank")
    expect run_command("bd import -", input: "\"a\"\tb\tc\na\t\tc\n")
      == failure(2, "line 2: a part can't be blank")
    expect run_command("bd add a ' ' c") == failure(2, "a part can't be blank")
  })
}
