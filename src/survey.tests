import random
import ./tidying { disguise, new_name }

expect parse_parts(["a", "b", "c", "d"], Set()) fails :not_three_parts
expect Line { number: 1, bytes: [0xff] }.fact(Set()) fails BadLine { problem: :not_utf8, .. }

test "a name that was printed is the same name when it's typed again" (typed: Text) {
  tidied = new_name(typed) catch _ { return }
  expect new_name(tidied) == tidied
  line = Line { number: 1, bytes: "{tidied}\t{tidied}\t{tidied}".into_bytes() }
  expect line.fact(Set.of([tidied])) == Fact(tidied, tidied, tidied)

  // Only a name that looks quoted has to be looked up in the store.
  if unquote(tidied) is none {
    expect line.tidy_fact() == Fact(tidied, tidied, tidied)
  } else {
    expect line.tidy_fact() is none
  }
}

test "a quoted cell means what its text would on the command line" (between_quotes: List<Text>) {
  typed = between_quotes.join(`"`).replace("\t", " ")
  part = `"` + typed.replace(`"`, `""`) + `"`
  line = Line { number: 1, bytes: "\u{feff}{part}\tdoor\t{part}\r".into_bytes() }
  meant = new_name(typed) catch problem {
    expect line.fact(Set()) fails BadLine { number: 1, problem }
    return
  }

  expect line.fact(Set()) == Fact(meant, "door", meant)
}

test "a row that looks empty is blank" (seed: u64) {
  var rng = random.new(seed)
  empty_row = List.filled_by(1 + rng.below(4), _ => disguise(edit rng, "")).join("\t")
  expect Line { number: 1, bytes: empty_row.into_bytes() }.fact(Set()) is none
}
