import random
import ./cells { holding }
import ./names { AliasRegistry }
import ./quoting { unquote }
import ./tidying { disguise, new_name }

// Its fact, in a store that holds these names.
fn Line.fact_among(self, held: [Text]) -> Fact? {
  @fact(@cells().map(cell => cell.meaning(holding(held), AliasRegistry())))
}

// Its fact in an empty store, which is also how it's read before the store is opened.
fn Line.new_fact(self) -> Fact? {
  for cell in @cells() {
    expect cell.meaning_if_new() == cell.meaning(holding([]), AliasRegistry())
  }

  @fact_among([])
}

expect Line { number: 1, bytes: copy "a\tb\tc\td".bytes }.new_fact() fails BadLine {
  fault: :not_three_parts,
  ..,
}

expect Line { number: 1, bytes: [0xff] }.new_fact() fails BadLine { fault: :not_utf8, .. }

test "a name that was printed is the same name when it's typed again" (typed: Text) {
  tidied = new_name(typed) catch _ { return }
  expect new_name(tidied) == tidied
  line = Line { number: 1, bytes: "{tidied}\t{tidied}\t{tidied}".into_bytes() }
  expect line.fact_among([tidied]) == Fact(tidied, tidied, tidied)

  // Only a name that looks quoted has to be looked up in the store.
  is_plain = unquote(tidied) is none
  var inquiry = Inquiry()
  expect inquiry.add(line.cells()) != is_plain
  if is_plain { expect line.new_fact() == Fact(tidied, tidied, tidied) }
}

test "a quoted cell means what its text would on the command line" (between_quotes: List<Text>) {
  typed = between_quotes.join(`"`).replace("\t", " ")
  part = `"` + typed.replace(`"`, `""`) + `"`
  line = Line { number: 1, bytes: "\u{feff}{part}\tdoor\t{part}\r".into_bytes() }
  meant = new_name(typed) catch problem {
    expect line.new_fact() fails BadLine { number: 1, fault: :bad_part(problem) }
    return
  }

  expect line.new_fact() == Fact(meant, "door", meant)
}

test "a row that looks empty is blank" (seed: u64) {
  var rng = random.new(seed)
  empty_row = List.filled_by(1 + rng.below(4), _ => disguise(edit rng, "")).join("\t")
  expect Line { number: 1, bytes: empty_row.into_bytes() }.new_fact() is none
}
