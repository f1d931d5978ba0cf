import random

test tidy {
  " Side entrance\u{a0}" => "Side entrance"
  "\u{feff} Library"     => "Library"
  "Mu\u{303}rang'a"      => "Mũrang'a"
}

expect name(" ", Set()) fails :blank
expect name("\u{feff}", Set()) fails :blank
expect name("a\tb", Set()) fails :control_character
expect name("\u{1b}[2J", Set()) fails :control_character
expect parse_parts(["a", "b", "c", "d"], Set()) fails :not_three_parts
expect Line { number: 1, bytes: [0xff] }.fact(Set()) fails BadLine { problem: :not_utf8, .. }

test "a name that was printed is the same name when it's typed again" (typed: Text) {
  tidied = name(typed, Set()) catch _ { return }
  expect name(tidied, Set()) == tidied
  line = Line { number: 1, bytes: "{tidied}\t{tidied}\t{tidied}".into_bytes() }
  expect line.fact(Set.of([tidied])) == Fact(tidied, tidied, tidied)

  // Only a name that looks quoted has to be looked up in the store.
  if unquote(tidied) is none {
    expect line.tidy_fact() == Fact(tidied, tidied, tidied)
  } else {
    expect line.tidy_fact() is none
  }
}

test "a quoted cell means what its text would on the command line" (between_quotes: List<Text>) {
  typed = between_quotes.join(`"`).replace("\t", " ")
  part = `"` + typed.replace(`"`, `""`) + `"`
  line = Line { number: 1, bytes: "\u{feff}{part}\tdoor\t{part}\r".into_bytes() }
  meant = name(typed, Set()) catch problem {
    expect line.fact(Set()) fails BadLine { number: 1, problem }
    return
  }

  expect line.fact(Set()) == Fact(meant, "door", meant)
}

const invisibles = "\u{ad}\u{200b}\u{2060}\u{feff}"

// All of Unicode's category Zs.
const spaces = " \u{a0}\u{1680}\u{2000}\u{2001}\u{2002}\u{2003}\u{2004}\u{2005}\u{2006}\u{2007}"
  + "\u{2008}\u{2009}\u{200a}\u{202f}\u{205f}\u{3000}"

fn run_of(edit rng: random.Rng, characters: Str, at_least: Size = 0) -> Text {
  choices = characters.char_list()
  List.filled_by(at_least + rng.below(3), _ => "{choices[rng.below(choices.size)]}").join("")
}

// Another spelling that looks like `plain`.
fn disguise(edit rng: random.Rng, plain: Str) -> Text {
  var spaced = run_of(edit rng, spaces), spelling = ""
  for word in unicode.nfd(plain).split(' ') { spaced += word + run_of(edit rng, spaces, 1) }
  for character in spaced.chars { spelling.add("{run_of(edit rng, invisibles)}{character}") }
  spelling + run_of(edit rng, invisibles)
}

test "every look-alike of a name is that name" (seed: u64) {
  var rng = random.new(seed)
  for plain in [
    "City Hall",
    "city hall",
    "CityHall",
    "Mũrang'a Market gate 2",
    "a\u{200c} \u{200d}b",
  ] {
    expect name(disguise(edit rng, plain), Set()) == plain
  }

  expect name(disguise(edit rng, ""), Set()) fails :blank
  expect name(disguise(edit rng, "City \t Hall"), Set()) fails :control_character
  empty_row = List.filled_by(1 + rng.below(4), _ => disguise(edit rng, "")).join("\t")
  expect Line { number: 1, bytes: empty_row.into_bytes() }.fact(Set()) is none
}

test "every other character counts in a name, or is refused" {
  for code in 0..=0xffff {
    character = Char.of(u32(code)) else continue
    spelling = "1{character}2"
    if invisibles.chars.has(character) {
      expect name(spelling, Set()) == "12"
    } else if spaces.chars.has(character) {
      expect name(spelling, Set()) == "1 2" and name("1 {character}2", Set()) == "1 2"
    } else if character.is_unsafe_to_print() {
      expect name(spelling, Set()) fails :control_character
    } else {
      expect name(spelling, Set()) == unicode.nfc(spelling)
    }
  }
}
