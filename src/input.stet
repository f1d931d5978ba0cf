// Turns what people type into facts and patterns.
import io
import unicode
import ./fact { Fact, Pattern }

pub table Problem   | message: Str {
  blank             | "a part can't be blank"
  control_character | "a part can't have a tab, a line break or another control character"
  not_three_parts   | "expected a subject, a property and a value, with tabs between them"
  not_utf8          | "the text isn't UTF-8"
}

pub data BadLine { number: Int, problem: Problem }

// Spellings that look the same are made the same. Case still counts.
pub fn name(typed: Str) -> Text {
  trimmed = trim(typed)
  if trimmed.is_empty() { fail Problem.blank }
  for character in trimmed.chars {
    if character.is_unsafe_to_print() { fail Problem.control_character }
  }

  unicode.nfc(trimmed)
}

// A spreadsheet begins a file with a byte-order mark, so files that were joined have several.
const byte_order_mark: Char = '\u{feff}'

fn trim(text: Str) -> Str {
  unicode.trim_where(text, character => character.is_space() or character == byte_order_mark)
}

pub fn whole_fact(subject: Str, property: Str, value: Str) -> Fact {
  Fact { subject: name(subject), property: name(property), value: name(value) }
}

pub fn pattern(subject: Text?, property: Text?, value: Text?) -> Pattern {
  Pattern { subject: known_name(subject), property: known_name(property), value: known_name(value) }
}

pub fn known_name(typed: Text?) -> Text? { name(try typed) }

// Reads a fact from each line that isn't blank.
pub fn read_facts(take reader: io.Reader) -> List<Fact> {
  var facts = List<Fact>(), number = 0
  reader.each_line(line => {
    number += 1
    parsed = parse_line(line) catch problem { fail BadLine { number, problem } }
    if parsed is some(fact) { facts.push(fact) }
  })

  facts
}

// Returns none for a blank line.
fn parse_line(line: [u8]) -> Fact? {
  text = line.utf8() else fail Problem.not_utf8
  if trim(text).is_empty() { return none }
  [subject, property, value] = text.split('\t').list() else fail Problem.not_three_parts
  whole_fact(subject, property, value)
}

test name {
  " Side entrance\u{a0}" => "Side entrance"
  "\u{feff} Library"     => "Library"
  "Mu\u{303}rang'a"      => "Mũrang'a"
}

expect name(" ") fails :blank
expect name("\u{feff}") fails :blank
expect name("a\tb") fails :control_character
expect name("\u{1b}[2J") fails :control_character
expect parse_line("a\tb\tc\td") fails :not_three_parts
expect parse_line([0xff]) fails :not_utf8

test "a name that was printed is the same name when it's typed again" (typed: Text) {
  tidy = name(typed) catch _ { return }
  expect name(tidy) == tidy
  expect parse_line("{tidy}\t{tidy}\t{tidy}") == Fact(tidy, tidy, tidy)
}
