// Turns what people type into facts and patterns.
import unicode
import ./fact { Fact, Pattern }

pub table Problem   | message: Str {
  blank             | "a part can't be blank"
  control_character | "a part can't have a tab, a line break or another control character"
}

// Spellings that look the same are made the same. Case still counts.
pub fn name(typed: Str) -> Text {
  trimmed = unicode.trim(typed)
  if trimmed.is_empty() { fail Problem.blank }
  for character in trimmed.chars {
    if character.is_unsafe_to_print() { fail Problem.control_character }
  }

  unicode.nfc(trimmed)
}

pub fn whole_fact(subject: Str, property: Str, value: Str) -> Fact {
  Fact { subject: name(subject), property: name(property), value: name(value) }
}

pub fn pattern(subject: Text?, property: Text?, value: Text?) -> Pattern {
  Pattern { subject: known_name(subject), property: known_name(property), value: known_name(value) }
}

fn known_name(typed: Text?) -> Text? { name(try typed) }

test name {
  " Side entrance\u{a0}" => "Side entrance"
  "Mu\u{303}rang'a"      => "Mũrang'a"
}

expect name(" ") fails :blank
expect name("a\tb") fails :control_character
expect name("\u{1b}[2J") fails :control_character
