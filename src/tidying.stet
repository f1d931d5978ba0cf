// Which name a spelling means. A spelling is what someone typed. It's tidied, so that look-alikes
// are one name, unless the store holds it exactly as it is.
import unicode

pub table Problem   | message: Str {
  blank             | "a part can't be blank"
  control_character | "a part can't have a tab, a line break or another control character"
}

// The soft hyphen, the zero-width space, the word joiner and the byte-order mark.
fn is_dropped(character: Char) -> Bool {
  character is '\u{ad}' | '\u{200b}' | '\u{2060}' | '\u{feff}'
}

fn trim(spelling: Str) -> Str {
  unicode.trim_where(spelling, character => character.is_space() or is_dropped(character))
}

// Spellings that look the same are made the same. Case still counts.
fn tidy(spelling: Str) -> Text {
  trimmed = trim(spelling)
  if is_simple(trimmed) { return trimmed }

  var spaced = ""
  for character in trimmed.chars {
    if is_dropped(character) { continue }
    if unicode.category(character) is not :space_separator {
      spaced.push_char(character)
    } else if not spaced.ends_with(" ") {
      spaced.push(' ')
    }
  }

  unicode.nfc(spaced)
}

// Most names have nothing to tidy inside them. Testing for that is just for speed.
fn is_simple(trimmed: Str) -> Bool { trimmed.is_ascii() and not trimmed.contains("  ") }

pub fn is_tidy(spelling: Str) -> Bool {
  trim(spelling) == spelling and (is_simple(spelling) or tidy(spelling) == spelling)
}

pub fn is_blank(spelling: Str) -> Bool { trim(spelling).is_empty() }

// Such a spelling is blank, unless an earlier version stored it. None stored spaces alone.
pub fn is_invisible(spelling: Str) -> Bool {
  not unicode.trim(spelling).is_empty() and is_blank(spelling)
}

// The name that a spelling means to a store that doesn't hold it.
pub fn new_name(spelling: Str) -> Text {
  tidied = tidy(spelling)
  if tidied.is_empty() { fail Problem.blank }
  for character in tidied.chars {
    if character.is_unsafe_to_print() { fail Problem.control_character }
  }

  tidied
}

// The name that a spelling means, in a store that holds the untidy names `held`. A tidy spelling
// means itself either way, so there's no need to ask the store about it.
pub fn name(spelling: Str, held: Set<Text>) -> Text {
  claim if held.has(spelling) { succeeds and result == spelling }

  if held.has(spelling) { spelling } else { new_name(spelling) }
}
