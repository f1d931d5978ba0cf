import random

test tidy {
  " Side entrance\u{a0}" => "Side entrance"
  "\u{feff} Library"     => "Library"
  "Mu\u{303}rang'a"      => "Mũrang'a"
}

expect new_name(" ") fails :blank
expect new_name("\u{feff}") fails :blank
expect new_name("a\tb") fails :control_character
expect new_name("\u{1b}[2J") fails :control_character

const invisibles = "\u{ad}\u{200b}\u{2060}\u{feff}"

// All of Unicode's category Zs.
const spaces = " \u{a0}\u{1680}\u{2000}\u{2001}\u{2002}\u{2003}\u{2004}\u{2005}\u{2006}\u{2007}"
  + "\u{2008}\u{2009}\u{200a}\u{202f}\u{205f}\u{3000}"

fn run_of(edit rng: random.Rng, characters: Str, at_least: Size = 0) -> Text {
  choices = characters.char_list()
  List.filled_by(at_least + rng.below(3), _ => "{choices[rng.below(choices.size)]}").join("")
}

// Another spelling that looks like `plain`.
pub fn disguise(edit rng: random.Rng, plain: Str) -> Text {
  var spaced = run_of(edit rng, spaces), spelling = ""
  for word in unicode.nfd(plain).split(' ') { spaced += word + run_of(edit rng, spaces, 1) }
  for character in spaced.chars { spelling.add("{run_of(edit rng, invisibles)}{character}") }
  spelling + run_of(edit rng, invisibles)
}

test "every look-alike of a name is that name" (seed: u64) {
  var rng = random.new(seed)
  for plain in [
    "City Hall",
    "city hall",
    "CityHall",
    "Mũrang'a Market gate 2",
    "a\u{200c} \u{200d}b",
  ] {
    expect new_name(disguise(edit rng, plain)) == plain
  }

  expect new_name(disguise(edit rng, "")) fails :blank
  expect new_name(disguise(edit rng, "City \t Hall")) fails :control_character
}

test "every other character counts in a name, or is refused" {
  for code in 0..=0xffff {
    character = Char.of(u32(code)) else continue
    spelling = "1{character}2"
    if invisibles.chars.has(character) {
      expect new_name(spelling) == "12"
    } else if spaces.chars.has(character) {
      expect new_name(spelling) == "1 2" and new_name("1 {character}2") == "1 2"
    } else if character.is_unsafe_to_print() {
      expect new_name(spelling) fails :control_character
    } else {
      expect new_name(spelling) == unicode.nfc(spelling)
    }
  }
}
