// Reads a survey: a fact on each line, with tabs between its parts.
//
// What a line means may depend on the names that the store holds. So it's taken in two stages: what
// no store could accept is refused at once, and the rest is settled once the store is locked.
import io
import ./catalog
import ./fact { Fact }
import ./names { Aliases }
import ./quoting { unquote }
import ./store { Store }
import ./tidying { Problem, is_blank, is_invisible, is_tidy, name }

pub data BadLine { number: Int, problem: Problem }

// A part of that line could be a stored name or a quoted cell, and those mean different names.
pub data Doubt { number: Int, part: Text }

pub fn Doubt.message(self) -> Text {
  advice = "merge the two names, or correct the cell"
  "line {@number}: {@part} could be the stored name or a quoted cell: {advice}"
}

// Such a part of an import's line means itself to any store.
fn is_plain(part: Str) -> Bool { is_tidy(part) and unquote(part) is none }

// Such a part is blank, unless the store holds it or what's between its quotes.
fn is_blank_unless_held(part: Str) -> Bool {
  if unquote(part) is some(cell) { is_blank(cell) } else { is_invisible(part) }
}

// The cell to read in a part's place, if there is one. `find` prints a stored name bare, even one
// that looks quoted, and it has to mean the same name when it's imported.
fn quoted_cell(part: Str, held: Set<Text>) -> Text? {
  cell = try unquote(part)
  if held.has(part) { none } else { cell }
}

fn has_two_readings(part: Str, held: Set<Text>, aliases: Aliases) -> Bool {
  if not held.has(part) { return false }

  cell = unquote(part) else return false
  unquoted = name(cell, held) catch Problem(_) { return true }  // A blank cell is a reading too.
  aliases.resolve(unquoted) != aliases.resolve(part)
}

// Which of the parts, and of the cells inside the quoted ones, the store holds. It's asked only
// where that makes a difference.
fn parts_held(store: Store, take parts: List<Str>) -> Set<Text> {
  parts.retain(part => not is_plain(part))
  var cells = parts.filter_map(unquote)
  cells.retain(cell => not is_tidy(cell))
  var held = catalog.held_among(store, cells.map(cell => cell[..]))
  held.add_all(catalog.held_among(store, parts))
  held
}

// The lines of an import. Those with three plain parts mean the same to any store.
pub type Survey { tidy_facts: List<Fact> = [], other_lines: List<Line> = [] }

pub fn Survey.new() -> Survey { Survey {} }

pub fn read(take reader: io.Reader) -> Survey {
  var survey = Survey {}, number = 0, needs_store = false

  // `each_line` would drop a byte-order mark at the start, which may belong to a stored name.
  while reader.read_until('\n') is some(bytes) {
    number += 1
    line = Line { number, bytes }
    if line.tidy_fact() is some(fact) {
      survey.tidy_facts.push(fact)
      continue
    }

    // After such a part, only the store can tell which line is the first bad one.
    needs_store = needs_store or line.may_have_a_blank()
    if not needs_store { _ = line.fact(Set()) }
    survey.other_lines.push(line)
  }

  survey
}

// A fact for each line that isn't blank. A line that's in doubt has to be known already.
pub fn Survey.settle(take self, store: Store) -> List<Fact> {
  var facts = take @tidy_facts, lines = take @other_lines
  find_own_marks(store, edit lines)
  held = parts_held(store, lines.flat_map(line => line.parts() else []))
  var doubts = List<Doubt>(), guesses = List<Fact>()
  for line in take lines {
    fact = line.fact(held) else continue
    if line.doubt(held, store.aliases) is some(doubt) {
      doubts.push(doubt)
      guesses.push(fact)
    } else {
      facts.push(fact)
    }
  }

  if catalog.first_new(store, guesses) is some(at) { fail doubts[at] }

  facts.append(guesses)
  facts
}

const byte_order_mark = "\u{feff}"

// How many bytes at the start are byte-order marks.
fn size_of_marks(bytes: [u8]) -> Int {
  var size = 0
  while bytes[size..].starts_with(byte_order_mark) { size += byte_order_mark.size }
  size
}

// The byte-order marks that begin a line come from the files that were joined there, unless the
// store holds its first name with some of them. `own_marks` is the size of those.
data Line { number: Int, bytes: List<u8>, own_marks: Int = 0 }

fn Line.is_marked(self) -> Bool { @bytes.starts_with(byte_order_mark) }

// Asking the store about each number of marks would take too long on a line that has many.
fn find_own_marks(store: Store, edit lines: [Line]) {
  if not lines.any(line => line.is_marked()) { return }

  var stored_marks = Map<Text, List<Int>>()
  for stored in catalog.held_beginning(store, byte_order_mark) {
    size = size_of_marks(stored)
    stored_marks.get_or_insert(stored[size..], []).push(size)
  }

  for edit line in lines {
    if line.is_marked()
        and line.parts() is some(parts)
        and stored_marks.get(parts[0]) is some(sizes) {
      line.own_marks = sizes.filter(size => size <= size_of_marks(line.bytes)).max() else 0
    }
  }
}

// Returns none if the line isn't UTF-8.
fn Line.parts(self) -> List<Str>? {
  text = try @bytes[size_of_marks(@bytes) - @own_marks..].utf8()
  text.trim_suffix("\r").split('\t').list()
}

// Whether only the store can tell if one of its parts is blank.
fn Line.may_have_a_blank(self) -> Bool {
  parts = @parts() else return false
  parts.any(is_blank_unless_held) or (@is_marked() and is_blank(parts[0]))
}

// Returns none unless the line is three tidy names, with none of them quoted.
fn Line.tidy_fact(self) -> Fact? {
  parts = try @parts()
  if @is_marked() or not parts.all(is_plain) { return none }
  parse_parts(parts, Set()) catch _ { none }
}

// Returns none for a blank line.
fn Line.fact(self, held: Set<Text>) -> Fact? {
  var parts = @parts() else fail BadLine { number: @number, problem: :not_utf8 }

  // The test for a quote is just for speed.
  cells: List<Text?> = if @bytes.has('"') { parts.map(part => quoted_cell(part, held)) } else { [] }
  for at, cell in cells {
    if cell is some(text) { parts[at] = text }
  }

  parse_parts(parts, held) catch problem { fail BadLine { number: @number, problem } }
}

fn Line.doubt(self, held: Set<Text>, aliases: Aliases) -> Doubt? {
  // This is just for speed.
  if held.is_empty() { return none }

  parts = try @parts()
  Doubt {
    number: @number,
    part: try parts.first_where(part => has_two_readings(part, held, aliases)),
  }
}

fn parse_parts(parts: [Str], held: Set<Text>) -> Fact? {
  if parts.all(part => not held.has(part) and is_blank(part)) { return none }
  [subject, property, value] = parts else fail Problem.not_three_parts
  Fact { subject: name(subject, held), property: name(property, held), value: name(value, held) }
}
