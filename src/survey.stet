// Reads a survey: a fact on each line, with tabs between its parts.
//
// What a line means may depend on the names that the store holds. So it's taken in two stages: what
// no store could accept is refused at once, and the rest is settled once the store is locked.
import io
import ./catalog
import ./cells { Cell, Inquiry, Meaning }
import ./fact { Fact }
import ./store { Store }
import ./tidying { Problem }

pub data BadLine { number: Int, fault: Fault }
pub type Fault = not_utf8 | not_three_parts | bad_part(Problem)

pub fn BadLine.message(self) -> Text {
  reason = match @fault {
    :not_utf8 => "the text isn't UTF-8"
    :not_three_parts => "expected a subject, a property and a value, with tabs between them"
    :bad_part(problem) => problem.message
  }

  "line {@number}: {reason}"
}

// A part of that line could be a stored name or a quoted cell, and those mean different names.
pub data Doubt { number: Int, part: Text }

pub fn Doubt.message(self) -> Text {
  advice = "merge the two names, or correct the cell"
  "line {@number}: {@part} could be the stored name or a quoted cell: {advice}"
}

pub type Survey {
  plain_facts: List<Fact> = [],    // from the lines that mean the same to every store
  unsettled: List<Line> = [],      // the other lines, which take less memory than their cells would
  inquiry: Inquiry = Inquiry(),    // what those depend on
  may_have_a_blank: Bool = false,  // whether a cell so far is blank unless the store holds it
}

pub fn read(take reader: io.Reader) -> Survey {
  var survey = Survey {}, number = 0

  // `each_line` would drop a byte-order mark at the start, which may belong to a stored name.
  while reader.read_until('\n') is some(bytes) {
    number += 1
    line = Line { number, bytes }
    is_settled = survey.settle_if_plain(line) catch bad_line {
      // After a cell that may be blank, only the store can tell which line is the first bad one.
      if not survey.may_have_a_blank { fail bad_line }
      false
    }

    if not is_settled { survey.unsettled.push(line) }
  }

  survey
}

// Returns whether the line is plain. If not, it notes what to ask the store, and checks the line as
// far as it can without one.
fn Survey.settle_if_plain(edit self, line: Line) -> Bool {
  cells = line.cells()
  is_plain = not @inquiry.add(cells)
  if not is_plain {
    @may_have_a_blank = @may_have_a_blank or cells.any(cell => cell.is_blank_unless_held())
    if @may_have_a_blank { return false }
  }

  fact = line.fact(cells.map(cell => cell.meaning_if_new()))
  if is_plain and take fact is some(plain) { @plain_facts.push(plain) }
  is_plain
}

// A fact that's read with the stored name, where a part has two readings.
data Guess { fact: Fact, doubt: Doubt }

// A fact for each line that isn't blank. A line that's in doubt has to be known already. This
// empties the survey, so that a large one isn't held in memory twice.
pub fn Survey.take_facts(edit self, store: Store) -> List<Fact> {
  held = replace(edit @inquiry, Inquiry()).ask(store)
  var facts = replace(edit @plain_facts, []), guesses = List<Guess>()
  for line in take replace(edit @unsettled, []) {
    meanings = line.cells().map(cell => cell.meaning(held, store.aliases))
    doubt = line.doubt(meanings)
    fact = line.fact(meanings) else continue
    match take doubt {
      some(first) => guesses.push(Guess { fact, doubt: first })
      none => facts.push(fact)
    }
  }

  if catalog.first_new(store, guesses.map(guess => guess.fact)) is some(at) {
    fail guesses[at].doubt
  }

  for guess in take guesses { facts.push(guess.fact) }
  facts
}

data Line { number: Int, bytes: List<u8> }

fn Line.cells(self) -> List<Cell> { cells.split(@bytes.utf8() else fail @bad(:not_utf8)) }

// The fact that its cells make with these meanings, or none if they're all blank.
fn Line.fact(self, take meanings: List<Meaning>) -> Fact? {
  if meanings.all(meaning => meaning is :no_name(:blank)) { return none }
  if meanings.size != 3 { fail @bad(:not_three_parts) }

  // Removing each name saves a copy.
  Fact {
    subject: @name(meanings.remove(0)),
    property: @name(meanings.remove(0)),
    value: @name(meanings.remove(0)),
  }
}

fn Line.name(self, take meaning: Meaning) -> Text {
  match take meaning {
    :name(name) | :two_readings(name) => name
    :no_name(problem) => fail @bad(:bad_part(problem))
  }
}

fn Line.doubt(self, meanings: [Meaning]) -> Doubt? {
  for meaning in meanings {
    if meaning is :two_readings(part) { return Doubt { number: @number, part } }
  }

  none
}

fn Line.bad(self, fault: Fault) -> BadLine { BadLine { number: @number, fault } }
