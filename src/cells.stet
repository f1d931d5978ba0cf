// What one cell of a survey means. `Cell.meaning` is the whole rule.
import ./catalog
import ./names { AliasRegistry }
import ./quoting { unquote }
import ./store { Store }
import ./tidying { Problem, is_blank, is_invisible, is_tidy }

pub type Cell {
  written: Str,     // as it is in the file, with any quotes
  unquoted: Text?,  // what's between its quotes, if it's quoted
  marks: Size,      // the bytes of byte-order marks before it, if it begins its line
}

pub fn split(line: Str) -> List<Cell> {
  var cells = List<Cell>(), marks = size_of_marks(line)
  cells.reserve(3)
  for written in line[marks..].trim_suffix("\r").split('\t') {
    cells.push(Cell { written, unquoted: unquote(written), marks })
    marks = 0
  }

  cells
}

const byte_order_mark = "\u{feff}"

// How many bytes at the start are byte-order marks.
fn size_of_marks(text: Str) -> Size {
  var size = 0
  while text[size..].starts_with(byte_order_mark) { size += byte_order_mark.size }
  size
}

pub type Meaning =
  | name(Text)
  | two_readings(stored: Text)  // a stored name that's also the quoted form of another
  | no_name(Problem)

pub fn Cell.meaning(self, held: HeldNames, aliases: AliasRegistry) -> Meaning {
  if held.with_marks(@written, at_most: @marks) is some(stored) { return :name(stored) }

  as_typed = meaning_of(() => tidying.name(@typed(), held.exactly))
  if @unquoted is none or not held.exactly.has(@written) { return as_typed }

  // `find` prints a stored name bare, even one that looks quoted, and it has to mean the same name
  // when it's imported. The name between its quotes is another reading, unless the two are merged.
  are_merged = as_typed is :name(inside) and aliases.resolve(inside) == aliases.resolve(@written)
  if are_merged { :name(@written) } else { :two_readings(@written) }
}

// What it means to a store that holds none of its spellings.
pub fn Cell.meaning_if_new(self) -> Meaning { meaning_of(() => tidying.new_name(@typed())) }

// What someone typed into the spreadsheet.
fn Cell.typed(self) -> Str { @unquoted else @written }

fn meaning_of(name: fn() -> Text fails Problem) -> Meaning {
  :name(name() catch problem { return :no_name(problem) })
}

// Such a cell is blank if it's new, but the store may hold it as a name.
pub fn Cell.is_blank_unless_held(self) -> Bool {
  if @unquoted is not none or @marks > 0 { is_blank(@typed()) } else { is_invisible(@written) }
}

// What the meanings of some cells depend on. The store is asked about all of them at once, so that
// they share its reads.
pub type Inquiry {
  spellings: Text = "",  // with a tab after each, since a list of millions would take more memory
  has_marks: Bool = false,
}

pub fn Inquiry.new() -> Inquiry { Inquiry {} }

// Returns whether there's anything to ask about these cells. If not, they're plain: they mean the
// same to every store.
pub fn Inquiry.add(edit self, cells: [Cell]) -> Bool {
  size_before = @spellings.size
  for cell in cells {
    if cell.unquoted is not none { @add_spelling(cell.written) }
    if not is_tidy(cell.typed()) { @add_spelling(cell.typed()) }
  }

  is_marked = cells.any(cell => cell.marks > 0)
  if is_marked { @has_marks = true }
  is_marked or @spellings.size > size_before
}

fn Inquiry.add_spelling(edit self, spelling: Str) {
  @spellings.add(spelling)
  @spellings.push('\t')
}

// The store's answer to an inquiry.
pub type HeldNames {
  exactly: Set<Text>,
  // For the names that begin with byte-order marks: what follows the marks, and their sizes.
  marked: Map<Text, List<Size>> = Map(),
}

pub fn Inquiry.ask(take self, store: Store) -> HeldNames {
  spellings = @spellings.split('\t').filter(spelling => not spelling.is_empty())
  var held = HeldNames { exactly: catalog.held_among(store, spellings) }

  // Asking about each number of marks would take too long on a line that has many.
  if @has_marks {
    for stored in catalog.held_beginning(store, byte_order_mark) {
      size = size_of_marks(stored)
      held.marked.get_or_insert(stored[size..], []).push(size)
    }
  }

  held
}

// The marks that begin a line come from the files that were joined there, unless the store holds
// its first name with some of them. This is that name, with as many as it can have.
fn HeldNames.with_marks(self, name: Str, at_most: Size) -> Text? {
  if at_most == 0 { return none }

  sizes = try @marked.get(name)
  size = try sizes.filter(each => each <= at_most).max()
  byte_order_mark.repeat(size / byte_order_mark.size) + name
}
