// These stores have good checksums and bad contents, as a bug in the engine would leave them.
import io
import system { FakeDisk }
import ./names { Merge }
import ./node { Entry }
import ./root { Root }
import ./space { Space }
import ./store { change, create, view }

with Fs, Disk, FileInfo, FileControl = FakeDisk.new()

fn tree_of(entries: [Entry], height: u8 = 0) -> Tree {
  Tree {
    count: entries.sum(entry => entry.below.count),
    root: :embedded(node.encode(height, entries)),
  }
}

// One filing, with a part for each letter.
fn entry_for(letters: Str) -> Entry {
  below = if letters.size == 1 { node.end_of_fact } else { tree_of([entry_for(letters[1..])]) }
  Entry { key: letters[..1], below }
}

// Checks a store whose other two orders hold just the fact (a, b, c).
fn problem_with(make_first_order: fn(edit Pager) -> Tree fails io.Error) -> Text? {
  io.make_folders("db")
  var pages = Pager(io.open_to_write("db/facts.pages"), 64, Space {})
  trees = [make_first_order(edit pages), tree_of([entry_for("bca")]), tree_of([entry_for("cab")])]
  io.save("db/facts.root", Root { page_size: 64, space: pages.space(), trees }.encode())
  view("db", store => problem_of(store))
}

fn problem_of(store: Store) -> Text? {
  check(store) catch Damage(damage) { return damage.problem }
  none
}

fn problem_in(first_order: Tree) -> Text? { problem_with((edit _) => first_order) }

test "each kind of bad tree is found" {
  good = tree_of([entry_for("abc")])
  expect problem_in(good) is none
  expect problem_in(tree_of([entry_for("acb")])) == "the three orders have different facts"
  expect problem_in(Tree {}) == "the three orders have different facts"
  expect problem_in(Tree { ..good, count: 2 }) == "a count is wrong"
  expect problem_in(tree_of([entry_for("abc"), entry_for("abd")])) == "parts are out of order"
  expect problem_in(tree_of([entry_for("ab")])) == "a node is empty"
  expect problem_in(tree_of([entry_for("abcd")])) == "a fact has more than three parts"
  expect problem_in(tree_of([Entry { key: "b", below: good }], 1)) == "a node is misfiled"
  expect problem_in(tree_of([Entry { key: "a", below: good }], 2)) == "a node is misfiled"
}

test "a page that has leaked is found" {
  problem = problem_with((edit pages) => {
    _ = pages.write("lost")
    tree_of([entry_for("abc")])
  })

  expect problem == "a page is neither used nor free"
}

test "a page that is both used and free is found" {
  problem = problem_with((edit pages) => {
    extent = pages.write(node.encode(0, [entry_for("abc")]))
    pages.release(extent)
    Tree { count: 1, root: :paged(extent) }
  })

  expect problem == "a page is used twice"
}

// The fact (a, p, v) now shows as (b, p, v), beside (b, p, w).
fn create_merged_store() {
  create("db")
  change("db", (edit store) => {
    _ = store.apply(:add, [Fact("a", "p", "v"), Fact("b", "p", "w")])
    _ = merging.begin(edit store, "a", "b")
    _ = merging.step(edit store, Merge { duplicate: "a", kept: "b" }, 1)
    expect problem_of(store) is none
  })
}

table Slip       | problem: Str {
  lost_original  | "a merged fact has no original"
  wrong_derived  | "a merged fact has no original"
  stale_original | "an original is kept for a fact that's gone"
  stale_derived  | "a fact that's gone is marked as merged"
}

test "origins that don't fit the facts are found" {
  create_merged_store()
  slip = each(Slip.all)
  change("db", (edit store) => match slip {
    :lost_original => store.edit_originals(:remove, [Fact("a", "p", "v")])
    :wrong_derived => store.edit_derived(:add, [Fact("b", "p", "w")])
    :stale_original => store.edit_originals(:add, [Fact("a", "p", "x")])
    :stale_derived => store.edit_derived(:add, [Fact("a", "p", "v")])
  })

  expect view("db", problem_of) == slip.problem
}

test "originals that differ between their orders are found" {
  create_merged_store()
  var saved = root.decode(io.read("db/facts.root"))
  saved.originals[each(0..3)] = tree_of([entry_for("xyz")])
  io.save("db/facts.root", saved.encode())
  expect view("db", problem_of) == "the three orders have different originals"
}

test "batches leave out no fact" {
  create("db")
  facts = List.filled_by(batch_size + 1, i => Fact(i.zero_pad(5), "p", "v"))
  change("db", (edit store) => {
    store.edit_derived(:add, facts)
    var batches = List<List<Fact>>()
    in_batches(store.pages, store.derived, batch => batches.push(batch))
    expect batches.size > 1 and batches.flatten() == facts
  })
}
