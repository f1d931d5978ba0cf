// Reads the whole store, and fails with the first damage that it finds.
import bitset { BitSet }
import io
import xxh
import ./fact { Fact }
import ./merging
import ./node { Node, Tree }
import ./order { Order }
import ./origins
import ./pager { Damage, Pager }
import ./space { PageNumber }
import ./store { Store }
import ./tree { load, parts_per_fact }

pub fn check(store: Store) {
  store.pages.check_size()

  space = store.pages.space()
  var seen = BitSet()
  mark_pages(edit seen, space.free)
  for top in store.trees[..] + store.originals[..] + [store.derived] {
    if top != Tree {} { _ = check_node(store.pages, edit seen, top, 0) }
  }

  ensure(seen == BitSet().complement(Int(space.page_count)), "a page is neither used nor free")

  ensure(have_same_facts(store.pages, store.trees), "the three orders have different facts")
  check_origins(store)
}

fn check_origins(store: Store) {
  ensure(store.aliases.match_their_history(), "the aliases don't match the record of merges")
  ensure(have_same_facts(store.pages, store.originals), "the three orders have different originals")

  to_come = merging.to_come(store)
  in_batches(store.pages, store.originals_in(:spv), originals => {
    shown = originals.map(fact => store.aliases.resolve_fact(fact))
    ensure(
      store.unfiled_among(shown).all(fact => to_come.has(fact)),
      "an original is kept for a fact that's gone",
    )
  })

  // These two messages call a derived fact "merged", since users know nothing of origins.
  in_batches(store.pages, store.derived, derived => {
    ensure(store.unfiled_among(derived).is_empty(), "a fact that's gone is marked as merged")
    shown = store.aliases.resolve_all(derived)
    explained = store.aliases.resolve_all(origins.originals_of(store, shown.keys()))
    ensure(explained == shown, "a merged fact has no original")
  })
}

// Enough for neighbors to share their reads, in little memory.
const batch_size = 10_000

// Visits the facts in a tree of the order spv, some whole subjects at a time.
fn in_batches(pages: Pager, subtree: Tree, visit: fn([Fact]) fails io.Error | Damage) {
  current = load(pages, subtree)
  if current.height > 0 and subtree.count > batch_size {
    for entry in current.entries { in_batches(pages, entry.below, visit) }
    return
  }

  var batch = List<Fact>()
  _ = tree.scan(pages, subtree, [], filing => {
    batch.push(Order.spv.fact(filing))
    :go_on
  })

  visit(batch)
}

fn ensure(holds: Bool, problem: Str) {
  if not holds { fail Damage { problem } }
}

fn mark_pages(edit seen: BitSet, pages: [PageNumber]) {
  for page in pages { ensure(seen.add(Int(page)), "a page is used twice") }
}

// What a node's parent needs to know of it. The keys are parts at the node's own depth.
data Span { height: u8, first_key: Text, last_key: Text }

fn check_node(pages: Pager, edit seen: BitSet, subtree: Tree, depth: Int) -> Span {
  if subtree.root is :paged(extent) { mark_pages(edit seen, extent.pages) }
  Node { height, entries } = load(pages, subtree)
  ensure(not entries.is_empty(), "a node is empty")
  ensure(subtree.count == entries.sum(entry => entry.below.count), "a count is wrong")

  var last_key = ""
  for index, entry in entries {
    ensure(index == 0 or last_key < entry.key, "parts are out of order")
    last_key = entry.key
    if height > 0 {
      child = check_node(pages, edit seen, entry.below, depth)
      ensure(child.height == height - 1 and child.first_key == entry.key, "a node is misfiled")
      last_key = child.last_key
    } else if depth + 1 < parts_per_fact {
      _ = check_node(pages, edit seen, entry.below, depth + 1)
    } else {
      ensure(entry.below == node.end_of_fact, "a fact has more than three parts")
    }
  }

  Span { height, first_key: entries[0].key, last_key }
}

fn have_same_facts(pages: Pager, trees: [Tree; 3]) -> Bool {
  prints = Order.all.map(order => fingerprint(pages, trees[Int(order)], order))
  prints.all(print => print == prints[0])
}

// A sum of the facts' hashes doesn't depend on their order, and needs no room to sort them.
fn fingerprint(pages: Pager, top: Tree, order: Order) -> u64 {
  var sum: u64 = 0
  _ = tree.scan(pages, top, [], filing => {
    fact = order.fact(filing)
    sum = sum +% xxh.xxh64("{fact.subject}\t{fact.property}\t{fact.value}")
    :go_on
  })

  sum
}
