// Reads the whole store, and fails with the first damage that it finds.
import bitset { BitSet }
import xxh
import ./node { Node, Tree }
import ./order { Order, Plan }
import ./pager { Damage, Pager }
import ./space { PageNumber }
import ./store { Store }
import ./tree { load, parts_per_fact }

pub fn check(store: Store) {
  store.pages.check_size()

  space = store.pages.space()
  var seen = BitSet()
  mark_pages(edit seen, space.free)
  for top in store.trees[..] + store.originals[..] + [store.derived] {
    if top != Tree {} { _ = check_node(store.pages, edit seen, top, 0) }
  }

  ensure(seen == BitSet().complement(Int(space.page_count)), "a page is neither used nor free")

  prints = Order.all.map(order => fingerprint(store, order))
  ensure(prints.all(print => print == prints[0]), "the three orders have different facts")
}

fn ensure(holds: Bool, problem: Str) {
  if not holds { fail Damage { problem } }
}

fn mark_pages(edit seen: BitSet, pages: [PageNumber]) {
  for page in pages { ensure(seen.add(Int(page)), "a page is used twice") }
}

// What a node's parent needs to know of it. The keys are parts at the node's own depth.
data Span { height: u8, first_key: Text, last_key: Text }

fn check_node(pages: Pager, edit seen: BitSet, subtree: Tree, depth: Int) -> Span {
  if subtree.root is :paged(extent) { mark_pages(edit seen, extent.pages) }
  Node { height, entries } = load(pages, subtree)
  ensure(not entries.is_empty(), "a node is empty")
  ensure(subtree.count == entries.sum(entry => entry.below.count), "a count is wrong")

  var last_key = ""
  for index, entry in entries {
    ensure(index == 0 or last_key < entry.key, "parts are out of order")
    last_key = entry.key
    if height > 0 {
      child = check_node(pages, edit seen, entry.below, depth)
      ensure(child.height == height - 1 and child.first_key == entry.key, "a node is misfiled")
      last_key = child.last_key
    } else if depth + 1 < parts_per_fact {
      _ = check_node(pages, edit seen, entry.below, depth + 1)
    } else {
      ensure(entry.below == node.end_of_fact, "a fact has more than three parts")
    }
  }

  Span { height, first_key: entries[0].key, last_key }
}

// A sum of the facts' hashes doesn't depend on their order, and needs no room to sort them.
fn fingerprint(store: Store, order: Order) -> u64 {
  var sum: u64 = 0
  store.scan(Plan { order }, fact => {
    sum = sum +% xxh.xxh64("{fact.subject}\t{fact.property}\t{fact.value}")
    :go_on
  })

  sum
}
