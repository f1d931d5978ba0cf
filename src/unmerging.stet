// Undoes a merge in one change. The facts that it affected are taken out, and then added again with
// the names that they were given with.
import ./catalog
import ./contents { Nodes }
import ./fact { Fact }
import ./merging { Refusal }
import ./origins
import ./store { Store }

// What the name stood for, and how many facts have come into view and gone out of it.
pub data Unmerged { kept: Text, restored: Int, withdrawn: Int }

// Whether this is how one of the given facts that were taken out now shows.
spec fn is_given_back(store: Store, fact: Fact) -> Bool {
  any take_out(_, _) returned given {
    any original in given { store.aliases.resolve_fact(original) == fact }
  }
}

spec fn was_affected(fact: Fact) -> Bool {
  any take_out(_, affected) returned _ { affected.has(fact) }
}

// Returns none if the name isn't an alias.
pub fn unmerge(edit store: Store, name: Str) -> Unmerged? {
  // It changes nothing unless the name is an alias that can be undone now.
  claim if succeeds {
    (result is none) == not (old store.aliases).kept_for.has(name)
  }

  claim if fails Refusal(_) or (succeeds and result is none) {
    store.trees == old store.trees
      and identical(store.aliases, old store.aliases)
      and store.unfinished == old store.unfinished
  }

  // Just this name stops being an alias, and no other merge is left half done.
  claim if succeeds {
    every other: Text {
      store.aliases.kept_for.has(other)
        == (other != name and (old store.aliases).kept_for.has(other))
    }
  }

  claim if succeeds and result is not none {
    store.unfinished is none
      and if old store.unfinished is some(progress) { progress.merge.duplicate == name }
  }

  // Every given fact that's taken out comes back, no other is added, and the rest are left alone.
  claim every nodes: Nodes {
    if succeeds and nodes.match_the_file() and nodes.orders_agree(old store.trees) {
      nodes.orders_agree(store.trees) and every fact: Fact {
        store.has(nodes, fact)
          == (is_given_back(store, fact)
            or ((old store).has(nodes, fact) and not was_affected(fact)))
      }
    }
  }

  kept: Text = try store.aliases.kept_for.get(name)
  if store.unfinished?.merge is some(other) and other.duplicate != name { fail Refusal.busy(other) }
  if not store.aliases.can_undo(name) { fail Refusal.earlier_version(name) }

  unmoved = merging.filed_under(store, name)
  moved = origins.originals_under(store, store.aliases.family(name).into_list())
  before = store.aliases.resolve_all(moved + unmoved)
  given = take_out(edit store, before.keys() + unmoved)

  store.aliases.undo(name)
  store.unfinished = none
  unchanged = store.aliases.resolve_all(given).count(fact => before.has(fact))
  added = catalog.add(edit store, given)
  Unmerged { kept, restored: added - unchanged, withdrawn: before.size - unchanged }
}

// Removes the facts, and returns each of them in every way that it was given.
fn take_out(edit store: Store, facts: [Fact]) -> List<Fact> {
  as_given = origins.not_derived(store, store.filed_among(facts))
  _ = store.apply(:remove, facts)
  as_given + origins.note_removed(edit store, facts)
}
