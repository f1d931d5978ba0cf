// Undoes a merge in one change. The facts that it affected are taken out, and then added again with
// the names that they were given with.
import ./catalog
import ./fact { Fact }
import ./merging { Refusal }
import ./origins
import ./store { Store }

// What the name stood for, and how many facts have come into view and gone out of it.
pub data Unmerged { kept: Text, restored: Int, withdrawn: Int }

// Returns none if the name isn't an alias.
pub fn unmerge(edit store: Store, name: Str) -> Unmerged? {
  kept: Text = try store.aliases.kept_for.get(name)
  if store.unfinished?.merge is some(other) and other.duplicate != name { fail Refusal.busy(other) }
  if not store.aliases.can_undo(name) { fail Refusal.earlier_version(name) }

  unmoved = merging.filed_under(store, name)
  moved = origins.originals_under(store, store.aliases.family(name).into_list())
  before = store.aliases.resolve_all(moved + unmoved)
  given = take_out(edit store, before.keys() + unmoved)

  store.aliases.undo(name)
  store.unfinished = none
  unchanged = store.aliases.resolve_all(given).count(fact => before.has(fact))
  added = catalog.add(edit store, given)
  Unmerged { kept, restored: added - unchanged, withdrawn: before.size - unchanged }
}

// Removes the facts, and returns each of them in every way that it was given.
fn take_out(edit store: Store, facts: [Fact]) -> List<Fact> {
  filed = origins.found_in(store, store.tree(:spv), facts)
  as_given = origins.missing_from(store, store.derived, filed)
  _ = store.apply(:remove, filed)
  as_given + origins.take_out(edit store, facts)
}
