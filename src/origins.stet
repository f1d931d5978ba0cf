// The names that each fact was given with, which are kept so that a merge can be undone.
//
// Most facts are filed just as they were given, and nothing more is kept of them. For the others,
// a store has two more sets of facts, which no lookup reads:
// - its originals, which were given, but are filed under other names or not yet;
// - its derived facts, which are filed only because an original became them.
//
// So the facts that were given, and not removed, are the originals and the filed facts that aren't
// derived. Each `note_` function keeps that true through one kind of change.
import ./fact { Fact, Part }
import ./names { Merge }
import ./order { Order }
import ./search
import ./store { Store }
import ./tree

// Notes that `facts` were given, before they're filed. A merge's steps will file those `to_come`.
pub fn note_added(edit store: Store, facts: [Fact], to_come: Set<Fact>) {
  // With no aliases there's nothing to note, and a large import is quicker for not looking:
  // - No merge is unfinished, so each fact is filed just as it's given, and needs no original.
  // - A fact that's derived can stay so. It has an original that shows as it, and with no aliases
  //   that's the very same fact, which therefore counts as given already.
  if store.aliases.kept_for.is_empty() { return }

  originals = facts.filter(fact => store.aliases.are_in(fact) or to_come.has(fact))
  var to_file = originals.map(fact => store.aliases.resolve_fact(fact))
  to_file.retain(fact => not to_come.has(fact))
  add_originals(edit store, originals, to_file)
  store.edit_derived(:remove, facts)
}

// Notes where these filed facts came from, before a merge's step refiles them.
pub fn note_refiled(edit store: Store, merge: Merge, facts: [Fact]) {
  originals = not_derived(store, facts)
  store.edit_derived(:remove, facts)
  add_originals(edit store, originals, facts.map(fact => merge.apply(fact)))
}

// The originals become the facts `to_file`. Each of those is derived, unless it's filed already.
fn add_originals(edit store: Store, originals: [Fact], to_file: [Fact]) {
  store.edit_originals(:add, originals)
  store.edit_derived(:add, store.unfiled_among(to_file))
}

// Drops what's kept of these facts as they're removed, and returns their originals. During a
// merge, `facts` has to list each one both as it shows and as it's filed.
pub fn note_removed(edit store: Store, facts: [Fact]) -> List<Fact> {
  originals = originals_of(store, facts)
  store.edit_originals(:remove, originals)
  store.edit_derived(:remove, facts)
  originals
}

// From now on, what was given under the duplicate counts as given under the other name.
pub fn note_unaliased(edit store: Store, merge: Merge) {
  before = originals_under(store, [merge.duplicate])
  after = before.map(fact => merge.apply(fact))
  store.edit_originals(:remove, before)
  store.edit_originals(:add, store.unfiled_among(after))
  store.edit_derived(:remove, after)
}

// Those of these filed facts that were given just as they're filed.
pub fn not_derived(store: Store, filed: [Fact]) -> List<Fact> {
  search.missing_from(store.pages, store.derived, filed)
}

// The originals that show as one of these facts.
pub fn originals_of(store: Store, shown: [Fact]) -> List<Fact> {
  top = store.originals_in(:spv)
  if shown.is_empty() or top.count == 0 { return [] }

  names = Part.all.map(part => store.aliases.with_their_aliases(shown.map(fact => fact.get(part))))
  sought = Set.of(shown)
  search.facts_among(store.pages, top, names, fact => sought.has(store.aliases.resolve_fact(fact)))
}

// The originals that have one of `names` as any of their parts.
pub fn originals_under(store: Store, names: [Text]) -> List<Fact> {
  var facts = Set<Fact>()
  for order in Order.all {
    for name in names {
      _ = tree.scan(store.pages, store.originals_in(order), [name], filing => {
        facts.put(order.fact(filing))
        :go_on
      })
    }
  }

  facts.into_list()
}
