// Looks for many facts at once, in a tree of the order spv. No node is read twice, or at all unless
// it lies under the names that are sought.
import ./fact { Fact, Part }
import ./node { Tree }
import ./pager { Pager }
import ./tree { entries_among }

// Those of `facts` that are in the tree.
pub fn found_in(pages: Pager, top: Tree, facts: [Fact]) -> List<Fact> {
  if facts.is_empty() or top.count == 0 { return [] }

  names = Part.all.map(part => Set.of(facts.map(fact => fact.get(part))).into_list().sorted())
  sought = Set.of(facts)
  facts_among(pages, top, names, fact => sought.has(fact))
}

pub fn missing_from(pages: Pager, top: Tree, facts: [Fact]) -> List<Fact> {
  found = Set.of(found_in(pages, top, facts))
  facts.filter(fact => not found.has(fact))
}

// The wanted facts that are made of these names: a sorted list of subjects, one of properties and
// one of values.
pub fn facts_among(
  pages: Pager,
  top: Tree,
  names: [List<Str>],
  is_wanted: fn(Fact) -> Bool,
) -> List<Fact> {
  var found = List<Fact>()
  for subject in entries_among(pages, top, names[0]) {
    for property in entries_among(pages, subject.below, names[1]) {
      for value in entries_among(pages, property.below, names[2]) {
        fact = Fact(subject.key, property.key, value.key)
        if is_wanted(fact) { found.push(fact) }
      }
    }
  }

  found
}
