// The facts as volunteers see them. An alias stands for its kept name, and a merge shows as
// complete from the moment that it begins, however many of its steps are left.
import io
import ./contents { Nodes }
import ./fact { Fact, Part, Pattern }
import ./merging
import ./names { Merge }
import ./node { Tree }
import ./order { Plan }
import ./origins
import ./pager { Damage }
import ./store { Store }
import ./tree

// Returns how many of the facts were new.
pub fn add(edit store: Store, take facts: List<Fact>) -> Int {
  spec given = (old facts).map(fact => (old store).aliases.resolve_fact(fact))

  // Nothing else is added or lost. During a merge, a fact that a later step will bring is left out.
  claim every nodes: Nodes {
    if succeeds and nodes.match_the_file() and nodes.orders_agree(old store.trees) {
      nodes.orders_agree(store.trees) and every fact: Fact {
        if given.has(fact) and not (old store).has(nodes, fact) {
          store.has(nodes, fact) or old store.unfinished is not none
        } else {
          store.has(nodes, fact) == (old store).has(nodes, fact)
        }
      }
    }
  }

  to_come = merging.to_come(store)
  origins.note_added(edit store, facts, to_come)
  for edit fact in facts { fact = store.aliases.resolve_fact(fact) }
  if not to_come.is_empty() { facts.retain(fact => not to_come.has(fact)) }
  store.apply(:add, facts)
}

// The position of the first of these facts that `add` would count as new.
pub fn first_new(store: Store, take facts: List<Fact>) -> Int? {
  if facts.is_empty() { return none }

  for edit fact in facts { fact = store.aliases.resolve_fact(fact) }
  filed = Set.of(store.filed_among(facts))
  to_come = merging.to_come(store)
  facts.find_where(fact => not filed.has(fact) and not to_come.has(fact))
}

// Returns whether the fact was there.
pub fn remove(edit store: Store, fact: Fact) -> Bool {
  claim every nodes: Nodes {
    if succeeds
        and nodes.match_the_file()
        and nodes.orders_agree(old store.trees)
        and old store.unfinished is none {
      every other: Fact {
        store.has(nodes, other)
          == ((old store).has(nodes, other) and other != store.aliases.resolve_fact(fact))
      }
    }
  }

  resolved = store.aliases.resolve_fact(fact)
  var copies: List<Fact> = [resolved]
  if store.unfinished?.merge is some(merge) {
    // A copy that was left under the duplicate would come back in a later step.
    exactly = Pattern {
      subject: resolved.subject,
      property: resolved.property,
      value: resolved.value,
    }

    copies = stored_sources(store, merge, exactly)
  }

  _ = origins.note_removed(edit store, copies + [resolved])
  store.apply(:remove, copies) > 0
}

// Those of `names` that the store holds.
pub fn held_among(store: Store, take names: List<Str>) -> Set<Text> {
  if names.is_empty() { return Set() }

  names.sort()
  held_names(
    store,
    is_sought: name => names.get(names.partition_point(each => each < name)) == name,
    sought_in: top => tree.entries_among(store.pages, top, names).map(entry => entry.key),
  )
}

// The names that the store holds that begin with `start`.
pub fn held_beginning(store: Store, start: Str) -> Set<Text> {
  held_names(
    store,
    is_sought: name => name.starts_with(start),
    sought_in: top => tree.parts_beginning(store.pages, top, start),
  )
}

// A store holds a name that's at either end of an alias, or in a fact, where it leads one of the
// orders. A kept name counts even if its facts have all been removed, since `merges` still prints
// it. `sought_in` finds the sought names that lead an order, without reading all the others.
fn held_names(
  store: Store,
  is_sought: fn(Str) -> Bool,
  sought_in: fn(Tree) -> List<Text> fails io.Error | Damage,
) -> Set<Text> {
  var held = Set<Text>()
  for alias, kept in store.aliases.kept_for {
    if is_sought(alias) { held.add(alias) }
    if is_sought(kept) { held.add(kept) }
  }

  for top in store.trees { held.extend(sought_in(top)) }
  held
}

// Whether a stored fact is one that was asked for, or will be when the merge has finished.
spec fn is_match(store: Store, asked: Pattern, fact: Fact) -> Bool {
  shown = if store.unfinished is some(progress) { progress.merge.apply(fact) } else { fact }
  store.aliases.resolve_pattern(asked).matches(shown)
}

spec fn was_scanned_for(fact: Fact) -> Bool {
  any Store.scan(_, plan, _) returned _ { plan.selects(fact) }
}

// Visits each matching fact once, sorted by the order that the pattern's plan names.
pub fn find(store: Store, asked: Pattern, visit: fn(Fact)) {
  // It reads only the parts of an order whose facts all match, and all that have a match.
  claim before Store.scan(_, plan, _) {
    every fact: Fact {
      if store.aliases.lead_through(store.unfinished) and plan.selects(fact) {
        is_match(store, asked, fact)
      }
    }
  } except [visit]

  claim every fact: Fact {
    if succeeds and is_match(store, asked, fact) { was_scanned_for(fact) }
  } except [visit]

  pattern = store.aliases.resolve_pattern(asked)
  plan = order.plan(pattern)
  merge = store.unfinished?.merge else return scan_all(store, plan, visit)

  merged = stored_sources(store, merge, pattern).map(fact => merge.apply(fact))
  var filings = merged.map(fact => plan.order.filing(fact))
  filings.sort()
  filings.dedup()
  for filing in filings { visit(plan.order.fact(filing)) }
}

pub fn count(store: Store, pattern: Pattern) -> Int {
  // It's the count that's stored for the known parts, and no fact is read.
  claim if store.unfinished is none { tree.scan never called }
  claim every nodes: Nodes {
    spec plan = order.plan(store.aliases.resolve_pattern(pattern))
    if succeeds
        and nodes.match_the_file()
        and nodes.orders_agree(store.trees)
        and store.unfinished is none {
      result == nodes.below(store.tree(plan.order), plan.prefix).count
    }
  }

  if store.unfinished is none {
    return store.count(order.plan(store.aliases.resolve_pattern(pattern)))
  }

  // The stored counts still include the duplicates that the merge will collapse.
  var total = 0
  find(store, pattern, _ => total += 1)
  total
}

// How many of the matching facts have each name as their `part`, commonest first.
pub fn tally(store: Store, pattern: Pattern, part: Part) -> List<(Text, Int)> {
  var counts = Map<Text, Int>()
  find(store, pattern, found => counts.increment(found.get(part)))
  counts.map((name, total) => (name, total)).sorted_by(((name, total)) => (-total, name[..]))
}

// A fact is in conflict if its subject has another value for the same property. This picks those
// out of facts that come once each in the order spv, where such rivals are neighbors.
type ConflictFilter { previous: Fact? = none, is_previous_visited: Bool = false }

fn ConflictFilter.feed(edit self, take fact: Fact, visit: fn(Fact)) {
  if @previous is some(rival)
      and rival.subject == fact.subject
      and rival.property == fact.property {
    if not @is_previous_visited { visit(rival) }
    visit(fact)
    @is_previous_visited = true
  } else {
    @is_previous_visited = false
  }

  @previous = fact
}

// Visits each fact that's in conflict, of one subject or of all.
pub fn conflicts(store: Store, subject: Text?, visit: fn(Fact)) {
  var filter = ConflictFilter {}
  find(store, Pattern { subject }, fact => filter.feed(fact, visit))  // This reads the order spv.
}

// The conflicts whose subject or property is `name`, in the order of `conflicts`. A merge into that
// name makes no others, since merging two values never gives a property more of them.
pub fn conflicts_under(store: Store, name: Str, visit: fn(Fact)) {
  // It reads only the parts of an order whose facts all have that name.
  claim before Store.scan(_, plan, _) {
    every fact: Fact {
      if store.aliases.lead_through(store.unfinished) and plan.selects(fact) {
        is_match(store, Pattern { subject: name }, fact)
          or is_match(store, Pattern { property: name }, fact)
      }
    }
  } except [visit]

  var facts = List<Fact>()
  find(store, Pattern { subject: name }, fact => facts.push(fact))
  find(store, Pattern { property: name }, fact => facts.push(fact))
  facts.sort_by(fact => (fact.subject[..], fact.property[..], fact.value[..]))
  facts.dedup()

  var filter = ConflictFilter {}
  for fact in take facts { filter.feed(fact, visit) }
}

// The stored facts that will match `pattern` when the merge has finished.
fn stored_sources(store: Store, merge: Merge, pattern: Pattern) -> List<Fact> {
  claim every fact: Fact {
    if succeeds and pattern.matches(merge.apply(fact)) { was_scanned_for(fact) }
  }

  var facts = List<Fact>()
  sources = merge.sources(pattern)
  for done, source in sources {
    invariant every fact: Fact {
      every i in 0..done {
        if sources[i].matches(fact) { was_scanned_for(fact) }
      }
    }

    scan_all(store, order.plan(source), fact => facts.push(fact))
  }

  facts
}

fn scan_all(store: Store, plan: Plan, visit: fn(Fact)) {
  store.scan(plan, fact => {
    visit(fact)
    :go_on
  })
}
