// The facts as volunteers see them.
import ./fact { Fact, Part, Pattern }
import ./order
import ./store { Store }

// Visits each matching fact once, sorted by the order that the pattern's plan names.
pub fn find(store: Store, pattern: Pattern, visit: fn(Fact)) {
  store.scan(order.plan(pattern), found => {
    visit(found)
    :go_on
  })
}

pub fn count(store: Store, pattern: Pattern) -> Int { store.count(order.plan(pattern)) }

// How many of the matching facts have each name as their `part`, commonest first.
pub fn tally(store: Store, pattern: Pattern, part: Part) -> List<(Text, Int)> {
  var counts = Map<Text, Int>()
  find(store, pattern, found => counts.increment(found.get(part)))
  counts.map((name, total) => (name, total)).sorted_by(((name, total)) => (-total, name[..]))
}
