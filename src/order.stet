// The three rotated orders, and the choice of one for a lookup.
import ./fact { Fact, Part, Pattern }

pub table Order | first: Part | second: Part | third: Part {
  spv           | :subject    | :property    | :value
  pvs           | :property   | :value       | :subject
  vsp           | :value      | :subject     | :property
}

// A fact's parts, as one order files them.
pub type Filing = [Str; 3]

pub fn Order.filing(self, fact: Fact) -> Filing {
  from fact

  [fact.get(@first), fact.get(@second), fact.get(@third)]
}

pub fn Order.fact(self, filing: Filing) -> Fact {
  match self {
    :spv => Fact(filing[0], filing[1], filing[2])
    :pvs => Fact(filing[2], filing[0], filing[1])
    :vsp => Fact(filing[1], filing[2], filing[0])
  }
}

pub proof fn every_order_gives_the_fact_back(order: Order, fact: Fact) {
  claim order.fact(order.filing(fact)) == fact
}

// Where a lookup reads: the filings in `order` that begin with `prefix`.
pub data Plan { order: Order, prefix: List<Text> = [] }

pub spec fn Plan.selects(self, fact: Fact) -> Bool { @order.filing(fact).starts_with(@prefix) }

table order_for(knows_subject: Bool, knows_property: Bool, knows_value: Bool) -> Order {
  false | true  | _    => :pvs
  _     | false | true => :vsp
  _     | _     | _    => :spv
}

pub fn plan(pattern: Pattern) -> Plan {
  // The lookup misses no match, and has nothing to filter out.
  claim every fact: Fact { result.selects(fact) == pattern.matches(fact) }

  order =
    order_for(pattern.subject is not none, pattern.property is not none, pattern.value is not none)
  first = pattern.get(order.first) else return Plan { order }
  second = pattern.get(order.second) else return Plan { order, prefix: [first] }
  third = pattern.get(order.third) else return Plan { order, prefix: [first, second] }
  Plan { order, prefix: [first, second, third] }
}
