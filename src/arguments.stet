// The names, facts and patterns that are given on the command line.
//
// What a spelling means depends on the names that the store holds. So it's taken in two stages:
// what no store could accept is refused at once, and the rest is settled once the store is locked.
import ./catalog
import ./fact { Fact, Pattern }
import ./store { Store }
import ./tidying { is_invisible, is_tidy }

pub type GivenName { spelling: Text }

pub fn GivenName.new(spelling: Str) -> GivenName {
  if not is_invisible(spelling) { _ = tidying.new_name(spelling) }
  GivenName { spelling }
}

pub fn GivenName.settle(self, store: Store) -> Text {
  untidy: List<Str> = if is_tidy(@spelling) { [] } else { [@spelling] }
  tidying.name(@spelling, catalog.held_among(store, untidy))
}

pub fn known_name(spelling: Text?) -> GivenName? { GivenName(try spelling) }

pub data GivenFact { subject: GivenName, property: GivenName, value: GivenName }

pub fn whole_fact(subject: Str, property: Str, value: Str) -> GivenFact {
  GivenFact { subject: GivenName(subject), property: GivenName(property), value: GivenName(value) }
}

pub fn GivenFact.settle(self, store: Store) -> Fact {
  Fact(@subject.settle(store), @property.settle(store), @value.settle(store))
}

pub data GivenPattern { subject: GivenName?, property: GivenName?, value: GivenName? }

pub fn pattern(subject: Text?, property: Text?, value: Text?) -> GivenPattern {
  GivenPattern {
    subject: known_name(subject),
    property: known_name(property),
    value: known_name(value),
  }
}

pub fn GivenPattern.settle(self, store: Store) -> Pattern {
  Pattern {
    subject: @subject?.settle(store),
    property: @property?.settle(store),
    value: @value?.settle(store),
  }
}
