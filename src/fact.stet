// Facts, and the patterns that volunteers look them up by.

pub type Part = subject | property | value

pub data Fact { subject: Text, property: Text, value: Text }

pub fn Fact.new(subject: Str, property: Str, value: Str) -> Fact {
  Fact { subject, property, value }
}

pub fn Fact.get(self, part: Part) -> Str {
  match part {
    :subject => @subject
    :property => @property
    :value => @value
  }
}

// Adds a fact to an answer, in the form that an import reads.
pub fn add_line(edit output: Text, fact: Fact) {
  output.add("{fact.subject}\t{fact.property}\t{fact.value}\n")
}

// The parts that someone knows. A part that is none matches anything.
pub data Pattern { subject: Text? = none, property: Text? = none, value: Text? = none }

pub fn Pattern.get(self, part: Part) -> Text? {
  match part {
    :subject => @subject
    :property => @property
    :value => @value
  }
}

pub spec fn Pattern.matches(self, fact: Fact) -> Bool {
  (@subject is none or @subject == fact.subject)
    and (@property is none or @property == fact.property)
    and (@value is none or @value == fact.value)
}
