const a_into_b = Merge { duplicate: "a", kept: "b" }

test "a name is replaced wherever it is a whole part" {
  expect a_into_b.apply(Fact("a", "a", "a")) == Fact("b", "b", "b")
  expect a_into_b.apply(Fact("a door", "part of", "a")) == Fact("a door", "part of", "b")
}

test "a lookup of the kept name also looks under the duplicate" {
  expect a_into_b.sources(Pattern { subject: "c" }) == [Pattern { subject: "c" }]
  expect a_into_b.sources(Pattern { subject: "b", value: "b" }) == [
    Pattern { subject: "b", value: "b" },
    Pattern { subject: "a", value: "b" },
    Pattern { subject: "b", value: "a" },
    Pattern { subject: "a", value: "a" },
  ]
}

test "an alias follows its place through later merges" {
  var aliases = Aliases()
  aliases.record(a_into_b)
  aliases.record(Merge { duplicate: "b", kept: "c" })
  expect aliases.resolve_fact(Fact("a", "b", "d")) == Fact("c", "c", "d")
  expect aliases.forget("b")
  expect aliases.resolve_pattern(Pattern { subject: "a", value: "b" })
    == Pattern { subject: "c", value: "b" }
}
