const a_into_b = Merge { duplicate: "a", kept: "b" }

test "a name is replaced wherever it is a whole part" {
  expect a_into_b.apply(Fact("a", "a", "a")) == Fact("b", "b", "b")
  expect a_into_b.apply(Fact("a door", "part of", "a")) == Fact("a door", "part of", "b")
}

test "a lookup of the kept name also looks under the duplicate" {
  expect a_into_b.sources(Pattern { subject: "c" }) == [Pattern { subject: "c" }]
  expect a_into_b.sources(Pattern { subject: "b", value: "b" }) == [
    Pattern { subject: "b", value: "b" },
    Pattern { subject: "a", value: "b" },
    Pattern { subject: "b", value: "a" },
    Pattern { subject: "a", value: "a" },
  ]
}

test "an alias follows its place through later merges" {
  var aliases = AliasRegistry()
  aliases.record(a_into_b)
  aliases.record(Merge { duplicate: "b", kept: "c" })
  expect aliases.resolve_fact(Fact("a", "b", "d")) == Fact("c", "c", "d")
  expect aliases.unalias("b")
  expect aliases.resolve_pattern(Pattern { subject: "a", value: "b" })
    == Pattern { subject: "c", value: "b" }
}

// a was merged into b, then b into c, and then c into d.
fn chain() -> AliasRegistry {
  var aliases = AliasRegistry()
  for (duplicate, kept) in [("a", "b"), ("b", "c"), ("c", "d")] {
    aliases.record(Merge { duplicate, kept })
  }

  aliases
}

// What a, b, c and d stand for.
fn AliasRegistry.meanings(self) -> Text {
  ["a", "b", "c", "d"].map(name => @resolve(name)).join("")
}

test "undoing a merge takes back the names that were merged into it, and no others" {
  (name, meanings) = each(("a", "addd"), ("b", "bbdd"), ("c", "cccd"), ("d", "dddd"))
  var aliases = chain()
  aliases.undo(name)
  expect aliases.meanings() == meanings
}

test "what was merged into a freed name passes to the name that it was merged into" {
  var aliases = chain()
  expect aliases.unalias("b")
  aliases.record(Merge { duplicate: "b", kept: "d" })
  aliases.undo("b")
  expect aliases.meanings() == "dbdd"
  aliases.undo("c")
  expect aliases.meanings() == "cbcd"
}

test "an earlier version's alias goes back with the name that it stood for" {
  var aliases = AliasRegistry { kept_for: Map.of_pairs([("a", "b"), ("d", "c")]) }
  for _ in 0..2 {
    aliases.record(Merge { duplicate: "b", kept: "c" })
    aliases.undo("b")
    expect aliases.meanings() == "bbcc"
    expect aliases.history == [MergeRecord { name: "a", merged_into: "b", can_undo: false }]
  }
}

test "a history that's out of order, or has a merge too few or too many, doesn't match" {
  aliases = chain()
  expect aliases.match_their_history()
  merges = aliases.history
  history = each(merges.reversed(), copy merges[..2], merges[..1] + merges)
  expect not AliasRegistry { ..aliases, history }.match_their_history()
}
