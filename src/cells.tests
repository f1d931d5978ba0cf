import ./names { Merge }

pub fn holding(names: [Text]) -> HeldNames { HeldNames { exactly: Set.of(names) } }

test "a quoted cell has two readings if the store holds it, until the two names are merged" {
  [cell] = split(`"yes"`) else panic("it has no tab")
  var aliases = AliasRegistry()
  expect cell.meaning(holding([]), aliases) == :name("yes")
  expect cell.meaning(holding([`"yes"`]), aliases) == :two_readings(`"yes"`)
  aliases.record(Merge { duplicate: `"yes"`, kept: "yes" })
  expect cell.meaning(holding([`"yes"`]), aliases) == :name(`"yes"`)
}
