test "a node reads back as it was written" (height: u8, parts: List<(Text, Tree)>) {
  // An entry is dropped with its last fact, so one with no link is always the end of a fact.
  entries = parts.map(((key, tree)) => Entry {
    key,
    below: if tree.root is :nothing { end_of_fact } else { tree },
  })

  encoded = encode(height, entries)
  expect decode(encoded) == Node { height, entries }
  expect encoded.size == header_size + entry_sizes(entries).sum()
}

test "the layout that saved stores have doesn't change" {
  saved: [u8] = [
    3, 1, 'a', 0, 1, 'b', 1, 2, 1, 9, 1, 'c', 2, 0xac, 2, 70, 1, 2, 3, 4, 1, 7, 0, 0, 0,
  ]
  extent = Extent { pages: [7], size: 70, checksum: 0x0403_0201 }
  entries: List<Entry> = [
    Entry { key: "a", below: end_of_fact },
    Entry { key: "b", below: Tree { count: 2, root: :embedded([9]) } },
    Entry { key: "c", below: Tree { count: 300, root: :paged(extent) } },
  ]
  expect decode(saved) == Node { height: 3, entries }
  expect encode(3, entries) == saved
}

expect decode([0, 5, 'a']) fails Damage { problem: "a node is cut short" }
expect decode([0, 1, 0xff, 0]) fails Damage { problem: "a part isn't UTF-8" }
expect decode([0, 1, 'a', 3]) fails Damage { problem: "a node has an unknown kind of link" }
