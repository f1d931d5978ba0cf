// The nodes of a nested tree, and how one is laid out in bytes.
//
// An order is a B+ tree of first parts. Below each first part is a tree of its second parts, and
// below each of those is a tree of third parts. So a leading part is stored once, however many
// facts share it.
//
//     node  = height entry*
//     entry = key (0 | 1 count node-bytes | 2 count size checksum page-count page*)
//
// A key and a node's bytes come after their size. Checksums and pages take four bytes each, and
// sizes and counts are varints.

import cursor { Cursor }
import leb128
import ./pager { Damage, Extent }

// A set of filings, or of what's left of them after some leading parts.
pub data Tree { count: Size = 0, root: Link = :nothing }

// A small node is kept inside its parent, so that a place with few facts needs no page of its own.
pub type Link = nothing | embedded(List<u8>) | paged(Extent)

// What is below a third part: one fact, with no parts left to file.
pub const end_of_fact = Tree { count: 1 }

// At height 0, `key` is a part and `below` is the tree of the parts that follow it. Higher up,
// `below` is a node of the same tree, one level down, and `key` is the first key in it.
pub data Entry { key: Text, below: Tree }

pub data Node { height: u8 = 0, entries: List<Entry> = [] }

pub const header_size = 1

const end_tag = 0
const embedded_tag = 1
const paged_tag = 2

pub fn encode(height: u8, entries: [Entry]) -> List<u8> {
  var out: List<u8> = [height]
  for entry in entries { entry.encode_to(edit out) }
  out
}

// How many bytes each entry takes in a node.
pub fn entry_sizes(entries: [Entry]) -> List<Size> {
  claim result.size == entries.size

  var scratch = List<u8>()
  entries.map(entry => {
    scratch.clear()
    entry.encode_to(edit scratch)
    scratch.size
  })
}

fn Entry.encode_to(self, edit out: List<u8>) {
  cursor.put_length_prefixed(edit out, @key)
  match @below.root {
    :nothing => out.push(end_tag)
    :embedded(bytes) => {
      out.push(embedded_tag)
      leb128.put(edit out, u64(@below.count))
      cursor.put_length_prefixed(edit out, bytes)
    }
    :paged(extent) => {
      out.push(paged_tag)
      leb128.put(edit out, u64(@below.count))
      leb128.put(edit out, u64(extent.size))
      out.put_le32(extent.checksum)
      leb128.put(edit out, u64(extent.pages.size))
      for page in extent.pages { out.put_le32(page) }
    }
  }
}

pub fn decode(bytes: [u8]) -> Node {
  claim never panics

  var input = cursor.new(bytes)
  read_node(edit input) catch cursor.Error(_) { fail Damage { problem: "a node is cut short" } }
}

fn read_node(edit input: Cursor) -> Node {
  var node = Node { height: input.u8() }
  while not input.is_at_end() {
    key = input.length_prefixed().utf8() else fail Damage { problem: "a part isn't UTF-8" }
    node.entries.push(Entry { key, below: read_tree(edit input) })
  }

  node
}

fn read_tree(edit input: Cursor) -> Tree {
  match input.u8() {
    node.end_tag => end_of_fact
    node.embedded_tag => Tree {
      count: input.varint_size(),
      root: :embedded(input.length_prefixed()),
    }
    node.paged_tag => Tree { count: input.varint_size(), root: :paged(read_extent(edit input)) }
    else => fail Damage { problem: "a node has an unknown kind of link" }
  }
}

fn read_extent(edit input: Cursor) -> Extent {
  var extent = Extent { size: input.varint_size(), checksum: input.le32(), pages: [] }
  for _ in 0..input.varint_size() { extent.pages.push(input.le32()) }
  extent
}
