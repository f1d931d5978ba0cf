// What a nested tree holds, for claims. Nothing here runs.
//
// A proof can't see into a file. So a claim about a tree is made for `every nodes: Nodes`, which
// says what each link leads to, on condition that the reads and writes so far agree with it.
part proofs/levels, proofs/scans

import ./fact { Fact }
import ./node { Entry, Link, Node, Tree }
import ./order { Filing, Order }
import ./tree { parts_per_fact }
import ./tree_edit

pub spec data Nodes { by_link: SpecMap<Link, Node> }

pub spec fn Nodes.at(self, link: Tree) -> Node {
  opaque

  claim if link.root is :nothing { result.height == 0 and result.entries.size == 0 }

  if link.root is :nothing { Node {} } else { @by_link.get(link.root) else Node {} }
}

// A link has led to the same node each time, and that's the node that was written there.
pub spec fn Nodes.match_the_file(self) -> Bool {
  (every tree.load(_, link) returned loaded { @at(link) == loaded })
    and every tree_edit.write_node(_, height, entries) returned link {
      @at(link).height == height and @at(link).entries == entries
    }
}

// The entries at height 0 that these ones lead to.
pub spec fn Nodes.leaves(self, height: Int, entries: [Entry]) -> [Entry] {
  decreases (height, entries.size)

  if height <= 0 or entries.size == 0 { return entries }
  @leaves(height - 1, @at(entries[0].below).entries) + @leaves(height, entries[1..])
}

pub spec fn Nodes.leaves_of(self, top: Tree) -> [Entry] {
  @leaves(@at(top).height, @at(top).entries)
}

// The tree of what follows `part`.
pub spec fn under(leaves: [Entry], part: Str) -> Tree {
  first = leaves.first() else return Tree {}
  if first.key == part { first.below } else { under(leaves[1..], part) }
}

// The tree of what follows all of these parts.
pub spec fn Nodes.below(self, top: Tree, prefix: [Text]) -> Tree {
  last = prefix.last() else return top
  under(@leaves_of(@below(top, prefix[..prefix.size - 1])), last)
}

// Whether a tree that is below `depth` parts has the rest of this filing.
pub spec fn Nodes.holds(self, top: Tree, depth: Int, filing: Filing) -> Bool {
  decreases parts_per_fact - depth

  if not 0 <= depth < parts_per_fact { return top.count > 0 }
  @holds(under(@leaves_of(top), filing[depth]), depth + 1, filing)
}

// Its parts are in order with no repeats, and each count is the number of facts below it.
pub spec fn Nodes.is_sound(self, top: Tree, depth: Int) -> Bool {
  opaque

  decreases (parts_per_fact - depth, 1)

  if depth >= parts_per_fact { return top.count <= 1 }
  @is_balanced(top) and @are_sound(@leaves_of(top), depth)
}

pub spec fn Nodes.are_sound(self, leaves: [Entry], depth: Int) -> Bool {
  opaque

  decreases (parts_per_fact - depth, 0)

  depth < parts_per_fact
    and is_ascending(leaves)
    and every leaf in leaves { leaf.below.count > 0 and @is_sound(leaf.below, depth + 1) }
}

pub spec fn is_ascending(entries: [Entry]) -> Bool {
  every j in 0..entries.size {
    every i in 0..j { entries[i].key < entries[j].key }
  }
}

pub spec fn Nodes.is_balanced(self, top: Tree) -> Bool {
  top.count == total(@at(top).entries)
    and (@at(top).height == 0 or @at(top).entries.size > 0)
    and @is_level(@at(top).height, @at(top).entries)
}

// Above height 0, each entry has the first key and the count of a node that is one level down.
pub spec fn Nodes.is_level(self, height: Int, entries: [Entry]) -> Bool {
  decreases (height, entries.size)

  if height <= 0 or entries.size == 0 { return true }
  child = @at(entries[0].below)
  child.height == height - 1
    and child.entries.size > 0
    and entries[0].key == child.entries[0].key
    and entries[0].below.count == total(child.entries)
    and @is_level(height - 1, child.entries)
    and @is_level(height, entries[1..])
}

pub spec fn total(entries: [Entry]) -> Int { entries.sum(entry => entry.below.count) }

// These entries make a good level of a tree, over exactly these leaves.
pub spec fn Nodes.spans(self, height: Int, entries: [Entry], leaves: [Entry]) -> Bool {
  @is_level(height, entries) and @leaves(height, entries) == leaves
}

pub spec fn Nodes.have_in(self, trees: [Tree; 3], order: Order, fact: Fact) -> Bool {
  @holds(trees[Int(order)], 0, order.filing(fact))
}

// The first rule: each order's tree is sound, and they all have the same facts.
pub spec fn Nodes.orders_agree(self, trees: [Tree; 3]) -> Bool {
  every order: Order {
    @is_sound(trees[Int(order)], 0)
      and every fact: Fact { @have_in(trees, order, fact) == @have_in(trees, :spv, fact) }
  }
}

// Sorted by their parts from `depth` on.
pub spec fn is_sorted_from(filings: [Filing], depth: Int) -> Bool {
  every j in 0..filings.size {
    every i in 0..j { are_in_order(filings[i], filings[j], depth) }
  }
}

pub spec fn are_in_order(a: Filing, b: Filing, depth: Int) -> Bool {
  decreases parts_per_fact - depth

  not 0 <= depth < parts_per_fact
    or a[depth] < b[depth]
    or (a[depth] == b[depth] and are_in_order(a, b, depth + 1))
}
