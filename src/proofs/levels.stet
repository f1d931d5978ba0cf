// How the levels of one B+ tree relate to its leaves.
part of contents

pub spec fn are_before(entries: [Entry], key: Str) -> Bool {
  every entry in entries { entry.key < key }
}

pub spec fn are_from(entries: [Entry], key: Str) -> Bool {
  every entry in entries { key <= entry.key }
}

pub proof fn level_keeps_first_key(nodes: Nodes, height: Int, entries: [Entry]) {
  require nodes.is_level(height, entries), entries.size > 0
  decreases height
  claim nodes.leaves(height, entries).size > 0
  claim nodes.leaves(height, entries)[0].key == entries[0].key

  if height > 0 {
    level_keeps_first_key(nodes, height - 1, nodes.at(entries[0].below).entries)
  }
}

pub proof fn levels_join(nodes: Nodes, height: Int, a: [Entry], b: [Entry]) {
  decreases a.size

  claim nodes.leaves(height, a + b) == nodes.leaves(height, a) + nodes.leaves(height, b)
  claim nodes.is_level(height, a + b) == (nodes.is_level(height, a) and nodes.is_level(height, b))

  if a.size > 0 { levels_join(nodes, height, a[1..], b) }
}

// An entry's key divides the leaves of the entries before it from all the others.
pub proof fn level_splits(nodes: Nodes, height: Int, entries: [Entry], at: Int) {
  require nodes.is_level(height, entries), is_ascending(nodes.leaves(height, entries))
  require 0 <= at <= entries.size

  spec front = nodes.leaves(height, entries[..at])
  spec back = nodes.leaves(height, entries[at..])
  claim nodes.leaves(height, entries) == front + back and is_ascending(back)
  claim nodes.is_level(height, entries[at..])
  claim if at < entries.size {
    are_before(front, entries[at].key) and are_from(back, entries[at].key)
  }

  levels_join(nodes, height, entries[..at], entries[at..])
  if at < entries.size { level_keeps_first_key(nodes, height, entries[at..]) }
}

pub proof fn under_skips(a: [Entry], b: [Entry], part: Str) {
  require every entry in a { entry.key != part }
  decreases a.size
  claim under(a + b, part) == under(b, part) and under(a, part) == Tree {}

  if a.size > 0 { under_skips(a[1..], b, part) }
}

pub proof fn under_stops(a: [Entry], b: [Entry], part: Str) {
  require every entry in b { entry.key != part }
  decreases a.size
  claim under(a + b, part) == under(a, part)

  if a.size > 0 { under_stops(a[1..], b, part) }
}

pub spec fn Nodes.can_search(self, top: Tree) -> Bool {
  @is_balanced(top) and is_ascending(@leaves_of(top))
}

// Where a search for `part` goes from `top`, if it comes just before entry number `after`.
pub spec fn Nodes.search_goes_on(self, top: Tree, part: Str, after: Int) -> Bool {
  found = under(@leaves_of(top), part)
  entry = @at(top).entries.get(after - 1) else return found == Tree {}
  if @at(top).height == 0 {
    return found == if entry.key == part { entry.below } else { Tree {} }
  }

  @can_search(entry.below) and found == under(@leaves_of(entry.below), part)
}

pub proof fn search_descends(top: Tree, loaded: Node, part: Str, after: Int) {
  require 0 <= after <= loaded.entries.size
  require after == 0 or loaded.entries[after - 1].key <= part
  require after == loaded.entries.size or part < loaded.entries[after].key
  claim every nodes: Nodes {
    if nodes.at(top) == loaded and nodes.can_search(top) { nodes.search_goes_on(top, part, after) }
  } by {
    search_descends_in(nodes, top, part, after)
  }
}

proof fn search_descends_in(nodes: Nodes, top: Tree, part: Str, after: Int) {
  spec height = nodes.at(top).height
  spec entries = nodes.at(top).entries

  require nodes.can_search(top), 0 <= after <= entries.size
  require after == 0 or entries[after - 1].key <= part
  require after == entries.size or part < entries[after].key

  claim nodes.search_goes_on(top, part, after)

  later = nodes.leaves(height, entries[after..])
  level_splits(nodes, height, entries, after)
  if after == 0 {
    under_skips(later, [], part)
  } else {
    level_splits(nodes, height, entries, after - 1)
    own = nodes.leaves(height, [entries[after - 1]])
    levels_join(nodes, height, [entries[after - 1]], entries[after..])
    under_skips(nodes.leaves(height, entries[..after - 1]), own + later, part)
    under_stops(own, later, part)
  }
}

pub proof fn empty_tree_is_sound(nodes: Nodes, depth: Int) { claim nodes.is_sound(Tree {}, depth) }

pub proof fn descent_is_sound(top: Tree, depth: Int, part: Str) {
  claim every nodes: Nodes {
    if nodes.is_sound(top, depth) and depth < parts_per_fact {
      nodes.can_search(top) and nodes.is_sound(under(nodes.leaves_of(top), part), depth + 1)
    }
  }
}

pub proof fn runs_join(height: Int, a: [Entry], b: [Entry]) {
  claim every nodes: Nodes {
    nodes.leaves(height, a + b) == nodes.leaves(height, a) + nodes.leaves(height, b)
      and nodes.is_level(height, a + b) == (nodes.is_level(height, a) and nodes.is_level(height, b))
  }
}

pub proof fn run_splits(height: Int, entries: [Entry], at: Int) {
  require 0 <= at <= entries.size
  claim every nodes: Nodes {
    nodes.leaves(height, entries)
        == nodes.leaves(height, entries[..at]) + nodes.leaves(height, entries[at..])
      and nodes.is_level(height, entries)
        == (nodes.is_level(height, entries[..at]) and nodes.is_level(height, entries[at..]))
  }
}

pub proof fn level_keeps_total(nodes: Nodes, height: Int, entries: [Entry]) {
  require nodes.is_level(height, entries)
  decreases (height, entries.size)
  claim total(nodes.leaves(height, entries)) == total(entries)

  if height > 0 and entries.size > 0 {
    level_keeps_total(nodes, height - 1, nodes.at(entries[0].below).entries)
    level_keeps_total(nodes, height, entries[1..])
  }
}

pub proof fn sound_leaves_split(nodes: Nodes, depth: Int, a: [Entry], b: [Entry]) {
  require nodes.are_sound(a + b, depth)
  claim nodes.are_sound(a, depth) and nodes.are_sound(b, depth)
  claim is_ascending(a) and is_ascending(b)
  claim if b.size > 0 { are_before(a, b[0].key) and are_from(b, b[0].key) }
}

pub proof fn empty_tree_holds_nothing(nodes: Nodes, empty: Tree, depth: Int, filing: Filing) {
  require empty.count == 0, nodes.is_sound(empty, depth)
  decreases parts_per_fact - depth
  claim not nodes.holds(empty, depth, filing)

  if 0 <= depth < parts_per_fact {
    level_keeps_total(nodes, nodes.at(empty).height, nodes.at(empty).entries)
    empty_tree_holds_nothing(nodes, Tree {}, depth + 1, filing)
  }
}

pub proof fn empty_trees_hold_nothing(top: Tree, name: Str) {
  claim every nodes: Nodes {
    every filing: Filing {
      spec found = nodes.below(top, [name])
      if found.count == 0 and nodes.is_sound(found, 1) and filing[0] == name {
        not nodes.holds(top, 0, filing)
      }
    }
  } by {
    empty_tree_holds_nothing(nodes, nodes.below(top, [name]), 1, filing)
  }
}

pub spec fn is_sound_branch(nodes: Nodes, height: Int, children: [Entry], depth: Int) -> Bool {
  children.size > 0
    and nodes.is_level(height, children)
    and nodes.are_sound(nodes.leaves(height, children), depth)
}

pub proof fn child_is_sound(nodes: Nodes, height: Int, children: [Entry], index: Int, depth: Int) {
  require height >= 0,
    0 <= index < children.size,
    is_sound_branch(nodes, height + 1, children, depth)

  spec child = children[index].below
  spec later = nodes.leaves(height + 1, children[index + 1..])
  claim nodes.is_sound(child, depth) and nodes.at(child).height == height
  claim nodes.is_level(height + 1, [children[index]])
    and nodes.are_sound(nodes.leaves_of(child), depth)
  claim nodes.leaves(height + 1, [children[index]]) == nodes.leaves_of(child)
  claim nodes.leaves(height + 1, children[index..]) == nodes.leaves_of(child) + later
  claim if children.get(index + 1) is some(next) {
    are_before(nodes.leaves_of(child), next.key) and are_from(later, next.key)
  }

  levels_join(nodes, height + 1, children[..index], children[index..])
  sound_leaves_split(
    nodes,
    depth,
    nodes.leaves(height + 1, children[..index]),
    nodes.leaves(height + 1, children[index..]),
  )
  if index + 1 < children.size {
    level_keeps_first_key(nodes, height + 1, children[index + 1..])
  }
}
