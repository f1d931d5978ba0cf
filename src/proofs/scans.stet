// Why a walk through a tree meets each of its filings.
part of contents

// Whether a tree that is below the first `depth` parts of `leading` has this filing.
pub spec fn Nodes.covers(self, top: Tree, leading: Filing, depth: Int, filing: Filing) -> Bool {
  (depth < 1 or filing[0] == leading[0])
    and (depth < 2 or filing[1] == leading[1])
    and (depth < 3 or filing[2] == leading[2])
    and @holds(top, depth, filing)
}

// Whether a filing belongs under the entries that come before number `index`.
pub spec fn comes_before(filing: Filing, depth: Int, entries: [Entry], index: Int) -> Bool {
  entry = entries.get(index) else return true
  0 <= depth < parts_per_fact and filing[depth] < entry.key
}

pub proof fn walk_begins(top: Tree, depth: Int) {
  claim every nodes: Nodes {
    every filing: Filing {
      if nodes.is_sound(top, depth) and nodes.holds(top, depth, filing) {
        top.count > 0
          and (not 0 <= depth < parts_per_fact
            or not comes_before(filing, depth, nodes.at(top).entries, 0))
      }
    }
  } by {
    if top.count == 0 { empty_tree_holds_nothing(nodes, top, depth, filing) }
    if 0 <= depth < parts_per_fact and comes_before(filing, depth, nodes.at(top).entries, 0) {
      search_descends_in(nodes, top, filing[depth], 0)
    }
  }
}

proof fn entry_is_sound(nodes: Nodes, top: Tree, depth: Int, index: Int) {
  spec current = nodes.at(top)

  require nodes.is_sound(top, depth), depth < parts_per_fact, 0 <= index < current.entries.size

  claim nodes.can_search(top)
  claim if current.entries.get(index + 1) is some(next) { current.entries[index].key < next.key }
  claim nodes.is_sound(
    current.entries[index].below,
    if current.height == 0 { depth + 1 } else { depth },
  )

  if current.height > 0 {
    child_is_sound(nodes, current.height - 1, current.entries, index, depth)
    level_keeps_first_key(nodes, current.height, [current.entries[index]])
  }
}

proof fn entry_holds_its_range(nodes: Nodes, top: Tree, depth: Int, index: Int, filing: Filing) {
  spec entries = nodes.at(top).entries

  require nodes.is_sound(top, depth), 0 <= depth < parts_per_fact, 0 <= index < entries.size

  spec entry = entries[index]
  spec is_in_range = not comes_before(filing, depth, entries, index)
    and comes_before(filing, depth, entries, index + 1)
  claim (is_in_range and nodes.holds(top, depth, filing))
    == if nodes.at(top).height == 0 {
      filing[depth] == entry.key and nodes.holds(entry.below, depth + 1, filing)
    } else {
      nodes.holds(entry.below, depth, filing)
    }

  empty_tree_holds_nothing(nodes, Tree {}, depth + 1, filing)
  if is_in_range {
    search_descends_in(nodes, top, filing[depth], index + 1)
  } else if nodes.at(top).height > 0 {
    child_is_sound(nodes, nodes.at(top).height - 1, entries, index, depth)
    walk_begins(entry.below, depth)
    if not comes_before(filing, depth, entries, index) {
      under_skips(nodes.leaves_of(entry.below), [], filing[depth])
    }
  }
}

// An entry covers those of its node's filings that are from its own key up to the next one.
pub proof fn walk_goes_on(
  top: Tree,
  loaded: Node,
  leading: Filing,
  depth: Int,
  index: Int,
  next: Filing,
) {
  require 0 <= depth < parts_per_fact, 0 <= index < loaded.entries.size

  spec entry = loaded.entries[index]
  spec next_depth = if loaded.height == 0 { depth + 1 } else { depth }

  require every i in 0..parts_per_fact {
    next[i] == if i == depth { entry.key } else { leading[i] }
  }

  claim every nodes: Nodes {
    if nodes.at(top) == loaded and nodes.is_sound(top, depth) {
      nodes.is_sound(entry.below, next_depth)
        and top.count == total(loaded.entries)
        and if loaded.entries.get(index + 1) is some(later) { entry.key < later.key }
    }
  } by {
    entry_is_sound(nodes, top, depth, index)
  }

  claim every nodes: Nodes {
    every filing: Filing {
      if nodes.at(top) == loaded and nodes.is_sound(top, depth) {
        nodes.covers(entry.below, next, next_depth, filing)
          == (nodes.covers(top, leading, depth, filing)
            and not comes_before(filing, depth, loaded.entries, index)
            and comes_before(filing, depth, loaded.entries, index + 1))
      }
    }
  } by {
    entry_holds_its_range(nodes, top, depth, index, filing)
  }
}

pub proof fn scan_begins(top: Tree, prefix: [Text], leading: Filing) {
  require prefix.size <= parts_per_fact, every i in 0..prefix.size { leading[i] == prefix[i] }
  claim every nodes: Nodes {
    every filing: Filing {
      nodes.covers(nodes.below(top, prefix), leading, prefix.size, filing)
        == (filing.starts_with(prefix) and nodes.holds(top, 0, filing))
    }
  } by {
    unfold nodes.below(top, prefix) 4
  }
}
