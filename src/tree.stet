// Reads a nested tree. node.stet describes its shape.
import ./contents { Nodes, comes_before, total, under }
import ./node { Entry, Node, Tree }
import ./order { Filing }
import ./pager { Pager }

pub const parts_per_fact = 3

pub fn load(pages: Pager, tree: Tree) -> Node {
  match tree.root {
    :nothing => Node {}
    :embedded(bytes) => node.decode(bytes)
    :paged(extent) => node.decode(pages.read(extent))
  }
}

// The tree of what follows `prefix`. Its count is known without reading any of it.
pub fn below(pages: Pager, tree: Tree, prefix: [Text]) -> Tree {
  claim every nodes: Nodes {
    if succeeds
        and nodes.match_the_file()
        and nodes.is_sound(tree, 0)
        and prefix.size <= parts_per_fact {
      result == nodes.below(tree, prefix) and nodes.is_sound(result, prefix.size)
    }
  }

  var found = tree
  for depth, part in prefix {
    proof contents.descent_is_sound(found, depth, part)
    found = below_part(pages, found, part)
  }

  found
}

fn below_part(pages: Pager, tree: Tree, part: Str) -> Tree {
  claim every nodes: Nodes {
    if succeeds and nodes.match_the_file() and nodes.can_search(tree) {
      result == under(nodes.leaves_of(tree), part)
    }
  }

  current = load(pages, tree)
  after = current.entries.partition_point(entry => entry.key <= part)
  proof contents.search_descends(tree, current, part, after)
  entry = current.entries.get(after - 1) else return Tree {}
  if current.height > 0 { return below_part(pages, entry.below, part) }

  if entry.key == part { entry.below } else { Tree {} }
}

// The entries for those of the sorted `names` that come next in a filing. However many there are,
// no node is read twice.
pub fn entries_among(pages: Pager, tree: Tree, names: [Str]) -> List<Entry> {
  if names.is_empty() { return [] }

  current = load(pages, tree)
  var found = List<Entry>(), end = names.size
  for entry in reverse current.entries {
    start = names[..end].partition_point(name => name < entry.key)
    if current.height > 0 {
      found.append(entries_among(pages, entry.below, names[start..end]))
    } else if start < end and names[start] == entry.key {
      found.push(entry)
    }

    end = start
  }

  found
}

// The parts that come next in a filing, and begin with `start`.
pub fn parts_beginning(pages: Pager, tree: Tree, start: Str) -> List<Text> {
  current = load(pages, tree)
  var found = List<Text>()
  for entry in reverse current.entries {
    is_match = entry.key.starts_with(start)
    if current.height > 0 and (is_match or entry.key < start) {
      found.append(parts_beginning(pages, entry.below, start))
    } else if is_match {
      found.push(entry.key)
    }

    if entry.key < start { break }
  }

  found
}

pub type Flow = go_on | stop

// Visits the filings that begin with `prefix`, in order, until `visit` says to stop.
pub fn scan(pages: Pager, tree: Tree, prefix: [Text], visit: fn(Filing) -> Flow) -> Flow {
  require prefix.size <= parts_per_fact
  claim before hand_over(filing, _) {
    every nodes: Nodes {
      if nodes.match_the_file() and nodes.is_sound(tree, 0) {
        filing.starts_with(prefix) and nodes.holds(tree, 0, filing)
      }
    }
  }

  // Unless it's stopped, it visits each of them once, and they're as many as the stored count says.
  claim every nodes: Nodes {
    if succeeds and result is :go_on and nodes.match_the_file() and nodes.is_sound(tree, 0) {
      hand_over.calls.size == nodes.below(tree, prefix).count and every filing: Filing {
        hand_over(filing).calls.size
          == Int(filing.starts_with(prefix) and nodes.holds(tree, 0, filing))
      }
    }
  }

  var leading: Filing = ["", "", ""]
  for depth, part in prefix { leading[depth] = part }
  proof contents.scan_begins(tree, prefix, leading)
  walk(pages, below(pages, tree, prefix), leading, prefix.size, visit)
}

// `tree` is below the first `depth` parts of `leading`.
fn walk(pages: Pager, tree: Tree, leading: Filing, depth: Int, visit: fn(Filing) -> Flow) -> Flow {
  proved require 0 <= depth <= parts_per_fact
  claim before hand_over(filing, _) {
    every nodes: Nodes {
      if nodes.match_the_file() and nodes.is_sound(tree, depth) {
        nodes.covers(tree, leading, depth, filing)
      }
    }
  }

  claim every nodes: Nodes {
    if succeeds and result is :go_on and nodes.match_the_file() and nodes.is_sound(tree, depth) {
      hand_over.calls.size == tree.count and every filing: Filing {
        hand_over(filing).calls.size == Int(nodes.covers(tree, leading, depth, filing))
      }
    }
  }

  proof contents.walk_begins(tree, depth)
  if tree.count == 0 { return :go_on }
  if depth == parts_per_fact { return hand_over(leading, visit) }

  current = load(pages, tree)
  next_depth = if current.height == 0 { depth + 1 } else { depth }
  for index, entry in current.entries {
    invariant every nodes: Nodes {
      if nodes.match_the_file() and nodes.is_sound(tree, depth) {
        hand_over.calls.size == total(current.entries[..index]) and every filing: Filing {
          hand_over(filing).calls.size == Int(
            nodes.covers(tree, leading, depth, filing)
              and comes_before(filing, depth, current.entries, index)
          )
        }
      }
    }

    var next = copy leading
    next[depth] = entry.key
    proof contents.walk_goes_on(tree, current, leading, depth, index, next)
    if walk(pages, entry.below, next, next_depth, visit) is :stop { return :stop }
  }

  :go_on
}

// A claim can't name the calls of `visit`, but it can name these.
fn hand_over(filing: Filing, visit: fn(Filing) -> Flow) -> Flow { visit(filing) }
