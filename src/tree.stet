// Reads a nested tree. node.stet describes its shape.
import ./contents { Nodes, under }
import ./node { Node, Tree }
import ./order { Filing }
import ./pager { Pager }

pub const parts_per_fact = 3

pub fn load(pages: Pager, tree: Tree) -> Node {
  match tree.root {
    :nothing => Node {}
    :embedded(bytes) => node.decode(bytes)
    :paged(extent) => node.decode(pages.read(extent))
  }
}

// The tree of what follows `prefix`. Its count is known without reading any of it.
pub fn below(pages: Pager, tree: Tree, prefix: [Text]) -> Tree {
  claim every nodes: Nodes {
    if succeeds
        and nodes.match_the_file()
        and nodes.is_sound(tree, 0)
        and prefix.size <= parts_per_fact {
      result == nodes.below(tree, prefix) and nodes.is_sound(result, prefix.size)
    }
  }

  var found = tree
  for depth, part in prefix {
    invariant every nodes: Nodes {
      if nodes.match_the_file() and nodes.is_sound(tree, 0) and prefix.size <= parts_per_fact {
        found == nodes.below(tree, prefix[..depth]) and nodes.is_sound(found, depth)
      }
    }

    proof contents.descent_is_sound(found, depth, part)
    found = below_part(pages, found, part)
  }

  found
}

fn below_part(pages: Pager, tree: Tree, part: Str) -> Tree {
  claim every nodes: Nodes {
    if succeeds and nodes.match_the_file() and nodes.can_search(tree) {
      result == under(nodes.leaves_of(tree), part)
    }
  }

  current = load(pages, tree)
  after = current.entries.partition_point(entry => entry.key <= part)
  proof contents.search_descends(tree, current, part, after)
  entry = current.entries.get(after - 1) else return Tree {}
  if current.height > 0 { return below_part(pages, entry.below, part) }

  if entry.key == part { entry.below } else { Tree {} }
}

pub type Flow = go_on | stop

// Visits the filings that begin with `prefix`, in order, until `visit` says to stop.
pub fn scan(pages: Pager, tree: Tree, prefix: [Text], visit: fn(Filing) -> Flow) {
  var leading: Filing = ["", "", ""]
  for depth, part in prefix { leading[depth] = part }
  _ = walk(pages, below(pages, tree, prefix), leading, prefix.size, visit)
}

// `tree` is below the first `depth` parts of `leading`.
fn walk(pages: Pager, tree: Tree, leading: Filing, depth: Int, visit: fn(Filing) -> Flow) -> Flow {
  if tree.count == 0 { return :go_on }
  if depth == parts_per_fact { return visit(leading) }

  current = load(pages, tree)
  next_depth = if current.height == 0 { depth + 1 } else { depth }
  for entry in current.entries {
    var filing = copy leading
    filing[depth] = entry.key
    if walk(pages, entry.below, filing, next_depth, visit) is :stop { return :stop }
  }

  :go_on
}
