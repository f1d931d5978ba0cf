// Reads a nested tree. node.stet describes its shape.
import ./node { Node, Tree }
import ./order { Filing }
import ./pager { Pager }

pub const parts_per_fact = 3

pub fn load(pages: Pager, tree: Tree) -> Node {
  match tree.root {
    :nothing => Node {}
    :embedded(bytes) => node.decode(bytes)
    :paged(extent) => node.decode(pages.read(extent))
  }
}

// The tree of what follows `prefix`. Its count is known without reading any of it.
pub fn below(pages: Pager, tree: Tree, prefix: [Text]) -> Tree {
  var found = tree
  for part in prefix {
    loop {
      current = load(pages, found)
      after = current.entries.partition_point(entry => entry.key <= part)
      entry = current.entries.get(after - 1) else return Tree {}
      if current.height == 0 and entry.key != part { return Tree {} }

      found = entry.below
      if current.height == 0 { break }
    }
  }

  found
}

pub type Flow = go_on | stop

// Visits the filings that begin with `prefix`, in order, until `visit` says to stop.
pub fn scan(pages: Pager, tree: Tree, prefix: [Text], visit: fn(Filing) -> Flow) {
  var leading: Filing = ["", "", ""]
  for depth, part in prefix { leading[depth] = part }
  _ = walk(pages, below(pages, tree, prefix), leading, prefix.size, visit)
}

// `tree` is below the first `depth` parts of `leading`.
fn walk(pages: Pager, tree: Tree, leading: Filing, depth: Int, visit: fn(Filing) -> Flow) -> Flow {
  if tree.count == 0 { return :go_on }
  if depth == parts_per_fact { return visit(leading) }

  current = load(pages, tree)
  next_depth = if current.height == 0 { depth + 1 } else { depth }
  for entry in current.entries {
    var filing = copy leading
    filing[depth] = entry.key
    if walk(pages, entry.below, filing, next_depth, visit) is :stop { return :stop }
  }

  :go_on
}
