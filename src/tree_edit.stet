// Adds filings to a nested tree, or removes them, a batch at a time. Each node that changes
// is written once, to new pages, so the old tree stays whole.
part proofs/edits

import ./contents { Nodes, is_sorted_from, is_sound_branch, total, under }
import ./node { Entry, Node, Tree }
import ./order { Filing }
import ./pager { Pager }
import ./tree { load, parts_per_fact }

pub type Action = add | remove

// Returns the changed tree. `filings` may have repeats.
pub fn apply(edit pages: Pager, before: Tree, action: Action, take filings: List<Filing>) -> Tree {
  // The tree stays sound, and nothing but these filings is added or removed.
  claim every nodes: Nodes {
    if succeeds and nodes.match_the_file() and nodes.is_sound(before, 0) {
      nodes.is_sound(result, 0) and every filing: Filing {
        nodes.holds(result, 0, filing)
          == if filings.has(filing) { action is :add } else { nodes.holds(before, 0, filing) }
      }
    }
  }

  sort_from(edit filings, 0)
  edit_tree(edit pages, before, Batch { action, filings, depth: 0 })
}

// Sorting by one part at a time is much faster than comparing whole filings.
fn sort_from(edit filings: [Filing], depth: Int) {
  proved require 0 <= depth <= parts_per_fact
  claim is_permutation(filings, old filings) and is_sorted_from(filings, depth)

  if depth == parts_per_fact or filings.size < 2 { return }

  filings.sort_by(filing => filing[depth])
  spec by_part = filings
  var start = 0
  while start < filings.size {
    invariant every i in 0..filings.size { filings[i][depth] == by_part[i][depth] }
    invariant every j in 0..filings.size {
      every i in 0..min(j, start) { contents.are_in_order(filings[i], filings[j], depth) }
    }

    end = start + group_size(filings[start..], depth)
    sort_from(edit filings[start..end], depth + 1)
    start = end
  }
}

// How many of the filings at the front have the same part at `depth`.
fn group_size(filings: [Filing], depth: Int) -> Size {
  require not filings.is_empty(), 0 <= depth < parts_per_fact
  claim 0 < result <= filings.size
  claim every i in 0..result { filings[i][depth] == filings[0][depth] }
  claim result == filings.size or filings[result][depth] != filings[0][depth]

  filings.find_where(filing => filing[depth] != filings[0][depth]) else filings.size
}

// Sorted filings that share their first `depth` parts.
data Batch { action: Action, filings: [Filing], depth: Int }

// Takes off the first `size` filings.
fn Batch.split_at(edit self, size: Size) -> Batch {
  from self
  proved require @is_sorted()
  claim (old self).divides_into(result, self) and result.filings.size == size
  claim result.is_sorted() and @is_sorted()

  front = Batch { ..self, filings: @filings[..size] }
  @filings = @filings[size..]
  front
}

// Takes off the filings whose next part comes before `key`, or all of them if there's no key.
fn Batch.split_before(edit self, key: Str?) -> Batch {
  from self
  proved require @is_sorted() and @depth < parts_per_fact
  claim (old self).divides_into(result, self) and result.ends_before(key, self)
  claim result.is_sorted() and @is_sorted()

  size = @filings.partition_point(filing => key is not some(limit) or filing[@depth] < limit)
  @split_at(size)
}

fn edit_tree(edit pages: Pager, before: Tree, batch: Batch) -> Tree {
  proved require batch.is_sorted() and (batch.depth < parts_per_fact or batch.filings.size > 0)
  claim every nodes: Nodes {
    if succeeds and nodes.match_the_file() and nodes.is_sound(before, batch.depth) {
      batch.turns(nodes, before, result)
    }
  }

  if batch.depth == parts_per_fact {
    return match batch.action {
      :add => node.end_of_fact
      :remove => Tree {}
    }
  }

  top = edit_node(edit pages, before, batch) else return before
  after = write_root(edit pages, top)
  proof tree_is_edited(batch, before, after)
  after
}

// Returns the node's new contents, of any size and not yet written, or none if nothing changed.
fn edit_node(edit pages: Pager, before: Tree, batch: Batch) -> Node? {
  proved require batch.is_sorted() and batch.depth < parts_per_fact
  claim every nodes: Nodes {
    if succeeds and nodes.match_the_file() and nodes.is_sound(before, batch.depth) {
      batch.turns_node(nodes, before, result)
    }
  }

  Node { height, entries } = load(pages, before)
  edited = if height == 0 {
    edit_leaf(edit pages, entries, batch)
  } else {
    edit_branch(edit pages, height - 1, entries, batch)
  }

  proof node_is_edited(batch, before, height, edited)

  // A batch only adds or only removes, so any change shows in the count.
  if fact_count(edited) == before.count { return none }

  release(edit pages, before)
  Node { height, entries: edited }
}

fn edit_leaf(edit pages: Pager, entries: [Entry], batch: Batch) -> List<Entry> {
  proved require batch.is_sorted() and batch.depth < parts_per_fact
  claim every nodes: Nodes {
    if succeeds and nodes.match_the_file() and nodes.are_sound(entries, batch.depth) {
      batch.turns_leaves(nodes, entries, result)
    }
  }

  var edited = List<Entry>(), rest = entries, left = copy batch
  while not left.filings.is_empty() {
    invariant every nodes: Nodes {
      if nodes.match_the_file() and nodes.are_sound(entries, batch.depth) {
        batch.is_editing_leaf(nodes, entries, edited, left, rest)
      }
    }

    key = left.filings[0][left.depth]
    earlier = rest.partition_point(entry => entry.key < key)
    proof leaves_are_passed(batch, entries, edited, left, rest, earlier)
    edited.extend(rest[..earlier])
    rest = rest[earlier..]

    spec (pending, unedited) = (left, rest)
    share = left.split_at(group_size(left.filings, left.depth))
    var below = Tree {}
    if rest.first() is some(entry) and entry.key == key {
      below = entry.below
      rest = rest[1..]
    }

    below = edit_tree(edit pages, below, Batch { ..share, depth: share.depth + 1 })
    proof next_leaf_is_edited(batch, entries, edited, pending, unedited, share, left, key, below)
    if below.count > 0 { edited.push(Entry { key, below }) }
  }

  edited.extend(rest)
  edited
}

fn edit_branch(
  edit pages: Pager,
  child_height: u8,
  children: [Entry],
  batch: Batch,
) -> List<Entry> {
  spec height = child_height + 1
  proved require batch.is_sorted() and batch.depth < parts_per_fact
  claim every nodes: Nodes {
    if succeeds
        and nodes.match_the_file()
        and is_sound_branch(nodes, height, children, batch.depth) {
      nodes.is_level(height, result)
        and batch.turns_leaves(nodes, nodes.leaves(height, children), nodes.leaves(height, result))
    }
  }

  var branch = NewBranch { child_height }, left = copy batch
  for index, child in children {
    invariant if 0 < index == children.size { left.filings.size == 0 }
    invariant every nodes: Nodes {
      if nodes.match_the_file() and is_sound_branch(nodes, height, children, batch.depth) {
        batch.is_editing_branch(nodes, children, index, branch, left)
      }
    }

    spec pending = left
    share = left.split_before(children.get(index + 1)?.key)
    changed = if share.filings.is_empty() {
      none
    } else {
      edit_node(edit pages, child.below, share)
    }

    proof next_child_is_edited(batch, children, index, branch, pending, share, left, changed)
    match changed {
      some(new_child) => branch.add_changed(new_child.entries)
      none => branch.add_unchanged(edit pages, child)
    }
  }

  proof children_run_out(batch, children, branch, left)
  branch.finish(edit pages)
}

// The contents of neighboring children that change are pooled, and then divided into new nodes. A
// pool that's too small for a node takes in the next child, or at the end the one before it.
data NewBranch { child_height: u8, children: List<Entry> = [], pool: List<Entry> = [] }

fn NewBranch.add_changed(edit self, take entries: List<Entry>) {
  claim @child_height == old @child_height
  claim every nodes: Nodes {
    if (old self).is_level(nodes) and nodes.is_level(@child_height, entries) {
      @is_level(nodes)
        and @leaves(nodes) == (old self).leaves(nodes) + nodes.leaves(@child_height, entries)
    }
  }

  proof contents.runs_join(@child_height, @pool, entries)
  @pool.append(entries)
}

fn NewBranch.add_unchanged(edit self, edit pages: Pager, child: Entry) {
  claim @child_height == old @child_height
  claim every nodes: Nodes {
    if succeeds
        and nodes.match_the_file()
        and (old self).is_level(nodes)
        and nodes.is_level(@child_height + 1, [child]) {
      @is_level(nodes)
        and @leaves(nodes)
          == (old self).leaves(nodes) + nodes.leaves(@child_height, nodes.at(child.below).entries)
    }
  }

  if needs_neighbor(pages, @pool) { return @add_changed(dissolve(edit pages, child.below)) }

  @write_pool(edit pages)
  proof contents.runs_join(@child_height + 1, @children, [child])
  @children.push(child)
}

fn NewBranch.write_pool(edit self, edit pages: Pager) {
  claim @child_height == old @child_height
  claim if succeeds { @pool.is_empty() }
  claim every nodes: Nodes {
    if succeeds and nodes.match_the_file() and (old self).is_level(nodes) {
      nodes.spans(@child_height + 1, @children, (old self).leaves(nodes))
    }
  }

  written = write_level(edit pages, @child_height, @pool)
  proof contents.runs_join(@child_height + 1, @children, written)
  @children.append(written)
  @pool.clear()
}

fn NewBranch.finish(take self, edit pages: Pager) -> List<Entry> {
  claim every nodes: Nodes {
    if succeeds and nodes.match_the_file() and @is_level(nodes) {
      nodes.spans(@child_height + 1, result, @leaves(nodes))
    }
  }

  spec given = self
  if needs_neighbor(pages, @pool) and @children.pop() is some(previous) {
    entries = dissolve(edit pages, previous.below)
    prove @children + [previous] == given.children
    proof contents.runs_join(@child_height + 1, @children, [previous])
    proof contents.runs_join(@child_height, entries, @pool)
    @pool = entries + @pool
  }

  @write_pool(edit pages)
  @children
}

// Writes a tree's top node, with levels added above it or dropped as its size calls for.
fn write_root(edit pages: Pager, take top: Node) -> Tree {
  claim every nodes: Nodes {
    if succeeds and nodes.match_the_file() and nodes.is_level(top.height, top.entries) {
      nodes.is_balanced(result) and nodes.leaves_of(result) == nodes.leaves(top.height, top.entries)
    }
  }

  spec given = top
  while top.height > 0 and top.entries is [only_child] {
    invariant every nodes: Nodes {
      if nodes.match_the_file() and nodes.is_level(given.height, given.entries) {
        nodes.spans(top.height, top.entries, nodes.leaves(given.height, given.entries))
      }
    }

    top = Node { height: top.height - 1, entries: dissolve(edit pages, only_child.below) }
  }

  loop {
    invariant every nodes: Nodes {
      if nodes.match_the_file() and nodes.is_level(given.height, given.entries) {
        nodes.spans(top.height, top.entries, nodes.leaves(given.height, given.entries))
      }
    }

    level = write_level(edit pages, top.height, top.entries)
    match level {
      [] => return Tree {}
      [root] => return root.below
      else => top = Node { height: top.height + 1, entries: level }
    }
  }
}

// Divides the entries among nodes of about equal size, and returns an entry for each node.
fn write_level(edit pages: Pager, height: u8, entries: [Entry]) -> List<Entry> {
  claim every nodes: Nodes {
    if succeeds and nodes.match_the_file() and nodes.is_level(height, entries) {
      nodes.spans(height + 1, result, nodes.leaves(height, entries))
    }
  }

  var level = List<Entry>(), rest = entries
  lengths = run_lengths(node.entry_sizes(entries), pages.page_size - node.header_size)
  for done, length in lengths {
    invariant rest.size == entries.size - lengths[..done].sum()
    invariant every nodes: Nodes {
      if nodes.match_the_file() and nodes.is_level(height, entries) {
        nodes.is_level(height + 1, level)
          and nodes.is_level(height, rest)
          and nodes.leaves(height + 1, level) + nodes.leaves(height, rest)
            == nodes.leaves(height, entries)
      }
    }

    written = Entry { key: rest[0].key, below: write_node(edit pages, height, rest[..length]) }
    proof contents.run_splits(height, rest, length)
    proof contents.runs_join(height + 1, level, [written])
    level.push(written)
    rest = rest[length..]
  }

  level
}

// How many entries go in each node. Each gets at least two, even if it then spans several pages, so
// that a level of a tree is at most half the size of the one below, however long its keys.
fn run_lengths(sizes: [Size], capacity: Int) -> List<Int> {
  claim result.sum() == sizes.size and every length in result { length > 0 }
  claim sizes.size == 1 or every length in result { length >= 2 }

  var lengths = List<Int>(), start = 0, bytes_left: Int = sizes.sum()
  while start < sizes.size {
    even_share = bytes_left.ceil_div(bytes_left.ceil_div(capacity))
    var end = start, filled = 0
    while end < sizes.size {
      has_room = filled < even_share and filled + sizes[end] <= capacity
      can_split_here = end - start >= 2 and sizes.size - end >= 2
      if can_split_here and not has_room { break }
      filled += sizes[end]
      end += 1
    }

    lengths.push(end - start)
    bytes_left -= filled
    start = end
  }

  lengths
}

fn write_node(edit pages: Pager, height: u8, entries: [Entry]) -> Tree {
  claim if succeeds { result.count == total(entries) }

  bytes = node.encode(height, entries)
  count = fact_count(entries)
  if is_worth_a_page(pages, bytes.size) {
    Tree { count, root: :paged(pages.write(bytes)) }
  } else {
    Tree { count, root: :embedded(bytes) }
  }
}

fn is_worth_a_page(pages: Pager, size: Int) -> Bool { size > pages.page_size / 4 }

fn needs_neighbor(pages: Pager, pool: [Entry]) -> Bool {
  if pool.is_empty() { return false }
  pool.size == 1 or not is_worth_a_page(pages, node.entry_sizes(pool).sum())
}

fn fact_count(entries: [Entry]) -> Size { entries.sum(entry => entry.below.count) }

// Gives up a node's pages, and returns its entries for another node to hold.
fn dissolve(edit pages: Pager, subtree: Tree) -> List<Entry> {
  claim every nodes: Nodes {
    if succeeds and nodes.match_the_file() { result == nodes.at(subtree).entries }
  }

  release(edit pages, subtree)
  load(pages, subtree).entries
}

fn release(edit pages: Pager, subtree: Tree) {
  if subtree.root is :paged(extent) { pages.release(extent) }
}
