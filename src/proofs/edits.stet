// Why editing a tree a few leaves at a time gives it exactly the right filings.
part of tree_edit

spec fn Batch.is_sorted(self) -> Bool {
  0 <= @depth <= parts_per_fact and is_sorted_from(@filings, @depth)
}

spec fn Batch.divides_into(self, front: Batch, back: Batch) -> Bool {
  front.action == @action
    and back.action == @action
    and front.depth == @depth
    and back.depth == @depth
    and @filings == front.filings + back.filings
}

// Whether one of its filings has the same parts as this one, from its depth on.
spec fn Batch.lists(self, filing: Filing) -> Bool {
  any listed in @filings {
    (@depth > 0 or listed[0] == filing[0])
      and (@depth > 1 or listed[1] == filing[1])
      and (@depth > 2 or listed[2] == filing[2])
  }
}

spec fn Batch.outcome(self, filing: Filing, was_held: Bool) -> Bool {
  if @lists(filing) { @action is :add } else { was_held }
}

spec fn Batch.may_change_count(self, before: Int, after: Int) -> Bool {
  if @action is :add { before <= after } else { after <= before }
}

// `after` is a sound tree, and is what the batch makes of `before`.
spec fn Batch.turns(self, nodes: Nodes, before: Tree, after: Tree) -> Bool {
  opaque

  nodes.is_sound(after, @depth)
    and @may_change_count(before.count, after.count)
    and every filing: Filing {
      was_held = nodes.holds(before, @depth, filing)
      is_held = nodes.holds(after, @depth, filing)
      is_held == @outcome(filing, was_held) and (is_held == was_held or after.count != before.count)
    }
}

spec fn leaves_hold(nodes: Nodes, leaves: [Entry], depth: Int, filing: Filing) -> Bool {
  0 <= depth < parts_per_fact and nodes.holds(under(leaves, filing[depth]), depth + 1, filing)
}

spec fn Batch.has_key(self, leaves: [Entry], key: Str) -> Bool {
  0 <= @depth < parts_per_fact
    and ((any leaf in leaves { leaf.key == key })
      or any filing in @filings { filing[@depth] == key })
}

// The same, for some neighboring leaves of a tree.
spec fn Batch.turns_leaves(self, nodes: Nodes, before: [Entry], after: [Entry]) -> Bool {
  opaque

  0 <= @depth < parts_per_fact
    and nodes.are_sound(after, @depth)
    and (every leaf in after { @has_key(before, leaf.key) })
    and @may_change_count(total(before), total(after))
    and every filing: Filing {
      was_held = leaves_hold(nodes, before, @depth, filing)
      is_held = leaves_hold(nodes, after, @depth, filing)
      is_held == @outcome(filing, was_held)
        and (is_held == was_held or total(after) != total(before))
    }
}

// Every key in these leaves and this batch comes before every key in the others.
spec fn Batch.precedes(self, leaves: [Entry], later: Batch, later_leaves: [Entry]) -> Bool {
  every key: Text {
    every later_key: Text {
      if @has_key(leaves, key) and later.has_key(later_leaves, later_key) { key < later_key }
    }
  }
}

proof fn edits_join(
  nodes: Nodes,
  whole: Batch,
  front: Batch,
  back: Batch,
  a: [Entry],
  new_a: [Entry],
  b: [Entry],
  new_b: [Entry],
) {
  require whole.divides_into(front, back), front.precedes(a, back, b)
  require front.turns_leaves(nodes, a, new_a), back.turns_leaves(nodes, b, new_b)
  claim whole.turns_leaves(nodes, a + b, new_a + new_b)

  depth = whole.depth
  unfold whole.turns_leaves(nodes, a + b, new_a + new_b)

  prove every filing: Filing {
    if front.has_key(a, filing[depth]) {
      whole.lists(filing) == front.lists(filing)
        and under(a + b, filing[depth]) == under(a, filing[depth])
        and under(new_a + new_b, filing[depth]) == under(new_a, filing[depth])
    }
  } by {
    prove not back.has_key(b, filing[depth])
    contents.under_stops(a, b, filing[depth])
  }

  prove every filing: Filing {
    if not front.has_key(a, filing[depth]) {
      whole.lists(filing) == back.lists(filing)
        and under(a + b, filing[depth]) == under(b, filing[depth])
        and under(new_a + new_b, filing[depth]) == under(new_b, filing[depth])
    }
  } by {
    contents.under_skips(a, b, filing[depth])
  }
}

proof fn empty_batch_changes_nothing(nodes: Nodes, batch: Batch, leaves: [Entry]) {
  require batch.filings.size == 0, batch.depth >= 0, nodes.are_sound(leaves, batch.depth)
  claim batch.turns_leaves(nodes, leaves, leaves)
}

spec data Tail { leaves: List<Entry> }

// An edit of `leaves` has made `done`, and it remains for `left` to edit the `rest` of them.
spec fn Batch.is_underway(
  self,
  nodes: Nodes,
  leaves: [Entry],
  done: [Entry],
  left: Batch,
  rest: [Entry],
) -> Bool {
  opaque

  every tail: Tail {
    if left.turns_leaves(nodes, rest, tail.leaves) {
      @turns_leaves(nodes, leaves, done + tail.leaves)
    }
  }
}

proof fn edit_goes_on(
  nodes: Nodes,
  batch: Batch,
  leaves: [Entry],
  done: [Entry],
  left: Batch,
  front: Batch,
  back: Batch,
  a: [Entry],
  new_a: [Entry],
  b: [Entry],
) {
  require batch.is_underway(nodes, leaves, done, left, a + b)
  require left.divides_into(front, back), front.precedes(a, back, b)
  require front.turns_leaves(nodes, a, new_a)
  claim batch.is_underway(nodes, leaves, done + new_a, back, b)

  prove every tail: Tail {
    if back.turns_leaves(nodes, b, tail.leaves) {
      batch.turns_leaves(nodes, leaves, done + new_a + tail.leaves)
    }
  } by {
    edits_join(nodes, left, front, back, a, new_a, b, tail.leaves)
  }
}

proof fn edit_ends(
  nodes: Nodes,
  batch: Batch,
  leaves: [Entry],
  done: [Entry],
  left: Batch,
  rest: [Entry],
  tail: Tail,
) {
  require batch.is_underway(nodes, leaves, done, left, rest),
    left.turns_leaves(nodes, rest, tail.leaves)
  claim batch.turns_leaves(nodes, leaves, done + tail.leaves)
}

// The loop in `edit_leaf`.

spec fn Batch.is_editing_leaf(
  self,
  nodes: Nodes,
  entries: [Entry],
  edited: [Entry],
  left: Batch,
  rest: [Entry],
) -> Bool {
  @is_underway(nodes, entries, edited, left, rest) and nodes.are_sound(rest, left.depth)
}

proof fn leaves_are_passed(
  batch: Batch,
  entries: [Entry],
  edited: [Entry],
  left: Batch,
  rest: [Entry],
  count: Int,
) {
  require left.is_sorted(), left.depth < parts_per_fact, 0 <= count <= rest.size
  require count == 0 or left.filings.size == 0 or rest[count - 1].key < left.filings[0][left.depth]
  claim every nodes: Nodes {
    if batch.is_editing_leaf(nodes, entries, edited, left, rest) {
      batch.is_editing_leaf(nodes, entries, edited + rest[..count], left, rest[count..])
    }
  } by {
    none_of_it = Batch { ..left, filings: left.filings[..0] }

    edit_goes_on(
      nodes,
      batch,
      entries,
      edited,
      left,
      none_of_it,
      left,
      rest[..count],
      rest[..count],
      rest[count..],
    )
  }
}

// A part has no leaf if no fact is below it.
spec fn leaf_for(key: Str, below: Tree) -> [Entry] {
  if below.count > 0 { [Entry { key, below }] } else { [] }
}

proof fn one_leaf_is_edited(nodes: Nodes, share: Batch, key: Str, before: Tree, after: Tree) {
  spec deeper = Batch { ..share, depth: share.depth + 1 }

  require 0 <= share.depth < parts_per_fact, share.filings.size > 0
  require every filing in share.filings { filing[share.depth] == key }
  require before.count > 0 or before == Tree {}
  require deeper.turns(nodes, before, after)

  claim share.turns_leaves(nodes, leaf_for(key, before), leaf_for(key, after))

  depth = share.depth

  prove every filing: Filing {
    leaves_hold(nodes, leaf_for(key, before), depth, filing)
        == (filing[depth] == key and nodes.holds(before, depth + 1, filing))
      and leaves_hold(nodes, leaf_for(key, after), depth, filing)
        == (filing[depth] == key and nodes.holds(after, depth + 1, filing))
  } by {
    contents.empty_tree_holds_nothing(nodes, Tree {}, depth + 1, filing)
  }
}

// `share` is the filings of `pending` that have the next key, and has turned its tree into `after`.
proof fn next_leaf_is_edited(
  batch: Batch,
  entries: [Entry],
  edited: [Entry],
  pending: Batch,
  rest: [Entry],
  share: Batch,
  left: Batch,
  key: Str,
  after: Tree,
) {
  spec is_known = rest.size > 0 and rest[0].key == key
  spec before = if is_known { rest[0].below } else { Tree {} }
  spec later = if is_known { rest[1..] } else { rest }
  spec deeper = Batch { ..share, depth: share.depth + 1 }

  require pending.is_sorted(), pending.depth < parts_per_fact, pending.divides_into(share, left)
  require share.filings.size > 0, every filing in share.filings { filing[share.depth] == key }
  require every filing in left.filings { key < filing[left.depth] }
  require rest.size == 0 or key <= rest[0].key

  claim every nodes: Nodes {
    if batch.is_editing_leaf(nodes, entries, edited, pending, rest) {
      nodes.is_sound(before, share.depth + 1)
        and if deeper.turns(nodes, before, after) {
          batch.is_editing_leaf(nodes, entries, edited + leaf_for(key, after), left, later)
        }
    }
  } by {
    if deeper.turns(nodes, before, after) {
      one_leaf_is_edited(nodes, share, key, before, after)
      edit_goes_on(
        nodes,
        batch,
        entries,
        edited,
        pending,
        share,
        left,
        leaf_for(key, before),
        leaf_for(key, after),
        later,
      )
    }
  }
}

// The loop in `edit_branch`.

// `changed` is what the batch makes of this node, or none if it leaves the node as it is.
spec fn Batch.turns_node(self, nodes: Nodes, before: Tree, changed: Node?) -> Bool {
  after = changed else nodes.at(before)
  after.height == nodes.at(before).height
    and nodes.is_level(after.height, after.entries)
    and @turns_leaves(nodes, nodes.leaves_of(before), nodes.leaves(after.height, after.entries))
}

spec fn NewBranch.is_level(self, nodes: Nodes) -> Bool {
  nodes.is_level(@child_height + 1, @children) and nodes.is_level(@child_height, @pool)
}

spec fn NewBranch.leaves(self, nodes: Nodes) -> [Entry] {
  nodes.leaves(@child_height + 1, @children) + nodes.leaves(@child_height, @pool)
}

// `branch` is what the batch has made of the children before `index`.
spec fn Batch.is_editing_branch(
  self,
  nodes: Nodes,
  children: [Entry],
  index: Int,
  branch: NewBranch,
  left: Batch,
) -> Bool {
  height = branch.child_height + 1
  0 <= index <= children.size
    and branch.is_level(nodes)
    and @is_underway(
      nodes,
      nodes.leaves(height, children),
      branch.leaves(nodes),
      left,
      nodes.leaves(height, children[index..]),
    )
}

// `share` is the filings of `pending` that belong in this child, and has made `changed` of it.
proof fn next_child_is_edited(
  batch: Batch,
  children: [Entry],
  index: Int,
  branch: NewBranch,
  pending: Batch,
  share: Batch,
  left: Batch,
  changed: Node?,
) {
  require 0 <= index < children.size, 0 <= pending.depth < parts_per_fact
  require pending.divides_into(share, left), share.ends_before(children.get(index + 1)?.key, left)
  require share.filings.size > 0 or changed is none

  spec child = children[index]
  spec height = branch.child_height + 1
  claim every nodes: Nodes {
    spec after = changed else nodes.at(child.below)
    if is_sound_branch(nodes, height, children, pending.depth) {
      nodes.is_sound(child.below, pending.depth)
        and nodes.is_level(height, [child])
        and if (share.filings.size == 0 or share.turns_node(nodes, child.below, changed))
            and batch.is_editing_branch(nodes, children, index, branch, pending) {
              nodes.is_level(branch.child_height, after.entries)
                and batch.is_underway(
                  nodes,
                  nodes.leaves(height, children),
                  branch.leaves(nodes) + nodes.leaves(branch.child_height, after.entries),
                  left,
                  nodes.leaves(height, children[index + 1..]),
                )
            }
    }
  } by {
    after = changed else nodes.at(child.below)
    own = nodes.leaves_of(child.below)
    later = nodes.leaves(height, children[index + 1..])
    contents.child_is_sound(nodes, branch.child_height, children, index, pending.depth)
    if share.turns_node(nodes, child.below, changed)
        and batch.is_editing_branch(nodes, children, index, branch, pending) {
      edit_goes_on(
        nodes,
        batch,
        nodes.leaves(height, children),
        branch.leaves(nodes),
        pending,
        share,
        left,
        own,
        nodes.leaves(branch.child_height, after.entries),
        later,
      )
    }
  }
}

spec fn Batch.ends_before(self, key: Str?, later: Batch) -> Bool {
  limit = key else return later.filings.size == 0
  0 <= @depth < parts_per_fact
    and (every filing in @filings { filing[@depth] < limit })
    and every filing in later.filings { limit <= filing[@depth] }
}

proof fn children_run_out(batch: Batch, children: [Entry], branch: NewBranch, left: Batch) {
  require 0 <= left.depth < parts_per_fact

  spec height = branch.child_height + 1
  claim every nodes: Nodes {
    if left.filings.size == 0
        and batch.is_editing_branch(nodes, children, children.size, branch, left) {
      batch.turns_leaves(nodes, nodes.leaves(height, children), branch.leaves(nodes))
    }
  } by {
    unfold nodes.are_sound([], left.depth)
    empty_batch_changes_nothing(nodes, left, [])
    edit_ends(nodes, batch, nodes.leaves(height, children), branch.leaves(nodes), left, [], Tail {
      leaves: [],
    })
  }
}

// `edit_node` and `edit_tree`.

proof fn node_is_edited(batch: Batch, before: Tree, height: u8, edited: [Entry]) {
  require 0 <= batch.depth < parts_per_fact
  claim every nodes: Nodes {
    if nodes.is_sound(before, batch.depth) {
      nodes.is_balanced(before)
        and nodes.are_sound(nodes.leaves_of(before), batch.depth)
        and if total(edited) == before.count
            and nodes.is_level(height, edited)
            and batch.turns_leaves(nodes, nodes.leaves_of(before), nodes.leaves(height, edited)) {
              batch.turns_node(nodes, before, none)
            }
    }
  } by {
    if nodes.is_level(height, edited) { contents.level_keeps_total(nodes, height, edited) }
  }
}

proof fn tree_is_edited(batch: Batch, before: Tree, after: Tree) {
  require 0 <= batch.depth < parts_per_fact
  claim every nodes: Nodes {
    if nodes.is_sound(before, batch.depth)
        and (after == before or nodes.is_balanced(after))
        and batch.turns_leaves(nodes, nodes.leaves_of(before), nodes.leaves_of(after)) {
      batch.turns(nodes, before, after)
    }
  } by {
    contents.level_keeps_total(nodes, nodes.at(before).height, nodes.at(before).entries)
  }
}
