// What a merge does to the store, as it begins and in each step. The facts that are still filed
// under the duplicate are its list of what's left to do. merge_run.stet takes the steps.
import ./contents { Nodes }
import ./fact { Fact }
import ./names { Merge, Progress, mentions }
import ./order { Order, Plan }
import ./origins
import ./store { Store }

pub type Refusal =
  | same_name
  | unknown_name(Text)
  | merged_before(Merge)
  | busy(Merge)
  | earlier_version(Text)
  | did_not_finish(Merge)

pub fn Refusal.message(self) -> Text {
  match self {
    :same_name => "a name can't be merged into itself"
    :unknown_name(name) => "no fact has the name \"{name}\""
    :merged_before(merge) => "there has already been a merge of {merge}"
    :busy(merge) => "the merge of {merge} is unfinished: resume it first"
    :earlier_version(name) =>
      "an earlier version began the merge of \"{name}\", so it can't be undone"
    :did_not_finish(merge) =>
      "the merge of {merge} didn't finish: it was undone, or the store was replaced"
  }
}

pub type Stage = unfinished(Progress) | finished(Progress) | done_before(Merge)

pub fn Stage.merge(self) -> Merge {
  match self {
    :unfinished(progress) | :finished(progress) => progress.merge
    :done_before(merge) => merge
  }
}

// Records the merge, and moves no facts yet. It's safe to ask for the same merge again.
pub fn begin(edit store: Store, duplicate: Str, target: Str) -> Stage {
  claim store.trees == old store.trees

  // A refused merge changes nothing, and nor does any while another is unfinished.
  claim if fails or old store.unfinished is not none {
    identical(store.aliases, old store.aliases) and store.unfinished == old store.unfinished
  }

  // After a merge is accepted, the duplicate stands for what the target stood for. So do its own
  // aliases, and no other name changes its meaning.
  claim if succeeds {
    spec kept = (old store.aliases).resolve(target)
    store.aliases.leads(duplicate, kept) and every name: Text {
      spec before = (old store.aliases).resolve(name)
      store.aliases.leads(name, if before == duplicate { kept } else { before })
    }
  }

  if duplicate == target { fail Refusal.same_name }

  kept: Text = store.aliases.resolve(target)
  if kept == duplicate {
    fail Refusal.merged_before(Merge { duplicate: target, kept })
  }

  merge = Merge { duplicate, kept }
  if store.aliases.kept_for.get(duplicate) is some(earlier) {
    if earlier != kept {
      fail Refusal.merged_before(Merge { duplicate, kept: earlier })
    }

    return stage_of(store, merge)
  }

  if store.unfinished is some(other) { fail Refusal.busy(other.merge) }
  for name in [merge.duplicate, merge.kept] {
    if not store.uses(name) { fail Refusal.unknown_name(name) }
  }

  store.aliases.record(merge)
  store.unfinished = Progress { merge }
  stage_of(store, merge)
}

fn stage_of(store: Store, merge: Merge) -> Stage {
  if store.unfinished is some(progress) and progress.merge == merge {
    :unfinished(progress)
  } else {
    :done_before(merge)
  }
}

// Fails if any fact is under the old name, or shows there through another, unfinished merge.
pub fn confirm_done(store: Store, merge: Merge) {
  is_gaining_facts = store.unfinished?.merge is some(other)
    and other.kept == merge.duplicate
    and store.uses(other.duplicate)
  if is_gaining_facts or store.uses(merge.duplicate) { fail Refusal.did_not_finish(merge) }
}

// The limits on a step, which always refiles at least one fact.
pub type FactCount = Int where it >= 1
pub type ByteCount = Int where it >= 1

spec fn was_found(fact: Fact) -> Bool {
  any filed_under(_, _, _, _) returned found { found.has(fact) }
}

spec fn was_made_by(merge: Merge, fact: Fact) -> Bool {
  any filed_under(_, _, _, _) returned found {
    any source in found { merge.apply(source) == fact }
  }
}

// Refiles up to `most_facts`, and stops sooner once their names come to `most_bytes`. Another run
// may have finished or undone the merge since the last step, or a backup may have been restored.
pub fn step(
  edit store: Store,
  merge: Merge,
  most_facts: FactCount,
  most_bytes: ByteCount? = none,
) -> Stage {
  claim identical(store.aliases, old store.aliases)
  claim if succeeds {
    match result {
      :unfinished(progress) => store.unfinished == progress and progress.merge == merge
      :finished(_) => store.unfinished is none
      :done_before(_) => store.unfinished == old store.unfinished and store.trees == old store.trees
    }
  }

  claim if succeeds {
    (result is :done_before(_)) == ((old store.unfinished)?.merge != merge)
  }

  claim every nodes: Nodes {
    if succeeds and nodes.match_the_file() and nodes.orders_agree(old store.trees) {
      nodes.orders_agree(store.trees) and every fact: Fact {
        spec was_there = (old store).has(nodes, fact)
        spec is_there = store.has(nodes, fact)

        // No fact is lost, and the only new ones are what the facts that were found become.
        (if was_there { is_there or store.has(nodes, merge.apply(fact)) })
          and (if is_there and not was_there { was_made_by(merge, fact) })
      }
    }
  }

  // What was found under the old name is gone, and the merge is over only when nothing is left
  // there, whichever run ended it.
  claim every nodes: Nodes {
    if succeeds and nodes.match_the_file() and nodes.orders_agree(old store.trees) {
      every fact: Fact {
        if store.has(nodes, fact) and mentions(fact, merge.duplicate) {
          result is :unfinished(_) and not was_found(fact)
        }
      }
    }
  }

  :unfinished(before) = stage_of(store, merge) else {
    confirm_done(store, merge)
    return :done_before(merge)
  }

  facts = filed_under(store, merge.duplicate, most_facts, most_bytes)
  origins.note_refiled(edit store, merge, facts)
  removed = store.apply(:remove, facts)
  moved = store.apply(:add, facts.map(fact => merge.apply(fact)))

  progress = Progress {
    merge,
    moved: before.moved + moved,
    collapsed: before.collapsed + removed - moved,
  }

  if not store.uses(merge.duplicate) {
    store.unfinished = none
    return :finished(progress)
  }

  store.unfinished = progress
  :unfinished(progress)
}

// Frees a merged name for another place, and returns whether it was an alias. No facts move back.
pub fn unalias(edit store: Store, name: Str) -> Bool {
  claim store.trees == old store.trees
  claim if succeeds {
    Store.edit_originals never failed and Store.edit_derived never failed
  }

  if store.unfinished?.merge is some(merge) and merge.duplicate == name { fail Refusal.busy(merge) }

  if store.aliases.merged_into(name) is some(kept) {
    origins.note_unaliased(edit store, Merge { duplicate: name, kept })
  }

  store.aliases.unalias(name)
}

// The facts that the remaining steps of an unfinished merge will file.
pub fn to_come(store: Store) -> Set<Fact> {
  merge = store.unfinished?.merge else return Set()
  Set.of(filed_under(store, merge.duplicate).map(fact => merge.apply(fact)))
}

// The stored facts that have `name` as any of their parts. Each part leads one of the orders.
pub fn filed_under(
  store: Store,
  name: Str,
  most_facts: FactCount? = none,
  most_bytes: ByteCount? = none,
) -> List<Fact> {
  var facts = Set<Fact>(), bytes = 0
  for order in Order.all {
    store.scan(Plan { order, prefix: [name] }, fact => {
      if most_facts is some(most) and facts.size == most { return :stop }
      if most_bytes is some(most) and bytes >= most { return :stop }
      bytes += fact.subject.size + fact.property.size + fact.value.size
      facts.add(fact)
      :go_on
    })
  }

  facts.keys()
}
