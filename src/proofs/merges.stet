// Why the history of merges says which names go back with an unmerged one.
part of names

// Whether these merges took `member` into `name`, directly or through other names.
spec fn went_into(history: [MergeRecord], member: Str, name: Str) -> Bool {
  decreases history.size
  claim if member == name { result }

  first = history.first() else return member == name
  went_into(history[1..], member, name)
    or (first.name == member and went_into(history[1..], first.merged_into, name))
}

// The two names of each merge stand for the same one.
spec fn AliasRegistry.agree_with(self, history: [MergeRecord]) -> Bool {
  every entry in history { @resolve(entry.name) == @resolve(entry.merged_into) }
}

proof fn family_has_one_meaning(aliases: AliasRegistry, history: [MergeRecord], name: Text) {
  decreases history.size
  claim if aliases.agree_with(history) {
    every member: Text {
      if went_into(history, member, name) { aliases.resolve(member) == aliases.resolve(name) }
    }
  }

  if history.size > 0 { family_has_one_meaning(aliases, history[1..], name) }
}

proof fn family_grows(history: [MergeRecord], later: [MergeRecord], name: Str) {
  decreases history.size + later.size
  claim every member: Text {
    if went_into(history, member, name)
        or any entry in later { entry.name == member and entry.merged_into == name } {
      went_into(history + later, member, name)
    }
  }

  if history.size > 0 {
    family_grows(history[1..], later, name)
  } else if later.size > 0 {
    family_grows(history, later[1..], name)
  }
}

proof fn own_merge_adds_no_family(history: [MergeRecord], own: MergeRecord) {
  decreases history.size
  claim every member: Text {
    went_into(history + [own], member, own.name) == went_into(history, member, own.name)
  }

  if history.size > 0 { own_merge_adds_no_family(history[1..], own) }
}

// This is a theorem: nothing calls it, and it's here so that its claim is proved. It's an ordinary
// function because it calls the real `record` and `undo`. A proof can't call what edits a value,
// and a spec function would first need a proof that those calls return.
pub fn undoing_a_merge_restores_the_aliases(
  before: AliasRegistry,
  merge: Merge,
  name: Str,
) -> Bool {
  require not before.kept_for.has(merge.kept), not before.kept_for.has(merge.duplicate)
  claim if before.agree_with(before.history) { result }

  var after = copy before
  after.record(merge)
  after.undo(merge.duplicate)
  after.kept_for.get(name) == before.kept_for.get(name)
}
