// What merging two names means, apart from how the facts are stored.
part proofs/merges

import bytes { Bytes }
import ./fact { Fact, Part, Pattern }

pub data Merge { duplicate: Text, kept: Text } where duplicate != kept

pub Merge is Bytes

pub Merge is Shown {
  fn text(self) -> Text { "\"{@duplicate}\" into \"{@kept}\"" }
}

// How many facts a merge has refiled so far, and how many it has dropped as duplicates.
pub data Progress { merge: Merge, moved: Int = 0, collapsed: Int = 0 }

pub fn Progress.describe(self) -> Text { "{@merge}: {@moved} moved, {@collapsed} collapsed" }

pub spec fn mentions(fact: Fact, name: Str) -> Bool {
  fact.subject == name or fact.property == name or fact.value == name
}

// What a fact becomes.
pub fn Merge.apply(self, fact: Fact) -> Fact {
  claim not mentions(result, @duplicate)
  claim if not mentions(fact, @duplicate) { result == fact }
  claim every part: Part {
    result.get(part) == if fact.get(part) == @duplicate { @kept } else { fact.get(part) }
  }

  Fact(@rename(fact.subject), @rename(fact.property), @rename(fact.value))
}

fn Merge.rename(self, name: Str) -> Str {
  if name == @duplicate { @kept } else { name }
}

spec fn Merge.are_one(self, a: Str, b: Str) -> Bool {
  a == b or (a == @duplicate and b == @kept) or (a == @kept and b == @duplicate)
}

// Two facts collapse exactly when they differ in nothing but which of the two names they use.
pub proof fn only_duplicates_collapse(merge: Merge, a: Fact, b: Fact) {
  claim (merge.apply(a) == merge.apply(b))
    == (merge.are_one(a.subject, b.subject)
      and merge.are_one(a.property, b.property)
      and merge.are_one(a.value, b.value))
}

// The patterns to look up, to find every fact that will match `pattern` once it has been merged.
pub fn Merge.sources(self, pattern: Pattern) -> List<Pattern> {
  claim every fact: Fact {
    if pattern.matches(@apply(fact)) {
      any source in result { source.matches(fact) }
    }
  }

  // They find nothing else, once the duplicate's alias has been followed.
  claim if every part: Part { pattern.get(part) != @duplicate } {
    every source in result {
      every fact: Fact {
        if source.matches(fact) { pattern.matches(@apply(fact)) }
      }
    }
  }

  var sources: List<Pattern> = [pattern]
  if pattern.subject == @kept {
    sources += sources.map(each => Pattern { ..each, subject: @duplicate })
  }

  if pattern.property == @kept {
    sources += sources.map(each => Pattern { ..each, property: @duplicate })
  }

  if pattern.value == @kept {
    sources += sources.map(each => Pattern { ..each, value: @duplicate })
  }

  sources
}

// A merge that still stands. The name that it was merged into may have been merged since.
pub data MergeRecord { name: Text, merged_into: Text, can_undo: Bool }

// What each alias stands for, and the merges that made it so.
pub type AliasRegistry {
  // Each name that was merged away, and the name that it now stands for.
  pub readonly kept_for: Map<Text, Text> = Map(),
  // The merge that made each of them an alias, oldest first. Earlier versions didn't record theirs,
  // which are entered only when the name that they stand for is merged in its turn.
  history: List<MergeRecord> = [],
}
  // An alias leads straight to a name that is in use, so there are no chains or loops.
  claim every _, kept in @kept_for { not @kept_for.has(kept) }

pub AliasRegistry is Bytes

pub fn AliasRegistry.new() -> AliasRegistry { AliasRegistry {} }

// Whether `name` stands for `meant`. A name that isn't an alias stands for itself.
pub spec fn AliasRegistry.leads(self, name: Str, meant: Str) -> Bool {
  if @kept_for.has(name) { @kept_for[name] == meant } else { name == meant }
}

pub spec fn AliasRegistry.lead_through(self, unfinished: Progress?) -> Bool {
  if unfinished is some(progress) {
    @leads(progress.merge.duplicate, progress.merge.kept)
  } else {
    true
  }
}

pub fn AliasRegistry.resolve(self, name: Str) -> Str {
  claim @leads(name, result) and not @kept_for.has(result)

  @kept_for.get(name) else name
}

pub fn AliasRegistry.resolve_fact(self, fact: Fact) -> Fact {
  claim every part: Part { @leads(fact.get(part), result.get(part)) }

  Fact(@resolve(fact.subject), @resolve(fact.property), @resolve(fact.value))
}

pub fn AliasRegistry.resolve_all(self, facts: [Fact]) -> Set<Fact> {
  var resolved = Set<Fact>()
  for fact in facts { resolved.put(@resolve_fact(fact)) }
  resolved
}

pub fn AliasRegistry.are_in(self, fact: Fact) -> Bool {
  @kept_for.has(fact.subject) or @kept_for.has(fact.property) or @kept_for.has(fact.value)
}

// These names and all that stand for them, sorted.
pub fn AliasRegistry.with_their_aliases(self, names: [Str]) -> List<Str> {
  var found = Set.of(names)
  for alias, kept in @kept_for {
    if found.has(kept) { found.add(alias) }
  }

  found.into_list().sorted()
}

pub fn AliasRegistry.resolve_pattern(self, pattern: Pattern) -> Pattern {
  claim every part: Part {
    match pattern.get(part) {
      some(name) => result.get(part) is some(meant) and @leads(name, meant)
      none => result.get(part) is none
    }
  }

  Pattern {
    subject: @resolve_known(pattern.subject),
    property: @resolve_known(pattern.property),
    value: @resolve_known(pattern.value),
  }
}

fn AliasRegistry.resolve_known(self, name: Text?) -> Text? { @resolve(try name) }

pub fn AliasRegistry.record(edit self, merge: Merge) {
  require not @kept_for.has(merge.kept), not @kept_for.has(merge.duplicate)

  // Every name that stood for the duplicate now stands for the kept name, and no other one changes.
  claim every name: Text {
    spec before = (old self).resolve(name)
    @leads(name, if before == merge.duplicate { merge.kept } else { before })
  }

  // The history leads just those names to the duplicate, so they're the ones that `undo` takes
  // back.
  claim if (old self).agree_with(old @history) {
    every name: Text {
      went_into(@history, name, merge.duplicate) == (old self).leads(name, merge.duplicate)
    }
  }

  @complete_history(merge.duplicate)
  entry = MergeRecord { name: merge.duplicate, merged_into: merge.kept, can_undo: true }
  proof own_merge_adds_no_family(@history, entry)
  for _, edit kept in @kept_for { kept = merge.rename(kept) }
  @kept_for[merge.duplicate] = merge.kept
  @history.push(entry)
}

// Enters the merges into `kept` that an earlier version made.
fn AliasRegistry.complete_history(edit self, kept: Str) {
  claim identical(@kept_for, old @kept_for)
  claim if (old self).agree_with(old @history) and not @kept_for.has(kept) {
    every name: Text { went_into(@history, name, kept) == @leads(name, kept) }
  }

  recorded = @family(kept)
  earlier = @kept_for.keys().filter(name => @kept_for[name] == kept and not recorded.has(name))
  entries = earlier.map(name => MergeRecord { name, merged_into: kept, can_undo: false })

  proof family_grows(@history, entries, kept)
  @history.append(entries)
  proof family_has_one_meaning(self, @history, kept)
}

// Whether each recorded merge leads, through later ones, to what its name stands for.
pub fn AliasRegistry.match_their_history(self) -> Bool {
  var later = Map<Text, Text>()
  for entry in reverse @history {
    kept = later.get(entry.merged_into) else entry.merged_into
    if later.has(entry.name) or @kept_for.get(entry.name) != kept { return false }
    later[entry.name] = kept
  }

  true
}

// Returns none if the name isn't an alias.
pub fn AliasRegistry.merged_into(self, name: Str) -> Text? {
  @history.first_where(entry => entry.name == name)?.merged_into else @kept_for.get(name)
}

pub fn AliasRegistry.can_undo(self, name: Str) -> Bool {
  @history.any(entry => entry.name == name and entry.can_undo)
}

// The name, and all that were merged into it, directly or through others.
pub fn AliasRegistry.family(self, name: Str) -> Set<Text> {
  claim every other: Text { result.has(other) == went_into(@history, other, name) }

  var family = Set<Text>()
  family.add(name)

  // Nothing is merged into an alias, so a name's own merge is later than every merge into it.
  for at, entry in reverse @history {
    invariant every other: Text { family.has(other) == went_into(@history[at..], other, name) }

    if family.has(entry.merged_into) { family.add(entry.name) }
  }

  family
}

// The name stands for itself again, and the rest of its family stand for it.
pub fn AliasRegistry.undo(edit self, name: Str) {
  claim not @kept_for.has(name)

  // No other merge is undone, and no name outside the family changes its meaning.
  claim @history == (old @history).filter(entry => entry.name != name)
  claim every other: Text {
    if other != name and (old @kept_for).has(other) {
      @kept_for.has(other)
        and @kept_for[other]
          == if went_into(old @history, other, name) { name } else { (old @kept_for)[other] }
    } else {
      not @kept_for.has(other)
    }
  }

  family = @family(name)
  @history.retain(entry => entry.name != name)
  @kept_for.retain((alias, _) => alias != name)
  for alias, edit kept in @kept_for {
    if family.has(alias) { kept = name }
  }
}

// Makes the name's merge final, and returns whether it was an alias.
pub fn AliasRegistry.unalias(edit self, name: Str) -> Bool {
  claim result == (old @kept_for).has(name) and not @kept_for.has(name)
  claim every other: Text {
    other == name or @kept_for.get(other) == (old @kept_for).get(other)
  }

  if @merged_into(name) is some(heir) {
    @history.retain(entry => entry.name != name)
    for edit entry in @history {
      if entry.merged_into == name { entry.merged_into = heir }
    }
  }

  @kept_for.swap_remove(name) is not none
}
