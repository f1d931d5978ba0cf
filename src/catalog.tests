// Compares the engine with a plain set of facts, in which a merge happens all at once.
import bytes
import random
import system { FakeDisk }
import ./audit
import ./store { change, create, view }
import ./unmerging { Unmerged }

with Fs, Disk, FileInfo, FileControl = FakeDisk.new()

// With so few names, most steps meet an earlier one's facts, or a name that has been merged.
const words: List<Text> = [
  "a",
  "ab",
  "é",  // Its bytes come after all the others', and a capital's come before them.
  "C",
  "library with a name that is longer than a whole page of this store",
]

data Model {
  facts: Set<[Int; 3]> = Set(),
  meaning: [Int; 5] = [0, 1, 2, 3, 4],      // the word that each word stands for
  given: Set<[Int; 3]> = Set(),             // the facts, in the words that they were given with
  merged_into: [Int; 5] = [0, 1, 2, 3, 4],  // itself, for a word that isn't an alias
}

fn Model.meant(self, parts: [Int; 3]) -> [Int; 3] {
  [@meaning[parts[0]], @meaning[parts[1]], @meaning[parts[2]]]
}

fn Model.allows_merge(self, duplicate: Int, target: Int) -> Bool {
  duplicate != @meaning[target]
    and [duplicate, @meaning[target]].all(word => @facts.any(parts => parts.has(word)))
}

fn Model.merge(edit self, duplicate: Int, target: Int) {
  kept = @meaning[target]
  @merged_into[duplicate] = kept
  for edit word in @meaning {
    if word == duplicate { word = kept }
  }

  @facts = Set.of(@facts.map(parts => @meant(parts)))
}

fn Model.unmerge(edit self, alias: Int) -> Unmerged {
  kept = words[@meaning[alias]]
  before = @facts
  @merged_into[alias] = alias
  for word in 0..words.size {
    var meant = word
    while @merged_into[meant] != meant { meant = @merged_into[meant] }
    @meaning[word] = meant
  }

  @facts = Set.of(@given.map(parts => @meant(parts)))
  Unmerged {
    kept,
    restored: @facts.difference(before).size,
    withdrawn: before.difference(@facts).size,
  }
}

fn Model.unalias(edit self, freed: Int) {
  heir = @merged_into[freed]
  var renaming = Model {}
  renaming.meaning[freed] = heir
  @given = Set.of(@given.map(parts => renaming.meant(parts)))
  for edit word in @merged_into {
    if word == freed { word = heir }
  }

  @merged_into[freed] = freed
  @meaning[freed] = freed
}

// The matches, sorted by the first rotation that begins with all of the known parts.
fn Model.find(self, known: [Int?]) -> List<Fact> {
  known_count = known.count(word => word is not none)
  start = [0, 1, 2].find_where(first => every at in 0..known_count {
    known[(first + at) % 3] is not none
  }) else panic("some rotation begins with any known parts")

  @facts.keys()
    .filter(
      parts => [0, 1, 2].all(at => known[at] is not some(word) or @meaning[word] == parts[at])
    )
    .sorted_by(parts => List.filled_by(3, at => words[parts[(start + at) % 3]]))
    .map(fact_of)
}

fn Model.tally(self, known: [Int?], at: Int) -> List<(Text, Int)> {
  names = @find(known).map(fact => copy [fact.subject, fact.property, fact.value][at])
  words
    .map(word => (word, names.count(name => name == word)))
    .filter(((_, total)) => total > 0)
    .sorted_by(((word, total)) => (-total, word[..]))
}

fn Model.conflicts(self, subject: Int?) -> List<Fact> {
  facts = @find([subject, none, none])
  facts.filter(fact => {
    facts.count(other => other.subject == fact.subject and other.property == fact.property) > 1
  })
}

fn Model.holds(self, word: Int) -> Bool {
  @facts.any(parts => parts.has(word))
    or @meaning[word] != word
    or @meaning.count(meant => meant == word) > 1
}

fn fact_of(parts: [Int; 3]) -> Fact { Fact(words[parts[0]], words[parts[1]], words[parts[2]]) }
fn word_at(index: Int?) -> Text? { words[try index] }
fn random_parts(edit rng: random.Rng) -> [Int; 3] { [rng.below(5), rng.below(5), rng.below(5)] }

fn facts_in(store: Store, top: Tree) -> Set<Fact> {
  var facts = Set<Fact>()
  _ = tree.scan(store.pages, top, [], filing => {
    facts.add(Fact(filing[0], filing[1], filing[2]))
    :go_on
  })

  facts
}

fn given_facts(store: Store) -> Set<Fact> {
  as_given = facts_in(store, store.tree(:spv)).difference(facts_in(store, store.derived))
  as_given.union(facts_in(store, store.originals_in(:spv)))
}

// Looks up each combination of these parts.
fn expect_same_answers(store: Store, model: Model, parts: [Int; 3]) {
  audit.check(store)
  expect given_facts(store) == Set.of(model.given.map(fact_of))
  for mask in 0..8 {
    known: List<Int?> =
      List.filled_by(3, at => if ((mask >> at) & 1) == 1 { some(parts[at]) } else { none })
    pattern = Pattern {
      subject: word_at(known[0]),
      property: word_at(known[1]),
      value: word_at(known[2]),
    }

    var found = List<Fact>()
    find(store, pattern, fact => found.push(fact))
    expected = model.find(known)
    expect found == expected
    expect count(store, pattern) == expected.size
    tallied = parts[0] % 3
    expect tally(store, pattern, Part.all[tallied]) == model.tally(known, tallied)
  }

  for subject in [none, some(parts[0])] {
    var found = List<Fact>()
    conflicts(store, word_at(subject), fact => found.push(fact))
    expect found == model.conflicts(subject)
  }

  var listed = List<Fact>()
  conflicts_under(store, words[parts[1]], fact => listed.push(fact))
  kept = words[model.meaning[parts[1]]]
  expect listed
    == model.conflicts(none).filter(fact => fact.subject == kept or fact.property == kept)

  expect held_among(store, parts.map(word => words[word][..]))
    == Set.of(parts.filter(word => model.holds(word)).map(word => copy words[word]))
  start = words[parts[2]]
  held = Set.of([0, 1, 2, 3, 4].filter(word => model.holds(word)).map(word => copy words[word]))
  expect held_beginning(store, start) == held.filter(name => name.starts_with(start))
}

fn take_random_step(edit store: Store, edit model: Model, edit rng: random.Rng) {
  parts = random_parts(edit rng)
  match rng.below(9) {
    0 | 1 =>
      try_add(edit store, edit model, List.filled_by(rng.below(30), _ => random_parts(edit rng)))
    2 => try_remove(edit store, edit model, parts)
    3 => try_unalias(edit store, edit model, parts[0])
    4 | 5 => try_merge(edit store, edit model, parts[0], parts[1])
    6 => try_unmerge(edit store, edit model, parts[0])
    else => if store.unfinished is some(progress) {
      _ = merging.step(edit store, progress.merge, 1 + rng.below(15))
    } else {
      try_merge(edit store, edit model, parts[0], parts[1])
    }
  }
}

fn try_add(edit store: Store, edit model: Model, batch: [[Int; 3]]) {
  size_before = model.facts.size
  for added in batch { model.facts.add(model.meant(added)) }
  model.given.extend(batch)
  expect add(edit store, batch.map(fact_of)) == model.facts.size - size_before
}

fn try_remove(edit store: Store, edit model: Model, parts: [Int; 3]) {
  expect remove(edit store, fact_of(parts)) == model.facts.has(model.meant(parts))
  model.facts.swap_remove(model.meant(parts))
  model.given = model.given.filter(given => model.meant(given) != model.meant(parts))
}

fn try_merge(edit store: Store, edit model: Model, duplicate: Int, target: Int) {
  is_repeat = duplicate != target
    and model.meaning[duplicate] != duplicate
    and model.meaning[duplicate] == model.meaning[target]
  if is_repeat {
    expect merging.begin(edit store, words[duplicate], words[target]) succeeds
  } else if store.unfinished is none and model.allows_merge(duplicate, target) {
    expect merging.begin(edit store, words[duplicate], words[target]) is :unfinished(_)
    model.merge(duplicate, target)
  } else {
    expect merging.begin(edit store, words[duplicate], words[target]) fails merging.Refusal(_)
  }
}

fn try_unmerge(edit store: Store, edit model: Model, word: Int) {
  if model.meaning[word] == word {
    expect unmerging.unmerge(edit store, words[word]) is none
  } else if store.unfinished?.merge.duplicate is some(other) and other != words[word] {
    expect unmerging.unmerge(edit store, words[word]) fails merging.Refusal.busy(_)
  } else {
    expect unmerging.unmerge(edit store, words[word]) == model.unmerge(word)
    expect store.unfinished is none
  }
}

fn try_unalias(edit store: Store, edit model: Model, word: Int) {
  if store.unfinished?.merge.duplicate == words[word] {
    expect merging.unalias(edit store, words[word]) fails merging.Refusal.busy(_)
  } else {
    expect merging.unalias(edit store, words[word]) == (model.meaning[word] != word)
    model.unalias(word)
  }
}

test "every lookup agrees with the model, before, during and after merges" (seed: u64) {
  var rng = random.new(seed), model = Model {}
  create("db", page_size: 64)
  for _ in 0..33 {
    change("db", (edit store) => take_random_step(edit store, edit model, edit rng))
    view("db", store => expect_same_answers(store, model, random_parts(edit rng)))
  }
}

// Facts are few here, so that most are given in only one way, and merges pile up in chains.
test "merges are undone or made final in any order, among adds and removes" (seed: u64) {
  set_time_limit(120s)
  var rng = random.new(seed), model = Model {}
  create("db", page_size: 256)
  change(
    "db",
    (edit store) => for _ in 0..3 {
      for round in 0..12 {
        try_add(edit store, edit model, List.filled_by(2, _ => random_parts(edit rng)))
        try_remove(edit store, edit model, random_parts(edit rng))
        if store.unfinished is some(progress) {
          _ = merging.step(edit store, progress.merge, [2, 99, 99][rng.below(3)])
        }

        word = rng.below(5)
        if round < 7 {
          try_merge(edit store, edit model, model.meaning[word], rng.below(5))
        } else if rng.below(4) == 0 {
          try_unalias(edit store, edit model, word)
        } else {
          try_unmerge(edit store, edit model, word)
        }

        expect_same_answers(store, model, random_parts(edit rng))
      }
    },
  )
}

test "any three changes during the second merge of a chain leave it right to undo" {
  set_time_limit(120s)
  var model = Model {}
  create("db")
  change("db", (edit store) => {
    try_add(edit store, edit model, [[0, 3, 3], [1, 3, 4], [2, 3, 4]])
    try_merge(edit store, edit model, 0, 1)
    _ = merging.step(edit store, Merge { duplicate: words[0], kept: words[1] }, 1)
    try_merge(edit store, edit model, 1, 2)
    for _ in 0..3 {
      match each(0..4) {
        0 => try_add(edit store, edit model, [[each(0..3), 3, 3]])
        1 => try_remove(edit store, edit model, [0, 3, 3])
        2 => try_unalias(edit store, edit model, 0)
        else => _ = merging.step(edit store, Merge { duplicate: words[1], kept: words[2] }, 1)
      }

      expect_same_answers(store, model, [0, 3, 3])
    }

    for word in each([0, 1], [1, 0]) {
      try_unmerge(edit store, edit model, word)
      expect_same_answers(store, model, [0, 3, 3])
    }
  })
}

// All that a store holds.
fn contents_of(store: Store) -> (List<Set<Fact>>, List<u8>) {
  trees = [store.tree(:spv), store.originals_in(:spv), store.derived]
  (trees.map(top => facts_in(store, top)), bytes.encode(store.aliases))
}

test "a merge and its unmerge leave no trace, however far the merge got" (seed: u64) {
  var rng = random.new(seed), model = Model {}
  create("db", page_size: 64)
  change("db", (edit store) => {
    try_add(edit store, edit model, List.filled_by(25, _ => random_parts(edit rng)))
    for _ in 0..4 {
      (duplicate, kept) = (model.meaning[rng.below(5)], model.meaning[rng.below(5)])
      if not model.allows_merge(duplicate, kept) { continue }

      merge = Merge { duplicate: words[duplicate], kept: words[kept] }
      before = contents_of(store)
      for refiled in [0, 1 + rng.below(10), 99] {
        try_merge(edit store, edit model, duplicate, kept)
        if refiled > 0 { _ = merging.step(edit store, merge, refiled) }
        try_unmerge(edit store, edit model, duplicate)
        expect contents_of(store) == before
      }

      try_merge(edit store, edit model, duplicate, kept)
      expect merging.step(edit store, merge, 99) is :finished(_)
    }
  })
}

// 40 buildings with 25 doors each, in small pages so that each order has many.
fn create_large_store() {
  create("db", page_size: 256)
  survey = List.filled_by(1000, i => Fact("building {i / 25}", "door {i % 25}", "{i % 37} steps"))
  _ = change("db", (edit store) => add(edit store, survey))
}

fn pages_read_by(look: fn(Store) fails io.Error | Damage) -> Int {
  view("db", store => {
    before = Disk.read_at.calls.size
    look(store)
    Disk.read_at.calls.size - before
  })
}

// Each combination of the parts of one fact, but for none of them.
fn each_narrow_pattern() -> Pattern {
  mask = each(1..8)
  Pattern {
    subject: if (mask & 1) != 0 { some("building 20") } else { none },
    property: if (mask & 2) != 0 { some("door 10") } else { none },
    value: if (mask & 4) != 0 { some("29 steps") } else { none },
  }
}

test "a lookup reads only the pages that lead to its matches" {
  most_pages = 7  // A door is in 40 facts, which fill five pages below a path of two.
  create_large_store()
  pattern = each_narrow_pattern()
  expect view("db", store => count(store, pattern)) > 0
  expect pages_read_by(store => find(store, Pattern {}, _ => {})) > 100
  expect pages_read_by(store => find(store, pattern, _ => {})) <= most_pages
  expect pages_read_by(store => { _ = tally(store, pattern, :value) }) <= most_pages
  expect pages_read_by(store => conflicts(store, "building 20", _ => {})) <= most_pages
  for name in ["building 20", "door 10", "29 steps"] {
    // This follows a path of two in a second order.
    expect pages_read_by(store => conflicts_under(store, name, _ => {})) <= most_pages + 2
  }

  // An unfinished merge adds the same again, under the duplicate.
  _ = change("db", (edit store) => merging.begin(edit store, "building 21", "building 20"))
  expect pages_read_by(store => find(store, pattern, _ => {})) <= 2 * most_pages
  expect pages_read_by(store => { _ = count(store, pattern) }) <= 2 * most_pages
}

test "a count doesn't read the facts that it counts" {
  create_large_store()
  ramps = List.filled_by(2000, i => Fact("school {i}", "ramp", "yes"))
  _ = change("db", (edit store) => add(edit store, ramps))
  pattern = each(
    Pattern {},
    Pattern { property: "ramp" },
    Pattern { value: "yes" },
    Pattern { property: "ramp", value: "yes" },
  )
  expect pages_read_by(store => find(store, pattern, _ => {})) > 100
  expect pages_read_by(store => { _ = count(store, pattern) }) <= 2
}

fn pages_read_to(work: fn(edit Store) fails io.Error | Damage | merging.Refusal) -> Int {
  change("db", (edit store) => {
    before = Disk.read_at.calls.size
    work(edit store)
    Disk.read_at.calls.size - before
  })
}

test "a small change or lookup reads few pages, however many facts have been merged" {
  create("db", page_size: 256)
  change("db", (edit store) => {
    _ = add(edit store, List.filled_by(3000, i => Fact("school {i}", "ramp", "ndiyo")))
    _ = add(edit store, [Fact("school 7", "ramp", "yes"), Fact("school 2000", "ramp", "yess")])
    for duplicate in ["ndiyo", "yess"] {
      _ = merging.begin(edit store, duplicate, "yes")
      _ = merging.step(edit store, Merge { duplicate, kept: "yes" }, 3000)
    }
  })

  fact = Fact("school 1500", "lift", "ndiyo")
  path = 5  // the most pages on the way to one fact, in one of the store's seven trees
  expect pages_read_by(store => { _ = count(store, Pattern { value: "ndiyo" }) }) <= path
  expect pages_read_by(store => find(store, Pattern { subject: "school 9" }, _ => {})) <= path
  expect pages_read_to((edit store) => { _ = add(edit store, [fact]) }) <= 7 * path
  expect pages_read_to((edit store) => { _ = remove(edit store, fact) }) <= 7 * path

  // An unmerge finds a fact, removes it and adds it.
  expect pages_read_to((edit store) => { _ = unmerging.unmerge(edit store, "yess") })
    <= 3 * 7 * path
  expect pages_read_to((edit store) => { _ = unmerging.unmerge(edit store, "ndiyo") }) > 1000
}

test "looking for names reads only the pages that lead to them, and each of those once" {
  create_large_store()
  names = List.filled_by(2000, i => ["building {i / 3}", "door {i / 3}", "{i / 3} steps"][i % 3])
  expect view("db", store => held_among(store, names.map(name => name[..]))).size == 40 + 25 + 37
  expect pages_read_by(store => { _ = held_among(store, ["door 10"]) }) <= 6
  expect pages_read_by(store => { _ = held_beginning(store, "door 10") }) <= 6

  reads = pages_read_by(store => { _ = held_among(store, names.map(name => name[..])) })
  expect Set.of(Disk.read_at.calls.last_items(reads).map(call => call.args.at)).size == reads
}
