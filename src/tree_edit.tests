import io
import random
import system { FakeDisk }
import ./pager { PageSize }
import ./space { Space }

with Fs, Disk, FileInfo, FileControl = FakeDisk.new()

type Row = [Text; 3]
data Sample { pages: Pager, root: Tree = Tree {} }

fn Sample.new(page_size: PageSize) -> Sample {
  Sample { pages: Pager(io.open_to_write("pages"), page_size, Space {}) }
}

// Each batch is a change of its own, so it reuses the pages that the one before it released.
fn Sample.apply(edit self, action: Action, rows: [Row]) {
  var filings = List<Filing>()
  for row in rows { filings.push([row[0], row[1], row[2]]) }
  @pages = Pager(io.open_to_write("pages"), @pages.page_size, @pages.space())
  @root = apply(edit @pages, @root, action, filings)
}

fn Sample.rows(self, root: Tree, prefix: [Text] = []) -> List<Row> {
  var rows = List<Row>()
  _ = tree.scan(@pages, root, prefix, filing => {
    rows.push([filing[0], filing[1], filing[2]])
    :go_on
  })

  rows
}

fn Sample.pages_in_use(self) -> Int { Int(@pages.space().page_count) - @pages.space().free.size }

// Mostly short, but now and then longer than a page.
fn random_part(edit rng: random.Rng, choices: Int) -> Text {
  number = rng.below(choices)
  if number % 13 == 12 { "{number}".repeat(60) } else { "{number}" }
}

test "a tree agrees with a set, and a change leaves the old tree whole" (seed: u64) {
  var rng = random.new(seed), sample = Sample(64 + rng.below(100)), model = Set<Row>()
  choices = List.filled_by(3, _ => [2, 5, 90][rng.below(3)])
  for _ in 0..6 {
    old_root = sample.root
    old_rows = model.keys().sorted()
    var rows = List.filled_by(1 + rng.below([3, 80][rng.below(2)]), _ => [
      random_part(edit rng, choices[0]),
      random_part(edit rng, choices[1]),
      random_part(edit rng, choices[2]),
    ])
    if rng.below(3) == 0 {
      start = rng.below(old_rows.size + 1)
      rows.extend(old_rows[start..].first_items(rng.below(60)))
      sample.apply(:remove, rows)
      model = model.difference(Set.of(rows))
    } else {
      sample.apply(:add, rows)
      model.extend(rows)
    }

    expect sample.rows(old_root) == old_rows
    for known in 0..=3 {
      prefix = rows[0][..known]
      matches = model.keys().filter(row => row.starts_with(prefix)).sorted()
      expect sample.rows(sample.root, prefix) == matches
      expect tree.below(sample.pages, sample.root, prefix).count == matches.size
    }
  }

  sample.apply(:remove, model.keys())
  expect sample.root == Tree {} and sample.pages_in_use() == 0
}

test "leading parts are stored once, even when their facts fill many pages" {
  var sample = Sample(256)
  sample.apply(:add, List.filled_by(500, i => ["library", "door", "{i}"]))
  file = io.read("pages").utf8_lossy()
  :embedded(top) = sample.root.root else panic("one subject doesn't need a page")
  stored = file + top.utf8_lossy()
  expect sample.pages_in_use() > 5
  expect stored.count("library") == 1 and stored.count("door") == 1
}

test "a tree gives its pages back as it thins out" {
  var sample = Sample(256)
  rows: List<Row> = List.filled_by(400, i => [i.zero_pad(3), "p", "v"])
  sample.apply(:add, rows)
  expect sample.pages_in_use() > 25
  for index, row in rows {
    if index % 20 != 0 { sample.apply(:remove, [row]) }
  }

  expect sample.root.count == 20 and sample.pages_in_use() <= 6
  expect load(sample.pages, sample.root).height == 1
}

test "a batch that changes nothing writes nothing" {
  var sample = Sample(64)
  rows: List<Row> = List.filled_by(100, i => ["{i}", "p", "v"])
  sample.apply(:add, rows)
  before = io.read("pages")
  sample.apply(:add, rows)
  sample.apply(:remove, [["7", "p", "other"]])
  expect io.read("pages") == before
}

// The numbers below `count`: rising, falling or shuffled.
fn in_some_order(edit rng: random.Rng, count: Size) -> List<Int> {
  var numbers = List.filled_by(count, number => number)
  match rng.below(3) {
    0 => {}
    1 => numbers.reverse()
    else => rng.shuffle(edit numbers)
  }

  numbers
}

test "however long its parts, a tree needs twice as many for each level" (seed: u64) {
  var rng = random.new(seed), sample = Sample(64 + rng.below(100))
  depth = rng.below(parts_per_fact)
  prefix: List<Text> = List.filled(depth, "shared")
  long_one_in = [1, 3, 20][rng.below(3)]
  parts = List.filled_by(40, number => {
    padding = if rng.below(long_one_in) == 0 { rng.below(200) } else { 0 }
    number.zero_pad(2) + "x".repeat(padding)
  })

  for action in Action.all {
    for number in in_some_order(edit rng, parts.size) {
      var row: Row = ["shared", "shared", "shared"]
      row[depth] = parts[number]
      sample.apply(action, [row])
      top = tree.below(sample.pages, sample.root, prefix)
      expect 2.pow(load(sample.pages, top).height + 1) <= max(top.count, 2)
    }
  }

  expect sample.pages_in_use() == 0
}
