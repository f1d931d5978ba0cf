// A store is a folder with a file of pages and a root file. A change writes pages that aren't in
// use, syncs them, and then replaces the root file. So there's nothing to repair after a kill.
//
// Files are reached through the open folder that was locked, and never by a path, which may lead to
// another store by then.
import io { Folder }
import ./contents { Nodes }
import ./fact { Fact }
import ./names { AliasRegistry, Progress, mentions }
import ./node { Tree }
import ./order { Order, Plan }
import ./pager { Damage, PageSize, Pager }
import ./root { Root }
import ./search
import ./tree { Flow }
import ./tree_edit { Action }
import ./waiting

pub type Store {
  pub readonly pages: Pager,
  pub readonly trees: [Tree; 3],
  pub aliases: AliasRegistry,
  pub unfinished: Progress?,          // a merge that has facts left to refile
  pub readonly originals: [Tree; 3],  // one for each Order (see origins.stet)
  pub readonly derived: Tree,         // in the order spv (see origins.stet)
}

pub spec fn Store.has(self, nodes: Nodes, fact: Fact) -> Bool { nodes.have_in(@trees, :spv, fact) }

pub type NoStore {}

// A whole disk block, so that a torn write can't reach the page beside it.
const default_page_size = 4096

const root_name = "facts.root"
const draft_name = "facts.root.new"
const pages_name = "facts.pages"

// Makes an empty store, unless the folder has one already.
pub fn create(path: Path, page_size: PageSize = default_page_size) {
  folder = Folder.open_or_create(path)
  _lock = lock_to_change(folder)
  if read_root(folder) is some(saved) {
    Store(open_pages(folder), saved).pages.check_size()
    return folder.sync()
  }

  // The draft tells a store that isn't finished from a small one that has lost its root.
  folder.save(draft_name, Root { page_size }.encode())
  folder.open_to_write(pages_name).sync()
  folder.rename(draft_name, root_name)
}

// Reads the store. Other readers may run meanwhile, and a change waits.
pub fn view<T: Owned, E>(path: Path, look: fn(Store) -> T fails E) -> T {
  claim before read_root(opened) { Folder.lock(opened, _, true) returned _ } except [look]
  claim never uses files except [files.read, Folder.lock]

  folder = Folder.open_to_read(path) catch io.Error { reason: :missing, .. } { fail NoStore {} }
  _lock = lock_to_view(folder)
  saved = read_root(folder) else fail NoStore {}
  look(Store(open_pages(folder), saved))
}

// As `view`, but it looks again if the folder was replaced meanwhile.
pub fn view_latest<T: Owned, E>(path: Path, look: fn(Store) -> T fails E) -> T {
  loop {
    before = io.stat(path) else fail NoStore {}
    seen = view(path, look)
    if io.stat(path) is some(after) and after.is_same_file(before) { return seen }
  }
}

// Saves all that `work` does, or nothing if it fails. So `work` must pass on any failure of the
// store's methods, which may have released pages that the orders still use.
pub fn change<T: Owned, E>(path: Path, work: fn(edit Store) -> T fails E) -> T {
  claim before read_root(opened) { Folder.lock(opened, _, false) returned _ } except [work]

  folder = Folder.open_to_edit(path) catch io.Error { reason: :missing, .. } { fail NoStore {} }
  _lock = lock_to_change(folder)
  var store = begin_change(folder)
  outcome = work(edit store)
  store.commit(folder)
  outcome
}

fn lock_to_view(folder: Folder) -> io.Lock {
  if open_line(folder) is some(line) { waiting.give_way(line) }
  folder.lock(shared: true)
}

fn lock_to_change(folder: Folder) -> io.Lock {
  line = open_line(folder)  // Its place lasts until this is closed, once the lock has been taken.
  if line is some(file) { waiting.join(file) }
  folder.lock()
}

// The line is kept on the file of pages, which is never replaced. If that's missing, there's no
// store or a damaged one, and which it is can only be told under the lock.
fn open_line(folder: Folder) -> io.File? {
  folder.open(pages_name) catch io.Error { reason: :missing, .. } { return none }
}

fn Store.new(take file: io.File, take saved: Root) -> Store {
  Store {
    pages: Pager(file, saved.page_size, saved.space),
    trees: saved.trees,
    aliases: saved.aliases,
    unfinished: saved.unfinished,
    originals: saved.originals,
    derived: saved.derived,
  }
}

fn read_root(folder: Folder) -> Root? {
  saved = folder.read(root_name) catch io.Error { reason: :missing, .. } {
    if folder.stat(pages_name) is some(pages)
        and (pages.size > 0 or not folder.exists(draft_name)) {
      fail Damage { problem: "the root file is missing" }
    }

    return none
  }

  root.decode(saved)
}

// `create` makes this file durable before there's a root, so no kill can leave a root without it.
const pages_are_missing = Damage { problem: "the file of pages is missing" }

fn open_pages(folder: Folder) -> io.File {
  folder.open(pages_name) catch io.Error { reason: :missing, .. } { fail pages_are_missing }
}

fn begin_change(folder: Folder) -> Store {
  saved = read_root(folder) else fail NoStore {}

  // The last change may have been killed before its root was durable. A power cut would then bring
  // back the root before it, whose pages this change is about to reuse.
  folder.sync()

  file = folder.open_to_write(pages_name, create: false) catch io.Error { reason: :missing, .. } {
    fail pages_are_missing
  }

  saved_size = Int(saved.space.page_count) * saved.page_size

  // Drop what an unfinished change added. If its sync failed, writing there again wouldn't last.
  if file.size() > saved_size { file.resize(saved_size) }

  store = Store(file, saved)
  store.pages.check_size()
  store
}

fn Store.commit(self, folder: Folder) {
  require @trees.all(filed => filed.count == @trees[0].count)

  // The root is saved only once the pages are durable, and success means that it was saved.
  claim before Folder.save(_, _, _, _, _) { io.File.sync returned _ }
  claim if succeeds { Folder.save returned _ }

  // It's the state that the change left, and not some other one whose orders agree.
  claim before Root.encode(saving) {
    saving.trees == @trees
      and saving.space == @pages.space()
      and saving.aliases == @aliases
      and saving.unfinished == @unfinished
      and saving.originals == @originals
      and saving.derived == @derived
  }

  changed = Root {
    page_size: @pages.page_size,
    space: @pages.space(),
    trees: @trees,
    aliases: @aliases,
    unfinished: @unfinished,
    originals: @originals,
    derived: @derived,
  }

  @pages.sync()
  folder.save(root_name, changed.encode())
}

pub fn Store.tree(self, order: Order) -> read Tree { @trees[Int(order)] }

pub fn Store.originals_in(self, order: Order) -> read Tree { @originals[Int(order)] }

// Those of `facts` that are filed, under exactly these names.
pub fn Store.filed_among(self, facts: [Fact]) -> List<Fact> {
  search.found_in(@pages, @tree(:spv), facts)
}

pub fn Store.unfiled_among(self, facts: [Fact]) -> List<Fact> {
  search.missing_from(@pages, @tree(:spv), facts)
}

pub fn Store.count(self, plan: Plan) -> Size {
  claim every nodes: Nodes {
    if succeeds
        and nodes.match_the_file()
        and nodes.orders_agree(@trees)
        and plan.prefix.size <= tree.parts_per_fact {
      spec found = nodes.below(@tree(plan.order), plan.prefix)
      result == found.count and nodes.is_sound(found, plan.prefix.size)
    }
  }

  tree.below(@pages, @tree(plan.order), plan.prefix).count
}

// Whether any fact has `name` as one of its parts. Each part leads one of the orders.
pub fn Store.uses(self, name: Str) -> Bool {
  claim every nodes: Nodes {
    if succeeds and nodes.match_the_file() and nodes.orders_agree(@trees) and not result {
      every fact: Fact { not (@has(nodes, fact) and mentions(fact, name)) }
    }
  }

  @begins_a_fact(:spv, name) or @begins_a_fact(:pvs, name) or @begins_a_fact(:vsp, name)
}

fn Store.begins_a_fact(self, order: Order, name: Str) -> Bool {
  claim every nodes: Nodes {
    if succeeds and nodes.match_the_file() and nodes.orders_agree(@trees) and not result {
      every fact: Fact { not (@has(nodes, fact) and fact.get(order.first) == name) }
    }
  }

  proof contents.empty_trees_hold_nothing(@tree(order), name)
  @count(Plan { order, prefix: [name] }) > 0
}

pub fn Store.scan(self, plan: Plan, visit: fn(Fact) -> Flow) {
  claim before tree.scan(_, top, prefix, _) {
    top == @tree(plan.order) and prefix == plan.prefix
  } except [visit]

  claim if succeeds { tree.scan.calls.size == 1 } except [visit]

  _ = tree.scan(@pages, @tree(plan.order), plan.prefix, filing => visit(plan.order.fact(filing)))
}

// Adds or removes the facts in all three orders, and returns how many were really added or removed.
pub fn Store.apply(edit self, action: Action, facts: [Fact]) -> Int {
  claim if fails { @trees == old @trees }
  claim identical(@aliases, old @aliases) and @unfinished == old @unfinished
  claim every nodes: Nodes {
    if succeeds and nodes.match_the_file() and nodes.orders_agree(old @trees) {
      nodes.orders_agree(@trees) and every fact: Fact {
        @has(nodes, fact)
          == if facts.has(fact) { action is :add } else { (old self).has(nodes, fact) }
      }
    }
  }

  count_before = @tree(:spv).count
  @trees = [
    apply_in(edit @pages, @trees[0], :spv, action, facts),
    apply_in(edit @pages, @trees[1], :pvs, action, facts),
    apply_in(edit @pages, @trees[2], :vsp, action, facts),
  ]

  (@tree(:spv).count - count_before).abs()
}

pub fn Store.edit_originals(edit self, action: Action, facts: [Fact]) {
  @originals = [
    apply_in(edit @pages, @originals[0], :spv, action, facts),
    apply_in(edit @pages, @originals[1], :pvs, action, facts),
    apply_in(edit @pages, @originals[2], :vsp, action, facts),
  ]
}

pub fn Store.edit_derived(edit self, action: Action, facts: [Fact]) {
  @derived = apply_in(edit @pages, @derived, :spv, action, facts)
}

fn apply_in(edit pages: Pager, before: Tree, order: Order, action: Action, facts: [Fact]) -> Tree {
  claim every nodes: Nodes {
    if succeeds and nodes.match_the_file() and nodes.is_sound(before, 0) {
      nodes.is_sound(result, 0) and every fact: Fact {
        nodes.holds(result, 0, order.filing(fact))
          == if facts.has(fact) {
            action is :add
          } else {
            nodes.holds(before, 0, order.filing(fact))
          }
      }
    }
  }

  filings = facts.map(fact => order.filing(fact))
  tree_edit.apply(edit pages, before, action, filings)
}
