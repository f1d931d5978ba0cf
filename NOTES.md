# Notes

## Rules that must always hold
1. All three orders show exactly the same facts, after any kill or power cut.
2. A change that was reported as done is never lost. One that was cut short, even an import or an unmerge,
   is all there or not there at all.
3. A damaged file is reported, and never read as if it held other facts.
4. A lookup gives exactly the facts that match, and their true count, from an order that begins with
   the parts that I know.
5. New lookups never keep a waiting change out.
6. Any name that the store prints can be given back, and means that same name, whichever version stored
   it. So importing what `find` has just printed into the same store succeeds, and adds nothing. Only for
   a new fact in an import does rule 7 come first.
7. An import never adds a fact by guessing between two readings, and one with a bad line adds nothing.
8. A quote inside a cell's text, such as an inch mark, is neither lost nor doubled by an import. Where
   the cell is spelled exactly like a stored name, rules 6 and 7 come first.
9. A merge loses nothing that we know: facts that become the same are kept once, and facts that
   disagree all stay visible. When it finishes, it lists every conflict that it made and that still stands.
10. However often a merge is stopped and resumed, it ends the same, and it never claims to be done while
    a fact remains under the old name.
11. An unmerge loses no fact that was given and not removed, brings back none that was removed, and
    undoes no other merge. A merge followed by its unmerge leaves exactly the facts and aliases that were
    there before, however far the merge got.
12. README.md's restore brings back the latest finished backup, and deletes no store that an earlier
    restore set aside, however often either is run or cut short.

## Other rules

### Names and imports
- A part can be any length. Once it's tidied, it can't be blank, or have a tab, a line break, another
  control character or a mark that changes the direction of text.
- The store also holds the name that an alias leads to, even with no facts left, since `merges` prints it.
- Byte-order marks that begin any line of an import belong to its first name if the store holds that name
  with them. Of several such names, the one with the most marks is meant. Other marks are the files', and
  the name after them counts as given exactly.
- A byte-order mark after a tab isn't a file's, so a part that begins with one there isn't quoted.
- What's between a part's quotes counts as given exactly, so it may be an untidy stored name.
- An import goes by the names and facts that the store had when it began. So a line with two readings is
  new even if another line of that import gives the same fact.
- Bad input is refused before the store is opened, unless a part has only spaces and invisible
  characters, or is quoted and blank inside. That may be a stored name, and a line that has such a stored
  name isn't blank.

### Merges
- Asking for the same merge again resumes it, and records nothing new if it already holds. A merge into an
  alias counts as one into the kept name that it printed.
- A merge ends by listing the conflicts whose subject or property is the kept name, old or new, each fact
  once, in the order of `conflicts`. It reads no fact that lacks that name. So does a `resume` that
  finishes it, and the same merge if it's asked for again. A `resume` with nothing to do lists none.
- With no options, a merge keeps a small lookup waiting for about two seconds at most.
- A running `merge` or `resume` that finds its merge gone, with no fact under the old name, succeeds with
  "nothing is left to merge from …", whatever became of those facts. It says that it didn't finish if it finds
  no store, or if facts are back under the old name when it lists its conflicts, even after its last step.
- An unmerge lists no conflicts, and leaves the other lines of `merges` in their order.
- An unmerge of a name that isn't an alias succeeds and says so, even while a merge is unfinished. If there
  are two reasons to refuse an unmerge, the message gives the unfinished merge.
- An earlier version's alias counts as merged into the name that it stood for when this version met it.

### The store's files, and taking turns
- Facts are listed in the order that the lookup reads, sorted by their bytes.
- `init` reports an existing store as damaged if its root is bad, or its file of pages is missing or
  cut short. Only `check` reads every page.
- A folder with only one of facts.root and facts.pages is a damaged store, to every command. An `init`
  that was cut short leaves facts.root.new as well, and can be run again.
- A change waits for the store with no time limit. Lookups that start meanwhile wait behind it, even while
  it's suspended, but not once it's killed. `init` and each step of a merge count as changes. Waiting changes
  go in no set order.
- A lookup needs only permission to read the store.
- A lookup, a change or a merge's step ends in the folder where it began, even if that's moved meanwhile.
  The folder may be reached by a symbolic link, but facts.root and facts.pages can't be such links.
