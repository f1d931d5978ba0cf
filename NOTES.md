# Notes

## Open questions
- **Should an imported line with two readings count as given, when it's accepted?** It does today, under the
  stored name, since the ticket keeps such lines as they were. So `"yes"` cells that were imported while
  `"yes"` was merged into `yes` go back to `"yes"`, quotes and all, if that merge is undone.

## Rules that must always hold
1. All three orders show exactly the same facts, after any kill or power cut.
2. A change that was reported as done is never lost, and one that was cut short is all there or not
   there at all.
3. A lookup gives exactly the facts that match, and their true count, from an order that begins with
   the parts that I know.
4. A merge loses nothing that we know: facts that become the same are kept once, and facts that
   disagree all stay visible.
5. However often a merge is stopped and resumed, it ends the same, with no fact under the old name.
6. A damaged file is reported, and never read as if it held other facts.
7. Any name that the store prints can be given back, and means that same name, whichever version
   stored it. Only for a new fact in an import does rule 17 come first.
8. A finished merge lists every conflict that it made, if that conflict still stands.
9. New lookups never keep a waiting change out.
10. A merge followed by its unmerge leaves exactly the facts and aliases that were there before, however
    far the merge got.
11. An unmerge loses no fact that was given and not removed, brings back none that was removed, and
    undoes no other merge.
12. After any kill, an unmerge is all there or not there at all.
13. A quote inside a cell's text, such as an inch mark, is neither lost nor doubled by an import. Where
    the cell is spelled exactly like a stored name, rules 7 and 17 come first.
14. Unquoting changes nothing in the import of a file with no double quotes.
15. An import with a bad line adds nothing.
16. README.md's restore brings back the latest finished backup, and deletes no store that an earlier
    restore set aside, however often either is run or cut short.
17. An import never adds a fact by guessing between two readings.
18. Importing what `find` has just printed into the same store succeeds, and adds nothing.
19. A merge never claims to be done while facts remain under the old name.

## Other rules
- The store also holds the name that an alias leads to, even with no facts left, since `merges` prints it.
  An untidy name isn't remembered once it has left the store.
- Byte-order marks that begin any line of an import belong to its first name if the store holds that name
  with them. Of several such names, the one with the most marks is meant. Other marks are the files', and
  the name after them counts as given exactly.
- An import unquotes each quoted part once, unless the store held that exact spelling when the import
  began. What's left counts as given exactly, so it may be a stored name too.
- A line with two readings is new unless the store showed its fact when the import began, even if another
  line of that import gives the same fact.
- A byte-order mark after a tab isn't a file's, so a part that begins with one there isn't quoted.
- Bad input is refused before the store is opened, unless a part has only spaces and invisible
  characters, or is quoted and blank inside. That may be a stored name, and a line that has such a stored
  name isn't blank.
- A part can be any length. Once it's tidied, it can't be blank, or have a tab, a line break, another
  control character or a mark that changes the direction of text.
- Only `init` makes a store, so a mistyped folder doesn't start a second one. It leaves an existing
  store as it is, and reports it as damaged if its root is bad, or its file of pages is missing or
  cut short. Only `check` reads every page.
- A folder with only one of facts.root and facts.pages is a damaged store, to every command. An `init`
  that was cut short leaves facts.root.new as well, and can be run again.
- Adding a fact that's there, or removing one that isn't, succeeds and says so.
- An import skips lines that unquoting and tidying leave blank.
- Facts are listed in the order that the lookup reads, sorted by their bytes.
- Any subject with two or more values for one property is a conflict, for a person to judge.
- A merge replaces the name wherever it is a whole subject, property or value, and leaves alone a longer
  name that only contains it. The old name stays as an alias of the kept one.
- A merge is refused if either name is in no fact, if the duplicate was already merged into something
  else, or if another merge is unfinished. Asking for the same merge again resumes it.
- Each fact shows under the names that it was given with, as changed by the merges that still stand. An
  `add` or an imported line counts as given even if it was already known. A `remove` takes the fact away
  under every name that it was given with.
- `unmerge NAME` undoes the one merge that made NAME an alias, finished or not, in one change. Names that
  were merged into NAME stand for it again. A merge into an alias counts as one into the kept name that
  it printed, and asking again for a merge that already holds records nothing new.
- With no options, a merge sizes its steps by the clock, so that a small lookup waits about two seconds at
  most. `--steps` without `--step-size` counts steps of 1,000 facts.
- A running `merge` or `resume` that finds its merge gone, with no fact under the old name, succeeds with
  "nothing is left to merge from …", whatever became of those facts. It says that it didn't finish if it finds
  no store, or if facts are back under the old name when it lists its conflicts, even after its last step.
- An unmerge counts as restored the facts that `find` newly shows, and as withdrawn those that it no
  longer shows. It lists no conflicts, and leaves the other lines of `merges` in their order.
- An unmerge of a name that isn't an alias succeeds and says so. Any other is refused while another merge
  is unfinished, or else if an earlier version began its merge.
- `unalias` frees the old name once its merge has finished, moves no facts, and makes that one merge
  final. What was given under the name, or merged into it, passes to the name that it was merged into.
- An earlier version's alias counts as merged into the name that it stood for when this version met it.
- A merge ends by listing the conflicts whose subject or property is the kept name, old or new, each fact
  once, in the order of `conflicts`. It reads no fact that lacks that name. So does a `resume` that
  finishes it, and the same merge if it's asked for again. A `resume` with nothing to do lists none.
- Lookups run side by side. A change waits until nothing else has the store, with no time limit.
  Lookups that start meanwhile wait behind it, even while it's suspended, but not once it's killed.
  `init` and each step of a merge count as changes. Waiting changes go in no set order.
- A lookup writes nothing, and needs only permission to read the store.
- A lookup, a change or a merge's step ends in the folder where it began, even if that's moved meanwhile.
  The folder may be reached by a symbolic link, but facts.root and facts.pages can't be such links.
- There are no commands to back up and restore. README.md shows how to do both.
