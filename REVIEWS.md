# Reviews

## 2027-01-08, at 8571da1

Two bugs: one in `import`, and one in README.md's way of copying a store.

### Bugs

**1. Importing joined surveys splits a place in two, and later surveys then go to the wrong half.**

```sh
printf '\357\273\277Archives\tramp\tyes\r\n' > a
printf '\357\273\277"Ward 4, East"\tramp\tyes\r\n"Ward 4, East"\tlift\tworking\r\n' > b
printf '\357\273\277"Ward 4, East"\tlift\tbroken\r\n' > c
facts db init
cat a b | facts db import -
facts db import c
facts db find -s 'Ward 4, East'
facts db conflicts
cat a b | facts db import -
```

- Right answer: `find` gives all three facts, and `conflicts` gives the two about the lift, as they do when
  a, b and c are imported one by one. No cell's text has a quote. The repeated import adds nothing, since
  README.md calls it safe to run again, and its one exception (`"""Karibu"""`) isn't in these files.
- What it did: `find` said only that the lift is `working`, and `conflicts` printed nothing. The ramp and
  the broken lift were under `"Ward 4, East"`, quotes and all, even though c was imported by itself. The
  repeat said `1 added, 2 already known`. Every command succeeded, with no warning.
- NOTES.md says that a part after a later byte-order mark isn't quoted, which the ticket's words allow. But
  a hidden broken lift is what the owner reported in the ticket on look-alike names. The build before
  unquoting (a28daad) kept these facts under one name, and listed the conflict.

**2. After a second backup, README.md's restore brings back the first one.**

```sh
facts access init
facts access add A ramp yes
flock access cp -r access backup
facts access add B ramp no
flock access cp -r access backup
# Now run README.md's commands to restore.
facts access find
```

- Right answer: both facts, since both were in the store when it was last copied.
- What it did: the restore printed `ok` and succeeded, and `find` gave only A's fact. The newer copy is in
  backup/access, and nothing says so. This is in README.md's commands, and not in `facts`.

### For the owner to decide

README.md or NOTES.md names each of these gaps. I tried them, and each can hurt with no warning.

1. **A store that was filled before unquoting still has the ticket's fault** (the open question in
   NOTES.md). The old build imported `"32"""`. This one then imported that cell for another building, and
   `count -v '32"'` still gave 0. README.md's mend works, but it takes an `add` and a `merge` for each such
   name. A new store can do it too: once the cell `"""Karibu, welcome"""` is imported, a later
   `"Karibu, welcome"` keeps its quotes, and `count -v 'Karibu, welcome'` gives 0.
2. **Once a store holds the name `""`, blank quoted cells become facts.** The name can come from an old
   import, or from a ditto mark. The row `Lib`, `ramp`, `""` was then added, where the ticket refuses it. A
   row of three `""` was added too, where the ticket skips it.
3. **`find | import` into another store can drop a fact.** With the values `"Karibu"` and `Karibu` for one
   sign, it said `1 added, 1 already known`.
4. **A cell with a tab or a line break can be read as other facts.** The two cells `a` and `"b<TAB>c"` were
   accepted as one fact of three parts. The ticket asks for this reading, and such a row is refused unless
   its pieces happen to come in threes.

### Tried, with no fault found

- 1,740 random histories of 70 changes, against a separate model: adds, imports, removes, paused merges,
  resumes, unmerges and `unalias`, with names of up to 5 KB, and `find` and `check` after each change.
- 2,400 random imports of quotes, spaces, invisible characters and both line endings, against README.md's
  rules. Importing what `find` printed into the same store never added a fact.
- A million quoted lines (3 s), then two large merges undone out of order, which gave the same listing
  back. A million blank rows, a cell of 30 MB, and a name with 600,000 accents.
- 200 rounds of three merges, resumes or unmerges at once, with 172 kills. Forty adds at once through a link.
- 200 stores with a file cut short or a bit flipped. `find` was right, or reported the damage.
- Names like options, bytes that aren't UTF-8, a full output, a store inside a store, and `find` piped into
  `import`.
