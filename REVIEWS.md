# Reviews

## 2027-01-08, at 8571da1

Two bugs: one in `import`, and one in README.md's way of copying a store.

### Bugs

**1. Importing joined surveys splits a place in two, and later surveys then go to the wrong half.**

```sh
printf '\357\273\277Archives\tramp\tyes\r\n' > a
printf '\357\273\277"Ward 4, East"\tramp\tyes\r\n"Ward 4, East"\tlift\tworking\r\n' > b
printf '\357\273\277"Ward 4, East"\tlift\tbroken\r\n' > c
facts db init
cat a b | facts db import -
facts db import c
facts db find -s 'Ward 4, East'
facts db conflicts
cat a b | facts db import -
```

- Right answer: `find` gives all three facts, and `conflicts` gives the two about the lift, as they do when
  a, b and c are imported one by one. No cell's text has a quote. The repeated import adds nothing, since
  README.md calls it safe to run again, and its one exception (`"""Karibu"""`) isn't in these files.
- What it did: `find` said only that the lift is `working`, and `conflicts` printed nothing. The ramp and
  the broken lift were under `"Ward 4, East"`, quotes and all, even though c was imported by itself. The
  repeat said `1 added, 2 already known`. Every command succeeded, with no warning.
- NOTES.md says that a part after a later byte-order mark isn't quoted, which the ticket's words allow. But
  a hidden broken lift is what the owner reported in the ticket on look-alike names. The build before
  unquoting (a28daad) kept these facts under one name, and listed the conflict.

**2. After a second backup, README.md's restore brings back the first one.**

```sh
facts access init
facts access add A ramp yes
flock access cp -r access backup
facts access add B ramp no
flock access cp -r access backup
# Now run README.md's commands to restore.
facts access find
```

- Right answer: both facts, since both were in the store when it was last copied.
- What it did: the restore printed `ok` and succeeded, and `find` gave only A's fact. The newer copy is in
  backup/access, and nothing says so. This is in README.md's commands, and not in `facts`.

### For the owner to decide

README.md or NOTES.md names each of these gaps. I tried them, and each can hurt with no warning.

1. **A store that was filled before unquoting still has the ticket's fault** (the open question in
   NOTES.md). The old build imported `"32"""`. This one then imported that cell for another building, and
   `count -v '32"'` still gave 0. README.md's mend works, but it takes an `add` and a `merge` for each such
   name. A new store can do it too: once the cell `"""Karibu, welcome"""` is imported, a later
   `"Karibu, welcome"` keeps its quotes, and `count -v 'Karibu, welcome'` gives 0.
2. **Once a store holds the name `""`, blank quoted cells become facts.** The name can come from an old
   import, or from a ditto mark. The row `Lib`, `ramp`, `""` was then added, where the ticket refuses it. A
   row of three `""` was added too, where the ticket skips it.
3. **`find | import` into another store can drop a fact.** With the values `"Karibu"` and `Karibu` for one
   sign, it said `1 added, 1 already known`.
4. **A cell with a tab or a line break can be read as other facts.** The two cells `a` and `"b<TAB>c"` were
   accepted as one fact of three parts. The ticket asks for this reading, and such a row is refused unless
   its pieces happen to come in threes.

### Tried, with no fault found

- 1,740 random histories of 70 changes, against a separate model: adds, imports, removes, paused merges,
  resumes, unmerges and `unalias`, with names of up to 5 KB, and `find` and `check` after each change.
- 2,400 random imports of quotes, spaces, invisible characters and both line endings, against README.md's
  rules. Importing what `find` printed into the same store never added a fact.
- A million quoted lines (3 s), then two large merges undone out of order, which gave the same listing
  back. A million blank rows, a cell of 30 MB, and a name with 600,000 accents.
- 200 rounds of three merges, resumes or unmerges at once, with 172 kills. Forty adds at once through a link.
- 200 stores with a file cut short or a bit flipped. `find` was right, or reported the damage.
- Names like options, bytes that aren't UTF-8, a full output, a store inside a store, and `find` piped into
  `import`.

## 2027-01-08, again, at 342e4a9

This one looked where the review above didn't. It found one bug, of speed. The code hasn't changed since
that review, so its two bugs still stand.

### Bugs

**1. Merging two properties takes well over a minute and writes 8 GB, where seconds would do.**

```sh
facts db init
seq 500000 | awk '{ print "Building " $1 "\tphone\t07" 10000000 + $1 * 7919 % 500009
  print "Building " $1 "\tramp\tyes" }' | facts db import -
facts db add Archives telephone 0712345678
time facts db merge phone telephone
```

- Right answer: about 10 s. README.md says that among a million facts, "merging a name that's in 250,000
  of them takes 5 s", and this name is in twice as many. The owner does merge properties, as with
  `elevator` and `lift` in the ticket on look-alike names.
- What it did: it took 85 s (97 s on a second run), and wrote 8.4 GB for a store of 83 MB. With
  `--step-size 1000000`, the same merge gave the same facts in 7 s, and wrote 0.17 GB.
- At README.md's own size, 250,000 of a million, merging a value took 5 s. In the same store, merging the
  property `phone` took 37 s, and `ward`, with 1,450 different values, took 32 s.

### For the owner to decide

README.md or NOTES.md allows or warns of each of these. I tried them, and each can hurt.

1. **A change that meets a restore succeeds, but isn't in the restored store.** I ran README.md's restore
   during `merge Old New`. The merge said `nothing is left to merge from "Old" into "New"`, though all
   200,000 facts were still under Old, and the merge in `replaced` was unfinished too. Those words were
   agreed for a merge that's undone, but they read as if it were done. An `add` that was waiting while the
   folders were swapped said `1 added`, and `find` then lacked the fact.
2. **A repeated `resume` can leave a merge's conflicts unlisted.** I paused a merge of a working lift into
   a broken one. `resume > /dev/full` gave exit code 3, and running it again said only `nothing is left to
   merge`. So does a `resume` after a kill just past the last step. Rule 8 asks for the list, and a later
   line of NOTES.md excuses it. `conflicts` shows them.
3. **An earlier store's untidy name can be split by the very cell that made it.** The first version
   (fff7d11) imported `City  Hall `, with two spaces inside and one after, and stored it trimmed. That cell
   isn't the stored spelling, so this version tidies it to another name. A later survey's broken lift went
   there, and `conflicts` was empty. No command lists the untidy names that need merging.
4. **Ctrl-Z on a merge can stop every lookup.** With the merge suspended, a `count` was still waiting after
   20 s, though it did say that it was waiting for the lock. Ctrl-C is safe.
5. **Restoring only facts.root can pass `check`, and the next change then destroys the newer pages.** With
   the root of a one-fact backup over a store of 5,001, `check` said ok, and an `add` emptied facts.pages.
   Putting the right root back then gave a damaged store. README.md does say to restore both files.

### Tried, with no fault found

- 1,302 random histories of up to 45 changes that an earlier version (fff7d11 or d410a02) began and this
  one went on with, against a separate model. They compared refusals, closing lists, `check`, and `find`,
  `count`, `tally` and `conflicts` with known parts, also during a paused merge.
- 4,160 runs with a kill or an error put into one system call by strace, in turn for the file calls of
  `init`, `import`, `remove`, `merge`, `unmerge`, `unalias`, `find` and `check`. Each change was whole, each
  success was true, and running it again finished the job and left no stray file.
- 353,794 names against Python's NFC, with each allowed character of Unicode 14, and mixed accents and spaces.
- Lookups and adds during a large merge, and among eight loops of adds. None waited a second.
- SIGINT, SIGTERM and SIGHUP during a merge and a piped import. Imports through a link, a named pipe and a
  nonblocking pipe. Closed input and output, odd paths for a store, and extreme step sizes.
- Files in UTF-16 or with only carriage returns, which are refused. A store's permissions and owner, which
  a change keeps. A store with 5,000 aliases, where a count took 6 ms.
