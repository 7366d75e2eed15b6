# Reviews

## 2027-01-09, of bb9c8c9
**No bug found.** These were tried on the built program:
- 1,434 drawn feeds, against a model written for this review, with abandoned batches, late and resent
  ones, a lying index, trims, and 5,120 runs that were killed or given a disk error at a system call.
  The tree, the replayed log, the exit codes, and the status's first line and abandoned batches agreed.
- Two watchers beside `apply`, `abandon`, `log` and `trim`, all at once. Also a watcher with renamed and
  hard-linked batches, a swapped feed, and an overflowing inotify queue.
- Odd names and line ends, paths over 4,096 bytes, links and pipes in the feed and the tree, the lowest
  and highest batch numbers, other forms of SHA256SUMS, state files cut short, and a full output device.
- 3,000 held batches with a limit of 1,024 open files, and `status` with 1.3 million held changes and
  650 gaps, which took 19 s.

Not tried: power cuts, an older version's database, and folders that can't be read.

### For the owner to decide
1. **One overlap costs all of an abandoned batch that turns up.** This is NOTES.md's open question.
   Start with `old/x` in the tree. Batch 2 is `replace a/1.xml f` and `remove new/x`. Apply, abandon 1
   and apply again, which skips both. Batch 1 then arrives with `add a/1.xml f`, `move old new` and
   `add other/9.xml f`. It's refused whole, even the unrelated article, although batch 2 changed
   nothing. The ticket says to take it. Resent without the overlaps, as README.md advises, it's taken,
   and the status is just `complete through batch 2`. But `a/1.xml` is in the tree in neither version,
   and the withdrawn article is still at `old/x`. Only the two `skipped` entries show it.
2. **A held article that's damaged inside the database is published without a warning.** Receive
   `add z f` as batch 4 while 3 is missing, cut two bytes off `db/state/batches/4/0`, and deliver 3.
   `apply` exits with 0 and the tree has the short text, though a good copy is still in the feed. This
   takes a disk fault or an outside hand, but an article can be held for months. Each other state file
   that was cut short was called damaged when it was read.
3. **An index that's read between two lines for one batch can cost that batch.** With the index at
   `1 a`, batch 2's `replace b/1 f` goes ahead and is skipped. Once `1 b` is added, batch 1's honest
   `add b/1 f` is refused for good. README.md warns of this, and the owner has accepted it before.
4. **A batch that passes every article through one name is slow.** 32,000 pairs of
   `add incoming.xml f` and `move incoming.xml j/N.xml` took 60 s, against 2 s with a name for each.

Smaller things:
- `apply`, `status` and `abandon` exit with 101 if their output is on a full disk. README.md gives 2.
- `$'caf\xe9'` in `changes`, as the log prints it, is refused as NOTES.md says, but the reason given is
  "a quote isn't closed".
- One path of 2,100 names takes 9 s to add, move and remove, and one of 5,000 was stopped at 100 s.

## 2027-01-09, a second review, of 47236be
**One bug, of speed.** No wrong tree and no lost change was found.

### Bug: many late batches take minutes where seconds would do
- **Input:** The index has `N daily` for each N from 1 to 1000. Batch 1001 comes first, with a million
  lines `add archive/K/I.xml f`, a thousand to a folder, and `apply` makes them all. Then batches 1 to
  1000 arrive together, each with the one line `add daily/N.xml f`. Run `apply` again.
- **The right answer:** About 9 s. The same 1,000 batches take 8 s in a new database, and one of them
  alone takes 0.4 s in this one. They keep to the index, and overlap nothing that went ahead.
- **What it did:** It took 125 s, of which 116 s was computing, against 0.8 s. The result was right.
- **It's worse when the newer half of an archive is loaded first.** Take 10,000 batches of 100 adds, a
  million changes as in README.md, each in a folder of its own that the index announces. Batches 1 to
  5000 took 73 s when they came first, and **679 s** when they came after the rest. Their computing
  time grew from 11 s to 44 s between 1,000 and 2,000 batches of 200. Other work shared the machine
  for these runs, but not for the first input.

### What else was tried
These were tried on the built program, where the first review didn't look:
- 1,493 drawn feeds that began under one of three older versions (775c9d6, 44d28dd and 0c81f4b) and
  ended under this one, with 3,082 kills. The tree matched my own model, and the log replayed to it.
  Baseline names had odd bytes, and each entry was read back through bash and found by `--path`.
- Folders and files that can't be read or written, in the feed, the tree and the state. A watcher took
  each batch once it could be read.
- 1,263 deliveries to watchers: by `cp`, `tar` and links, moved aside and back, deleted and resent, with
  a subfolder swapped, and while the watcher was stopped. None was missed. Also deleting 78,000 folders
  from a watched feed.
- A 4.6 GB article, a file size limit, killed trims, closed output, odd database names, a database
  inside the feed or another's tree, and piping `status` into `abandon` and `log` into `trim`.

Not tried: real power cuts. I only read the order of one run's syncs and renames, and found no gap.

### For the owner to decide
1. **A read-only folder inside a withdrawn one stops every run.** The baseline has `j/2020/1`, with
   `j/2020` at mode 555, as a copy of a read-only archive would. Without root's rights, `remove j` takes
   `j` out of the tree, and then exits with 2: `db/state/batches/1/0: access is denied`. That folder's
   own mode is fine. Each later `apply` stops there too, and takes no batch, and the log doesn't show
   the withdrawal. `chmod -R u+w db/state` mends it, and nothing is lost. NOTES.md only asks that
   what's below the folder can be listed.
2. **`watch` stops once the feed has more folders than inotify allows,** which was 206,312 here. With
   110 batches of 2,000 folders, as for one folder to an article, it exits with 2 and says
   `feed: too many files are open`, which points at the wrong limit. README.md doesn't mention this.
3. **A run on a hard-linked copy of a database rewrites the original's log, without a warning.** After
   batch 1, run `cp -al db trial`. Apply `add b f` to `db` as batch 2, and `log db` ends with
   `2 batch 2: added b`. Apply `add c f` to `trial`, and that line becomes `2 batch 2: added c`, though
   db's tree has `b` and no `c`. README.md doesn't say how a database may be copied.

Smaller things:
- `log --path a --path b` prints only b's entries, and doesn't say that it left out the first.
- If a received batch's `changes` is edited and its SHA256SUMS isn't, `apply` says nothing and exits
  with 0. The first contents stay.
