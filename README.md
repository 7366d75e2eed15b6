# backfill

Applies numbered batches of additions, moves and removals to a tree of articles on Linux, even when
some batches come days late. A change that no missing batch can affect is made at once. The others
are held, and released as the gaps fill.

    backfill init DATABASE [--first N]  make a database, whose articles are in DATABASE/tree
    backfill apply DATABASE FEED        take new batches, and make each change that can be
    backfill watch DATABASE FEED        apply now, and whenever something arrives
    backfill status DATABASE FEED       list what each missing batch is blocking
    backfill abandon DATABASE N         stop waiting for batch N
    backfill log DATABASE [--after N] [--path PATH]
                                        list what happened to each article
    backfill trim DATABASE N            forget the log's entries through N

It exits with 0 even if changes are held, with 1 if a batch or the index couldn't be used, and with 2
if it couldn't go on. It's safe to kill at any time. Build it with `stet build -o tmp/backfill`.

## An example
Batch 2 is late, and the index says that it touches one article of a journal that batch 3 moves.

```sh
publish() {
  mkdir -p feed/$1 && cat > feed/$1/changes && echo "text from batch $1" > feed/$1/article.xml
  (cd feed/$1 && sha256sum * > SHA256SUMS)
}

publish 1 <<END
add lancet/1.xml article.xml
END
publish 3 <<END
move lancet archive/lancet
add archive/lancet/2.xml article.xml
add cell/1.xml article.xml
END
echo '2 lancet/1.xml' > feed/index

backfill init db
backfill apply db feed
backfill status db feed
```
```text
batch 1: received
batch 3: received
batch 1: 1 applied, 0 skipped, 0 held
batch 3: 1 applied, 0 skipped, 2 held
complete through batch 1
batch 2 is missing, and blocks 2 changes
  batch 3: move lancet archive/lancet
  batch 3: add archive/lancet/2.xml
```
When it turns out to be a withdrawal, the journal moves without that article.

```sh
echo 'remove lancet/1.xml' | publish 2
backfill apply db feed
find db/tree -type f | sort
```
```text
batch 2: received
batch 2: 1 applied, 0 skipped, 0 held
batch 3: 2 applied, 0 skipped, 0 held
db/tree/archive/lancet/2.xml
db/tree/cell/1.xml
```

## How far it has got
A batch is **complete** if it's abandoned, or if it has been received and each of its changes has been
made or skipped. So an empty batch is complete once it's received. A change that had begun when a run
stopped counts as ready for the next apply, and its batch isn't complete until then.

The status's first line names the highest batch that's complete along with every one before it, however
the last run ended. If the database's first batch isn't, it says `no batch is complete yet`. After a run
that stopped, a complete batch's entries may only reach the log with the next `apply`.

## The feed
The feed is only read. Its files can be copied in by any tool and in any order, and a batch can be
deleted from it once it has been received, as long as you can get it again if a held article is damaged.
In `index` and `changes`, words are quoted as in a shell, and `#` begins a comment.

- **`index`** has a line for each batch: its number, and then the branches that it will touch, by the
  names that they have when its turn comes. A move touches both of its paths. A missing batch that
  isn't in the index holds everything after it. If you give a batch several lines, write the index
  under another name and rename it, since a part of it could pass for the whole.
- **`N/SHA256SUMS`** lists batch N's files, as `sha256sum` writes it. The batch is taken once
  `changes` and every file that it names are listed, and match.
- **`N/changes`** has a change on each line. One that doesn't fit the tree when its turn comes is
  skipped and reported, as it would be in order.

| Change | What it does | Skipped if |
|-|-|-|
| `add PATH FILE` | Puts the batch's FILE at PATH, over any article there | PATH is a folder, or is below an article |
| `replace PATH FILE` | The same, for an article that exists | PATH isn't an article |
| `move FROM TO` | Moves an article or a whole folder | FROM is absent, or TO is taken or below an article |
| `remove PATH` | Withdraws an article or a whole folder | PATH is absent |

A slash at the end of a path means nothing, and a move's TO is always the whole new name. So unlike
`mv`, `move a/1.xml archive/` makes an article called `archive`, or is skipped if that name is taken.

To start from a baseline, put it in DATABASE/tree before `init`. After that, others may only read the
tree. Keep the database on one file system, which tells upper case from lower. `watch` uses inotify,
so for a feed that another machine writes over NFS, run `apply` on a timer.

## Copying a database
Copy the whole folder between runs, by `cp -a db trial`, or by `cp -al db trial` to share the files
through hard links. To keep `apply` and `watch` waiting meanwhile, write `flock db cp -al db trial`.
The copy goes on as a separate database. After `cp -al`, the first of the two to add an entry copies
the log, so it needs room for that.

## A damaged article
The database keeps its own copy of a held article, and checks it before it goes into the tree. If the
copy is damaged or gone, and the feed has that batch intact, the article is taken from there without a
word. Otherwise each run stops with 2 when that change is due, until you put the batch back in the feed:

```text
backfill: db/state/batches/2/0: damaged, so deliver batch 2 again
```
A version from before this check can't read the batches that this one receives, so restart any older
`watch`.

## A lost batch
`backfill abandon db 2` records that you've stopped waiting for batch 2. From then on it blocks nothing,
whatever the index says, and the next `apply` or pass of `watch` makes the changes that nothing else is
holding. The status counts it as complete, and says `batch 2 was abandoned`. The command waits its turn
like `apply`, and is safe to repeat. It exits with 2 if the batch has been received or is below the
first, or if no later one has been received. Restart any `watch` of an older version, which would go on
waiting.

If the batch turns up after all, it's taken as usual, **unless a later change has gone ahead where it
has work.** Making its changes then could bring back a withdrawn article, or put old text over new. So
it's refused whole, with a message that names the later change, and stays abandoned until it's sent
without the changes that overlap.

To check that, the database keeps the list of changes of every later batch for as long as the batch is
abandoned. Runs only read those lists while there's a copy of it in the feed, so take out one that has
been refused.

## The log
`apply` and `watch` keep a log, so that a search index can follow the tree without scanning it. After
the example above, `backfill log db` prints:

```text
1 batch 1: added lancet/1.xml
2 batch 3: added cell/1.xml
3 batch 2: withdrawn lancet/1.xml
4 batch 3: added archive/lancet/2.xml
```
An entry is `added PATH`, `replaced PATH`, `moved FROM TO`, `withdrawn PATH` or `skipped CHANGE:
REASON`, whichever really happened. Moving or removing a folder gives one for each article below it,
sorted name by name in byte order, so the journal that was empty by then has none. Paths are quoted as
for a shell. An entry appears once its change is in the tree for good, or after a crash, with the next
`apply`.

- **`--after N`** prints the entries above N. Begin with 0, and then pass the last number that you saw.
  If N is past the last number given out, or entries above it were trimmed, it prints none and exits
  with 2.
- **`--path PATH`** prints those with a path at or below PATH, which is written without the feed's
  quoting. Either path of a move counts.
- **`trim`** frees the space of the entries through N, and their numbers are never used again. It waits
  its turn like `apply`, and copies the entries that it keeps, so it needs room for those.

`log` waits for no run, and no run waits for it. A database from before there was a log starts with an
empty one. Stop any older `watch` first, and don't go back to that version: it would make changes
without entries, or call the state damaged.

## What's proved
Each proof about the program covers one run, and stops at the calls that read or write files. What
reaches the disk, and what the next run reads back, is only tested.

Two changes overlap if a path of one is at, above or below a path of the other.

**Which changes a run chooses,** given the batches that it has loaded and the index as it was read:
- None goes ahead of a missing batch that has announced work where it overlaps, or that isn't in the
  index. None goes ahead of an older waiting change that it overlaps.
- A change is held only for one of those reasons, and none that has had its turn is chosen again.
- Changes that are made together never overlap, and are recorded as started before the tree is touched.
- Before any of them is made, skipped or logged, the check of their articles has been run and hasn't
  failed. That it finds the damage is only tested.
- A missing batch is found to block exactly the changes that it would hold if no other were missing.
  Every held change is blocked by some missing batch.

**The status's first line,** given the batches that it has loaded:
- It names the highest batch such that neither it nor an earlier one is missing, or has a change that's
  held, ready or half made. It says that no batch is complete exactly when there's no such batch.

**Abandoning a batch:**
- A batch that's missing can be abandoned exactly when a later one has been received. One that was
  received, or is below the first, never can.
- Every other missing batch is still missing, and no change that one of them could affect is chosen.
- `abandon` prints its line only after a save has succeeded, or if the batch was abandoned already. A
  run that has loaded that record never waits for the batch.

**Which batches it takes:**
- A late batch is never taken if a later change has gone ahead where it has work, whatever the index
  said, and even if it was abandoned. This is proved for the later changes that the run has loaded.
  That it loads them all, including those finished since a batch was abandoned, is only tested.
- A batch that was received stays known, even once all its changes are made, and is never taken again.
  No unfinished change is forgotten.
- No path in a batch that's taken names the whole tree or has an empty, `.` or `..` name in it, and no
  move goes into itself.
- A batch isn't taken once one of its files has failed a read or a check. That every file is checked,
  and that a good batch is taken, are only tested.

**When entries are given out:**
- The log is synced before a change's progress is saved. That the change's entries are in it by then
  is only tested.
- Entries are given out only while no change is recorded as half made.
- A run gives each new entry the next number, and never lowers the last number given out.
- `log --after N` prints nothing if entries above N were trimmed, or N is past the last number. That it
  otherwise starts right after N and skips none isn't proved, but is checked on every call.
- `log` changes no file and takes no lock.

**In a model of the tree,** from any baseline, with the program's own rule for which changes are skipped:
- If overlapping changes have their turns in the publisher's order, the tree is always what the
  changes so far would make in order. Once all have had a turn, it's the in-order tree.
- Going ahead of missing batches that keep to the index makes that same tree, and so does taking a
  late batch if no later change has gone ahead where it has work.
- In both cases, the older changes never put anything back where a withdrawal went ahead.

## What's only tested
- That the runs add up to a history in which overlapping changes are in order, and that the disk does
  what the model says. Drawn feeds start from a baseline, their index comes late, changes and lies,
  and their batches come in groups, twice or damaged. After each run the tree and the refusals are
  compared with a plain version's.
- That a run loads what the last one saved, and finishes an interrupted round without making a change
  twice. Kills, power cuts and disk failures are simulated at the file operations of fixed batches,
  and at a sample of those of drawn ones. test/large.py also kills the real program.
- That the status prints each missing batch, and what it blocks. Its whole text is compared with a
  plain version's on drawn feeds.
- That the status's first line is right however a run ended, and counts the batches that it reported
  with `0 held`. Runs on drawn feeds are stopped by a fault or a damaged article, and the line is
  compared with the work that later runs still do. test/killed_status.py kills the real program.
- That a run makes the changes that it chose, and needs no more rounds of disk syncs for a batch than
  the order of its changes calls for.
- That the index is read as its publisher meant it, and that a second delivery of a batch is told from
  a different batch. Drawn indexes are cut short at every byte, and checksums grow a line at a time.
- That the entries say what happened, and that none is lost or made twice. On drawn feeds, with and
  without crashes, the log is compared with a plain version's. It's also replayed on the tree's
  articles, as test/large.py does between real kills.
- That an abandoned batch stays so through crashes, power cuts and simultaneous runs, and that `abandon`
  leaves the tree and the log alone. On drawn feeds, batches are abandoned and then turn up, and the
  tree, the log and the status are compared with a plain version's. test/long_abandoned.py checks that
  half a million changes since don't slow a run down, and still count when the batch turns up.
- That a damaged copy of an article is noticed and mended. On drawn feeds, copies are damaged in six
  ways after a run that may have failed, and the tree may only ever have text that was sent.
- That a run changes no byte of a hard-linked copy, on drawn feeds and through failures.
- That a withdrawn folder is logged and deleted, with drawn modes inside it, and that a file that can't
  be deleted stops nothing.
- That `trim` forgets just what it's asked to, and that a reader gets all that's kept after its number.
  Runs and trims are drawn, and fixed ones are interrupted or run at once. test/long_log.py checks that
  two million entries and a stalled reader don't slow a run down.
- That the names of unused files in SHA256SUMS don't matter, and that a line that can't be split into
  words is refused for a true reason. Both are drawn.
- On fixed cases alone: the rest of the formats, `--path`, an older version's database, that links
  aren't followed, two runs at once and the watcher.

Nothing can be proved about what a publisher sends. So each batch is checked as it's taken, against its
checksums and against the changes that have gone ahead.

On a four-core virtual machine, catching up on a million changes in 500 batches took 53 seconds and
480 MB. A large article is copied in pieces, but unfinished changes are all kept in memory. That was
before the log, which added about 5% to a run a fifth of that size, and takes about 90 bytes for each
entry. Moving a million articles, a thousand to a folder, takes a second and 3 MB, and reading the last
few of two million entries takes 1 ms.

After a million later changes, a thousand late batches of one line take 4 seconds, against 3 in a new
database. test/many_late.py checks that cost, also for late batches that are refused.

Adding an article at a path of 3,000 names takes a second, as does moving the folder at its top.
Removing that takes three. test/deep_paths.py tries each kind of change on such a path.

With five million changes made since a batch was abandoned, a small batch takes under 10 ms and 3 MB.
Checking the abandoned batch against them all, when it turns up, takes a second and 680 MB.
