# backfill

backfill keeps a tree of articles up to date on Linux. A publisher sends numbered batches of additions,
moves and removals, and some come days late. An index announces which branches each batch will touch,
so backfill can make at once each change that no missing batch can affect. It holds the others, and
releases them as the gaps fill. Once every batch has arrived, the tree is exactly what applying them in
order would have made.

Build it, and put it on your path:

    stet build -o tmp/backfill
    export PATH="$PWD/tmp:$PATH"

Make a database once with `init`, and then run `apply` or `watch` to keep its tree up to date.

    backfill init DATABASE [--first N]  make a database, whose articles are in DATABASE/tree
    backfill apply DATABASE FEED        take new batches, and make each change that can be
    backfill watch DATABASE FEED        apply now, and whenever something arrives
    backfill status DATABASE FEED       list what each missing batch is blocking
    backfill abandon DATABASE N         stop waiting for batch N
    backfill log DATABASE [--after N] [--path PATH]
                                        list what happened to each article
    backfill trim DATABASE N            forget the log's entries through N

It exits with 0 even if changes are held, with 1 if a batch or the index couldn't be used, and with 2
if it couldn't go on. It's safe to kill at any time. Runs on one database take turns, except that `log`
waits for no run, and no run waits for it.

## An example
Run this in an empty folder. Batch 2 is late, and the index says that it touches one article of a
journal that batch 3 moves.

```sh
publish() {
  mkdir -p feed/$1 && cat > feed/$1/changes && echo "text from batch $1" > feed/$1/article.xml
  (cd feed/$1 && sha256sum * > SHA256SUMS)
}

publish 1 <<END
add lancet/1.xml article.xml
END
publish 3 <<END
move lancet archive/lancet
add archive/lancet/2.xml article.xml
add cell/1.xml article.xml
END
echo '2 lancet/1.xml' > feed/index

backfill init db
backfill apply db feed
backfill status db feed
```
```text
batch 1: received
batch 3: received
batch 1: 1 applied, 0 skipped, 0 held
batch 3: 1 applied, 0 skipped, 2 held
complete through batch 1
batch 2 is missing, and blocks 2 changes
  batch 3: move lancet archive/lancet
  batch 3: add archive/lancet/2.xml
```
When batch 2 turns out to be a withdrawal, the journal moves without that article.

```sh
echo 'remove lancet/1.xml' | publish 2
backfill apply db feed
find db/tree -type f | sort
```
```text
batch 2: received
batch 2: 1 applied, 0 skipped, 0 held
batch 3: 2 applied, 0 skipped, 0 held
db/tree/archive/lancet/2.xml
db/tree/cell/1.xml
```

## The feed
The feed is the folder that the publisher fills, and backfill only reads it. Its files can be copied in
by any tool and in any order. You can delete a batch from it once that has been received, as long as
you can get it again if a held article is damaged. In `index` and `changes`, words are quoted as in a
shell, and `#` begins a comment.

- **`index`** has a line for each batch: its number, and then the branches that it will touch, by the
  names that they have when its turn comes. A move touches both of its paths. A missing batch that
  isn't in the index holds everything after it. If you give a batch several lines, write the index
  under another name and rename it, since a part of it could pass for the whole.
- **`N/SHA256SUMS`** lists batch N's files, as `sha256sum` writes it. The batch is taken once
  `changes` and every file that it names are listed, and match.
- **`N/changes`** has a change on each line. One that doesn't fit the tree when its turn comes is
  skipped and reported, as it would be in order.

| Change | What it does | Skipped if |
|-|-|-|
| `add PATH FILE` | Puts the batch's FILE at PATH, over any article there | PATH is a folder, or is below an article |
| `replace PATH FILE` | The same, for an article that exists | PATH isn't an article |
| `move FROM TO` | Moves an article or a whole folder | FROM is absent, or TO is taken or below an article |
| `remove PATH` | Withdraws an article or a whole folder | PATH is absent |

A slash at the end of a path means nothing, and a move's TO is always the whole new name. So unlike
`mv`, `move a/1.xml archive/` makes an article called `archive`, or is skipped if that name is taken.

## Which changes wait
Two changes **overlap** if a path of one is at, above or below a path of the other. A change is held if
it overlaps what an earlier missing batch has announced, or an earlier change that's held. So a folder's
move waits while a missing batch has work inside it, and so does every later change under its old or its
new name.

A late batch is taken even if it goes outside its branches in the index, **unless a later change has
gone ahead where it has work.** Making its changes then could bring back a withdrawn article, or put
old text over new. So it's refused whole, with a message that names the later change, until it's sent
without the changes that overlap.

`status` lists what each missing batch is blocking. Its first line names the highest batch that's
complete along with every one before it, however the last run ended, or else says
`no batch is complete yet`. A batch is **complete** if it's abandoned, or if it has been received and
each of its changes has been made or skipped. So an empty batch is complete once it's received. A
change that had begun when a run stopped counts as ready for the next apply, and its batch isn't
complete until then.

## A lost batch
`backfill abandon db 2` records that you've stopped waiting for batch 2. From then on it blocks nothing,
whatever the index says, and the next `apply` or pass of `watch` makes the changes that nothing else is
holding. The status says `batch 2 was abandoned`. The command is safe to repeat. It exits with 2 if the
batch has been received or is below the first, or if no later one has been received.

If the batch turns up after all, it's taken or refused like any late batch, and stays abandoned if it's
refused. To check it, the database keeps the list of changes of every later batch for as long as the
batch is abandoned. Runs only read those lists while there's a copy of it in the feed, so take out one
that has been refused.

## The log
`apply` and `watch` keep a log, so that a search index can follow the tree without scanning it. After
the example above, `backfill log db` prints:

```text
1 batch 1: added lancet/1.xml
2 batch 3: added cell/1.xml
3 batch 2: withdrawn lancet/1.xml
4 batch 3: added archive/lancet/2.xml
```
An entry is `added PATH`, `replaced PATH`, `moved FROM TO`, `withdrawn PATH` or `skipped CHANGE:
REASON`, whichever really happened. Moving or removing a folder gives one for each article below it,
sorted name by name in byte order, so the journal that was empty by then has none. Paths are quoted as
for a shell. An entry appears once its change is in the tree for good. After a run that stopped, it
may only appear with the next `apply`, even if its batch is complete.

- **`--after N`** prints the entries above N. Begin with 0, and then pass the last number that you saw.
  If N is past the last number given out, or entries above it were trimmed, it prints none and exits
  with 2.
- **`--path PATH`** prints those with a path at or below PATH, which is written without the feed's
  quoting. Either path of a move counts.
- **`trim`** frees the space of the entries through N, and their numbers are never used again. It copies
  the entries that it keeps, so it needs room for those.

## Looking after a database
To start from a baseline, put it in DATABASE/tree before `init`. After that, others may only read the
tree. Keep the database on one file system, which tells upper case from lower.

### Copying it
Copy the whole folder between runs, by `cp -a db trial`, or by `cp -al db trial` to share the files
through hard links. To keep `apply` and `watch` waiting meanwhile, write `flock db cp -al db trial`.
The copy goes on as a separate database. After `cp -al`, the first of the two to add an entry copies
the log, so it needs room for that.

### A damaged article
The database keeps its own copy of a held article, and checks it before it goes into the tree. If the
copy is damaged or gone, and the feed has that batch intact, the article is taken from there without a
word. Otherwise each run stops with 2 when that change is due, until you put the batch back in the feed:

```text
backfill: db/state/batches/2/0: damaged, so deliver batch 2 again
```

### Upgrading from an older version
A database that an older version left opens as it is. Stop any older `watch` first, and don't go back
to that version. Depending on its age, it could call the state damaged, go on waiting for an abandoned
batch, or make changes without logging them.

A database from before there was a log starts with an empty one. If a run was left unfinished there,
each change that hadn't reached the tree gets its entries, and the rest get none. An article that was
received before held articles were checked has no saved checksum, so it only has to be there.

## Limits
- `watch` needs an inotify watch for each folder in the feed, even those of received batches. Past the
  system's limit it exits with 2, and says "too many files are open".
- inotify doesn't see what another machine writes over NFS, so for such a feed, run `apply` on a timer.
- `apply`, `status` and `abandon` exit with 101 if their output can't be written.
- If `--after` or `--path` is given twice, the last counts.
- A received batch is told from a different one by its SHA256SUMS, so a later edit to its `changes`
  alone may go unremarked.

## Speed and space
These are rough figures from a four-core virtual machine.

| Job | Cost |
|-|-|
| Catching up on a million adds in 500 batches | 70 seconds and 500 MB of memory |
| Moving a folder of a million articles, a thousand to a subfolder | a second |
| Taking a thousand late batches of one line, after a million later changes | 3 seconds |
| Adding, moving or removing an article whose path has 3,000 names | a second or two |
| Applying a small batch, five million changes after one was abandoned | 30 ms |
| Checking that abandoned batch against them all, when it turns up | a second and 700 MB |
| Reading the last few of two million entries in the log | 5 ms |

A large article is copied in pieces, but all unfinished changes are kept in memory. The log takes 70 to
90 bytes of disk for each entry with a short path. Changes that overlap are made one after another, with
disk syncs between them, so a batch that passes every article through one name is slow.

## What's proved
Each proof about the program covers one run, and stops at the calls that read or write files. What
reaches the disk, and what the next run reads back, is only tested.

**A run chooses the right changes,** given the batches that it has loaded and the index as it was read.
- None goes ahead of a missing batch that has announced work where it overlaps, or that isn't in the
  index. None goes ahead of an older waiting change that it overlaps.
- A change is held only for one of those reasons, and none that has had its turn is chosen again.
- Changes that are made together never overlap, and are recorded as started before the tree is touched.
- Before any of them is made, skipped or logged, the check of their articles has been run and hasn't
  failed. That it finds the damage is only tested.
- A missing batch is found to block exactly the changes that it would hold if no other were missing.
  Every held change is blocked by some missing batch.

**The status's first line is right,** given the batches that it has loaded.
- It names the highest batch such that neither it nor an earlier one is missing, or has a change that's
  held, ready or half made. It says that no batch is complete exactly when there's no such batch.

**Abandoning a batch releases nothing that another could affect.**
- A batch that's missing can be abandoned exactly when a later one has been received. One that was
  received, or is below the first, never can.
- Every other missing batch is still missing, and no change that one of them could affect is chosen.
- `abandon` prints its line only after a save has succeeded, or if the batch was abandoned already. A
  run that has loaded that record never waits for the batch.

**A run keeps to these rules in taking a batch.**
- A late batch is never taken if a later change has gone ahead where it has work, whatever the index
  said, and even if it was abandoned. This is proved for the later changes that the run has loaded.
  That it loads them all, including those finished since a batch was abandoned, is only tested.
- A batch that was received stays known, even once all its changes are made, and is never taken again.
  No unfinished change is forgotten.
- No path in a batch that's taken names the whole tree or has an empty, `.` or `..` name in it, and no
  move goes into itself.
- A batch isn't taken once one of its files has failed a read or a check. That every file is checked,
  and that a good batch is taken, are only tested.

**A run keeps to these rules for the log.**
- The log is synced before a change's progress is saved. That the change's entries are in it by then
  is only tested.
- Entries are given out only while no change is recorded as half made.
- A run gives each new entry the next number, and never lowers the last number given out.
- `log --after N` prints nothing if entries above N were trimmed, or N is past the last number. That it
  otherwise starts right after N and skips none isn't proved, but is checked on every call.
- `log` changes no file and takes no lock.

**Going ahead is harmless in a model of the tree,** from any baseline. The model uses the program's own
rule for which changes are skipped.
- If overlapping changes have their turns in the publisher's order, the tree is always what the
  changes so far would make in order. Once all have had a turn, it's the in-order tree.
- Going ahead of missing batches that keep to the index makes that same tree, and so does taking a
  late batch if no later change has gone ahead where it has work.
- In both cases, the older changes never put anything back where a withdrawal went ahead.

## What's only tested
Many tests compare the program with a slow, simple model, on feeds that are drawn at random. Those feeds
start from a baseline, their index comes late, changes and lies, and their batches come in groups,
twice or damaged. The tests check the following, which no proof covers.

- The runs add up to a history in which overlapping changes are in order, and the disk does what the
  proofs' model says. After each run, the tree and the refusals are compared with the simple model's.
- A run loads what the last one saved, and finishes interrupted work without making a change twice.
  Kills, power cuts and disk failures are simulated at the file operations of fixed batches, and at a
  sample of those of drawn ones. A script also kills the real program.
- A run makes the changes that it chose, and needs no more rounds of disk syncs for a batch than the
  order of its changes calls for.
- The status prints each missing batch, and what it blocks. Its first line is right however a run
  ended, and counts the batches that the run reported with `0 held`.
- The index is read as its publisher meant it, even if it's cut short, and a line that can't be split
  into words is refused for a true reason.
- A second delivery of a batch is told from a different batch, and the names of unused files in
  SHA256SUMS don't matter.
- The log's entries say what happened, and none is lost or made twice, even through crashes. Replaying
  them gives the tree's articles.
- `trim` forgets just what it's asked to, and a reader gets all that's kept after its number.
- An abandoned batch stays so through crashes, power cuts and simultaneous runs, and is judged against
  all the changes since if it turns up. `abandon` leaves the tree and the log alone.
- A damaged copy of an article is noticed and mended, and the tree only ever has text that was sent.
- A run changes no byte of a hard-linked copy, even if it fails.
- A withdrawn folder is logged and deleted, even with read-only folders inside it, and a file that can't
  be deleted stops nothing.
- A long log, a stalled reader, a long-abandoned batch, many late batches and a very deep path don't
  make a run slow. The scripts in test/ check that on the real program.

The rest of the formats, `--path`, the watcher, two runs at once, an older version's database, and the
rule that links aren't followed are tested on fixed cases alone.

Nothing can be proved about what a publisher sends. So each batch is checked as it's taken, against its
checksums and against the changes that have gone ahead.

To run the proofs and the tests, use `stet prove --thorough` and `stet test --thorough --scripts`.
NOTES.md has the rules that must always hold, and the finer rules that this page leaves out.
