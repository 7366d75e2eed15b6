# Reviews

## 2027-01-09, of bb9c8c9
**No bug found.** These were tried on the built program:
- 1,434 drawn feeds, against a model written for this review, with abandoned batches, late and resent
  ones, a lying index, trims, and 5,120 runs that were killed or given a disk error at a system call.
  The tree, the replayed log, the exit codes, and the status's first line and abandoned batches agreed.
- Two watchers beside `apply`, `abandon`, `log` and `trim`, all at once. Also a watcher with renamed and
  hard-linked batches, a swapped feed, and an overflowing inotify queue.
- Odd names and line ends, paths over 4,096 bytes, links and pipes in the feed and the tree, the lowest
  and highest batch numbers, other forms of SHA256SUMS, state files cut short, and a full output device.
- 3,000 held batches with a limit of 1,024 open files, and `status` with 1.3 million held changes and
  650 gaps, which took 19 s.

Not tried: power cuts, an older version's database, and folders that can't be read.

### For the owner to decide
1. **One overlap costs all of an abandoned batch that turns up.** This is NOTES.md's open question.
   Start with `old/x` in the tree. Batch 2 is `replace a/1.xml f` and `remove new/x`. Apply, abandon 1
   and apply again, which skips both. Batch 1 then arrives with `add a/1.xml f`, `move old new` and
   `add other/9.xml f`. It's refused whole, even the unrelated article, although batch 2 changed
   nothing. The ticket says to take it. Resent without the overlaps, as README.md advises, it's taken,
   and the status is just `complete through batch 2`. But `a/1.xml` is in the tree in neither version,
   and the withdrawn article is still at `old/x`. Only the two `skipped` entries show it.
2. **A held article that's damaged inside the database is published without a warning.** Receive
   `add z f` as batch 4 while 3 is missing, cut two bytes off `db/state/batches/4/0`, and deliver 3.
   `apply` exits with 0 and the tree has the short text, though a good copy is still in the feed. This
   takes a disk fault or an outside hand, but an article can be held for months. Each other state file
   that was cut short was called damaged when it was read.
3. **An index that's read between two lines for one batch can cost that batch.** With the index at
   `1 a`, batch 2's `replace b/1 f` goes ahead and is skipped. Once `1 b` is added, batch 1's honest
   `add b/1 f` is refused for good. README.md warns of this, and the owner has accepted it before.
4. **A batch that passes every article through one name is slow.** 32,000 pairs of
   `add incoming.xml f` and `move incoming.xml j/N.xml` took 60 s, against 2 s with a name for each.

Smaller things:
- `apply`, `status` and `abandon` exit with 101 if their output is on a full disk. README.md gives 2.
- `$'caf\xe9'` in `changes`, as the log prints it, is refused as NOTES.md says, but the reason given is
  "a quote isn't closed".
- One path of 2,100 names takes 9 s to add, move and remove, and one of 5,000 was stopped at 100 s.
