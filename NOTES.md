# Notes

## Rules that must always hold
1. Once every batch has arrived, my tree is exactly what applying them in order would have made.
2. An article that was withdrawn is never brought back by an older batch that came late.
3. Receiving a batch twice changes nothing.
4. A change waits only if a missing batch could affect it, directly or through another waiting
   change, and I can see which missing batches those are.
5. A crash, a power cut or a second run at the same time never loses a change or makes it twice.
6. A batch that's damaged or half delivered changes nothing, and no batch reaches outside the tree.
7. After any run that finishes, replaying the log's entries in order, on the articles that were there
   when it began, gives exactly my tree's articles, and no article changed without an entry.
8. Crashes, power cuts, repeated batches and simultaneous runs never lose an entry or make one twice.
   An entry is printed only once its change is in the tree for good, and from then on its number
   always means the same entry.
9. If I keep asking for what's after the last number that I saw, I get every entry once, or am told
   that I can't.
10. Abandoning a batch releases nothing that another missing batch could affect.
11. Once `abandon` has printed its line, no crash, power cut or simultaneous run makes me wait for
    that batch again.
12. An article enters my tree only with the text that its publisher sent.
13. A run on one database never changes another's tree, status or log.
14. The status calls a batch complete only if none of its changes, and none of an earlier batch's, is
    held or half made, and no earlier batch is missing.
15. However a run ends, the status's first line counts each batch that the run reported with `0 held`,
    if all before it are complete.

## Other rules
These are the ones that neither SPEC.md nor README.md gives.

### The feed
- Batches are numbered without gaps from 1, or from `--first`, and `7` and `007` are the same batch.
  Lower numbers are ignored, and so is any name that isn't `index` or a number below 2^63 - 1.
- A batch is known by `changes` and the files that it names, so it's the same with or without a readme,
  and SHA256SUMS may list other files by any name. Different contents under a number that was already
  received are refused, and the first ones stay.
- A batch with any bad line is refused whole. A move's two paths can't contain each other, and no
  change can name the whole tree.
- In the index, `.` is the whole tree, a number alone touches nothing, and several lines for one batch
  add up. A last line with no line break doesn't count yet, and is a bad line if any batch has several
  lines, counting that one. An index with a bad line is ignored as a whole, so changes are only made up
  to the first gap.
- A name has at most 255 bytes and no ASCII control characters, and names are compared byte for byte,
  however they were quoted. A byte that isn't UTF-8 has to be written as itself, and an escape for one
  is refused.

### The tree
- Missing folders above an add or a move are made, and a folder stays when it becomes empty.
- Changes that don't overlap may be made, and reported, in any order, even within a batch. So if a
  batch moves many articles aside and adds new versions, they may all be absent for a while at once.
- While a withdrawal is held, its article stays in the tree, even one that a late batch adds after the
  withdrawal was received. Once it's made, a later batch's `add` may bring the article back.
- Links below the top of the feed or the tree are never followed. One in the tree counts as an article.
- A change that permissions forbid stops each run with 2, and names its paths in the tree. To move or
  remove a folder, a run has to be able to list all that's below it, and Linux forbids taking a folder
  out of its parent if that folder itself is read-only.
- Read-only folders inside a withdrawn one are deleted with it. What really can't be deleted stays in
  the database's state, with one warning for each batch in a run, and doesn't change the exit code.
  Once no earlier batch is missing, abandoned or unfinished, each run tries again.

### Late and abandoned batches
- A batch is received only once a run has taken it. So one that was refused, or is only in the feed, is
  still missing unless it's abandoned. It can be abandoned, and doesn't count as a later batch for
  abandoning another. Only `apply` and `watch` say why it was refused.
- Any overlap with a later change that has gone ahead refuses a late batch, even if it's harmless or
  that change was skipped.
- An abandoned batch that's taken has its old place in the order. So an earlier missing batch can hold
  its changes, and later ones that haven't been made yet wait behind those.
- The status lists a change under each missing batch that would hold it even if the others were empty.

### Runs
- `watch` holds the database only while it's applying, and `abandon` doesn't wake it. It goes on after a
  refused batch, and exits with 2 for a damaged article, a failing disk or a feed that's removed. If
  the feed's path comes to lead to another folder, as when a link is changed, it follows that one within
  a few seconds.
- After a crash, a skipped change may be reported again, and a change that had begun is finished by the
  next run whatever the index says by then.
- Damage to a held article stops nothing while its change is waiting, or if it's skipped. An article
  that goes in during the run that received it is checked just once, as it's copied.
- A batch in the feed is intact if it's the one that was received, and `changes` and every file that it
  names match their checksums. All of that batch's damaged copies are then mended at once.

### The log
- A run gives out a batch's entries together, once it has made all of that batch's changes that it can,
  or as it stops for a damaged article. `log` prints the log as it was when it started, whatever is
  applied or trimmed meanwhile.
- For `--path`, a skipped change has the paths that it names in the tree, and `.` is the whole tree.
  A PATH with an empty, `.` or `..` name in it is refused with 2.
- Here and in the other reports, a name that isn't UTF-8 or isn't safe to print is shown with escapes,
  as in `$'caf\xe9'`, or `$'a\x0ab'` for a baseline's name with a line break.
