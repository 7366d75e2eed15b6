# Notes

## Open questions for the owner
None.

## Rules that must always hold
1. Once every batch has arrived, my tree is exactly what applying them in order would have made.
2. An article that was withdrawn is never brought back by an older batch that came late.
3. Receiving a batch twice changes nothing.
4. A change waits only if a missing batch could affect it, directly or through another waiting
   change, and I can see which missing batches those are.
5. A crash, a power cut or a second run at the same time never loses a change or makes it twice.
6. A batch that's damaged or half delivered changes nothing, and no batch reaches outside the tree.
7. After any run that finishes, replaying the log's entries in order, on the articles that were there
   when it began, gives exactly my tree's articles, and no article changed without an entry.
8. Crashes, power cuts, repeated batches and simultaneous runs never lose an entry or make one twice.
   An entry is printed only once its change is in the tree for good, and from then on its number
   always means the same entry.
9. If I keep asking for what's after the last number that I saw, I get every entry once, or am told
   that I can't.
10. Abandoning a batch releases nothing that another missing batch could affect.
11. Once `abandon` has printed its line, no crash, power cut or simultaneous run makes me wait for
    that batch again.
12. An article enters my tree only with the text that its publisher sent.
13. A run on one database never changes another's tree, status or log.
14. The status calls a batch complete only if none of its changes, and none of an earlier batch's, is
    held or half made, and no earlier batch is missing.
15. However a run ends, the status's first line counts each batch that the run reported with `0 held`,
    if all before it are complete.

## Other rules
- A folder's move waits while a missing batch has work inside it, and so does every later change under
  its old or its new name.
- A withdrawal waits for a missing batch that could affect it. Until then the article stays in the
  tree, even one that a late batch adds after the withdrawal was received.
- A late batch that goes outside its branches in the index is refused whole if a later change has gone
  ahead there, and stays missing until it's sent without that change. Otherwise it's taken as usual.
- A held article is checked when its change is due to be made, so damage to one whose change is still
  waiting, or is skipped, stops nothing. An article that goes in during the run that received it is
  checked just once, as it's copied. One that an older version was holding only has to be there.
- A batch in the feed is intact if it's the one that was received, and `changes` and every file that it
  names match their checksums. All of that batch's damaged copies are then mended at once.
- A run that stops for a damaged article first logs the changes that it has made. `watch` stops too.
- Batches are numbered without gaps from 1, or from `--first`. Lower numbers in the feed are ignored.
- `7` and `007` are the same batch. Any name in the feed that isn't a number below 2^63 - 1, or
  `index`, is ignored.
- Different contents under a number that was already received are refused, and the first ones stay.
  Only `changes` and the files that it names count, so a batch is the same with or without a readme.
  SHA256SUMS may list other files by any name, even one that no change could have.
- A batch with any bad line is refused whole. A move's two paths can't contain each other, and no
  change can name the whole tree.
- A name has at most 255 bytes and no ASCII control characters. Names are compared byte for byte,
  however they were quoted. One that isn't UTF-8, or isn't safe to print, is shown as `$'caf\xe9'`.
  In the feed, a byte that isn't UTF-8 has to be written as itself, and an escape for one is refused.
- Changes that don't overlap may be made, and reported, in any order, even within a batch. So if a
  batch moves many articles aside and adds new versions, they may all be absent for a while at once.
- Missing folders above an add or a move are made, and a folder stays when it becomes empty.
- A later batch's `add` may bring a withdrawn article back. A `replace` never does.
- Links below the top of the feed or the tree are never followed. One in the tree counts as an article.
- In the index, `.` is the whole tree, a number alone touches nothing, and several lines for one batch
  add up. A last line with no line break doesn't count yet. If any batch has several lines, counting
  that one, it's a bad line, since the rest could add to any batch.
- An index with a bad line is ignored as a whole, so changes are only made up to the first gap.
- The status lists a change under each missing batch that would hold it even if the others were empty.
  It counts a batch that was refused as missing, unless it's abandoned, and only `apply` and `watch`
  say why.
- A batch is received once a run has taken it. So one that's only in the feed can be abandoned, and
  doesn't count as a later batch. An abandoned batch isn't missing, and has a status line of its own.
- `abandon` doesn't wake `watch`, whose next pass comes when something arrives in the feed.
- An abandoned batch that turns up is refused whole for any overlap with a later change that has gone
  ahead, even a harmless or skipped one.
- Otherwise it takes its old place in the order. So an earlier missing batch can hold its changes, and
  later ones that haven't been made yet wait behind those.
- Runs on one database take turns, apart from `log`. `watch` holds it only while it's applying, goes on
  after a refused batch, and exits with 2 if the disk fails or the feed is removed. If the feed's path
  comes to lead to another folder, as when a link is changed, it follows that one within a few seconds.
- After a crash, a skipped change may be reported again. A change that had begun is finished by the
  next run whatever the index says by then, so the status counts it as ready.
- If a version with no log left a run unfinished, each change that hadn't reached the tree gets its
  entries, and the rest get none.
- A run gives out a batch's entries together, once it has made all of that batch's changes that it can.
  `log` prints the log as it was when it started, whatever is applied or trimmed meanwhile.
- A baseline name's control characters are shown as escapes, as in `$'a\x0ab'`.
- For `--path`, a skipped change has the paths that it names in the tree, and `.` is the whole tree.
  A PATH with an empty, `.` or `..` name in it is refused with 2.
- To move or remove a folder, a run has to be able to list all that's below it, or it stops with 2.
- A change that permissions forbid stops each run with 2, and names its paths in the tree. Linux also
  forbids taking a folder out of its parent if that folder itself is read-only.
- Read-only folders inside a withdrawn one are deleted with it. What really can't be deleted stays in
  the database's state, with one warning for each batch in a run, and doesn't change the exit code.
  Once no earlier batch is missing, abandoned or unfinished, each run tries again.
