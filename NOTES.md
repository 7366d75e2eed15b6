# Notes

## Open questions for the owner
- **May a folder move while a missing batch has work inside it?** We decided no. The move waits, and
  so does every later change under its old or its new name. Going ahead would show articles at an
  address that they may never have had, such as one that the missing batch withdraws. The price is
  that one late article can hold up a whole renamed journal.
- **What if a late batch goes outside the branches that the index announced for it?** If no later
  change has gone ahead there, it's taken as usual. Otherwise the in-order tree could only be had by
  undoing what readers have seen, which could revive a withdrawn article. So the whole batch is
  refused, and stays missing until the publisher sends one without that change.
- **May a batch have several lines in the index?** We kept yes. But if such an index is read while it's
  being written, and ends just where a line does, or before any batch's second line, nothing shows that
  more is coming. Changes may then go ahead too soon, and an honest late batch is refused as above.
  Writing the index under another name and renaming it avoids that. Answering no, or asking for a last
  line that marks the end, would rule it out, but refuse indexes that work today.
- **Should a withdrawal wait for a missing batch?** We decided yes, where that batch has announced
  work at the same place, since it may move the article away or put another at its path. So an article
  stays in the tree until then, even one that a late batch adds after the withdrawal was received. That
  lasts for days if another batch is still missing there. Holding such an add would keep the article
  out of sight, but break rule 4. Once a withdrawal has been made, nothing older brings the article back.
- **Should a path that ends with a slash have to be a folder?** For now the slash is dropped. So
  `move a/1.xml archive/` makes an article called `archive`, or is skipped if that name is taken, where
  `mv` would put it inside the folder. The other choice is to refuse or skip such a change.
- **The spec gives no file formats,** so those in README.md are our own.

## Rules that must always hold
1. Once every batch has arrived, my tree is exactly what applying them in order would have made.
2. An article that was withdrawn is never brought back by an older batch that came late.
3. Receiving a batch twice changes nothing.
4. A change waits only if a missing batch could affect it, directly or through another waiting
   change, and I can see which missing batches those are.
5. A crash, a power cut or a second run at the same time never loses a change or makes it twice.
6. A batch that's damaged or half delivered changes nothing, and no batch reaches outside the tree.

## Other rules
- Batches are numbered without gaps from 1, or from `--first`. Lower numbers in the feed are ignored.
- `7` and `007` are the same batch. Any name in the feed that isn't a number below 2^63 - 1, or
  `index`, is ignored.
- Different contents under a number that was already received are refused, and the first ones stay.
  Only `changes` and the files that it names count, so a batch is the same with or without a readme.
- A batch with any bad line is refused whole. A move's two paths can't contain each other, and no
  change can name the whole tree.
- A name has at most 255 bytes and no ASCII control characters. Names are compared byte for byte,
  however they were quoted. One that isn't UTF-8, or isn't safe to print, is shown as `$'caf\xe9'`.
  In the feed, a byte that isn't UTF-8 has to be written as itself.
- Changes that don't overlap may be made, and reported, in any order, even within a batch. So if a
  batch moves many articles aside and adds new versions, they may all be absent for a while at once.
- Missing folders above an add or a move are made, and a folder stays when it becomes empty.
- A later batch's `add` may bring a withdrawn article back. A `replace` never does.
- Links below the top of the feed or the tree are never followed. One in the tree counts as an article.
- In the index, `.` is the whole tree, a number alone touches nothing, and several lines for one batch
  add up. A last line with no line break doesn't count yet. If any batch has several lines, counting
  that one, it's a bad line, since the rest could add to any batch.
- An index with a bad line is ignored as a whole, so changes are only made up to the first gap.
- The status lists a change under each missing batch that would hold it even if the others were empty.
  It counts a batch that was refused as missing, and only `apply` and `watch` say why.
- Runs on one database take turns. `watch` holds it only while it's applying, goes on after a refused
  batch, and exits with 2 if the disk fails or the feed is removed. If the feed's path comes to lead
  to another folder, as when a link is changed, it follows that one within a few seconds.
- After a crash, a skipped change may be reported again. A change that had begun is finished by the
  next run whatever the index says by then, so the status counts it as ready.
