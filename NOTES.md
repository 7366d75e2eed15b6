# Notes

## Open questions for the owner
- **May a folder move while a missing batch has work inside it?** We decided no. The move waits, and
  so does every later change under its old or its new name. Going ahead would show articles at an
  address that they may never have had, such as one that the missing batch withdraws. The price is
  that one late article can hold up a whole renamed journal.
- **What if a late batch goes outside the branches that the index announced for it?** If no later
  change has gone ahead there, it's taken as usual. Otherwise the in-order tree could only be had by
  undoing what readers have seen, which could revive a withdrawn article. So the whole batch is
  refused, and stays missing until the publisher sends one without that change.
- **The spec gives no file formats,** so those in README.md are our own.

## Rules that must always hold
1. Once every batch has arrived, my tree is exactly what applying them in order would have made.
2. An article that was withdrawn is never brought back by an older batch that came late.
3. Receiving a batch twice changes nothing.
4. A change waits only if a missing batch could affect it, directly or through another waiting
   change, and I can see which missing batches those are.
5. A crash, a power cut or a second run at the same time never loses a change or makes it twice.
6. A batch that's damaged or half delivered changes nothing, and no batch reaches outside the tree.
