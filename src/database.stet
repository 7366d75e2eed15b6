// A database's folder, which holds:
//
//     tree/                     the articles
//     state/settled             the fingerprints of the batches that are settled
//     state/abandoned           the numbers of the batches that were abandoned, if any were
//     state/shelved             the fingerprints of finished batches that follow an abandoned one
//     state/batches/N/changes   the changes and checksums of a received batch, until it's settled
//     state/batches/N/progress  how far each of its changes has got
//     state/batches/N/0, 1, …   what the change at that position puts in the tree, or takes out
//     state/incoming/           a batch that's still being copied in
//     state/log, published      what happened to each article (see logbook.stet)
import bytes { Anywhere, Bytes }
import io
import system
import ./backlog { Backlog, Batch, Digest, Progress, Settled }
import ./branches { Branch }
import ./changes { Change }
import ./deleting
import ./events { Event }
import ./index { BatchNumber }
import ./logbook { EntryNumber, Mark }
import ./tree { Job, Tree }

pub const tree_name = "tree"
const settled_path = "state/settled"
const abandoned_path = "state/abandoned"
const shelved_path = "state/shelved"
const batches_path = "state/batches"
const incoming_path = "state/incoming"

// `sums` has the checksum of each change's article, if it has one. Earlier versions saved none.
data SavedChanges { fingerprint: Digest, changes: List<Change>, sums: List<Digest?>? = none }

// `log_end` is past the entries of every change that has begun. The two are saved in one file, so a
// crash keeps a change's turn and its entries together, or forgets both. It's none until the
// batch's first turn, and versions from before the log saved none.
data SavedProgress { progress: List<Progress>, log_end: Mark? = none }

// It may list a batch that has turned up since, which then counts as received.
data SavedAbandoned { numbers: List<BatchNumber> }

// It may list a batch that has been settled since.
data SavedShelved { fingerprints: List<(BatchNumber, Digest)> }

SavedAbandoned is Bytes { is_saved = true }
SavedChanges is Bytes { is_saved = true }
SavedProgress is Bytes { is_saved = true }
SavedShelved is Bytes { is_saved = true }

pub type DatabaseError = not_made(Text) | starts_elsewhere(Text, first: Int) | damaged(Text)

DatabaseError is Shown {
  fn text(self) -> Text {
    match self {
      :not_made(name) => "{name}: not a database, so run `backfill init` first"
      :starts_elsewhere(name, first) => "{name}: already a database, which starts at batch {first}"
      :damaged(name) => "{name}: damaged"
    }
  }
}

// Makes a database whose first batch is `first`. Whatever is already in its tree stays there.
pub fn create(path: Path, first: BatchNumber) {
  top = io.Folder.open_or_create(path)
  _lock = top.lock()
  if top.exists(settled_path) {
    settled = load<Settled>(top, settled_path)
    if settled.first != first { fail DatabaseError.starts_elsewhere(top.name, settled.first) }
    top.sync("state")
    return
  }

  for folder in [tree_name, "state", batches_path] { top.make_folders(folder) }
  top.sync_tree(tree_name)
  top.save(settled_path, bytes.encode(Settled { first }))
}

// The system releases the lock however the process ends.
pub type Database {
  top: io.Folder,
  lock: io.Lock,
  pub readonly received: Backlog,
  log: logbook.Writer,
  pub readonly begun_without_log: Set<Int>,  // batches that a version with no log left half made
  just_stored: Set<Int> = Set(),             // the batches that this run has received
  warned_of: Set<Int> = Set(),               // the batches whose leftovers this run has warned of
}

// Waits until no other run is using the database.
pub fn Database.open(path: Path) -> Database {
  check_made(path)
  top = io.Folder.open_to_edit(path)
  lock = top.lock()
  Found { received, log_ends, begun_without_log } = load_state(top)

  // A run that was killed may have left state that can be read, but that a power cut would undo.
  var folders: List<Text> = ["state", batches_path]
  for (number, standing) in received.open.pairs() {
    if standing is :loaded(_) { folders.push(batch_path(number)) }
  }

  top.sync_all(folders)

  log = logbook.Writer(top.subfolder("state"), log_ends)
  var database = Database { top, lock, received, log, begun_without_log }
  database.remove_leftovers()
  database
}

// Reads what a database has received, between runs that change it.
pub fn read_backlog(path: Path) -> Backlog {
  check_made(path)
  top = io.Folder.open_to_read(path)
  _lock = top.lock(shared: true)
  load_state(top).received
}

// Opens the folder that the log is in, without waiting for any run.
pub fn open_state_to_read(path: Path) -> io.Folder {
  check_made(path)
  io.Folder.open_to_read(path).subfolder("state")
}

// Waits its turn, as `Database.open` does.
pub fn trim_log(path: Path, through: EntryNumber) {
  check_made(path)
  top = io.Folder.open_to_edit(path)
  _lock = top.lock()
  logbook.trim(top.subfolder("state"), through)
}

// `create` saves this file last.
fn check_made(path: Path) {
  if not io.exists("{path}/state/settled") { fail DatabaseError.not_made(path.display()) }
}

fn batch_path(number: Int) -> Text { "{batches_path}/{number}" }

fn stored_batches(top: io.Folder) -> List<BatchNumber> {
  top.list_names(batches_path).filter_map(name => index.parse_number(name))
}

// What earlier runs left. `log_ends` has the marks that were saved with the batches' progress.
data Found { received: Backlog, log_ends: List<Mark>, begun_without_log: Set<Int> }

fn load_state(top: io.Folder) -> Found {
  var received = Backlog(load<Settled>(top, settled_path))
  var log_ends = List<Mark>(), begun_without_log = Set<Int>()
  if top.exists(shelved_path) {
    for (number, fingerprint) in load<SavedShelved>(top, shelved_path).fingerprints {
      if received.lacks(number) { received.add(number, :shelved(fingerprint)) }
    }
  }

  for number in stored_batches(top) {
    if not received.lacks(number) { continue }
    SavedChanges { fingerprint, changes, .. } = load_changes(top, number)
    SavedProgress { progress, log_end } = load<SavedProgress>(top, "{batch_path(number)}/progress")
    if progress.size != changes.size { fail DatabaseError.damaged(top.name_of(batch_path(number))) }
    if log_end is some(mark) {
      log_ends.push(mark)
    } else if progress.has(:started) {
      begun_without_log.add(number)
    }

    received.add(number, :loaded(Batch { fingerprint, changes, progress }))
  }

  if top.exists(abandoned_path) {
    for number in load<SavedAbandoned>(top, abandoned_path).numbers {
      if received.lacks(number) { received.add(number, :abandoned) }
    }
  }

  Found { received, log_ends, begun_without_log }
}

fn load_changes(top: io.Folder, number: Int) -> SavedChanges {
  path = "{batch_path(number)}/changes"
  saved = load<SavedChanges>(top, path)
  if saved.sums is some(sums) and sums.size != saved.changes.size {
    fail DatabaseError.damaged(top.name_of(path))
  }

  saved
}

fn load<T: Bytes<Anywhere> + Owned>(top: io.Folder, path: Str) -> T {
  bytes.try_decode<T>(top.read(path)) else fail DatabaseError.damaged(top.name_of(path))
}

fn Database.remove_leftovers(edit self) {
  @top.remove_tree(incoming_path, durable: false)
  for number in stored_batches(@top) {
    if number < @received.settled.next() { @discard(number, batch_path(number)) }
  }
}

// Deletes what a change has withdrawn, or the article of one that was skipped.
pub fn Database.empty_slot(edit self, number: Int, slot: Str) {
  @discard(number, "{batch_path(number)}/{slot}")
}

// Nothing but space depends on this, so it can't stop a run. Once the batch is settled, each run
// tries again.
fn Database.discard(edit self, number: Int, path: Str) {
  claim succeeds

  deleting.delete(@top, path) catch e {
    if @warned_of.has(number) { return }
    @warned_of.add(number)
    reason = system.unquoted_line(e.unquoted())
    Log.line("backfill: warning: batch {number} left files that can't be deleted: {reason}")
  }
}

// Keeps a batch and its articles, whole or not at all. `copy_article` writes a change's file.
pub fn Database.store<E>(
  edit self,
  number: BatchNumber,
  take batch: Batch,
  take sums: List<Digest?>,
  copy_article: fn(Branch, io.File) fails E,
) {
  proved require @received.lacks(number) or @received.is_abandoned(number)
  proved require @received.is_in_time(number, batch.changes)
  proved require every change in batch.changes { change.is_well_formed() }
  claim if succeeds { @received.fingerprint_of(number) == (old batch).fingerprint }
  claim if (old batch).is_new() { @received.is_no_further_than(old @received) }
  claim if fails { identical(@received, old @received) }
  claim if (old @received).is_at_rest() and not (old batch).progress.has(:started) {
    @received.is_at_rest()
  }

  // The rename is what makes the batch count as received, so all of it is on the disk by then.
  claim before io.Folder.rename(_, _, _, _, _) { io.Folder.sync_tree returned _ }

  @top.make_folders(incoming_path, durable: false)
  incoming = @top.subfolder(incoming_path)
  for at, change in batch.changes {
    source = change.file() else continue
    article = incoming.create_new(slot_name(at), none)
    copy_article(source, article) catch e {
      @top.remove_tree(incoming_path, durable: false)
      fail e
    }

    article.close()
  }

  saved = SavedChanges { fingerprint: batch.fingerprint, changes: batch.changes, sums }
  incoming.save("changes", bytes.encode(saved), durable: false)
  incoming.save(
    "progress",
    bytes.encode(SavedProgress { progress: batch.progress }),
    durable: false,
  )
  incoming.sync_tree()
  @top.rename(incoming_path, batch_path(number))
  @just_stored.add(number)
  @received.add(number, :loaded(batch))
}

// Stops waiting for a batch, for good.
pub fn Database.abandon(edit self, number: BatchNumber) {
  claim if succeeds { @received.is_abandoned(number) }
  claim if succeeds and (old @received).lacks(number) { io.Folder.save returned _ }

  // If an earlier run saved it, opening the database has made that safe from a power cut.
  if not @received.abandon(number) { return }
  @top.save(abandoned_path, bytes.encode(SavedAbandoned { numbers: @received.abandoned() }))
}

pub fn Database.open_tree(self) -> Tree { Tree(@top.subfolder(tree_name)) }

// This lasts only once `save_progress` has been called.
pub fn Database.mark(edit self, number: Int, at: Size, progress: Progress) {
  proved require progress != :pending

  @received.mark(number, at, progress)
}

// Like a change's progress, an entry lasts only once `save_progress` has been called.
pub fn Database.record(edit self, number: Int, take event: Event) { @log.add(number, event) }

pub fn Database.save_progress(edit self, number: Int) {
  // A change's turn never lasts unless its entries do.
  claim before save_progress_file(_, _, _) { logbook.Writer.sync returned _ }

  log_end = @log.sync()
  saved = SavedProgress { progress: @received.batch(number).progress, log_end }
  save_progress_file(@top, number, saved)
}

fn save_progress_file(top: io.Folder, number: Int, saved: SavedProgress) {
  top.save("{batch_path(number)}/progress", bytes.encode(saved))
}

// Lets readers see the entries that were saved.
pub fn Database.publish_log(edit self) {
  proved require @received.is_at_rest()

  @log.publish()
}

// Opens the folder that has a slot for each of a batch's changes.
pub fn Database.open_slots(self, number: Int) -> io.Folder { @top.subfolder(batch_path(number)) }

// What a run can check a batch's copies of its articles against.
pub type ArticleSums =
  | saved(List<Digest?>)  // one for each change that has an article, by its position
  | just_checked          // This run checked the articles as it copied them in.
  | never_saved           // An earlier version received the batch.

pub fn Database.article_sums(self, number: Int) -> ArticleSums {
  if @just_stored.has(number) { return :just_checked }
  :saved(load_changes(@top, number).sums else return :never_saved)
}

pub fn Database.has_started(self, number: Int, at: Size) -> Bool {
  @received.batch(number).progress[at] is :started
}

pub fn Database.job(self, number: Int, at: Size) -> Job {
  Job { change: @received.batch(number).changes[at], slot: slot_name(at) }
}

fn slot_name(at: Size) -> Text { "{at}" }

// Drops all but the fingerprints of the finished batches that nothing can come before any more.
pub fn Database.settle(edit self) {
  // A batch's folder is all that shows that it was received, until its fingerprint is saved.
  claim before Database.remove_leftovers(_) { io.Folder.save returned _ }

  if @received.settle() == 0 { return }
  @top.save(settled_path, bytes.encode(@received.settled))
  @remove_leftovers()
}

// Spares later runs from loading the finished batches that follow an abandoned one. Their marks are
// no longer read, so their entries have to have been published.
pub fn Database.shelve(edit self) {
  numbers = @received.shelve()
  if numbers.is_empty() { return }

  // A skipped change leaves its article in its slot.
  for number in numbers {
    for name in @top.list_names(batch_path(number)) {
      if name.to_int() is not none { @empty_slot(number, name) }
    }
  }

  fingerprints = @received.open.iter().filter_map((number, standing) => {
    if standing is :shelved(fingerprint) { (BatchNumber(number), fingerprint) } else { none }
  })

  @top.save(shelved_path, bytes.encode(SavedShelved { fingerprints }))
}

// Loads the changes of each shelved batch that's later than this one.
pub fn Database.recall_after(edit self, number: Int) {
  claim @received.has_only_recalled(old @received)
  claim if succeeds { @received.has_all_after(number) }

  numbers = @received.open.keys()
  for turn, later in numbers {
    invariant every other: Int {
      if other > number and @received.is_shelved(other) { numbers[turn..].has(other) }
    }

    if later > number and @received.is_shelved(later) {
      @received.recall(later, load_changes(@top, later).changes)
    }
  }
}
