// Checks the database's copies of articles before they go into the tree, and mends them from the
// feed.
import io
import sha256 { Sha256 }
import ./backlog { Digest }
import ./branches
import ./database { ArticleSums, Database }
import ./feed { Feed, Unusable }
import ./index { BatchNumber }
import ./plan { Round }
import ./tree { Tree }

// The feed has nothing to mend this copy with.
pub data Damaged { name: Text, batch: Int }

Damaged is Shown {
  fn text(self) -> Text { "{@name}: damaged, so deliver batch {@batch} again" }
}

// One batch's copies.
pub type Copies { batch: Int, slots: io.Folder, sums: ArticleSums }

pub fn Copies.open(db: Database, batch: Int) -> Copies {
  Copies { batch, slots: db.open_slots(batch), sums: db.article_sums(batch) }
}

// Makes sure that each article that the round puts in the tree is the one that was sent.
pub fn Copies.check(self, db: Database, articles: Tree, source: Feed, round: Round) {
  for at in round.positions {
    if @is_intact(db, articles, at, @sum_at(at)) { continue }

    // A change that's going to be skipped needs no article.
    job = db.job(@batch, at)
    if articles.obstacle(job.change) is not none and not db.has_started(@batch, at) { continue }

    @mend(db, articles, source) catch Unusable(_) {
      fail Damaged { name: @slots.name_of(job.slot), batch: @batch }
    }

    return
  }
}

// Returns none if all that's to be checked is that the copy is there.
fn Copies.sum_at(self, at: Size) -> Digest? {
  match @sums {
    :saved(sums) => sums[at]
    :just_checked | :never_saved => none
  }
}

// Mends all of the batch's copies at once, so that the feed's is only needed once.
fn Copies.mend(self, db: Database, articles: Tree, source: Feed) {
  batch = db.received.batch(@batch)
  delivery = source.find_intact(BatchNumber(@batch), batch.fingerprint)
  for at, change in batch.changes {
    file = change.file() else continue
    if batch.progress[at] is :done or @is_intact(db, articles, at, delivery.sum_of(file)) {
      continue
    }

    // What's in the slot may not even be a file.
    slot = db.job(@batch, at).slot
    @slots.remove_tree(slot, durable: false)
    @slots.save_with(slot, add => delivery.read_file(file, piece => add(piece)))
  }
}

fn Copies.is_intact(self, db: Database, articles: Tree, at: Size, sum: Digest?) -> Bool {
  job = db.job(@batch, at)
  if job.change.file() is none { return true }

  // Once a change has started, only the tree can tell a copy that went in from one that was lost.
  if db.has_started(@batch, at) and articles.has_made(job, @slots) {
    return has_file(articles.top, branches.path(job.change.path), sum)
  }

  has_file(@slots, job.slot, sum)
}

// Returns whether a file is there, and if there's a checksum, whether it can be read and matches.
fn has_file(folder: io.Folder, path: Str, sum: Digest?) -> Bool {
  expected = sum else return folder.stat(path)?.kind == :file
  var hash = Sha256.new()
  folder.open(path).read_with(piece => hash.add(piece)) catch e {
    if e.reason is :missing | :is_folder | :not_file | :link | :denied | :other { return false }
    fail e
  }

  hash.digest() == expected
}
