// Takes new batches from the feed into the database.
import io
import system
import ./backlog { Batch, Overtaken }
import ./database { Database, DatabaseError }
import ./feed { Feed, Unusable }
import ./index { BatchNumber }

// Why a whole batch is turned away.
pub type Refusal = differs | overtaken(Overtaken) | too_late(Overtaken)

Refusal is Shown {
  fn text(self) -> Text {
    match self {
      :differs => "another batch was already received under this number"
      :overtaken(later) => "the index didn't announce its work where batch {later.batch} has gone ahead: {later.change}"
      :too_late(later) =>
        "it was abandoned, and has work where batch {later.batch} has gone ahead: {later.change}"
    }
  }
}

// Returns false if any batch couldn't be taken. That doesn't stop the others.
pub fn receive_all(edit db: Database, source: Feed) -> Bool {
  claim if (old db).received.is_at_rest() { db.received.is_at_rest() }

  var took_all = true
  for (number, name) in source.list_batches() {
    if number < db.received.settled.first { continue }
    receive(edit db, source, number, name) catch e {
      match e {
        Unusable(reason) => complain(number, "{reason}")
        Refusal(reason) => complain(number, "{reason}")
        io.Error(fault) => fail fault
        DatabaseError(fault) => fail fault
      }

      took_all = false
    }
  }

  took_all
}

fn complain(number: Int, reason: Str) {
  Log.line("backfill: batch {number} wasn't taken: {system.unquoted_line(reason)}")
}

fn receive(edit db: Database, source: Feed, number: BatchNumber, name: Str) {
  proved require number >= db.received.settled.first

  // A batch that's taken is known from then on.
  claim if succeeds { db.received.fingerprint_of(number) is not none }

  // One that's refused adds no change for this run to make.
  claim if fails { db.received.has_only_recalled((old db).received) }

  // A batch isn't taken if any file that it needs can't be read, or doesn't match its checksum.
  claim if succeeds { feed.Delivery.read_file never failed }

  // A batch that the database already knows is never stored again.
  claim if (old db).received.fingerprint_of(number) is not none {
    Database.store never called and identical(db.received, (old db).received)
  }

  claim if (old db).received.is_at_rest() { db.received.is_at_rest() }

  delivery = source.open_batch(name)
  if db.received.fingerprint_of(number) is some(known) {
    if not delivery.has_fingerprint(known) { fail Refusal.differs }
    return
  }

  listed = delivery.read_changes()
  db.recall_after(number)
  if db.received.overtaken_by(number, listed) is some(later) {
    if db.received.is_abandoned(number) { fail Refusal.too_late(later) }
    fail Refusal.overtaken(later)
  }

  sums = listed.map(change => change.file().map(file => delivery.sum_of(file)))
  db.store(number, Batch.new(delivery.fingerprint(listed), listed), sums, (file, article) => {
    delivery.read_file(file, piece => article.add(piece))
  })

  Console.print("batch {number}: received")
}
