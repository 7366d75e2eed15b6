// Takes new batches from the feed into the database. The late ones are first screened together
// against the changes that have gone ahead, and then each batch is taken or refused in its turn.
import io
import system
import ./backlog { Batch }
import ./changes { Change }
import ./database { Database, DatabaseError }
import ./feed { Feed, Unusable }
import ./index { BatchNumber }
import ./overtaking { Arrivals, Overtaken, Screening }

// Why a whole batch is turned away.
pub type Refusal =
  | differs
  | overtaken_while_missing(Overtaken)
  | overtaken_while_abandoned(Overtaken)

Refusal is Shown {
  fn text(self) -> Text {
    match self {
      :differs => "another batch was already received under this number"
      :overtaken_while_missing(later) => "the index didn't announce its work where batch {later.batch} has gone ahead: {later.change}"
      :overtaken_while_abandoned(later) =>
        "it was abandoned, and has work where batch {later.batch} has gone ahead: {later.change}"
    }
  }
}

// Returns false if any batch couldn't be taken. That doesn't stop the others.
pub fn receive_all(edit db: Database, source: Feed) -> Bool {
  claim if (old db).received.is_at_rest() { db.received.is_at_rest() }

  in_feed = source.list_batches()
  late = screen(edit db, read_late(db, source, in_feed))

  var took_all = true
  for (number, name) in in_feed {
    invariant late.holds_for(db.received)

    if number < db.received.settled.first { continue }
    receive(edit db, source, late, number, name) catch e {
      match e {
        Unusable(reason) => complain(number, "{reason}")
        Refusal(reason) => complain(number, "{reason}")
        io.Error(fault) => fail fault
        DatabaseError(fault) => fail fault
      }

      took_all = false
    }
  }

  took_all
}

fn complain(number: Int, reason: Str) {
  Log.line("backfill: batch {number} wasn't taken: {system.unquoted_line(reason)}")
}

// Returns the changes of the new batches that come before one that the database has. One that can't
// be read is left out, and is reported when its turn comes.
fn read_late(db: Database, source: Feed, in_feed: [(BatchNumber, Text)]) -> Arrivals {
  claim result.is_valid()

  var late = Arrivals.new()
  newest = db.received.open.last() else return late
  for (number, name) in in_feed {
    if number >= newest.key { break }
    if not db.received.lacks(number) and not db.received.is_abandoned(number) { continue }
    listed = source.open_batch(name).read_changes() catch Unusable(_) { continue }
    _ = late.put(number, listed)
  }

  late
}

// Loads the later changes that are shelved, and checks the arrivals against all the later ones.
fn screen(edit db: Database, take arriving: Arrivals) -> Screening {
  proved require arriving.is_valid()
  claim db.received.has_only_recalled((old db).received)
  claim if succeeds {
    result.holds_for(db.received) and identical(result.arriving, old arriving)
  }

  if arriving.first() is some(first) { db.recall_after(first.key) }
  Screening(db.received, arriving)
}

// Returns the first later change that has gone ahead where this one batch has work.
fn change_in_the_way(
  edit db: Database,
  late: Screening,
  number: Int,
  listed: List<Change>,
) -> Overtaken? {
  proved require late.holds_for(db.received)
  claim db.received.has_only_recalled((old db).received)
  claim db.received.is_no_further_than((old db).received) by {
    backlog.recalling_goes_no_further((old db).received, db.received)
  }

  claim if succeeds and result is none { db.received.is_in_time(number, listed) }

  if late.arriving.get(number) == listed { return late.overtaken.get(number) }

  // It isn't late, or the feed has changed since the late ones were read.
  var alone = Arrivals.new()
  _ = alone.put(number, listed)
  screen(edit db, alone).overtaken.get(number)
}

fn receive(edit db: Database, source: Feed, late: Screening, number: BatchNumber, name: Str) {
  proved require number >= db.received.settled.first and late.holds_for(db.received)
  claim db.received.is_no_further_than((old db).received)

  // A batch that's taken is known from then on.
  claim if succeeds { db.received.fingerprint_of(number) is not none }

  // One that's refused adds no change for this run to make.
  claim if fails { db.received.has_only_recalled((old db).received) }

  // A batch isn't taken if any file that it needs can't be read, or doesn't match its checksum.
  claim if succeeds { feed.Delivery.read_file never failed }

  // A batch that the database already knows is never stored again.
  claim if (old db).received.fingerprint_of(number) is not none {
    Database.store never called and identical(db.received, (old db).received)
  }

  claim if (old db).received.is_at_rest() { db.received.is_at_rest() }

  delivery = source.open_batch(name)
  if db.received.fingerprint_of(number) is some(known) {
    if not delivery.has_fingerprint(known) { fail Refusal.differs }
    return
  }

  listed = delivery.read_changes()
  delivery.check_files_are_there(listed)
  if change_in_the_way(edit db, late, number, listed) is some(later) {
    if db.received.is_abandoned(number) { fail Refusal.overtaken_while_abandoned(later) }
    fail Refusal.overtaken_while_missing(later)
  }

  sums = listed.map(change => change.file().map(file => delivery.sum_of(file)))
  db.store(number, Batch.new(delivery.fingerprint(listed), listed), sums, (file, article) => {
    delivery.read_file(file, piece => article.add(piece))
  })

  Console.print("batch {number}: received")
}
