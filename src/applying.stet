// Makes the changes that are ready, a round at a time.
//
// A round is saved as started before the tree is touched, and the next run finishes it before doing
// anything else. So a change is only ever repeated while nothing has happened on top of it.
// Its entries for the log are saved with it, while the tree still shows what it will do.
import ./backlog { Backlog }
import ./database { Database }
import ./events { Event }
import ./feed { Feed }
import ./held { Copies, Damaged }
import ./plan { Round }
import ./tree { Tree }

pub fn finish_interrupted(edit db: Database, source: Feed) {
  claim if succeeds { db.received.is_at_rest() }
  claim before finish(_, _, round) { last Copies.check(round: round) returned _ }

  articles = db.open_tree()
  numbers = db.received.open.keys()
  for turn, number in numbers {
    invariant every other: Int, at: Size {
      if db.received.progress_at(other, at) == :started { numbers[turn..].has(other) }
    }

    started = db.received.loaded(number)?.started() else continue
    if started.is_empty() { continue }

    round = Round { batch: number, positions: started }
    Copies.open(db, number).check(db, articles, source, round)
    if db.begun_without_log.has(number) { record_remainder(edit db, articles, round) }
    finish(edit db, articles, round)
    db.save_progress(number)
    Console.print(
      "batch {number}: finished {started.size.with_noun("change", "changes")} of an interrupted run"
    )
  }

  // A run may also have stopped between its last save and publishing.
  db.publish_log()
}

// The log begins with the tree as an older version left it, so what's still to do needs entries.
fn record_remainder(edit db: Database, articles: Tree, round: Round) {
  slots = db.open_slots(round.batch)
  for at in round.positions {
    job = db.job(round.batch, at)
    if articles.has_made(job, slots) { continue }
    articles.each_event(job.change, event => db.record(round.batch, event))
  }

  db.save_progress(round.batch)
}

pub fn apply_ready(edit db: Database, source: Feed, rounds: [Round]) {
  proved require every round in rounds { round.is_independent(db.received) }
  proved require db.received.is_at_rest()

  // No change is made, skipped or logged until its round's articles have passed their check.
  claim before make_round(_, _, round) { last Copies.check(round: round) returned _ }

  articles = db.open_tree()
  for batch_rounds in rounds.chunks_by(round => round.batch) {
    invariant has_same_changes(db.received, old db.received) and db.received.is_at_rest()

    number = batch_rounds[0].batch
    var applied = 0, skipped = 0
    copies = Copies.open(db, number)
    for round in batch_rounds {
      copies.check(db, articles, source, round) catch Damaged(damaged) {
        // It may be long until a run gets further, so the log catches up with the tree.
        db.save_progress(number)
        db.publish_log()
        fail damaged
      }

      count = make_round(edit db, articles, round)
      applied += count
      skipped += round.positions.size - count
    }

    db.save_progress(number)
    db.publish_log()
    left = db.received.batch(number).unfinished()
    Console.print("batch {number}: {applied} applied, {skipped} skipped, {left} held")
  }
}

spec fn has_same_changes(a: Backlog, b: Backlog) -> Bool {
  every number: Int, at: Size { a.change_at(number, at) == b.change_at(number, at) }
}

// Returns how many of the changes took effect. Its save also records that the round before is done.
fn make_round(edit db: Database, articles: Tree, round: Round) -> Int {
  proved require round.is_independent(db.received) and db.received.is_at_rest()
  claim has_same_changes(db.received, old db.received)
  claim if succeeds { db.received.is_at_rest() }

  // The tree is never touched until the round has been saved.
  claim before Tree.carry_out(_, _, _) { Database.save_progress returned _ }

  // What was saved has each of those changes as started, so the next run would finish it.
  claim before finish(_, _, begun) {
    last Database.save_progress(saved, number) returned _
      and number == begun.batch
      and every at in begun.positions { saved.received.progress_at(number, at) == :started }
  }

  // No two of them overlap, which is why they can be repeated after a crash.
  claim before Tree.carry_out(_, jobs, _) { tree.are_independent(jobs) }

  var started = List<Size>()
  for turn, at in round.positions {
    invariant has_same_changes(db.received, old db.received)
    invariant every earlier in started {
      round.positions[..turn].has(earlier)
        and db.received.progress_at(round.batch, earlier) == :started
    }

    invariant every number: Int, other: Size {
      if db.received.progress_at(number, other) == :started {
        number == round.batch and started.has(other)
      }
    }

    invariant Round { batch: round.batch, positions: started }.is_independent(old db.received)

    job = db.job(round.batch, at)
    if articles.obstacle(job.change) is some(obstacle) {
      skip = Event.skipped(job.change, obstacle)
      Console.print("batch {round.batch}: {skip}")
      db.record(round.batch, skip)
      db.mark(round.batch, at, :done)
      continue
    }

    articles.each_event(job.change, event => db.record(round.batch, event))
    db.mark(round.batch, at, :started)
    started.push(at)
  }

  if started.is_empty() { return 0 }
  db.save_progress(round.batch)
  finish(edit db, articles, Round { batch: round.batch, positions: started })
  started.size
}

fn finish(edit db: Database, articles: Tree, round: Round) {
  claim has_same_changes(db.received, old db.received)
  claim if succeeds { has_finished(old db.received, db.received, round) }

  // A change is done only once it's in the tree for good.
  claim before Database.mark(_, _, _, _) { Tree.carry_out returned _ }

  jobs = round.positions.map(at => db.job(round.batch, at))
  slots = db.open_slots(round.batch)
  articles.carry_out(jobs, slots)

  for job in jobs {
    if job.change.action is :remove { db.empty_slot(round.batch, job.slot) }
  }

  for turn, at in round.positions {
    invariant has_finished(old db.received, db.received, Round {
      batch: round.batch,
      positions: round.positions[..turn],
    })

    db.mark(round.batch, at, :done)
  }
}

// The round's changes are done, and no other has moved on.
spec fn has_finished(before: Backlog, after: Backlog, round: Round) -> Bool {
  every number: Int, at: Size {
    after.progress_at(number, at)
      == if number == round.batch and round.positions.has(at) {
        :done
      } else {
        before.progress_at(number, at)
      }
  }
}
