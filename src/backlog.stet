// What a database knows about the batches that it has received, or has stopped waiting for.
import bytes { Bytes }
import sorted { SortedMap }
import ./changes { Change, independent }
import ./index { BatchNumber }

// A SHA-256 hash.
pub type Digest = [u8; 32]

// A change is `started` while it's being made, so after a crash it may or may not have been. One
// that was skipped is `done`.
pub type Progress = pending | started | done

// A batch that has been received, with how far each of its changes has got.
pub data Batch { fingerprint: Digest, changes: List<Change>, progress: List<Progress> }

pub fn Batch.new(fingerprint: Digest, take changes: List<Change>) -> Batch {
  progress = List.filled(changes.size, Progress.pending)
  Batch { fingerprint, changes, progress }
}

pub spec fn Batch.is_new(self) -> Bool {
  every at in 0..@changes.size { @progress.get(at) == :pending }
}

pub fn Batch.unfinished(self) -> Int { @progress.count(progress => progress != :done) }

pub fn Batch.started(self) -> List<Size> {
  claim every at: Size { result.has(at) == (@progress.get(at) == :started) }

  var positions = List<Size>()
  for at, progress in @progress {
    if progress is :started { positions.push(at) }
  }

  positions
}

// What's known of a batch that's neither missing nor settled.
pub type Standing =
  | loaded(Batch)
  | shelved(fingerprint: Digest)  // It's finished, and its changes stay on the disk until needed.
  | abandoned                     // It hasn't been received, and nothing waits for it.

pub fn Standing.fingerprint(self) -> Digest? {
  match self {
    :loaded(batch) => batch.fingerprint
    :shelved(fingerprint) => fingerprint
    :abandoned => none
  }
}

// The batches from `first` up to the first that was missing, abandoned or unfinished when a run
// last reached its end. Nothing can come before them any more, so all that's kept is how to
// recognize them.
pub data Settled { first: BatchNumber, fingerprints: List<Digest> = [] }

pub Settled is Bytes { is_saved = true }

pub fn Settled.next(self) -> Int { @first + @fingerprints.size }

// `open` has the batches that have been received or abandoned and aren't settled, by number.
pub type Backlog { pub readonly settled: Settled, pub readonly open: SortedMap<Int, Standing> }
  claim @open.is_valid()
  claim every entry in @open.entries() {
    @settled.first + @settled.fingerprints.size <= entry.key < Int.max_value()
  }

  // A batch that has been received is known by the same fingerprint from then on, settled or not.
  claim every method {
    every number: BatchNumber {
      if (old self).fingerprint_of(number) is some(known) { @fingerprint_of(number) == known }
    }
  }

  // Once a batch has been received or abandoned, it's never waited for again.
  claim every method {
    every number: Int { (old self).lacks(number) or not @lacks(number) }
  }

pub fn Backlog.new(take settled: Settled) -> Backlog { Backlog { settled, open: SortedMap.new() } }

// The database is waiting for a batch of this number.
pub fn Backlog.lacks(self, number: Int) -> Bool {
  number >= @settled.first
    and number - @settled.first >= @settled.fingerprints.size
    and not @open.has(number)
}

pub fn Backlog.is_abandoned(self, number: Int) -> Bool { @open.get(number) is some(:abandoned) }

pub fn Backlog.is_shelved(self, number: Int) -> Bool { @open.get(number) is some(:shelved(_)) }

// Returns the batch, if its changes are in memory.
pub fn Backlog.loaded(self, number: Int) -> read Batch? {
  claim every batch: Batch {
    (result == batch) == (@open.get(number) == Standing.loaded(batch))
  }

  :loaded(batch) = try @open.get(number) else return none
  batch
}

// Returns the numbers of the abandoned batches, lowest first.
pub fn Backlog.abandoned(self) -> List<BatchNumber> {
  @open.keys().filter(number => @is_abandoned(number)).map(number => BatchNumber(number))
}

// Returns the number of the first batch that's missing or unfinished.
pub fn Backlog.first_incomplete(self) -> Int {
  claim result >= @settled.next() and not @is_complete(result)
  claim every number in @settled.first..result { @is_complete(number) }

  var number = @settled.next()
  while @is_complete(number) { number += 1 }
  number
}

// The batch was abandoned, or it was received and each of its changes has been made or skipped.
fn Backlog.is_complete(self, number: Int) -> Bool {
  match @open.get(number) {
    some(:loaded(batch)) => batch.unfinished() == 0
    some(:shelved(_) | :abandoned) => true
    none => @settled.first <= number < @settled.next()
  }
}

pub spec fn Backlog.change_at(self, number: Int, at: Int) -> Change? {
  (try @loaded(number)).changes.get(at)
}

pub spec fn Backlog.progress_at(self, number: Int, at: Int) -> Progress? {
  (try @loaded(number)).progress.get(at)
}

// No change is halfway, so all that have had their turn are in the tree for good.
pub spec fn Backlog.is_at_rest(self) -> Bool {
  every number: Int, at: Size { @progress_at(number, at) != :started }
}

// For a batch that's known to be loaded, as one with a change to make is.
pub fn Backlog.batch(self, number: Int) -> read Batch {
  @loaded(number) else panic("only loaded batches are looked up")
}

// Returns none if that batch hasn't been received.
pub fn Backlog.fingerprint_of(self, number: BatchNumber) -> Digest? {
  claim (result is none) == (number < @settled.first or @lacks(number) or @is_abandoned(number))

  if @open.get(number) is some(standing) { return standing.fingerprint() }
  @settled.fingerprints.get(number - @settled.first)
}

pub fn Backlog.add(edit self, number: BatchNumber, take standing: Standing) {
  proved require @lacks(number) or @is_abandoned(number)
  claim @fingerprint_of(number) == (old standing).fingerprint()
  claim every other: Int { other == number or @lacks(other) == (old self).lacks(other) }
  claim if (old self).is_at_rest()
      and not (old standing is :loaded(batch) and batch.progress.has(:started)) {
    @is_at_rest()
  }

  claim if old standing is :abandoned or (old standing is :loaded(batch) and batch.is_new()) {
    @is_no_further_than(old self)
  }

  _ = @open.put(number, standing)
}

pub type CantAbandon = received(Int) | below_first(Int, first: Int) | nothing_later(Int)

CantAbandon is Shown {
  fn text(self) -> Text {
    match self {
      :received(number) => "batch {number} has already been received"
      :below_first(number, first) => "batch {number} is below the first batch, which is {first}"
      :nothing_later(number) => "no batch later than {number} has been received"
    }
  }
}

// Stops waiting for a batch. Returns false if it was already abandoned.
pub fn Backlog.abandon(edit self, number: BatchNumber) -> Bool {
  claim succeeds
    == ((old self).is_abandoned(number)
      or ((old self).lacks(number) and any entry in (old @open).entries() {
        entry.key > number and entry.value is not :abandoned
      }))

  claim if succeeds { @is_abandoned(number) and result == (old self).lacks(number) }
  claim if fails or (old self).is_abandoned(number) { identical(self, old self) }

  // Every other batch is as missing or abandoned as it was, and no change has moved on.
  claim every other: Int { other == number or @lacks(other) == (old self).lacks(other) }
  claim every other: Int {
    other == number or @is_abandoned(other) == (old self).is_abandoned(other)
  }

  claim every other: Int, at: Size {
    @change_at(other, at) == (old self).change_at(other, at)
      and @progress_at(other, at) == (old self).progress_at(other, at)
  }

  if number < @settled.first { fail CantAbandon.below_first(number, @settled.first) }
  if @fingerprint_of(number) is not none { fail CantAbandon.received(number) }
  if @is_abandoned(number) { return false }
  if not @open.iter().greater_than(number).any((_, later) => later is not :abandoned) {
    fail CantAbandon.nothing_later(number)
  }

  @add(number, :abandoned)
  true
}

pub fn Backlog.mark(edit self, number: Int, at: Size, progress: Progress) {
  // A change that has begun is never pending again, so it can't get a second turn.
  proved require progress != :pending
  claim every other: Int { @lacks(other) == (old self).lacks(other) }
  claim every other: Int, position: Size {
    @change_at(other, position) == (old self).change_at(other, position)
      and @progress_at(other, position)
        == if other == number and position == at {
          progress
        } else {
          (old self).progress_at(other, position)
        }
  }

  if edit @open.get(number) is some(:loaded(batch)) {
    batch.progress[at] = progress
  } else {
    panic("only loaded batches are marked")
  }
}

// Settles each batch that's finished and has nothing unsettled before it, and returns how many.
pub fn Backlog.settle(edit self) -> Int {
  // Neither a missing batch nor an unfinished change is ever forgotten.
  claim every number: Int { @lacks(number) == (old self).lacks(number) }
  claim every number: Int {
    if (old self).loaded(number) is some(batch) and not batch.progress.all(it => it == :done) {
      @loaded(number) == batch
    }
  }

  var count = 0
  while @settle_next() { count += 1 }
  count
}

// Returns false if the next batch is missing, abandoned or unfinished.
fn Backlog.settle_next(edit self) -> Bool {
  standing = @open.get(@settled.next()) else return false
  fingerprint = match standing {
    :loaded(batch) if batch.unfinished() > 0 => return false
    :loaded(batch) => batch.fingerprint
    :shelved(known) => known

    // It may still turn up, and then has to be checked against all that came after it.
    :abandoned => return false
  }

  _ = @open.remove(@settled.next())
  @settled.fingerprints.push(fingerprint)
  true
}

// Lets go of the changes of each batch that only an abandoned one keeps from being settled, since
// that may be for ever. Returns their numbers.
pub fn Backlog.shelve(edit self) -> List<Int> {
  // Neither a missing batch nor an unfinished change is ever forgotten.
  claim every number: Int { @lacks(number) == (old self).lacks(number) }
  claim every number: Int {
    if (old self).loaded(number) is some(batch) and not batch.progress.all(it => it == :done) {
      @loaded(number) == batch
    }
  }

  var shelved = List<Int>()
  for number in @settled.next()..@first_incomplete() {
    fingerprint = @loaded(number)?.fingerprint else continue
    _ = @open.put(number, :shelved(fingerprint))
    shelved.push(number)
  }

  shelved
}

// Gives a shelved batch its changes back.
pub fn Backlog.recall(edit self, number: Int, take made: List<Change>) {
  proved require @is_shelved(number)
  claim @has_only_recalled(old self)
  claim every other: Int {
    other == number or @open.get(other) == (old self).open.get(other)
  }

  claim @loaded(number) is some(batch) and batch.changes == old made

  some(:shelved(fingerprint)) = @open.get(number) else panic("only shelved batches are recalled")
  progress = List.filled(made.size, Progress.done)
  _ = @open.put(number, :loaded(Batch { fingerprint, changes: made, progress }))
}

// Nothing differs, except that some shelved batches have their changes back, which are all done.
pub spec fn Backlog.has_only_recalled(self, before: Backlog) -> Bool {
  @settled == before.settled and every number: Int {
    @open.get(number) == before.open.get(number)
      or (before.open.get(number) is some(:shelved(fingerprint))
        and @loaded(number) is some(batch)
        and batch.fingerprint == fingerprint
        and batch.progress.all(it => it == :done))
  }
}

// No later batch is shelved, so all of their changes are in memory.
pub spec fn Backlog.has_all_after(self, number: Int) -> Bool {
  every later: Int { later <= number or @open.get(later) is not some(:shelved(_)) }
}

// The change belongs to a batch after `number`, and has been started, made or skipped.
pub spec fn Backlog.has_gone_ahead(self, change: Change, number: Int) -> Bool {
  any entry in @open.entries() {
    entry.key > number and entry.value is :loaded(batch) and batch.has_begun(change)
  }
}

pub spec fn Batch.has_begun(self, change: Change) -> Bool {
  any at in 0..@changes.size { @changes[at] == change and @progress.get(at) != :pending }
}

// Nothing has gone ahead of this batch where it has work, and no shelved batch could hide that.
pub spec fn Backlog.is_in_time(self, number: Int, arriving: [Change]) -> Bool {
  @has_all_after(number) and every entry in @open.entries() {
    if entry.key > number and entry.value is :loaded(batch) { batch.has_kept_clear_of(arriving) }
  }
}

pub spec fn Batch.has_kept_clear_of(self, arriving: [Change]) -> Bool {
  every at in 0..@changes.size {
    @progress.get(at) == :pending or every late in arriving { independent(late, @changes[at]) }
  }
}

// Every batch that was in time still is.
pub spec fn Backlog.is_no_further_than(self, before: Backlog) -> Bool {
  every number: Int, arriving: List<Change> {
    if before.is_in_time(number, arriving) { @is_in_time(number, arriving) }
  }
}

// A batch that was in time has no shelved one after it, so recalling tells it nothing new.
pub proof fn recalling_goes_no_further(before: Backlog, after: Backlog) {
  require after.has_only_recalled(before)
  claim after.is_no_further_than(before)

  prove every number: Int, arriving: List<Change> {
    if before.is_in_time(number, arriving) { after.is_in_time(number, arriving) }
  } by {
    prove every entry in after.open.entries() {
      if before.has_all_after(number) and entry.key > number {
        before.open.get(entry.key) == entry.value
      }
    }
  }
}
