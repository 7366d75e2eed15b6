// Finds the changes that have gone ahead where an arriving batch has work. There's one only if the
// index was wrong, or the batch was abandoned. A skipped change counts too: a removal that found
// nothing still mustn't be followed by an older add.
import sorted { SortedMap }
import ./backlog { Backlog, Batch }
import ./branches { Branch }
import ./changes { Change, independent }
import ./watchlist { Watchlist, touches }

// The changes of some arriving batches, by number.
pub type Arrivals = SortedMap<Int, List<Change>>

pub data Overtaken { batch: Int, change: Change }

// `overtaken` has the first change that's in each batch's way, if there is one.
pub type Screening { pub readonly arriving: Arrivals, pub readonly overtaken: Map<Int, Overtaken> }
  claim @arriving.is_valid()

// The batches that passed can still be taken.
pub spec fn Screening.holds_for(self, received: Backlog) -> Bool {
  every number: Int {
    if @arriving.get(number) is some(listed) and not @overtaken.has(number) {
      received.is_in_time(number, listed)
    }
  }
}

spec fn clashes(arriving: Arrivals, number: Int, change: Change) -> Bool {
  arriving.get(number) is some(listed) and any late in listed { not independent(late, change) }
}

// Each refusal names a change that really is in the way.
spec fn are_real(overtaken: Map<Int, Overtaken>, received: Backlog, arriving: Arrivals) -> Bool {
  every number: Int {
    if overtaken.get(number) is some(found) {
      found.batch > number
        and received.loaded(found.batch) is some(batch)
        and batch.has_begun(found.change)
        and clashes(arriving, number, found.change)
    }
  }
}

// Finds which of the arriving batches have been overtaken, and by what.
pub fn Screening.new(received: Backlog, take arriving: Arrivals) -> Screening {
  proved require arriving.is_valid()
  proved require every number: Int {
    if arriving.has(number) { received.has_all_after(number) }
  }

  claim identical(result.arriving, old arriving)
  claim result.holds_for(received) and are_real(result.overtaken, received, result.arriving)
  claim every number: Int {
    if result.arriving.get(number) is some(listed) {
      result.overtaken.has(number) == not received.is_in_time(number, listed)
    }
  }

  overtaken = sweep_later_changes(received, arriving)
  Screening { arriving, overtaken }
}

// Goes through the later changes just once, however many batches are arriving.
fn sweep_later_changes(received: Backlog, arriving: Arrivals) -> Map<Int, Overtaken> {
  proved require arriving.is_valid()
  claim are_real(result, received, arriving)
  claim every entry in received.open.entries() {
    if entry.value is :loaded(batch) { is_past(result, arriving, entry.key, batch) }
  }

  first = arriving.first() else return Map()
  var sweep = Sweep { arriving, batch: first.key, earlier: Watchlist.new(), found: Map() }
  for later in received.open.iter().greater_than(first.key) {
    invariant identical(sweep.arriving, arriving) and are_real(sweep.found, received, arriving)
    invariant every entry in _rest.entries() {
      entry.key > sweep.batch and received.open.entries().has(entry)
    }

    invariant every entry in received.open.entries() {
      if not _rest.entries().has(entry) and entry.value is :loaded(batch) {
        is_past(sweep.found, arriving, entry.key, batch)
      }
    }

    sweep.advance(later.key)
    if later.value is :loaded(batch) { sweep.meet_all(batch) }
  }

  take sweep.found
}

// Each earlier arrival that this batch has overtaken has been found.
spec fn is_past(found: Map<Int, Overtaken>, arriving: Arrivals, later: Int, batch: Batch) -> Bool {
  every number: Int {
    if number < later and arriving.get(number) is some(listed) and not found.has(number) {
      batch.has_kept_clear_of(listed)
    }
  }
}

// A pass that has reached `batch`. It watches the earlier arrivals that haven't been found yet.
type Sweep { arriving: read Arrivals, batch: Int, earlier: Watchlist, found: Map<Int, Overtaken> }
  claim @arriving.is_valid()
  claim every number: Int, probe: Branch {
    @found.has(number) or @earlier.has(number, probe) == has_work(@arriving, @batch, number, probe)
  }

  claim every method { identical(@arriving, old @arriving) }

spec fn has_work(arriving: Arrivals, end: Int, number: Int, probe: Branch) -> Bool {
  number < end and arriving.get(number) is some(listed) and touches(listed, probe)
}

fn Sweep.advance(edit self, batch: Int) {
  proved require batch >= @batch
  claim @batch == batch and identical(@found, old @found)

  arriving = @arriving
  for entry in arriving.iter().at_least(@batch).less_than(batch) {
    invariant @batch <= batch and identical(@arriving, arriving) and identical(@found, old @found)
    invariant sorted.is_ascending(_rest.entries())
    invariant every other in _rest.entries() {
      @batch <= other.key < batch and arriving.entries().has(other)
    }

    invariant every other in arriving.entries() {
      if @batch <= other.key < batch { _rest.entries().has(other) }
    }

    @skip_to(entry.key)
    @watch_next(entry.value)
  }

  @skip_to(batch)
}

fn Sweep.skip_to(edit self, batch: Int) {
  proved require @batch <= batch and every number in @batch..batch { not @arriving.has(number) }

  @batch = batch
}

fn Sweep.watch_next(edit self, listed: List<Change>) {
  proved require @arriving.get(@batch) == listed

  @earlier.add_all(@batch, listed)
  @batch += 1
}

fn Sweep.meet_all(edit self, batch: Batch) {
  claim @batch == old @batch and is_past(@found, @arriving, @batch, batch)
  claim has_only_found(old self, self, batch)

  for at, change in batch.changes {
    invariant @batch == old @batch and identical(@arriving, old @arriving)
    invariant has_only_found(old self, self, batch)
    invariant every done in 0..at, number: Int {
      if number < @batch and not @found.has(number) and batch.progress.get(done) != :pending {
        not clashes(@arriving, number, batch.changes[done])
      }
    }

    if batch.progress[at] == :pending { continue }
    change.each_branch(branch => @meet(change, branch))
  }
}

// What was found stays, and anything more is a change of this batch that's in the way.
spec fn has_only_found(before: Sweep, after: Sweep, batch: Batch) -> Bool {
  every number: Int {
    after.found.get(number) == before.found.get(number)
      or (not before.found.has(number)
        and after.found.get(number) is some(found)
        and number < before.batch
        and found.batch == before.batch
        and batch.has_begun(found.change)
        and clashes(before.arriving, number, found.change))
  }
}

fn Sweep.meet(edit self, change: Change, branch: Branch) {
  claim @batch == old @batch
  claim every number: Int {
    @found.get(number)
      == if not (old @found).has(number) and has_work(@arriving, @batch, number, branch) {
        Overtaken { batch: @batch, change }
      } else {
        (old @found).get(number)
      }
  }

  numbers = @earlier.take_overlapping(branch)
  for turn, number in numbers {
    invariant every other: Int {
      @found.get(other)
        == if not (old @found).has(other) and numbers[..turn].has(other) {
          Overtaken { batch: @batch, change }
        } else {
          (old @found).get(other)
        }
    }

    if not @found.has(number) { @found[number] = Overtaken { batch: @batch, change } }
  }
}
