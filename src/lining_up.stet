// Builds a plan, with a step for each pending change and each gap.
part of plan

// Returns the change, if it has been received and hasn't had its turn.
pub spec fn pending(received: Backlog, id: ChangeId) -> Change? {
  if received.progress_at(id.batch, id.at) == :pending {
    received.change_at(id.batch, id.at)
  } else {
    none
  }
}

spec fn is_step_of(step: Step, change: Change) -> Bool {
  every branch: Branch {
    step.branches.has(branch) == (branch == change.path or branch == change.target())
  }
}

// The step has the branches that were announced for the gap, or else the whole tree.
spec fn is_step_for(step: Step, gap: Gap, announced: Index) -> Bool {
  if gap.is_announced {
    gap.first == gap.last and announced.get(gap.first) == step.branches
  } else {
    gap.first <= gap.last
      and step.branches.size == 1
      and step.branches[0].size == 0
      and every number in gap.first..gap.last + 1 { not announced.has(number) }
  }
}

spec fn stands_for(step: Step, origin: Origin, received: Backlog, announced: Index) -> Bool {
  match origin {
    :change(id) => pending(received, id) is some(change) and is_step_of(step, change)
    :gap(gap) => is_step_for(step, gap, announced)
      and every number in gap.first..gap.last + 1 { received.lacks(number) }
  }
}

spec fn Plan.has_gap_at(self, number: Int) -> Bool {
  any origin in @origins { origin is :gap(gap) and gap.first <= number <= gap.last }
}

// Each step is real, and none is left out. A batch is known to be missing if it has been announced,
// or if a later one has been announced, received or abandoned.
pub spec fn Plan.lines_up(self, received: Backlog, announced: Index) -> Bool {
  (every at in 0..@origins.size { stands_for(@steps[at], @origins[at], received, announced) })
    and (every id: ChangeId { pending(received, id) is none or @origins.has(:change(id)) })
    and every number: Int, known: Int {
      if received.lacks(number)
          and number <= known
          and (received.open.has(known) or announced.has(known)) {
        @has_gap_at(number)
      }
    }
}

// The same, for the batches below `end`.
spec fn Plan.lines_up_to(self, end: Int, received: Backlog, announced: Index) -> Bool {
  (every at in 0..@origins.size {
    last_batch(@origins[at]) < end and stands_for(@steps[at], @origins[at], received, announced)
  })
    and (every id: ChangeId {
      id.batch >= end or pending(received, id) is none or @origins.has(:change(id))
    })
    and every number: Int {
      number >= end or not received.lacks(number) or @has_gap_at(number)
    }
}

pub fn Plan.new(received: Backlog, announced: Index) -> Plan {
  proved require announced.is_valid()
  claim result.lines_up(received, announced)

  var draft = Draft { received, announced, plan: Plan {}, next: received.settled.next() }
  for entry in received.open.iter() {
    invariant draft.next >= received.settled.first + received.settled.fingerprints.size
    invariant every other in received.open.entries() {
      (other.key >= draft.next) == _rest.entries().has(other)
    }

    draft.add_missing(entry.key)
    match entry.value {
      :loaded(batch) => draft.add_pending(batch)
      :shelved(_) | :abandoned => draft.pass_over()
    }
  }

  if announced.last() is some(newest) and newest.key >= draft.next {
    draft.add_missing(newest.key + 1)
  }

  take draft.plan
}

// A plan for the batches below `next`.
type Draft { received: read Backlog, announced: read Index, plan: Plan, next: Int }
  claim @announced.is_valid() and @plan.lines_up_to(@next, @received, @announced)
  claim every method {
    identical(@received, old @received) and identical(@announced, old @announced)
  }

// Adds the next batch, whose changes are loaded.
fn Draft.add_pending(edit self, batch: Batch) {
  proved require @received.loaded(@next) == batch
  claim @next == old @next + 1

  for at, change in batch.changes {
    invariant every step in 0..@plan.origins.size {
      stands_for(@plan.steps[step], @plan.origins[step], @received, @announced)
    }

    invariant every origin in @plan.origins {
      last_batch(origin) < @next or (origin is :change(id) and id.batch == @next and id.at < at)
    }

    invariant every origin in old @plan.origins { @plan.origins.has(origin) }
    invariant every id: ChangeId {
      if id.batch == @next and id.at < at and pending(@received, id) is not none {
        @plan.origins.has(:change(id))
      }
    }

    if batch.progress[at] != :pending { continue }
    @plan.add(:change(ChangeId { batch: @next, at }), change.branches())
  }

  @next += 1
}

// Goes past the next batch, which has no change to make and isn't waited for.
fn Draft.pass_over(edit self) {
  proved require @received.is_shelved(@next) or @received.is_abandoned(@next)
  claim @next == old @next + 1

  @next += 1
}

// Adds the missing batches up to, but not including, `end`.
fn Draft.add_missing(edit self, end: Int) {
  proved require @next <= end and every number in @next..end { @received.lacks(number) }
  claim @next == end

  announced = @announced
  for entry in announced.iter().at_least(@next).less_than(end) {
    invariant old @next <= @next <= end
    invariant identical(@received, old @received) and identical(@announced, announced)
    invariant sorted.is_ascending(_rest.entries())
    invariant every other in _rest.entries() {
      @next <= other.key < end and announced.entries().has(other)
    }

    invariant every other in announced.entries() {
      if @next <= other.key < end { _rest.entries().has(other) }
    }

    @add_unannounced(entry.key)
    @add_gap(Gap { first: entry.key, last: entry.key, is_announced: true }, entry.value)
  }

  @add_unannounced(end)
}

// A batch that isn't in the index could touch anything.
fn Draft.add_unannounced(edit self, end: Int) {
  proved require @next <= end
  proved require every number in @next..end {
    @received.lacks(number) and not @announced.has(number)
  }

  claim @next == end

  if @next < end {
    @add_gap(Gap { first: @next, last: end - 1, is_announced: false }, [Branch()])
  }
}

fn Draft.add_gap(edit self, gap: Gap, take touched: List<Branch>) {
  proved require gap.first == @next
  proved require stands_for(
    Step { branches: touched, is_missing: true },
    :gap(gap),
    @received,
    @announced,
  )
  claim @next == gap.last + 1

  prove every id: ChangeId {
    if gap.first <= id.batch <= gap.last {
      @received.lacks(id.batch) and pending(@received, id) is none
    }
  }

  @plan.add(:gap(gap), touched)
  @next = gap.last + 1
}

fn Plan.add(edit self, origin: Origin, take touched: List<Branch>) {
  proved require every earlier in @origins { precedes(earlier, origin) }

  @steps.push(Step { branches: touched, is_missing: origin is :gap(_) })
  @origins.push(origin)
}
