// Lines up a database's pending changes with its missing batches, to say which changes can be made
// now and what the others are waiting for. A change that has started is left out, since a run
// finishes those first, whatever the index says by then.
import ./backlog { Backlog }
import ./branches { Branch, Region }
import ./index { Index }
import ./schedule { Step }

// One missing batch that the index announces, or a run of missing ones that it doesn't.
pub data Gap { first: Int, last: Int, is_announced: Bool }

// A change, by its batch's number and its position there.
pub data ChangeId { batch: Int, at: Size }

type Origin = gap(Gap) | change(ChangeId)

// `origins` says what each of the steps stands for.
pub type Plan { steps: List<Step> = [], origins: List<Origin> = [] }

pub fn Plan.new(received: Backlog, announced: Index) -> Plan {
  var plan = Plan {}, next = received.settled.next()
  for (number, batch) in received.open.pairs() {
    plan.add_missing(announced, next, number)
    for at, change in batch.changes {
      if batch.progress[at] != :pending { continue }
      plan.add(:change(ChangeId { batch: number, at }), change.branches())
    }

    next = number + 1
  }

  if announced.last() is some(newest) and newest.key >= next {
    plan.add_missing(announced, next, newest.key + 1)
  }

  plan
}

// Adds the missing batches from `from` up to, but not including, `end`.
fn Plan.add_missing(edit self, announced: Index, from: Int, end: Int) {
  var next = from
  for (number, touched) in announced.iter().at_least(from).less_than(end).pairs() {
    @add_unannounced(next, number)
    @add(:gap(Gap { first: number, last: number, is_announced: true }), touched)
    next = number + 1
  }

  @add_unannounced(next, end)
}

// A batch that isn't in the index could touch anything.
fn Plan.add_unannounced(edit self, from: Int, end: Int) {
  if from < end {
    @add(:gap(Gap { first: from, last: end - 1, is_announced: false }), [Branch()])
  }
}

fn Plan.add(edit self, origin: Origin, take touched: List<Branch>) {
  @steps.push(Step { branches: touched, is_missing: origin is :gap(_) })
  @origins.push(origin)
}

// The positions of some changes of one batch. No two of them overlap, so they can reach the disk in
// any order.
pub data Round { batch: Int, positions: List<Size> }

// Returns the changes that can be made now, in order.
pub fn Plan.rounds(self) -> List<Round> {
  var rounds = List<Round>(), touched = Region.new()
  for at, waits in schedule.waiting(@steps) {
    if waits { continue }
    :change(id) = @origins[at] else panic("a missing batch always waits")
    if rounds.last()?.batch != id.batch or touched.overlaps_any(@steps[at].branches) {
      rounds.push(Round { batch: id.batch, positions: [] })
      touched = Region.new()
    }

    rounds[rounds.size - 1].positions.push(id.at)
    touched.add_all(@steps[at].branches)
  }

  rounds
}

// A gap, and the changes that would be held even if it were the only one.
pub data Blockage { gap: Gap, blocked: List<ChangeId> }

// Passes on each gap in order. A change may be blocked by several.
pub fn Plan.each_blockage(self, handle: fn(Blockage)) {
  var held = List<(ChangeId, Step)>(), gaps = List<(Gap, Step, Size)>()
  for at, waits in schedule.waiting(@steps) {
    match @origins[at] {
      :change(id) => if waits { held.push((id, @steps[at])) }
      :gap(gap) => gaps.push((gap, @steps[at], held.size))
    }
  }

  for (gap, step, held_before) in gaps {
    later = held[held_before..]
    waits = schedule.waiting([step] + later.map(change => change.1))
    var blocked = List<ChangeId>()
    for at, (id, _) in later {
      if waits[at + 1] { blocked.push(id) }
    }

    handle(Blockage { gap, blocked })
  }
}
