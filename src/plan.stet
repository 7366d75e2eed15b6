// Lines up a database's pending changes with its missing batches, to say which changes can be made
// now and what the others are waiting for. A change that has started is left out, since a run
// finishes those first, whatever the index says by then.
import sorted
import ./backlog { Backlog, Batch }
import ./branches { Branch, Region }
import ./changes { Change }
import ./index { Index }
import ./schedule { Step }

part lining_up

// One missing batch that the index announces, or a run of missing ones that it doesn't.
pub data Gap { first: Int, last: Int, is_announced: Bool }

// A change, by its batch's number and its position there.
pub data ChangeId { batch: Int, at: Size }

type Origin = gap(Gap) | change(ChangeId)

// `origins` says what each of the steps stands for.
pub type Plan { steps: List<Step> = [], origins: List<Origin> = [] }
  claim @steps.size == @origins.size
  claim every at in 0..@origins.size { @steps[at].is_missing == (@origins[at] is :gap(_)) }

  // The steps are in the publisher's order, and none is there twice.
  claim every later in 0..@origins.size {
    every earlier in 0..later { precedes(@origins[earlier], @origins[later]) }
  }

spec fn first_batch(origin: Origin) -> Int {
  match origin {
    :gap(gap) => gap.first
    :change(id) => id.batch
  }
}

spec fn last_batch(origin: Origin) -> Int {
  match origin {
    :gap(gap) => gap.last
    :change(id) => id.batch
  }
}

spec fn precedes(a: Origin, b: Origin) -> Bool {
  last_batch(a) < first_batch(b)
    or (a is :change(first)
      and b is :change(second)
      and first.batch == second.batch
      and first.at < second.at)
}

// The positions of some changes of one batch. No two of them overlap, so they can reach the disk in
// any order.
pub data Round { batch: Int, positions: List<Size> }

// Returns the changes that can be made now, in order.
pub fn Plan.rounds(self) -> List<Round> {
  var rounds = List<Round>(), touched = Region.new()
  for at, waits in schedule.waiting(@steps) {
    if waits { continue }
    :change(id) = @origins[at] else panic("a missing batch always waits")
    if rounds.last()?.batch != id.batch or touched.overlaps_any(@steps[at].branches) {
      rounds.push(Round { batch: id.batch, positions: [] })
      touched = Region.new()
    }

    rounds[rounds.size - 1].positions.push(id.at)
    touched.add_all(@steps[at].branches)
  }

  rounds
}

// A gap, and the changes that would be held even if it were the only one.
pub data Blockage { gap: Gap, blocked: List<ChangeId> }

// Passes on each gap in order. A change may be blocked by several.
pub fn Plan.each_blockage(self, handle: fn(Blockage)) {
  var held = List<(ChangeId, Step)>(), gaps = List<(Gap, Step, Size)>()
  for at, waits in schedule.waiting(@steps) {
    match @origins[at] {
      :change(id) => if waits { held.push((id, @steps[at])) }
      :gap(gap) => gaps.push((gap, @steps[at], held.size))
    }
  }

  for (gap, step, held_before) in gaps {
    later = held[held_before..]
    waits = schedule.waiting([step] + later.map(change => change.1))
    var blocked = List<ChangeId>()
    for at, (id, _) in later {
      if waits[at + 1] { blocked.push(id) }
    }

    handle(Blockage { gap, blocked })
  }
}
