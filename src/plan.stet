// Lines up a database's pending changes with its missing batches, to say which changes can be made
// now and what the others are waiting for. A change that has started is left out, since a run
// finishes those first, whatever the index says by then.
import sorted
import ./backlog { Backlog, Batch }
import ./bookings { Bookings }
import ./branches { Branch }
import ./changes { Change, avoids, independent }
import ./index { BatchNumber, Index }
import ./schedule { Step, clash }

part going_ahead, lining_up, proofs/plan

// One missing batch that the index announces, or a run of missing ones that it doesn't.
pub data Gap { first: Int, last: Int, is_announced: Bool }

// A change, by its batch's number and its position there.
pub data ChangeId { batch: Int, at: Size }

type Origin = gap(Gap) | change(ChangeId)

// `origins` says what each of the steps stands for.
pub type Plan { steps: List<Step> = [], origins: List<Origin> = [] }
  claim @steps.size == @origins.size
  claim every at in 0..@origins.size { @steps[at].is_missing == (@origins[at] is :gap(_)) }

  // The steps are in the publisher's order, and none is there twice.
  claim every later in 0..@origins.size {
    every earlier in 0..later { precedes(@origins[earlier], @origins[later]) }
  }

spec fn first_batch(origin: Origin) -> Int {
  match origin {
    :gap(gap) => gap.first
    :change(id) => id.batch
  }
}

spec fn last_batch(origin: Origin) -> Int {
  match origin {
    :gap(gap) => gap.last
    :change(id) => id.batch
  }
}

spec fn precedes(a: Origin, b: Origin) -> Bool {
  last_batch(a) < first_batch(b)
    or (a is :change(first)
      and b is :change(second)
      and first.batch == second.batch
      and first.at < second.at)
}

// The positions of some changes of one batch. No two of them overlap, so they can reach the disk in
// any order.
pub data Round { batch: Int, positions: List<Size> }

pub spec fn Round.has(self, id: ChangeId) -> Bool { id.batch == @batch and @positions.has(id.at) }

spec fn Round.has_step(self, origin: Origin) -> Bool { origin is :change(id) and @has(id) }

// The rounds hold just those of the first `count` steps that don't wait, each once.
spec fn Plan.is_split_into(self, rounds: [Round], waits: [Bool], count: Int) -> Bool {
  (every round in rounds {
    every position in round.positions {
      any at in 0..count {
        not waits[at] and @origins[at] == :change(ChangeId { batch: round.batch, at: position })
      }
    }
  })
    and (every at in 0..count {
      waits[at] or any round in rounds { round.has_step(@origins[at]) }
    })
    and lists_each_once(rounds)
}

// The batches are in order, and so are the changes of each round. No change is in two rounds.
pub spec fn lists_each_once(rounds: [Round]) -> Bool {
  every at in 0..rounds.size {
    (every j in 0..rounds[at].positions.size {
      every i in 0..j { rounds[at].positions[i] < rounds[at].positions[j] }
    }) and every earlier in 0..at { rounds[earlier].may_precede(rounds[at]) }
  }
}

pub spec fn Round.may_precede(self, other: Round) -> Bool {
  @batch < other.batch
    or (@batch == other.batch and every at in @positions { not other.positions.has(at) })
}

// Of two steps that clash, the earlier one is in an earlier round.
spec fn Plan.keeps_order(self, rounds: [Round]) -> Bool {
  every b in 0..@steps.size, j in 0..rounds.size {
    every a in 0..b, i in j..rounds.size {
      if rounds[i].has_step(@origins[a]) and rounds[j].has_step(@origins[b]) {
        not clash(@steps[a], @steps[b])
      }
    }
  }
}

// Returns the changes that can be made now, a batch at a time. A round is costly to save, so each
// change joins the earliest of its batch's rounds that it can.
pub fn Plan.rounds(self) -> List<Round> {
  claim schedule.waiting(@steps) returns _
  claim @is_split_into(result, schedule.waiting(@steps), @steps.size)
  claim @keeps_order(result)

  var rounds = List<Round>(), booked = Bookings.new(), batch_start = 0
  waits = schedule.waiting(@steps)
  for at in 0..@steps.size {
    invariant @is_split_into(rounds, waits, at)
    invariant @keeps_order(rounds)
    invariant every round in rounds { round.positions.size > 0 }
    invariant 0 <= batch_start <= rounds.size and every turn in 0..rounds.size {
      (turn >= batch_start) == (rounds[turn].batch == rounds[rounds.size - 1].batch)
    }

    invariant every turn in batch_start..rounds.size, done in 0..at {
      if rounds[turn].has_step(@origins[done]) {
        every branch in @steps[done].branches { booked.has(branch, turn) }
      }
    }

    if waits[at] { continue }
    :change(id) = @origins[at] else panic("a missing batch always waits")
    if rounds.last()?.batch != id.batch {
      booked = Bookings.new()
      batch_start = rounds.size
    }

    turn = max(batch_start, booked.first_free_for_all(@steps[at].branches))
    if turn == rounds.size { rounds.push(Round { batch: id.batch, positions: [] }) }
    rounds[turn].positions.push(id.at)
    booked.add_all(@steps[at].branches, turn)
  }

  rounds
}

// A gap, and the changes that would be held even if it were the only one.
pub data Blockage { gap: Gap, blocked: List<ChangeId> }

// Passes on each gap in order. A change may be blocked by several.
pub fn Plan.each_blockage(self, handle: fn(Blockage)) {
  waits = schedule.waiting(@steps)
  var held = List<Size>()
  for at, step in @steps {
    invariant schedule.is_increasing(held)
    invariant every other: Size {
      held.has(other) == (other < at and waits[other] and not @steps[other].is_missing)
    }

    if waits[at] and not step.is_missing { held.push(at) }
  }

  for at, origin in @origins {
    :gap(gap) = origin else continue
    later = held.filter(other => other > at)
    prove every other in 0..@steps.size {
      if schedule.blocks(@steps, at, other) { later.has(other) }
    } by {
      schedule.waits_when_blocked(@steps, waits, other)
    }

    handle(Blockage {
      gap,
      blocked: schedule.blocked_by(@steps, at, later).map(other => @change_at(other)),
    })
  }
}

fn Plan.change_at(self, at: Size) -> ChangeId {
  :change(id) = @origins[at] else panic("only changes are blocked")
  id
}
