// Lines up a database's pending changes with its missing batches, to say which changes can be made
// now and what the others are waiting for. A change that has started is left out, since a run
// finishes those first, whatever the index says by then.
import sorted
import ./backlog { Backlog, Batch }
import ./branches { Branch, Region }
import ./changes { Change, avoids, independent }
import ./index { Index }
import ./schedule { Step, clash }

part going_ahead, lining_up, proofs/plan

// One missing batch that the index announces, or a run of missing ones that it doesn't.
pub data Gap { first: Int, last: Int, is_announced: Bool }

// A change, by its batch's number and its position there.
pub data ChangeId { batch: Int, at: Size }

type Origin = gap(Gap) | change(ChangeId)

// `origins` says what each of the steps stands for.
pub type Plan { steps: List<Step> = [], origins: List<Origin> = [] }
  claim @steps.size == @origins.size
  claim every at in 0..@origins.size { @steps[at].is_missing == (@origins[at] is :gap(_)) }

  // The steps are in the publisher's order, and none is there twice.
  claim every later in 0..@origins.size {
    every earlier in 0..later { precedes(@origins[earlier], @origins[later]) }
  }

spec fn first_batch(origin: Origin) -> Int {
  match origin {
    :gap(gap) => gap.first
    :change(id) => id.batch
  }
}

spec fn last_batch(origin: Origin) -> Int {
  match origin {
    :gap(gap) => gap.last
    :change(id) => id.batch
  }
}

spec fn precedes(a: Origin, b: Origin) -> Bool {
  last_batch(a) < first_batch(b)
    or (a is :change(first)
      and b is :change(second)
      and first.batch == second.batch
      and first.at < second.at)
}

// The positions of some changes of one batch. No two of them overlap, so they can reach the disk in
// any order.
pub data Round { batch: Int, positions: List<Size> }

pub spec fn Round.has(self, id: ChangeId) -> Bool { id.batch == @batch and @positions.has(id.at) }

spec fn Round.has_step(self, origin: Origin) -> Bool { origin is :change(id) and @has(id) }

// The rounds hold just those of the first `count` steps that don't wait, each once and in order.
spec fn Plan.is_split_into(self, rounds: [Round], waits: [Bool], count: Int) -> Bool {
  (every round in rounds {
    every position in round.positions {
      any at in 0..count {
        not waits[at] and @origins[at] == :change(ChangeId { batch: round.batch, at: position })
      }
    }
  })
    and (every at in 0..count {
      waits[at] or any round in rounds { round.has_step(@origins[at]) }
    })
    and is_ascending(rounds)
}

// The rounds' changes are in the publisher's order, so none is listed twice.
pub spec fn is_ascending(rounds: [Round]) -> Bool {
  every at in 0..rounds.size {
    (every j in 0..rounds[at].positions.size {
      every i in 0..j { rounds[at].positions[i] < rounds[at].positions[j] }
    }) and every earlier in 0..at { rounds[earlier].is_before(rounds[at]) }
  }
}

pub spec fn Round.is_before(self, other: Round) -> Bool {
  @batch < other.batch
    or (@batch == other.batch and every a in @positions {
      every b in other.positions { a < b }
    })
}

spec fn Plan.keeps_apart(self, round: Round) -> Bool {
  every b in 0..@steps.size {
    every a in 0..b {
      if round.has_step(@origins[a]) and round.has_step(@origins[b]) {
        not clash(@steps[a], @steps[b])
      }
    }
  }
}

// Returns the changes that can be made now, in order.
pub fn Plan.rounds(self) -> List<Round> {
  claim schedule.waiting(@steps) returns _
  claim @is_split_into(result, schedule.waiting(@steps), @steps.size)
  claim every round in result { @keeps_apart(round) }

  var rounds = List<Round>(), touched = Region.new()
  waits = schedule.waiting(@steps)
  for at in 0..@steps.size {
    invariant @is_split_into(rounds, waits, at)
    invariant every round in rounds { round.positions.size > 0 and @keeps_apart(round) }
    invariant if rounds.last() is some(round) {
      every done in 0..at {
        if round.has_step(@origins[done]) {
          every branch in @steps[done].branches { touched.members.has(branch) }
        }
      }
    }

    if waits[at] { continue }
    :change(id) = @origins[at] else panic("a missing batch always waits")
    if rounds.last()?.batch != id.batch or touched.overlaps_any(@steps[at].branches) {
      rounds.push(Round { batch: id.batch, positions: [] })
      touched = Region.new()
    }

    rounds[rounds.size - 1].positions.push(id.at)
    touched.add_all(@steps[at].branches)
  }

  rounds
}

// A gap, and the changes that would be held even if it were the only one.
pub data Blockage { gap: Gap, blocked: List<ChangeId> }

// Passes on each gap in order. A change may be blocked by several.
pub fn Plan.each_blockage(self, handle: fn(Blockage)) {
  waits = schedule.waiting(@steps)
  var held = List<Size>()
  for at, step in @steps {
    invariant schedule.is_increasing(held)
    invariant every other: Size {
      held.has(other) == (other < at and waits[other] and not @steps[other].is_missing)
    }

    if waits[at] and not step.is_missing { held.push(at) }
  }

  for at, origin in @origins {
    :gap(gap) = origin else continue
    later = held.filter(other => other > at)
    prove every other in 0..@steps.size {
      if schedule.blocks(@steps, at, other) { later.has(other) }
    } by {
      schedule.waits_when_blocked(@steps, waits, other)
    }

    handle(Blockage {
      gap,
      blocked: schedule.blocked_by(@steps, at, later).map(other => @change_at(other)),
    })
  }
}

fn Plan.change_at(self, at: Size) -> ChangeId {
  :change(id) = @origins[at] else panic("only changes are blocked")
  id
}
