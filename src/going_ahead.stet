// What a run may do now, in terms of the database and the index alone.
part of plan

pub spec fn comes_before(a: ChangeId, b: ChangeId) -> Bool {
  a.batch < b.batch or (a.batch == b.batch and a.at < b.at)
}

pub spec fn is_listed(rounds: [Round], id: ChangeId) -> Bool {
  any round in rounds { round.has(id) }
}

// A batch that isn't in the index could touch anything.
pub spec fn could_affect(announced: Index, number: Int, change: Change) -> Bool {
  touched = announced.get(number) else return true
  any branch in touched { not avoids(change, branch) }
}

// The changes are both pending, the first was published earlier, and their order matters.
pub spec fn must_precede(received: Backlog, earlier: ChangeId, later: ChangeId) -> Bool {
  comes_before(earlier, later)
    and pending(received, earlier) is some(first)
    and pending(received, later) is some(second)
    and not independent(first, second)
}

// The change is pending, and an earlier batch that's missing could affect it.
pub spec fn is_in_doubt(received: Backlog, announced: Index, id: ChangeId) -> Bool {
  pending(received, id) is some(change) and any number: Int {
    number < id.batch and received.lacks(number) and could_affect(announced, number, change)
  }
}

// No two of the round's changes overlap.
pub spec fn Round.is_independent(self, received: Backlog) -> Bool {
  every j in 0..@positions.size {
    every i in 0..j {
      received.change_at(@batch, @positions[i]) is some(first)
        and received.change_at(@batch, @positions[j]) is some(second)
        and independent(first, second)
    }
  }
}

// Returns the changes that can be made now, in rounds.
pub fn ready_rounds(received: Backlog, announced: Index) -> List<Round> {
  proved require announced.is_valid()

  // No change gets a second turn.
  claim every id: ChangeId {
    if is_listed(result, id) { pending(received, id) is not none }
  }

  claim lists_each_once(result)

  // No change goes ahead of a missing batch that could affect it.
  claim every id: ChangeId {
    if is_listed(result, id) { not is_in_doubt(received, announced, id) }
  }

  // Of two changes whose order matters, the later one is only made in a later round.
  claim every at in 0..result.size {
    every earlier: ChangeId, later: ChangeId {
      if result[at].has(later) and must_precede(received, earlier, later) {
        is_listed(result[..at], earlier)
      }
    }
  }

  claim every round in result { round.is_independent(received) }

  // A change is only held for a missing batch that could affect it, or behind another that's held.
  claim every id: ChangeId {
    if pending(received, id) is not none and not is_listed(result, id) {
      is_in_doubt(received, announced, id) or any earlier: ChangeId {
        must_precede(received, earlier, id) and not is_listed(result, earlier)
      }
    }
  }

  plan = Plan(received, announced)
  rounds = plan.rounds()
  spec waits = schedule.waiting(plan.steps)
  prove every id: ChangeId {
    if is_listed(rounds, id) { not is_in_doubt(received, announced, id) }
  } by {
    overtakes_no_gap(plan, received, announced, waits, rounds, id)
  }

  prove every at in 0..rounds.size, earlier: ChangeId, later: ChangeId {
    if rounds[at].has(later) and must_precede(received, earlier, later) {
      is_listed(rounds[..at], earlier)
    }
  } by {
    keeps_order(plan, received, announced, waits, rounds, at, earlier, later)
  }

  prove every id: ChangeId {
    if pending(received, id) is not none and not is_listed(rounds, id) {
      is_in_doubt(received, announced, id) or any earlier: ChangeId {
        must_precede(received, earlier, id) and not is_listed(rounds, earlier)
      }
    }
  } by {
    holds_for_a_reason(plan, received, announced, waits, rounds, id)
  }

  prove every round in rounds { round.is_independent(received) } by {
    keeps_round_independent(plan, received, announced, waits, rounds, round)
  }

  rounds
}

// Once a batch is abandoned, a run still makes no change that another missing batch could affect.
pub proof fn abandoning_keeps_other_holds(
  before: Backlog,
  number: BatchNumber,
  after: Backlog,
  announced: Index,
  id: ChangeId,
  change: Change,
  missing: Int,
) {
  require after_abandoning(before, number) == some(after), announced.is_valid()
  require pending(before, id) == change, could_affect(announced, missing, change)
  require before.lacks(missing), missing != number, missing < id.batch
  claim not is_listed(ready_rounds(after, announced), id)
}

fn after_abandoning(take received: Backlog, number: BatchNumber) -> Backlog? {
  _ = received.abandon(number) catch _ { return none }
  received
}
