// The lemmas for src/going_ahead.stet, which lead from a plan's steps back to what they stand for.
part of plan

spec fn Plan.yields(
  self,
  received: Backlog,
  announced: Index,
  waits: [Bool],
  rounds: [Round],
) -> Bool {
  announced.is_valid()
    and @lines_up(received, announced)
    and schedule.is_schedule(@steps, waits)
    and @is_split_into(rounds, waits, @steps.size)
    and @keeps_order(rounds)
}

spec fn Plan.step_of(self, id: ChangeId) -> Int {
  claim if @origins.has(:change(id)) {
    0 <= result < @origins.size and @origins[result] == :change(id)
  }

  @origins.find(:change(id)) else -1
}

proof fn overtakes_no_gap(
  plan: Plan,
  received: Backlog,
  announced: Index,
  waits: [Bool],
  rounds: [Round],
  id: ChangeId,
) {
  require plan.yields(received, announced, waits, rounds), is_listed(rounds, id)
  claim not is_in_doubt(received, announced, id)

  at = plan.step_of(id)
  prove plan.origins.has(:change(id)) and not waits[at]
  if pending(received, id) is some(change) {
    prove received.open.has(id.batch)
    prove every number: Int {
      if number < id.batch and received.lacks(number) {
        not could_affect(announced, number, change)
      }
    } by {
      prove plan.has_gap_at(number)
      if plan.origins.find_where(origin => origin is :gap(gap) and gap.first <= number <= gap.last)
          is some(gap_at) {
        prove gap_at < at and waits[gap_at]
        prove not clash(plan.steps[gap_at], plan.steps[at])
        prove plan.steps[at].branches.has(change.path)
          and plan.steps[at].branches.has(change.target())
      }
    }
  }
}

proof fn clash_is_dependence(a: Step, b: Step, first: Change, second: Change) {
  require is_step_of(a, first), is_step_of(b, second)
  claim clash(a, b) == not independent(first, second)
}

proof fn keeps_order(
  plan: Plan,
  received: Backlog,
  announced: Index,
  waits: [Bool],
  rounds: [Round],
  at: Int,
  earlier: ChangeId,
  later: ChangeId,
) {
  require plan.yields(received, announced, waits, rounds), 0 <= at < rounds.size
  require rounds[at].has(later), must_precede(received, earlier, later)
  claim is_listed(rounds[..at], earlier)

  a = plan.step_of(earlier)
  b = plan.step_of(later)
  prove 0 <= a < b < plan.steps.size and not waits[b]
  if pending(received, earlier) is some(first) and pending(received, later) is some(second) {
    clash_is_dependence(plan.steps[a], plan.steps[b], first, second)
  }

  prove not waits[a] and not rounds[at].has(earlier)
  prove is_listed(rounds, earlier)
}

proof fn holds_for_a_reason(
  plan: Plan,
  received: Backlog,
  announced: Index,
  waits: [Bool],
  rounds: [Round],
  id: ChangeId,
) {
  require plan.yields(received, announced, waits, rounds)
  require pending(received, id) is not none, not is_listed(rounds, id)
  claim is_in_doubt(received, announced, id) or any earlier: ChangeId {
    must_precede(received, earlier, id) and not is_listed(rounds, earlier)
  }

  at = plan.step_of(id)
  prove 0 <= at < plan.steps.size and waits[at]
  change = pending(received, id) else return
  if range_list(0, at)
        .first_where(other => waits[other] and clash(plan.steps[other], plan.steps[at]))
      is some(cause) {
    match plan.origins[cause] {
      :gap(gap) => {
        prove stands_for(plan.steps[cause], :gap(gap), received, announced)
          and is_step_of(plan.steps[at], change)
        prove any branch in plan.steps[cause].branches { not avoids(change, branch) }
        prove could_affect(announced, gap.first, change)
        prove gap.first < id.batch and received.lacks(gap.first)
      }
      :change(earlier) => {
        first = pending(received, earlier) else return
        clash_is_dependence(plan.steps[cause], plan.steps[at], first, change)
        prove must_precede(received, earlier, id) and not is_listed(rounds, earlier)
      }
    }
  }
}

proof fn keeps_round_independent(
  plan: Plan,
  received: Backlog,
  announced: Index,
  waits: [Bool],
  rounds: [Round],
  round: Round,
) {
  require plan.yields(received, announced, waits, rounds), rounds.has(round)
  claim round.is_independent(received)

  prove every j in 0..round.positions.size, i in 0..j {
    received.change_at(round.batch, round.positions[i]) is some(first)
      and received.change_at(round.batch, round.positions[j]) is some(second)
      and independent(first, second)
  } by {
    earlier = ChangeId { batch: round.batch, at: round.positions[i] }
    later = ChangeId { batch: round.batch, at: round.positions[j] }
    a = plan.step_of(earlier)
    b = plan.step_of(later)
    prove 0 <= a < b < plan.steps.size
    prove not clash(plan.steps[a], plan.steps[b])
    if pending(received, earlier) is some(first) and pending(received, later) is some(second) {
      clash_is_dependence(plan.steps[a], plan.steps[b], first, second)
    }
  }
}
