// Decides which work has to wait for a missing batch.
import ./branches { Branch, overlap }
import ./region { Region }

// A piece of unfinished work, and the branches that it may touch. It's either one change that has
// been received, or whatever a missing batch turns out to hold.
pub data Step { branches: List<Branch>, is_missing: Bool }

pub spec fn clash(a: Step, b: Step) -> Bool {
  any first in a.branches {
    any second in b.branches { overlap(first, second) }
  }
}

// A step waits if it's missing, or clashes with an earlier one that waits. That passes a wait on
// through a move: once the move is held, so is later work under either of the folder's names.
pub spec fn must_wait(steps: [Step], waits: [Bool], at: Int) -> Bool {
  steps[at].is_missing
    or any earlier in 0..at { waits[earlier] and clash(steps[earlier], steps[at]) }
}

pub spec fn is_schedule(steps: [Step], waits: [Bool]) -> Bool {
  waits.size == steps.size
    and every at in 0..steps.size { waits[at] == must_wait(steps, waits, at) }
}

// Returns whether each step has to wait. The steps are in the order that the publisher gave them.
pub fn waiting(steps: [Step]) -> List<Bool> {
  claim is_schedule(steps, result)

  // Nothing is left waiting once every gap is filled.
  claim if steps.all(step => not step.is_missing) { not result.has(true) }

  var waits = List<Bool>(), unsettled = Region.new()
  for at, step in steps {
    invariant waits.size == at
    invariant every done in 0..at { waits[done] == must_wait(steps, waits, done) }
    invariant every branch: Branch {
      unsettled.at.has(branch)
        == any done in 0..at { waits[done] and steps[done].branches.has(branch) }
    }

    invariant if steps.all(other => not other.is_missing) { not waits.has(true) }

    has_to_wait = step.is_missing or unsettled.overlaps_any(step.branches)
    if has_to_wait { unsettled.add_all(step.branches) }
    waits.push(has_to_wait)
  }

  waits
}

// The change at `at` would wait for the missing step at `gap`, even if no other were missing.
pub spec fn blocks(steps: [Step], gap: Int, at: Int) -> Bool {
  decreases max(at, 0)

  0 <= gap < at < steps.size
    and not steps[at].is_missing
    and (clash(steps[gap], steps[at]) or any earlier in gap + 1..at {
      blocks(steps, gap, earlier) and clash(steps[earlier], steps[at])
    })
}

// A change waits exactly when some missing step blocks it.
pub proof fn waits_when_blocked(steps: [Step], waits: [Bool], at: Int) {
  require is_schedule(steps, waits), 0 <= at < steps.size, not steps[at].is_missing
  decreases at
  claim waits[at] == any gap in 0..at { steps[gap].is_missing and blocks(steps, gap, at) }

  prove every earlier in 0..at {
    if not steps[earlier].is_missing {
      waits[earlier]
        == any gap in 0..earlier { steps[gap].is_missing and blocks(steps, gap, earlier) }
    }
  } by {
    waits_when_blocked(steps, waits, earlier)
  }
}

pub spec fn is_increasing(positions: [Size]) -> Bool {
  every j in 0..positions.size {
    every i in 0..j { positions[i] < positions[j] }
  }
}

// Returns the positions of the changes that one gap blocks. To save time it only looks at the
// `suspects`, which have to include them all.
pub fn blocked_by(steps: [Step], gap: Size, suspects: [Size]) -> List<Size> {
  proved require gap < steps.size and is_increasing(suspects)
  proved require every at in suspects { gap < at < steps.size and not steps[at].is_missing }
  proved require every at in 0..steps.size {
    if blocks(steps, gap, at) { suspects.has(at) }
  }

  claim every at: Size { result.has(at) == blocks(steps, gap, at) }
  claim is_increasing(result)

  var blocked = List<Size>(), unsettled = Region.new()
  unsettled.add_all(steps[gap].branches)
  for turn, at in suspects {
    invariant is_increasing(blocked)
    invariant every other: Size {
      blocked.has(other) == (suspects[..turn].has(other) and blocks(steps, gap, other))
    }

    invariant every branch: Branch {
      unsettled.at.has(branch)
        == (steps[gap].branches.has(branch)
          or any other in blocked { steps[other].branches.has(branch) })
    }

    prove every other in gap + 1..at { blocks(steps, gap, other) == blocked.has(other) }
    prove every other in blocked { gap < other < at }
    is_blocked = unsettled.overlaps_any(steps[at].branches)
    prove is_blocked == blocks(steps, gap, at)
    if is_blocked {
      unsettled.add_all(steps[at].branches)
      blocked.push(at)
    }
  }

  blocked
}
