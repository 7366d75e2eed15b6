// Decides which work has to wait for a missing batch.
import ./branches { Branch, Region, overlap }

// A piece of unfinished work, and the branches that it may touch. It's either one change that has
// been received, or whatever a missing batch turns out to hold.
pub data Step { branches: List<Branch>, is_missing: Bool }

pub spec fn clash(a: Step, b: Step) -> Bool {
  any first in a.branches {
    any second in b.branches { overlap(first, second) }
  }
}

// A step waits if it's missing, or clashes with an earlier one that waits. That passes a wait on
// through a move: once the move is held, so is later work under either of the folder's names.
pub spec fn must_wait(steps: [Step], waits: [Bool], at: Int) -> Bool {
  steps[at].is_missing
    or any earlier in 0..at { waits[earlier] and clash(steps[earlier], steps[at]) }
}

pub spec fn is_schedule(steps: [Step], waits: [Bool]) -> Bool {
  waits.size == steps.size
    and every at in 0..steps.size { waits[at] == must_wait(steps, waits, at) }
}

// Returns whether each step has to wait. The steps are in the order that the publisher gave them.
pub fn waiting(steps: [Step]) -> List<Bool> {
  claim is_schedule(steps, result)

  // Nothing is left waiting once every gap is filled.
  claim if steps.all(step => not step.is_missing) { not result.has(true) }

  var waits = List<Bool>(), unsettled = Region.new()
  for at, step in steps {
    invariant waits.size == at
    invariant every done in 0..at { waits[done] == must_wait(steps, waits, done) }
    invariant every branch: Branch {
      unsettled.members.has(branch)
        == any done in 0..at { waits[done] and steps[done].branches.has(branch) }
    }

    invariant if steps.all(other => not other.is_missing) { not waits.has(true) }

    has_to_wait = step.is_missing or unsettled.overlaps_any(step.branches)
    if has_to_wait { unsettled.add_all(step.branches) }
    waits.push(has_to_wait)
  }

  waits
}
