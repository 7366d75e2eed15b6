// Finds the earliest round for a change, given the rounds of the changes before it. region.stet
// explains `at` and `below`, and how this differs from a Region and a Watchlist.
import ./branches { Branch, is_within, overlap }

// `at` has the first round in which each branch is free again, and `below` has the first in which
// everything below a folder is.
pub type Bookings { at: Map<Branch, Int>, below: Map<Branch, Int> }
  claim every branch, free in @at {
    every depth in 0..branch.size { free <= (@below.get(branch[..depth]) else 0) }
  }

pub fn Bookings.new() -> Bookings { Bookings { at: Map(), below: Map() } }

// The branch is booked for this round, or for a later one.
pub spec fn Bookings.has(self, branch: Branch, round: Int) -> Bool {
  @at.get(branch) is some(free) and round < free
}

pub fn Bookings.add_all(edit self, branches: [Branch], round: Size) {
  claim every branch in branches { @has(branch, round) }
  claim every other: Branch, earlier: Int {
    if (old self).has(other, earlier) { @has(other, earlier) }
  }

  for branch in branches { @add(branch, round) }
}

fn Bookings.add(edit self, branch: Branch, round: Size) {
  claim @has(branch, round)
  claim every other: Branch, earlier: Int {
    if (old self).has(other, earlier) { @has(other, earlier) }
  }

  for depth in 0..branch.size { raise(edit @below, branch[..depth], round + 1) }
  raise(edit @at, branch, round + 1)
}

fn raise(edit rounds: Map<Branch, Int>, branch: [Text], round: Int) {
  edit free = rounds.get_or_insert(branch, 0)
  free = max(free, round)
}

// Returns the round after the last in which anything that overlaps one of the branches is booked.
pub fn Bookings.first_free_for_all(self, branches: [Branch]) -> Int {
  claim every branch in branches, other: Branch, round: Int {
    if @has(other, round) and overlap(other, branch) { round < result }
  }

  var first = 0
  for branch in branches { first = max(first, @first_free(branch)) }
  first
}

fn Bookings.first_free(self, branch: Branch) -> Int {
  claim every other: Branch, round: Int {
    if @has(other, round) and overlap(other, branch) { round < result }
  }

  var first = @below.get(branch) else 0
  for depth in 0..branch.size + 1 {
    invariant first >= (@below.get(branch) else 0)
    invariant every other, free in @at {
      if other.size < depth and is_within(branch, other) { free <= first }
    }

    first = max(first, @at.get(branch[..depth]) else 0)
  }

  first
}
