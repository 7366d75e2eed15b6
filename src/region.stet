// A set of branches that can say whether another overlaps any of them, with one lookup for each of
// that one's names.
//
// It records each branch twice: in `at` under the branch itself, and in `below` under every folder
// above it. Then all that overlaps a branch is found in `at` under the branch or a folder above it,
// or in `below` under the branch.
//
// Two other types work this way. They differ in what they record, and in how that's combined:
//
//     Region     only that something is there    to see whether a change has to wait
//     Bookings   the latest of the rounds        to find the first round that a change can join
//     Watchlist  every batch, until it's found   to see which late batches have been overtaken
//
// Lists like a Watchlist's could do all three jobs, but a lookup would then cost as much as there
// is below the branch.
import ./branches { Branch, is_within, overlap }

// `at` has the members, and `below` has each folder with a member below it.
pub type Region { pub readonly at: Set<Branch>, below: Set<Branch> }
  claim every member in @at {
    every depth in 0..member.size { @below.has(member[..depth]) }
  }
  claim every folder in @below {
    any member in @at { is_within(member, folder) }
  }

pub fn Region.new() -> Region {
  claim every branch: Branch { not result.at.has(branch) }

  Region { at: Set(), below: Set() }
}

pub fn Region.add(edit self, branch: Branch) {
  claim every other: Branch { @at.has(other) == (other == branch or (old @at).has(other)) }

  @at.add(branch)
  branches.add_parents(edit @below, branch)
}

pub fn Region.add_all(edit self, added: [Branch]) {
  claim every other: Branch { @at.has(other) == (added.has(other) or (old @at).has(other)) }

  for branch in added { @add(branch) }
}

pub fn Region.overlaps(self, branch: Branch) -> Bool {
  claim result == any member in @at { overlap(member, branch) }

  for depth in 0..branch.size {
    invariant every member in @at { member.size >= depth or not is_within(branch, member) }

    if @at.has(branch[..depth]) { return true }
  }

  @at.has(branch) or @below.has(branch)
}

pub fn Region.overlaps_any(self, others: [Branch]) -> Bool {
  claim result == any member in @at {
    any other in others { overlap(member, other) }
  }

  others.any(other => @overlaps(other))
}
