// Finds which of many batches have work that overlaps a branch, with one lookup for each of its
// names. region.stet explains `at` and `below`, and how this differs from a Region and Bookings.
import ./branches { Branch, is_within, overlap }
import ./changes { Change, avoids }

// `at` has the batches that have work at each branch, and `below` those with work below each
// folder.
pub type Watchlist { at: Lists, below: Lists }

type Lists = Map<Branch, List<Int>>

spec fn is_listed(lists: Lists, branch: [Text], number: Int) -> Bool {
  lists.get(branch) is some(numbers) and numbers.has(number)
}

pub spec fn Watchlist.has(self, number: Int, probe: Branch) -> Bool {
  is_listed(@below, probe, number)
    or any depth in 0..probe.size + 1 { is_listed(@at, probe[..depth], number) }
}

pub spec fn touches(listed: [Change], probe: Branch) -> Bool {
  any change in listed { not avoids(change, probe) }
}

pub fn Watchlist.new() -> Watchlist {
  claim every number: Int, probe: Branch { not result.has(number, probe) }

  Watchlist { at: Map(), below: Map() }
}

pub fn Watchlist.add_all(edit self, number: Int, listed: [Change]) {
  claim every other: Int, probe: Branch {
    @has(other, probe)
      == ((old self).has(other, probe) or (other == number and touches(listed, probe)))
  }

  for change in listed { change.each_branch(branch => @add(number, branch)) }
}

fn Watchlist.add(edit self, number: Int, branch: Branch) {
  claim every other: Int, probe: Branch {
    @has(other, probe)
      == ((old self).has(other, probe) or (other == number and overlap(branch, probe)))
  }

  for depth in 0..branch.size {
    invariant every other: Int, folder: Branch {
      is_listed(@below, folder, other)
        == (is_listed(old @below, folder, other)
          or (other == number and folder.size < depth and is_within(branch, folder)))
    }

    put(edit @below, branch[..depth], number)
  }

  put(edit @at, branch, number)
}

fn put(edit lists: Lists, branch: [Text], number: Int) {
  claim every key: Branch, other: Int {
    is_listed(lists, key, other)
      == (is_listed(old lists, key, other) or (key == branch and other == number))
  }

  edit numbers = lists.get_or_insert(branch, [])
  if numbers.last() != number { numbers.push(number) }
}

// Returns the batches that have work where the branch overlaps. They may not be found again, so a
// batch that overlaps many branches costs no more than one that overlaps one.
pub fn Watchlist.take_overlapping(edit self, branch: Branch) -> List<Int> {
  claim every number: Int { result.has(number) == (old self).has(number, branch) }
  claim every number: Int, probe: Branch {
    result.has(number) or @has(number, probe) == (old self).has(number, probe)
  }

  var found = @below.swap_remove(branch) else []
  for depth in 0..branch.size + 1 {
    invariant every number: Int {
      found.has(number)
        == (is_listed(old @below, branch, number)
          or any above in 0..depth { is_listed(old @at, branch[..above], number) })
    }

    invariant every number: Int, key: Branch {
      is_listed(@at, key, number)
        == (is_listed(old @at, key, number) and not (key.size < depth and is_within(branch, key)))
    }

    if @at.swap_remove(branch[..depth]) is some(numbers) { found.extend(numbers) }
  }

  found
}
