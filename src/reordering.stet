// The proof that going ahead is harmless. It's about a model of the tree, and none of it is built.
import ./backlog { Backlog }
import ./branches { Branch, is_within, overlap }
import ./changes { Change, Site, avoids, independent }
import ./schedule { Step, is_schedule }

part proofs/reordering

// An article is known by the file that it came from.
pub type Node = nothing | folder | article(Branch)

// A path of any length, since moves can make one as deep as they like.
pub spec data Place { names: List<Text> }

pub type Tree = SpecMap<Place, Node>

// Returns what's at `path` once the changes in `history` have been applied to the tree `start`.
pub spec fn node(start: Tree, history: [Change], path: [Text]) -> Node {
  decreases (history.size, 0)

  change = history.last() else return start.get(Place { names: path }) else :nothing
  before = history[..history.size - 1]
  if not takes_effect(start, before, change) { return node(start, before, path) }
  if is_within(path, change.target()) {
    return match change.action {
      :add(file) | :replace(file) => if path.size == change.path.size {
        :article(file)
      } else {
        :nothing
      }
      :move(to) => node(start, before, change.path + path[to.size..])
      :remove => :nothing
    }
  }

  if is_within(path, change.path) { return :nothing }
  if is_within(change.target(), path) and change.action is not :remove { return :folder }
  node(start, before, path)
}

pub spec fn takes_effect(start: Tree, history: [Change], change: Change) -> Bool {
  decreases (history.size, 3)

  at_path = site(start, history, change.path)
  at_target = site(start, history, change.target())
  changes.obstacle(change.action, at_path, at_target) is none
}

pub spec fn site(start: Tree, history: [Change], path: [Text]) -> Site {
  decreases (history.size, 2)

  if is_below_article(start, history, path) { return :below_article }
  match node(start, history, path) {
    :nothing => :vacant
    :folder => :folder
    :article(_) => :article
  }
}

pub spec fn is_below_article(start: Tree, history: [Change], path: [Text]) -> Bool {
  decreases (history.size, 1)

  any depth in 0..path.size { node(start, history, path[..depth]) is :article(_) }
}

pub spec fn same_tree(start: Tree, a: [Change], b: [Change]) -> Bool {
  every place: Place { node(start, a, place.names) == node(start, b, place.names) }
}

// `work` has the changes that each step turns out to hold, and each keeps to its step's branches.
pub spec fn is_as_announced(steps: [Step], work: [List<Change>]) -> Bool {
  work.size == steps.size and every at in 0..steps.size {
    every change in work[at] {
      covers(steps[at], change.path) and covers(steps[at], change.target())
    }
  }
}

pub spec fn covers(step: Step, path: [Text]) -> Bool {
  any branch in step.branches { is_within(path, branch) }
}

// The changes of the first `count` steps.
pub spec fn in_order(work: [List<Change>], count: Int) -> [Change] {
  if not (0 < count <= work.size) { return [] }
  in_order(work, count - 1) + work[count - 1]
}

// The same, for just the steps that wait, or just those that don't.
pub spec fn those(work: [List<Change>], waits: [Bool], count: Int, waiting: Bool) -> [Change] {
  if not (0 < count <= work.size and count <= waits.size) { return [] }
  earlier = those(work, waits, count - 1, waiting)
  if waits[count - 1] == waiting { earlier + work[count - 1] } else { earlier }
}

// Applying the steps that needn't wait now, and the others later, makes the same tree as applying
// them all in order. That holds whatever was done before, so it holds again as each gap is filled.
pub proof fn going_ahead_makes_the_same_tree(
  start: Tree,
  done: [Change],
  steps: [Step],
  work: [List<Change>],
) {
  require is_as_announced(steps, work)
  claim same_tree(
    start,
    done
      + those(work, schedule.waiting(steps), steps.size, waiting: false)
      + those(work, schedule.waiting(steps), steps.size, waiting: true),
    done + in_order(work, steps.size),
  )

  split_keeps_tree(start, done, steps, work, schedule.waiting(steps), steps.size)
}

// Once a removal has gone ahead, the older work that it overtook never puts anything back there.
pub proof fn nothing_is_revived(
  start: Tree,
  done: [Change],
  steps: [Step],
  work: [List<Change>],
  at: Int,
  removal: Change,
  path: [Text],
) {
  require is_as_announced(steps, work), 0 <= at < steps.size, work[at].has(removal)
  require is_within(path, removal.path), node(start, done, path) is :nothing
  claim if not schedule.waiting(steps)[at] {
    node(start, done + those(work, schedule.waiting(steps), at, waiting: true), path) is :nothing
  }

  waits = schedule.waiting(steps)
  if not waits[at] {
    overtakes_only_independent(steps, work, waits, at, at, removal)
    all_leave_alone(start, done, those(work, waits, at, true), removal.path, path)
  }
}

// The changes at these positions, in the order that they had their turns.
pub spec fn by_turn(published: [Change], turns: [Int]) -> [Change] {
  turn = turns.last() else return []
  earlier = by_turn(published, turns[..turns.size - 1])
  if published.get(turn) is some(change) { earlier + [change] } else { earlier }
}

// The same changes in the publisher's order, up to position `count`.
pub spec fn as_published(published: [Change], turns: [Int], count: Int) -> [Change] {
  if not (0 < count <= published.size) { return [] }
  earlier = as_published(published, turns, count - 1)
  if turns.has(count - 1) { earlier + [published[count - 1]] } else { earlier }
}

// No change has two turns, or has its turn before an older one that it overlaps.
pub spec fn respects_order(published: [Change], turns: [Int]) -> Bool {
  (every turn in turns { 0 <= turn < published.size }) and every j in 0..turns.size {
    every i in 0..j {
      turns[i] < turns[j]
        or (turns[i] > turns[j] and independent(published[turns[i]], published[turns[j]]))
    }
  }
}

// This covers a whole history, over any number of runs and whatever the index said. At each point,
// the tree is what the changes so far make in order. Once all have had a turn, it's the in-order
// tree.
pub proof fn any_such_history_makes_the_same_tree(start: Tree, published: [Change], turns: [Int]) {
  require respects_order(published, turns)
  claim same_tree(start, by_turn(published, turns), as_published(published, turns, published.size))
  claim if every at in 0..published.size { turns.has(at) } {
    same_tree(start, by_turn(published, turns), published)
  }

  turns_keep_tree(start, published, turns)
  if every at in 0..published.size { turns.has(at) } {
    all_as_published(published, turns, published.size)
  }
}

// The next two hold whatever the index said. `ahead` has any changes of later batches that have had
// their turn. A late batch that's taken makes the tree that it would have made before them.
pub proof fn a_late_batch_fits_in(
  start: Tree,
  done: [Change],
  ahead: [Change],
  received: Backlog,
  number: Int,
  late: [Change],
) {
  require every change in ahead { received.has_gone_ahead(change, number) }
  require received.is_in_time(number, late)
  claim same_tree(start, done + ahead + late, done + late + ahead)

  many_overtake(start, done, late, ahead)
}

// And it leaves alone whatever is, or isn't, where a later withdrawal has had its turn.
pub proof fn a_late_batch_revives_nothing(
  start: Tree,
  done: [Change],
  removal: Change,
  path: [Text],
  received: Backlog,
  number: Int,
  late: [Change],
) {
  require received.has_gone_ahead(removal, number), is_within(path, removal.path)
  require received.is_in_time(number, late)
  claim node(start, done + late, path) == node(start, done, path)

  all_leave_alone(start, done, late, removal.path, path)
}
