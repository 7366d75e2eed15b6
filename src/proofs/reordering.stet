// The lemmas for src/reordering.stet, from two changes up to a whole schedule.
part of reordering

proof fn leaves_alone(
  start: Tree,
  history: [Change],
  change: Change,
  branch: [Text],
  path: [Text],
) {
  require avoids(change, branch), is_within(path, branch)
  claim node(start, history + [change], path) == node(start, history, path)
}

// A change elsewhere may make the folders above a branch, but never an article there.
proof fn keeps_site(start: Tree, history: [Change], change: Change, branch: [Text]) {
  require avoids(change, branch)
  claim site(start, history + [change], branch) == site(start, history, branch)
}

// Two independent changes can be made in either order.
proof fn swap_at(start: Tree, history: [Change], a: Change, b: Change, path: [Text]) {
  require independent(a, b)
  claim node(start, history + [a] + [b], path) == node(start, history + [b] + [a], path)

  keeps_site(start, history, a, b.path)
  keeps_site(start, history, a, b.target())
  keeps_site(start, history, b, a.path)
  keeps_site(start, history, b, a.target())
  if is_within(path, b.target()) {
    leaves_alone(start, history, a, b.path, b.path + path[b.target().size..])
  }

  if is_within(path, a.target()) {
    leaves_alone(start, history, b, a.path, a.path + path[a.target().size..])
  }
}

proof fn same_node_after(start: Tree, a: [Change], b: [Change], change: Change, path: [Text]) {
  require same_tree(start, a, b)
  claim node(start, a + [change], path) == node(start, b + [change], path)

  same_site(start, a, b, change.path)
  same_site(start, a, b, change.target())
}

proof fn same_site(start: Tree, a: [Change], b: [Change], path: [Text]) {
  require same_tree(start, a, b)
  claim site(start, a, path) == site(start, b, path)
}

// Two histories that make the same tree still do after the same further changes.
proof fn same_tree_after(start: Tree, a: [Change], b: [Change], more: [Change]) {
  require same_tree(start, a, b)
  claim same_tree(start, a + more, b + more)

  if more.last() is some(last) {
    rest = more[..more.size - 1]
    same_tree_after(start, a, b, rest)
    prove every place: Place {
      node(start, a + more, place.names) == node(start, b + more, place.names)
    } by {
      same_node_after(start, a + rest, b + rest, last, place.names)
    }
  }
}

// A change can be swapped past each held change that it's independent of.
proof fn one_overtakes(start: Tree, history: [Change], held: [Change], change: Change) {
  require every other in held { independent(other, change) }
  claim same_tree(start, history + held + [change], history + [change] + held)

  if held.last() is some(last) {
    rest = held[..held.size - 1]
    one_overtakes(start, history, rest, change)
    same_tree_after(start, history + rest + [change], history + [change] + rest, [last])
    prove history + held + [change] == history + rest + [last] + [change]
    prove every place: Place {
      node(start, history + rest + [last] + [change], place.names)
        == node(start, history + rest + [change] + [last], place.names)
    } by {
      swap_at(start, history + rest, last, change, place.names)
    }
  }
}

proof fn many_overtake(start: Tree, history: [Change], held: [Change], ahead: [Change]) {
  require every change in ahead {
    every other in held { independent(other, change) }
  }

  claim same_tree(start, history + held + ahead, history + ahead + held)

  if ahead.last() is some(last) {
    rest = ahead[..ahead.size - 1]
    many_overtake(start, history, held, rest)
    same_tree_after(start, history + held + rest, history + rest + held, [last])
    one_overtakes(start, history + rest, held, last)
  }
}

// Steps that don't clash hold independent changes, since each keeps to its branches.
proof fn overtakes_only_independent(
  steps: [Step],
  work: [List<Change>],
  waits: [Bool],
  count: Int,
  at: Int,
  change: Change,
) {
  require is_as_announced(steps, work), is_schedule(steps, waits)
  require 0 <= count <= at < steps.size, not waits[at], work[at].has(change)
  claim every other in those(work, waits, count, true) { independent(other, change) }

  if count > 0 {
    overtakes_only_independent(steps, work, waits, count - 1, at, change)
    if waits[count - 1] {
      prove not schedule.clash(steps[count - 1], steps[at])
      prove every other in work[count - 1] { independent(other, change) }
    }
  }
}

// Each step in turn either joins the held changes at the end, or overtakes them all.
proof fn split_keeps_tree(
  start: Tree,
  done: [Change],
  steps: [Step],
  work: [List<Change>],
  waits: [Bool],
  count: Int,
) {
  require is_as_announced(steps, work), is_schedule(steps, waits), 0 <= count <= steps.size
  claim same_tree(
    start,
    done + those(work, waits, count, false) + those(work, waits, count, true),
    done + in_order(work, count),
  )

  if count > 0 {
    at = count - 1
    ahead = those(work, waits, at, false)
    held = those(work, waits, at, true)
    split_keeps_tree(start, done, steps, work, waits, at)
    same_tree_after(start, done + ahead + held, done + in_order(work, at), work[at])
    if not waits[at] {
      prove every change in work[at] {
        every other in held { independent(other, change) }
      } by {
        overtakes_only_independent(steps, work, waits, at, at, change)
      }

      many_overtake(start, done + ahead, held, work[at])
    }
  }
}

proof fn all_leave_alone(
  start: Tree,
  history: [Change],
  late: [Change],
  branch: [Text],
  path: [Text],
) {
  require every change in late { avoids(change, branch) }, is_within(path, branch)
  claim node(start, history + late, path) == node(start, history, path)

  if late.last() is some(last) {
    rest = late[..late.size - 1]
    all_leave_alone(start, history, rest, branch, path)
  }
}

// Each turn in a history moves back to its place among the earlier ones.
proof fn turns_keep_tree(start: Tree, published: [Change], turns: [Int]) {
  require respects_order(published, turns)
  claim same_tree(start, by_turn(published, turns), as_published(published, turns, published.size))

  if turns.last() is some(turn) {
    rest = turns[..turns.size - 1]
    turns_keep_tree(start, published, rest)
    same_tree_after(
      start,
      by_turn(published, rest),
      as_published(published, rest, published.size),
      [published[turn]],
    )
    takes_its_place(start, published, rest, turn, published.size)
  }
}

proof fn takes_its_place(start: Tree, published: [Change], turns: [Int], turn: Int, count: Int) {
  require 0 <= turn < count <= published.size, not turns.has(turn)
  require every other in turn + 1..count {
    if turns.has(other) { independent(published[other], published[turn]) }
  }

  decreases count
  claim same_tree(
    start,
    as_published(published, turns, count) + [published[turn]],
    as_published(published, turns + [turn], count),
  )

  at = count - 1
  if at > turn {
    takes_its_place(start, published, turns, turn, at)
    if turns.has(at) {
      before = as_published(published, turns, at)
      one_overtakes(start, before, [published[at]], published[turn])
      same_tree_after(
        start,
        before + [published[turn]],
        as_published(published, turns + [turn], at),
        [published[at]],
      )
    }
  }
}

proof fn all_as_published(published: [Change], turns: [Int], count: Int) {
  require 0 <= count <= published.size, every at in 0..count { turns.has(at) }
  claim as_published(published, turns, count) == published[..count]
}
