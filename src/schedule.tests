fn step(paths: Str, is_missing: Bool) -> Step {
  Step {
    branches: paths.words().map(path => branches.parse(path) else panic("a path")),
    is_missing,
  }
}

fn missing(paths: Str) -> Step { step(paths, true) }
fn received(paths: Str) -> Step { step(paths, false) }

test "a change waits only if it's above, at or below what's missing" {
  expect waiting([missing("a/b"), received(each("a", "a/b", "a/b/c"))]) == [true, true]
  expect waiting([missing("a/b"), received(each("b", "a/c", "a/bc"))]) == [true, false]
}

test "a change doesn't wait for a batch that comes after it" {
  expect waiting([received("a"), missing("."), received("b")]) == [false, true, true]
}

test "a held move holds later work under both of the folder's names" {
  steps = [missing("a/1"), received("a b"), received("b/2"), received("a/3"), received("c/4")]
  expect waiting(steps) == [true, true, true, true, false]
}

test "a wait follows a folder through several moves" {
  steps = [missing("a/1"), received("a b"), received("b x/c"), received("x/c/1"), received("x/d")]
  expect waiting(steps) == [true, true, true, true, false]
}

test "a move that goes ahead holds nothing" {
  steps = [missing("c"), received("a b"), received("b/1")]
  expect waiting(steps) == [true, false, false]
}

test "no steps, and a missing batch that touches nothing" {
  expect waiting([]).is_empty()
  expect waiting([missing(""), received("a")]) == [true, false]
}
