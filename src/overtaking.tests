import ./backlog { Progress, Settled, Standing }

fn loaded(text: Str, progress: [Progress]) -> Standing {
  :loaded(Batch { fingerprint: [0; 32], changes: changes.parse(text), progress })
}

fn overtaken_by(received: Backlog, number: Int, text: Str) -> Overtaken? {
  var arriving = Arrivals.new()
  _ = arriving.put(number, changes.parse(text))
  Screening(received, arriving).overtaken.get(number)
}

test "a batch is overtaken only by a later change that has begun, where it has work" {
  var received = Backlog(Settled { first: 1 })
  received.add(3, loaded("move a b\nremove c\nremove d", [:done, :pending, :started]))

  expect overtaken_by(received, 2, each("add a/1 f", "move x b", "remove d"))?.batch == 3
  expect overtaken_by(received, 2, "add c f\nadd e f") is none
  expect overtaken_by(received, 4, "add a/1 f") is none
}

test "each of several arrivals is refused for the first change that's in its own way" {
  var received = Backlog(Settled { first: 1 }), arriving = Arrivals.new()
  received.add(3, loaded("remove a/1\nremove a/2", [:done, :done]))
  received.add(6, loaded("remove b\nremove a/3", [:done, :done]))
  for (number, text) in [
    (1, "remove b/1\nremove a"),
    (2, "remove c"),
    (4, "remove a"),
    (5, "remove a/2"),
    (7, "remove b"),
  ] {
    _ = arriving.put(number, changes.parse(text))
  }

  named = Screening(received, arriving).overtaken.map((number, found) => "{number}: {found.change}")
  expect named == ["1: remove a/1", "4: remove a/3"]
}
