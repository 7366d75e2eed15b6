fn batch(mark: u8, text: Str, progress: [Progress]) -> Batch {
  Batch { fingerprint: [mark; 32], changes: changes.parse(text), progress }
}

test "batches are settled up to the first that's missing or unfinished, and stay known" {
  var backlog = Backlog(Settled { first: 7 })
  backlog.add(8, batch(8, "remove a", [:done]))
  backlog.add(9, batch(9, "remove a", [each(Progress.pending, Progress.started)]))
  expect backlog.settle() == 0

  backlog.add(7, batch(7, "", []))
  expect backlog.settle() == 2
  expect backlog.settled.next() == 9 and backlog.open.keys() == [9]
  expect [6, 7, 8, 9, 10].filter_map(number => backlog.fingerprint_of(number)).map(it => it[0])
    == [7, 8, 9]
}
