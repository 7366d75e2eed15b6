fn loaded(mark: u8, text: Str, progress: [Progress]) -> Standing {
  :loaded(Batch { fingerprint: [mark; 32], changes: changes.parse(text), progress })
}

test "batches are settled up to the first that's missing or unfinished, and stay known" {
  var backlog = Backlog(Settled { first: 7 })
  backlog.add(8, loaded(8, "remove a", [:done]))
  backlog.add(9, loaded(9, "remove a", [each(Progress.pending, Progress.started)]))
  expect backlog.settle() == 0

  backlog.add(7, loaded(7, "", []))
  expect backlog.settle() == 2
  expect backlog.settled.next() == 9 and backlog.open.keys() == [9]
  expect [6, 7, 8, 9, 10].filter_map(number => backlog.fingerprint_of(number)).map(it => it[0])
    == [7, 8, 9]
}

test "a batch is complete if it's finished or abandoned, whether it's loaded, shelved or settled" {
  var backlog = Backlog(Settled { first: 7 })
  backlog.add(7, loaded(7, "remove a", [:done]))
  backlog.add(8, :abandoned)
  backlog.add(9, loaded(9, "remove a", [:done]))
  backlog.add(10, loaded(10, "remove a", [each(Progress.pending, Progress.started)]))
  if each(true, false) { expect backlog.settle() == 1 and backlog.shelve() == [9] }

  expect [6, 7, 8, 9, 10, 11].filter(number => backlog.is_complete(number)) == [7, 8, 9]
}
