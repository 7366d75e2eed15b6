// The report on what's missing, and what's waiting for it.
import ./backlog { Backlog }
import ./plan { Gap, Plan }

pub fn print(received: Backlog, planned: Plan) {
  settled = received.settled
  if settled.fingerprints.is_empty() {
    Console.print("no batch is complete yet, and the first is {settled.first}")
  } else {
    Console.print("complete through batch {settled.next() - 1}")
  }

  var ready = planned.rounds().sum(round => round.positions.size)
  for (_, batch) in received.open.pairs() { ready += batch.started().size }
  if ready > 0 {
    Console.print("{ready.with_noun("change", "changes")} ready for the next apply")
  }

  planned.each_blockage(blockage => {
    Console.print(heading(blockage.gap, blockage.blocked.size))
    for id in blockage.blocked {
      Console.print("  batch {id.batch}: {received.batch(id.batch).changes[id.at]}")
    }
  })
}

fn heading(gap: Gap, blocked: Int) -> Text {
  missing = if gap.is_announced { "missing" } else { "missing and not in the index" }
  count = blocked.with_noun("change", "changes")
  if gap.first == gap.last {
    "batch {gap.first} is {missing}, and blocks {count}"
  } else {
    "batches {gap.first} to {gap.last} are {missing}, and block {count}"
  }
}
