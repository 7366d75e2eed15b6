// The report on how far a database is complete, what's missing, and what's waiting for that.
import ./backlog { Backlog }
import ./plan { Gap, Plan }

// The batch isn't missing, and none of its changes is held, ready or half made.
spec fn is_complete(received: Backlog, number: Int) -> Bool {
  not received.lacks(number) and every at: Size {
    received.progress_at(number, at) is none or received.progress_at(number, at) == :done
  }
}

// The line names the highest batch that's complete along with every one before it.
spec fn says_how_far(line: Str, received: Backlog) -> Bool {
  first = received.settled.first
  any next: Int {
    next >= first
      and not is_complete(received, next)
      and (every number in first..next { is_complete(received, number) })
      and line
        == if next == first {
          "no batch is complete yet, and the first is {first}"
        } else {
          "complete through batch {next - 1}"
        }
  }
}

pub fn print(received: Backlog, planned: Plan) {
  claim Console.print called
  claim before Console.print(line) { Console.print called or says_how_far(line, received) }

  first = received.settled.first
  next = received.first_incomplete()
  if next == first {
    Console.print("no batch is complete yet, and the first is {first}")
  } else {
    Console.print("complete through batch {next - 1}")
  }

  var ready = planned.rounds().sum(round => round.positions.size)
  for (_, standing) in received.open.pairs() {
    if standing is :loaded(batch) { ready += batch.started().size }
  }

  if ready > 0 {
    Console.print("{ready.with_noun("change", "changes")} ready for the next apply")
  }

  abandoned = received.abandoned()
  var shown = 0
  planned.each_blockage(blockage => {
    earlier = abandoned.partition_point(number => number < blockage.gap.first)
    print_abandoned(abandoned[shown..earlier])
    shown = earlier

    Console.print(heading(blockage.gap, blockage.blocked.size))
    for id in blockage.blocked {
      Console.print("  batch {id.batch}: {received.batch(id.batch).changes[id.at]}")
    }
  })

  print_abandoned(abandoned[shown..])
}

fn print_abandoned(numbers: [Int]) {
  for number in numbers { Console.print("batch {number} was abandoned") }
}

fn heading(gap: Gap, blocked: Int) -> Text {
  missing = if gap.is_announced { "missing" } else { "missing and not in the index" }
  count = blocked.with_noun("change", "changes")
  if gap.first == gap.last {
    "batch {gap.first} is {missing}, and blocks {count}"
  } else {
    "batches {gap.first} to {gap.last} are {missing}, and block {count}"
  }
}
