import random
import ./backlog { Settled }
import ./model

// Plans for a database that starts at batch 1, and has made none of these batches' changes.
fn plan_for(index_text: Str, batches: [(Int, Str)]) -> Plan {
  var received = Backlog(Settled { first: 1 })
  for (number, text) in batches {
    received.add(number, :loaded(Batch.new([0; 32], changes.parse(text))))
  }

  Plan(received, index.parse(index_text))
}

fn Plan.summary(self) -> Text {
  @rounds().map(round => "{round.batch}:{round.positions}").join(" ")
}

test "changes go ahead of a missing batch, except where it has announced work" {
  plan = plan_for("1 a\n", [(2, "remove a/1\nremove b/1\nremove b/2")])
  expect plan.summary() == "2:[1, 2]"
}

test "a missing batch that isn't announced holds everything after it" {
  plan = plan_for("1 a\n", [(2, "remove b"), (each(4, 9_000_000_000_000_000_000), "remove c")])
  expect plan.summary() == "2:[0]"
}

test "a batch that has arrived counts for its changes, and not for what was announced" {
  plan = plan_for("1 a\n2 .\n", [(2, "remove a/1"), (3, "remove b")])
  expect plan.summary() == "3:[0]"
}

test "a change joins the first of its batch's rounds that's after all that it overlaps" {
  plan = plan_for("", [(1, "add a/1 f\nadd a/2 f\nmove a b\nadd c f\nadd a/1 f"), (2, "remove d")])
  expect plan.summary() == "1:[0, 1, 3] 1:[2] 1:[4] 2:[0]"
}

test "archiving and renewing many articles, one after another, takes two rounds" {
  lines = List.filled_by(1000, at => "move j/{at} old/j/{at}\nadd j/{at} f")
  expect plan_for("", [(1, lines.join("\n"))]).rounds().size == 2
}

// Each round costs several syncs, so there mustn't be more than the order of the changes calls for.
test "a batch takes as many rounds as its longest chain of overlapping changes" (seed: u64) {
  var rng = random.new(seed)
  edits = model.random_batches(edit rng).flat_map(batch => batch.edits)

  // The length of the longest chain that ends with each change.
  var chains = List<Int>()
  for at, later in edits {
    var longest = 0
    for earlier in 0..at {
      if model.any_overlap(edits[earlier].paths(), later.paths()) {
        longest = max(longest, chains[earlier])
      }
    }

    chains.push(longest + 1)
  }

  plan = plan_for("", [(1, model.changes_text(edits))])
  expect plan.rounds().size == (chains.max() else 0)
}
