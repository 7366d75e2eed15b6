// Which changes go ahead of a missing batch, and the tree that they make in the end.
import random
import server/scenarios { CommandResult, write_file }
import ../main { with_database }
import ../model
import ./disk { articles, database_files, deliver, files_in, whole_tree }
import ./drawn { apply_and_compare, finish_history, with_history }
import ./runs { run_apply, run_status }

test "a change goes ahead of a missing batch, or waits for it through a moved folder"
    with scenarios {
  with_database("2 lancet/1\n", () => {
    deliver(1, "add lancet/1 draft\nadd lancet/2 draft")
    deliver(3, "move lancet archive/lancet\nadd cell/1 new")
    deliver(4, "remove archive/lancet/2\nreplace cell/1 newer")
    expect run_apply().stdout.lines() == [
      "batch 1: received",
      "batch 3: received",
      "batch 4: received",
      "batch 1: 2 applied, 0 skipped, 0 held",
      "batch 3: 1 applied, 0 skipped, 1 held",
      "batch 4: 1 applied, 0 skipped, 1 held",
    ]
    expect articles() == "cell/1=newer lancet/1=draft lancet/2=draft"

    deliver(2, "replace lancet/1 final")
    expect run_apply().exit_code == 0
    expect articles() == "archive/lancet/1=final cell/1=newer"
    expect files_in("db/state").keys().sorted() == ["log", "published", "settled"]
    expect run_apply() == CommandResult {}
  })
}

test "a withdrawal that arrives before its article still withdraws it" with scenarios {
  with_database(each("", "1 a/1\n", "1 a\n", "1 .\n"), () => {
    deliver(2, "remove a/1")
    _ = run_apply()
    deliver(1, "add a/1 retracted")
    expect run_apply().exit_code == 0
    expect articles() == ""
  })
}

test "an article is published while its withdrawal waits for another missing batch" with scenarios {
  with_database("1 a\n2 a\n", () => {
    deliver(3, "remove a/1")
    _ = run_apply()
    deliver(1, "add a/1 retracted")
    _ = run_apply()
    expect articles() == "a/1=retracted"
    expect run_status().stdout
      .contains("batch 2 is missing, and blocks 1 change\n  batch 3: remove")

    deliver(2, "move a/1 a/2")
    _ = run_apply()
    expect articles() == "a/2=retracted"
  })
}

test "a late batch can't revive an article, even if the index was wrong" with scenarios {
  with_database("1 b\n", () => {
    deliver(2, "remove a/1")
    expect run_apply().stdout.lines() == [
      "batch 2: received",
      "batch 2: skipped remove a/1: nothing is there",
      "batch 2: 0 applied, 1 skipped, 0 held",
    ]

    write_file("feed/index", each("1 b\n", "1 a b\n"))
    deliver(1, "add b/1 fine\nadd a/1 retracted")
    refused = run_apply()
    expect refused.exit_code == 1 and refused.stderr.contains("batch 2 has gone ahead: remove a/1")
    expect articles() == ""

    // This one strays from the first index too, but does no harm.
    deliver(1, "add b/1 fine\nadd c/1 fine")
    expect run_apply().exit_code == 0
    expect articles() == "b/1=fine c/1=fine"
  })
}

test "with a bad index, batches are still applied up to the first gap" with scenarios {
  with_database("2 b\n2 ../a\n", () => {
    deliver(1, "add a/1 first")
    deliver(3, "remove a/1")
    result = run_apply()
    expect result.exit_code == 1
    expect result.stderr == "backfill: the index is ignored: index, line 2: a path isn't valid\n"
    expect articles() == "a/1=first"
  })
}

test "an index that's read halfway through a batch's lines doesn't cost that batch" with scenarios {
  with_database("1 a\n1 b", () => {
    deliver(2, "replace b/1 corrected")
    early = run_apply()

    write_file("feed/index", "1 a\n1 b\n2 b\n")
    deliver(1, "add a/1 first\nadd b/1 draft")
    expect run_apply().stderr == ""
    expect articles() == "a/1=first b/1=corrected"
    expect early == CommandResult {
      exit_code: 1,
      stdout: "batch 2: received\n",
      stderr: "backfill: the index is ignored: index, line 2: a line break is missing, so more may be on its way\n",
    }
  })
}

test "an index that arrives late releases what it shows to be independent" with scenarios {
  with_database("", () => {
    deliver(2, "add a/1 first")
    _ = run_apply()
    expect articles() == ""

    write_file("feed/index", "1 b\n")
    expect run_status().stdout.contains("1 change ready for the next apply")
    expect run_apply() == CommandResult { stdout: "batch 2: 1 applied, 0 skipped, 0 held\n" }
  })
}

test "in any order of arrival, the tree has just the changes that can't be affected" (seed: u64)
    with scenarios {
  var rng = random.new(seed)
  var batches = model.random_batches(edit rng)
  var arrivals = List.filled_by(batches.size, at => at)
  arrivals.push(rng.below(batches.size))  // One batch comes twice.
  rng.shuffle(edit arrivals)

  with_database(model.index_text(batches), () => {
    for at in arrivals {
      deliver(at + 1, model.changes_text(batches[at].edits))
      batches[at].has_arrived = true
      expect run_apply().exit_code == 0
      expect whole_tree() == model.tree_after(model.independent_edits(batches))
    }

    expect whole_tree() == model.tree_after(batches.flat_map(batch => batch.edits))
    expect run_status() == CommandResult { stdout: "complete through batch {batches.size}\n" }
  })
}

test "whatever the index says and however batches arrive, the tree ends up as it would in order" (
  seed: u64,
) with scenarios {
  set_time_limit(120s)
  with_history(seed, (edit drawn) => {
    for _ in 0..5 {
      drawn.publish_more()
      _ = apply_and_compare(edit drawn)
    }

    finish_history(edit drawn)
    expect whole_tree() == drawn.tree_in_order()

    // Every batch is still in the feed, and is known for what it is.
    before = database_files()
    expect run_apply() == CommandResult {}
    expect database_files() == before
  })
}

// This asks nothing of the plain version, which could share a mistake in the rules.
test "once a withdrawal has had its turn, no older article turns up there" (seed: u64)
    with scenarios {
  var rng = random.new(seed)
  batches = model.random_batches(edit rng)
  withdrawn = model.random_path(edit rng, 1 + rng.below(3))
  last = batches.size + 1
  var arrivals = List.filled_by(batches.size, at => at)
  rng.shuffle(edit arrivals)

  // The index says that no batch touches anything, so the withdrawal goes ahead at once.
  with_database(List.filled_by(last, at => "{at + 1}\n").join(""), () => {
    deliver(last, "remove {withdrawn}")
    expect run_apply().stdout.contains("1 skipped, 0 held")
    for at in arrivals {
      deliver(at + 1, model.changes_text(batches[at].edits))
      _ = run_apply()
      expect not whole_tree().any(entry => entry.starts_with("{withdrawn}="))
    }
  })
}
