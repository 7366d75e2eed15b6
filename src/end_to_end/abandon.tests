// `abandon`, and what happens if an abandoned batch turns up. status.tests has how it's listed.
import random
import server/scenarios {
  CommandResult, check_all_or_nothing, check_concurrent, power_loss, remove_file, run_command,
  write_file,
}
import ../main { with_database }
import ../model
import ./disk { articles, database_files, deliver, files_in, whole_tree }
import ./drawn { abandon_and_compare, apply_and_compare, finish_history, with_history }
import ./runs { abandoned, log_lines, outcome_of, run_abandon, run_apply, run_at_once, run_status }

// Batches 2 and 4 are missing. The first holds a withdrawal and an add, and the second a replace.
pub fn with_two_missing(scene: fn()) {
  with_database("2 lancet\n4 cell\n", () => {
    write_file("db/tree/lancet/1.xml", "baseline")
    deliver(1, "add cell/1.xml first")
    deliver(3, "remove lancet/1.xml")
    deliver(5, "replace cell/1.xml second\nadd lancet/2.xml new")
    expect run_apply() == CommandResult {
      stdout: "batch 1: received\nbatch 3: received\nbatch 5: received\n"
        + "batch 1: 1 applied, 0 skipped, 0 held\n",
    }

    scene()
  })
}

test "abandoning a batch only makes a record, and the next run makes what it alone was holding"
    with scenarios {
  with_two_missing(() => {
    before = database_files()
    expect run_abandon(2) == abandoned(2)
    recorded = database_files()
    expect recorded.size == before.size + 1
    expect before.all((path, contents) => recorded.get(path) == contents)

    expect run_command("abandon db 002") == abandoned(2)
    expect database_files() == recorded

    write_file("feed/index", each("2 lancet\n4 cell\n", "2 .\n4 cell\n", "4 cell\n"))
    expect run_apply() == CommandResult {
      stdout: "batch 3: 1 applied, 0 skipped, 0 held\nbatch 5: 1 applied, 0 skipped, 1 held\n",
    }

    expect articles() == "cell/1.xml=first lancet/2.xml=new"
    expect run_abandon(2) == abandoned(2)
  })
}

test "a batch can only be abandoned if it's missing, and a later one has been received"
    with scenarios {
  with_two_missing(() => {
    deliver(7, "")  // It's only in the feed.
    before = database_files()
    (number, reason) = each(
      (0, "batch 0 is below the first batch, which is 1"),
      (1, "batch 1 has already been received"),
      (3, "batch 3 has already been received"),
      (5, "batch 5 has already been received"),
      (6, "no batch later than 6 has been received"),
    )

    expect run_abandon(number) == CommandResult { exit_code: 2, stderr: "backfill: {reason}\n" }
    expect database_files() == before
  })
}

test "what another missing batch holds stays held, even through a move" with scenarios {
  with_database("1 a\n2 .\n", () => {
    deliver(3, "move a b\nadd b/1 held\nadd c/1 free")
    _ = run_apply()
    expect run_abandon(2) == abandoned(2)
    expect run_apply() == CommandResult { stdout: "batch 3: 1 applied, 0 skipped, 2 held\n" }
    expect articles() == "c/1=free"
  })
}

test "a damaged copy of an abandoned batch is reported, and the batch stays abandoned"
    with scenarios {
  with_two_missing(() => {
    _ = run_abandon(2)
    _ = run_apply()
    before = database_files()
    deliver(2, "add lancet/9.xml late")
    file = each("late", "changes")
    write_file("feed/2/{file}", "cut")
    expect run_apply() == CommandResult {
      exit_code: 1,
      stderr: "backfill: batch 2 wasn't taken: {file} doesn't match its checksum\n",
    }

    expect database_files() == before
    expect run_status().stdout.starts_with("complete through batch 3\nbatch 2 was abandoned\n")
  })
}

test "an abandoned batch can't undo a later change, however long after it turns up" with scenarios {
  with_two_missing(() => {
    for number in [2, 4] { _ = run_abandon(number) }
    for number in 6..9 {
      deliver(number, "add bmj/{number} more")
      _ = run_apply()
    }

    power_loss()
    (late, ahead) = each(
      ("add lancet/1.xml retracted", "3 has gone ahead: remove lancet/1.xml"),
      ("move lancet old", "3 has gone ahead: remove lancet/1.xml"),
      ("replace lancet/2.xml stale", "5 has gone ahead: add lancet/2.xml"),
      ("remove bmj/8", "8 has gone ahead: add bmj/8"),
    )

    before = database_files()
    deliver(2, "add lancet/9.xml late\n{late}")
    expect run_apply() == CommandResult {
      exit_code: 1,
      stderr: "backfill: batch 2 wasn't taken: it was abandoned, and has work where batch {ahead}\n",
    }

    expect database_files() == before
    expect run_status().stdout
      == "complete through batch 8\nbatch 2 was abandoned\nbatch 4 was abandoned\n"

    deliver(2, "add lancet/9.xml late")
    expect run_apply()
      == CommandResult { stdout: "batch 2: received\nbatch 2: 1 applied, 0 skipped, 0 held\n" }
    expect run_status().stdout == "complete through batch 8\nbatch 4 was abandoned\n"
  })
}

test "an abandoned batch that turns up before anything has gone ahead keeps its place in the order"
    with scenarios {
  with_database("1 a\n", () => {
    deliver(3, "remove b/1")
    _ = run_apply()
    _ = run_abandon(2)
    deliver(2, "move a b")
    expect run_apply() == CommandResult { stdout: "batch 2: received\n" }

    deliver(1, "add a/1 retracted\nadd a/2 kept")
    expect run_apply().exit_code == 0
    expect articles() == "b/2=kept"
    expect run_status().stdout == "complete through batch 3\n"
  })
}

test "past an abandoned batch, a finished one is still known, and keeps no article" with scenarios {
  with_database("", () => {
    deliver(2, "replace a/1 unused\nadd a/2 gone\nremove a/2")
    _ = run_apply()
    _ = run_abandon(1)
    _ = run_apply()
    before = database_files()
    expect files_in("db/state/batches").keys().sorted() == ["2/changes", "2/progress"]

    expect run_apply() == CommandResult {}
    expect run_abandon(2).stderr == "backfill: batch 2 has already been received\n"
    deliver(2, "add a/1 other")
    expect run_apply().stderr.contains("another batch was already received under this number")
    expect database_files() == before
  })
}

test "an abandoned batch isn't taken if what went ahead of it can't be read" with scenarios {
  with_two_missing(() => {
    _ = run_abandon(2)
    _ = run_apply()
    path = "db/state/batches/3/changes"
    if each(true, false) { remove_file(path) } else { write_file(path, "") }

    deliver(2, "add lancet/1.xml retracted")
    run = run_apply()
    expect run.exit_code == 2 and run.stderr.starts_with("backfill: {path}: ")
    expect articles() == "cell/1.xml=first lancet/2.xml=new"
  })
}

test "whichever batches are abandoned, the tree ends up as it would in order once they turn up" (
  seed: u64,
) with scenarios {
  set_time_limit(120s)
  with_history(seed, (edit drawn) => {
    for _ in 0..5 {
      drawn.publish_more()
      _ = apply_and_compare(edit drawn)
      abandon_and_compare(edit drawn)
      expect run_status().stdout == drawn.status()

      _ = apply_and_compare(edit drawn)
      expect run_status().stdout == drawn.status()
    }

    finish_history(edit drawn)
    expect whole_tree() == drawn.tree_in_order()
    expect run_status().stdout == drawn.status()
  })
}

// This asks nothing of the plain version, which could share a mistake in the rules.
test "whatever is abandoned, a missing batch that keeps to the index is still taken" (seed: u64)
    with scenarios {
  var rng = random.new(seed)
  batches = model.random_batches(edit rng)
  var fates = List.filled_by(batches.size - 1, _ => ["on time", "late", "lost"][rng.below(3)])
  fates.push("on time")
  with_database(model.index_text(batches), () => {
    for turn in ["on time", "lost", "late"] {
      for at, batch in batches {
        if fates[at] != turn { continue }
        if turn == "lost" {
          expect run_abandon(at + 1) == abandoned(at + 1)
        } else {
          deliver(at + 1, model.changes_text(batch.edits))
        }

        expect run_apply().exit_code == 0
      }
    }

    kept = List.filled_by(batches.size, at => at).filter(at => fates[at] != "lost")
    expect whole_tree() == model.tree_after(kept.flat_map(at => batches[at].edits))
  })
}

test "a batch is abandoned whole or not at all" with scenarios {
  set_time_limit(120s)
  with_two_missing(() => {
    if each(true, false) { _ = run_abandon(4) }
    check_all_or_nothing("abandon db 2", reads: ["status db feed", "log db"])
  })
}

test "abandoning a batch beside another run acts as if one ran after the other" with scenarios {
  set_time_limit(300s)
  with_two_missing(() => {
    other = each("apply db feed", "abandon db 2", "abandon db 4", "status db feed")
    if other == "apply db feed" and each(true, false) { deliver(2, "add lancet/1.xml late") }
    (first, second) = each(("abandon db 2", other), (other, "abandon db 2"))
    check_concurrent(first, second, reads: ["status db feed", "log db"])
  })
}

test "whatever fails in several runs at once, a batch that was called abandoned stays so"
    with scenarios {
  set_time_limit(300s)
  with_two_missing(() => {
    commands: List<Text> = ["abandon db 2", "apply db feed", "abandon db 4", "abandon db 2"]
    runs = simulate(() => run_at_once(commands))
    power_loss()
    expect run_apply().exit_code == 0
    for number in [2, 4] {
      if runs.any(run => run.stdout == abandoned(number).stdout) {
        expect run_status().stdout.contains("batch {number} was abandoned")
      }
    }
  })
}

test "abandoning a batch after a failed run finishes nothing, and loses no entry" with scenarios {
  set_time_limit(300s)
  with_database("2 b\n", () => {
    deliver(3, "add b/1 held")
    _ = run_apply()
    deliver(1, "add a/1 first\nmove a c")
    _ = simulate(() => run_apply())

    // A power cut may undo what the failed run hadn't synced, so only what outlasts one is
    // compared.
    is_cut_first = each(true, false)
    if is_cut_first { power_loss() }
    before = (whole_tree(), log_lines())
    expect run_abandon(2) == abandoned(2)
    if is_cut_first { expect (whole_tree(), log_lines()) == before }

    power_loss()
    expect run_apply().exit_code == 0
    expect log_lines()
      == ["1 batch 1: added a/1", "2 batch 1: moved a/1 c/1", "3 batch 3: added b/1"]
  })
}

test "whatever fails as an abandoned batch is passed and turns up, each change is made once"
    with scenarios {
  set_time_limit(300s)
  with_two_missing(() => {
    for number in [2, 4] { _ = run_abandon(number) }
    is_passed = each(true, false)
    if is_passed {
      _ = run_apply()
      deliver(2, "add lancet/9.xml late")
    }

    _ = simulate(() => run_apply())
    power_loss()
    expect not run_status().stdout.contains("missing")
    if not is_passed { _ = run_apply() }

    deliver(2, "add lancet/9.xml late")
    deliver(4, "add cell/1.xml stale")
    expect outcome_of(run_apply()).refused == [4]
    expect articles() == "cell/1.xml=second lancet/2.xml=new lancet/9.xml=late"
    expect run_status().stdout == "complete through batch 5\nbatch 4 was abandoned\n"
    expect log_lines("--after 1") == [
      "2 batch 3: withdrawn lancet/1.xml",
      "3 batch 5: replaced cell/1.xml",
      "4 batch 5: added lancet/2.xml",
      "5 batch 2: added lancet/9.xml",
    ]
  })
}
