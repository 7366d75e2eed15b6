// These tests run the real main on a simulated machine. This file has `init`, and one database's
// whole story. end_to_end/ has a file for each other subject, and their helpers in disk.tests,
// runs.tests and drawn.tests.
import server/scenarios { CommandResult, check_all_or_nothing, run_command, write_file }
import ./end_to_end/disk { articles, damage, deliver, deliver_to }
import ./end_to_end/runs { abandoned, run_abandon, run_apply, run_status }

// Runs a scene on a machine that has the program and these files.
pub fn with_files(files: [(Str, [u8])], scene: fn()) {
  scenarios.run(main, autostart: false, files: files, scene: scene)
}

// Runs a scene on a machine that has an empty database in db, and this index in feed.
pub fn with_database(index_text: Str, scene: fn()) {
  with_files([("feed/index", index_text)], () => {
    expect run_command("init db") == CommandResult {}
    scene()
  })
}

test "a database has to be made first, and keeps its first number" with scenarios {
  with_database("", () => {
    expect run_command("init db") == CommandResult {}
    expect run_command("init db --first 5") == CommandResult {
      exit_code: 2,
      stderr: "backfill: db: already a database, which starts at batch 1\n",
    }

    expect run_command("apply feed db") == CommandResult {
      exit_code: 2,
      stderr: "backfill: feed: not a database, so run `backfill init` first\n",
    }
  })
}

test "damaged state stops the program" with scenarios {
  with_database("", () => {
    deliver(2, "add a/1 first")
    _ = run_apply()

    name = each("settled", "abandoned", "shelved", "batches/2/changes", "batches/2/progress")
    path = "db/state/{name}"
    write_file(path, "")
    expect run_apply() == CommandResult { exit_code: 2, stderr: "backfill: {path}: damaged\n" }
  })
}

test "a database can start from a baseline, and ignores the batches that made it" with scenarios {
  with_files([("db/tree/a/1", "base")], () => {
    expect run_command("init db --first 1275") == CommandResult {}
    deliver(1274, "remove a")
    deliver(1275, "move a b")
    expect run_apply().exit_code == 0
    expect articles() == "b/1=base"
  })
}

test "a database is made whole or not at all" with scenarios {
  with_database("", () => check_all_or_nothing("init new --first 5", reads: ["status new feed"]))
}

test "one database goes through gaps, a lost batch, a bad index and each kind of refusal"
    with scenarios {
  fifth = "add lancet/1.xml five\nadd lancet/2.xml five\nadd cell/1.xml five\nadd lancet five\n"
    + "add lancet/1.xml/fig five\nmove lancet/2.xml lancet/1.xml"
  with_files([("feed/index", "6 lancet/2.xml\n")], () => {
    expect run_command("init db --first 5") == CommandResult {}
    deliver(4, "add old/1.xml four")
    deliver_to("feed/005", fifth)
    deliver(9, "move lancet archive/lancet\nremove cell/1.xml")
    expect run_apply() == CommandResult {
      stdout: "batch 5: received\nbatch 9: received\n"
        + "batch 5: skipped add lancet: a folder is there\n"
        + "batch 5: skipped add lancet/1.xml/fig: an article is where a folder has to be\n"
        + "batch 5: skipped move lancet/2.xml lancet/1.xml: its new name is taken\n"
        + "batch 5: 3 applied, 3 skipped, 0 held\n",
    }

    expect run_status() == CommandResult {
      stdout: "complete through batch 5\n"
        + "batch 6 is missing, and blocks 1 change\n  batch 9: move lancet archive/lancet\n"
        + "batches 7 to 8 are missing and not in the index, and block 2 changes\n"
        + "  batch 9: move lancet archive/lancet\n  batch 9: remove cell/1.xml\n",
    }

    expect run_abandon(8) == abandoned(8)

    index_text = "6 lancet/2.xml\n7 bmj\n"
    write_file("bad/index", "{index_text}ten cell\n")
    check_complaint("bad", "", "ignored")

    for folder in ["other", "stray", "late"] { write_file("{folder}/index", index_text) }
    deliver_to("other/5", "add lancet/3.xml five")
    check_complaint("other", "batch 9: 1 applied, 0 skipped, 1 held\n", "already")

    deliver_to("stray/6", "remove lancet/2.xml\nadd cell/1.xml six")
    check_complaint("stray", "", "announce")

    deliver_to("late/5", fifth)
    deliver_to("late/6", "remove lancet/2.xml")
    deliver_to("late/7", "add bmj/1.xml seven")
    damage("late/7/seven", :cut_short)
    deliver_to("late/8", "add cell/1.xml eight")
    check_complaint(
      "late",
      "batch 6: received\nbatch 6: 1 applied, 0 skipped, 0 held\n"
        + "batch 9: 1 applied, 0 skipped, 0 held\n",
      "abandoned",
    )

    expect articles() == "archive/lancet/1.xml=five"
  })
}

// Applies a feed that has something that can't be used, and checks what the run says.
fn check_complaint(folder: Str, stdout: Str, word: Str) {
  run = run_command("apply db {folder}")
  expect run.exit_code == 1 and run.stdout == stdout and run.stderr.contains(word)
}
