// These tests run the real main on a simulated machine.
import server/scenarios { CommandResult, check_all_or_nothing, run_command, write_file }
import ./end_to_end/disk { articles, deliver }
import ./end_to_end/runs { run_apply }

// Runs a scene on a machine that has the program and these files.
pub fn with_files(files: [(Str, [u8])], scene: fn()) {
  scenarios.run(main, autostart: false, files: files, scene: scene)
}

// Runs a scene on a machine that has an empty database in db, and this index in feed.
pub fn with_database(index_text: Str, scene: fn()) {
  with_files([("feed/index", index_text)], () => {
    expect run_command("init db") == CommandResult {}
    scene()
  })
}

test "a database has to be made first, and keeps its first number" with scenarios {
  with_database("", () => {
    expect run_command("init db") == CommandResult {}
    expect run_command("init db --first 5") == CommandResult {
      exit_code: 2,
      stderr: "backfill: db: already a database, which starts at batch 1\n",
    }

    expect run_command("apply feed db") == CommandResult {
      exit_code: 2,
      stderr: "backfill: feed: not a database, so run `backfill init` first\n",
    }
  })
}

test "damaged state stops the program" with scenarios {
  with_database("", () => {
    deliver(2, "add a/1 first")
    _ = run_apply()

    name = each("settled", "abandoned", "shelved", "batches/2/changes", "batches/2/progress")
    path = "db/state/{name}"
    write_file(path, "")
    expect run_apply() == CommandResult { exit_code: 2, stderr: "backfill: {path}: damaged\n" }
  })
}

test "a database can start from a baseline, and ignores the batches that made it" with scenarios {
  with_files([("db/tree/a/1", "base")], () => {
    expect run_command("init db --first 1275") == CommandResult {}
    deliver(1274, "remove a")
    deliver(1275, "move a b")
    expect run_apply().exit_code == 0
    expect articles() == "b/1=base"
  })
}

test "a database is made whole or not at all" with scenarios {
  with_database("", () => check_all_or_nothing("init new --first 5", reads: ["status new feed"]))
}
