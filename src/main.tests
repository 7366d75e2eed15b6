// These tests run the real main on a simulated machine.
import server/scenarios { CommandResult, main_host, remove_file, run_command, write_file }
import ./publisher { batch_files }

// Runs a scene on a machine that has an empty database in db, and this index in feed.
fn with_database(index_text: Str, scene: fn()) {
  scenarios.run(main, autostart: false, files: [("feed/index", index_text)], () => {
    expect run_command("init db") == CommandResult {}
    scene()
  })
}

fn deliver(number: Int, changes: Str) {
  for (name, contents) in batch_files(changes) { write_file("feed/{number}/{name}", contents) }
}

fn run_apply() -> CommandResult { run_command("apply db feed") }

fn database_files() -> Map<Text, List<u8>> {
  main_host()
    .edit_disk(
      disk => Map.of_pairs(disk.files.filter_map((path, contents) => if path.starts_with("db/") {
        (path, contents)
      } else {
        none
      }))
    )
}

test "receiving a batch twice changes nothing, under any spelling of its number" with scenarios {
  with_database("", () => {
    deliver(2, "add a/1 first")
    expect run_apply() == CommandResult { stdout: "batch 2: received\n" }

    before = database_files()
    for (name, contents) in batch_files("add a/1 first") { write_file("feed/002/{name}", contents) }
    expect run_apply() == CommandResult {}
    expect database_files() == before
  })
}

test "another batch under the same number is refused" with scenarios {
  with_database("", () => {
    deliver(2, "add a/1 first")
    _ = run_apply()

    before = database_files()
    deliver(2, "add a/1 second")
    expect run_apply() == CommandResult {
      exit_code: 1,
      stderr: "backfill: batch 2 wasn't taken: another batch was already received under this number\n",
    }

    expect database_files() == before
  })
}

test "a damaged batch changes nothing, and is taken once it's whole" with scenarios {
  with_database("", () => {
    before = database_files()
    deliver(2, "add a/1 first\nadd a/2 second")
    write_file("feed/2/second", "sec")
    expect run_apply() == CommandResult {
      exit_code: 1,
      stderr: "backfill: batch 2 wasn't taken: second doesn't match its checksum\n",
    }

    expect database_files() == before

    write_file("feed/2/second", "second")
    expect run_apply() == CommandResult { stdout: "batch 2: received\n" }
  })
}

test "a database has to be made first, and keeps its first number" with scenarios {
  with_database("", () => {
    expect run_command("init db") == CommandResult {}
    expect run_command("init db --first 5") == CommandResult {
      exit_code: 2,
      stderr: "backfill: db: already a database, which starts at batch 1\n",
    }

    expect run_command("apply feed db") == CommandResult {
      exit_code: 2,
      stderr: "backfill: feed: not a database, so run `backfill init` first\n",
    }
  })
}

test "damaged state stops the program" with scenarios {
  with_database("", () => {
    deliver(2, "add a/1 first")
    _ = run_apply()

    path = each("db/state/settled", "db/state/batches/2/changes", "db/state/batches/2/progress")
    write_file(path, "")
    expect run_apply() == CommandResult { exit_code: 2, stderr: "backfill: {path}: damaged\n" }
  })
}
