// These tests run the real main on a simulated machine.
import file_details
import random
import server/scenarios {
  CommandResult, becomes_true, check_all_or_nothing, main_host, power_loss, run_command,
  start_command, write_file,
}
import ./model
import ./publisher { batch_files }
import ./end_to_end/disk {
  articles, deliver, deliver_to, files_in, held_copies, on_disk, stored_batches, whole_tree,
}
import ./end_to_end/drawn { begin_history, with_history, write_feed }
import ./end_to_end/runs { abandoned, log_lines, run_abandon, run_apply, run_at_once, run_status }

// Runs a scene on a machine that has the program and these files.
pub fn with_files(files: [(Str, [u8])], scene: fn()) {
  scenarios.run(main, autostart: false, files: files, scene: scene)
}

// Runs a scene on a machine that has an empty database in db, and this index in feed.
pub fn with_database(index_text: Str, scene: fn()) {
  with_files([("feed/index", index_text)], () => {
    expect run_command("init db") == CommandResult {}
    scene()
  })
}

test "a database has to be made first, and keeps its first number" with scenarios {
  with_database("", () => {
    expect run_command("init db") == CommandResult {}
    expect run_command("init db --first 5") == CommandResult {
      exit_code: 2,
      stderr: "backfill: db: already a database, which starts at batch 1\n",
    }

    expect run_command("apply feed db") == CommandResult {
      exit_code: 2,
      stderr: "backfill: feed: not a database, so run `backfill init` first\n",
    }
  })
}

test "damaged state stops the program" with scenarios {
  with_database("", () => {
    deliver(2, "add a/1 first")
    _ = run_apply()

    name = each("settled", "abandoned", "shelved", "batches/2/changes", "batches/2/progress")
    path = "db/state/{name}"
    write_file(path, "")
    expect run_apply() == CommandResult { exit_code: 2, stderr: "backfill: {path}: damaged\n" }
  })
}

test "a database can start from a baseline, and ignores the batches that made it" with scenarios {
  with_files([("db/tree/a/1", "base")], () => {
    expect run_command("init db --first 1275") == CommandResult {}
    deliver(1274, "remove a")
    deliver(1275, "move a b")
    expect run_apply().exit_code == 0
    expect articles() == "b/1=base"
  })
}

test "a database is made whole or not at all" with scenarios {
  with_database("", () => check_all_or_nothing("init new --first 5", reads: ["status new feed"]))
}

test "a watcher applies each batch as it arrives, and lets the status be read" with scenarios {
  with_database("", () => {
    deliver(1, "add a/1 first")
    watcher = start_command("watch db feed")
    expect becomes_true(5s, () => articles() == "a/1=first")

    deliver(3, "add b/1 third\nremove a/1")
    expect becomes_true(5s, () => watcher.stdout().contains("batch 3: received"))
    write_file("feed/index", "2 a\n")
    expect becomes_true(5s, () => articles() == "a/1=first b/1=third")
    expect run_status().stdout.contains("batch 2 is missing, and blocks 1 change")

    // This one comes slowly, with its checksums first.
    for (name, contents) in batch_files("add a/1 second\nadd a/2 second").reversed() {
      write_file("feed/2/{name}", contents)
      scenarios.wait(5s)
    }

    expect articles() == "a/2=second b/1=third"
    expect log_lines("--after 2")
      == ["3 batch 2: replaced a/1", "4 batch 2: added a/2", "5 batch 3: withdrawn a/1"]
    expect watcher.exit_code() is none
    watcher.signal(:term)
    expect watcher.wait_for_exit(5s) is not none
  })
}

// The names on the way to a feed at site/current/feed, where `current` is a link to `monday`.
table FeedName | path: Str {
  top          | "site"
  link         | "site/current"
  linked       | "site/monday"
  feed         | "site/monday/feed"
}

// Makes whatever is missing on the way to that feed, and delivers a batch to it.
fn deliver_by_link(number: Int, changes: Str, folder: Str) {
  deliver_to("site/{folder}/feed/{number}", changes)
  on_disk(top => {
    top.remove("site/current")
    file_details.make_symlink_below(top, "site/current", folder)
  })
}

test "whichever name on the way to its feed changes, a watcher follows it or stops" with scenarios {
  with_database("", () => {
    deliver_by_link(1, "add a/1 retracted", "monday")
    watcher = start_command("watch db site/current/feed")
    expect becomes_true(5s, () => articles() == "a/1=retracted")
    scenarios.wait(each(0s, 1h))

    name = each(FeedName.all)
    on_disk(top => top.rename(name.path, "aside"))

    // If the feed itself is moved, the watcher hears of it at once, before it can be replaced.
    is_replaced = name is not :feed and each(true, false)
    if is_replaced {
      deliver_by_link(2, "remove a/1", if name is :link { "tuesday" } else { "monday" })
      expect becomes_true(5s, () => articles() == "")
      expect watcher.exit_code() is none
    } else {
      expect watcher.wait_for_exit(5s) == 2
      expect watcher.stderr() == "backfill: site/current/feed: no such file or folder\n"
    }
  })
}

test "a watcher lets a batch be abandoned, and goes on without it in its next pass" with scenarios {
  with_database("", () => {
    deliver(2, "add a/1 first")
    watcher = start_command("watch db feed")
    expect becomes_true(5s, () => watcher.stdout().contains("batch 2: received"))
    expect run_abandon(1) == abandoned(1)

    deliver(3, "add a/2 second")
    expect becomes_true(5s, () => articles() == "a/1=first a/2=second")
    deliver(1, "add a/3 late")
    expect becomes_true(5s, () => articles() == "a/1=first a/2=second a/3=late")
    watcher.signal(:term)
    expect watcher.wait_for_exit(5s) is not none
  })
}

// Does what `cp -al db trial` does.
fn link_database() {
  on_disk(top => {
    top.make_folders("trial")
    for entry in top.walk("db", _ => true) {
      if entry.stat.kind is :folder {
        top.make_folders("trial/{entry.name}")
      } else {
        file_details.make_hard_link_in(top, "db/{entry.name}", "trial/{entry.name}")
      }
    }

    top.sync_tree()
  })
}

test "a hard-linked copy has a log of its own" with scenarios {
  with_database("", () => {
    deliver(1, "add a f")
    _ = run_apply()
    link_database()
    deliver(2, "add b f")
    _ = run_apply()
    deliver(2, "add c f")
    expect run_command("apply trial feed").exit_code == 0

    expect log_lines() == ["1 batch 1: added a", "2 batch 2: added b"]
    expect run_command("log trial").stdout == "1 batch 1: added a\n2 batch 2: added c\n"
  })
}

test "whatever is run on a database, and whatever fails, no byte of a hard-linked copy changes" (
  seed: u64,
) with scenarios {
  set_time_limit(300s)
  with_history(seed, (edit drawn) => {
    var rng = random.new(seed)
    begin_history(edit drawn)
    is_copied_first = rng.below(2) == 0
    if not is_copied_first { _ = simulate(() => run_apply()) }
    power_loss()
    link_database()
    copied = files_in("trial")

    if is_copied_first { _ = simulate(() => run_apply()) }
    for _ in 0..3 {
      drawn.publish_more()
      write_feed(drawn)
      commands: List<Text> = [
        "init db --first {drawn.first}",
        "trim db 1",
        "abandon db {drawn.first}",
      ]
      _ = run_command(commands[rng.below(commands.size)])
      for path in held_copies() {
        if rng.below(4) == 0 { on_disk(top => top.remove(path)) }
      }

      _ = run_apply()
      expect files_in("trial") == copied
    }
  })
}

test "a database and its hard-linked copy go their own ways, even at once and whatever fails"
    with scenarios {
  set_time_limit(300s)
  with_database("", () => {
    deliver(1, "add a f")
    _ = run_apply()
    link_database()
    deliver(2, "add b f")
    deliver_to("other/2", "remove a")

    commands: List<Text> = ["apply db feed", "apply trial other"]
    _ = simulate(() => run_at_once(commands))
    power_loss()
    for command in commands { expect run_command(command).exit_code == 0 }
    expect log_lines() == ["1 batch 1: added a", "2 batch 2: added b"]
    expect run_command("log trial").stdout == "1 batch 1: added a\n2 batch 2: withdrawn a\n"
    expect files_in("db/tree").keys() == ["a", "b"] and files_in("trial/tree").is_empty()
  })
}

fn set_mode(path: Str, mode: Int) {
  require 0 <= mode <= 0o777

  on_disk(top => file_details.set_metadata(top, path, mode: mode))
}

fn with_read_only_folder(scene: fn()) {
  with_database("", () => {
    write_file("db/tree/j/2020/1", "base")
    set_mode("db/tree/j/2020", 0o555)
    scene()
  })
}

test "a folder is withdrawn and deleted, even with a read-only one inside" with scenarios {
  with_read_only_folder(() => {
    deliver(1, "remove j")
    expect run_apply()
      == CommandResult { stdout: "batch 1: received\nbatch 1: 1 applied, 0 skipped, 0 held\n" }
    expect log_lines() == ["1 batch 1: withdrawn j/2020/1"]
    expect whole_tree().is_empty() and stored_batches().is_empty()
  })
}

test "a change that permissions forbid stops each run, and names its path in the tree"
    with scenarios {
  with_read_only_folder(() => {
    write_file("db/tree/a", "base")
    (change, message) = each(
      ("add j/2020/2 f", "j/2020/2: access is denied"),
      ("replace j/2020/1 f", "j/2020/1: access is denied"),
      ("add j/2020/new/2 f", "j/2020/new: access is denied"),
      ("remove j/2020/1", "j/2020/1: access is denied"),
      ("move j/2020/1 b", "j/2020/1: access is denied, in moving it to db/tree/b"),
      ("move a j/2020/2", "a: access is denied, in moving it to db/tree/j/2020/2"),
    )

    deliver(1, change)
    for _ in 0..2 {
      run = run_apply()
      expect run.exit_code == 2 and run.stderr == "backfill: db/tree/{message}\n"
      expect log_lines().is_empty()
    }

    set_mode("db/tree/j/2020", 0o755)
    expect run_apply().exit_code == 0 and log_lines().size == 1
  })
}

// What becomes of batch 2's folder once its changes are made, given what became of batch 1.
type Fate = settled | kept | shelved

test "whatever can or can't be deleted of a withdrawn folder, it's logged and the runs go on" (
  seed: u64,
  fate: Fate,
  is_stuck: Bool,
) with scenarios {
  var rng = random.new(seed)
  folders = Set.of(List.filled_by(5, _ => "j/{model.random_path(edit rng, 1 + rng.below(3))}"))
  with_database("1 elsewhere\n", () => {
    for folder in folders { write_file("db/tree/{folder}/1", "withdrawn") }
    write_file("db/tree/j/stuck", "stuck")
    for folder in folders {
      set_mode("db/tree/{folder}", [0o555, 0o500, 0o755][rng.below(3)])
    }

    if is_stuck {
      main_host().edit_disk(disk => disk.denied.push("db/state/batches/2/0/stuck"))
    }

    deliver(2, "remove j")
    if fate is :settled { deliver(1, "") }
    if fate is :shelved {
      write_file("feed/index", "")
      _ = run_apply()
      _ = run_abandon(1)
    }

    run = run_apply()
    expect run.exit_code == 0 and run.stdout.ends_with("batch 2: 1 applied, 0 skipped, 0 held\n")
    expect run.stderr.lines().size == if is_stuck { 1 } else { 0 }
    expect run.stderr.contains("warning") == is_stuck
    expect log_lines().size == folders.size + 1 and whole_tree().is_empty()

    // The stuck file can't be opened, so this looks straight at the fake disk.
    expect not main_host().edit_disk(disk => disk.files.values().has(copy "withdrawn".bytes))

    deliver(1, "")
    deliver(3, "add j/1 new")
    expect run_apply().exit_code == 0 and articles() == "j/1=new"

    main_host().edit_disk(disk => disk.denied.clear())
    expect run_apply() == CommandResult {} and stored_batches().is_empty()
  })
}

// Deleting isn't synced, so a power cut may leave it to be done again. But a failure would warn.
test "wherever a run stopped in withdrawing a read-only folder, the next one logs and deletes it"
    with scenarios {
  set_time_limit(300s)
  with_read_only_folder(() => {
    deliver(1, "remove j")
    _ = simulate(() => run_apply())
    run = run_apply()
    expect run.exit_code == 0 and run.stderr == ""
    expect log_lines() == ["1 batch 1: withdrawn j/2020/1"]
  })
}
