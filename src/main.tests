// These tests run the real main on a simulated machine.
import bytes { Bytes }
import file_details
import random
import sha256
import server/scenarios {
  CommandResult, becomes_true, check_all_or_nothing, main_host, power_loss, remove_file,
  run_command, start_command, write_file,
}
import ./backlog { Digest, Progress }
import ./changes { Change }
import ./log_model
import ./model
import ./publisher { batch_files }
import ./end_to_end/disk {
  Damage, articles, damage, deliver, deliver_to, files_in, held_copies, on_disk, stored_batches,
  take_out_of_feed, whole_tree,
}
import ./end_to_end/drawn { begin_history, with_history, write_feed }
import ./end_to_end/runs {
  abandoned, log_lines, outcome_of, run_abandon, run_apply, run_at_once, run_status,
}

// Runs a scene on a machine that has the program and these files.
pub fn with_files(files: [(Str, [u8])], scene: fn()) {
  scenarios.run(main, autostart: false, files: files, scene: scene)
}

// Runs a scene on a machine that has an empty database in db, and this index in feed.
pub fn with_database(index_text: Str, scene: fn()) {
  with_files([("feed/index", index_text)], () => {
    expect run_command("init db") == CommandResult {}
    scene()
  })
}

test "a database has to be made first, and keeps its first number" with scenarios {
  with_database("", () => {
    expect run_command("init db") == CommandResult {}
    expect run_command("init db --first 5") == CommandResult {
      exit_code: 2,
      stderr: "backfill: db: already a database, which starts at batch 1\n",
    }

    expect run_command("apply feed db") == CommandResult {
      exit_code: 2,
      stderr: "backfill: feed: not a database, so run `backfill init` first\n",
    }
  })
}

test "damaged state stops the program" with scenarios {
  with_database("", () => {
    deliver(2, "add a/1 first")
    _ = run_apply()

    name = each("settled", "abandoned", "shelved", "batches/2/changes", "batches/2/progress")
    path = "db/state/{name}"
    write_file(path, "")
    expect run_apply() == CommandResult { exit_code: 2, stderr: "backfill: {path}: damaged\n" }
  })
}

test "a database can start from a baseline, and ignores the batches that made it" with scenarios {
  with_files([("db/tree/a/1", "base")], () => {
    expect run_command("init db --first 1275") == CommandResult {}
    deliver(1274, "remove a")
    deliver(1275, "move a b")
    expect run_apply().exit_code == 0
    expect articles() == "b/1=base"
  })
}

test "a held article that has been lost isn't taken for one that was applied" with scenarios {
  with_database("", () => {
    deliver(2, "add a/1 first")
    _ = run_apply()
    remove_file("db/state/batches/2/0")
    take_out_of_feed(2)
    deliver(1, "")
    expect run_apply()
      == CommandResult { exit_code: 2, stdout: "batch 1: received\n", stderr: deliver_again }
  })
}

test "a database is made whole or not at all" with scenarios {
  with_database("", () => check_all_or_nothing("init new --first 5", reads: ["status new feed"]))
}

test "a watcher applies each batch as it arrives, and lets the status be read" with scenarios {
  with_database("", () => {
    deliver(1, "add a/1 first")
    watcher = start_command("watch db feed")
    expect becomes_true(5s, () => articles() == "a/1=first")

    deliver(3, "add b/1 third\nremove a/1")
    expect becomes_true(5s, () => watcher.stdout().contains("batch 3: received"))
    write_file("feed/index", "2 a\n")
    expect becomes_true(5s, () => articles() == "a/1=first b/1=third")
    expect run_status().stdout.contains("batch 2 is missing, and blocks 1 change")

    // This one comes slowly, with its checksums first.
    for (name, contents) in batch_files("add a/1 second\nadd a/2 second").reversed() {
      write_file("feed/2/{name}", contents)
      scenarios.wait(5s)
    }

    expect articles() == "a/2=second b/1=third"
    expect log_lines("--after 2")
      == ["3 batch 2: replaced a/1", "4 batch 2: added a/2", "5 batch 3: withdrawn a/1"]
    expect watcher.exit_code() is none
    watcher.signal(:term)
    expect watcher.wait_for_exit(5s) is not none
  })
}

// The names on the way to a feed at site/current/feed, where `current` is a link to `monday`.
table FeedName | path: Str {
  top          | "site"
  link         | "site/current"
  linked       | "site/monday"
  feed         | "site/monday/feed"
}

// Makes whatever is missing on the way to that feed, and delivers a batch to it.
fn deliver_by_link(number: Int, changes: Str, folder: Str) {
  deliver_to("site/{folder}/feed/{number}", changes)
  on_disk(top => {
    top.remove("site/current")
    file_details.make_symlink_below(top, "site/current", folder)
  })
}

test "whichever name on the way to its feed changes, a watcher follows it or stops" with scenarios {
  with_database("", () => {
    deliver_by_link(1, "add a/1 retracted", "monday")
    watcher = start_command("watch db site/current/feed")
    expect becomes_true(5s, () => articles() == "a/1=retracted")
    scenarios.wait(each(0s, 1h))

    name = each(FeedName.all)
    on_disk(top => top.rename(name.path, "aside"))

    // If the feed itself is moved, the watcher hears of it at once, before it can be replaced.
    is_replaced = name is not :feed and each(true, false)
    if is_replaced {
      deliver_by_link(2, "remove a/1", if name is :link { "tuesday" } else { "monday" })
      expect becomes_true(5s, () => articles() == "")
      expect watcher.exit_code() is none
    } else {
      expect watcher.wait_for_exit(5s) == 2
      expect watcher.stderr() == "backfill: site/current/feed: no such file or folder\n"
    }
  })
}

// A batch's progress, as it was saved before there was a log.
data OldProgress { progress: List<Progress> }

OldProgress is Bytes { is_saved = true }

// An older version has made batch 2's first change, and was killed after two of the next five.
fn with_old_database(scene: fn()) {
  with_database("", () => {
    deliver(2, "add done x\nadd made x\nremove gone\nadd new y\nadd kept z\nmove a b\nremove held")
    _ = run_apply()
    on_disk(top => {
      db = top.subfolder("db")
      db.make_folders("tree/a")
      for name in ["kept", "held", "a/1"] { db.save("tree/{name}", "base") }
      db.rename("state/batches/2/0", "tree/done")
      db.rename("state/batches/2/1", "tree/made")
      db.save("state/batches/2/2", "base")
      db.save("state/batches/2/progress", bytes.encode(OldProgress {
        progress: [:done, :started, :started, :started, :started, :started, :pending],
      }))
    })

    write_file("feed/index", "1 held\n")
    scene()
  })
}

test "whatever fails, an older database's log has just what changed since it was left"
    with scenarios {
  set_time_limit(300s)
  with_old_database(() => {
    before = whole_tree()
    expect log_lines("--after 0").is_empty()
    _ = simulate(() => run_apply())

    deliver(1, "")
    expect run_apply().exit_code == 0
    power_loss()
    expect log_model.leads_to(before, log_lines(), whole_tree())
    expect log_lines() == [
      "1 batch 2: added new",
      "2 batch 2: replaced kept",
      "3 batch 2: moved a/1 b/1",
      "4 batch 2: withdrawn held",
    ]
  })
}

test "a watcher lets a batch be abandoned, and goes on without it in its next pass" with scenarios {
  with_database("", () => {
    deliver(2, "add a/1 first")
    watcher = start_command("watch db feed")
    expect becomes_true(5s, () => watcher.stdout().contains("batch 2: received"))
    expect run_abandon(1) == abandoned(1)

    deliver(3, "add a/2 second")
    expect becomes_true(5s, () => articles() == "a/1=first a/2=second")
    deliver(1, "add a/3 late")
    expect becomes_true(5s, () => articles() == "a/1=first a/2=second a/3=late")
    watcher.signal(:term)
    expect watcher.wait_for_exit(5s) is not none
  })
}

// Batch 2 replaces the article z, and waits for batch 1.
fn with_article_held(scene: fn()) {
  with_database("1 z\n", () => {
    write_file("db/tree/z", "old")
    deliver(2, "replace z new")
    expect run_apply() == CommandResult { stdout: "batch 2: received\n" }
    scene()
  })
}

const held_copy = "db/state/batches/2/0"

const deliver_again = "backfill: {held_copy}: damaged, so deliver batch 2 again\n"

test "a held article that's damaged or gone is taken from the feed" with scenarios {
  with_article_held(() => {
    damage(held_copy, each(Damage.all))
    deliver(1, "")
    expect run_apply()
      == CommandResult { stdout: "batch 1: received\nbatch 2: 1 applied, 0 skipped, 0 held\n" }
    expect articles() == "z=new" and log_lines() == ["1 batch 2: replaced z"]
  })
}

test "unless the feed has its batch intact, a damaged article stops each run until it has"
    with scenarios {
  with_article_held(() => {
    expect run_abandon(1) == abandoned(1)
    damage(held_copy, each(Damage.all))
    match each("absent", "different", "new", "changes") {
      "absent" => take_out_of_feed(2)
      "different" => deliver(2, "replace z other")
      file => damage("feed/2/{file}", :altered)
    }

    for _ in 0..2 {
      run = run_apply()
      expect run.exit_code == 2 and run.stdout == "" and run.stderr.ends_with(deliver_again)
      expect articles() == "z=old" and log_lines().is_empty()
    }

    deliver(2, "replace z new")
    expect run_apply() == CommandResult { stdout: "batch 2: 1 applied, 0 skipped, 0 held\n" }
    expect articles() == "z=new" and log_lines() == ["1 batch 2: replaced z"]
  })
}

// Returns the batch that a run asked to have delivered again.
fn wanted_again(run: CommandResult) -> Int? {
  (try run.stderr.cut_text("damaged, so deliver batch ").1).trim_suffix(" again\n").to_int()
}

test "whatever happens to held articles, the tree only ever gets the text that was sent" (seed: u64)
    with scenarios {
  set_time_limit(300s)
  with_history(seed, (edit drawn) => {
    var rng = random.new(seed)
    begin_history(edit drawn)
    _ = simulate(() => run_apply())
    power_loss()
    for path in held_copies() {
      if rng.below(3) > 0 { damage(path, Damage.all[rng.below(Damage.all.size)]) }
    }

    // Some of the batches that were received have left the feed, until they're asked for.
    drawn.publish_all()
    var absent = files_in("db/state/batches")
      .keys()
      .filter_map(path => path.strip_suffix("/changes")?.to_int())
    absent.retain(_ => rng.below(2) == 0)
    sent = drawn.texts()
    loop {
      write_feed(drawn)
      for number in absent { take_out_of_feed(number) }
      run = run_apply()
      for entry in whole_tree() { expect sent.has(entry.cut('=').1 else "") }
      if run.exit_code == 0 { break }

      for number in outcome_of(run).refused { drawn.resend_cautiously(number) }
      if run.exit_code != 1 {
        expect run.exit_code == 2 and wanted_again(run) is some(number) and absent.has(number)
        absent.retain(number => number != wanted_again(run))
      }
    }

    expect whole_tree() == drawn.tree_in_order()
    expect log_model.is_log_of(log_lines(), drawn.turns_in_order())
  })
}

test "wherever a run failed, an article that's then damaged isn't taken for one that went in"
    with scenarios {
  set_time_limit(300s)
  with_article_held(() => {
    _ = run_abandon(1)
    _ = simulate(() => run_apply())
    power_loss()
    for path in held_copies() { damage(path, each(Damage.altered, Damage.gone)) }
    expect run_apply().exit_code == 0
    expect articles() == "z=new" and log_lines() == ["1 batch 2: replaced z"]
  })
}

test "a damaged article only stops a run when it's due to go in, and what went before is logged"
    with scenarios {
  with_database("", () => {
    deliver(2, "replace absent unused\nadd a first\nreplace a second")
    _ = run_apply()
    for slot in [0, 2] { damage("db/state/batches/2/{slot}", :altered) }
    take_out_of_feed(2)
    expect run_apply() == CommandResult {}

    _ = run_abandon(1)
    expect run_apply().stderr.contains("db/state/batches/2/2: damaged")
    expect articles() == "a=first"
    expect log_lines()
      == ["1 batch 2: skipped replace absent: nothing is there", "2 batch 2: added a"]

    deliver(2, "replace absent unused\nadd a first\nreplace a second")
    expect run_apply() == CommandResult { stdout: "batch 2: 1 applied, 0 skipped, 0 held\n" }
  })
}

test "whatever fails while a copy is mended, the article goes in once, as it was sent"
    with scenarios {
  set_time_limit(300s)
  with_article_held(() => {
    _ = run_abandon(1)
    damage(held_copy, :altered)
    _ = simulate(() => run_apply())
    power_loss()
    expect run_apply().exit_code == 0
    expect articles() == "z=new" and log_lines() == ["1 batch 2: replaced z"]
  })
}

// A batch's changes, as they were saved before their articles' checksums were.
data OldChanges { fingerprint: Digest, changes: List<Change> }

OldChanges is Bytes { is_saved = true }

test "an article that an older version was holding goes in, and is taken from the feed if it's gone"
    with scenarios {
  with_article_held(() => {
    listed = changes.parse("replace z new")
    sums = concat([sha256.sha256("replace z new"), "changes\n", sha256.sha256("new"), "new\n"])
    saved = OldChanges { fingerprint: sha256.sha256(sums), changes: listed }
    write_file("db/state/batches/2/changes", bytes.encode(saved))
    if each(true, false) { damage(held_copy, :gone) } else { take_out_of_feed(2) }

    _ = run_abandon(1)
    expect run_apply() == CommandResult { stdout: "batch 2: 1 applied, 0 skipped, 0 held\n" }
    expect articles() == "z=new"
  })
}

// Does what `cp -al db trial` does.
fn link_database() {
  on_disk(top => {
    top.make_folders("trial")
    for entry in top.walk("db", _ => true) {
      if entry.stat.kind is :folder {
        top.make_folders("trial/{entry.name}")
      } else {
        file_details.make_hard_link_in(top, "db/{entry.name}", "trial/{entry.name}")
      }
    }

    top.sync_tree()
  })
}

test "a hard-linked copy has a log of its own" with scenarios {
  with_database("", () => {
    deliver(1, "add a f")
    _ = run_apply()
    link_database()
    deliver(2, "add b f")
    _ = run_apply()
    deliver(2, "add c f")
    expect run_command("apply trial feed").exit_code == 0

    expect log_lines() == ["1 batch 1: added a", "2 batch 2: added b"]
    expect run_command("log trial").stdout == "1 batch 1: added a\n2 batch 2: added c\n"
  })
}

test "whatever is run on a database, and whatever fails, no byte of a hard-linked copy changes" (
  seed: u64,
) with scenarios {
  set_time_limit(300s)
  with_history(seed, (edit drawn) => {
    var rng = random.new(seed)
    begin_history(edit drawn)
    is_copied_first = rng.below(2) == 0
    if not is_copied_first { _ = simulate(() => run_apply()) }
    power_loss()
    link_database()
    copied = files_in("trial")

    if is_copied_first { _ = simulate(() => run_apply()) }
    for _ in 0..3 {
      drawn.publish_more()
      write_feed(drawn)
      commands: List<Text> = [
        "init db --first {drawn.first}",
        "trim db 1",
        "abandon db {drawn.first}",
      ]
      _ = run_command(commands[rng.below(commands.size)])
      for path in held_copies() {
        if rng.below(4) == 0 { on_disk(top => top.remove(path)) }
      }

      _ = run_apply()
      expect files_in("trial") == copied
    }
  })
}

test "a database and its hard-linked copy go their own ways, even at once and whatever fails"
    with scenarios {
  set_time_limit(300s)
  with_database("", () => {
    deliver(1, "add a f")
    _ = run_apply()
    link_database()
    deliver(2, "add b f")
    deliver_to("other/2", "remove a")

    commands: List<Text> = ["apply db feed", "apply trial other"]
    _ = simulate(() => run_at_once(commands))
    power_loss()
    for command in commands { expect run_command(command).exit_code == 0 }
    expect log_lines() == ["1 batch 1: added a", "2 batch 2: added b"]
    expect run_command("log trial").stdout == "1 batch 1: added a\n2 batch 2: withdrawn a\n"
    expect files_in("db/tree").keys() == ["a", "b"] and files_in("trial/tree").is_empty()
  })
}

fn set_mode(path: Str, mode: Int) {
  require 0 <= mode <= 0o777

  on_disk(top => file_details.set_metadata(top, path, mode: mode))
}

fn with_read_only_folder(scene: fn()) {
  with_database("", () => {
    write_file("db/tree/j/2020/1", "base")
    set_mode("db/tree/j/2020", 0o555)
    scene()
  })
}

test "a folder is withdrawn and deleted, even with a read-only one inside" with scenarios {
  with_read_only_folder(() => {
    deliver(1, "remove j")
    expect run_apply()
      == CommandResult { stdout: "batch 1: received\nbatch 1: 1 applied, 0 skipped, 0 held\n" }
    expect log_lines() == ["1 batch 1: withdrawn j/2020/1"]
    expect whole_tree().is_empty() and stored_batches().is_empty()
  })
}

test "a change that permissions forbid stops each run, and names its path in the tree"
    with scenarios {
  with_read_only_folder(() => {
    write_file("db/tree/a", "base")
    (change, message) = each(
      ("add j/2020/2 f", "j/2020/2: access is denied"),
      ("replace j/2020/1 f", "j/2020/1: access is denied"),
      ("add j/2020/new/2 f", "j/2020/new: access is denied"),
      ("remove j/2020/1", "j/2020/1: access is denied"),
      ("move j/2020/1 b", "j/2020/1: access is denied, in moving it to db/tree/b"),
      ("move a j/2020/2", "a: access is denied, in moving it to db/tree/j/2020/2"),
    )

    deliver(1, change)
    for _ in 0..2 {
      run = run_apply()
      expect run.exit_code == 2 and run.stderr == "backfill: db/tree/{message}\n"
      expect log_lines().is_empty()
    }

    set_mode("db/tree/j/2020", 0o755)
    expect run_apply().exit_code == 0 and log_lines().size == 1
  })
}

// What becomes of batch 2's folder once its changes are made, given what became of batch 1.
type Fate = settled | kept | shelved

test "whatever can or can't be deleted of a withdrawn folder, it's logged and the runs go on" (
  seed: u64,
  fate: Fate,
  is_stuck: Bool,
) with scenarios {
  var rng = random.new(seed)
  folders = Set.of(List.filled_by(5, _ => "j/{model.random_path(edit rng, 1 + rng.below(3))}"))
  with_database("1 elsewhere\n", () => {
    for folder in folders { write_file("db/tree/{folder}/1", "withdrawn") }
    write_file("db/tree/j/stuck", "stuck")
    for folder in folders {
      set_mode("db/tree/{folder}", [0o555, 0o500, 0o755][rng.below(3)])
    }

    if is_stuck {
      main_host().edit_disk(disk => disk.denied.push("db/state/batches/2/0/stuck"))
    }

    deliver(2, "remove j")
    if fate is :settled { deliver(1, "") }
    if fate is :shelved {
      write_file("feed/index", "")
      _ = run_apply()
      _ = run_abandon(1)
    }

    run = run_apply()
    expect run.exit_code == 0 and run.stdout.ends_with("batch 2: 1 applied, 0 skipped, 0 held\n")
    expect run.stderr.lines().size == if is_stuck { 1 } else { 0 }
    expect run.stderr.contains("warning") == is_stuck
    expect log_lines().size == folders.size + 1 and whole_tree().is_empty()

    // The stuck file can't be opened, so this looks straight at the fake disk.
    expect not main_host().edit_disk(disk => disk.files.values().has(copy "withdrawn".bytes))

    deliver(1, "")
    deliver(3, "add j/1 new")
    expect run_apply().exit_code == 0 and articles() == "j/1=new"

    main_host().edit_disk(disk => disk.denied.clear())
    expect run_apply() == CommandResult {} and stored_batches().is_empty()
  })
}

// Deleting isn't synced, so a power cut may leave it to be done again. But a failure would warn.
test "wherever a run stopped in withdrawing a read-only folder, the next one logs and deletes it"
    with scenarios {
  set_time_limit(300s)
  with_read_only_folder(() => {
    deliver(1, "remove j")
    _ = simulate(() => run_apply())
    run = run_apply()
    expect run.exit_code == 0 and run.stderr == ""
    expect log_lines() == ["1 batch 1: withdrawn j/2020/1"]
  })
}
