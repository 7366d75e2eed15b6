// Folders in the tree that are read-only, and files that can't be deleted.
import file_details
import random
import server/scenarios { CommandResult, main_host, write_file }
import ../main { with_database }
import ../model
import ./disk { articles, deliver, on_disk, stored_batches, whole_tree }
import ./runs { log_lines, run_abandon, run_apply }

fn set_mode(path: Str, mode: Int) {
  require 0 <= mode <= 0o777

  on_disk(top => file_details.set_metadata(top, path, mode: mode))
}

fn with_read_only_folder(scene: fn()) {
  with_database("", () => {
    write_file("db/tree/j/2020/1", "base")
    set_mode("db/tree/j/2020", 0o555)
    scene()
  })
}

test "a folder is withdrawn and deleted, even with a read-only one inside" with scenarios {
  with_read_only_folder(() => {
    deliver(1, "remove j")
    expect run_apply()
      == CommandResult { stdout: "batch 1: received\nbatch 1: 1 applied, 0 skipped, 0 held\n" }
    expect log_lines() == ["1 batch 1: withdrawn j/2020/1"]
    expect whole_tree().is_empty() and stored_batches().is_empty()
  })
}

test "a change that permissions forbid stops each run, and names its path in the tree"
    with scenarios {
  with_read_only_folder(() => {
    write_file("db/tree/a", "base")
    (change, message) = each(
      ("add j/2020/2 f", "j/2020/2: access is denied"),
      ("replace j/2020/1 f", "j/2020/1: access is denied"),
      ("add j/2020/new/2 f", "j/2020/new: access is denied"),
      ("remove j/2020/1", "j/2020/1: access is denied"),
      ("move j/2020/1 b", "j/2020/1: access is denied, in moving it to db/tree/b"),
      ("move a j/2020/2", "a: access is denied, in moving it to db/tree/j/2020/2"),
    )

    deliver(1, change)
    for _ in 0..2 {
      run = run_apply()
      expect run.exit_code == 2 and run.stderr == "backfill: db/tree/{message}\n"
      expect log_lines().is_empty()
    }

    set_mode("db/tree/j/2020", 0o755)
    expect run_apply().exit_code == 0 and log_lines().size == 1
  })
}

// What becomes of batch 2's folder once its changes are made, given what became of batch 1.
type Fate = settled | kept | shelved

test "whatever can or can't be deleted of a withdrawn folder, it's logged and the runs go on" (
  seed: u64,
  fate: Fate,
  is_stuck: Bool,
) with scenarios {
  var rng = random.new(seed)
  folders = Set.of(List.filled_by(5, _ => "j/{model.random_path(edit rng, 1 + rng.below(3))}"))
  with_database("1 elsewhere\n", () => {
    for folder in folders { write_file("db/tree/{folder}/1", "withdrawn") }
    write_file("db/tree/j/stuck", "stuck")
    for folder in folders {
      set_mode("db/tree/{folder}", [0o555, 0o500, 0o755][rng.below(3)])
    }

    if is_stuck {
      main_host().edit_disk(disk => disk.denied.push("db/state/batches/2/0/stuck"))
    }

    deliver(2, "remove j")
    if fate is :settled { deliver(1, "") }
    if fate is :shelved {
      write_file("feed/index", "")
      _ = run_apply()
      _ = run_abandon(1)
    }

    run = run_apply()
    expect run.exit_code == 0 and run.stdout.ends_with("batch 2: 1 applied, 0 skipped, 0 held\n")
    expect run.stderr.lines().size == if is_stuck { 1 } else { 0 }
    expect run.stderr.contains("warning") == is_stuck
    expect log_lines().size == folders.size + 1 and whole_tree().is_empty()

    // The stuck file can't be opened, so this looks straight at the fake disk.
    expect not main_host().edit_disk(disk => disk.files.values().has(copy "withdrawn".bytes))

    deliver(1, "")
    deliver(3, "add j/1 new")
    expect run_apply().exit_code == 0 and articles() == "j/1=new"

    main_host().edit_disk(disk => disk.denied.clear())
    expect run_apply() == CommandResult {} and stored_batches().is_empty()
  })
}

// Deleting isn't synced, so a power cut may leave it to be done again. But a failure would warn.
test "wherever a run stopped in withdrawing a read-only folder, the next one logs and deletes it"
    with scenarios {
  set_time_limit(300s)
  with_read_only_folder(() => {
    deliver(1, "remove j")
    _ = simulate(() => run_apply())
    run = run_apply()
    expect run.exit_code == 0 and run.stderr == ""
    expect log_lines() == ["1 batch 1: withdrawn j/2020/1"]
  })
}
