// `status`: what each missing batch blocks, and how far the database is complete.
import random
import server/scenarios { CommandResult, power_loss, write_file }
import ../history { History }
import ../main { with_database }
import ../publisher
import ./abandon { with_two_missing }
import ./disk {
  damage, database_files, deliver, held_copies, on_disk, stored_batches, take_out_of_feed,
}
import ./drawn { abandon_and_compare, apply_and_compare, begin_history, with_history, write_feed }
import ./runs { abandoned, log_lines, outcome_of, run_abandon, run_apply, run_status }

test "the status lists what each missing batch blocks, directly or through a move" with scenarios {
  with_database("2 lancet/1\n3 cell\n9 bmj\n", () => {
    expect run_status().stdout.lines()[0] == "no batch is complete yet, and the first is 1"

    deliver(1, "add lancet/1 draft")
    deliver(4, "move lancet old\nadd old/2 new\nadd bmj/1 new\nmove old/2 cell/2")
    deliver(7, "remove bmj/1")
    _ = run_apply()
    expect run_status().stdout.lines() == [
      "complete through batch 1",
      "batch 2 is missing, and blocks 3 changes",
      "  batch 4: move lancet old",
      "  batch 4: add old/2",
      "  batch 4: move old/2 cell/2",
      "batch 3 is missing, and blocks 1 change",
      "  batch 4: move old/2 cell/2",
      "batches 5 to 6 are missing and not in the index, and block 1 change",
      "  batch 7: remove bmj/1",
      "batch 8 is missing and not in the index, and blocks 0 changes",
      "batch 9 is missing, and blocks 0 changes",
    ]
  })
}

test "the status spells out a name that isn't UTF-8, or that a terminal would act on"
    with scenarios {
  with_database("", () => {
    listed = concat(["remove caf", [0xe9], "\nremove 'a \u{9b}2J'\nremove café"])
    write_file("feed/2/changes", listed)
    write_file("feed/2/SHA256SUMS", publisher.sum_line("changes", listed))
    _ = run_apply()
    expect run_status().stdout.lines()[2..] == [
      `  batch 2: remove $'caf\xe9'`,
      `  batch 2: remove $'a \xc2\x9b2J'`,
      `  batch 2: remove 'café'`,
    ]
  })
}

test "an abandoned batch counts as complete, and is listed until it turns up and is applied"
    with scenarios {
  with_two_missing(() => {
    _ = run_abandon(2)
    missing = "batch 4 is missing, and blocks 1 change\n  batch 5: replace cell/1.xml\n"
    expect run_status().stdout
      == "complete through batch 2\n2 changes ready for the next apply\n"
        + "batch 2 was abandoned\n{missing}"

    _ = run_apply()
    expect run_status()
      == CommandResult { stdout: "complete through batch 3\nbatch 2 was abandoned\n{missing}" }

    deliver(2, "add lancet/9.xml late")
    expect run_apply()
      == CommandResult { stdout: "batch 2: received\nbatch 2: 1 applied, 0 skipped, 0 held\n" }
    expect run_status() == CommandResult { stdout: "complete through batch 3\n{missing}" }
    expect log_lines("--after 3") == ["4 batch 2: added lancet/9.xml"]
    expect run_abandon(2).stderr == "backfill: batch 2 has already been received\n"
  })
}

test "a range of missing batches is split around those that were abandoned" with scenarios {
  with_database("", () => {
    last = Int.max_value() - 1
    deliver(last, "remove a")
    _ = run_apply()
    for number in [6, last - 1, 1, 5, 3] { expect run_abandon(number) == abandoned(number) }
    expect run_status().stdout.lines() == [
      "complete through batch 1",
      "batch 1 was abandoned",
      "batch 2 is missing and not in the index, and blocks 1 change",
      "  batch {last}: remove a",
      "batch 3 was abandoned",
      "batch 4 is missing and not in the index, and blocks 1 change",
      "  batch {last}: remove a",
      "batch 5 was abandoned",
      "batch 6 was abandoned",
      "batches 7 to {last - 2} are missing and not in the index, and block 1 change",
      "  batch {last}: remove a",
      "batch {last - 1} was abandoned",
    ]
  })
}

test "before and after each run, the status lists what each missing batch blocks" (seed: u64)
    with scenarios {
  set_time_limit(120s)
  with_history(seed, (edit drawn) => {
    for _ in 0..4 {
      drawn.publish_more()
      write_feed(drawn)
      before = database_files()
      expect run_status().stdout == drawn.status()
      expect database_files() == before

      _ = apply_and_compare(edit drawn)
      expect run_status().stdout == drawn.status()
    }
  })
}

test "the status never calls a change blocked that the next run will finish" with scenarios {
  set_time_limit(300s)
  with_database("", () => {
    deliver(2, "add a/1 first\nadd b/1 second")
    _ = run_apply()
    write_file("feed/index", "1 c\n")
    _ = simulate(() => run_apply())
    power_loss()  // A later one could undo a save that the status had seen.

    // The index takes back what it said, but changes that have begun can't be held any more.
    write_file("feed/index", "")
    before = run_status().stdout
    run = run_apply()
    ready = if run.stdout.contains("finished 2 changes") {
      "2 changes ready for the next apply\n"
    } else {
      ""
    }

    expect before == run_status().stdout.replace("batch 1 is", "{ready}batch 1 is")
  })
}

test "while a damaged article stops each run, the status counts the batches before it"
    with scenarios {
  with_database("", () => {
    deliver(4, "add c first\nreplace c second")
    expect run_apply() == CommandResult { stdout: "batch 4: received\n" }
    damage("db/state/batches/4/1", :altered)
    take_out_of_feed(4)

    deliver(1, "add a first")
    deliver(2, "remove gone")
    deliver(3, "")
    stopped = CommandResult {
      exit_code: 2,
      stderr: "backfill: db/state/batches/4/1: damaged, so deliver batch 4 again\n",
    }

    expect run_apply() == CommandResult {
      ..stopped,
      stdout: "batch 1: received\nbatch 2: received\nbatch 3: received\n"
        + "batch 1: 1 applied, 0 skipped, 0 held\n"
        + "batch 2: skipped remove gone: nothing is there\nbatch 2: 0 applied, 1 skipped, 0 held\n",
    }

    so_far = "complete through batch 3\n1 change ready for the next apply\n"
    expect run_status() == CommandResult { stdout: so_far }

    deliver(6, "add e first")
    expect run_apply() == CommandResult { ..stopped, stdout: "batch 6: received\n" }
    missing = "batch 5 is missing and not in the index, and blocks 1 change\n  batch 6: add e\n"
    expect run_status() == CommandResult { stdout: so_far + missing }

    deliver(4, "add c first\nreplace c second")
    expect run_apply() == CommandResult { stdout: "batch 4: 1 applied, 0 skipped, 0 held\n" }
    expect run_status() == CommandResult { stdout: "complete through batch 4\n{missing}" }
  })
}

// Compares the status's first line with what's left for later runs to do, and with what the last
// one reported. This asks nothing of the plain version, or of the database's files.
fn check_how_far(edit drawn: History, last_run: CommandResult) {
  before = database_files()
  status_lines = run_status().stdout.lines().map(line => "{line}")
  expect database_files() == before

  drawn.publish_all()
  var later = List<Text>()
  loop {
    write_feed(drawn)
    run = run_apply()
    later.extend(run.stdout.lines().map(line => "{line}"))
    if run.exit_code == 0 { break }

    expect run.exit_code == 1
    for number in outcome_of(run).refused { drawn.resend_cautiously(number) }
  }

  for line in last_run.stdout.lines() {
    if line.ends_with(" 0 held") { expect not later.any(it => it.cut(':').0 == line.cut(':').0) }
  }

  // A batch that had been abandoned was complete, unless it had turned up by then.
  next = drawn.numbers().first_where(number => {
    later.any(line => line.starts_with("batch {number}: "))
      and not (drawn.is_abandoned(number) and later.has("batch {number}: received"))
  }) else drawn.first + drawn.numbers().size

  expect status_lines[0]
    == if next == drawn.first {
      "no batch is complete yet, and the first is {drawn.first}"
    } else {
      "complete through batch {next - 1}"
    }
}

// Gets partway through a history, perhaps with batches abandoned, and perhaps with all in the feed.
fn begin_catching_up(edit drawn: History, edit rng: random.Rng) {
  begin_history(edit drawn)
  if rng.below(3) == 0 { abandon_and_compare(edit drawn) }
  if rng.below(3) > 0 { drawn.publish_all() }
  write_feed(drawn)
}

test "whatever fails in a run, the status names the last batch before any work that's left" (
  seed: u64,
) with scenarios {
  set_time_limit(300s)
  with_history(seed, (edit drawn) => {
    var rng = random.new(seed)
    begin_catching_up(edit drawn, edit rng)
    failed = simulate(() => run_apply())
    power_loss()  // A later one could undo a save that the status had seen.
    check_how_far(edit drawn, failed)
  })
}

test "whichever article stops a run, the status names the last batch before any work that's left" (
  seed: u64,
) with scenarios {
  set_time_limit(120s)
  with_history(seed, (edit drawn) => {
    var rng = random.new(seed)
    begin_catching_up(edit drawn, edit rng)
    for number in stored_batches() { on_disk(top => top.remove_tree("feed/{number}")) }
    for path in held_copies() {
      if rng.below(2) == 0 { damage(path, :altered) }
    }

    check_how_far(edit drawn, run_apply())
  })
}
