// Which batches are taken, and how a second delivery is told from a different batch.
import random
import server/scenarios { CommandResult, power_loss, read_file, write_file }
import ../history { Outcome }
import ../main { with_database }
import ../publisher { batch_files }
import ./disk { articles, database_files, deliver, deliver_to }
import ./runs { outcome_of, run_apply }

test "receiving a batch twice changes nothing, under any spelling of its number" with scenarios {
  with_database("", () => {
    deliver(2, "add a/1 first")
    expect run_apply() == CommandResult { stdout: "batch 2: received\n" }

    before = database_files()
    deliver_to("feed/002", "add a/1 first")
    expect run_apply() == CommandResult {}
    expect database_files() == before
  })
}

test "another batch under the same number is refused" with scenarios {
  with_database("", () => {
    deliver(2, "add a/1 first")
    _ = run_apply()

    before = database_files()
    deliver(2, "add a/1 second")
    expect run_apply() == CommandResult {
      exit_code: 1,
      stderr: "backfill: batch 2 wasn't taken: another batch was already received under this number\n",
    }

    expect database_files() == before
  })
}

test "a batch is still known once it's settled" with scenarios {
  with_database("", () => {
    deliver(1, "add a/1 retracted")
    deliver(2, "remove a/1")
    _ = run_apply()
    before = database_files()
    power_loss()

    is_same = each(true, false)
    deliver(1, if is_same { "add a/1 retracted" } else { "add a/1 other" })
    expect run_apply().exit_code == if is_same { 0 } else { 1 }
    expect database_files() == before and articles() == ""
  })
}

test "a received batch is known by its checksums, so an edit to its changes alone is passed over"
    with scenarios {
  with_database("", () => {
    deliver(1, "add a/1 first")
    _ = run_apply()
    write_file("feed/1/changes", "remove a/1")
    expect run_apply() == CommandResult {} and articles() == "a/1=first"
  })
}

test "a damaged batch changes nothing, and is taken once it's whole" with scenarios {
  with_database("", () => {
    before = database_files()
    deliver(2, "add a/1 first\nadd a/2 second")
    write_file("feed/2/second", "sec")
    expect run_apply() == CommandResult {
      exit_code: 1,
      stderr: "backfill: batch 2 wasn't taken: second doesn't match its checksum\n",
    }

    expect database_files() == before

    write_file("feed/2/second", "second")
    expect run_apply() == CommandResult { stdout: "batch 2: received\n" }
  })
}

test "checksums that lacked only a file that no change names are still the same batch's"
    with scenarios {
  with_database("", () => {
    deliver(1, "add a/1 first\nmove a b")
    expect run_apply().exit_code == 0

    before = database_files()
    sums = read_file("feed/1/SHA256SUMS") else panic("it was delivered")
    write_file("feed/1/SHA256SUMS", sums + publisher.sum_line("readme", "hello"))
    expect run_apply() == CommandResult {}
    expect database_files() == before and articles() == "b/1=first"
  })
}

test "however its checksums grow, a batch is taken once, and only differs if what it does would" (
  seed: u64,
) with scenarios {
  var rng = random.new(seed)
  var files = batch_files("add a/1 first\nadd a/2 second\nmove a b")
  files.retain(file => file.0 != "SHA256SUMS")
  needed = files.size
  for at in 0..rng.below(4) { files.push(("extra{at}", "unused")) }
  altered = copy files[rng.below(needed)].0
  rng.shuffle(edit files)

  with_database("", () => {
    for (name, contents) in files { write_file("feed/1/{name}", contents) }
    var sums = "", output = ""
    for (name, contents) in files {
      sums.add(publisher.sum_line(name, contents))
      write_file("feed/1/SHA256SUMS", sums)
      run = run_apply()
      output.add(run.stdout)
      expect run.exit_code == if output.is_empty() { 1 } else { 0 }
    }

    expect output == "batch 1: received\nbatch 1: 3 applied, 0 skipped, 0 held\n"

    for edit file in files {
      if file.0 == altered { file.1.add("\nremove b") }
      write_file("feed/1/{file.0}", file.1)
    }

    write_file("feed/1/SHA256SUMS", files.map(file => publisher.sum_line(file.0, file.1)).join(""))
    expect run_apply().stderr.contains("another batch was already received under this number")
    expect articles() == "b/1=first b/2=second"
  })
}

test "a batch is taken if its checksums also list a file with a tab in its name" with scenarios {
  with_database("", () => {
    deliver(1, "add a f")
    sums = read_file("feed/1/SHA256SUMS") else panic("it was delivered")
    write_file("feed/1/read\tme", "notes")
    write_file("feed/1/SHA256SUMS", sums + publisher.sum_line("read\tme", "notes"))
    expect run_apply()
      == CommandResult { stdout: "batch 1: received\nbatch 1: 1 applied, 0 skipped, 0 held\n" }
    expect run_apply() == CommandResult {}
  })
}

test "an escape that isn't UTF-8 is refused as that, in a batch and in the index" with scenarios {
  with_database(`2 $'caf\xe9'` + "\n", () => {
    deliver(1, `add $'caf\xe9' f`)
    reason = "line 1: an escape isn't valid, or isn't UTF-8, in which case write the byte itself"
    expect run_apply() == CommandResult {
      exit_code: 1,
      stderr: "backfill: batch 1 wasn't taken: changes, {reason}\n"
        + "backfill: the index is ignored: index, {reason}\n",
    }
  })
}

test "two copies of a late batch are each judged by their own changes" with scenarios {
  with_database("1 b\n", () => {
    deliver(2, "remove a")
    _ = run_apply()
    (bad, good) = each(("01", "1"), ("1", "01"))
    deliver_to("feed/{bad}", "add a f")
    deliver_to("feed/{good}", "add b f")
    expect outcome_of(run_apply()) == Outcome { exit_code: 1, received: [1], refused: [1] }
    expect articles() == "b=f"
  })
}
