// The database's copies of held articles, when they're damaged or lost.
import random
import server/scenarios { CommandResult, power_loss, remove_file, write_file }
import ../log_model
import ../main { with_database }
import ./disk {
  Damage, articles, damage, deliver, files_in, held_copies, take_out_of_feed, whole_tree,
}
import ./drawn { begin_history, with_history, write_feed }
import ./runs { abandoned, log_lines, outcome_of, run_abandon, run_apply }

// Batch 2 replaces the article z, and waits for batch 1.
pub fn with_article_held(scene: fn()) {
  with_database("1 z\n", () => {
    write_file("db/tree/z", "old")
    deliver(2, "replace z new")
    expect run_apply() == CommandResult { stdout: "batch 2: received\n" }
    scene()
  })
}

pub const held_copy = "db/state/batches/2/0"

const deliver_again = "backfill: {held_copy}: damaged, so deliver batch 2 again\n"

test "a held article that's damaged or gone is taken from the feed" with scenarios {
  with_article_held(() => {
    damage(held_copy, each(Damage.all))
    deliver(1, "")
    expect run_apply()
      == CommandResult { stdout: "batch 1: received\nbatch 2: 1 applied, 0 skipped, 0 held\n" }
    expect articles() == "z=new" and log_lines() == ["1 batch 2: replaced z"]
  })
}

test "a held article that has been lost isn't taken for one that was applied" with scenarios {
  with_database("", () => {
    deliver(2, "add a/1 first")
    _ = run_apply()
    remove_file("db/state/batches/2/0")
    take_out_of_feed(2)
    deliver(1, "")
    expect run_apply()
      == CommandResult { exit_code: 2, stdout: "batch 1: received\n", stderr: deliver_again }
  })
}

test "unless the feed has its batch intact, a damaged article stops each run until it has"
    with scenarios {
  with_article_held(() => {
    expect run_abandon(1) == abandoned(1)
    damage(held_copy, each(Damage.all))
    match each("absent", "different", "new", "changes") {
      "absent" => take_out_of_feed(2)
      "different" => deliver(2, "replace z other")
      file => damage("feed/2/{file}", :altered)
    }

    for _ in 0..2 {
      run = run_apply()
      expect run.exit_code == 2 and run.stdout == "" and run.stderr.ends_with(deliver_again)
      expect articles() == "z=old" and log_lines().is_empty()
    }

    deliver(2, "replace z new")
    expect run_apply() == CommandResult { stdout: "batch 2: 1 applied, 0 skipped, 0 held\n" }
    expect articles() == "z=new" and log_lines() == ["1 batch 2: replaced z"]
  })
}

test "a damaged article only stops a run when it's due to go in, and what went before is logged"
    with scenarios {
  with_database("", () => {
    deliver(2, "replace absent unused\nadd a first\nreplace a second")
    _ = run_apply()
    for slot in [0, 2] { damage("db/state/batches/2/{slot}", :altered) }
    take_out_of_feed(2)
    expect run_apply() == CommandResult {}

    _ = run_abandon(1)
    expect run_apply().stderr.contains("db/state/batches/2/2: damaged")
    expect articles() == "a=first"
    expect log_lines()
      == ["1 batch 2: skipped replace absent: nothing is there", "2 batch 2: added a"]

    deliver(2, "replace absent unused\nadd a first\nreplace a second")
    expect run_apply() == CommandResult { stdout: "batch 2: 1 applied, 0 skipped, 0 held\n" }
  })
}

// Returns the batch that a run asked to have delivered again.
fn wanted_again(run: CommandResult) -> Int? {
  (try run.stderr.cut_text("damaged, so deliver batch ").1).trim_suffix(" again\n").to_int()
}

test "whatever happens to held articles, the tree only ever gets the text that was sent" (seed: u64)
    with scenarios {
  set_time_limit(300s)
  with_history(seed, (edit drawn) => {
    var rng = random.new(seed)
    begin_history(edit drawn)
    _ = simulate(() => run_apply())
    power_loss()
    for path in held_copies() {
      if rng.below(3) > 0 { damage(path, Damage.all[rng.below(Damage.all.size)]) }
    }

    // Some of the batches that were received have left the feed, until they're asked for.
    drawn.publish_all()
    var absent = files_in("db/state/batches")
      .keys()
      .filter_map(path => path.strip_suffix("/changes")?.to_int())
    absent.retain(_ => rng.below(2) == 0)
    sent = drawn.texts()
    loop {
      write_feed(drawn)
      for number in absent { take_out_of_feed(number) }
      run = run_apply()
      for entry in whole_tree() { expect sent.has(entry.cut('=').1 else "") }
      if run.exit_code == 0 { break }

      for number in outcome_of(run).refused { drawn.resend_cautiously(number) }
      if run.exit_code != 1 {
        expect run.exit_code == 2 and wanted_again(run) is some(number) and absent.has(number)
        absent.retain(number => number != wanted_again(run))
      }
    }

    expect whole_tree() == drawn.tree_in_order()
    expect log_model.is_log_of(log_lines(), drawn.turns_in_order())
  })
}

test "wherever a run failed, an article that's then damaged isn't taken for one that went in"
    with scenarios {
  set_time_limit(300s)
  with_article_held(() => {
    _ = run_abandon(1)
    _ = simulate(() => run_apply())
    power_loss()
    for path in held_copies() { damage(path, each(Damage.altered, Damage.gone)) }
    expect run_apply().exit_code == 0
    expect articles() == "z=new" and log_lines() == ["1 batch 2: replaced z"]
  })
}

test "whatever fails while a copy is mended, the article goes in once, as it was sent"
    with scenarios {
  set_time_limit(300s)
  with_article_held(() => {
    _ = run_abandon(1)
    damage(held_copy, :altered)
    _ = simulate(() => run_apply())
    power_loss()
    expect run_apply().exit_code == 0
    expect articles() == "z=new" and log_lines() == ["1 batch 2: replaced z"]
  })
}
