// Helpers that play a drawn history on the simulated machine, beside the plain version.
import server/scenarios { CommandResult, run_command, write_file }
import ../history { History, Outcome }
import ../log_model
import ../main { with_files }
import ./disk { on_disk, whole_tree }
import ./runs { abandoned, log_lines, outcome_of, run_abandon, run_apply }

// Runs a scene on a machine whose database has just been made from the history's baseline.
pub fn with_history(seed: u64, scene: fn(edit History)) {
  var drawn = History(seed)
  baseline = drawn.baseline_files().map(((path, contents)) => ("db/tree/{path}", contents))
  files = baseline.map(file => (file.0[..], file.1.bytes))
  with_files(files, () => {
    expect run_command("init db --first {drawn.first}") == CommandResult {}
    scene(edit drawn)
  })
}

// Replaces all that's in the feed.
pub fn write_feed(drawn: History) {
  on_disk(top => top.remove_tree("feed"))
  for (name, contents) in drawn.feed_files() { write_file("feed/{name}", contents) }
}

// Applies the feed as it is now, and compares the run, its tree and its log with the plain
// version's.
pub fn apply_and_compare(edit drawn: History) -> Outcome {
  write_feed(drawn)
  outcome = outcome_of(run_apply())
  expect outcome == drawn.apply()
  expect whole_tree() == drawn.tree_now()
  expect log_model.is_log_of(log_lines(), drawn.turns_now())
  outcome
}

// Tries to abandon some batches, and compares each answer with the plain version's.
pub fn abandon_and_compare(edit drawn: History) {
  for number in drawn.draw_numbers() {
    run = run_abandon(number)
    if drawn.abandon(number) {
      expect run == abandoned(number)
    } else {
      expect run.exit_code == 2 and run.stdout == ""
    }
  }
}

// Gets partway through a history, with more in the feed that no run has seen.
pub fn begin_history(edit drawn: History) {
  for _ in 0..2 { drawn.publish_more() }
  _ = apply_and_compare(edit drawn)
  for _ in 0..3 { drawn.publish_more() }
  write_feed(drawn)
}

// Delivers all that's left, and sends each batch again if it's refused.
pub fn finish_history(edit drawn: History) {
  drawn.publish_all()
  loop {
    number = apply_and_compare(edit drawn).refused.last() else break
    drawn.resend(number)
  }
}
