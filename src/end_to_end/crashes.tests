// Runs of `apply` that are killed, lose power, meet a failing disk or overlap. The tests of other
// subjects, such as the log, have their own failures.
import server/scenarios { CommandResult, check_concurrent, power_loss }
import ../log_model
import ../main { with_database }
import ./disk { deliver, whole_tree }
import ./drawn { begin_history, finish_history, with_history, write_feed }
import ./runs { log_lines, outcome_of, run_apply, run_status }

// Batch 3 swaps two folders, which goes wrong if any of its moves is lost or repeated.
fn with_swap_held(scene: fn()) {
  with_database("2 a/1\n", () => {
    deliver(1, "add a/1 one\nadd b/1 two\nadd c/1 gone")
    deliver(3, "move a x/y\nmove b a\nmove x/y b\nremove c\nadd c/2 back\nreplace b/1 last")
    scene()
  })
}

const swap_held: List<Text> = [
  "a/1=one", "a=(folder)", "b/1=two", "b=(folder)", "c/2=back", "c=(folder)",
]

const swap_done: List<Text> = [
  "a/1=two", "a=(folder)", "b/1=last", "b/2=late", "b=(folder)", "c/2=back", "c=(folder)",
  "x=(folder)",
]

const swap_entries: List<Text> = [
  "1 batch 1: added a/1",
  "2 batch 1: added b/1",
  "3 batch 1: added c/1",
  "4 batch 3: withdrawn c/1",
  "5 batch 3: added c/2",
  "6 batch 2: added a/2",
  "7 batch 3: moved a/1 x/y/1",
  "8 batch 3: moved a/2 x/y/2",
  "9 batch 3: moved b/1 a/1",
  "10 batch 3: moved x/y/1 b/1",
  "11 batch 3: moved x/y/2 b/2",
  "12 batch 3: replaced b/1",
]

test "whatever fails while changes go ahead, the next run finishes the job" with scenarios {
  set_time_limit(300s)
  with_swap_held(() => {
    _ = simulate(() => run_apply())
    expect run_apply().exit_code == 0
    power_loss()
    expect whole_tree() == swap_held
    expect log_lines() == swap_entries[..5]
    expect run_apply() == CommandResult {}
  })
}

test "whatever fails while a gap is filled, and in the run after, each change is made once"
    with scenarios {
  set_time_limit(300s)
  with_swap_held(() => {
    _ = run_apply()
    deliver(2, "add a/2 late")
    simulate(() => for _ in 0..2 { _ = run_apply() })
    expect run_apply().exit_code == 0
    power_loss()
    expect whole_tree() == swap_done
    expect log_lines() == swap_entries
    expect run_status() == CommandResult { stdout: "complete through batch 3\n" }
  })
}

test "a crash doesn't let a batch slip in under a change that went ahead" with scenarios {
  set_time_limit(300s)
  with_database("2 elsewhere\n", () => {
    deliver(1, "add a/1 one")
    _ = run_apply()
    deliver(3, "move a b")
    _ = simulate(() => run_apply())

    // It's taken only if the move hadn't begun.
    deliver(2, "remove a/1")
    if run_apply().exit_code == 0 {
      expect whole_tree() == ["b=(folder)"]
    } else {
      expect whole_tree() == ["b/1=one", "b=(folder)"]
      expect run_status().stdout.contains("batch 2 is missing")
    }
  })
}

test "whatever fails in a run on drawn batches, the next one leaves what it should have" (seed: u64)
    with scenarios {
  set_time_limit(300s)
  with_history(seed, (edit drawn) => {
    begin_history(edit drawn)
    failed = simulate(() => run_apply())

    // A batch that couldn't be read was missing to that run, so it's missing to the next one too.
    for number in outcome_of(failed).refused { drawn.take_out_of_feed(number) }
    write_feed(drawn)

    expected = drawn.apply()
    again = outcome_of(run_apply())
    expect again.exit_code == expected.exit_code and again.refused == expected.refused
    power_loss()
    expect whole_tree() == drawn.tree_now()
    expect run_status().stdout == drawn.status()
    expect log_model.is_log_of(log_lines(), drawn.turns_now())

    finish_history(edit drawn)
    expect whole_tree() == drawn.tree_in_order()
  })
}

test "if the feed moves on after a failed run, the tree still ends up as it would in order" (
  seed: u64,
) with scenarios {
  set_time_limit(300s)
  with_history(seed, (edit drawn) => {
    begin_history(edit drawn)
    _ = simulate(() => run_apply())

    drawn.publish_more()
    drawn.publish_all()
    write_feed(drawn)
    for number in outcome_of(run_apply()).refused { drawn.resend_cautiously(number) }
    write_feed(drawn)
    expect run_apply().exit_code == 0

    power_loss()
    expect whole_tree() == drawn.tree_in_order()
    expect run_status().stdout.lines().size == 1
    expect log_model.is_log_of(log_lines(), drawn.turns_in_order())
  })
}

test "two runs at once act as if one ran after the other" with scenarios {
  set_time_limit(300s)
  with_database("1 a\n", () => {
    deliver(2, "move a b\nadd c/1 new\nmove c d")
    check_concurrent("apply db feed", each("apply db feed", "status db feed", "log db"), reads: [
      "status db feed",
      "log db",
    ])
  })
}
