// A copy of a database that shares its files through hard links.
import file_details
import random
import server/scenarios { power_loss, run_command }
import ../main { with_database }
import ./disk { deliver, deliver_to, files_in, held_copies, on_disk }
import ./drawn { begin_history, with_history, write_feed }
import ./runs { log_lines, run_apply, run_at_once }

// Does what `cp -al db trial` does.
fn link_database() {
  on_disk(top => {
    top.make_folders("trial")
    for entry in top.walk("db", _ => true) {
      if entry.stat.kind is :folder {
        top.make_folders("trial/{entry.name}")
      } else {
        file_details.make_hard_link_in(top, "db/{entry.name}", "trial/{entry.name}")
      }
    }

    top.sync_tree()
  })
}

test "a hard-linked copy has a log of its own" with scenarios {
  with_database("", () => {
    deliver(1, "add a f")
    _ = run_apply()
    link_database()
    deliver(2, "add b f")
    _ = run_apply()
    deliver(2, "add c f")
    expect run_command("apply trial feed").exit_code == 0

    expect log_lines() == ["1 batch 1: added a", "2 batch 2: added b"]
    expect run_command("log trial").stdout == "1 batch 1: added a\n2 batch 2: added c\n"
  })
}

test "whatever is run on a database, and whatever fails, no byte of a hard-linked copy changes" (
  seed: u64,
) with scenarios {
  set_time_limit(300s)
  with_history(seed, (edit drawn) => {
    var rng = random.new(seed)
    begin_history(edit drawn)
    is_copied_first = rng.below(2) == 0
    if not is_copied_first { _ = simulate(() => run_apply()) }
    power_loss()
    link_database()
    copied = files_in("trial")

    if is_copied_first { _ = simulate(() => run_apply()) }
    for _ in 0..3 {
      drawn.publish_more()
      write_feed(drawn)
      commands: List<Text> = [
        "init db --first {drawn.first}",
        "trim db 1",
        "abandon db {drawn.first}",
      ]
      _ = run_command(commands[rng.below(commands.size)])
      for path in held_copies() {
        if rng.below(4) == 0 { on_disk(top => top.remove(path)) }
      }

      _ = run_apply()
      expect files_in("trial") == copied
    }
  })
}

test "a database and its hard-linked copy go their own ways, even at once and whatever fails"
    with scenarios {
  set_time_limit(300s)
  with_database("", () => {
    deliver(1, "add a f")
    _ = run_apply()
    link_database()
    deliver(2, "add b f")
    deliver_to("other/2", "remove a")

    commands: List<Text> = ["apply db feed", "apply trial other"]
    _ = simulate(() => run_at_once(commands))
    power_loss()
    for command in commands { expect run_command(command).exit_code == 0 }
    expect log_lines() == ["1 batch 1: added a", "2 batch 2: added b"]
    expect run_command("log trial").stdout == "1 batch 1: added a\n2 batch 2: withdrawn a\n"
    expect files_in("db/tree").keys() == ["a", "b"] and files_in("trial/tree").is_empty()
  })
}
