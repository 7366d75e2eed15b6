// `log` and `trim`.
import server/scenarios {
  CommandResult, check_all_or_nothing, check_concurrent, power_loss, run_command, write_file,
}
import ../log_model
import ../main { with_database }
import ./disk { articles, database_files, deliver, whole_tree }
import ./drawn { with_history, write_feed }
import ./runs { log_lines, run_apply, run_at_once }

const early_entries: List<Text> = [
  "1 batch 1: added cell/1.xml",
  "2 batch 1: replaced cell/1.xml",
  "3 batch 1: moved cell/1.xml cell/2.xml",
  "4 batch 1: skipped replace cell/1.xml: nothing is there",
  "5 batch 3: withdrawn 'old/a b.xml'",
  "6 batch 3: withdrawn old/c.xml",
]

const late_entries: List<Text> = [
  "7 batch 2: withdrawn lancet/1.xml",
  "8 batch 3: moved lancet/2.xml archive/lancet/2.xml",
  "9 batch 3: moved lancet/2020/9.xml archive/lancet/2020/9.xml",
  "10 batch 3: moved lancet/2020.xml archive/lancet/2020.xml",
]

// Batches 1 and 3 have been applied to a baseline. Batch 2, which holds a move, is in the feed.
fn with_early_entries(scene: fn()) {
  with_database("2 lancet/1.xml\n", () => {
    for name in ["1", "2", "2020/9", "2020"] { write_file("db/tree/lancet/{name}.xml", "base") }
    for name in ["a b", "c"] { write_file("db/tree/old/{name}.xml", "base") }
    deliver(
      1,
      "add cell/1.xml a\nadd cell/1.xml b\nmove cell/1.xml cell/2.xml\nreplace cell/1.xml a",
    )
    deliver(3, "move lancet archive/lancet\nremove old")
    expect run_apply().stdout.lines() == [
      "batch 1: received",
      "batch 3: received",
      "batch 1: skipped replace cell/1.xml: nothing is there",
      "batch 1: 3 applied, 1 skipped, 0 held",
      "batch 3: 1 applied, 0 skipped, 1 held",
    ]
    deliver(2, "remove lancet/1.xml")
    scene()
  })
}

test "the log says what happened to each article, and nothing yet of a held change" with scenarios {
  with_early_entries(() => {
    expect log_lines() == early_entries
    expect run_apply().stdout.lines() == [
      "batch 2: received",
      "batch 2: 1 applied, 0 skipped, 0 held",
      "batch 3: 1 applied, 0 skipped, 0 held",
    ]

    expect run_apply() == CommandResult {}
    before = database_files()
    all = early_entries + late_entries
    expect log_lines() == all
    for seen in 0..=10 { expect log_lines("--after {seen}") == all[seen..] }
    expect database_files() == before
  })
}

fn past_end(last: Int) -> CommandResult {
  CommandResult {
    exit_code: 2,
    stderr: "backfill: that's past the last number that the log has given out, which is {last}\n",
  }
}

test "a reader can't start past the last number given out" with scenarios {
  with_database("", () => {
    expect log_lines(each("", "--after 0")).is_empty()
    expect run_command("log db --after 1") == past_end(0)

    deliver(1, "add a/1 first")
    _ = run_apply()
    expect run_command("log db --after {each(2, Int.max_value())}") == past_end(1)
    expect run_command("log feed").stderr.contains("feed: not a database")
  })
}

test "an entry is one line, whatever a baseline's name contains" with scenarios {
  with_database("", () => {
    write_file("db/tree/a/x\n2 batch 1: added y", "base")
    deliver(1, "remove a")
    _ = run_apply()
    expect log_lines() == [`1 batch 1: withdrawn $'a/x\x0a2 batch 1: added y'`]
  })
}

// This asks nothing of the plain version, which could share a mistake in the rules.
test "a reader that replays each run's entries has exactly the tree's articles" (seed: u64)
    with scenarios {
  set_time_limit(120s)
  with_history(seed, (edit drawn) => {
    var seen = 0
    for run in 0..5 {
      if run < 4 { drawn.publish_more() } else { drawn.publish_all() }
      write_feed(drawn)
      before = whole_tree()
      _ = run_apply()
      lines = log_lines("--after {seen}")
      expect log_model.leads_to(before, lines, whole_tree())
      seen += lines.size
    }
  })
}

test "whatever fails, a printed entry stays, and its change is in the tree for good"
    with scenarios {
  set_time_limit(300s)
  with_database("", () => {
    write_file("db/tree/old/1", "base")
    deliver(1, "remove old\nremove old\nadd new/1 first\nreplace never x")
    deliver(2, "remove never")
    _ = simulate(() => run_apply())
    printed = log_lines()
    power_loss()
    expect log_lines() == printed
    expect printed.is_empty() or articles() == "new/1=first"

    expect run_apply().exit_code == 0
    expect log_lines().starts_with(printed)
      and log_lines() == [
        "1 batch 1: withdrawn old/1",
        "2 batch 1: added new/1",
        "3 batch 1: skipped replace never: nothing is there",
        "4 batch 1: skipped remove old: nothing is there",
        "5 batch 2: skipped remove never: nothing is there",
      ]
  })
}

fn numbers_for(options: Str) -> Text { log_lines(options).map(line => line.cut(' ').0).join(" ") }

test "a path picks the entries at or below it, under their own numbers" with scenarios {
  with_early_entries(() => {
    deliver(4, "move lancet/1.xml -x\nadd cell/2.xml/below lancet")
    _ = run_apply()
    expect log_lines("--path archive/lancet/2020") == [late_entries[2]]
    expect numbers_for("--path lancet/2020/") == "9"
    expect numbers_for("--path lancet") == "7 8 9 10 11"
    expect numbers_for("--path lancet --after 9") == "10 11"
    expect numbers_for("--path cell/1.xml") == "1 2 3 4"
    expect numbers_for("--path cell/2.xml") == "3 12"
    expect numbers_for("--path 'old/a b.xml'") == "5"
    expect numbers_for("--path -x") == "11"
    expect log_lines("--path {each("lance", "old/c.xml/below", "2020")}").is_empty()
    expect log_lines("--path .") == log_lines()
  })
}

test "if an option is given twice, the last counts" with scenarios {
  with_early_entries(() => {
    expect numbers_for("--after 5 --after 3") == "4 5 6"
    expect numbers_for("--path cell --path old") == "5 6"
  })
}

test "a path that can't be in the tree is refused" with scenarios {
  with_database("", () => {
    expect run_command("log db --path={each("", "/a", "a//b", "./a", "a/../b")}") == CommandResult {
      exit_code: 2,
      stderr: "backfill: --path has to be a path in the tree, such as a/b (see --help)\n",
    }
  })
}

fn trimmed_through(number: Int) -> CommandResult {
  CommandResult { exit_code: 2, stderr: "backfill: the log was trimmed through entry {number}\n" }
}

test "a trim forgets entries, and a reader that needs one is told" with scenarios {
  with_early_entries(() => {
    _ = run_apply()
    expect run_command("trim db 6") == CommandResult {}
    expect log_lines(each("", "--after 6")) == late_entries
    expect log_lines("--path archive/lancet/2020") == [late_entries[2]]
    expect run_command("log db --after 5") == trimmed_through(6)
    expect run_command("log db --after 0 --path elsewhere") == trimmed_through(6)

    before = database_files()
    expect not before.any((_, contents) => contents.contains("c.xml"))
    for through in [0, 5, 6] { expect run_command("trim db {through}") == CommandResult {} }
    expect run_command("trim db 11") == past_end(10)
    expect database_files() == before
  })
}

test "numbers go on from where they were, even if all the entries were trimmed" with scenarios {
  with_early_entries(() => {
    expect run_command("trim db 6") == CommandResult {}
    expect log_lines(each("", "--after 6")).is_empty()
    _ = run_apply()
    expect log_lines() == late_entries
  })
}

test "a log is trimmed whole or not at all" with scenarios {
  set_time_limit(120s)
  with_early_entries(() => check_all_or_nothing("trim db 4", reads: ["log db", "log db --after 3"]))
}

test "a trim after a failed run loses none of the entries that were still to come" with scenarios {
  set_time_limit(300s)
  with_early_entries(() => {
    _ = simulate(() => run_apply())
    expect run_command("trim db 5") == CommandResult {}
    power_loss()
    expect run_apply().exit_code == 0
    expect log_lines() == early_entries[5..] + late_entries
  })
}

test "a trim beside another run acts as if one ran after the other" with scenarios {
  set_time_limit(300s)
  with_early_entries(() => {
    other = each("apply db feed", "log db", "log db --after 2", "trim db 5")
    (first, second) = each(("trim db 4", other), (other, "trim db 4"))
    check_concurrent(first, second, reads: ["log db"])
  })
}

test "whatever fails beside two runs and a trim, a reader gets each entry once or is told"
    with scenarios {
  set_time_limit(300s)
  with_early_entries(() => {
    all = early_entries + late_entries
    commands: List<Text> = ["apply db feed", "log db --after 6", "trim db 7", "apply db feed"]
    runs = simulate(() => run_at_once(commands))
    printed = runs[1].stdout.lines().map(line => "{line}")
    expect late_entries.starts_with(printed)

    power_loss()
    expect run_apply().exit_code == 0
    rest = run_command("log db --after {6 + printed.size}")
    if log_lines() == all {
      expect runs[2].exit_code != 0
    } else {
      expect log_lines() == all[7..]
      if printed.is_empty() {
        expect rest == trimmed_through(7)
        return
      }
    }

    expect printed + rest.stdout.lines().map(line => "{line}") == late_entries
  })
}
