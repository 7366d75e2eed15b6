// `watch`.
import file_details
import server/scenarios {
  CommandResult, becomes_true, main_host, run_command, start_command, write_file,
}
import ../main { with_database }
import ../publisher { batch_files }
import ./disk { articles, deliver, deliver_to, on_disk }
import ./runs { abandoned, log_lines, run_abandon, run_apply, run_status }

test "a watcher applies each batch as it arrives, and lets the status be read" with scenarios {
  with_database("", () => {
    deliver(1, "add a/1 first")
    watcher = start_command("watch db feed")
    expect becomes_true(5s, () => articles() == "a/1=first")

    deliver(3, "add b/1 third\nremove a/1")
    expect becomes_true(5s, () => watcher.stdout().contains("batch 3: received"))
    write_file("feed/index", "2 a\n")
    expect becomes_true(5s, () => articles() == "a/1=first b/1=third")
    expect run_status().stdout.contains("batch 2 is missing, and blocks 1 change")

    // This one comes slowly, with its checksums first.
    for (name, contents) in batch_files("add a/1 second\nadd a/2 second").reversed() {
      write_file("feed/2/{name}", contents)
      scenarios.wait(5s)
    }

    expect articles() == "a/2=second b/1=third"
    expect log_lines("--after 2")
      == ["3 batch 2: replaced a/1", "4 batch 2: added a/2", "5 batch 3: withdrawn a/1"]
    expect watcher.exit_code() is none
    watcher.signal(:term)
    expect watcher.wait_for_exit(5s) is not none
  })
}

test "a watcher lets a batch be abandoned, and goes on without it in its next pass" with scenarios {
  with_database("", () => {
    deliver(2, "add a/1 first")
    watcher = start_command("watch db feed")
    expect becomes_true(5s, () => watcher.stdout().contains("batch 2: received"))
    expect run_abandon(1) == abandoned(1)

    deliver(3, "add a/2 second")
    expect becomes_true(5s, () => articles() == "a/1=first a/2=second")
    deliver(1, "add a/3 late")
    expect becomes_true(5s, () => articles() == "a/1=first a/2=second a/3=late")
    watcher.signal(:term)
    expect watcher.wait_for_exit(5s) is not none
  })
}

test "a watcher stops if it can't watch each folder, even those of received batches"
    with scenarios {
  with_database("", () => {
    for number in 1..=3 { deliver(number, "") }
    _ = run_apply()
    main_host().edit_disk(disk => { disk.max_watches = 3 })
    expect run_command("watch db feed")
      == CommandResult { exit_code: 2, stderr: "backfill: feed: too many files are open\n" }
  })
}

// The names on the way to a feed at site/current/feed, where `current` is a link to `monday`.
table FeedName | path: Str {
  top          | "site"
  link         | "site/current"
  linked       | "site/monday"
  feed         | "site/monday/feed"
}

// Makes whatever is missing on the way to that feed, and delivers a batch to it.
fn deliver_by_link(number: Int, changes: Str, folder: Str) {
  deliver_to("site/{folder}/feed/{number}", changes)
  on_disk(top => {
    top.remove("site/current")
    file_details.make_symlink_below(top, "site/current", folder)
  })
}

test "whichever name on the way to its feed changes, a watcher follows it or stops" with scenarios {
  with_database("", () => {
    deliver_by_link(1, "add a/1 retracted", "monday")
    watcher = start_command("watch db site/current/feed")
    expect becomes_true(5s, () => articles() == "a/1=retracted")
    scenarios.wait(each(0s, 1h))

    name = each(FeedName.all)
    on_disk(top => top.rename(name.path, "aside"))

    // If the feed itself is moved, the watcher hears of it at once, before it can be replaced.
    is_replaced = name is not :feed and each(true, false)
    if is_replaced {
      deliver_by_link(2, "remove a/1", if name is :link { "tuesday" } else { "monday" })
      expect becomes_true(5s, () => articles() == "")
      expect watcher.exit_code() is none
    } else {
      expect watcher.wait_for_exit(5s) == 2
      expect watcher.stderr() == "backfill: site/current/feed: no such file or folder\n"
    }
  })
}
