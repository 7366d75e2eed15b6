// Databases that an older version of the program left.
import bytes { Bytes }
import sha256
import server/scenarios { CommandResult, power_loss, write_file }
import ../backlog { Digest, Progress }
import ../changes { Change }
import ../log_model
import ../main { with_database }
import ./disk { articles, damage, deliver, on_disk, take_out_of_feed, whole_tree }
import ./held_articles { held_copy, with_article_held }
import ./runs { log_lines, run_abandon, run_apply }

// A batch's progress, as it was saved before there was a log.
data OldProgress { progress: List<Progress> }

OldProgress is Bytes { is_saved = true }

// An older version has made batch 2's first change, and was killed after two of the next five.
fn with_old_database(scene: fn()) {
  with_database("", () => {
    deliver(2, "add done x\nadd made x\nremove gone\nadd new y\nadd kept z\nmove a b\nremove held")
    _ = run_apply()
    on_disk(top => {
      db = top.subfolder("db")
      db.make_folders("tree/a")
      for name in ["kept", "held", "a/1"] { db.save("tree/{name}", "base") }
      db.rename("state/batches/2/0", "tree/done")
      db.rename("state/batches/2/1", "tree/made")
      db.save("state/batches/2/2", "base")
      db.save("state/batches/2/progress", bytes.encode(OldProgress {
        progress: [:done, :started, :started, :started, :started, :started, :pending],
      }))
    })

    write_file("feed/index", "1 held\n")
    scene()
  })
}

test "whatever fails, an older database's log has just what changed since it was left"
    with scenarios {
  set_time_limit(300s)
  with_old_database(() => {
    before = whole_tree()
    expect log_lines("--after 0").is_empty()
    _ = simulate(() => run_apply())

    deliver(1, "")
    expect run_apply().exit_code == 0
    power_loss()
    expect log_model.leads_to(before, log_lines(), whole_tree())
    expect log_lines() == [
      "1 batch 2: added new",
      "2 batch 2: replaced kept",
      "3 batch 2: moved a/1 b/1",
      "4 batch 2: withdrawn held",
    ]
  })
}

// A batch's changes, as they were saved before their articles' checksums were.
data OldChanges { fingerprint: Digest, changes: List<Change> }

OldChanges is Bytes { is_saved = true }

test "an article that an older version was holding goes in, and is taken from the feed if it's gone"
    with scenarios {
  with_article_held(() => {
    listed = changes.parse("replace z new")
    sums = concat([sha256.sha256("replace z new"), "changes\n", sha256.sha256("new"), "new\n"])
    saved = OldChanges { fingerprint: sha256.sha256(sums), changes: listed }
    write_file("db/state/batches/2/changes", bytes.encode(saved))
    if each(true, false) { damage(held_copy, :gone) } else { take_out_of_feed(2) }

    _ = run_abandon(1)
    expect run_apply() == CommandResult { stdout: "batch 2: 1 applied, 0 skipped, 0 held\n" }
    expect articles() == "z=new"
  })
}
