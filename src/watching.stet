// Follows the feed with inotify.
import file_watch { TreeWatch }
import io
import tasks
import ./feed

// A batch arrives as many files, so it's worth letting a burst of them end before looking.
const quiet_time = 500ms
const longest_burst = 30s

// Calls `catch_up` now, and again after anything arrives. It fails if the feed is removed.
pub fn follow<E>(feed_path: Path, catch_up: fn() fails E) {
  // The watch begins first, so that nothing can arrive unseen.
  var watch = file_watch.watch_tree_filtered(feed_path, [], is_ignored)
  loop {
    catch_up()
    if not wait_for_change(edit watch, feed_path) { return }

    deadline = Clock.monotonic() + longest_burst
    while Clock.monotonic() < deadline {
      if not tasks.limit_waits(quiet_time, () => wait_for_change(edit watch, feed_path)) { break }
    }
  }
}

// Returns false if the wait was canceled or ran out of time.
fn wait_for_change(edit watch: TreeWatch, feed_path: Path) -> Bool {
  seen = watch.next_skipping(is_ignored) else return false
  if seen.any(change => change.kind is :watch_ended) { fail io.error(feed_path, :missing) }
  true
}

fn is_ignored(path: [u8], _is_folder: Bool) -> Bool { not feed.uses_name(path.cut('/').0) }
