// Follows the feed with inotify.
import file_watch { TreeWatch }
import io
import tasks
import ./feed

// A batch arrives as many files, so it's worth letting a burst of them end before looking.
const quiet_time = 500ms
const longest_burst = 30s

// Linux doesn't report that a link to the feed was changed, or that a folder above it was moved.
const path_check_interval = 2s

// Calls `catch_up` now, and again after anything arrives. It fails if the feed is removed.
pub fn follow<E>(feed_path: Path, catch_up: fn() fails E) {
  while not tasks.is_canceled() { follow_folder(feed_path, catch_up) }
}

// The same, for as long as the path leads to the folder that it does now.
fn follow_folder<E>(feed_path: Path, catch_up: fn() fails E) {
  folder = identify(feed_path)

  // The watch begins first, so that nothing can arrive unseen.
  var watch = file_watch.watch_tree_filtered(feed_path, [], is_ignored)
  catch_up()
  while not tasks.is_canceled() and identify(feed_path).is_same_file(folder) {
    match wait(edit watch, path_check_interval) {
      :quiet => {}
      :changed => {
        if wait_out_burst(edit watch) is :ended { return }
        catch_up()
      }
      :ended => return
    }
  }
}

fn identify(feed_path: Path) -> io.Stat {
  io.stat(feed_path) else fail io.error(feed_path, :missing)
}

type News = quiet | changed | ended

fn wait(edit watch: TreeWatch, limit: Duration) -> News {
  seen = tasks.limit_waits(limit, () => watch.next_skipping(is_ignored)) else return :quiet
  if seen.any(change => change.kind is :watch_ended) { :ended } else { :changed }
}

fn wait_out_burst(edit watch: TreeWatch) -> News {
  deadline = Clock.monotonic() + longest_burst
  loop {
    news = wait(edit watch, quiet_time)
    if news is not :changed or Clock.monotonic() >= deadline { return news }
  }
}

fn is_ignored(path: [u8], _is_folder: Bool) -> Bool { not feed.uses_name(path.cut('/').0) }
