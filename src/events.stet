// What can happen to an article, as the log tells it.
import json { Json }
import ./branches { Branch, quoted }
import ./changes { Change, Obstacle }

pub type Event =
  | added(Branch)
  | replaced(Branch)
  | moved(from: Branch, to: Branch)
  | withdrawn(Branch)
  | skipped(Change, Obstacle)

pub Event is Json

Event is Shown {
  fn text(self) -> Text {
    match self {
      :added(path) => "added {quoted(path)}"
      :replaced(path) => "replaced {quoted(path)}"
      :moved(from, to) => "moved {quoted(from)} {quoted(to)}"
      :withdrawn(path) => "withdrawn {quoted(path)}"
      :skipped(change, obstacle) => "skipped {change}: {obstacle.message}"
    }
  }
}
