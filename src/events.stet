// What can happen to an article, as the log tells it.
import json { Json }
import ./branches { Branch, quoted }
import ./changes { Change, Obstacle }

pub type Event =
  | added(Branch)
  | replaced(Branch)
  | moved(from: Branch, to: Branch)
  | withdrawn(Branch)
  | skipped(Change, Obstacle)

pub Event is Json

Event is Shown {
  fn text(self) -> Text {
    match self {
      :added(path) => "added {quoted(path)}"
      :replaced(path) => "replaced {quoted(path)}"
      :moved(from, to) => "moved {quoted(from)} {quoted(to)}"
      :withdrawn(path) => "withdrawn {quoted(path)}"
      :skipped(change, obstacle) => "skipped {change}: {obstacle.message}"
    }
  }
}

// Returns whether one of the event's paths is at or below the branch.
pub fn Event.touches(self, branch: Branch) -> Bool {
  match self {
    :added(path) | :replaced(path) | :withdrawn(path) => path.starts_with(branch)
    :moved(from, to) => from.starts_with(branch) or to.starts_with(branch)
    :skipped(change, _) => change.path.starts_with(branch) or change.target().starts_with(branch)
  }
}
