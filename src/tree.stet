// The tree of articles on the disk. No call here follows a link.
import file_trees
import io
import system
import ./branches { Branch }
import ./changes { Change, Obstacle, Site }
import ./events { Event }

// Each folder on a path is looked up from where the path starts. So to visit them all, a deep path
// is taken this many names at a time.
const stride = 64

pub type Tree { pub readonly top: io.Folder }

pub fn Tree.new(take top: io.Folder) -> Tree { Tree { top } }

// Returns why the change would be skipped, if its turn came now.
pub fn Tree.obstacle(self, change: Change) -> Obstacle? {
  at_path = site(@top, change.path)
  at_target = if change.action is :move(to) { site(@top, to) } else { at_path }
  changes.obstacle(change.action, at_path, at_target)
}

// Whatever isn't a folder counts as an article, even a link.
fn site(top: io.Folder, branch: [Text]) -> Site {
  if branch.size > stride {
    return match site(top, branch[..stride]) {
      :folder => site(top.subfolder(branches.path(branch[..stride])), branch[stride..])
      :vacant => :vacant
      :article | :below_article => :below_article
    }
  }

  for depth in reverse 1..=branch.size {
    found = top.stat(branches.path(branch[..depth])) catch io.Error { reason: :link, .. } {
      return :below_article
    }

    nearest = found else continue
    if depth == branch.size {
      return if nearest.kind is :folder { :folder } else { :article }
    }

    return if nearest.kind is :folder { :vacant } else { :below_article }
  }

  :vacant
}

// Passes on what would happen to each article, if the change were made now. It mustn't have an
// obstacle.
pub fn Tree.each_event<E>(self, change: Change, handle: fn(Event) fails E) {
  path = change.path
  match change.action {
    :add(_) | :replace(_) =>
      handle(if @top.exists(branches.path(path)) { :replaced(path) } else { :added(path) })
    :move(to) => @each_article(path, from => handle(:moved(from, to + from[path.size..])))
    :remove => @each_article(path, article => handle(:withdrawn(article)))
  }
}

// Passes on each article at or below the branch, sorted name by name in byte order.
fn Tree.each_article<E>(self, branch: Branch, handle: fn(Branch) fails E) {
  if site(@top, branch) is not :folder { return handle(branch) }
  file_trees.walk_in(@top.subfolder(branches.path(branch)), entry => {
    match entry.event {
      :found(:folder) | :leaving(..) => {}
      :found(_) =>
        handle(branch + entry.relative_path.split('/').map(name => system.decode_file_name(name)))
      :failed(reason) => fail file_trees.error_at(entry, reason)
    }

    :enter
  })
}

// A change, and its own name in a folder outside the tree. That's where a new article comes from,
// and where whatever is removed goes.
pub data Job { change: Change, slot: Text }

pub spec fn are_independent(jobs: [Job]) -> Bool {
  every j in 0..jobs.size {
    every i in 0..j { changes.independent(jobs[i].change, jobs[j].change) }
  }
}

// Makes the changes, durably. None may have an obstacle, and no two may overlap. Each is a single
// rename, so a reader never sees half of one, and calling this again after a crash is safe.
pub fn Tree.carry_out(self, jobs: [Job], slots: io.Folder) {
  @make_target_folders(jobs)

  var altered = Set<Branch>()
  for job in jobs {
    if not @has_made(job, slots) { @rename(job, slots) }
    altered.add(parent(job.change.target()))
    altered.add(parent(job.change.path))
  }

  @top.sync_all(altered.map(folder => branches.path(folder)))
  slots.sync()
}

// The folders are synced first, or a power cut could lose one along with what was moved into it.
fn Tree.make_target_folders(self, jobs: [Job]) {
  var needed = Set<Branch>()
  for job in jobs {
    if job.change.action is :add(_) | :move(_) { needed.add(parent(job.change.target())) }
  }

  make_folders(@top, needed)
}

fn make_folders(top: io.Folder, needed: Set<Branch>) {
  var above = Set<Branch>(), deeper = Map<Branch, Set<Branch>>()
  for folder in needed {
    near = folder.first_items(stride)
    if not near.is_empty() { top.make_folders(branches.path(near), durable: false) }
    branches.add_parents(edit above, near)
    if folder.size > stride { deeper.get_or_insert(near, Set()).add(folder[stride..]) }
  }

  top.sync_all(above.map(folder => branches.path(folder)))
  for near, rest in deeper { make_folders(top.subfolder(branches.path(near)), rest) }
}

// Returns whether a change that had started has reached the tree, in which case its source is gone.
pub fn Tree.has_made(self, job: Job, slots: io.Folder) -> Bool {
  match job.change.action {
    :add(_) | :replace(_) => not slots.exists(job.slot)
    :move(_) | :remove => not @top.exists(branches.path(job.change.path))
  }
}

// Either end of a move can be the one that forbids it.
pub data DeniedMove { cause: io.Error, to: Text }

DeniedMove is Shown {
  fn text(self) -> Text { "{@cause.unquoted()}, in moving it to {@to}" }
}

// The system blames a rename's source for a denial, even if it was the target's folder that
// refused.
fn Tree.rename(self, job: Job, slots: io.Folder) {
  path = branches.path(job.change.path)
  match job.change.action {
    :add(_) | :replace(_) => slots.rename(job.slot, path, durable: false, into: @top) catch e {
      fail if e.reason is :denied { @top.error(path, :denied) } else { e }
    }
    :move(to) => @top.rename(path, branches.path(to), durable: false) catch e {
      if e.reason is :denied {
        fail DeniedMove { cause: e, to: @top.name_of(branches.path(to)) }
      }

      fail e
    }
    :remove => @top.rename(path, job.slot, durable: false, into: slots)
  }
}

fn parent(branch: Branch) -> [Text] { branch[..branch.size - 1] }
