// The four kinds of change that a batch can hold, and when each of them takes effect.
import bytes { Bytes }
import json { Json }
import shlex
import ./branches { Branch, leads_down, overlap }

// `file` names the article's contents, inside the batch's folder.
pub type Action = add(file: Branch) | replace(file: Branch) | move(to: Branch) | remove

pub data Change { path: Branch, action: Action }

pub Change is Bytes
pub Change is Json

// Returns where the change leaves its article or folder. Only a move's differs from its path.
pub fn Change.target(self) -> read Branch {
  if @action is :move(to) { to } else { @path }
}

// Returns the branches that the change looks at and may alter.
pub fn Change.branches(self) -> List<Branch> {
  claim every branch: Branch {
    result.has(branch) == (branch == @path or branch == @target())
  }

  if @action is :move(to) { [@path, to] } else { [@path] }
}

// Passes on the same branches without copying them, for a loop over millions of changes.
pub fn Change.each_branch(self, handle: fn(Branch)) {
  handle(@path)
  if @action is :move(to) { handle(to) }
}

pub spec fn avoids(change: Change, branch: [Text]) -> Bool {
  not overlap(change.path, branch) and not overlap(change.target(), branch)
}

// Neither change can see what the other does.
pub spec fn independent(a: Change, b: Change) -> Bool {
  avoids(a, b.path) and avoids(a, b.target())
}

pub fn Change.file(self) -> read Branch? {
  match @action {
    :add(file) | :replace(file) => file
    :move(_) | :remove => none
  }
}

Change is Shown {
  fn text(self) -> Text {
    path = branches.quoted(@path)
    match @action {
      :add(_) => "add {path}"
      :replace(_) => "replace {path}"
      :move(to) => "move {path} {branches.quoted(to)}"
      :remove => "remove {path}"
    }
  }
}

// What a tree has at some path. Nothing can be put at a path that has an article above it.
pub type Site = vacant | article | folder | below_article

pub table Obstacle | message: Str {
  absent           | "nothing is there"
  is_folder        | "a folder is there"
  target_taken     | "its new name is taken"
  below_article    | "an article is where a folder has to be"
}

// Returns why a change is skipped, given what's at its path and at its target when its turn comes.
pub table obstacle(action: Action, at_path: Site, at_target: Site) -> Obstacle? {
  :add(_) or :replace(_) | :folder                   | _                   => :is_folder
  :add(_)                | :below_article            | _                   => :below_article
  :add(_)                | _                         | _                   => none
  _                      | :vacant or :below_article | _                   => :absent
  :move(_)               | _                         | :article or :folder => :target_taken
  :move(_)               | _                         | :below_article      => :below_article
  _                      | _                         | _                   => none
}

// Only an add does anything at a vacant path, so a replace can't revive a withdrawn article.
claim every action: Action, at_target: Site {
  obstacle(action, :vacant, at_target) is not none or action is :add(_)
}

// A move never destroys what's at its new name.
claim every to: Branch, at_path: Site, at_target: Site {
  obstacle(:move(to), at_path, at_target) is not none or at_target is :vacant
}

pub table Mistake | message: Str {
  open_quote      | "a quote isn't closed"
  bad_escape      | "an escape isn't valid, or isn't UTF-8, in which case write the byte itself"
  last_backslash  | "the last backslash has nothing to escape"
  not_a_change    | "expected add PATH FILE, replace PATH FILE, move FROM TO or remove PATH"
  not_a_number    | "expected a batch's number"
  bad_path        | "a path isn't valid"
  into_itself     | "one path of a move contains the other"
  unfinished      | "a line break is missing, so more may be on its way"
}

pub data BadLine { number: Int, mistake: Mistake }

BadLine is Shown {
  fn text(self) -> Text { "line {@number}: {@mistake.message}" }
}

// Passes on the words of each line, apart from blank lines and comments.
pub fn each_line(text: Str, handle: fn([Text]) fails Mistake) {
  for at, line in text.lines() {
    {
      words = shlex.split(line, skip_comments: true) else fail why_unsplit(line)
      if not words.is_empty() { handle(words) }
    } catch mistake {
      fail BadLine { number: at + 1, mistake }
    }
  }
}

// shlex doesn't say why it can't split a line, so this sees which repair lets it.
fn why_unsplit(line: Str) -> Mistake {
  ended = "{line}a"
  if shlex.split(ended, skip_comments: true) is not none { return :last_backslash }

  // This leaves the quotes as they are, and turns each escape that could be bad into \a.
  tamed = ended.bytes.map(byte => if byte.is_letter() or byte.is_digit() { 'a' } else { byte })
  if shlex.split(tamed.utf8_lossy(), skip_comments: true) is none {
    :open_quote
  } else {
    :bad_escape
  }
}

spec fn is_below_top(branch: [Text]) -> Bool { branch.size > 0 and leads_down(branch) }

// The change stays inside the tree and its batch's folder, and doesn't move anything into itself.
pub spec fn Change.is_well_formed(self) -> Bool {
  is_below_top(@path) and match @action {
    :add(file) | :replace(file) => is_below_top(file)
    :move(to) => is_below_top(to) and not overlap(@path, to)
    :remove => true
  }
}

// Reads a batch's list of changes.
pub fn parse(text: Str) -> List<Change> {
  claim if succeeds {
    every change in result { change.is_well_formed() }
  }

  var changes = List<Change>()
  each_line(text, words => changes.push(parse_change(words)))
  changes
}

fn parse_change(words: [Text]) -> Change {
  match words {
    ["add", path, file] => Change { path: parse_path(path), action: :add(parse_path(file)) }
    ["replace", path, file] => Change { path: parse_path(path), action: :replace(parse_path(file)) }
    ["move", from, to] => parse_move(parse_path(from), parse_path(to))
    ["remove", path] => Change { path: parse_path(path), action: :remove }
    else => fail Mistake.not_a_change
  }
}

fn parse_move(from: Branch, to: Branch) -> Change {
  if from.starts_with(to) or to.starts_with(from) { fail Mistake.into_itself }
  Change { path: from, action: :move(to) }
}

// A change can name anything in the tree, but not the tree itself.
fn parse_path(word: Str) -> Branch {
  branch = branches.parse(word) else fail Mistake.bad_path
  if branch.is_empty() { fail Mistake.bad_path }
  branch
}
