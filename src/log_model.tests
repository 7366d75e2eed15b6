// A slow, plain version of the log, for the tests. It uses none of the program's code.
import ./model { Edit, any_overlap, is_inside }

// One change's paths, and its entries without their numbers.
pub data Turn { paths: List<Text>, entries: List<Text> }

// Returns the turn of each numbered edit, if they're made in this order.
pub fn turns(baseline: [Edit], made: [(Int, Edit)]) -> List<Turn> {
  List.filled_by(made.size, at => {
    (number, step) = made[at]
    tree = by_path(model.tree_after(baseline + made[..at].map(earlier => earlier.1)))
    Turn {
      paths: step.paths(),
      entries: events(tree, step).map(event => "batch {number}: {event}"),
    }
  })
}

fn by_path(listed: [Text]) -> Map<Text, Text> {
  Map.of(listed, entry => {
    (path, some(what)) = entry.cut('=') else panic("each entry says what's there")
    (path, what)
  })
}

fn events(tree: Map<Text, Text>, step: Edit) -> List<Text> {
  if skip_reason(tree, step) is some(reason) { return ["skipped {step.summary()}: {reason}"] }

  affected = articles(tree)
    .keys()
    .filter(path => is_inside(path, step.paths()[0]))
    .sorted_by(path => path.split('/').list())
  match step {
    :add(path, _) if not tree.has(path) => ["added {path}"]
    :add(path, _) | :replace(path, _) => ["replaced {path}"]
    :move(from, to) => affected.map(path => "moved {path} {to}{path[from.size..]}")
    :remove(_) => affected.map(path => "withdrawn {path}")
  }
}

fn skip_reason(tree: Map<Text, Text>, step: Edit) -> Text? {
  paths = step.paths()
  (path, target) = (paths[0], paths[paths.size - 1])
  if step is not :add(_, _) and not tree.has(path) { return "nothing is there" }
  if step is :add(_, _) | :replace(_, _) and tree.get(path) == model.folder {
    return "a folder is there"
  }

  if step is :move(_, _) and tree.has(target) { return "its new name is taken" }
  if articles(tree).any((other, _) => other != target and is_inside(target, other)) {
    return "an article is where a folder has to be"
  }

  none
}

fn articles(take tree: Map<Text, Text>) -> Map<Text, Text> {
  tree.retain((_, what) => what != model.folder)
  tree
}

// Returns whether the lines are these turns' entries, numbered from 1. Each turn's have to be
// together, and turns that overlap have to keep their order.
pub fn is_log_of(lines: [Text], expected: [Turn]) -> Bool {
  var left = expected.filter(turn => not turn.entries.is_empty()), done = 0
  while not left.is_empty() {
    candidates = List.filled_by(left.size, at => at)
    next = candidates.find_where(at => {
      numbered = List.filled_by(left[at].entries.size, i => "{done + i + 1} {left[at].entries[i]}")
      lines[done..].starts_with(numbered)
        and not left[..at].any(earlier => any_overlap(earlier.paths, left[at].paths))
    }) else return false

    done += left.remove(next).entries.size
  }

  done == lines.size
}

const rewritten = "(anything)"

// Follows the lines as a search index would, knowing nothing of the rules for changes. Returns
// whether each of them makes sense, and they lead from one tree's articles to the other's.
pub fn leads_to(before: [Text], lines: [Text], after: [Text]) -> Bool {
  var known = articles(by_path(before))
  for line in lines {
    match line.words().list()[3..] {
      ["added", path] if not known.has(path) => known[path] = rewritten
      ["replaced", path] if known.has(path) => known[path] = rewritten
      ["moved", from, to] if not known.has(to) => {
        contents = known.swap_remove(from) else return false
        known[to] = contents
      }
      ["withdrawn", path] if known.has(path) => _ = known.swap_remove(path)
      ["skipped", ..] => {}
      else => return false
    }
  }

  found = articles(by_path(after))
  known.size == found.size
    and found.all((path, contents) => known.get(path) == contents or known.get(path) == rewritten)
}
