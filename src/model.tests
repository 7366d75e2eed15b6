// A slow, plain version of the spec, for the tests. It uses none of the program's code.
import random

pub type Edit = add(Text, Text) | replace(Text, Text) | move(Text, Text) | remove(Text)

pub fn Edit.paths(self) -> List<Text> {
  match self {
    :add(path, _) | :replace(path, _) | :remove(path) => [path]
    :move(from, to) => [from, to]
  }
}

pub fn Edit.line(self) -> Text {
  match self {
    :add(path, file) => "add {path} {file}"
    :replace(path, file) => "replace {path} {file}"
    :move(from, to) => "move {from} {to}"
    :remove(path) => "remove {path}"
  }
}

// The line without its file, as the status shows it.
pub fn Edit.summary(self) -> Text { "{@line().cut(' ').0} {@paths().join(" ")}" }

pub fn is_inside(path: Str, outer: Str) -> Bool {
  outer == "." or "{path}/".starts_with("{outer}/")
}

pub fn any_overlap(first: [Text], second: [Text]) -> Bool {
  first.any(a => second.any(b => is_inside(a, b) or is_inside(b, a)))
}

pub const folder = "(folder)"

// Returns each path of the tree that these edits make, and what's there.
pub fn tree_after(edits: [Edit]) -> List<Text> {
  var tree = Map<Text, Text>()
  for step in edits {
    match step {
      :add(path, file) => if tree.get(path) != folder and make_parents(edit tree, path) {
        tree[path] = file
      }
      :replace(path, file) => if tree.has(path) and tree[path] != folder { tree[path] = file }
      :remove(path) => tree.retain((other, _) => not is_inside(other, path))
      :move(from, to) => if tree.has(from) and not tree.has(to) and make_parents(edit tree, to) {
        tree = Map.of_pairs(
          tree.map(
            (path, what) => (
              if is_inside(path, from) { "{to}{path[from.size..]}" } else { path },
              what,
            )
          )
        )
      }
    }
  }

  tree.map((path, what) => "{path}={what}").sorted()
}

// Returns false if an article is in the way.
fn make_parents(edit tree: Map<Text, Text>, path: Str) -> Bool {
  if tree.any((other, what) => what != folder and other != path and is_inside(path, other)) {
    return false
  }

  for at, byte in path.bytes {
    if byte == '/' { tree[path[..at]] = folder }
  }

  true
}

// `announced` is none if the batch isn't in the index.
pub data Published { edits: List<Edit>, announced: List<Text>?, has_arrived: Bool = false }

pub fn changes_text(edits: [Edit]) -> Text { edits.map(step => step.line()).join("\n") }

// Returns the index for these batches, numbered from 1.
pub fn index_text(batches: [Published]) -> Text {
  var text = ""
  for at, batch in batches {
    if batch.announced is some(paths) { text.add("{at + 1} {paths.join(" ")}\n") }
  }

  text
}

// Returns the edits that have arrived and that no missing batch can affect, in order.
pub fn independent_edits(batches: [Published]) -> List<Edit> {
  var free = List<Edit>(), doubtful = List<Text>()
  for batch in batches {
    if not batch.has_arrived {
      doubtful.extend(batch.announced else ["."])
      continue
    }

    for step in batch.edits {
      if any_overlap(doubtful, step.paths()) {
        doubtful.extend(step.paths())
      } else {
        free.push(step)
      }
    }
  }

  free
}

// Makes a few batches that often touch the same paths. Each article has different contents.
pub fn random_batches(edit rng: random.Rng) -> List<Published> {
  var batches = List<Published>()
  for number in 0..2 + rng.below(4) {
    var edits = List<Edit>(), announced = List<Text>()
    for at in 0..rng.below(7) { edits.push(random_edit(edit rng, "v{number}.{at}")) }
    for path in edits.flat_map(step => step.paths()) {
      announced.push(if rng.below(6) == 0 { path.cut('/').0 } else { path })
    }

    batches.push(Published { edits, announced: if rng.below(10) == 0 { none } else { announced } })
  }

  batches
}

fn random_edit(edit rng: random.Rng, file: Str) -> Edit {
  path = random_path(edit rng, 2 + rng.below(2))
  shorter = random_path(edit rng, 1 + rng.below(2))
  other = random_path(edit rng, 1 + rng.below(3))
  match rng.below(8) {
    0 => :replace(path, file)
    1 => :remove(other)
    2 | 3 | 4 if not any_overlap([shorter], [other]) => :move(shorter, other)
    else => :add(path, file)
  }
}

pub fn random_path(edit rng: random.Rng, depth: Int) -> Text {
  var path: Text = ["a", "ab", "c", "d"][rng.below(4)]
  for _ in 1..depth { path += ["/a", "/ab"][rng.below(2)] }
  path
}
