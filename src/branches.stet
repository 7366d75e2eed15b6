// Places in the tree, and when two of them can affect each other.
import shlex
import system

// The names that lead from the top of the tree to an article or a folder. A branch also stands for
// everything below it, so the empty branch is the whole tree.
pub type Branch = List<Text>

const max_name_bytes = 255  // Linux allows no more.

// Each name leads one level down, so the branch can't leave the folder that it starts in.
pub spec fn leads_down(branch: [Text]) -> Bool {
  every name in branch {
    name != "" and name != "." and name != ".." and not name.has('/')
  }
}

// Reads a path such as a/b, which may end with a slash, or a dot for the whole tree. Each branch
// has only one list of names, so branches can be compared without asking the disk.
pub fn parse(path: Str) -> Branch? {
  claim if result is some(branch) { leads_down(branch) }

  branch = try parse_any(path)
  if branch.all(name => is_fit_for_feed(name)) { branch } else { none }
}

// The same, but it also takes the names that only a baseline can have.
pub fn parse_any(path: Str) -> Branch? {
  claim if result is some(branch) { leads_down(branch) }

  var branch = Branch()
  if path == "." { return branch }

  // Quotes in the middle of a character leave its bytes as escapes, which would be a second
  // spelling.
  spelled = system.decode_file_name(system.raw_name_bytes(path))
  for name in spelled.trim_suffix("/").split('/') {
    if not is_name(name) { return none }
    branch.push(name)
  }

  branch
}

fn is_name(name: Str) -> Bool {
  name != "" and name != "." and name != ".." and not name.has('/')
}

fn is_fit_for_feed(name: Str) -> Bool {
  system.raw_name_bytes(name).size <= max_name_bytes
    and name.bytes.all(byte => byte >= ' ' and byte != 0x7f)
}

// Returns the branch's path from the top of the tree, which is empty for the top itself.
pub fn path(branch: [Text]) -> Text { branch.join("/") }

// Returns the branch as a word that's safe to print, and that a shell reads as its path.
pub fn quoted(branch: [Text]) -> Text {
  if branch.is_empty() { return "." }
  word = path(branch)
  if not word.chars.any(char => char.is_unsafe_to_print()) { return shlex.quote(word) }

  escaped = system.raw_name_bytes(word).map(byte => {
    if byte < ' ' or byte >= 0x7f or byte is '\'' | '\\' {
      "\\x{byte.hex(2)}"
    } else {
      "{Char(byte)}"
    }
  })

  "$'{escaped.join("")}'"
}

// `inner` is `outer`, or lies below it.
pub spec fn is_within(inner: [Text], outer: [Text]) -> Bool {
  outer.size <= inner.size and inner[..outer.size] == outer
}

// Two branches share a place only if one of them contains the other.
pub spec fn overlap(a: [Text], b: [Text]) -> Bool { is_within(a, b) or is_within(b, a) }

// Adds every folder above the branch, including the top of the tree.
pub fn add_parents(edit folders: Set<Branch>, branch: Branch) {
  claim every depth in 0..branch.size { folders.has(branch[..depth]) }
  claim every folder in old folders { folders.has(folder) }
  claim every folder in folders { (old folders).has(folder) or is_within(branch, folder) }

  for depth in 0..branch.size { folders.add(branch[..depth]) }
}
