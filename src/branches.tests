test "a path is read as its names" {
  expect parse("journals/The Lancet/1.xml") == ["journals", "The Lancet", "1.xml"]
  expect parse("journals/") == ["journals"]
  expect parse(".")?.size == 0
  expect parse("n".repeat(255)) is not none
}

test "a path that could leave the tree, or spell a branch in a second way, is refused" {
  expect parse(each("", "/", "/a", "a//b", "a//", "./a", "a/.", "..", "a/../b")) is none
}

test "a name that Linux can't store, or that can't be printed, is refused" {
  expect parse(each("n".repeat(256), "a\nb", "a\u{0}b", "a\u{7f}")) is none
}

test "a name's size is counted in its bytes on the disk, even if they aren't UTF-8" {
  expect parse(system.decode_file_name(List.filled(255, u8(0xe9)))) is not none
  expect parse(system.decode_file_name(List.filled(256, u8(0xe9)))) is none
}

test "a path is the same branch however its bytes were split up as they were read" {
  path = "café/€\u{fffd}".bytes
  at = each(0..=path.size)
  expect parse(system.decode_file_name(path[..at]) + system.decode_file_name(path[at..]))
    == ["café", "€\u{fffd}"]
}

// Returns the bytes that a shell makes of a word. shlex can't, if they aren't UTF-8.
fn unquoted(word: Str) -> List<u8>? {
  if word.strip_prefix("$'")?.strip_suffix("'") is some(inside) {
    if inside.has('\'') or inside.count("\\") != inside.count("\\x") { return none }
    return inside.replace("%", "%25").replace("\\x", "%").bytes.percent_decode()
  }

  [only] = try shlex.split(word) else return none
  copy only.bytes
}

test "any branch is shown in a way that's safe to print, and that a shell reads as its path" (
  text: Text,
  raw: List<u8>,
) {
  bytes =
    concat([text, raw, each("", "'\\x41\u{202e}")]).filter(byte => byte >= ' ' and byte != 0x7f)
  branch = parse(system.decode_file_name(bytes)) else return
  shown = quoted(branch)
  expect not shown.chars.any(char => char.is_unsafe_to_print())
  expect unquoted(shown) == (bytes.strip_suffix("/") else bytes)
}

expect quoted(["a", "two\nlines\u{7f}"]) == `$'a/two\x0alines\x7f'`

test "so is a baseline's name, which may have control characters" (raw: List<u8>) {
  bytes =
    concat([raw, each("x", "\n", "\r", "\t", "\u{1b}[2J", "\u{7f}")]).filter(byte => byte != 0)
  shown = quoted([system.decode_file_name(bytes)])
  expect not shown.chars.any(char => char.is_unsafe_to_print())
  expect unquoted(shown) == bytes
}
