import file_details
import system { FakeDisk }
import ./publisher { batch_files, sum_line }

fn disk_with_batch() -> FakeDisk {
  var disk = FakeDisk.new()
  for (name, contents) in batch_files("add a/1 first\n") {
    disk.write_file("feed/1/{name}", contents)
  }

  disk
}

with Fs, Disk, FileInfo, FileControl = disk_with_batch()

// Returns the articles of batch 1, or why it can't be used.
fn read_batch() -> Text {
  feed = Feed.open("feed")
  var contents = List<u8>()
  {
    delivery = feed.open_batch("1")
    listed = delivery.read_changes()
    delivery.check_files_are_there(listed)
    for change in listed {
      if change.file() is some(file) { delivery.read_file(file, piece => contents.extend(piece)) }
    }
  } catch problem {
    return "{problem}"
  }

  contents.utf8_lossy()
}

test "batches are listed by number, and other names are left out" {
  for name in ["10", "002", ".3", "4.partial", "-5"] { io.make_folders("feed/{name}") }
  expect Feed.open("feed").list_batches() == [(1, "1"), (2, "002"), (10, "10")]
}

test "a whole batch is read" { expect read_batch() == "first" }

test "a batch that lacks any of its files can't be used" {
  name = each("changes", "first", "SHA256SUMS")
  io.remove("feed/1/{name}")
  expect read_batch() == "feed/1/{name}: no such file or folder"
}

test "a file that's cut short doesn't match" {
  name = each("changes", "first")
  io.save("feed/1/{name}", "")
  expect read_batch() == "{name} doesn't match its checksum"
}

test "checksums that are cut short anywhere don't pass for a whole batch" {
  sums = io.read("feed/1/SHA256SUMS")
  io.save("feed/1/SHA256SUMS", sums[..each(0..sums.size - 1)])
  expect read_batch().contains("SHA256SUMS")
}

test "a line that isn't a checksum is reported with its number" {
  io.append_lines("feed/1/SHA256SUMS", "oops\n")
  expect read_batch() == "SHA256SUMS, line 3: expected a checksum and a file's name"
}

test "a link in a batch isn't followed" {
  io.rename("feed/1/first", "secret")
  file_details.make_symlink("../../secret", "feed/1/first")
  expect read_batch().starts_with("feed/1/first: ")
}

fn fingerprint_now() -> Digest {
  delivery = Feed.open("feed").open_batch("1")
  delivery.fingerprint(delivery.read_changes())
}

test "a fingerprint depends on the files, and not on how their checksums are listed" {
  before = fingerprint_now()
  listed = sum_line("./first", "first") + sum_line("changes", "add a/1 first\n").replace("  ", " *")
  io.save("feed/1/SHA256SUMS", listed + sum_line("SHA256SUMS", ""))
  expect fingerprint_now() == before

  io.save("feed/1/SHA256SUMS", listed + sum_line("first", "second"))
  expect fingerprint_now() != before
}

test "a batch is known by the fingerprint that an earlier version saved, which covers every file" {
  io.append_lines("feed/1/SHA256SUMS", sum_line("readme", "hello"))
  saved = sha256.sha256(concat([
    sha256.sha256("add a/1 first\n"),
    "changes\n",
    sha256.sha256("first"),
    "first\n",
    sha256.sha256("hello"),
    "readme\n",
  ]))
  expect Feed.open("feed").open_batch("1").has_fingerprint(saved)
}

test "a missing index announces nothing, and a bad one can't be used" {
  expect Feed.open("feed").read_index().is_empty()
  io.save("feed/index", "1 a\nx\n")
  expect Feed.open("feed").read_index() fails Unusable.bad_line("index", BadLine { number: 2, .. })
}

// Pieces of names, which together can look like the article's, `a\nb`, or like no path at all.
table Piece       | text: Str {
  article         | `a\nb`
  a               | "a"
  b               | "b"
  n               | "n"
  backslash       | `\`
  line_feed       | "\n"
  carriage_return | "\r"
  tab             | "\t"
  delete          | "\u{7f}"
  space           | " "
  star            | "*"
  dot             | "."
  slash           | "/"
}

// Returns a line as sha256sum writes it. Before version 9, it didn't escape a carriage return.
fn escaped_sum_line(name: Str, contents: Str, is_old: Bool) -> Text {
  var escaped = name.replace(`\`, `\\`).replace("\n", `\n`)
  if not is_old { escaped = escaped.replace("\r", `\r`) }
  "{if escaped == name { "" } else { `\` }}{sum_line(escaped, contents)}"
}

test "whatever the other listed files are called, a batch is read as it is without them" (
  others: List<List<Piece>>,
  is_old: Bool,
) {
  article = Piece.article.text
  listed = "add a/1 '{article}'"
  io.save("feed/1/changes", listed)
  io.save("feed/1/{article}", "first")
  needed = sum_line("changes", listed) + escaped_sum_line(article, "first", is_old)
  io.save("feed/1/SHA256SUMS", needed)
  fingerprint = fingerprint_now()

  names = others.map(pieces => pieces.map(piece => piece.text).join("")) + ["a\nb", "{article}\r"]
  unused = names
    .filter(name => name != "" and name.trim_prefix("./").trim_suffix("/") != article)
    .map(name => escaped_sum_line(name, "unused", is_old))
    .join("")
  io.save("feed/1/SHA256SUMS", each(needed + unused, unused + needed))
  expect read_batch() == "first" and fingerprint_now() == fingerprint
}

test "checksums may have Windows line ends" {
  io.save("feed/1/SHA256SUMS", io.read_text("feed/1/SHA256SUMS").replace("\n", "\r\n"))
  expect read_batch() == "first"
}
