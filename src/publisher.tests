// Makes batches for the tests, as a publisher would.
import codec
import sha256

pub fn sum_line(name: Str, contents: [u8]) -> Text {
  "{codec.hex(sha256.sha256(contents))}  {name}\n"
}

// Returns the name and contents of each file in a batch, with the checksums last. Each article's
// file holds its own name, so `add a/1 first` puts "first" at a/1.
pub fn batch_files(changes: Str) -> List<(Text, Text)> {
  var files: List<(Text, Text)> = [("changes", changes)]
  for line in changes.lines() {
    if line.words().list() is ["add" | "replace", _, file] { files.push_unique((file, file)) }
  }

  sums = files.map(((name, contents)) => sum_line(name, contents)).join("")
  files + [("SHA256SUMS", sums)]
}
