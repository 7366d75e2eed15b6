// The format of a batch's SHA256SUMS, which is what `sha256sum` writes.
import codec
import ./backlog { Digest }
import ./branches { Branch }

pub const file_name = "SHA256SUMS"

pub data BadSumLine { number: Int }

BadSumLine is Shown {
  fn text(self) -> Text { "line {@number}: expected a checksum and a file's name" }
}

// Returns each file's checksum. It leaves out the files that no change could name.
pub fn parse(text: Str) -> Map<Branch, Digest> {
  // A carriage return is either part of a Windows line end, or the end of another file's name.
  var sums = Map<Branch, Digest>(), before_return = Map<Branch, Digest>()
  var lines = text.split('\n').list()
  if lines.last() == "" { _ = lines.pop() }
  for at, line in lines {
    (name, sum) = parse_line(line) else fail BadSumLine { number: at + 1 }
    file = branches.parse(name.trim_prefix("./").trim_suffix("\r")) else continue

    // `sha256sum *` lists its own output, if that's already there.
    if file == [file_name] { continue }
    if name.ends_with("\r") { before_return[file] = sum } else { sums[file] = sum }
  }

  for file, sum in before_return {
    if not sums.has(file) { sums[file] = sum }
  }

  sums
}

// Reads a line as sha256sum writes it. One that begins with a backslash has escapes in its name.
fn parse_line(line: Str) -> (Text, Digest)? {
  (hex, some(rest)) = line.trim_prefix("\\").cut(' ') else return none
  written = try (rest.strip_prefix(" ") else rest.strip_prefix("*"))
  name: Text = if line.starts_with("\\") { unescape(written) } else { written }
  sum = try codec.from_hex(hex)
  if sum.size != 32 or name.is_empty() { return none }

  var digest: Digest = [0; 32]
  digest[..].copy_from(sum)
  (name, digest)
}

fn unescape(name: Str) -> Text {
  name.split_text(`\\`).map(piece => piece.replace(`\n`, "\n").replace(`\r`, "\r")).join(`\`)
}
