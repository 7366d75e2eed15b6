// The folder that the publisher fills: an index, and a numbered folder for each batch. It's only
// read, and may be read while it's being written.
import io
import sha256 { Sha256 }
import system
import ./backlog { Digest }
import ./branches { Branch }
import ./changes { BadLine, Change }
import ./checksums { BadSumLine }
import ./index { BatchNumber, Index }

const index_name = "index"
const changes_name = "changes"

// Why a batch or the index can't be used as it stands.
pub type Unusable =
  | unreadable(io.Error)
  | bad_line(file: Text, BadLine)
  | bad_sum_line(BadSumLine)
  | unlisted(Branch)
  | mismatch(Branch)
  | no_intact_copy

Unusable is Shown {
  fn text(self) -> Text {
    match self {
      :unreadable(e) => e.unquoted()
      :bad_line(file, line) => "{file}, {line}"
      :bad_sum_line(line) => "{checksums.file_name}, {line}"
      :unlisted(file) => "{branches.quoted(file)} isn't in {checksums.file_name}"
      :mismatch(file) => "{branches.quoted(file)} doesn't match its checksum"
      :no_intact_copy => "the feed has no intact copy"
    }
  }
}

pub type Feed { folder: io.Folder }

pub fn Feed.open(path: Path) -> Feed { Feed { folder: io.Folder.open_to_read(path) } }

// Returns whether a name at the top of a feed is the index's or a batch's.
pub fn uses_name(name: [u8]) -> Bool {
  name.utf8() is some(text) and (text == index_name or index.parse_number(text) is not none)
}

// With no index, nothing is announced.
pub fn Feed.read_index(self) -> Index {
  contents = @folder.read(index_name) catch e {
    if e.reason is :missing { return Index.new() }
    fail Unusable.unreadable(e)
  }

  index.parse(system.decode_file_name(contents)) catch line {
    fail Unusable.bad_line(index_name, line)
  }
}

// Returns the number and the name of each batch's folder, lowest first.
pub fn Feed.list_batches(self) -> List<(BatchNumber, Text)> {
  @folder.list_names().filter_map(name => (try index.parse_number(name), name)).sorted()
}

pub fn Feed.open_batch(self, name: Str) -> Delivery {
  folder = @folder.subfolder(name) catch e { fail Unusable.unreadable(e) }
  contents = folder.read(checksums.file_name) catch e { fail Unusable.unreadable(e) }
  sums = checksums.parse(system.decode_file_name(contents)) catch line {
    fail Unusable.bad_sum_line(line)
  }

  Delivery { folder, sums }
}

// Finds a batch that was received before, with all that it needs still as it was then.
pub fn Feed.find_intact(self, number: BatchNumber, known: Digest) -> Delivery {
  for (listed_number, name) in @list_batches() {
    if listed_number != number { continue }
    {
      delivery = @open_batch(name)
      if not delivery.has_fingerprint(known) { continue }
      for file in needed_files(delivery.read_changes()) {
        delivery.read_file(file, _ => {})
      }

      return delivery
    } catch Unusable(_) {
      continue
    }
  }

  fail Unusable.no_intact_copy
}

// A batch's folder, and the checksums of its files. Those tell a whole batch from one that's
// damaged or still arriving, in whatever order its files were copied.
pub type Delivery { folder: io.Folder, sums: Map<Branch, Digest> }

// Two deliveries have the same fingerprint if their changes, and the files that those name, are the
// same. Other files don't count, since a batch can be taken before they're listed.
pub fn Delivery.fingerprint(self, listed: [Change]) -> Digest { @hash_sums(needed_files(listed)) }

fn needed_files(listed: [Change]) -> List<Branch> {
  var needed = Set<Branch>()
  needed.add([changes_name])
  for change in listed {
    if change.file() is some(file) { needed.add(file) }
  }

  needed.keys()
}

// Trying every listed file first saves reading the changes, if there are no other files. It also
// matches the fingerprints that earlier versions saved, which covered them all.
pub fn Delivery.has_fingerprint(self, known: Digest) -> Bool {
  @hash_sums(@sums.keys()) == known or @fingerprint(@read_changes()) == known
}

fn Delivery.hash_sums(self, files: [Branch]) -> Digest {
  var hash = Sha256.new()
  for file in files.sorted() {
    hash.add(@sum_of(file))
    hash.add("{branches.path(file)}\n")
  }

  hash.digest()
}

pub fn Delivery.sum_of(self, file: Branch) -> Digest {
  @sums.get(file) else fail Unusable.unlisted(file)
}

// Fails unless each file that the changes name is listed, and has at least begun to arrive.
pub fn Delivery.check_files_are_there(self, listed: [Change]) {
  for change in listed {
    if change.file() is some(file) { _ = @open_file(file) }
  }
}

// Reads the list of changes, and none of the files that it names.
pub fn Delivery.read_changes(self) -> List<Change> {
  var contents = List<u8>()
  @read_file([changes_name], piece => contents.extend(piece))
  changes.parse(system.decode_file_name(contents)) catch line {
    fail Unusable.bad_line(changes_name, line)
  }
}

// Passes on a file's contents in pieces. They're only known to be right if this succeeds.
pub fn Delivery.read_file<E>(self, name: Branch, handle: fn([u8]) fails E) {
  file = @open_file(name)
  var hash = Sha256.new(), at: Size = 0
  loop {
    next = file.next_at(edit at) catch e { fail Unusable.unreadable(e) }
    piece = next else break
    hash.add(piece)
    handle(piece)
  }

  if hash.digest() != @sums[name] { fail Unusable.mismatch(name) }
}

fn Delivery.open_file(self, name: Branch) -> io.File {
  if not @sums.has(name) { fail Unusable.unlisted(name) }
  @folder.open(branches.path(name)) catch e { fail Unusable.unreadable(e) }
}
