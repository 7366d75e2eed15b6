// Helpers that fill the feed, and read or damage the files of the simulated machine.
import file_details
import io
import server/scenarios { main_host, read_file, remove_file, write_file }
import ../model
import ../publisher { batch_files }

// Reads or changes the machine's files, outside any run.
pub fn on_disk<R: Owned>(work: fn(io.Folder) -> R fails io.Error) -> R {
  main_host().run_function(() => {
    work(io.Folder.open_to_edit(".")) catch e { panic("the test can't use the disk: {e}") }
  })
}

pub fn deliver(number: Int, changes: Str) { deliver_to("feed/{number}", changes) }

pub fn deliver_to(folder: Str, changes: Str) {
  for (name, contents) in batch_files(changes) { write_file("{folder}/{name}", contents) }
}

pub fn take_out_of_feed(number: Int) { on_disk(top => top.remove_tree("feed/{number}")) }

// Returns each path below a folder, with the file's bytes, or none if it's a folder. It takes its
// turn as the status does, so it never sees half of a watcher's pass.
fn entries_in(folder: Str) -> Map<Text, List<u8>?> {
  on_disk(top => {
    _lock = top.subfolder("db").lock(shared: true)
    inside = top.subfolder(folder)
    var entries = Map<Text, List<u8>?>()
    for entry in inside.walk("", _ => true) {
      entries[entry.name] = match entry.stat.kind {
        :folder => none
        :file => inside.read(entry.name)
        else => copy "(not a file)".bytes
      }
    }

    entries
  })
}

pub fn files_in(folder: Str) -> Map<Text, List<u8>> {
  Map.of_pairs(entries_in(folder).filter_map((path, contents) => (path, try contents)))
}

pub fn database_files() -> Map<Text, List<u8>> { files_in("db") }

// Returns each article's path and contents.
pub fn articles() -> Text {
  files_in("db/tree").map((path, contents) => "{path}={contents.utf8_lossy()}").sorted().join(" ")
}

// Returns each path in the tree and what's there, as the model lists them.
pub fn whole_tree() -> List<Text> {
  entries_in("db/tree")
    .map((path, contents) => "{path}={contents?.utf8_lossy() else model.folder}")
    .sorted()
}

// Returns the names in the folder of the batches that aren't settled.
pub fn stored_batches() -> List<Text> { on_disk(top => top.list_names("db/state/batches")) }

// Returns the path of each file that's in a batch's slot.
pub fn held_copies() -> List<Text> {
  files_in("db/state/batches")
    .keys()
    .filter(path => path.split('/').list() is [_, slot] and slot.to_int() is not none)
    .map(path => "db/state/batches/{path}")
    .sorted()
}

pub type Damage = cut_short | altered | grown | gone | a_folder | a_link

pub fn damage(path: Str, how: Damage) {
  contents = read_file(path) else panic("only files are damaged")
  match how {
    :cut_short => write_file(path, contents[..contents.size - 1])
    :altered => write_file(path, contents.upper_ascii())
    :grown => write_file(path, "{contents}\n")
    :gone => remove_file(path)
    :a_folder => {
      remove_file(path)
      write_file("{path}/inside", contents)
    }
    :a_link => {
      remove_file(path)
      on_disk(top => file_details.make_symlink_below(top, path, "changes"))
    }
  }
}
