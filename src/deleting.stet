// Deletes what has been taken out of the tree, whatever modes it had there.
import file_details
import file_trees
import io
import unix { FileControl }

const open_to_owner = 0o700

// Deletes all that it can at and below the path, and fails if anything is left.
pub fn delete(folder: io.Folder, path: Str) {
  folder.remove_tree(path, durable: false) catch io.Error { reason: :denied, .. } {
    if folder.stat(path)?.kind == :folder { open_up(folder, path) }
    folder.remove_tree(path, durable: false)
  }
}

// Makes each folder writable, unless it's another user's. A file's mode is left alone, since a copy
// of the database may share it.
fn open_up(folder: io.Folder, path: Str) {
  file_details.set_metadata(folder, path, mode: open_to_owner) catch _ {}
  file_trees.walk_in(folder.subfolder(path), entry => {
    if entry.event is :found(:folder) {
      _ = FileControl.chmod_in(entry.folder, entry.name, open_to_owner)
    }

    :enter
  })
}
