import file_details
import system { FakeDisk }

fn disk_with_articles() -> FakeDisk {
  var disk = FakeDisk.new()
  for path in ["tree/a/1", "tree/a/2", "tree/b/1", "tree/c/1", "slots/0", "slots/1", "outside/1"] {
    disk.write_file(path, path)
  }

  disk
}

with Fs, Disk, FileInfo, FileControl = disk_with_articles()

fn obstacle_to(line: Str) -> Obstacle? {
  Tree(io.Folder.open_to_edit("tree")).obstacle(changes.parse(line)[0])
}

test "a change's obstacle comes from what's on the disk" {
  expect obstacle_to(each("add a/1 f", "add x/y/z f", "replace a/1 f", "move a x/y")) is none
  expect obstacle_to("add a f") == :is_folder
  expect obstacle_to("add a/1/x/y f") == :below_article
  expect obstacle_to("remove a/1/x") == :absent
  expect obstacle_to("move a b") == :target_taken
}

test "a link in the tree is an article, and never a way out" {
  file_details.make_symlink("../outside", "tree/link")
  expect obstacle_to("add link/2 f") == :below_article
  expect obstacle_to("remove link/1") == :absent
  expect obstacle_to("remove link") is none
}

test "a round of changes is durable, and making it again changes nothing" {
  listed = changes.parse("add x/y/1 f\nreplace a/1 f\nmove b x/b\nremove c")
  jobs = List.filled_by(listed.size, at => Job { change: listed[at], slot: "{at}" })
  for _ in 0..each(1, 2) {
    Tree(io.Folder.open_to_edit("tree")).carry_out(jobs, io.Folder.open_to_edit("slots"))
  }

  Disk.restart(each(0..5))
  files = io.walk("tree", _ => true).filter(entry => entry.stat.kind is :file)
  expect files.map(file => "{file.name}={io.read_text(file.path)}")
    == ["a/1=slots/1", "a/2=tree/a/2", "x/b/1=tree/b/1", "x/y/1=slots/0"]
  expect not io.exists("tree/c")
}
