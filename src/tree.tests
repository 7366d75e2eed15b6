import file_details
import system { FakeDisk }

fn disk_with_articles() -> FakeDisk {
  var disk = FakeDisk.new()
  for path in ["tree/a/1", "tree/a/2", "tree/b/1", "tree/c/1", "slots/0", "slots/1", "outside/1"] {
    disk.write_file(path, path)
  }

  disk
}

with Fs, Disk, FileInfo, FileControl = disk_with_articles()

fn obstacle_to(line: Str) -> Obstacle? {
  Tree(io.Folder.open_to_edit("tree")).obstacle(changes.parse(line)[0])
}

test "a change's obstacle comes from what's on the disk" {
  expect obstacle_to(each("add a/1 f", "add x/y/z f", "replace a/1 f", "move a x/y")) is none
  expect obstacle_to("add a f") == :is_folder
  expect obstacle_to("add a/1/x/y f") == :below_article
  expect obstacle_to("remove a/1/x") == :absent
  expect obstacle_to("move a b") == :target_taken
}

test "a link in the tree is an article, and never a way out" {
  file_details.make_symlink("../outside", "tree/link")
  expect obstacle_to("add link/2 f") == :below_article
  expect obstacle_to("remove link/1") == :absent
  expect obstacle_to("remove link") is none
}

fn events_of(line: Str) -> List<Text> {
  var told = List<Text>()
  Tree(io.Folder.open_to_edit("tree"))
    .each_event(changes.parse(line)[0], event => told.push("{event}"))
  told
}

test "a change's events say what would really happen" {
  expect events_of(each("add a/1 f", "replace a/1 f")) == ["replaced a/1"]
  expect events_of(each("add x/y/z f", "add x/y/z/ f")) == ["added x/y/z"]
  expect events_of("move a/1 'x y/'") == ["moved a/1 'x y'"]
  expect events_of("remove a/1") == ["withdrawn a/1"]
}

test "a folder has an event for each article and link below it, and none for folders" {
  io.make_folders("tree/a/empty/inside")
  file_details.make_symlink("../../outside", "tree/a/link")
  expect events_of("move a x/y") == ["moved a/1 x/y/1", "moved a/2 x/y/2", "moved a/link x/y/link"]
  expect events_of("remove a") == ["withdrawn a/1", "withdrawn a/2", "withdrawn a/link"]
  expect events_of("remove a/link") == ["withdrawn a/link"]
  expect events_of(each("remove a/empty", "move a/empty x")).is_empty()
}

test "a folder's articles are sorted name by name, in byte order" {
  top = io.Folder.open_to_edit("tree")
  top.make_folders("d/2020")
  for name in ["é", system.decode_file_name([0x80]), "a", "Z", "2020.xml", "2020/9", "2020\n"] {
    top.save("d/{name}", "")
  }

  expect events_of("remove d").map(event => event.replace("withdrawn ", ""))
    == ["d/2020/9", `$'d/2020\x0a'`, "d/2020.xml", "d/Z", "d/a", `$'d/\x80'`, "'d/é'"]
}

test "a round of changes is durable, and making it again changes nothing" {
  listed = changes.parse("add x/y/1 f\nreplace a/1 f\nmove b x/b\nremove c")
  jobs = List.filled_by(listed.size, at => Job { change: listed[at], slot: "{at}" })
  for _ in 0..each(1, 2) {
    Tree(io.Folder.open_to_edit("tree")).carry_out(jobs, io.Folder.open_to_edit("slots"))
  }

  Disk.restart(each(0..5))
  files = io.walk("tree", _ => true).filter(entry => entry.stat.kind is :file)
  expect files.map(file => "{file.name}={io.read_text(file.path)}")
    == ["a/1=slots/1", "a/2=tree/a/2", "x/b/1=tree/b/1", "x/y/1=slots/0"]
  expect not io.exists("tree/c")
}

test "the folders on a deep path are durable, wherever a stride ends" {
  path = "{"d/".repeat(each(stride, stride + 1, 2 * stride + 1))}1"
  job = Job { change: changes.parse("add {path} f")[0], slot: "0" }
  Tree(io.Folder.open_to_edit("tree")).carry_out([job], io.Folder.open_to_edit("slots"))
  Disk.restart(each(0..5))
  expect events_of("remove d") == ["withdrawn {path}"]
}

test "a folder that can't be listed isn't taken for an empty one" {
  io.make_folders("tree/a/closed")
  path = each("a", "a/closed")
  file_details.set_metadata(io.Folder.open_to_edit("tree"), path, mode: 0o300)
  expect events_of("remove a") fails io.Error { reason: :denied, .. }
}
