import system { FakeDisk }

with Fs, Disk, FileInfo, FileControl = FakeDisk.new()

fn state() -> io.Folder { io.Folder.open_or_create("state") }

fn add_named(edit writer: Writer, names: [Text]) {
  for name in names { writer.add(1, :added([name])) }
}

fn publish_named(names: [Text]) {
  var writer = Writer(state(), [])
  add_named(edit writer, names)
  _ = writer.sync()
  writer.publish()
}

fn lines_after(after: EntryNumber?) -> List<Text> {
  var lines = List<Text>()
  each_entry(state(), after, entry => lines.push("{entry}"))
  lines
}

test "a log starts empty, with 0 as its last number" {
  expect lines_after(each(none, 0)).is_empty()
  expect lines_after(1) fails LogError.past_end(0)
  expect state().list_names().is_empty()
}

test "an entry is read only once it's published, and a power cut doesn't undo that" {
  var writer = Writer(state(), [])
  add_named(edit writer, ["a"])
  _ = writer.sync()
  expect lines_after(none).is_empty()

  add_named(edit writer, ["b"])
  writer.publish()
  Disk.restart(each(0..5))
  expect lines_after(none) == ["1 batch 1: added a"]
  expect lines_after(2) fails LogError.past_end(1)
}

test "a new writer keeps the entries that were promised, and forgets the rest" {
  publish_named(["a"])
  var failed = Writer(state(), [])
  add_named(edit failed, ["promised"])
  promised = failed.sync()
  add_named(edit failed, ["forgotten", "along with this one"])
  _ = failed.sync()

  var writer = Writer(state(), [promised, beginning])
  add_named(edit writer, ["c"])
  _ = writer.sync()
  writer.publish()
  expect lines_after(1) == ["2 batch 1: added promised", "3 batch 1: added c"]
}

test "reading can start after any entry, wherever the chunks of the file end" (padding: u16) {
  sizes = [1, Int(padding), chunk_size - 60 + Int(padding) % 32, 2 * chunk_size, 1, 1]
  names = sizes.map(size => "x{"y".repeat(size)}")
  publish_named(names[..2])
  publish_named(names[2..])

  expected = List.filled_by(names.size, at => "{at + 1} batch 1: added {names[at]}")
  for after in 0..=names.size { expect lines_after(after) == expected[after..] }
}

test "a log that has been cut or has lost a line isn't taken for a shorter one" {
  publish_named(["a", "b", "c"])
  whole = state().read_text("log")
  lines = whole.lines()
  state().save("log", each("", whole[..whole.size - 1], whole.replace(lines[2], lines[3])))
  expect lines_after(none) fails LogError.damaged("state/log")
}

test "numbers aren't used again if one of the log's files is lost" {
  publish_named(["a"])
  state().remove(each("log", "published"))
  expect publish_named(["b"]) fails io.Error { reason: :missing, .. }
}

type Step = publish(count: u8) | promise(count: u8) | lose(count: u8) | trim(u8)

test "through any runs and trims, a reader gets what's after its number, or is told why not" (
  steps: List<Step>,
) {
  var names = List<Text>(), promised = List<Mark>(), last = 0, trimmed = 0
  for at, step in steps.first_items(8) {
    match step {
      :publish(count) | :promise(count) | :lose(count) => {
        added = List.filled_by(count % 4, i => "{at}.{i}")
        var writer = Writer(state(), promised)
        add_named(edit writer, added)
        mark = writer.sync()
        if step is not :lose(_) {
          names.extend(added)
          promised.push(mark)
        }

        if step is :publish(_) {
          writer.publish()
          last = names.size
        }
      }
      :trim(drawn) => {
        through = Int(drawn) % (last + 1)
        expect trim(state(), last + 1) fails LogError.past_end(last)
        trim(state(), through)
        trimmed = max(trimmed, through)
      }
    }

    lines = List.filled_by(last, i => "{i + 1} batch 1: added {names[i]}")
    expect lines_after(none) == lines[trimmed..]
    for seen in 0..trimmed { expect lines_after(seen) fails LogError.trimmed(trimmed) }
    for seen in trimmed..=last { expect lines_after(seen) == lines[seen..] }
    expect lines_after(last + 1) fails LogError.past_end(last)
  }
}
