// The log of what happened to each article. It's two files in the database's state folder:
//
//     log        a line of JSON for the mark where it starts, and then one for each entry
//     published  the mark up to which entries have been given out
//
// An entry is written before its change is made, and published afterwards. Published bytes never
// change, so a reader needs no lock. Neither file is made until there's an entry.
import bytes { Bytes }
import file_details
import io
import json { Json }
import ./events { Event }

const log_name = "log"
const published_name = "published"
const chunk_size = 65_536

// Entries are numbered from 1, so 0 comes before them all.
pub type EntryNumber = Int where it >= 0

pub data Entry { number: EntryNumber, batch: Int, event: Event }

Entry is Json { is_saved = true }

Entry is Shown {
  fn text(self) -> Text { "{@number} batch {@batch}: {@event}" }
}

// The place just after an entry. `offset` counts the bytes of all the entries up to there, even
// those that have been trimmed, so a saved mark stays right.
pub data Mark { number: EntryNumber, offset: Size }

pub Mark is Bytes { is_saved = true }
Mark is Json { is_saved = true }

const beginning = Mark { number: 0, offset: 0 }

fn later(a: Mark, b: Mark) -> Mark {
  if b.number > a.number { b } else { a }
}

pub type LogError = past_end(last: EntryNumber) | trimmed(through: EntryNumber) | damaged(Text)

LogError is Shown {
  fn text(self) -> Text {
    match self {
      :past_end(last) => "that's past the last number that the log has given out, which is {last}"
      :trimmed(through) => "the log was trimmed through entry {through}"
      :damaged(name) => "{name}: damaged"
    }
  }
}

fn read_published(state: io.Folder) -> Mark {
  saved = state.read(published_name) catch io.Error { reason: :missing, .. } { return beginning }
  bytes.try_decode<Mark>(saved) else fail LogError.damaged(state.name_of(published_name))
}

// The open log, whose entries follow `start`. Its first line takes `heading_size` bytes.
type LogFile { file: io.File, start: Mark, heading_size: Size }

fn heading(start: Mark) -> Text { "{json.encode(start)}\n" }

fn LogFile.new(take file: io.File) -> LogFile {
  var at: Size = 0
  first_chunk = file.next_at(edit at) else []
  (line, some(_)) = first_chunk.cut('\n') else fail LogError.damaged(file.name)
  start = json.decode_saved<Mark>(line) catch _ { fail LogError.damaged(file.name) }
  LogFile { file, start, heading_size: line.size + 1 }
}

fn LogFile.damage(self) -> LogError { :damaged(@file.name) }

// Returns where a mark is in the file, which has to reach that far.
fn LogFile.position(self, mark: Mark) -> Size {
  at = mark.offset - @start.offset + @heading_size
  if not (@heading_size <= at <= @file.size()) { fail @damage() }
  at
}

// Finds the mark after an entry by going back from `end`, so older entries cost nothing.
fn LogFile.find(self, number: EntryNumber, end: Mark) -> Mark {
  if number == @start.number { return @start }

  var breaks_left = end.number - number, to = @position(end)
  while to > @heading_size {
    from = max(to - chunk_size, @heading_size)
    chunk = @file.read_exact(from, to - from) else break
    for at, byte in reverse chunk {
      if byte != '\n' { continue }
      if breaks_left == 0 {
        return Mark { number, offset: from + at + 1 - @heading_size + @start.offset }
      }

      breaks_left -= 1
    }

    to = from
  }

  fail @damage()
}

// Passes on the entries between two marks.
fn LogFile.each_entry<E>(self, from: Mark, to: Mark, handle: fn(Entry) fails E) {
  at = @position(from)
  size = Size.of(@position(to) - at) else fail @damage()
  var last = from.number
  @file.reader(at, size).each_line(line => {
    entry = json.decode_saved<Entry>(line) catch _ { fail @damage() }
    if entry.number != last + 1 { fail @damage() }
    handle(entry)
    last = entry.number
  })

  if last != to.number { fail @damage() }
}

// Returns the log and its published mark, as they both were at one moment, or none if no number has
// been given out. A trim puts a new file in the log's place, so the open one stays as it is.
fn open_published(state: io.Folder) -> (LogFile, Mark)? {
  if read_published(state) == beginning { return none }

  loop {
    log = LogFile(state.open(log_name))
    end = read_published(state)
    if state.stat(log_name) is some(current) and current.is_same_file(log.file.stat()) {
      // A run may have saved what was just read, and not yet made it safe from a power cut.
      state.sync()
      return (log, end)
    }
  }
}

// Passes on the published entries that are numbered above `after`, or else all that are kept.
pub fn each_entry<E>(state: io.Folder, after: EntryNumber?, handle: fn(Entry) fails E) {
  // A reader starts right after its own number or not at all, so a trim can't make it skip any.
  claim before LogFile.each_entry(log, from, to, _) {
    from.number == (after else log.start.number) and log.start.number <= from.number <= to.number
  }

  (log, end) = open_published(state) else return check_given_out(after else 0, beginning)
  seen = after else log.start.number
  check_given_out(seen, end)
  if seen < log.start.number { fail LogError.trimmed(log.start.number) }
  log.each_entry(log.find(seen, end), end, handle)
}

fn check_given_out(number: EntryNumber, published: Mark) {
  if number > published.number { fail LogError.past_end(published.number) }
}

// Forgets the entries up to and including `through`, for a run that has the database's lock.
pub fn trim(state: io.Folder, through: EntryNumber) {
  (log, end) = open_published(state) else return check_given_out(through, beginning)
  check_given_out(through, end)
  if through <= log.start.number { return }

  // The copy goes past `end`, since an interrupted run's entries have yet to be published.
  start = log.find(through, end)
  state.save_with(log_name, add => {
    add(heading(start))
    log.file.read_with(at: log.position(start), piece => add(piece))
  })
}

// Adds entries, for a run that has the database's lock.
pub type Writer {
  state: io.Folder,
  published: Mark,
  synced: Mark,  // the entries up to here are safe from a power cut
  end: Mark,
  unwritten: Text = "",
  file: io.File? = none,
}
  claim @published.number <= @synced.number <= @end.number

  // A number that has been given out is never taken back.
  claim every method { @published.number >= old @published.number }

// `promised` are marks that `sync` gave to earlier runs, and that those went on to rely on. Any
// entry after them all is forgotten, unless it was published.
pub fn Writer.new(take state: io.Folder, promised: [Mark]) -> Writer {
  published = read_published(state)
  var end = published
  for mark in promised { end = later(end, mark) }
  Writer { state, published, synced: end, end }
}

pub fn Writer.add(edit self, batch: Int, take event: Event) {
  claim @end.number == old @end.number + 1

  number = @end.number + 1
  line = "{json.encode(Entry { number, batch, event })}\n"
  @unwritten.add(line)
  @end = Mark { number, offset: @end.offset + line.size }
  if @unwritten.size >= chunk_size { @write() }
}

fn Writer.write(edit self) {
  file = @file.take() else open_at(@state, @synced)
  file.add(@unwritten)
  @unwritten.clear()
  @file = file
}

// Opens the log, and cuts off what a run that failed has left after the mark.
fn open_at(state: io.Folder, end: Mark) -> io.File {
  // This file comes first, so that losing it can't be taken for a log that has published nothing.
  if not state.exists(published_name) {
    if state.exists(log_name) { fail state.error(published_name, :missing) }
    state.save(published_name, bytes.encode(beginning))
  }

  if end == beginning { state.save(log_name, heading(beginning)) }
  unshare(state)
  log = LogFile(state.open_to_write(log_name, create: false))
  log.file.resize(log.position(end))
  take log.file
}

// The log is the only file that's written in place. If it has another name, as after `cp -al`, that
// is another database's, so this one takes a copy.
fn unshare(state: io.Folder) {
  log = state.open(log_name)
  if file_details.metadata_of(log).links == 1 { return }
  state.save_with(log_name, add => log.read_with(piece => add(piece)))
}

// Makes the entries so far safe from a power cut, and returns the mark after them.
pub fn Writer.sync(edit self) -> Mark {
  claim if succeeds { result == @end and @end == old @end }
  claim if @synced != old @synced { io.File.sync returned _ }

  if @synced != @end {
    @write()
    (@file else panic("it has just been written")).sync()
    @synced = @end
  }

  @synced
}

// Gives out the entries that have been synced. Their changes have to be in the tree for good.
pub fn Writer.publish(edit self) {
  if @published == @synced { return }
  @state.save(published_name, bytes.encode(@synced))
  @published = @synced
}
