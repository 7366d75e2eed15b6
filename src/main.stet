// backfill init DATABASE [--first N]
// backfill apply DATABASE FEED
// backfill watch DATABASE FEED
// backfill status DATABASE FEED
// backfill abandon DATABASE N
// backfill log DATABASE [--after N] [--path PATH]
// backfill trim DATABASE N
//
// Exits with 1 if something in the feed couldn't be used, and with 2 if it couldn't go on. If what
// `Console.print` printed can't be written, the runtime makes that 101.
import cli
import io
import system
import ./applying
import ./backlog { CantAbandon }
import ./branches
import ./database { Database, DatabaseError }
import ./feed { Feed }
import ./held { Damaged }
import ./index { BatchNumber, Index }
import ./logbook { EntryNumber, LogError }
import ./plan { Plan }
import ./receiving
import ./status
import ./tree { DeniedMove }
import ./watching

// Applies numbered batches of changes to a tree of articles, even if they arrive out of order.
type Command =
  | init(database: cli.File, Init)  // make a database
  | apply(database: cli.File, feed: cli.File)  // take new batches, and make each change that can be
  | watch(database: cli.File, feed: cli.File)  // apply now, and whenever something arrives
  | status(database: cli.File, feed: cli.File)  // list what each missing batch is blocking
  | abandon(database: cli.File, n: BatchNumber)  // stop waiting for batch N
  | log(database: cli.File, Query)  // list what happened to each article
  | trim(database: cli.File, n: EntryNumber)  // forget the log's entries through N

data Init {
  first: BatchNumber = 1,  // the number of the first batch
}

data Query {
  after: EntryNumber?,  // only the entries numbered above N
  path: cli.AnyText?,   // only those with a path at or below PATH
}

Command is cli.Cli
Init is cli.Cli { first as "--first N" }
Query is cli.Cli { after as "--after N", path as "--path PATH" }

// Returns none, and says why, if the index can't be used.
fn read_index(source: Feed) -> Index? {
  source.read_index() catch e {
    Log.line("backfill: the index is ignored: {system.unquoted_line("{e}")}")
    none
  }
}

fn apply(database_path: Path, feed_path: Path) -> u8 {
  // A plan leaves out the changes that have started, so those have to be finished first.
  claim before plan.ready_rounds(_, _) { applying.finish_interrupted returned _ }

  source = Feed.open(feed_path)
  var db = Database.open(database_path)
  applying.finish_interrupted(edit db, source)

  took_all = receiving.receive_all(edit db, source)
  announced = read_index(source)
  exit_code: u8 = if took_all and announced is not none { 0 } else { 1 }
  applying.apply_ready(edit db, source, plan.ready_rounds(db.received, announced else Index.new()))
  db.settle()
  db.shelve()
  exit_code
}

// The database is locked only during each pass. A signal needs no cleanup, as a crash needs none.
fn watch(database_path: Path, feed_path: Path) -> u8 {
  // A pass logs what it couldn't use, and the next one tries that again.
  watching.follow(feed_path, () => { _ = apply(database_path, feed_path) })
  0
}

fn show_status(database_path: Path, feed_path: Path) -> u8 {
  received = database.read_backlog(database_path)
  announced = read_index(Feed.open(feed_path))
  exit_code: u8 = if announced is none { 1 } else { 0 }
  status.print(received, Plan(received, announced else Index.new()))
  exit_code
}

// An interrupted run is left for the next `apply`, since finishing it would change the tree.
fn abandon(database_path: Path, number: BatchNumber) -> u8 {
  claim before Console.print(_) { Database.abandon returned _ }
  claim Database.open_tree never called and Database.record never called
  claim Database.publish_log never called

  var db = Database.open(database_path)
  db.abandon(number)
  Console.print("batch {number}: abandoned")
  0
}

fn show_log(database_path: Path, query: Query) -> u8 {
  // A reader changes no file, and holds no lock that a run could wait for.
  claim never uses files except [files.read, io.Folder.sync]
  claim io.Folder.lock never called and io.File.lock never called

  branch = branches.parse_any(query.path?.text() else ".") else return cli.report(
    cli.invalid("backfill", "--path has to be a path in the tree, such as a/b")
  )

  state = database.open_state_to_read(database_path)
  io.with_stdout(add => logbook.each_entry(state, query.after, entry => {
    if entry.event.touches(branch) { add("{entry}\n") }
  }))

  0
}

fn run(command: Command) -> u8 {
  match command {
    :init(folder, options) => {
      database.create(folder.path(), options.first)
      0
    }
    :apply(folder, source) => apply(folder.path(), source.path())
    :watch(folder, source) => watch(folder.path(), source.path())
    :status(folder, source) => show_status(folder.path(), source.path())
    :abandon(folder, number) => abandon(folder.path(), number)
    :log(folder, query) => show_log(folder.path(), query)
    :trim(folder, through) => {
      database.trim_log(folder.path(), through)
      0
    }
  }
}

fn main() -> u8 {
  command = cli.read<Command>("backfill") catch e { return cli.report(e) }
  run(command) catch e {
    message = match e {
      io.Error(fault) => fault.unquoted()
      DatabaseError(fault) => "{fault}"
      Damaged(fault) => "{fault}"
      DeniedMove(fault) => "{fault}"
      CantAbandon(reason) => "{reason}"
      LogError(fault) => "{fault}"
    }

    io.report(2, "backfill: {system.unquoted_line(message)}")
  }
}
