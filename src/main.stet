// backfill init DATABASE [--first N]
// backfill apply DATABASE FEED
//
// Exits with 1 if something in the feed couldn't be used, and with 2 if it couldn't go on.
import cli
import io
import system
import ./database { Database }
import ./feed { Feed }
import ./index { BatchNumber }
import ./receiving

// Applies numbered batches of changes to a tree of articles, even if they arrive out of order.
type Command =
  | init(database: cli.File, Init)             // make a database
  | apply(database: cli.File, feed: cli.File)  // take new batches, and make each change that can be

data Init {
  first: BatchNumber = 1,  // the number of the first batch
}

Command is cli.Cli
Init is cli.Cli { first as "--first N" }

fn apply(database_path: Path, feed_path: Path) -> u8 {
  source = Feed.open(feed_path)
  var db = Database.open(database_path)
  if receiving.receive_all(edit db, source) { 0 } else { 1 }
}

fn run(command: Command) -> u8 {
  match command {
    :init(folder, options) => {
      database.create(folder.path(), options.first)
      0
    }
    :apply(folder, source) => apply(folder.path(), source.path())
  }
}

fn main() -> u8 {
  command = cli.read<Command>("backfill") catch e { return cli.report(e) }
  run(command) catch e { io.report(2, "backfill: {system.unquoted_line("{e}")}") }
}
