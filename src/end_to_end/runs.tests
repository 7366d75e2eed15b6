// Helpers that run the commands on the database in db, and read what they print.
import tasks
import server/scenarios { CommandResult, run_command }
import ../history { Outcome }

pub fn run_apply() -> CommandResult { run_command("apply db feed") }

pub fn run_status() -> CommandResult { run_command("status db feed") }

pub fn run_abandon(number: Int) -> CommandResult { run_command("abandon db {number}") }

pub fn run_at_once(commands: [Text]) -> List<CommandResult> {
  tasks.map_index(commands.size, at => run_command(commands[at]))
}

// Returns what a `log` with these options prints. It has to succeed.
pub fn log_lines(options: Str = "") -> List<Text> {
  run = run_command("log db {options}")
  expect run.exit_code == 0 and run.stderr == ""
  run.stdout.lines().map(line => line)
}

pub fn outcome_of(run: CommandResult) -> Outcome {
  Outcome {
    exit_code: run.exit_code,
    received: run.stdout.lines()
      .filter_map(line => (try line.strip_suffix(": received")).trim_prefix("batch ").to_int()),
    refused: run.stderr.lines()
      .filter_map(line => (try line.strip_prefix("backfill: batch ")).cut(' ').0.to_int()),
  }
}

pub fn abandoned(number: Int) -> CommandResult {
  CommandResult { stdout: "batch {number}: abandoned\n" }
}
