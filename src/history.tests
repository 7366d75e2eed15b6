// A drawn history of a feed, and a plain version of what a database makes of it. The index comes
// late, changes and lies, and batches come in groups, twice, damaged or after they were abandoned.
// Like the model, this uses none of the program's code.
import random
import ./log_model { Turn }
import ./model { Edit, any_overlap }
import ./publisher { batch_files }

type Delivery = absent | damaged | whole

data Batch {
  number: Int,
  edits: List<Edit>,
  true_paths: List<Text>,  // what a truthful index would announce
  announced: List<Text>? = none,
  delivery: Delivery = :absent,
  is_received: Bool = false,
  is_abandoned: Bool = false,
  made: Set<Int> = Set(),  // the positions of the edits that have had their turn
}

fn Batch.is_missing(self) -> Bool { not @is_received and not @is_abandoned }

pub type History {
  rng: random.Rng,
  pub readonly first: Int,
  baseline: List<Edit>,
  batches: List<Batch>,
  is_index_bad: Bool = false,
}

pub fn History.new(seed: u64) -> History {
  var rng = random.new(seed)
  first = [1, 0, 8][rng.below(3)]
  baseline = List.filled_by(
    rng.below(8),
    at => Edit.add(model.random_path(edit rng, 2 + rng.below(2)), "base{at}"),
  )

  var batches = List<Batch>()
  for at, drawn in model.random_batches(edit rng) {
    batches.push(Batch {
      number: first + at,
      edits: drawn.edits,
      true_paths: drawn.announced else ["."],
    })
  }

  var history = History { rng, first, baseline, batches }
  for at in 0..history.batches.size { history.announce(at) }
  history
}

// Returns the path and contents of each article that's in the tree to begin with.
pub fn History.baseline_files(self) -> List<(Text, Text)> {
  model.tree_after(@baseline).filter_map(entry => {
    (path, some(what)) = entry.cut('=') else panic("each entry says what's there")
    if what == model.folder { none } else { (path, what) }
  })
}

// Returns all that a tree's listing could rightly say is at a path.
pub fn History.texts(self) -> List<Text> {
  var texts: List<Text> = [model.folder]
  for step in @baseline + @batches.flat_map(batch => batch.edits) {
    if step is :add(_, text) | :replace(_, text) { texts.push(text) }
  }

  texts
}

// The publisher does a few things between two runs.
pub fn History.publish_more(edit self) {
  @is_index_bad = @rng.below(12) == 0
  for _ in 0..1 + @rng.below(3) {
    // Later batches tend to come first, so that there are gaps.
    at = max(@rng.below(@batches.size), @rng.below(@batches.size))
    match @rng.below(8) {
      0 | 1 => @announce(@rng.below(@batches.size))
      2 => @batches[at].delivery = if @batches[at].is_received { :absent } else { :damaged }
      else => @batches[at].delivery = :whole
    }
  }
}

fn History.announce(edit self, at: Int) {
  paths = @batches[at].true_paths
  @batches[at].announced = match @rng.below(6) {
    0 => none
    1 | 2 => paths.first_items(@rng.below(3)).map(path => path)
    else => paths
  }
}

pub fn History.publish_all(edit self) {
  @is_index_bad = false
  for edit batch in @batches { batch.delivery = :whole }
}

pub fn History.take_out_of_feed(edit self, number: Int) {
  @batches[number - @first].delivery = :absent
}

// Sends a refused batch again, without the edits that came too late.
pub fn History.resend(edit self, number: Int) {
  at = number - @first
  ahead = @paths_made_after(at)
  @batches[at].edits.retain(step => not any_overlap(ahead, step.paths()))
}

// The same, for when a crash has left it unknown which later edits were made.
pub fn History.resend_cautiously(edit self, number: Int) {
  at = number - @first
  later = @batches[at + 1..].flat_map(batch => batch.edits).flat_map(step => step.paths())
  @batches[at].edits.retain(step => not any_overlap(later, step.paths()))
}

// Returns the name and contents of each file that's in the feed now.
pub fn History.feed_files(self) -> List<(Text, Text)> {
  var files = List<(Text, Text)>(), index_text: Text = if @is_index_bad { "oops\n" } else { "" }
  for batch in @batches {
    if batch.announced is some(paths) {
      index_text.add("{batch.number}\n")
      for path in paths { index_text.add("{batch.number} {path}\n") }
    }

    if batch.delivery is :absent { continue }
    var listed = batch_files(model.changes_text(batch.edits))
    if batch.delivery is :damaged { listed[listed.size - 2].1.add("#") }
    for (name, contents) in listed { files.push(("{batch.number}/{name}", contents)) }
  }

  files + [("index", index_text)]
}

// The batches that a run takes, and those that it turns away.
pub data Outcome { exit_code: Int, received: List<Int>, refused: List<Int> }

// Does what `backfill apply` should.
pub fn History.apply(edit self) -> Outcome {
  var received = List<Int>(), refused = List<Int>()
  for at in 0..@batches.size {
    batch = @batches[at]
    if batch.is_received or batch.delivery is :absent { continue }
    paths = batch.edits.flat_map(step => step.paths())
    if batch.delivery is :damaged or any_overlap(@paths_made_after(at), paths) {
      refused.push(batch.number)
    } else {
      received.push(batch.number)
      @batches[at].is_received = true
      @batches[at].is_abandoned = false
    }
  }

  held = @held_by(_ => true)
  for edit batch in @batches {
    for at in 0..batch.edits.size {
      if batch.is_received and not held.has((batch.number, at)) { batch.made.add(at) }
    }
  }

  Outcome {
    exit_code: if @is_index_bad or not refused.is_empty() { 1 } else { 0 },
    received,
    refused,
  }
}

pub fn History.numbers(self) -> List<Int> { @batches.map(batch => batch.number) }

pub fn History.is_abandoned(self, number: Int) -> Bool { @batches[number - @first].is_abandoned }

// Returns some of the batches' numbers, in any order.
pub fn History.draw_numbers(edit self) -> List<Int> {
  List.filled_by(@rng.below(2 * @batches.size), _ => @first + @rng.below(@batches.size))
}

// Does what `backfill abandon` should, and returns false if it should fail.
pub fn History.abandon(edit self, number: Int) -> Bool {
  at = number - @first
  if @batches[at].is_received or not @batches[at + 1..].any(batch => batch.is_received) {
    return false
  }

  @batches[at].is_abandoned = true
  true
}

fn Batch.edits_made(self) -> List<Edit> { @made.keys().sorted().map(at => @edits[at]) }

fn History.paths_made_after(self, at: Int) -> List<Text> {
  @batches[at + 1..].flat_map(batch => batch.edits_made()).flat_map(step => step.paths())
}

fn History.announced_for(self, batch: Batch) -> List<Text>? {
  if @is_index_bad { none } else { batch.announced }
}

// Returns the batch and position of each edit that waits, if only the chosen gaps have any work.
fn History.held_by(self, is_chosen: fn(Int) -> Bool) -> List<(Int, Int)> {
  var held = List<(Int, Int)>(), doubtful = List<Text>()
  for batch in @batches {
    if not batch.is_received {
      if batch.is_missing() and is_chosen(batch.number) {
        doubtful.extend(@announced_for(batch) else ["."])
      }

      continue
    }

    for at, step in batch.edits {
      if not batch.made.has(at) and any_overlap(doubtful, step.paths()) {
        doubtful.extend(step.paths())
        held.push((batch.number, at))
      }
    }
  }

  held
}

// The tree after the edits that have had their turn, made in the publisher's order.
pub fn History.tree_now(self) -> List<Text> {
  model.tree_after(@baseline + @batches.flat_map(batch => batch.edits_made()))
}

pub fn History.tree_in_order(self) -> List<Text> {
  model.tree_after(@baseline + @batches.flat_map(batch => batch.edits))
}

// What the log should say of the edits that have had their turn.
pub fn History.turns_now(self) -> List<Turn> {
  log_model.turns(
    @baseline,
    @batches.flat_map(batch => batch.edits_made().map(step => (batch.number, step))),
  )
}

pub fn History.turns_in_order(self) -> List<Turn> {
  log_model.turns(
    @baseline,
    @batches.flat_map(batch => batch.edits.map(step => (batch.number, step))),
  )
}

// Returns what `backfill status` should print.
pub fn History.status(self) -> Text {
  complete = @batches.find_where(
    batch => batch.is_missing() or (batch.is_received and batch.made.size < batch.edits.size)
  ) else @batches.size
  var lines: List<Text> = [
    if complete == 0 {
      "no batch is complete yet, and the first is {@first}"
    } else {
      "complete through batch {@first + complete - 1}"
    },
  ]

  unfinished =
    @batches.filter(batch => batch.is_received).sum(batch => batch.edits.size - batch.made.size)
  ready = unfinished - @held_by(_ => true).size
  if ready > 0 {
    lines.push("{ready.with_noun("change", "changes")} ready for the next apply")
  }

  for gap in @gaps() {
    if @batches[gap[0] - @first].is_abandoned {
      lines.push("batch {gap[0]} was abandoned")
      continue
    }

    held = @held_by(number => number == gap[0])
    count = held.size.with_noun("change", "changes")
    lines.push(
      if gap.size > 1 {
        "batches {gap[0]} to {gap[gap.size - 1]} are missing and not in the index, and block {count}"
      } else if @announced_for(@batches[gap[0] - @first]) is none {
        "batch {gap[0]} is missing and not in the index, and blocks {count}"
      } else {
        "batch {gap[0]} is missing, and blocks {count}"
      }
    )

    for (number, at) in held {
      lines.push("  batch {number}: {@batches[number - @first].edits[at].summary()}")
    }
  }

  lines.join("\n") + "\n"
}

// Returns the missing and abandoned batches that the database can know of. Missing neighbors that
// aren't in the index make one gap.
fn History.gaps(self) -> List<List<Int>> {
  last = @batches.find_last_where(batch => batch.is_received or @announced_for(batch) is not none)
    else -1
  var gaps = List<List<Int>>(), is_in_run = false
  for batch in @batches[..last + 1] {
    is_unknown = batch.is_missing() and @announced_for(batch) is none
    if is_unknown and is_in_run {
      gaps[gaps.size - 1].push(batch.number)
    } else if not batch.is_received {
      gaps.push([batch.number])
    }

    is_in_run = is_unknown
  }

  gaps
}
