// The index, which announces the branches that each batch will touch.
import shlex
import sorted { SortedMap }
import ./branches { Branch }
import ./changes { BadLine, Mistake }

// The limit leaves room for the number of the batch after it.
pub type BatchNumber = Int where 0 <= it < Int.max_value()

pub type Index = SortedMap<Int, List<Branch>>

pub fn parse_number(word: Str) -> BatchNumber? { BatchNumber.of(try word.parse_digits(10)) }

// Each line has a batch's number and then its branches. Several lines for one batch add up.
pub fn parse(text: Str) -> Index {
  claim if succeeds { result.is_valid() }

  // A line that's still being written would announce too little, so only whole ones count.
  end = if text.find_last('\n') is some(at) { at + 1 } else { 0 }

  var announced = Index.new(), repeats_a_batch = false
  changes.each_line(text[..end], words => {
    number = parse_number(words[0]) else fail Mistake.not_a_number
    if announced.has(number) { repeats_a_batch = true }
    var touched = announced.remove(number) else []
    for word in words[1..] {
      touched.push(branches.parse(word) else fail Mistake.bad_path)
    }

    _ = announced.put(number, touched)
  })

  // Where a batch can have several lines, the rest of the index could add to any of them.
  if end < text.size {
    if repeats_a_batch or (leading_number(text[end..]) is some(number) and announced.has(number)) {
      fail BadLine { number: text.lines().size, mistake: :unfinished }
    }
  }

  announced
}

// The rest of the line may have been cut anywhere, even between quotes.
fn leading_number(line: Str) -> BatchNumber? {
  [word] = try shlex.split(try line.words().first()) else return none
  parse_number(word)
}
