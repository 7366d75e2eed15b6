// The index, which announces the branches that each batch will touch.
import sorted { SortedMap }
import ./branches { Branch }
import ./changes { Mistake }

// The limit leaves room for the number of the batch after it.
pub type BatchNumber = Int where 0 <= it < Int.max_value()

pub type Index = SortedMap<Int, List<Branch>>

pub fn parse_number(word: Str) -> BatchNumber? { BatchNumber.of(try word.parse_digits(10)) }

// Each line has a batch's number and then its branches. Several lines for one batch add up.
pub fn parse(text: Str) -> Index {
  claim if succeeds { result.is_valid() }

  // A line that's still being written would announce too little, so only whole ones count.
  whole_lines = if text.find_last('\n') is some(end) { text[..end] } else { "" }

  var announced = Index.new()
  changes.each_line(whole_lines, words => {
    number = parse_number(words[0]) else fail Mistake.not_a_number
    var touched = announced.remove(number) else []
    for word in words[1..] {
      touched.push(branches.parse(word) else fail Mistake.bad_path)
    }

    _ = announced.put(number, touched)
  })

  announced
}
