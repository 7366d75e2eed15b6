import ./changes { BadLine }

fn branches_of(announced: Index, number: Int) -> Text? {
  (try announced.get(number)).map(branch => branches.quoted(branch)).join(" ")
}

test "a batch can touch several branches, the whole tree or nothing" {
  announced = parse("# May\n2 a/b 'c d/'\n003 .\n4\n2 e\n")
  expect branches_of(announced, 2) == "a/b 'c d' e"
  expect branches_of(announced, 3) == "."
  expect branches_of(announced, 4) == ""
  expect branches_of(announced, 5) is none
}

test "an unfinished line spoils an index that has several lines for a batch" {
  expect parse(each("1 a\n2 b\n1 'c d", "1 a\n2 b\n '01' c", "1 a\n1 b\n2")) fails BadLine {
    number: 3,
    mistake: :unfinished,
  }
}

test "an unfinished line announces nothing" {
  expect parse("1 a\n2 b").keys() == [1]
  expect parse(each("", "1 a")).is_empty()
}

type Line { number: Int where 0 <= it <= 3, journals: List<Journal> }
type Journal = bmj | cell | lancet

fn Line.text(self) -> Text {
  "{@number * 7} {@journals.map(journal => journal.name).join(" ")}\n"
}

// An index that's cut where a line ends, or before any batch's second line has shown its number,
// looks just like one that has nothing more for those batches. So README.md tells a publisher to
// write such an index under another name, and then rename it.
test "an index that shows that it's cut short never announces less for a batch than it will" (
  lines: List<Line>,
) {
  text = lines.map(line => line.text()).join("")
  whole = parse(text)
  for size in 1..text.size {
    if text[size - 1] == '\n' { continue }
    numbers = text[..size].lines().map(line => line.cut(' ').0)
    cut_short = parse(text[..size]) catch _ {
      expect Set.of(numbers).size < numbers.size
      continue
    }

    expect if Set.of(numbers).size < numbers.size {
      cut_short.keys().all(number => branches_of(cut_short, number) == branches_of(whole, number))
    } else {
      cut_short.size == numbers.size - 1
    }
  }
}

test "a mistake is reported with its line" {
  word = each("x", "-1", "9223372036854775807", "99999999999999999999")
  expect parse("1 a\n{word} a\n") fails BadLine { number: 2, mistake: :not_a_number }
  expect parse("1 a/../b\n") fails BadLine { number: 1, mistake: :bad_path }
}
