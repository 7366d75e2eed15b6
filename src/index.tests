import ./changes { BadLine }

fn branches_of(announced: Index, number: Int) -> Text? {
  (try announced.get(number)).map(branch => branches.quoted(branch)).join(" ")
}

test "a batch can touch several branches, the whole tree or nothing" {
  announced = parse("# May\n2 a/b 'c d/'\n003 .\n4\n2 e\n")
  expect branches_of(announced, 2) == "a/b 'c d' e"
  expect branches_of(announced, 3) == "."
  expect branches_of(announced, 4) == ""
  expect branches_of(announced, 5) is none
}

test "an unfinished line announces nothing" {
  expect parse("1 a\n2 b").keys() == [1]
  expect parse(each("", "1 a")).is_empty()
}

test "a mistake is reported with its line" {
  word = each("x", "-1", "9223372036854775807", "99999999999999999999")
  expect parse("1 a\n{word} a\n") fails BadLine { number: 2, mistake: :not_a_number }
  expect parse("1 a/../b\n") fails BadLine { number: 1, mistake: :bad_path }
}
