// feed.tests has the cases that read a whole batch by its checksums.
import ./publisher { sum_line }

test "a name with a backslash is read as sha256sum escapes it" {
  expect parse_line(`\` + sum_line(`a\\b`, "").trim_end())?.0 == `a\b`
}
