test "each kind of change is read, around comments and blank lines" {
  text = """
    # Corrections for May
    add lancet/1.xml new/1.xml

    replace 'The BMJ/2.xml' 2.xml  # a new title
    move lancet/ archive/lancet
    remove cell
    """
  expect parse(text) == [
    Change { path: ["lancet", "1.xml"], action: :add(["new", "1.xml"]) },
    Change { path: ["The BMJ", "2.xml"], action: :replace(["2.xml"]) },
    Change { path: ["lancet"], action: :move(["archive", "lancet"]) },
    Change { path: ["cell"], action: :remove },
  ]
  expect parse(text).map(change => "{change}")
    == ["add lancet/1.xml", "replace 'The BMJ/2.xml'", "move lancet archive/lancet", "remove cell"]
}

test "a mistake is reported with its line" {
  expect parse("remove a\n\nremove 'b") fails BadLine { number: 3, mistake: :open_quote }
  expect parse(each("add a", "remove a b", "delete a")) fails BadLine { mistake: :not_a_change, .. }
  expect parse(each("move a a/b", "move a/b a", "move a a/")) fails BadLine {
    mistake: :into_itself,
    ..,
  }
}

test "a change can't reach outside the tree or its batch, or take the whole tree" {
  expect parse(
    each("remove ..", "remove .", "add /etc/x f", "add a ../f", "move a ../a")
  ) fails BadLine { mistake: :bad_path, .. }
}

test "a change is skipped where it doesn't fit the tree" {
  expect obstacle(:add(["f"]), :article, :article) is none
  expect obstacle(:add(["f"]), :folder, :folder) == :is_folder
  expect obstacle(:add(["f"]), :below_article, :below_article) == :below_article
  expect obstacle(:replace(["f"]), :vacant, :vacant) == :absent
  expect obstacle(:move(["b"]), :folder, :vacant) is none
  expect obstacle(:move(["b"]), :article, :folder) == :target_taken
  expect obstacle(:remove, :folder, :folder) is none
}

// Words that a line can be made of. The last few can't be read, though their quotes are closed.
table Word      | text: Str        | is_bad: Bool {
  plain         | `caf9`           | false
  escaped_quote | `it\'s`          | false
  single_quoted | `'\xe9\'`        | false
  double_quoted | `"\c\"'"`        | false
  good_escapes  | `$'\xc3\xa9\'x'` | false
  not_utf8      | `$'caf\xe9'`     | true
  octal         | `$'\351'`        | true
  nul           | `$'\0'`          | true
  no_number     | `$'\x'`          | true
  control       | `$'\cA'`         | true
  surrogate     | `$'\ud800'`      | true
  too_high      | `$'\U00110000'`  | true
}

table Ending    | text: Str {
  nothing       | ""
  comment       | ` # it's \`
  backslash     | ` a\`
  open_single   | ` 'a\`
  open_double   | ` "a\"`
  open_escaping | ` $'a\'`
}

test "a line that can't be split into words is refused for a reason that's true of it" (
  words: List<Word>,
  ending: Ending,
) {
  line = words.map(word => word.text).join(" ") + ending.text
  has_bad_escape = words.any(word => word.is_bad)
  each_line(line, _ => {}) catch bad {
    expect if ending is :open_single | :open_double | :open_escaping {
      bad.mistake.message.contains("quote")
    } else {
      bad.mistake.message.contains("escape") and (has_bad_escape or ending is :backslash)
    }

    expect bad.mistake.message.contains("backslash")
      == (ending is :backslash and not has_bad_escape)
    return
  }

  expect ending is :nothing | :comment and not has_bad_escape
}
