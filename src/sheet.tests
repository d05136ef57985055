fn row_texts(input: Str) -> List<Text> { parse(input)[0].rows.map(row => row.text) }

test "a say: line starts an entry, and rows are added to it" {
  entries = parse("# Animals\nsay: A cat \n|   cat\n| A\nsay: No\n  |No")
  expect entries.map(entry => entry.said)
    == [ScriptLine { line_number: 2, text: "A cat" }, ScriptLine { line_number: 5, text: "No" }]
  expect entries[1].rows == [Row { line_number: 6, text: "No" }]
}

test "like: lines belong to the entry above them" {
  entries = parse("say: a\n| a\nlike: *b\n\nlike: *c\nsay: d")
  expect entries.map(entry => entry.likes.map(like => like.text).join(" ")) == ["*b *c", ""]
  expect parse("like: *a") fails Mistake { line_number: 1, .. }
  expect parse("say: a\nlike: *b\n| b") fails Mistake { line_number: 3, .. }
}

expect row_texts("say: a b\n|  b\n\n# low\n|a") == ["  b", "", "a"]
expect row_texts("\u{feff}say: a\r\n\t| a\t\r\n") == [" a"]
expect parse("").is_empty()

test "a line that's out of place or unreadable is refused" {
  expect parse("\n| cat") fails Mistake { line_number: 2, .. }
  expect parse(each("say: a\ncat", "say: a\n|\ta", "say: a\n| a\u{1b}[m")) fails Mistake {
    line_number: 2,
    ..,
  }

  expect parse("say: a b\n| a\n  | b") fails Mistake { line_number: 3, .. }
  expect parse(['#', '\n', 0xff]) fails Mistake { line_number: 2, .. }
}

table Line | text: Str {
  say      | "say: a"
  comment  | "# a"
  indented | " #\ta\u{1b}"
  blank    | ""
}

table LineEnd | text: Str {
  unix        | "\n"
  windows     | "\r\n"
  doubled     | "\r\r\n"
  bare_return | "\r"
}

test "no line is skipped, whatever ends the one before it" (lines: List<(Line, LineEnd)>) {
  entries = parse(lines.map(((line, end)) => "{line.text}{end.text}").join("")) catch _ {
    expect lines.any(((_, end)) => end is :bare_return)
    return
  }

  expect entries.size == lines.count(((line, _)) => line is :say)
}
