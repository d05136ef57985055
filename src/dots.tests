import ./samples { Few }
import ./script { parse, texts }

test "a single dot on a word is a full stop, if a space and an ellipsis follow it" {
  gap = "{each(".", "”.")}{each(" ", "  ", "\u{a0}")}{each("...", "…", "......", "... .")}"
  expect texts("cat{gap}") == ["cat."]
  expect texts("cat{gap} so") == ["cat.", "so"]
  expect parse("cat{gap}so")[1].follows_ellipsis
}

test "any other dot beside an ellipsis is part of it" {
  gap = each(
    ". . .",
    ". . . .",
    ". ..",
    "....",
    ".…",
    ".. ...",
    "…. …",
    " . ...",
    " “. ...",
    "... .",
  )
  expect texts("cat{gap} so") == ["cat", "so"]
  expect parse("cat{gap} so")[1].follows_ellipsis
}

test "dots on both sides of a bracket part words, and give one full stop" {
  expect texts(each("etc.).So", "etc.].So", "etc...). ... So")) == ["etc.", "So"]
  expect texts("(so...?). Go") == ["so?.", "Go"]
}

table Dots | text: Str | is_ellipsis: Bool {
  single   | "."       | false
  three    | "..."     | true
  four     | "...."    | true
  spaced   | ". . ."   | true
  glyph    | "…"       | true
}

const enclosers = "\"'“”‘’„«»‹›「」\u{ff02}\u{ff07}()[]\{}（）"

// What comes after a quote or bracket, up to the next.
data Enclosed { mark: u8, has_space: Bool, dots: Dots? }

test "among quotes and brackets, a single dot is a full stop and only an ellipsis is a pause" (
  first: Dots?,
  rest: Few<Enclosed, 0, 3>,
) {
  marks = enclosers.char_list()
  var gap: Text = first?.text else ""
  for each in rest {
    gap.push_char(marks[Int(each.mark) % marks.size])
    gap.add("{if each.has_space { " " } else { "" }}{each.dots?.text else ""}")
  }

  typed = ([first] + rest.map(each => each.dots)).filter_map(dots => dots)
  word = if typed.has(:single) { "cat." } else { "cat" }
  expect texts("cat{gap}") == [word]
  expect texts("cat{gap} so") == [word, "so"]
  expect parse("cat{gap} so")[1].follows_ellipsis == typed.any(dots => dots.is_ellipsis)
}
