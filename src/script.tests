import ./samples { SampleSentence }

// Other modules' tests use this too.
pub fn parse(line: Str) -> List<Syllable> { syllables(letters(line)) }

pub fn texts(line: Str) -> List<Text> {
  parse(line).map(syllable => syllable.text + syllable.closing)
}

test "hyphens part syllables, and spaces part words" {
  line = "Is that an *el-e-phant?"
  expect texts(line) == ["Is", "that", "an", "el", "e", "phant?"]
  expect parse(line).map(syllable => syllable.starts_word) == [true, true, true, true, false, false]
}

test "stars mark stress" {
  expect parse("*big ba**na-na").map(syllable => syllable.stress)
    == [:stressed, :plain, :main, :plain]
}

test "a dash or an ellipsis parts words, and an ellipsis is remembered" {
  line = parse("...well...no—yes--so… go")
  expect line.map(syllable => syllable.text) == ["well", "no", "yes", "so", "go"]
  expect line.all(syllable => syllable.starts_word and syllable.closing == "")
  expect line.map(syllable => syllable.follows_ellipsis) == [false, true, false, false, true]
}

expect texts("“Don't,” said Zoë.") == ["Don't,", "said", "Zoë."]
expect texts("2 cats & 3.5 dogs ?!") == ["2", "cats", "&", "3.5", "dogs?!"]
expect parse(each("", "?!", " - ")) fails Problem.no_words
expect parse(each("a *cat*", "*big* cat", "a * cat", "el*-e")) fails Problem.stray_star

test "any text is read into syllables that have letters, or is refused" (line: Text) {
  found = parse(line) catch _ { return }
  expect found[0].starts_word
  expect found.all(syllable => not syllable.text.is_empty())
}

table Mark | text: Str {
  nothing  | ""
  comma    | ","
  stop     | "."
  surprise | "?!"
}

// What's typed after a word.
data Break { closing: Mark, has_ellipsis: Bool }

test "a typed line is read into the syllables and marks that were meant" (
  sample: SampleSentence,
  has_main: Bool,
  breaks: List<Break>,
) {
  var meant = sample.build(), typed = ""
  if has_main { meant[sample.before.size].stress = :main }
  for at in 0..meant.size {
    typed.add("*".repeat(meant[at].stress.rank) + meant[at].text)
    if at + 1 < meant.size and not meant[at + 1].starts_word {
      typed.add("-")
      continue
    }

    after = breaks.get(at) else Break { closing: :nothing, has_ellipsis: false }
    typed.add("{after.closing.text} {if after.has_ellipsis { "... " } else { "" }}")
    meant[at].closing = after.closing.text
    if at + 1 < meant.size { meant[at + 1].follows_ellipsis = after.has_ellipsis }
  }

  expect parse(typed) == meant
}

table InnerMark | text: Str {
  nothing       | ""
  apostrophe    | "'"
  colon         | ":"
  slash         | "/"
}

table Parting | text: Str {
  nothing     | ""
  hyphen      | "-"
  star        | "*"
  both        | "-**"
}

test "marking a word's syllables never changes its spelling" (
  gaps: List<(InnerMark, Parting, InnerMark)>,
) {
  var word = "o", marked = "o"
  for (before, parting, after) in gaps {
    word.add("{before.text}{after.text}k")
    marked.add("{before.text}{parting.text}{after.text}k")
  }

  expect texts(marked).join("") == word
}
