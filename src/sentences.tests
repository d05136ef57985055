// Writes each sentence's syllables, with a bar between sentences.
fn parted(line: Str) -> Text {
  split(script.parse(line)).map(sentence => sentence.map(each => each.text).join(" ")).join(" | ")
}

test "a sentence ends at a full stop, a question mark or an exclamation mark" {
  expect parted("That is a cat. Can you say cat?") == "That is a cat | Can you say cat"
  expect parted(each("No! Go", "No? *Go", "No?! Go.", "“No.” (Go)", "No !—Go")) == "No | Go"
  expect parted("Count! 1. -2. 猫") == "Count | 1 | -2 | 猫"
  expect parted(each("No, Go", "No; Go", "No: Go", "No—Go")) == "No Go"
}

test "it doesn't end before a lowercase letter" {
  expect parted("Is \"*Moo!\" a **word?") == "Is Moo a word"
  expect parted("Oh. *é-lan? (yes)") == "Oh é lan yes"
}

test "it doesn't end at a title's own full stop" {
  title = each("Mr", "Mrs", "Ms", "Dr")
  expect parted("Is it {each("", "*", "“")}{title}{each(".", ".,")} Fox?") == "Is it {title} Fox"
  expect parted("A {title}{each("?", "!", ".?")} Yes") == "A {title} | Yes"
}

test "a dot after a title's dot and a bracket doesn't end it either" {
  expect parted("Ask (the Dr.). He knows.") == "Ask the Dr He knows"
}

test "only those four spellings are titles" {
  word = each("St", "MR", "ms", "Drs", "J")
  expect parted("A {word}. Fox") == "A {word} | Fox"
}

test "an ellipsis isn't a full stop, and nor is a dot inside a word" {
  expect parted(each("Hmm... Is", "Hmm… Is", "Hmm . . . Is", "Hmm. . . Is")) == "Hmm Is"
  expect parted(each("Hmm! ... Is", "Hmm...? Is")) == "Hmm | Is"
  expect parted("Is 3.5 A.*B") == "Is 3.5 A. B"
}

test "a full stop before an ellipsis ends a sentence, as any other does" {
  ellipsis = each("...", "…")
  expect parted("Hmm. {ellipsis} Is") == "Hmm | Is"
  expect parted("Hmm. {ellipsis} is") == "Hmm is"
  expect parted("Dr. {ellipsis} Fox") == "Dr Fox"
}

fn asks(sentence: Str) -> Bool { is_question(script.parse(sentence)) }

expect asks(each("Is it?", "Is it?!", "Is it!?", "“Is it?”", "Is it...?"))
expect not asks(each("Is it", "Is it!", "Is it.", "Is it? he said."))

table Word | text: Str | is_title: Bool | is_lowercase: Bool {
  capital  | "Cat"     | false          | false
  longer   | "Ti-*ger" | false          | false
  small    | "*cat"    | false          | true
  number   | "3.5"     | false          | false
  title    | "Mrs"     | true           | false
}

table Marks    | text: Str | is_stop: Bool {
  nothing      | ""        | false
  comma        | ","       | false
  ellipsis     | "..."     | false
  full_stop    | "."       | true
  paused       | ". ..."   | true
  question     | "?"       | true
  quoted       | "!”"      | true
  bracketed    | ".)."     | true
  quoted_pause | ".” ..."  | true
  trailing     | "...)"    | false
}

test "any line is parted just where the rule says" (words: List<(Word, Marks)>) {
  var line = "Go", expected = "Go", has_stopped = false
  for (word, marks) in words {
    if has_stopped and not word.is_lowercase { expected.add(" |") }
    line.add(" {word.text}{marks.text}")
    expected.add(" {word.text.replace("*", "").replace("-", " ")}")
    has_stopped = marks.is_stop
      and not (word.is_title and marks is :full_stop | :paused | :bracketed | :quoted_pause)
  }

  expect parted(line) == expected
}
