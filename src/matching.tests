// The script is on line 1, and the picture's only row is on line 2.
fn outcome(line: Str, row: Str) -> Text {
  typed = pieces.from_rows([pieces.Row { line_number: 2, text: row }])
  matches = against_script(typed, script.letters(line), 1) catch Mistake(mistake) {
    return "{mistake.line_number}: {mistake.message}"
  }

  matches.map(each => "{each.letter}").join("")
}

test "capitals and punctuation needn't match" {
  expect outcome("Don't, Zoë!", "dont ZO-e\u{308}") == "0123456"
}

test "repeats and tildes stretch the letter before them" {
  expect outcome("a cat", "a~ caaat") == "0012223"
  expect outcome("hello", "hel llo oo") == "01233444"
  expect outcome("an ant", "annn aaant") == "011122234"
  expect outcome("a apple", "aaa ap ple") == "00012345"
}

test "other words are refused" {
  expect outcome("a cat", "a dog") == "2: the picture has \"dog\" where the script has \"cat\""
  expect outcome("a cat", "cat a") == "2: the picture has \"cat\" where the script has \"a\""
  expect outcome("a cat", "a cats") == "2: the picture has \"cats\" where the script has \"cat\""
  expect outcome("good", "god") == "2: the picture has \"god\" where the script has \"good\""
  expect outcome("a cat", "~ a cat") == "2: the picture has \"~\" where the script has \"a\""
}

test "missing and extra words are refused" {
  expect outcome("a cat", each("a", "a ca")) == "1: the picture stops before the end of \"cat\""
  expect outcome("a cat", "a cat now") == "2: the picture has \"now\" after the script has ended"
}

test "words have to part where the script's do" {
  expect outcome("an ice", "a nice") == "2: the picture has \"nice\" where the script has \"an\""
}

test "a doubled letter or a repeated digit isn't a stretch" {
  hint = "(to stretch a letter, type it three times or add a ~)"
  expect outcome("hop", "hoop") == "2: the picture has \"hoop\" where the script has \"hop\" {hint}"
  expect outcome("to order", "too order")
    == "2: the picture has \"too\" where the script has \"to\" {hint}"
  expect outcome("10", "1000") == "2: the picture has \"1000\" where the script has \"10\""
}

fn words_up_to(size: Int) -> List<Text> {
  if size == 0 { return [] }
  var words: List<Text> = ["a", "b"]
  for rest in words_up_to(size - 1) { words.extend(["a{rest}", "b{rest}"]) }
  words
}

test "every short word matches just itself and its stretched spellings" {
  for word in words_up_to(4) {
    for typed in words_up_to(6) {
      wanted = word.bytes.chunks_by(byte => byte)
      given = typed.bytes.chunks_by(byte => byte)
      var fits = wanted.size == given.size and word[0] == typed[0]
      for at in 0..wanted.size {
        fits =
          fits and (given[at].size == wanted[at].size or given[at].size > max(wanted[at].size, 2))
      }

      expect outcome(word, typed).contains("the picture") != fits
    }
  }
}
