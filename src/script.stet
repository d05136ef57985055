// Reads a line of the script, such as `Is that an *el-e-phant?`, into letters and syllables.
import unicode
import ./glyphs

// A syllable is marked as stressed with `*`, and as the line's main emphasis with `**`.
pub table Stress | rank: Int {
  plain          | 0
  stressed       | 1
  main           | 2
}

// The largest thing that starts at a letter.
pub type Start = word | syllable | nothing

pub data Letter {
  text: Text,  // This includes any punctuation up to the next letter of the word, as in "n'".
  key: Text,
  starts: Start,
  stress: Stress,
  follows_ellipsis: Bool,
  closing: Text = "",  // The punctuation that ends the word, if this is its last letter.
}

pub data Syllable {
  text: Text,
  starts_word: Bool,
  stress: Stress = :plain,
  follows_ellipsis: Bool = false,
  closing: Text = "",
}

pub table Problem | message: Str {
  no_words        | "this line has no words"
  stray_star      | "a * goes just before its syllable, as in ba-*na-na"
}

pub fn letters(line: Str) -> List<Letter> {
  var found = List<Letter>(), gap = ""
  for glyph in unicode.graphemes(line) {
    if glyphs.kind(glyph) is not :letter {
      gap.add(glyph)
      continue
    }

    starts: Start = if found.is_empty() { :word } else { start_after(gap) }
    if edit found.last() is some(previous) {
      match starts {
        :word => previous.closing = closing_marks(gap)
        :syllable => {}
        :nothing => previous.text.add(gap.replace("~", ""))
      }
    }

    follows_ellipsis = not found.is_empty() and has_ellipsis(gap)
    stress = stress_after(gap)
    found.push(Letter { text: glyph, key: glyphs.key(glyph), starts, stress, follows_ellipsis })
    gap = ""
  }

  edit last = found.last() else fail Problem.no_words
  if gap.contains("*") { fail Problem.stray_star }
  last.closing = closing_marks(gap)
  found
}

// A gap is whatever stands between two letters.
fn start_after(gap: Str) -> Start {
  kinds = unicode.graphemes(gap).map(glyph => glyphs.kind(glyph))
  if kinds.has(:space) or kinds.has(:dash) or gap.contains("--") or has_ellipsis(gap) {
    return :word
  }

  if kinds.has(:hyphen) or kinds.has(:star) { :syllable } else { :nothing }
}

fn stress_after(gap: Str) -> Stress {
  (_, some(after_star)) = gap.cut('*') else return :plain
  for glyph in unicode.graphemes(after_star) {
    if glyphs.kind(glyph) is not :star | :punctuation { fail Problem.stray_star }
  }

  if after_star.contains("*") { :main } else { :stressed }
}

fn has_ellipsis(gap: Str) -> Bool { gap.count(".") >= 2 or gap.contains("…") }

// An ellipsis is left out, since it's shown as a pause.
fn closing_marks(gap: Str) -> Text {
  var marks = ""
  for c in gap.chars {
    if c is '?' | '!' | ',' | ';' | ':' or (c == '.' and not has_ellipsis(gap)) {
      marks.push_char(c)
    }
  }

  marks
}

pub fn syllables(spelled: [Letter]) -> List<Syllable> {
  var found = List<Syllable>()
  for letter in spelled {
    if letter.starts is not :nothing {
      found.push(Syllable {
        text: "",
        starts_word: letter.starts is :word,
        stress: letter.stress,
        follows_ellipsis: letter.follows_ellipsis,
      })
    }

    edit syllable = found.last() else panic("a line's first letter starts a word")
    syllable.text.add(letter.text)
    syllable.closing = letter.closing
  }

  found
}

pub fn parse(line: Str) -> List<Syllable> { syllables(letters(line)) }

// Returns the index of each word's first syllable, and the index after its last.
pub fn word_ranges(line: [Syllable]) -> List<(Int, Int)> {
  claim if every syllable in line { syllable.starts_word } {
    result.size == line.size and every at, range in result { range == (at, at + 1) }
  }

  var ranges = List<(Int, Int)>(), start = 0
  for end in 1..=line.size {
    if end == line.size or line[end].starts_word {
      ranges.push((start, end))
      start = end
    }
  }

  ranges
}

// A word has the same key however it's hyphenated or capitalized.
pub fn word_key(word: [Syllable]) -> Text {
  glyphs.key(word.map(syllable => syllable.text).join(""))
}
