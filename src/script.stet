// Reads a line of the script, such as `Is that an *el-e-phant?`, into letters and syllables.
import unicode
import ./dots
import ./glyphs
import ./signs
import ./spans { Span }

// A syllable is marked as stressed with `*`, and as its sentence's main emphasis with `**`.
pub table Stress | rank: Int {
  plain          | 0
  stressed       | 1
  main           | 2
}

// The largest thing that starts at a letter.
pub type Start = word | syllable | nothing

pub data Letter {
  text: Text,  // This includes any punctuation up to the next letter of the word, as in "n'".
  key: Text,
  starts: Start,
  stress: Stress,
  follows_ellipsis: Bool,
  closing: Text = "",  // The punctuation that ends the word, if this is its last letter.
}

pub data Syllable {
  text: Text,
  starts_word: Bool,
  stress: Stress = :plain,
  follows_ellipsis: Bool = false,
  closing: Text = "",
}

// A line has a first letter, which starts a word and has no pause before it.
pub spec fn opens_with_word(spelled: [Letter]) -> Bool {
  spelled.size > 0 and spelled[0].starts is :word and not spelled[0].follows_ellipsis
}

pub table Problem  | message: Str {
  no_words         | "this line has no words"
  stray_star       | "a * goes just before its syllable, as in ba-*na-na"
  star_after_minus | "a * goes in front of a minus sign, as in *-3"
}

pub fn letters(line: Str) -> List<Letter> {
  claim if succeeds { opens_with_word(result) }

  typed = unicode.graphemes(line).list()
  said_signs = signs.in_line(typed)
  var found = List<Letter>(), gap = ""
  for at, glyph in typed {
    invariant found.size == 0 or opens_with_word(found)

    if glyphs.kind(glyph) is not :letter and not said_signs.has(at) {
      gap.add(glyph)
      continue
    }

    starts: Start = if found.is_empty() { :word } else { start_after(gap) }
    if edit found.last() is some(previous) {
      if starts is :word {
        previous.closing = closing_marks(gap)
      } else {
        previous.text.add(inner_marks(gap))
      }
    }

    follows_ellipsis = not found.is_empty() and dots.has_ellipsis(gap)
    stress = stress_after(gap)
    found.push(Letter { text: glyph, key: glyphs.key(glyph), starts, stress, follows_ellipsis })
    gap = ""
  }

  edit last = found.last() else fail Problem.no_words
  if gap.contains("*") { fail Problem.stray_star }
  last.closing = closing_marks(gap)
  found
}

// A gap is whatever stands between two letters.
pub fn start_after(gap: Str) -> Start {
  kinds = unicode.graphemes(gap).map(glyph => glyphs.kind(glyph))
  if kinds.has(:space) or kinds.has(:dash) or gap.contains("--") or dots.part_words(gap) {
    return :word
  }

  if kinds.has(:hyphen) or kinds.has(:star) { :syllable } else { :nothing }
}

fn stress_after(gap: Str) -> Stress {
  (_, some(after_star)) = gap.cut('*') else return :plain
  for glyph in unicode.graphemes(after_star) {
    if glyphs.kind(glyph) is not :star | :punctuation { fail Problem.stray_star }
  }

  if after_star.contains("*") { :main } else { :stressed }
}

// Hyphens and stars only mark syllables. Tildes and square brackets are left out too, or the
// notation would show them as a stretch or a slide.
fn inner_marks(gap: Str) -> Text {
  var marks = ""
  for glyph in unicode.graphemes(gap) {
    if glyphs.kind(glyph) is :hyphen | :star { continue }
    for c in glyph.chars {
      if c is not '~' | '[' | ']' { marks.push_char(c) }
    }
  }

  marks
}

// An ellipsis is left out, since it's shown as a pause. Only the first full stop is kept.
fn closing_marks(gap: Str) -> Text {
  full_stop = dots.find_full_stop(gap)
  var marks = ""
  for (at, c) in unicode.char_indices(gap) {
    if c is '?' | '!' | ',' | ';' | ':' or full_stop == at { marks.push_char(c) }
  }

  marks
}

pub spec fn syllable_count(spelled: [Letter]) -> Int {
  spelled.count(letter => letter.starts is not :nothing)
}

// The index of the syllable that a letter is in.
pub spec fn syllable_of(spelled: [Letter], at: Int) -> Int {
  if 0 <= at < spelled.size { syllable_count(spelled[..at + 1]) - 1 } else { -1 }
}

pub fn syllable_by_letter(spelled: [Letter]) -> List<Int> {
  claim result.size == spelled.size
  claim every at, syllable in result { syllable == syllable_of(spelled, at) }

  var found = List<Int>(), count = 0
  for letter in spelled {
    if letter.starts is not :nothing { count += 1 }
    found.push(count - 1)
  }

  found
}

// The text of the letters that are in one syllable.
pub spec fn text_of(spelled: [Letter], syllable: Int) -> [u8] {
  claim if syllable >= syllable_count(spelled) { result.size == 0 }

  last = spelled.last() else return []
  before = text_of(spelled[..spelled.size - 1], syllable)
  if syllable_count(spelled) - 1 == syllable { before + last.text.bytes } else { before }
}

pub fn syllables(spelled: [Letter]) -> List<Syllable> {
  // Every letter appears once, in order, and in its own syllable.
  claim result.size == syllable_count(spelled)
  claim result.flat_map(syllable => syllable.text.bytes)
    == spelled.flat_map(letter => letter.text.bytes)
  claim every at, syllable in result { syllable.text.bytes == text_of(spelled, at) }

  // A syllable has the marks that came before its first letter.
  claim every at, letter in spelled {
    if letter.starts is not :nothing { has_marks_of(result[syllable_of(spelled, at)], letter) }
  }

  var found = List<Syllable>()
  for done, letter in spelled {
    invariant found.size == syllable_count(spelled[..done])
    invariant found.flat_map(syllable => syllable.text.bytes)
      == spelled[..done].flat_map(each => each.text.bytes)
    invariant every at, syllable in found { syllable.text.bytes == text_of(spelled[..done], at) }
    invariant every at in 0..done {
      if spelled[at].starts is not :nothing {
        0 <= syllable_of(spelled, at) < found.size
          and has_marks_of(found[syllable_of(spelled, at)], spelled[at])
      }
    }

    if letter.starts is not :nothing {
      found.push(Syllable {
        text: "",
        starts_word: letter.starts is :word,
        stress: letter.stress,
        follows_ellipsis: letter.follows_ellipsis,
      })
    }

    edit syllable = found.last() else panic("a line's first letter starts a word")
    syllable.text.add(letter.text)
    syllable.closing = letter.closing
  }

  found
}

spec fn has_marks_of(syllable: Syllable, first: Letter) -> Bool {
  syllable.starts_word == (first.starts is :word)
    and syllable.stress == first.stress
    and syllable.follows_ellipsis == first.follows_ellipsis
}

// The index of the word that a syllable is in.
pub spec fn word_of(sentence: [Syllable], at: Int) -> Int {
  if 0 <= at < sentence.size {
    sentence[1..at + 1].count(syllable => syllable.starts_word)
  } else {
    -1
  }
}

pub spec fn last_word(sentence: [Syllable]) -> Int { word_of(sentence, sentence.size - 1) }

// Returns the span of syllables that each word has.
pub fn words(sentence: [Syllable]) -> List<Span> {
  claim if every syllable in sentence { syllable.starts_word } {
    result.size == sentence.size
      and every at, word in result { word.start == at and word.end == at + 1 }
  }

  claim result.size == last_word(sentence) + 1
  claim every at, word in result { is_word(sentence, at, word) }

  var found = List<Span>(), start = 0
  for end in 1..=sentence.size {
    if end == sentence.size or sentence[end].starts_word {
      found.push(Span { start, end })
      start = end
    }
  }

  found
}

// Whether a word has just the syllables of `span`.
pub spec fn is_word(sentence: [Syllable], word: Int, span: Span) -> Bool {
  0 <= span.start < span.end <= sentence.size and every at in 0..sentence.size {
    (word_of(sentence, at) < word) == (at < span.start)
      and (word_of(sentence, at) > word) == (at >= span.end)
  }
}

// A word as it's written with no hyphens or stars.
pub fn spelling(word: [Syllable]) -> Text { word.map(syllable => syllable.text).join("") }

// A word has the same key however it's hyphenated or capitalized.
pub fn word_key(word: [Syllable]) -> Text { glyphs.key(spelling(word)) }
