// Sorts the characters that a person sees into the kinds that scripts and pictures care about.
import unicode

pub type Kind = letter | space | hyphen | dash | dot | ellipsis | star | tilde | punctuation

// Anything that may be said aloud counts as a letter, so that "2" and "&" are never dropped.
pub fn kind(glyph: Str) -> Kind {
  require not glyph.is_empty()

  first = glyph.char_list().first() else panic("a glyph is never empty")
  if first.is_space() { return :space }
  match first {
    '-' | '‐' | '‑' => :hyphen
    '–' | '—' => :dash
    '.' => :dot
    '…' => :ellipsis
    '*' => :star
    '~' => :tilde
    '&' | '%' | '#' | '@' => :letter
    else => if is_silent(first) { :punctuation } else { :letter }
  }
}

// A dot that's beside another is part of an ellipsis.
pub fn kind_at(typed: [Str], at: Int) -> Kind {
  is_in_dots =
    typed[at] == "." and (typed.get(at - 1) is some(".") or typed.get(at + 1) is some("."))
  if is_in_dots { :ellipsis } else { kind(typed[at]) }
}

pub fn is_digit(glyph: Str) -> Bool { glyph.chars.any(c => unicode.is_digit(c)) }

// Unicode doesn't count straight quotes, or their full-width forms, as opening or closing.
pub fn is_quote_or_bracket(c: Char) -> Bool {
  c is '"' | '\'' | '\u{ff02}' | '\u{ff07}'
    or unicode.category(c) is :open_punctuation | :close_punctuation | :initial_punctuation
      | :final_punctuation
}

fn is_silent(c: Char) -> Bool {
  unicode.category(c).label.starts_with("P") or unicode.char_width(c) == 0
}

// Two spellings have the same key if they differ only in capitals, in the shape of an apostrophe
// or a minus, or in how accents are encoded.
pub fn key(text: Str) -> Text {
  unicode.fold_simple(unicode.nfc(text)).replace("’", "'").replace("‘", "'").replace("–", "-")
}

expect kind(each("a", "é", "猫", "7", "&", "+")) == :letter
expect kind(each("?", "'", "”", "¿", "\u{200b}")) == :punctuation
expect kind("\u{a0}") == :space
expect key("E\u{301}") == key("é")
