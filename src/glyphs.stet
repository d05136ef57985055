// Sorts the characters that a person sees into the kinds that scripts and pictures care about.
import unicode

pub type Kind = letter | space | hyphen | dash | dot | ellipsis | star | tilde | punctuation

// Anything that may be said aloud counts as a letter, so that "2" and "&" are never dropped.
pub fn kind(glyph: Str) -> Kind {
  require not glyph.is_empty()

  first = glyph.char_list().first() else panic("a glyph is never empty")
  if first.is_space() { return :space }
  match first {
    '-' | '‐' | '‑' => :hyphen
    '–' | '—' => :dash
    '.' => :dot
    '…' => :ellipsis
    '*' => :star
    '~' => :tilde
    '&' | '%' | '#' | '@' => :letter
    else => if is_silent(first) { :punctuation } else { :letter }
  }
}

pub fn is_digit(glyph: Str) -> Bool { glyph.chars.any(c => unicode.is_digit(c)) }

// Unicode doesn't count straight quotes, or their full-width forms, as opening or closing.
pub fn is_quote_or_bracket(c: Char) -> Bool {
  c is '"' | '\'' | '\u{ff02}' | '\u{ff07}'
    or unicode.category(c) is :open_punctuation | :close_punctuation | :initial_punctuation
      | :final_punctuation
}

fn is_silent(c: Char) -> Bool {
  unicode.category(c).label.starts_with("P") or unicode.char_width(c) == 0
}

// Word processors put an en dash in place of a `-`, so a minus may be typed either way. Whether a
// dash is said as a minus depends on where it stands, and that's for signs.stet to decide.
pub table Minus | text: Str | other: Str {
  plain         | "-"       | "–"
  en_dash       | "–"       | "-"
}

pub fn is_minus(glyph: Str) -> Bool { glyph == Minus.plain.text or glyph == Minus.en_dash.text }

// Spells every minus one way.
pub fn with_minus(text: Str, minus: Minus) -> Text { text.replace(minus.other, minus.text) }

// Two spellings have the same key if they differ only in capitals, in the shape of an apostrophe
// or a minus, or in how accents are encoded.
pub fn key(text: Str) -> Text { folded(text, :plain) }

// A word's label is like its key, but is for a person to find in the script. So it's spelled with
// the minus that opens the word.
pub fn label(word: Str) -> Text {
  folded(word, if word.starts_with(Minus.en_dash.text) { :en_dash } else { :plain })
}

fn folded(text: Str, minus: Minus) -> Text {
  with_minus(unicode.fold_simple(unicode.nfc(text)).replace("’", "'").replace("‘", "'"), minus)
}

expect kind(each("a", "é", "猫", "7", "&", "+")) == :letter
expect kind(each("?", "'", "”", "¿", "\u{200b}")) == :punctuation
expect kind("\u{a0}") == :space
expect key("E\u{301}") == key("é")
expect key(each("-3rd", "–3RD")) == "-3rd"
expect label("-3RD") == "-3rd" and label("–3RD") == "–3rd"
