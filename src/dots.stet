// Tells an ellipsis from a full stop. Three things differ between a script's dots and a picture's,
// and all are meant:
// - In a script, an ellipsis may be spaced out, as in `. . .`. In a picture its dots have to touch.
//   Those that don't are as good as blanks, so `. . .` is still a pause, by its width.
// - A script's ellipsis is always a short pause. A picture's is a long one if it's wide enough.
// - Only a script has full stops, since a picture's punctuation never ends a sentence.
import unicode
import ./glyphs
import ./spans { Span }

// Returns the kind of one glyph in a row, where a dot that touches another is part of an ellipsis.
// This is a picture's rule. A script only uses it beside a minus or `/`, to see if that stands
// alone.
pub fn kind_at(typed: [Str], at: Int) -> glyphs.Kind {
  touches_dot =
    typed[at] == "." and (typed.get(at - 1) is some(".") or typed.get(at + 1) is some("."))
  if touches_dot { :ellipsis } else { glyphs.kind(typed[at]) }
}

// Whether a picture's mark is a dot by itself, whose column counts as empty.
pub fn is_blank(mark: Str) -> Bool { mark == "." }

// The rest of this module reads a script's gap, which is whatever stands between two letters.

// Two dots or more always part words, whether or not they make an ellipsis.
pub fn part_words(gap: Str) -> Bool { has_several(gap) }

pub fn has_ellipsis(gap: Str) -> Bool {
  has_several(gap) and parts_of(gap).any(part => has_several(gap[part.start..part.end]))
}

// Returns the byte offset of a gap's first full stop. That's a dot with no other in its part, or
// one that's on the word and has a space and an ellipsis after it.
pub fn find_full_stop(gap: Str) -> Int? {
  if not gap.has('.') { return none }

  (on_word, _) = cut_at_space(gap)
  for part in parts_of(gap) {
    text = gap[part.start..part.end]
    dot = text.find('.') else continue
    if not has_several(text) or (part.start <= on_word.size and stops_before_ellipsis(text)) {
      return part.start + dot
    }
  }

  none
}

fn has_several(text: Str) -> Bool { text.count(".") >= 2 or text.contains("…") }

// Dots with a quote or bracket between them are never one ellipsis, so each part is read by itself.
// Returns the bytes of each.
fn parts_of(gap: Str) -> List<Span> {
  var parts = List<Span>(), start = 0
  for (at, c) in unicode.char_indices(gap) {
    if not glyphs.is_quote_or_bracket(c) { continue }
    parts.push(Span { start, end: at })
    start = at + c.utf8_size()
  }

  parts.push(Span { start, end: gap.size })
  parts
}

// Whether the part's first dot is a full stop, as in "cat. ... Can", and not part of the ellipsis.
fn stops_before_ellipsis(part: Str) -> Bool {
  (on_word, rest) = cut_at_space(part)
  next = unicode.trim(rest)
  on_word.ends_with(".")
    and not has_several(on_word)
    and (next.starts_with("...") or next.starts_with("…"))
}

fn cut_at_space(text: Str) -> (Str, Str) { unicode.split_prefix_where(text, c => not c.is_space()) }
