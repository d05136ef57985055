// Works out where a melody's pauses go in the new sentence that borrows it.
import ./melody { Melody, Note, Pause }
import ./pairing { Pairs, SpanPair }
import ./script { Syllable }
import ./spans { Span }

// Returns the pause before each syllable. It may come from the sentence's own ellipsis, or have
// been drawn between words or inside one. Those that meet become the longest.
pub fn place(original: Melody, sentence: [Syllable], pairs: Pairs, emphasis: Size) -> List<Pause> {
  claim result.size == sentence.size
  claim if sentence.size > 0 { result[0] == own_pause(sentence[0]) }
  claim if pairing.is_word_for_word(original.notes, sentence)
      and emphasis == original.emphasis
      and pairs.is_in_place(original.notes.size) {
    every at, pause in result { pause == kept_pause(original.notes, sentence, at) }
  }

  claim if not pairs.is_spread and emphasis < sentence.size {
    are_kept(original, sentence, result, emphasis)
  }

  between = if pairs.is_spread {
    between_counted_words(original.notes, pairs)
  } else {
    between_words(original, sentence, pairs.note_of, emphasis)
  }

  inside = inside_words(original.notes, pairs)
  List.filled_by(
    sentence.size,
    at => melody.scripted_pause(sentence[at]).or_longer(between[at]).or_longer(inside[at]),
  )
}

// A pause between words stays between words, on its own side of the emphasis. One that's drawn
// before the first note is between sentences, so it isn't carried here.
fn between_words(
  original: Melody,
  sentence: [Syllable],
  note_of: [Int?],
  emphasis: Size,
) -> List<Pause> {
  claim if emphasis < sentence.size {
    result[0] is :no_pause and are_kept(original, sentence, result, emphasis)
  }

  claim if pairing.is_word_for_word(original.notes, sentence)
      and emphasis == original.emphasis
      and pairing.are_in_place(note_of, original.notes.size) {
    every at in 1..sentence.size { result[at] == original.notes[at].pause }
  }

  before = SpanPair {
    notes: Span { start: 1, end: original.emphasis + 1 },
    syllables: Span { start: 0, end: emphasis + 1 },
  }

  after = SpanPair {
    notes: Span { start: original.emphasis + 1, end: original.notes.size },
    syllables: Span { start: emphasis + 1, end: sentence.size },
  }

  var pauses = no_pauses(sentence.size)
  add_between_words(edit pauses, original.notes, sentence, note_of, before)
  add_between_words(edit pauses, original.notes, sentence, note_of, after)
  pauses
}

// A pause goes before the word that has the next paired syllable. If that word starts outside this
// side, or opens the sentence, it goes to the side's first break between words. With no paired
// syllable after it, it goes to the last. It's only dropped if the side has no break.
fn add_between_words(
  edit pauses: List<Pause>,
  notes: [Note],
  sentence: [Syllable],
  note_of: [Int?],
  side: SpanPair,
) {
  claim pauses.size == old pauses.size and every at, pause in old pauses {
    pauses[at] == pause or is_break_in(sentence, side.syllables, at)
  }

  claim if any at in 0..sentence.size { is_break_in(sentence, side.syllables, at) } {
    are_kept_in(side, notes, sentence, pauses)
  }

  spec is_exact = pairing.is_word_for_word(notes, sentence)
    and pairing.are_in_place(note_of, notes.size)
    and side.notes.start == max(side.syllables.start, 1)
    and side.notes.end == side.syllables.end
  claim if is_exact {
    every at in side.notes.start..side.notes.end {
      pauses[at] == (old pauses)[at].or_longer(notes[at].pause)
    }
  }

  var word_break = first_break(sentence, side.syllables) else return
  var next_note = side.notes.start
  for at in side.syllables.start..side.syllables.end {
    invariant is_break_in(sentence, side.syllables, word_break)
    invariant are_kept_in(
      SpanPair { ..side, notes: Span { ..side.notes, end: next_note } },
      notes,
      sentence,
      pauses,
    )
    invariant if is_exact {
      next_note == max(at, 1) and word_break <= max(at, 1) and every other, pause in old pauses {
        pauses[other]
          == if side.notes.start <= other < at {
            pause.or_longer(notes[other].pause)
          } else {
            pause
          }
      }
    }

    if at > word_break and sentence[at].starts_word { word_break = at }
    taken = note_of[at] else continue
    drawn = longest(notes[next_note..taken + 1], :between_words)
    pauses[word_break] = pauses[word_break].or_longer(drawn)
    next_note = taken + 1
  }

  left_over = longest(notes[next_note..side.notes.end], :between_words)
  pauses[word_break] = pauses[word_break].or_longer(left_over)
}

// The first of `syllables` that starts a word, other than the sentence's first.
fn first_break(sentence: [Syllable], syllables: Span) -> Int? {
  start = max(syllables.start, 1)
  start + try sentence[start..syllables.end].find_where(syllable => syllable.starts_word)
}

// Each word of a spread count has the pause before the pictured word that it takes. The first
// pictured word has none, so its repeats take the pause that's drawn after it.
fn between_counted_words(notes: [Note], pairs: Pairs) -> List<Pause> {
  claim if result.size > 0 { result[0] is :no_pause }
  claim if pairs.is_in_place(notes.size) {
    every at in 1..notes.size { result[at] == notes[at].pause }
  }

  var pauses = no_pauses(pairs.note_of.size)
  for word in pairs.counted_words() {
    if word.syllables.start == 0 { continue }
    drawn_at = if word.notes.start == 0 { word.notes.end } else { word.notes.start }
    pauses[word.syllables.start] = notes[drawn_at].pause
  }

  pauses
}

// A pause inside a pictured word goes before the next paired syllable. In a word that pairs up in
// order, it has to stay inside. In the rest it may come out in front, unless it would then open the
// sentence.
fn inside_words(notes: [Note], pairs: Pairs) -> List<Pause> {
  claim if result.size > 0 { result[0] is :no_pause }
  claim if every note in notes { note.syllable.starts_word } {
    every pause in result { pause is :no_pause }
  }

  var pauses = no_pauses(pairs.note_of.size)
  for word in pairs.words {
    add_inside_words(edit pauses, notes, pairs.note_of, word, not_before: word.syllables.start)
  }

  add_inside_words(edit pauses, notes, pairs.note_of, pairs.rest, not_before: 0)
  pauses
}

// A pause is dropped if no syllable of `part` is paired after it, or if that syllable is
// `not_before`.
fn add_inside_words(
  edit pauses: List<Pause>,
  notes: [Note],
  note_of: [Int?],
  part: SpanPair,
  not_before: Int,
) {
  var next_note = part.notes.start
  for at in part.syllables.start..part.syllables.end {
    taken = note_of[at] else continue
    if at > not_before {
      pauses[at] = longest(notes[next_note..taken + 1], :inside_word)
    }

    next_note = taken + 1
  }
}

type Position = between_words | inside_word

fn position_before(note: Note) -> Position {
  if note.syllable.starts_word { :between_words } else { :inside_word }
}

// The longest pause before any of `notes`, of those that are drawn in one kind of position.
fn longest(notes: [Note], position: Position) -> Pause {
  claim every note in notes {
    if position_before(note) == position { Int(result) >= Int(note.pause) }
  }

  claim result is :no_pause
    or any note in notes { position_before(note) == position and result == note.pause }

  var found = Pause.no_pause
  for note in notes {
    if position_before(note) == position { found = found.or_longer(note.pause) }
  }

  found
}

fn no_pauses(count: Size) -> List<Pause> { List.filled(count, :no_pause) }

// This is written apart from melody.scripted_pause, so that a slip there can't hide one here.
pub spec fn own_pause(syllable: Syllable) -> Pause {
  if syllable.follows_ellipsis { :short } else { :no_pause }
}

// The pause that was drawn, unless it would open the sentence, or else the new sentence's own
// ellipsis.
pub spec fn kept_pause(drawn: [Note], sentence: [Syllable], at: Int) -> Pause {
  require 0 <= at < drawn.size, at < sentence.size

  if at > 0 and drawn[at].pause is not :no_pause { return drawn[at].pause }
  own_pause(sentence[at])
}

// For each pause between the original's words, there's one at least as long between the new
// sentence's words, on the same side of the emphasis, if any word is on that side.
pub spec fn are_kept(
  original: Melody,
  sentence: [Syllable],
  pauses: [Pause],
  emphasis: Int,
) -> Bool {
  every from, drawn in original.notes {
    is_early = from <= original.emphasis
    if from > 0
        and drawn.syllable.starts_word
        and any at in 0..sentence.size { is_break(sentence, at) and (at <= emphasis) == is_early } {
      any at, pause in pauses {
        is_break(sentence, at) and (at <= emphasis) == is_early and Int(pause) >= Int(drawn.pause)
      }
    }
  }
}

// The same, of some notes and syllables that are all on one side.
spec fn are_kept_in(side: SpanPair, notes: [Note], sentence: [Syllable], pauses: [Pause]) -> Bool {
  every from, drawn in notes {
    if side.notes.start <= from < side.notes.end and drawn.syllable.starts_word {
      any at, pause in pauses {
        is_break_in(sentence, side.syllables, at) and Int(pause) >= Int(drawn.pause)
      }
    }
  }
}

spec fn is_break_in(sentence: [Syllable], syllables: Span, at: Int) -> Bool {
  syllables.start <= at < syllables.end and is_break(sentence, at)
}

// Whether one word ends and another starts before the syllable at `at`.
spec fn is_break(sentence: [Syllable], at: Int) -> Bool {
  0 < at < sentence.size and sentence[at].starts_word
}
