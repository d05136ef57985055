// Finds the syllable that carries a pictured sentence's main emphasis.
import ./melody { Note }
import ./script
import ./spans { Span }

// The most strongly marked syllables are the candidates, so with no marks they all are. The word
// that stands out most is chosen first, and then a syllable in it. Later words win ties.
pub fn find(notes: [Note]) -> Int {
  require notes.size > 0
  claim 0 <= result < notes.size
  claim every note in notes {
    note.syllable.stress.rank <= notes[result].syllable.stress.rank
  }

  rank = notes.map(note => note.syllable.stress.rank).max() else panic("there's a note")
  word = script.words(notes.map(note => note.syllable))
      .filter(each => notes[each.start..each.end].any(note => note.syllable.stress.rank == rank))
      .max_by(each => (prominence(notes, each), each.start))
    else panic("some word has the strongest mark")

  // In the word, marks count first, then stretches, and then the shape of the pitch.
  accent = accent_of_word(notes, word)
  best = notes[word.start..word.end].find_max_by(
    note => (note.syllable.stress.rank, note.stretch())
  ) else panic("a word has a syllable")
  is_accent_best = notes[accent].syllable.stress.rank == rank
    and notes[accent].stretch() == notes[word.start + best].stretch()
  if is_accent_best { accent } else { word.start + best }
}

// Each row that the voice moves, and each beat that it's held, counts for one.
fn prominence(notes: [Note], word: Span) -> Int {
  var total = 0
  for at in word.start..word.end {
    note = notes[at]
    total += note.stretch()
    for slide in 1..note.pitches.size {
      total += (note.pitches[slide] - note.pitches[slide - 1]).abs()
    }

    // A step belongs to the syllable that it reaches, unless it's the drop from a peak.
    if at > 0 and not ends_peak(notes, at - 1) { total += melody.step_to(notes, at).abs() }
    if ends_peak(notes, at) { total -= melody.step_to(notes, at + 1) }
  }

  total
}

// A peak may span several syllables of one word with no step between them, so that a word weighs
// the same however it's hyphenated.
fn ends_peak(notes: [Note], at: Int) -> Bool {
  if at + 1 == notes.size or melody.step_to(notes, at + 1) >= 0 { return false }
  var first = at
  while first > 0 and melody.step_to(notes, first) == 0 {
    if notes[first].syllable.starts_word { return false }
    first -= 1
  }

  first == 0 or melody.step_to(notes, first) > 0
}

// A level word is stressed on its first syllable, one that climbs where the climb begins, and any
// other at its top.
fn accent_of_word(notes: [Note], word: Span) -> Int {
  if melody.ending(melody.contour(notes[word.start..word.end])) is :level { return word.start }

  places = word.indexes()
  top = places.max_by(at => (notes[at].first_pitch(), melody.step_to(notes, at) > 0, at))
    else panic("a word has a syllable")
  falls_after = word.end < notes.size and melody.step_to(notes, word.end) < 0
  if falls_after or notes[word.end - 1].first_pitch() < notes[top].first_pitch() { return top }

  dip = places.last_where(at => melody.step_to(notes, at) < 0)
  first_move = places.first_where(at => melody.step_to(notes, at) > 0 or notes[at].pitches.size > 1)
  dip else first_move else word.start
}
