// Finds the syllable that carries a pictured sentence's main emphasis.
import ./melody { Note }
import ./script
import ./spans { Span }

// The most strongly marked syllables are the candidates, so with no marks they all are. The word
// that stands out most is chosen first, and then a syllable in it. Later words win ties.
pub fn find(notes: [Note]) -> Int {
  require notes.size > 0
  claim 0 <= result < notes.size
  claim every note in notes {
    note.syllable.stress.rank <= notes[result].syllable.stress.rank
  }

  rank = notes.map(note => note.syllable.stress.rank).max() else panic("there's a note")
  weights = weigh(notes)
  word = script.words(notes.map(note => note.syllable))
      .filter(each => notes[each.start..each.end].any(note => note.syllable.stress.rank == rank))
      .max_by(each => (weights[each.start..each.end].sum(), each.start))
    else panic("some word has the strongest mark")

  // In the word, marks count first, then stretches, and then the shape of the pitch.
  by_pitch = stress_by_pitch(notes, word)
  best = notes[word.start..word.end].find_max_by(
    note => (note.syllable.stress.rank, note.stretch())
  ) else panic("a word has a syllable")
  is_by_pitch_best = notes[by_pitch].syllable.stress.rank == rank
    and notes[by_pitch].stretch() == notes[word.start + best].stretch()
  if is_by_pitch_best { by_pitch } else { word.start + best }
}

// Says how much each note stands out. Each row that the voice moves, and each beat that it's held,
// counts for one. A step counts for the note that it reaches, unless it's the drop from a peak.
fn weigh(notes: [Note]) -> List<Int> {
  var weights = List.filled_by(notes.size, at => {
    notes[at].stretch() + rows_slid(notes[at]) + melody.step_to(notes, at).abs()
  })

  for start in 0..notes.size {
    peak = melody.peak_from(notes, start) else continue
    drop = -melody.step_to(notes, peak.end)
    weights[peak.end] -= drop
    weights[peak.end - 1] += drop
  }

  weights
}

fn rows_slid(note: Note) -> Int {
  var rows = 0
  for at in 1..note.pitches.size { rows += (note.pitches[at] - note.pitches[at - 1]).abs() }
  rows
}

// A level word is stressed on its first syllable, one that climbs where the climb begins, and any
// other at its top.
fn stress_by_pitch(notes: [Note], word: Span) -> Int {
  if melody.ending(melody.contour(notes[word.start..word.end])) is :level { return word.start }

  places = word.indexes()
  top = places.max_by(at => (notes[at].first_pitch(), melody.step_to(notes, at) > 0, at))
    else panic("a word has a syllable")
  falls_after = word.end < notes.size and melody.step_to(notes, word.end) < 0
  if falls_after or notes[word.end - 1].first_pitch() < notes[top].first_pitch() { return top }

  dip = places.last_where(at => melody.step_to(notes, at) < 0)
  first_move = places.first_where(at => melody.step_to(notes, at) > 0 or notes[at].pitches.size > 1)
  dip else first_move else word.start
}
