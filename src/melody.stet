// How a sentence is said: each syllable's pitch and length, and the pauses between them.
import ./script { Syllable }
import ./spans { Span }

pub table Pause | dots: Str {
  no_pause      | ""
  short         | "..."
  long          | "......"
}

pub fn Pause.or_longer(self, other: Pause) -> Pause {
  if Int(other) > Int(self) { other } else { self }
}

// An ellipsis in a `say:` or `like:` line is a short pause.
pub fn scripted_pause(syllable: Syllable) -> Pause {
  if syllable.follows_ellipsis { :short } else { :no_pause }
}

// A syllable starts on the first pitch, and slides through any others. 1 is a picture's lowest row.
// A slide has to move, or else the picture would show it as a stretch.
pub type Pitches = List<Int> where it.size > 0 and every at in 1..it.size { it[at] != it[at - 1] }

pub data Note {
  syllable: Syllable,
  pitches: Pitches,
  beats: List<Size>,         // How many extra beats each pitch is held for.
  pause: Pause = :no_pause,  // This comes before the syllable.
} where beats.size == pitches.size

// How many extra beats it has in all.
pub fn Note.stretch(self) -> Size { @beats.sum() }

pub fn Note.slide_to(edit self, pitch: Int) {
  require pitch != @last_pitch()

  @pitches.push(pitch)
  @beats.push(0)
}

pub fn Note.first_pitch(self) -> Int { @pitches[0] }

pub fn Note.last_pitch(self) -> Int {
  claim result == @pitches.last()

  @pitches[@pitches.size - 1]
}

// One sentence's melody. A line has a list of them, and a pause between two is on the first note of
// the later one. `emphasis` is the index of the note with the main emphasis.
pub data Melody { notes: List<Note>, emphasis: Size } where emphasis < notes.size

pub fn Melody.syllables(self) -> List<Syllable> { @notes.map(note => note.syllable) }

// The sentence as it would be on a line of its own, where no pause comes before it.
pub fn Melody.by_itself(self) -> Melody {
  claim result.emphasis == @emphasis and result.notes.size == @notes.size
  claim every at, note in @notes {
    result.notes[at] == if at == 0 { Note { ..note, pause: :no_pause } } else { note }
  }

  var notes = copy @notes
  notes[0].pause = :no_pause
  Melody { notes, emphasis: @emphasis }
}

pub fn Melody.last_pitch(self) -> Int { @notes[@notes.size - 1].last_pitch() }

// How many rows the voice goes up to reach a note. Nothing comes before the first, so its step
// is 0.
pub fn step_to(notes: [Note], at: Int) -> Int {
  if at == 0 { 0 } else { notes[at].first_pitch() - notes[at - 1].last_pitch() }
}

// Returns the peak that starts at a note, if one does. A peak is one or more syllables of a word,
// with no step between them. The voice steps up to it, unless it opens the sentence, and steps down
// from it. So it's the same peak however the word is hyphenated, and it never spans two words.
pub fn peak_from(notes: [Note], start: Int) -> Span? {
  if start > 0 and step_to(notes, start) <= 0 { return none }
  for end in start + 1..notes.size {
    step = step_to(notes, end)
    if step < 0 { return Span { start, end } }
    if step > 0 or notes[end].syllable.starts_word { break }
  }

  none
}

// An accent is a note that the voice steps up to, or the first of a peak that opens the sentence.
pub fn is_accent(notes: [Note], at: Int) -> Bool {
  if at == 0 { peak_from(notes, 0) is not none } else { step_to(notes, at) > 0 }
}

pub type Direction = rise | fall | level

pub fn direction(from: Int, to: Int) -> Direction {
  if to > from { :rise } else if to < from { :fall } else { :level }
}

// Every pitch that the voice goes through, in order.
pub fn contour(notes: [Note]) -> List<Int> { notes.flat_map(note => note.pitches) }

// Whether none of `pitches` is below the lowest pitch of `notes`, or above their highest.
pub spec fn are_in_range(notes: [Note], pitches: [Int]) -> Bool {
  every pitch in pitches { is_in_range(notes, pitch) }
}

pub spec fn is_in_range(notes: [Note], pitch: Int) -> Bool {
  notes.any(note => note.pitches.any(low => low <= pitch))
    and notes.any(note => note.pitches.any(high => pitch <= high))
}

// The direction of the last change of pitch, however many level pitches follow it.
pub spec fn last_change(pitches: [Int]) -> Direction {
  if pitches.size < 2 { return :level }
  last = pitches.size - 1
  if pitches[last] > pitches[last - 1] { return :rise }
  if pitches[last] < pitches[last - 1] { return :fall }
  last_change(pitches[..last])
}

pub spec fn ends(notes: [Note]) -> Direction { last_change(notes.flat_map(note => note.pitches)) }

// Returns the two ends of the last change of pitch. They're equal if the pitch never changes.
pub fn last_move(pitches: [Int]) -> (Int, Int) {
  require pitches.size > 0
  claim direction(result.0, result.1) == last_change(pitches)
  claim pitches.has(result.0) and pitches.has(result.1)

  to = pitches[pitches.size - 1]
  for at, pitch in reverse pitches {
    // The pitch is level from here to the end.
    invariant every done in at..pitches.size { pitches[done] == to }

    if pitch != to { return (pitch, to) }
  }

  (to, to)
}

pub fn ending(pitches: [Int]) -> Direction {
  require pitches.size > 0

  (from, to) = last_move(pitches)
  direction(from, to)
}

pub fn Melody.ending(self) -> Direction {
  claim result == ends(@notes)

  ending(contour(@notes))
}

expect ending([3, 1, 2]) == :rise
expect ending([1, 4, 2, 2, 2]) == :fall
expect ending([2, 2]) == :level
