// Small generated sentences and melodies, for other modules' tests.
import ./melody { Melody, Note, Pause }
import ./script { Stress, Syllable }

// A generated list with at least `least` items, and at most `most`.
pub type Few<T, least, most> = List<T> where least <= it.size <= most

// There are few of these, so that two sentences often share some, and neighbors often share a
// letter.
pub table Spelling | text: Str {
  a                | "a"
  at               | "at"
  too              | "Too"
  dont             | "don't"
  wide             | "猫"
  number           | "10"
}

pub type Pitch = Int where 1 <= it <= 5
pub type Beats = Int where 0 <= it <= 3

pub data SampleSyllable { spelling: Spelling, starts_word: Bool, stress: Stress }

pub data SampleNote {
  syllable: SampleSyllable,
  pitch: Pitch,
  slide: (Pitch, Beats)?,
  second_slide: (Pitch, Beats)?,
  stretch: Beats,
  pause: Pause,
}

pub data SampleMelody { first: SampleNote, rest: List<SampleNote>, emphasis: u8 }

pub fn SampleSyllable.build(self, is_first: Bool) -> Syllable {
  Syllable { text: @spelling.text, starts_word: is_first or @starts_word, stress: @stress }
}

fn SampleNote.build(self, is_first: Bool) -> Note {
  var held: List<(Pitch, Beats)> = [(@pitch, @stretch)]
  if @slide is some(slide) { held.push(slide) }
  if @second_slide is some(slide) { held.push(slide) }
  held.dedup_by(((pitch, _)) => pitch)
  pitches: List<Int> = held.map(((pitch, _)) => pitch)
  beats: List<Size> = held.map(((_, count)) => count)
  pause: Pause = if is_first { :no_pause } else { @pause }
  Note { syllable: @syllable.build(is_first), pitches, beats, pause }
}

pub fn SampleMelody.build(self) -> Melody {
  var notes: List<Note> = [@first.build(true)]
  for note in @rest { notes.push(note.build(false)) }
  Melody { emphasis: Int(@emphasis) % notes.size, notes }
}

pub data SampleSentence {
  before: List<SampleSyllable>,
  stressed: Spelling,
  after: List<SampleSyllable>,
}

// The sentence has a stressed syllable at `before.size`, and no other is marked with `**`.
pub fn SampleSentence.build(self) -> List<Syllable> {
  var sentence = @before.map(syllable => syllable.build(false))
  sentence.push(Syllable { text: @stressed.text, starts_word: false, stress: :stressed })
  sentence.append(@after.map(syllable => syllable.build(false)))
  sentence[0].starts_word = true
  for edit syllable in sentence {
    if syllable.stress is :main { syllable.stress = :plain }
  }

  sentence
}

pub data SampleWord { first: SampleNote, rest: Few<SampleNote, 0, 2> }

pub fn SampleWord.build(self, opens_sentence: Bool) -> List<Note> {
  var notes: List<Note> = [@first.build(opens_sentence)]
  for note in @rest { notes.push(note.build(false)) }
  for at, edit note in notes { note.syllable.starts_word = at == 0 }
  notes
}

pub data SampleNewWord {
  before: Few<Spelling, 0, 2>,
  stressed: Spelling,
  after: Few<Spelling, 0, 2>,
}

// `stress` goes on the syllable at `before.size`.
pub fn SampleNewWord.build(self, stress: Stress) -> List<Syllable> {
  var word = @before.map(spelling => Syllable { text: spelling.text, starts_word: false })
  word.push(Syllable { text: @stressed.text, starts_word: false, stress })
  word.append(@after.map(spelling => Syllable { text: spelling.text, starts_word: false }))
  word[0].starts_word = true
  word
}
