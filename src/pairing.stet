// Pairs a new line's syllables with the notes of the melody that it borrows. Pairs never cross, and
// whichever side is longer has some left over.
import ./glyphs
import ./melody { Melody, Note }
import ./script { Syllable }

data Span { start: Int, end: Int }

fn Span.size(self) -> Int { @end - @start }

type Side = before_emphasis | after_emphasis
type Pairing { notes: [Note], line: [Syllable], partners: List<Int?> }

// Returns the index of each syllable's note, if it has one.
pub fn partners(original: Melody, line: [Syllable], emphasis: Size) -> List<Int?> {
  var pairing = Pairing { notes: original.notes, line, partners: List.filled(line.size, none) }
  pairing.partners[emphasis] = original.emphasis
  pairing.pair_side(
    Span { start: 0, end: original.emphasis },
    Span { start: 0, end: emphasis },
    :before_emphasis,
  )
  pairing.pair_side(
    Span { start: original.emphasis + 1, end: original.notes.size },
    Span { start: emphasis + 1, end: line.size },
    :after_emphasis,
  )
  pairing.partners
}

// Syllables that both lines share at either end keep their notes. Between those, the melody's
// highest accent goes to the first stressed syllable, and the rest pair up from the outside in.
fn Pairing.pair_side(edit self, all_notes: Span, all_syllables: Span, side: Side) {
  var notes = all_notes, syllables = all_syllables
  while notes.size() > 0 and syllables.size() > 0 and @is_same(notes.start, syllables.start) {
    @partners[syllables.start] = notes.start
    notes.start += 1
    syllables.start += 1
  }

  while notes.size() > 0 and syllables.size() > 0 and @is_same(notes.end - 1, syllables.end - 1) {
    notes.end -= 1
    syllables.end -= 1
    @partners[syllables.end] = notes.end
  }

  if @accent_in(notes) is some(accent) and @first_stress_in(syllables) is some(stressed) {
    @partners[stressed] = accent
    @pair_from_start(Span { ..notes, end: accent }, Span { ..syllables, end: stressed })
    @pair_from_end(Span { ..notes, start: accent + 1 }, Span { ..syllables, start: stressed + 1 })
    return
  }

  match side {
    :before_emphasis => @pair_from_start(notes, syllables)
    :after_emphasis => @pair_from_end(notes, syllables)
  }
}

fn Pairing.is_same(self, note: Int, syllable: Int) -> Bool {
  glyphs.key(@notes[note].syllable.text) == glyphs.key(@line[syllable].text)
}

// An accent is a note that the voice steps up to, or a peak that opens the line.
fn Pairing.accent_in(self, span: Span) -> Int? {
  List
    .filled_by(span.size(), offset => span.start + offset)
    .filter(at => melody.step_to(@notes, at) > 0 or melody.is_peak(@notes, at))
    .max_by(at => @notes[at].first_pitch())
}

fn Pairing.first_stress_in(self, span: Span) -> Int? {
  span.start + try @line[span.start..span.end].find_where(syllable => syllable.stress is not :plain)
}

fn Pairing.pair_from_start(edit self, notes: Span, syllables: Span) {
  for offset in 0..min(notes.size(), syllables.size()) {
    @partners[syllables.start + offset] = notes.start + offset
  }
}

fn Pairing.pair_from_end(edit self, notes: Span, syllables: Span) {
  for offset in 1..=min(notes.size(), syllables.size()) {
    @partners[syllables.end - offset] = notes.end - offset
  }
}
