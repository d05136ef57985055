import ./notation
import ./pieces
import ./reading
import ./samples { SampleLine, SampleMelody }

fn carried(said: Str, rows: List<Text>, like: Str) -> Text {
  numbered = rows.map(text => pieces.Row { line_number: 2, text })
  notation.write(carry(reading.read(script.letters(said), numbered, 1), script.parse(like)))
}

fn like_cat_question(like: Str) -> Text {
  carried("Is that a cat?", ["          caaat", "", "", "Is that a"], like)
}

test "the same question about a longer animal" {
  expect like_cat_question("Is that a *dog?") == "[1]Is that a [4]*dog~~? ↗"
  expect like_cat_question("Is that a gi-*raffe?") == "[1]Is that a gi-[4]*raffe~~? ↗"
  expect like_cat_question("Is that a hip-po-*pot-a-mus?")
    == "[1]Is that a hip-po-[3]*pot~~-a-[4]mus? ↗"
}

test "a rise survives losing the syllables that it rose from" {
  expect like_cat_question("*Cats?") == "[1]*Cats~~[4]? ↗"
  expect carried("A cat?", ["  cat", "A"], "*Ti-gers?") == "[1]*Ti-[2]gers? ↗"
  expect carried("Oh, a cat?", ["Oh   *cat", "   a"], "Oh, *dogs?") == "[1]Oh, [2]*dogs? ↗"
}

test "a fall survives losing the syllables that it fell to" {
  expect carried("An elephant!", ["   el", "An   e", "      phant"], "A *cat!")
    == "[2]A [3]*cat[1]! ↘"
}

test "a pause between words stays between words" {
  rows: List<Text> = ["           cat", "It's a ..."]
  expect carried("It's a cat", rows, "It's a gi-*raffe") == "[1]It's a ... gi-[2]*raffe ↗"
  expect carried("It's a cat", rows, "Gi-*raffe") == "[1]Gi-[2]*raffe ↗"
  expect carried("A cat", ["  cat", "A"], "A... *dog") == "[1]A ... [2]*dog ↗"
}

// This is written apart from melody.ending, so that a slip there can't hide one here.
fn last_change(tune: Melody) -> Int {
  var pitches = tune.notes.flat_map(note => note.pitches)
  pitches.dedup()
  if pitches.size == 1 {
    0
  } else {
    (pitches[pitches.size - 1] - pitches[pitches.size - 2]).sign()
  }
}

test "a carried melody keeps the rules" (sample: SampleMelody, new_line: SampleLine) {
  original = sample.build()
  line = new_line.build()
  tune = carry(original, line)
  expect tune.syllables() == line
  expect line[tune.emphasis].stress is :stressed
  expect last_change(tune) == last_change(original)
  expect tune.notes[tune.emphasis].stretch == original.notes[original.emphasis].stretch
  expect tune.notes[0].pause is :no_pause

  // It stays within the original's range, and never slides to the pitch that it's already on.
  known = melody.contour(original.notes)
  for note in tune.notes {
    expect note.pitches.all(
      pitch => known.any(low => low <= pitch) and known.any(high => high >= pitch)
    )
    expect note.pitches.chunks_by(pitch => pitch).size == note.pitches.size
  }
}

test "a melody that's carried onto its own line is unchanged" (sample: SampleMelody) {
  original = sample.build()
  var line = original.syllables().map(syllable => Syllable { ..syllable, stress: :stressed })
  line[original.emphasis].stress = :main
  expect notation.write(carry(original, line)) == notation.write(original)
}
