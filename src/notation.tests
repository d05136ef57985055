import ./melody { Pause }
import ./samples { SampleMelody }
import ./script { Syllable }

// Reads the notation by the table in README.md. It shares no code with `write`.
fn read_back(notation: Str) -> Melody {
  var notes = List<Note>(), emphasis: Size = 0, pitch = 0, pause = Pause.no_pause
  var starts_word = true
  for word in notation.cut_last(' ').0.words() {
    for at, part in word.split('-').list() {
      if at > 0 { starts_word = false }
      if part.starts_with("...") {
        pause = if part == "..." { :short } else { :long }
        continue
      }

      var rest = part
      if rest.starts_with("[") { pitch = next_pitch(edit rest) }
      if rest.starts_with("*") {
        emphasis = notes.size
        rest = rest[1..]
      }

      text = rest.cut('[').0.cut('~').0
      rest = rest[text.size..]
      var pitches: List<Int> = [pitch], beats: List<Size> = [next_beats(edit rest)]
      while not rest.is_empty() {
        pitch = next_pitch(edit rest)
        pitches.push(pitch)
        beats.push(next_beats(edit rest))
      }

      notes.push(Note { syllable: Syllable { text, starts_word }, pitches, beats, pause })
      pause = :no_pause
      starts_word = true
    }
  }

  Melody { notes, emphasis }
}

fn next_pitch(edit rest: Str) -> Int {
  (digits, some(after)) = rest[1..].cut(']') else panic("a bracket isn't closed")
  rest = after
  digits.to_int() else panic("a pitch isn't a number")
}

fn next_beats(edit rest: Str) -> Size {
  beats = rest.skip(0, "~")
  rest = rest[beats..]
  beats
}

test "the notation reads back as the same melody" (sample: SampleMelody) {
  var tune = sample.build()
  notation = write(tune)

  // The notation only shows the main emphasis, and not the other stresses.
  for edit note in tune.notes { note.syllable.stress = :plain }
  expect read_back(notation) == tune
}

test "the arrow shows the last change of pitch" {
  for (pitches, expected) in [([3, 1, 2], "↗"), ([1, 3, 2], "↘"), ([2, 2, 2], "→")] {
    syllable = Syllable { text: "la", starts_word: true }
    notes = pitches.map(pitch => Note { syllable, pitches: [pitch], beats: [0] })
    expect write(Melody { notes, emphasis: 0 }).ends_with("la {expected}")
  }
}

test "each sentence opens with its pitch and closes with its arrow, and a pause comes after that" {
  syllable = Syllable { text: "La", starts_word: true, closing: "!" }
  line = [([3, 1], Pause.no_pause), ([1, 2], :short), ([2, 4], :no_pause)].map(
    ((pitches, pause)) => Melody {
      notes: [Note { syllable, pitches: copy pitches, beats: [0, 0], pause }],
      emphasis: 0,
    }
  )
  expect write_line(line) == "[3]*La[1]! ↘ ... [1]*La[2]! ↗ [2]*La[4]! ↗"
}
