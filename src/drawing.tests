import ./notation
import ./samples { SampleMelody }
import ./typed { read_sentence }

test "a picture is redrawn tidily, with the script's spelling" {
  tune = read_sentence("No, an elephant?", [
    "nooo                    phant",
    "",
    "     ~        an  EL  e",
  ])
  expect draw([tune]) == ["No~~                   phant?", "", "    ~, ...... an *el-e-"]
}

test "a drawn picture reads back as the same melody" (sample: SampleMelody) {
  var tune = sample.build()
  lowest = melody.contour(tune.notes).min() else panic("there's a note")
  rows = draw([tune])
  for edit note in tune.notes { note.pitches = note.pitches.map(pitch => pitch - lowest + 1) }

  words =
    tune.notes.map(note => (if note.syllable.starts_word { " " } else { "" }) + note.syllable.text)
  expect notation.write(read_sentence(words.join(""), rows)) == notation.write(tune)
}

test "sentences share one picture, and a pause goes on the row where the last one ended" {
  look = read_sentence("Look!", ["Look", "", "    ~"])
  cat = read_sentence("A cat?", ["  cat", "A"])
  expect draw([look, cat]) == ["*Look", "          *cat?", "     ~! A"]

  var again = copy cat
  again.notes[0].pause = :long
  expect draw([cat, again]) == ["  *cat? ......   *cat?", "A              A"]
}
