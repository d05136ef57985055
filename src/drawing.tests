import ./notation
import ./pieces
import ./reading
import ./samples { SampleMelody }
import ./script

fn read_back(line: Str, rows: List<Text>) -> Melody {
  numbered = rows.map(text => pieces.Row { line_number: 2, text })
  [tune] = reading.read(script.letters(line), numbered, 1) else panic("it's one sentence")
  tune
}

test "a picture is redrawn tidily, with the script's spelling" {
  typed =
    read_back("No, an elephant?", ["nooo                    phant", "", "     ~        an  EL  e"])
  expect draw([typed]) == ["No~~                   phant?", "", "    ~, ...... an *el-e-"]
}

test "a drawn picture reads back as the same melody" (sample: SampleMelody) {
  var tune = sample.build()
  lowest = melody.contour(tune.notes).min() else panic("there's a note")
  rows = draw([tune])
  for edit note in tune.notes { note.pitches = note.pitches.map(pitch => pitch - lowest + 1) }

  words =
    tune.notes.map(note => (if note.syllable.starts_word { " " } else { "" }) + note.syllable.text)
  expect notation.write(read_back(words.join(""), rows)) == notation.write(tune)
}

test "sentences share one picture, and a pause goes on the row where the last one ended" {
  look = read_back("Look!", ["Look", "", "    ~"])
  cat = read_back("A cat?", ["  cat", "A"])
  expect draw([look, cat]) == ["*Look", "          *cat?", "     ~! A"]

  var again = copy cat
  again.notes[0].pause = :long
  expect draw([cat, again]) == ["  *cat? ......   *cat?", "A              A"]
}
