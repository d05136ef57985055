// Draws a melody as a pitch picture, in the same form that the director types.
import unicode
import ./melody { Melody }

// The pen only moves to the right. `rows[0]` is pitch 1.
type Canvas { rows: List<Row>, column: Int = 0 }
type Row { text: Text = "", width: Int = 0 }

fn Canvas.write(edit self, pitch: Int, text: Str) {
  if pitch > @rows.size { @rows.grow_to(pitch, Row {}) }
  edit row = @rows[pitch - 1]
  row.text.add(" ".repeat(@column - row.width))
  row.text.add(text)
  @column += unicode.display_width(text)
  row.width = @column
}

// Returns the rows from the top, without their bars.
pub fn draw(tune: Melody) -> List<Text> {
  var canvas = Canvas { rows: [] }
  for at, note in tune.notes {
    if at > 0 {
      before = tune.notes[at - 1].last_pitch()
      if not note.syllable.starts_word { canvas.write(before, "-") }
      if note.pause is not :no_pause { canvas.write(before, " {note.pause.dots}") }
      if note.syllable.starts_word or note.pause is not :no_pause { canvas.column += 1 }
    }

    star = if at == tune.emphasis { "*" } else { "" }
    canvas.write(note.first_pitch(), "{star}{note.syllable.text}{"~".repeat(note.stretch)}")
    for pitch in note.pitches[1..] { canvas.write(pitch, "~") }
    canvas.write(note.last_pitch(), note.syllable.closing)
  }

  canvas.rows.reversed().map(row => row.text)
}
