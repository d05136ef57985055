// Draws a line's melodies as a pitch picture, in the same form that the director types.
import unicode
import ./melody { Melody, Note }

// The pen only moves to the right. `rows[0]` is pitch 1.
type Canvas { rows: List<Row>, column: Int = 0 }
  claim @column >= 0 and every row in @rows { row.width <= @column }

type Row { text: Text = "", width: Int = 0 }

// A row as it looks, with the blanks up to the pen.
spec fn Canvas.shown(self, pitch: Int) -> [u8] {
  if 1 <= pitch <= @rows.size {
    @rows[pitch - 1].text.bytes + blanks(@column - @rows[pitch - 1].width)
  } else {
    blanks(@column)
  }
}

fn Canvas.write(edit self, pitch: Int, text: Str) {
  claim pitch >= 1 and @rows.size == max(old @rows.size, pitch)
  claim every row: Int { @shown(row) == (old self).shown(row) + ink(text, pitch, row) }

  if pitch > @rows.size { @rows.grow_to(pitch, Row {}) }
  edit row = @rows[pitch - 1]
  row.text.add(" ".repeat(@column - row.width))
  row.text.add(text)
  @column += unicode.display_width(text)
  row.width = @column
}

fn Canvas.leave_gap(edit self) {
  claim @rows.size == old @rows.size
  claim every row: Int { @shown(row) == (old self).shown(row) + blanks(1) }

  @column += 1
}

// Returns the rows from the top, without their bars.
pub fn draw(line: [Melody]) -> List<Text> {
  // Every pitch has a row, and each row shows what's said at its pitch and nothing else.
  claim every tune in line { has_rows_for(tune.notes, result.size) }
  claim every at, row in result {
    is_unpadded(row.bytes, drawn_line(line, line.size, result.size - at))
  }

  var canvas = Canvas { rows: [] }
  for at, tune in line {
    invariant every row: Int { canvas.shown(row) == drawn_line(line, at, row) }
    invariant every done in line[..at] { has_rows_for(done.notes, canvas.rows.size) }

    if at > 0 {
      canvas.write_lead_in(tune.notes[0], line[at - 1].last_pitch())
    }

    canvas.write_sentence(tune)
  }

  canvas.rows.reversed().map(row => row.text)
}

spec fn has_rows_for(notes: [Note], row_count: Int) -> Bool {
  every note in notes {
    every pitch in note.pitches { 1 <= pitch <= row_count }
  }
}

fn Canvas.write_sentence(edit self, tune: Melody) {
  claim @rows.size >= old @rows.size and has_rows_for(tune.notes, @rows.size)
  claim every row: Int {
    @shown(row) == (old self).shown(row) + drawn(tune, tune.notes.size, row)
  }

  for at, note in tune.notes {
    if at > 0 { @write_lead_in(note, tune.notes[at - 1].last_pitch()) }
    if at == tune.emphasis { @write(note.first_pitch(), "*") }
    @write_note(note)
  }
}

// A hyphen or a pause goes on the row of the syllable `before` it.
fn Canvas.write_lead_in(edit self, note: Note, before: Int) {
  claim @rows.size >= old @rows.size
  claim every row: Int {
    @shown(row) == (old self).shown(row) + lead_in(note, before, row)
  }

  if note.syllable.starts_word { @leave_gap() } else { @write(before, "-") }
  if note.pause is not :no_pause {
    if not note.syllable.starts_word { @leave_gap() }
    @write(before, note.pause.dots)
    @leave_gap()
  }
}

fn Canvas.write_note(edit self, note: Note) {
  claim @rows.size >= old @rows.size and every pitch in note.pitches { 1 <= pitch <= @rows.size }
  claim every row: Int { @shown(row) == (old self).shown(row) + spoken(note, row) }

  @write(note.first_pitch(), note.syllable.text)
  spec said = self
  for done, pitch in note.pitches {
    invariant every row: Int { @shown(row) == said.shown(row) + sung(note, done, row) }

    if done > 0 { @write(pitch, "~") }
    @write_beats(pitch, note.beats[done])
  }

  @write(note.last_pitch(), note.syllable.closing)
}

fn Canvas.write_beats(edit self, pitch: Int, beats: Size) {
  claim @rows.size >= old @rows.size
  claim every row: Int {
    @shown(row) == (old self).shown(row) + held(pitch, beats, row)
  }

  for done in 0..beats {
    invariant every row: Int {
      @shown(row) == (old self).shown(row) + held(pitch, done, row)
    }

    @write(pitch, "~")
  }
}

// What the first `count` sentences put on the row for one pitch.
spec fn drawn_line(line: [Melody], count: Int, row: Int) -> [u8] {
  decreases count

  if not (0 < count <= line.size) { return [] }
  at = count - 1
  tune = line[at]
  joint = if at > 0 { lead_in(tune.notes[0], line[at - 1].last_pitch(), row) } else { [] }
  drawn_line(line, at, row) + joint + drawn(tune, tune.notes.size, row)
}

// What the first `count` notes put on the row for one pitch.
spec fn drawn(tune: Melody, count: Int, row: Int) -> [u8] {
  decreases count

  if not (0 < count <= tune.notes.size) { return [] }
  at = count - 1
  note = tune.notes[at]
  joint = if at > 0 { lead_in(note, tune.notes[at - 1].last_pitch(), row) } else { [] }
  star = if at == tune.emphasis { ink("*", note.pitches[0], row) } else { [] }
  drawn(tune, at, row) + joint + star + spoken(note, row)
}

spec fn lead_in(note: Note, before: Int, row: Int) -> [u8] {
  hyphen = if note.syllable.starts_word { [] } else { ink("-", before, row) }
  match note.pause {
    :no_pause => if note.syllable.starts_word { blanks(1) } else { hyphen }
    :short => hyphen + blanks(1) + ink("...", before, row) + blanks(1)
    :long => hyphen + blanks(1) + ink("......", before, row) + blanks(1)
  }
}

spec fn spoken(note: Note, row: Int) -> [u8] {
  ink(note.syllable.text, note.pitches[0], row)
    + sung(note, note.pitches.size, row)
    + ink(note.syllable.closing, note.last_pitch(), row)
}

// The slides and beats of a note's first `count` pitches. A beat is on its own pitch's row.
spec fn sung(note: Note, count: Int, row: Int) -> [u8] {
  decreases count

  if not (0 < count <= note.pitches.size) { return [] }
  at = count - 1
  slide = if at > 0 { ink("~", note.pitches[at], row) } else { [] }
  sung(note, at, row) + slide + held(note.pitches[at], note.beats[at], row)
}

spec fn held(pitch: Int, beats: Int, row: Int) -> [u8] {
  decreases beats

  if beats <= 0 { [] } else { held(pitch, beats - 1, row) + ink("~", pitch, row) }
}

// Text shows on the row for its pitch, and takes up the same columns on every other row.
spec fn ink(text: Str, pitch: Int, row: Int) -> [u8] {
  if row == pitch { text.bytes } else { blanks(unicode.display_width(text)) }
}

spec fn blanks(count: Int) -> [u8] { repeated_byte(' ', count) }

spec fn is_unpadded(row: [u8], padded: [u8]) -> Bool {
  row + blanks(padded.size - row.size) == padded
}
