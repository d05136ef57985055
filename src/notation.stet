// Writes a melody on one line, as in `[2]Is that an [1]*el~-[2]e-[3]phant? ↗`.
import ./melody { Direction, Melody, Note }

table arrow(ending: Direction) -> Str {
  :rise  => "↗"
  :fall  => "↘"
  :level => "→"
}

pub fn write_line(line: [Melody]) -> Text {
  claim result.bytes == written_line(line, line.size)

  var text = ""
  for at, tune in line {
    if at > 0 { text.add(" ") }
    text.add(write(tune))
  }

  text
}

// The notation of the first `count` sentences, each with its own arrow.
pub spec fn written_line(line: [Melody], count: Int) -> [u8] {
  decreases count

  if not (0 < count <= line.size) { return [] }
  tune = line[count - 1]
  joint = if count > 1 { " " } else { "" }
  written_line(line, count - 1)
    + joint.bytes
    + written(tune, tune.notes.size)
    + " ".bytes
    + arrow(melody.ends(tune.notes)).bytes
}

// A sentence opens with its pitch, and after that a pitch is only written where it changes.
pub fn write(tune: Melody) -> Text {
  // It has each note once, in order, and then the arrow for the ending.
  claim result.bytes
    == written(tune, tune.notes.size) + " ".bytes + arrow(melody.ends(tune.notes)).bytes

  var text = ""
  for at, note in tune.notes {
    invariant text.bytes == written(tune, at)

    if at > 0 {
      text.add(if note.syllable.starts_word { " " } else { "-" })
    }

    if note.pause is not :no_pause { text.add("{note.pause.dots} ") }
    if at == 0 or melody.step_to(tune.notes, at) != 0 { text.add("[{note.first_pitch()}]") }
    if at == tune.emphasis { text.add("*") }
    text.add(note.syllable.text)
    spec before = text.bytes
    for done, pitch in note.pitches {
      invariant text.bytes == before + sung(note, done)

      if done > 0 { text.add("[{pitch}]") }
      text.add("~".repeat(note.beats[done]))
    }

    text.add(note.syllable.closing)
  }

  "{text} {arrow(tune.ending())}"
}

// The notation of the first `count` notes.
pub spec fn written(tune: Melody, count: Int) -> [u8] {
  decreases count

  if 0 < count <= tune.notes.size {
    written(tune, count - 1) + lead_in(tune, count - 1) + spoken(tune.notes[count - 1])
  } else {
    []
  }
}

// What comes between a syllable and the one before it.
spec fn lead_in(tune: Melody, at: Int) -> [u8] {
  require 0 <= at < tune.notes.size

  note = tune.notes[at]
  joint = if at == 0 { "" } else if note.syllable.starts_word { " " } else { "-" }
  pause = match note.pause {
    :no_pause => ""
    :short => "... "
    :long => "...... "
  }

  is_same_pitch = at > 0 and tune.notes[at - 1].pitches.last() == note.pitches[0]
  star = if at == tune.emphasis { "*" } else { "" }
  joint.bytes
    + pause.bytes
    + (if is_same_pitch { [] } else { pitch_sign(note.pitches[0]) })
    + star.bytes
}

spec fn spoken(note: Note) -> [u8] {
  note.syllable.text.bytes + sung(note, note.pitches.size) + note.syllable.closing.bytes
}

// The slides and beats of a note's first `count` pitches. A beat follows its own pitch.
spec fn sung(note: Note, count: Int) -> [u8] {
  decreases count

  if not (0 < count <= note.pitches.size) { return [] }
  at = count - 1
  slide = if at > 0 { pitch_sign(note.pitches[at]) } else { [] }
  sung(note, at) + slide + repeated_byte('~', note.beats[at])
}

spec fn pitch_sign(pitch: Int) -> [u8] { "[".bytes + signed_decimal(pitch) + "]".bytes }
