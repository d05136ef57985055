// Writes a melody on one line, as in `[2]Is that an [1]*el~-[2]e-[3]phant? ↗`.
import ./melody { Direction, Melody, Note }

table arrow(ending: Direction) -> Str {
  :rise  => "↗"
  :fall  => "↘"
  :level => "→"
}

// A pitch is only written where it changes.
pub fn write(tune: Melody) -> Text {
  // It has each note once, in order, and then the arrow for the ending.
  claim result.bytes
    == written(tune, tune.notes.size) + " ".bytes + arrow(melody.ends(tune.notes)).bytes

  var text = ""
  for at, note in tune.notes {
    invariant text.bytes == written(tune, at)

    if at > 0 {
      text.add(if note.syllable.starts_word { " " } else { "-" })
    }

    if note.pause is not :no_pause { text.add("{note.pause.dots} ") }
    if at == 0 or melody.step_to(tune.notes, at) != 0 { text.add("[{note.first_pitch()}]") }
    if at == tune.emphasis { text.add("*") }
    text.add(note.syllable.text)
    text.add("~".repeat(note.stretch))
    spec before = text.bytes
    for done, pitch in note.pitches[1..] {
      invariant text.bytes == before + note.pitches[1..done + 1].flat_map(each => pitch_sign(each))

      text.add("[{pitch}]")
    }

    text.add(note.syllable.closing)
  }

  "{text} {arrow(tune.ending())}"
}

// The notation of the first `count` notes.
pub spec fn written(tune: Melody, count: Int) -> [u8] {
  decreases count

  if 0 < count <= tune.notes.size {
    written(tune, count - 1) + lead_in(tune, count - 1) + spoken(tune.notes[count - 1])
  } else {
    []
  }
}

// What comes between a syllable and the one before it.
spec fn lead_in(tune: Melody, at: Int) -> [u8] {
  require 0 <= at < tune.notes.size

  note = tune.notes[at]
  joint = if at == 0 { "" } else if note.syllable.starts_word { " " } else { "-" }
  pause = match note.pause {
    :no_pause => ""
    :short => "... "
    :long => "...... "
  }

  is_same_pitch = at > 0 and tune.notes[at - 1].pitches.last() == note.pitches[0]
  star = if at == tune.emphasis { "*" } else { "" }
  joint.bytes
    + pause.bytes
    + (if is_same_pitch { [] } else { pitch_sign(note.pitches[0]) })
    + star.bytes
}

spec fn spoken(note: Note) -> [u8] {
  slides = note.pitches[1..].flat_map(pitch => pitch_sign(pitch))
  note.syllable.text.bytes + repeated_byte('~', note.stretch) + slides + note.syllable.closing.bytes
}

spec fn pitch_sign(pitch: Int) -> [u8] { "[".bytes + signed_decimal(pitch) + "]".bytes }
