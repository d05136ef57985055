// Writes a melody on one line, as in `[2]Is that an [1]*el~-[2]e-[3]phant? ↗`.
import ./melody { Direction, Melody }

table arrow(ending: Direction) -> Str {
  :rise  => "↗"
  :fall  => "↘"
  :level => "→"
}

// A pitch is only written where it changes.
pub fn write(tune: Melody) -> Text {
  var text = ""
  for at, note in tune.notes {
    if at > 0 {
      text.add(if note.syllable.starts_word { " " } else { "-" })
    }

    if note.pause is not :no_pause { text.add("{note.pause.dots} ") }
    if at == 0 or melody.step_to(tune.notes, at) != 0 { text.add("[{note.first_pitch()}]") }
    if at == tune.emphasis { text.add("*") }
    text.add(note.syllable.text)
    text.add("~".repeat(note.stretch))
    for pitch in note.pitches[1..] { text.add("[{pitch}]") }
    text.add(note.syllable.closing)
  }

  "{text} {arrow(tune.ending())}"
}
