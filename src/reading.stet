// Recovers a line's melody from its picture.
import unicode
import ./emphasis
import ./matching { Match }
import ./melody { Melody, Note, Pause }
import ./pieces { Piece, Row }
import ./script { Letter }

// A pause is a gap that's empty on every row, and at least this many columns wide.
const short_pause_columns = 3
const long_pause_columns = 6

// `line_number` is where the script line is.
pub fn read(letters: [Letter], rows: [Row], line_number: Int) -> Melody {
  notes = read_notes(letters, rows, line_number)
  Melody { emphasis: emphasis.find(notes), notes }
}

fn read_notes(letters: [Letter], rows: [Row], line_number: Int) -> List<Note> {
  typed = pieces.from_rows(rows)
  matches = matching.against_script(typed, letters, line_number)
  pauses = pauses_before(typed)
  parted = as_typed(letters, matches)
  syllables = script.syllables(parted)

  var notes = List<Note>()
  for at, each in matches {
    piece = typed[each.sound.piece]
    is_new_letter = spells_new_letter(matches, at)
    if is_new_letter and parted[each.letter].starts is not :nothing {
      syllable = syllables[notes.size]
      typed_pause: Pause = if each.sound.is_first_letter {
        pauses[each.sound.piece]
      } else {
        :no_pause
      }

      pause = if typed_pause is :no_pause and syllable.follows_ellipsis {
        :short
      } else {
        typed_pause
      }

      notes.push(Note { syllable, pitches: [piece.pitch], pause })
    } else {
      edit note = notes[notes.size - 1]
      if piece.pitch != note.last_pitch() {
        note.pitches.push(piece.pitch)
      } else if not is_new_letter {
        note.stretch += 1
      }
    }

    stress = typed_stress(piece, letters[each.letter])
    edit current = notes[notes.size - 1].syllable
    if stress.rank > current.stress.rank { current.stress = stress }
  }

  notes
}

// Capitals only count where the script has none, so that "I" and "TV" aren't taken for emphasis.
fn typed_stress(piece: Piece, letter: Letter) -> script.Stress {
  if piece.is_starred { return :main }
  if piece.is_capitals() and letter.text.chars.any(c => unicode.is_lower(c)) {
    :stressed
  } else {
    :plain
  }
}

fn spells_new_letter(matches: [Match], at: Int) -> Bool {
  at == 0 or matches[at - 1].letter != matches[at].letter
}

// Returns the script's letters, with the syllable breaks that the picture adds.
fn as_typed(letters: [Letter], matches: [Match]) -> List<Letter> {
  var parted = copy letters
  for at, each in matches {
    edit letter = parted[each.letter]
    if letter.starts is :nothing and spells_new_letter(matches, at) and each.sound.is_first_letter {
      letter.starts = :syllable
    }
  }

  parted
}

fn pauses_before(typed: [Piece]) -> List<Pause> {
  var pauses = List<Pause>(), end = 0
  for at, piece in typed {
    gap = piece.column - end
    pauses.push(
      if at == 0 {
        :no_pause
      } else if gap >= long_pause_columns {
        :long
      } else if gap >= short_pause_columns or typed[at - 1].trails_off {
        :short
      } else {
        :no_pause
      }
    )

    end = max(end, piece.column + piece.width)
  }

  pauses
}
