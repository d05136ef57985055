// Recovers the melody of each of a line's sentences from its picture.
import ./emphasis
import ./marks
import ./matching { Match }
import ./melody { Melody, Note, Pause }
import ./pauses
import ./pieces { Piece, Row }
import ./script { Letter, Stress, Syllable }
import ./sentences
import ./signs
import ./spans { Span }

// `line_number` is where the script line is.
pub fn read(letters: [Letter], rows: [Row], line_number: Int) -> List<Melody> {
  proved require script.opens_with_word(letters)

  // The notes spell the script: each of its letters is there once, in order.
  claim if succeeds {
    notes_in(result).flat_map(note => note.syllable.text.bytes)
      == letters.flat_map(letter => letter.text.bytes)
  }

  // Each syllable has the pitches of the rows that its own letters and tildes were typed on, and
  // each beat is on the pitch where it was typed.
  claim if succeeds and line_up(letters, rows, line_number) returns picture {
    follows_picture(notes_in(result), picture.parted, picture.typed, picture.matches)
  }

  // There's one melody for each of the script's sentences.
  claim if succeeds
      and line_up(letters, rows, line_number) returns picture
      and script.syllables(picture.parted) returns syllables
      and sentences.find(syllables) returns found {
    result.size == found.size
      and every at, span in found { result[at].notes.size == span.end - span.start }
  }

  // No `**` of the script's and no `*` of the picture's is ignored. Each is on a main syllable, and
  // every one of those has its sentence's emphasis.
  claim if succeeds and line_up(letters, rows, line_number) returns picture {
    marks.all_point_to(
      notes_in(result).map(note => note.syllable.stress is :main),
      picture.parted,
      picture.typed,
      picture.matches,
    )
  }

  claim if succeeds {
    every tune in result { emphasizes_main(tune) }
  }

  // No syllable is marked more strongly than the one with its sentence's main emphasis.
  claim if succeeds {
    every tune in result { has_strongest_mark(tune) }
  }

  claim if succeeds { result.size > 0 and result[0].notes[0].pause is :no_pause }

  Picture { signed, typed, matches, parted } = line_up(letters, rows, line_number)
  proof flat_map_same(parted, letter => letter.text.bytes, letters, letter => letter.text.bytes)

  syllables = script.syllables(parted)
  sentence_spans = sentences.find(syllables)
  sentence_of = sentences.by_syllable(sentence_spans)
  is_main = marks.main_syllables(parted, syllables, typed, matches, sentence_of, line_number)
  stresses = marks.stresses(parted, typed, matches, sentence_of, is_main)
  notes = notes_of(parted, syllables, stresses, typed, pieces.silent_ones(signed), matches)
  proof mains_are_apart(notes, is_main, sentence_of, sentence_spans)
  melodies_of(notes, sentence_spans)
}

// A picture that has been lined up with its script.
data Picture {
  signed: List<Row>,     // Its rows, with their minus and divide signs marked.
  typed: List<Piece>,    // Its pieces, in speaking order.
  matches: List<Match>,  // The script's letter for each of its letters and tildes.
  parted: List<Letter>,  // The script's letters, with the syllable breaks that the picture adds.
}

fn line_up(letters: [Letter], rows: [Row], line_number: Int) -> Picture {
  // The claims of `read` start from here, so this ties them to the rows and letters that it's
  // given.
  claim if succeeds
      and signs.in_picture(rows, letters) returns signed
      and pieces.from_rows(signed) returns typed
      and matching.against_script(typed, letters, line_number) returns matches
      and as_typed(letters, matches) returns parted {
    result.typed == typed and result.matches == matches and result.parted == parted
  }

  signed = signs.in_picture(rows, letters)
  typed = pieces.from_rows(signed)
  matches = matching.against_script(typed, letters, line_number)
  parted = as_typed(letters, matches)
  Picture { signed, typed, matches, parted }
}

fn melodies_of(take notes: List<Note>, sentence_spans: [Span]) -> List<Melody> {
  proved require sentences.cover(sentence_spans, notes.size)
  claim result.size == sentence_spans.size and notes_in(result) == notes
  claim every at, span in sentence_spans { result[at].notes == notes[span.start..span.end] }
  claim every tune in result { has_strongest_mark(tune) }
  claim every tune in result {
    if has_one_main_at_most(tune.notes) { emphasizes_main(tune) }
  }

  parts = sentences.cut(notes, sentence_spans)
  spec all = parts
  var line = List<Melody>()
  for part in take parts {
    line.push(Melody { emphasis: emphasis.find(part), notes: part })
  }

  proof flat_map_same(line, tune => tune.notes, all, part => part)
  line
}

proof fn mains_are_apart(
  notes: [Note],
  is_main: [Bool],
  sentence_of: [Int],
  sentence_spans: [Span],
) {
  require notes.size == is_main.size, sentences.cover(sentence_spans, notes.size)
  require every at, note in notes { (note.syllable.stress is :main) == is_main[at] }
  require marks.has_one_at_most(is_main, sentence_of)
  require every index, span in sentence_spans {
    every at in span.start..span.end { sentence_of[at] == index }
  }

  claim notes.map(note => note.syllable.stress is :main) == is_main
  claim every span in sentence_spans { has_one_main_at_most(notes[span.start..span.end]) }
}

spec fn emphasizes_main(tune: Melody) -> Bool {
  every at, note in tune.notes {
    if note.syllable.stress is :main { at == tune.emphasis }
  }
}

spec fn has_one_main_at_most(notes: [Note]) -> Bool {
  every one, note in notes {
    every other, rival in notes {
      if note.syllable.stress is :main and rival.syllable.stress is :main { one == other }
    }
  }
}

spec fn has_strongest_mark(tune: Melody) -> Bool {
  every note in tune.notes {
    note.syllable.stress.rank <= tune.notes[tune.emphasis].syllable.stress.rank
  }
}

spec fn notes_in(line: [Melody]) -> [Note] { line.flat_map(tune => tune.notes) }

// There's one note for each syllable, with that syllable's text and rows, and the same words begin.
spec fn follows_picture(notes: [Note], parted: [Letter], typed: [Piece], matches: [Match]) -> Bool {
  notes.size == script.syllable_count(parted)
    and every at, note in notes {
      note.syllable.text.bytes == script.text_of(parted, at)
        and note.pitches == rows_of(at, parted, typed, matches).deduped()
        and beat_by_beat(note.pitches, note.beats) == beats_of(at, parted, typed, matches)
    }
    and every at, letter in parted {
      letter.starts is :nothing
        or notes.get(script.syllable_of(parted, at)) is some(note)
          and note.syllable.starts_word == (letter.starts is :word)
    }
}

// The pitch of each letter and tilde that was typed for one syllable.
spec fn rows_of(syllable: Int, parted: [Letter], typed: [Piece], matches: [Match]) -> [Int] {
  last = matches.last() else return []
  before = rows_of(syllable, parted, typed, matches[..matches.size - 1])
  if script.syllable_of(parted, last.letter) == syllable
      and typed.get(last.sound.piece) is some(piece) {
    before + [piece.pitch]
  } else {
    before
  }
}

// The pitch of each beat that was typed for one syllable. A tilde or a repeat is a beat, and so is
// the first letter on each row.
spec fn beats_of(syllable: Int, parted: [Letter], typed: [Piece], matches: [Match]) -> [Int] {
  last = matches.last() else return []
  before = beats_of(syllable, parted, typed, matches[..matches.size - 1])
  is_repeat = matches.size > 1 and matches[matches.size - 2].letter == last.letter
  if script.syllable_of(parted, last.letter) == syllable
      and typed.get(last.sound.piece) is some(piece)
      and (is_repeat or before.last() != piece.pitch) {
    before + [piece.pitch]
  } else {
    before
  }
}

// Each pitch once, and once more for each extra beat that it's held.
spec fn beat_by_beat(pitches: [Int], beats: [Size]) -> [Int] {
  claim if pitches.size == beats.size { result.last() == pitches.last() }
  decreases pitches.size

  last = pitches.size - 1
  if last < 0 or beats.size != pitches.size { return [] }
  beat_by_beat(pitches[..last], beats[..last])
    + range_list(0, beats[last] + 1).map(_ => pitches[last])
}

fn notes_of(
  parted: [Letter],
  syllables: [Syllable],
  stresses: [Stress],
  typed: [Piece],
  silent: [Piece],
  matches: [Match],
) -> List<Note> {
  proved require script.opens_with_word(parted), matching.visits_in_order(matches, parted.size)
  proved require syllables == script.syllables(parted)
  claim follows_picture(result, parted, typed, matches)
  claim result.flat_map(note => note.syllable.text.bytes)
    == parted.flat_map(letter => letter.text.bytes)
  claim if matches[0].sound.piece == 0 { result[0].pause is :no_pause }
  claim every at, note in result { note.syllable.stress == stresses[at] }

  typed_pauses = pauses.before_each(typed, silent, openers(parted, matches))

  var notes = List<Note>()
  for at, each in matches {
    invariant notes.size
      == if at == 0 { 0 } else { script.syllable_of(parted, matches[at - 1].letter) + 1 }
    invariant every index, note in notes {
      note.syllable.text == syllables[index].text
        and note.syllable.starts_word == syllables[index].starts_word
        and note.pitches == rows_of(index, parted, typed, matches[..at]).deduped()
    }

    invariant every index, note in notes {
      beat_by_beat(note.pitches, note.beats) == beats_of(index, parted, typed, matches[..at])
    }

    invariant every index, note in notes { note.syllable.stress == stresses[index] }
    invariant every later in notes.size..syllables.size {
      rows_of(later, parted, typed, matches[..at]).size == 0
        and beats_of(later, parted, typed, matches[..at]).size == 0
    }

    invariant if at > 0 and matches[0].sound.piece == 0 {
      notes.size > 0 and notes[0].pause is :no_pause
    }

    piece = typed[each.sound.piece]
    if matching.starts_syllable(matches, parted, at) {
      syllable = Syllable { ..syllables[notes.size], stress: stresses[notes.size] }
      typed_pause: Pause = if each.sound.is_first_letter {
        typed_pauses[each.sound.piece]
      } else {
        :no_pause
      }

      pause = typed_pause.or_longer(melody.scripted_pause(syllable))
      notes.push(Note { syllable, pitches: [piece.pitch], beats: [0], pause })
    } else {
      edit note = notes[notes.size - 1]
      if piece.pitch != note.last_pitch() {
        note.slide_to(piece.pitch)
      } else if not matching.spells_new_letter(matches, at) {
        note.beats[note.beats.size - 1] += 1
      }
    }
  }

  proof flat_map_same(
    notes,
    note => note.syllable.text.bytes,
    syllables,
    syllable => syllable.text.bytes,
  )
  notes
}

// The pieces whose first letter begins a syllable.
fn openers(parted: [Letter], matches: [Match]) -> Set<Int> {
  var found = Set<Int>()
  for at, each in matches {
    if each.sound.is_first_letter and matching.starts_syllable(matches, parted, at) {
      found.add(each.sound.piece)
    }
  }

  found
}

// Returns the script's letters, with the syllable breaks that the picture adds.
fn as_typed(letters: [Letter], matches: [Match]) -> List<Letter> {
  // It only parts a letter from the one before if a piece begins with it, and it joins none.
  claim is_parted_by(matches, letters, result)

  var parted = copy letters
  for at, each in matches {
    edit letter = parted[each.letter]
    if letter.starts is :nothing
        and matching.spells_new_letter(matches, at)
        and each.sound.is_first_letter {
      letter.starts = :syllable
    }
  }

  parted
}

spec fn is_parted_by(matches: [Match], letters: [Letter], parted: [Letter]) -> Bool {
  parted.size == letters.size and every at, letter in letters {
    is_new_break = letter.starts is :nothing and begins_piece(matches, at)
    parted[at] == if is_new_break { Letter { ..letter, starts: :syllable } } else { letter }
  }
}

// Whether a letter is first typed at the start of a piece.
spec fn begins_piece(matches: [Match], letter: Int) -> Bool {
  any at, each in matches {
    each.letter == letter
      and each.sound.is_first_letter
      and (at == 0 or matches[at - 1].letter != letter)
  }
}
