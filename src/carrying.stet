// Carries a melody onto a new line.
import ./fitting
import ./focus
import ./melody { Melody, Note, Pause }
import ./pairing { Pairs }
import ./script { Syllable }

pub fn carry(original: Melody, line: [Syllable]) -> Melody {
  // Every syllable of the new line appears exactly once, in order.
  claim if succeeds { result.notes.size == line.size }
  claim if succeeds {
    every at in 0..line.size { result.notes[at].syllable == line[at] }
  }

  // The main emphasis is on a stressed syllable, and the final rise or fall is kept.
  claim if succeeds { line[result.emphasis].stress is not :plain }
  claim if succeeds { melody.ends(result.notes) == melody.ends(original.notes) }

  // A syllable that's marked with `**` is the one that's emphasized.
  claim if succeeds {
    every at, syllable in line {
      if syllable.stress is :main { result.emphasis == at }
    }
  }

  // It's held for as long as the original's emphasis is.
  claim if succeeds {
    result.notes[result.emphasis].stretch == original.notes[original.emphasis].stretch
  }

  // It stays within the original's rows.
  claim if succeeds {
    every note in result.notes { melody.spans(original.notes, note.pitches) }
  }

  // Whatever the lengths of the lines, the melody comes from the notes that syllables are paired
  // with.
  claim if succeeds and pairing.pair(original, line, result.emphasis) returns pairs {
    follows_partners(result, original.notes, pairs.partners)
  }

  // Word for word, and with the emphasis in the same place, it's exactly the melody that was drawn.
  claim if succeeds
      and pairing.is_word_for_word(original.notes, line)
      and result.emphasis == original.emphasis {
    every at, drawn in original.notes {
      result.notes[at].pitches == drawn.pitches
        and result.notes[at].stretch == drawn.stretch
        and result.notes[at].pause == kept_pause(original.notes, line, at)
    }
  }

  // No pause of the original's opens the new line.
  claim if succeeds and not line[0].follows_ellipsis { result.notes[0].pause is :no_pause }

  claim succeeds == focus.is_marked_well(line)

  emphasis = focus.choose(original, line)
  pairs = pairing.pair(original, line, emphasis)
  pitches = fitting.pitches(original, pairs, emphasis)
  pauses = carried_pauses(original.notes, line, pairs, emphasis)
  notes = List.filled_by(line.size, at => Note {
    syllable: line[at],
    pitches: pitches[at],
    stretch: if pairs.partners[at] is some(partner) { original.notes[partner].stretch } else { 0 },
    pause: pauses[at],
  })

  prove if pairing.is_word_for_word(original.notes, line) and emphasis == original.emphasis {
    melody.ends(notes) == melody.ends(original.notes)
  } by {
    flat_map_same(notes, note => note.pitches, original.notes, note => note.pitches)
  }

  Melody { notes: with_ending(notes, emphasis, melody.contour(original.notes)), emphasis }
}

// A syllable is held as long as its partner, and one with no partner isn't stretched. Before the
// emphasis it has exactly its partner's pitches, or else stays level. That leaves out the syllable
// just before the emphasis, which may have to start the final move.
spec fn follows_partners(tune: Melody, drawn: [Note], partners: [Int?]) -> Bool {
  partners.size == tune.notes.size and every at, note in tune.notes {
    is_early = at + 1 < tune.emphasis and melody.ends(drawn) is not :level
    if partners[at] is some(partner) {
      0 <= partner < drawn.size
        and note.stretch == drawn[partner].stretch
        and if is_early { note.pitches == drawn[partner].pitches }
    } else {
      note.stretch == 0
        and if is_early and at > 0 {
          fitting.stays_level(tune.notes[at - 1].pitches, note.pitches)
        }
    }
  }
}

// The pause that was drawn, unless it would open the line, or else the new line's own ellipsis.
spec fn kept_pause(drawn: [Note], line: [Syllable], at: Int) -> Pause {
  require 0 <= at < drawn.size, at < line.size

  if at > 0 and drawn[at].pause is not :no_pause { return drawn[at].pause }
  own_pause(line[at])
}

spec fn own_pause(syllable: Syllable) -> Pause {
  if syllable.follows_ellipsis { :short } else { :no_pause }
}

// A pause goes before the next syllable that has a partner. If it was between words, it stays so,
// on its own side of the emphasis. Where words pair up in order, one that was inside a word stays
// inside it, or is dropped.
fn carried_pauses(notes: [Note], line: [Syllable], pairs: Pairs, emphasis: Size) -> List<Pause> {
  claim result.size == line.size
  claim if line.size > 0 { result[0] == own_pause(line[0]) }
  claim if pairing.is_word_for_word(notes, line)
      and pairing.are_in_place(pairs.partners, notes.size) {
    every at, pause in result { pause == kept_pause(notes, line, at) }
  }

  var pauses: List<Pause> =
    line.map(syllable => if syllable.follows_ellipsis { :short } else { :no_pause })
  var word_break = 0, next_note = 0
  spec is_exact =
    pairing.is_word_for_word(notes, line) and pairing.are_in_place(pairs.partners, notes.size)
  for at, syllable in line {
    invariant if is_exact {
      next_note == at and every done in 0..at { pauses[done] == kept_pause(notes, line, done) }
    }

    invariant if is_exact {
      every later in at..line.size { pauses[later] == own_pause(line[later]) }
    }

    if syllable.starts_word {
      word_break = at
    } else if at == emphasis + 1 {
      word_break = at + (line[at..].find_where(later => later.starts_word) else line.size - at)
    }

    partner = pairs.partners[at] else continue
    spec before = pauses
    for from in next_note..partner + 1 {
      invariant if is_exact {
        pauses
          == if from == at { before } else { before.with_item_at(at, kept_pause(notes, line, at)) }
      }

      note = notes[from]
      is_outside = pairs.homes[from] is some(word) and not (word.start < at < word.end)
      if is_outside and not note.syllable.starts_word { continue }
      place = if note.syllable.starts_word { word_break } else { at }
      if 0 < place < line.size and Int(note.pause) > Int(pauses[place]) {
        pauses[place] = note.pause
      }
    }

    next_note = partner + 1
  }

  pauses
}

// The original's last move may have come before its emphasis, or onto it, from a syllable that the
// new line lacks. Then that move is made onto the emphasis, or just after it if it opens the line.
fn with_ending(notes: [Note], emphasis: Size, original: [Int]) -> List<Note> {
  require emphasis < notes.size, original.size > 0
  claim result.size == notes.size
  claim every at, note in notes { result[at] == Note { ..note, pitches: result[at].pitches } }
  claim melody.ends(result) == melody.last_change(original)
  claim if melody.ends(notes) == melody.last_change(original) { result == notes }
  claim if melody.last_change(original) is not :level {
    every at in 0..emphasis - 1 { result[at] == notes[at] }
  }

  claim every at, note in result {
    note.pitches == notes[at].pitches or every pitch in note.pitches { original.has(pitch) }
  }

  (from, to) = melody.last_move(original)
  if melody.ending(melody.contour(notes)) == melody.direction(from, to) { return copy notes }
  if from == to { return at_pitch(notes, to) }
  if notes.size == 1 { return [Note { ..notes[0], pitches: [from, to] }] }

  turn = max(emphasis, 1)
  before = notes[..turn - 1] + at_pitch(notes[turn - 1..turn], from)
  after = at_pitch(notes[turn..], to)
  proof ends_with_step(before, after, from, to)
  before + after
}

// A step that's followed only by level notes is the line's ending.
proof fn ends_with_step(before: [Note], after: [Note], from: Int, to: Int) {
  require from != to, before.size > 0, after.size > 0
  require before[before.size - 1].pitches == [from], every note in after { note.pitches == [to] }
  claim melody.ends(before + after) == melody.direction(from, to)
  claim (before + after).flat_map(note => note.pitches).last() == to

  rest = after[..after.size - 1]
  if rest.size > 0 { ends_with_step(before, rest, from, to) }
}

fn at_pitch(notes: [Note], pitch: Int) -> List<Note> {
  notes.map(note => Note { ..note, pitches: [pitch] })
}
