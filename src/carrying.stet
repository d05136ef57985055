// Carries one sentence's melody onto another, as if each were a line by itself.
import ./carried_pauses
import ./climbs
import ./counts
import ./fitting
import ./focus
import ./melody { Direction, Melody, Note, Pitches }
import ./pairing
import ./script { Syllable }

pub fn carry(original: Melody, sentence: [Syllable]) -> Melody {
  // Every syllable of the new sentence appears exactly once, in order.
  claim if succeeds { result.notes.size == sentence.size }
  claim if succeeds {
    every at in 0..sentence.size { result.notes[at].syllable == sentence[at] }
  }

  // The main emphasis is on a stressed syllable, and the final rise or fall is kept.
  claim if succeeds { sentence[result.emphasis].stress is not :plain }
  claim if succeeds { melody.ends(result.notes) == melody.ends(original.notes) }

  // A syllable that's marked with `**` is the one that's emphasized.
  claim if succeeds {
    every at, syllable in sentence {
      if syllable.stress is :main { result.emphasis == at }
    }
  }

  // It's held for as long as the original's emphasis is.
  claim if succeeds {
    result.notes[result.emphasis].beats.sum() == original.notes[original.emphasis].beats.sum()
  }

  // It stays within the original's rows.
  claim if succeeds {
    every note in result.notes { melody.are_in_range(original.notes, note.pitches) }
  }

  // Whatever the lengths of the sentences, the melody comes from the notes that syllables are
  // paired with.
  claim if succeeds and pairing.pair(original, sentence, result.emphasis) returns pairs {
    follows_pairs(result, original.notes, pairs.note_of)
  }

  // Word for word, and with the emphasis in the same place, it's exactly the melody that was drawn.
  claim if succeeds
      and pairing.is_word_for_word(original.notes, sentence)
      and result.emphasis == original.emphasis {
    every at, drawn in original.notes {
      result.notes[at].pitches == drawn.pitches
        and result.notes[at].beats == drawn.beats
        and result.notes[at].pause == carried_pauses.kept_pause(original.notes, sentence, at)
    }
  }

  // A count leads to the last stress of its last word, and its word i takes pictured word
  // i × P ÷ N.
  claim if succeeds
      and counts.should_spread(original, sentence)
      and pairing.pair(original, sentence, result.emphasis) returns pairs {
    counts.leads_to(sentence, result.emphasis)
      and focus.is_last_stress(sentence, result.emphasis)
      and counts.follows_steps(pairs.note_of, counts.said_in(original), sentence)
  }

  // It takes the pictured words in order, and uses every one unless it has fewer words.
  claim if succeeds
      and counts.should_spread(original, sentence)
      and pairing.pair(original, sentence, result.emphasis) returns pairs {
    counts.uses_words_in_order(pairs.note_of, counts.said_in(original), sentence)
  }

  // If its picture climbs word by word, it never steps down.
  claim if succeeds
      and counts.should_spread(original, sentence)
      and climbs.climbs_by_word(original.notes) {
    climbs.never_steps_down(result.notes.map(note => note.pitches))
  }

  // Outside a spread count, a pause between words is only dropped if the new sentence has no word
  // on that side of its emphasized word.
  claim if succeeds and not counts.should_spread(original, sentence) {
    carried_pauses.are_kept(
      original,
      sentence,
      result.notes.map(note => note.pause),
      result.emphasis,
    )
  }

  // No pause of the original's opens the new sentence.
  claim if succeeds {
    result.notes[0].pause == carried_pauses.own_pause(sentence[0])
  }

  claim succeeds == focus.is_marked_well(sentence)

  emphasis = focus.choose(original, sentence)
  pairs = pairing.pair(original, sentence, emphasis)
  prove if counts.should_spread(original, sentence) {
    counts.uses_words_in_order(pairs.note_of, counts.said_in(original), sentence)
  } by {
    counts.steps_use_words_in_order(pairs.note_of, counts.said_in(original), sentence)
  }

  fitted = fitting.pitches(original, pairs, emphasis)
  prove if pairing.is_word_for_word(original.notes, sentence) and emphasis == original.emphasis {
    ending_of(fitted) == melody.ends(original.notes)
  } by {
    flat_map_same(fitted, each => each, original.notes, note => note.pitches)
  }

  prove if counts.should_spread(original, sentence) and climbs.climbs_by_word(original.notes) {
    climbs.never_steps_down(fitted) and ending_of(fitted) == melody.ends(original.notes)
  } by {
    climbs.spread_climbs(original, sentence, pairs.note_of, emphasis)
    climbs.both_end_on_rise(original, fitted, emphasis)
  }

  pitches = with_ending(fitted, emphasis, melody.contour(original.notes))
  pauses = carried_pauses.place(original, sentence, pairs, emphasis)
  notes = List.filled_by(sentence.size, at => Note {
    syllable: sentence[at],
    pitches: pitches[at],
    beats: if pairs.note_of[at] is some(taken) {
      carried_beats(original.notes[taken], pitches[at])
    } else {
      List.filled(pitches[at].size, 0)
    },
    pause: pauses[at],
  })

  proof flat_map_same(notes, note => note.pitches, pitches, each => each)
  Melody { notes, emphasis }
}

// On other pitches than its pictured note's, a syllable has all of its beats before its slides.
fn carried_beats(pictured: Note, pitches: Pitches) -> List<Size> {
  if pitches == pictured.pitches { return pictured.beats }
  var beats: List<Size> = List.filled(pitches.size, 0)
  beats[0] = pictured.stretch()
  beats
}

// A syllable is held as long as the note that it takes, and an unpaired one isn't stretched. Before
// the emphasis it has exactly that note's pitches, or else stays level. That leaves out the
// syllable just before the emphasis, which may have to start the final move.
spec fn follows_pairs(tune: Melody, drawn: [Note], note_of: [Int?]) -> Bool {
  note_of.size == tune.notes.size and every at, note in tune.notes {
    is_early = at + 1 < tune.emphasis and melody.ends(drawn) is not :level
    if note_of[at] is some(taken) {
      0 <= taken < drawn.size
        and has_beats_of(note, drawn[taken])
        and if is_early { note.pitches == drawn[taken].pitches }
    } else {
      note.beats.all(beats => beats == 0)
        and if is_early and at > 0 {
          fitting.stays_level(tune.notes[at - 1].pitches, note.pitches)
        }
    }
  }
}

spec fn has_beats_of(note: Note, pictured: Note) -> Bool {
  note.beats.sum() == pictured.beats.sum()
    and if note.pitches == pictured.pitches {
      note.beats == pictured.beats
    } else {
      every place in 1..note.beats.size { note.beats[place] == 0 }
    }
}

// The original's last move may have come before its emphasis, or onto it, from a syllable that the
// new sentence lacks. Then that move is made onto the emphasis, or just after it if it opens the
// sentence.
fn with_ending(fitted: [Pitches], emphasis: Size, original: [Int]) -> List<Pitches> {
  require emphasis < fitted.size, original.size > 0
  claim result.size == fitted.size
  claim ending_of(result) == melody.last_change(original)
  claim if ending_of(fitted) == melody.last_change(original) { result == fitted }
  claim if melody.last_change(original) is not :level {
    every at in 0..emphasis - 1 { result[at] == fitted[at] }
  }

  claim every at, pitches in result {
    pitches == fitted[at] or every pitch in pitches { original.has(pitch) }
  }

  (from, to) = melody.last_move(original)
  if melody.ending(fitted.flat_map(pitches => pitches)) == melody.direction(from, to) {
    return copy fitted
  }

  if from == to { return at_pitch(fitted.size, to) }
  if fitted.size == 1 { return [[from, to]] }

  turn = max(emphasis, 1)
  before = fitted[..turn - 1] + at_pitch(1, from)
  after = at_pitch(fitted.size - turn, to)
  proof ends_with_step(before, after, from, to)
  before + after
}

spec fn ending_of(sentence: [Pitches]) -> Direction {
  melody.last_change(sentence.flat_map(pitches => pitches))
}

// A step that's followed only by level syllables is the sentence's ending.
proof fn ends_with_step(before: [Pitches], after: [Pitches], from: Int, to: Int) {
  require from != to, before.size > 0, after.size > 0
  require before[before.size - 1] == [from], every pitches in after { pitches == [to] }
  claim ending_of(before + after) == melody.direction(from, to)
  claim (before + after).flat_map(pitches => pitches).last() == to

  rest = after[..after.size - 1]
  if rest.size > 0 { ends_with_step(before, rest, from, to) }
}

fn at_pitch(syllables: Size, pitch: Int) -> List<Pitches> { List.filled(syllables, [pitch]) }
