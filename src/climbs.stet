// The terms and lemmas for proving that a count never steps down, if its picture climbs word by
// word.
import ./counts
import ./melody { Melody, Note, Pitches }
import ./pairing
import ./script { Syllable, word_of }

// Each word is on one row, higher than the word before.
pub spec fn climbs_by_word(notes: [Note]) -> Bool {
  (every note in notes { note.pitches.size == 1 }) and every at in 1..notes.size {
    if notes[at].syllable.starts_word {
      notes[at - 1].pitches[0] < notes[at].pitches[0]
    } else {
      notes[at - 1].pitches[0] == notes[at].pitches[0]
    }
  }
}

// No syllable slides, and none is lower than the one before it.
pub spec fn never_steps_down(sentence: [List<Int>]) -> Bool {
  (every each in sentence { each.size == 1 })
    and every at in 1..sentence.size { sentence[at - 1][0] <= sentence[at][0] }
}

// The same, of a sentence that may have gaps with no pitches yet.
pub spec fn ascends(sentence: [List<Int>]) -> Bool {
  (every each in sentence { each.size <= 1 }) and every at in 0..sentence.size {
    every later in at..sentence.size {
      if sentence[at].size == 1 and sentence[later].size == 1 {
        sentence[at][0] <= sentence[later][0]
      }
    }
  }
}

// The notes never go down, and they stay level from `top` on.
pub spec fn rises_to(notes: [Note], top: Int) -> Bool {
  0 < top < notes.size
    and (every note in notes { note.pitches.size == 1 })
    and notes[0].pitches[0] < notes[top].pitches[0]
    and (every at in top..notes.size { notes[at].pitches[0] == notes[top].pitches[0] })
    and every at in 0..notes.size {
      every later in at..notes.size { notes[at].pitches[0] <= notes[later].pitches[0] }
    }
}

// The melody rises to its emphasis, and the notes that are borrowed from it never go down.
pub spec fn borrows_climb(original: Melody, note_of: [Int?], emphasis: Int) -> Bool {
  notes = original.notes
  rises_to(notes, original.emphasis)
    and pairing.keeps_sides(note_of, original.emphasis, emphasis)
    and (every taken in note_of {
      if taken is some(note) { 0 <= note < notes.size }
    })
    and every at in 0..note_of.size {
      every later in at..note_of.size {
        if note_of[at] is some(one) and note_of[later] is some(other) {
          notes[one].pitches[0] <= notes[other].pitches[0]
        }
      }
    }
}

// A count that's spread from a climb borrows a climb, which starts on the first word's row.
pub proof fn spread_climbs(original: Melody, sentence: [Syllable], note_of: [Int?], emphasis: Int) {
  require climbs_by_word(original.notes), counts.leads_to(sentence, emphasis)
  require counts.leads_to(counts.said_in(original), original.emphasis)
  require counts.follows_steps(note_of, counts.said_in(original), sentence)
  require counts.keeps_order(note_of, counts.said_in(original))
  require pairing.keeps_sides(note_of, original.emphasis, emphasis)
  claim borrows_climb(original, note_of, emphasis)
  claim any at in 0..emphasis {
    note_of[at] is some(note) and original.notes[note].pitches[0] == original.notes[0].pitches[0]
  }

  notes = original.notes
  said = counts.said_in(original)
  prove every at in 0..notes.size {
    every other in 0..notes.size {
      (word_of(said, at) <= word_of(said, other))
        == (notes[at].pitches[0] <= notes[other].pitches[0])
    }
  } by {
    later_words_are_higher(original, min(at, other), max(at, other))
  }

  prove word_of(said, 0) == 0
  prove every at in original.emphasis..notes.size {
    word_of(said, at) == word_of(said, original.emphasis)
  }

  prove counts.is_paired(note_of, sentence, 0)
  prove every at in emphasis..sentence.size { word_of(sentence, at) > 0 }
}

proof fn later_words_are_higher(original: Melody, at: Int, later: Int) {
  require climbs_by_word(original.notes), 0 <= at <= later < original.notes.size
  claim original.notes[at].pitches[0] <= original.notes[later].pitches[0]
  claim word_of(counts.said_in(original), at) <= word_of(counts.said_in(original), later)
  claim (original.notes[at].pitches[0] == original.notes[later].pitches[0])
    == (word_of(counts.said_in(original), at) == word_of(counts.said_in(original), later))
  decreases later

  if at < later { later_words_are_higher(original, at, later - 1) }
}

pub proof fn both_end_on_rise(original: Melody, fitted: [Pitches], emphasis: Int) {
  require rises_to(original.notes, original.emphasis), never_steps_down(fitted)
  require 0 <= emphasis < fitted.size, any at in 0..emphasis { fitted[at][0] < fitted[emphasis][0] }
  claim melody.ends(original.notes) is :rise
  claim melody.last_change(fitted.flat_map(each => each)) is :rise

  drawn = original.notes.map(note => note.pitches)
  ends_on_rise(drawn, 0, original.emphasis)
  flat_map_same(drawn, each => each, original.notes, note => note.pitches)
  prove every at in 0..emphasis {
    if fitted[at][0] < fitted[emphasis][0] {
      melody.last_change(fitted.flat_map(each => each)) is :rise
    }
  } by {
    if fitted[at][0] < fitted[emphasis][0] { ends_on_rise(fitted, at, emphasis) }
  }
}

// A sentence that never steps down ends on a rise, unless it's level.
proof fn ends_on_rise(sentence: [Pitches], low: Int, high: Int) {
  require never_steps_down(sentence),
    0 <= low < high < sentence.size,
    sentence[low][0] < sentence[high][0]
  claim melody.last_change(sentence.flat_map(each => each)) is :rise
  decreases sentence.size

  last = sentence.size - 1
  if sentence[last - 1][0] == sentence[last][0] {
    ends_on_rise(sentence[..last], low, min(high, last - 1))
  }
}
