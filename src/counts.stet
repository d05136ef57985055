// Decides when a count, such as "One, two, three!", is spread over another, and which word takes
// which.
import ./melody { Melody }
import ./script { Syllable, last_word, word_of }

// Both sentences have to be counts, with their main emphasis in their last word.
pub fn is_spread(original: Melody, sentence: [Syllable], emphasis: Size) -> Bool {
  require emphasis < sentence.size
  claim result == (leads_to(sentence, emphasis) and leads_to(said_in(original), original.emphasis))

  counts_up_to(sentence, emphasis) and counts_up_to(original.syllables(), original.emphasis)
}

// The same rule, from what's typed: the last word has a stress, and no earlier word has `**`.
pub spec fn should_spread(original: Melody, sentence: [Syllable]) -> Bool {
  leads_to(said_in(original), original.emphasis)
    and (any at, syllable in sentence { syllable.stress is not :plain and leads_to(sentence, at) })
    and every at, syllable in sentence {
      if syllable.stress is :main { leads_to(sentence, at) }
    }
}

pub spec fn said_in(original: Melody) -> [Syllable] { original.notes.map(note => note.syllable) }

// Whether it's a count, and `at` is in its last word.
pub spec fn leads_to(sentence: [Syllable], at: Int) -> Bool {
  has_commas(sentence) and word_of(sentence, at) == last_word(sentence)
}

// It has three or more words, with a comma after each but the last.
spec fn has_commas(sentence: [Syllable]) -> Bool {
  last_word(sentence) >= 2 and every next in 1..sentence.size {
    if sentence[next].starts_word { sentence[next - 1].closing.has(',') }
  }
}

fn counts_up_to(sentence: [Syllable], emphasis: Size) -> Bool {
  require emphasis < sentence.size
  claim result == leads_to(sentence, emphasis)

  is_count(sentence) and not sentence[emphasis + 1..].any(syllable => syllable.starts_word)
}

fn is_count(sentence: [Syllable]) -> Bool {
  claim result == has_commas(sentence)

  var commas = 0
  for at in 1..sentence.size {
    if not sentence[at].starts_word { continue }
    if not sentence[at - 1].closing.has(',') { return false }
    commas += 1
  }

  commas >= 2
}

// Returns the pictured word that a new word takes, given the index of each count's last word. So
// the last takes the last.
pub fn step_for(word: Int, new_last: Int, pictured_last: Int) -> Int {
  require 0 <= word <= new_last, new_last > 0, pictured_last > 0
  claim result == step(word, new_last, pictured_last)
  claim 0 <= result <= pictured_last and (result == pictured_last) == (word == new_last)

  word * pictured_last / new_last
}

// Word i takes pictured word i × P ÷ N, rounded down, where N and P leave out the last words.
pub spec fn step(i: Int, n: Int, p: Int) -> Int {
  if n > 0 { (i * p).floor_div(n) } else { 0 }
}

// Each word of `sentence` has some notes of the pictured word that it takes, and none of any other.
pub spec fn follows_steps(note_of: [Int?], said: [Syllable], sentence: [Syllable]) -> Bool {
  note_of.size == sentence.size
    and stays_on_steps(note_of, said, sentence)
    and every word in 0..last_word(sentence) + 1 { is_paired(note_of, sentence, word) }
}

pub spec fn stays_on_steps(note_of: [Int?], said: [Syllable], sentence: [Syllable]) -> Bool {
  every at, taken in note_of {
    if taken is some(note) {
      0 <= note < said.size
        and word_of(said, note) == step(word_of(sentence, at), last_word(sentence), last_word(said))
    }
  }
}

pub spec fn is_paired(note_of: [Int?], sentence: [Syllable], word: Int) -> Bool {
  any at, taken in note_of { taken is not none and word_of(sentence, at) == word }
}

pub spec fn uses_words_in_order(note_of: [Int?], said: [Syllable], sentence: [Syllable]) -> Bool {
  keeps_order(note_of, said)
    and if last_word(sentence) >= last_word(said) {
      every word in 0..last_word(said) + 1 { is_used(note_of, said, word) }
    }
}

// No syllable takes from an earlier pictured word than one before it does.
pub spec fn keeps_order(note_of: [Int?], said: [Syllable]) -> Bool {
  every at in 0..note_of.size {
    every later in at..note_of.size {
      if note_of[at] is some(one) and note_of[later] is some(other) {
        word_of(said, one) <= word_of(said, other)
      }
    }
  }
}

spec fn is_used(note_of: [Int?], said: [Syllable], word: Int) -> Bool {
  any taken in note_of { taken is some(note) and word_of(said, note) == word }
}

pub proof fn steps_use_words_in_order(note_of: [Int?], said: [Syllable], sentence: [Syllable]) {
  require follows_steps(note_of, said, sentence), last_word(sentence) > 0, last_word(said) > 0
  claim uses_words_in_order(note_of, said, sentence)

  if last_word(sentence) >= last_word(said) { no_step_is_skipped(note_of, said, sentence) }
  prove every at in 0..sentence.size {
    every later in at..sentence.size {
      step(word_of(sentence, at), last_word(sentence), last_word(said))
        <= step(word_of(sentence, later), last_word(sentence), last_word(said))
    }
  } by {
    prove word_of(sentence, at) <= word_of(sentence, later)
  }
}

proof fn no_step_is_skipped(note_of: [Int?], said: [Syllable], sentence: [Syllable]) {
  require follows_steps(note_of, said, sentence), last_word(sentence) >= last_word(said) > 0
  claim every word in 0..last_word(said) + 1 { is_used(note_of, said, word) } by {
    // This is the first new word that takes it.
    spec first = (word * last_word(sentence)).ceil_div(last_word(said))
    prove 0 <= first <= last_word(sentence)
      and step(first, last_word(sentence), last_word(said)) == word
  }
}
