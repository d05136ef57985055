// Decides when a count, such as "One, two, three!", is spread over another, and which word takes
// which.
import ./melody { Melody }
import ./script { Syllable, last_word, word_of }

// Both sentences have to be counts, with their main emphasis in their last word.
pub fn is_spread(original: Melody, line: [Syllable], emphasis: Size) -> Bool {
  require emphasis < line.size
  claim result == (leads_to(line, emphasis) and leads_to(said_in(original), original.emphasis))

  counts_up_to(line, emphasis) and counts_up_to(original.syllables(), original.emphasis)
}

// The same rule, from what's typed: the last word has a stress, and no earlier word has `**`.
pub spec fn should_spread(original: Melody, line: [Syllable]) -> Bool {
  leads_to(said_in(original), original.emphasis)
    and (any at, syllable in line { syllable.stress is not :plain and leads_to(line, at) })
    and every at, syllable in line {
      if syllable.stress is :main { leads_to(line, at) }
    }
}

pub spec fn said_in(original: Melody) -> [Syllable] { original.notes.map(note => note.syllable) }

// Whether it's a count, and `at` is in its last word.
pub spec fn leads_to(line: [Syllable], at: Int) -> Bool {
  has_commas(line) and word_of(line, at) == last_word(line)
}

// It has three or more words, with a comma after each but the last.
spec fn has_commas(line: [Syllable]) -> Bool {
  last_word(line) >= 2 and every next in 1..line.size {
    if line[next].starts_word { line[next - 1].closing.has(',') }
  }
}

fn counts_up_to(line: [Syllable], emphasis: Size) -> Bool {
  require emphasis < line.size
  claim result == leads_to(line, emphasis)

  is_count(line) and not line[emphasis + 1..].any(syllable => syllable.starts_word)
}

fn is_count(line: [Syllable]) -> Bool {
  claim result == has_commas(line)

  var commas = 0
  for at in 1..line.size {
    if not line[at].starts_word { continue }
    if not line[at - 1].closing.has(',') { return false }
    commas += 1
  }

  commas >= 2
}

// Returns the pictured word that a new word takes, given the index of each count's last word. So
// the last takes the last.
pub fn step_for(word: Int, new_last: Int, pictured_last: Int) -> Int {
  require 0 <= word <= new_last, new_last > 0, pictured_last > 0
  claim result == step(word, new_last, pictured_last)
  claim 0 <= result <= pictured_last and (result == pictured_last) == (word == new_last)

  word * pictured_last / new_last
}

// Word i takes pictured word i × P ÷ N, rounded down, where N and P leave out the last words.
pub spec fn step(i: Int, n: Int, p: Int) -> Int {
  if n > 0 { (i * p).floor_div(n) } else { 0 }
}

// Each word of `line` has some notes of the pictured word that it takes, and none of any other.
pub spec fn follows_steps(partners: [Int?], said: [Syllable], line: [Syllable]) -> Bool {
  partners.size == line.size
    and stays_on_steps(partners, said, line)
    and every word in 0..last_word(line) + 1 { is_paired(partners, line, word) }
}

pub spec fn stays_on_steps(partners: [Int?], said: [Syllable], line: [Syllable]) -> Bool {
  every at, partner in partners {
    if partner is some(note) {
      0 <= note < said.size
        and word_of(said, note) == step(word_of(line, at), last_word(line), last_word(said))
    }
  }
}

pub spec fn is_paired(partners: [Int?], line: [Syllable], word: Int) -> Bool {
  any at, partner in partners { partner is not none and word_of(line, at) == word }
}

pub spec fn uses_words_in_order(partners: [Int?], said: [Syllable], line: [Syllable]) -> Bool {
  keeps_order(partners, said)
    and if last_word(line) >= last_word(said) {
      every word in 0..last_word(said) + 1 { is_used(partners, said, word) }
    }
}

// No syllable takes from an earlier pictured word than one before it does.
pub spec fn keeps_order(partners: [Int?], said: [Syllable]) -> Bool {
  every at in 0..partners.size {
    every later in at..partners.size {
      if partners[at] is some(one) and partners[later] is some(other) {
        word_of(said, one) <= word_of(said, other)
      }
    }
  }
}

spec fn is_used(partners: [Int?], said: [Syllable], word: Int) -> Bool {
  any partner in partners { partner is some(note) and word_of(said, note) == word }
}

pub proof fn steps_use_words_in_order(partners: [Int?], said: [Syllable], line: [Syllable]) {
  require follows_steps(partners, said, line), last_word(line) > 0, last_word(said) > 0
  claim uses_words_in_order(partners, said, line)

  if last_word(line) >= last_word(said) { no_step_is_skipped(partners, said, line) }
  prove every at in 0..line.size {
    every later in at..line.size {
      step(word_of(line, at), last_word(line), last_word(said))
        <= step(word_of(line, later), last_word(line), last_word(said))
    }
  } by {
    prove word_of(line, at) <= word_of(line, later)
  }
}

proof fn no_step_is_skipped(partners: [Int?], said: [Syllable], line: [Syllable]) {
  require follows_steps(partners, said, line), last_word(line) >= last_word(said) > 0
  claim every word in 0..last_word(said) + 1 { is_used(partners, said, word) } by {
    // This is the first new word that takes it.
    spec first = (word * last_word(line)).ceil_div(last_word(said))
    prove 0 <= first <= last_word(line) and step(first, last_word(line), last_word(said)) == word
  }
}
