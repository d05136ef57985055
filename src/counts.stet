// Decides when a count, such as "One, two, three!", is spread over another, and which word takes
// which.
import ./melody { Melody }
import ./script { Syllable }

// Both sentences have to be counts, with their main emphasis in their last word.
pub fn is_spread(original: Melody, line: [Syllable], emphasis: Size) -> Bool {
  counts_up_to(line, emphasis) and counts_up_to(original.syllables(), original.emphasis)
}

fn counts_up_to(line: [Syllable], emphasis: Size) -> Bool {
  is_count(line)
    and line.find_last_where(each => each.starts_word) is some(last)
    and last <= emphasis
}

fn is_count(line: [Syllable]) -> Bool {
  for at in 1..line.size {
    if line[at].starts_word and not line[at - 1].closing.has(',') { return false }
  }

  line.count(syllable => syllable.starts_word) >= 3
}

// Returns the pictured word that a new word takes. Each line's last word is left out of its size.
pub fn step_for(word: Int, new_size: Int, pictured_size: Int) -> Int {
  require 0 <= word < new_size

  word * pictured_size / new_size
}
