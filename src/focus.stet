// Chooses which of a new sentence's stressed syllables takes over a melody's main emphasis.
import ./counts
import ./melody { Melody }
import ./script { Syllable }

pub table Problem | message: Str {
  no_stress       | "mark at least one stressed syllable with *, as in ba-*na-na"
  two_main        | "only one syllable can be marked with **"
}

pub spec fn is_marked_well(sentence: [Syllable]) -> Bool {
  sentence.any(syllable => syllable.stress is not :plain)
    and sentence.count(syllable => syllable.stress is :main) <= 1
}

// It has the `**`, or else no stress comes after it.
pub spec fn is_last_stress(sentence: [Syllable], at: Int) -> Bool {
  0 <= at < sentence.size
    and (sentence[at].stress is :main
      or every later in at + 1..sentence.size { sentence[later].stress is :plain })
}

// A syllable that's marked with `**` wins, and a count that can be spread leads to its last stress.
// Otherwise it's the one whose word is most like the original's. Ties go to the later syllable,
// where English tends to put the stronger stress.
pub fn choose(original: Melody, sentence: [Syllable]) -> Size {
  claim if succeeds {
    result < sentence.size and sentence[result].stress is not :plain
  }

  claim if succeeds {
    every at, syllable in sentence {
      if syllable.stress is :main { result == at }
    }
  }

  claim if succeeds {
    counts.is_spread(original, sentence, result) == counts.should_spread(original, sentence)
  }

  claim if succeeds and counts.should_spread(original, sentence) {
    is_last_stress(sentence, result)
  }

  claim succeeds == is_marked_well(sentence)

  if sentence.count(syllable => syllable.stress is :main) > 1 { fail Problem.two_main }
  if sentence.find_where(syllable => syllable.stress is :main) is some(marked) { return marked }
  if sentence.find_last_where(syllable => syllable.stress is not :plain) is some(last)
      and counts.is_spread(original, sentence, last) {
    return last
  }

  likeness = likeness_by_syllable(original, sentence)
  var best: Size? = none
  for at, syllable in sentence {
    if syllable.stress is :plain { continue }
    if best is some(earlier) and likeness[earlier] > likeness[at] { continue }
    best = at
  }

  best else fail Problem.no_stress
}

// Whether it's the same word, whether the same word follows it, and how close it is to the same
// place.
type Likeness = (Bool, Bool, Int)

fn likeness_by_syllable(original: Melody, sentence: [Syllable]) -> List<Likeness> {
  said = original.syllables()
  old_words = word_keys(said)
  new_words = word_keys(sentence)
  old_at = script.words(said).count(word => word.end <= original.emphasis)

  // The place is counted from whichever end of the sentence the original's word is nearer to.
  words_after = old_words.size - 1 - old_at
  same_place = if old_at < words_after { old_at } else { new_words.size - 1 - words_after }

  var likeness = List<Likeness>()
  for at, word in script.words(sentence) {
    is_same_word = new_words[at] == old_words[old_at]
    has_same_next = new_words.get(at + 1) == old_words.get(old_at + 1)
    likeness.grow_by(word.size(), (is_same_word, has_same_next, -(at - same_place).abs()))
  }

  likeness
}

fn word_keys(sentence: [Syllable]) -> List<Text> {
  script.words(sentence).map(word => script.word_key(sentence[word.start..word.end]))
}
