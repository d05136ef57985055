// Works out how strongly each syllable of a pictured line is marked for the main emphasis.
import unicode
import ./matching { Match }
import ./mistakes { Mistake }
import ./pieces { Piece }
import ./script { Letter, Stress, Syllable }
import ./sentences

// Says of each syllable whether it's the one that its sentence's `**` and stars agree on. A
// sentence may have neither. `said` has the syllables, `sentence_of` has each one's sentence, and
// `line_number` is where the script line is.
pub fn main_syllables(
  parted: [Letter],
  said: [Syllable],
  typed: [Piece],
  matches: [Match],
  sentence_of: [Int],
  line_number: Int,
) -> List<Bool> {
  claim if succeeds {
    result.size == sentence_of.size and all_point_to(result, parted, typed, matches)
  }

  claim if succeeds { has_one_at_most(result, sentence_of) }

  syllables = script.syllable_by_letter(parted)
  var mains = scripted_mains(parted, syllables, sentence_of, line_number)
  starred = starred_syllables(said, typed, matches, syllables, sentence_of)

  var first_stars = Map<Int, Int>()
  spec scripted = mains
  for at, piece in typed {
    invariant every sentence, main in scripted { mains.get(sentence) == main }
    invariant every done in 0..at {
      if typed[done].is_starred { is_kept(starred.get(done), sentence_of, mains) }
    }

    if not piece.is_starred { continue }
    syllable = starred.get(at) else panic("a piece has a sound")
    sentence = sentence_of[syllable]
    if not mains.has(sentence) {
      mains[sentence] = syllable
      first_stars[sentence] = at
    }

    if mains.get(sentence) != syllable {
      fail clash(piece, first_stars.get(sentence).map(first => typed[first]), line_number)
    }
  }

  List.filled_by(sentence_of.size, at => mains.get(sentence_of[at]) == at)
}

// Returns the syllable that each starred piece's star is on. A piece may hold several, and then
// it's the first that the script marks most strongly, in the sentence where the piece starts.
fn starred_syllables(
  said: [Syllable],
  typed: [Piece],
  matches: [Match],
  syllables: [Int],
  sentence_of: [Int],
) -> Map<Int, Int> {
  claim every piece, syllable in result {
    any each in matches {
      each.sound.piece == piece and syllables.get(each.letter) == syllable
    }
  }

  var starred = Map<Int, Int>()
  for each in matches {
    if not typed[each.sound.piece].is_starred { continue }
    syllable = syllables[each.letter]
    edit best = starred.get_or_insert(each.sound.piece, syllable)
    is_stronger = said[syllable].stress.rank > said[best].stress.rank
    if is_stronger and sentence_of[syllable] == sentence_of[best] { best = syllable }
  }

  starred
}

// Returns the syllable with the `**`, for each sentence that has one.
fn scripted_mains(
  parted: [Letter],
  syllables: [Int],
  sentence_of: [Int],
  line_number: Int,
) -> Map<Int, Int> {
  claim if succeeds {
    every at, letter in parted {
      if letter.stress is :main { is_kept(syllables.get(at), sentence_of, result) }
    }
  }

  var mains = Map<Int, Int>()
  for at, letter in parted {
    if letter.stress is not :main { continue }
    sentence = sentence_of[syllables[at]]
    if mains.has(sentence) {
      message = "only one syllable can be marked with ** for the main emphasis"
      count = sentence_of[sentence_of.size - 1] + 1
      fail Mistake { line_number, message: sentences.about(message, sentence, count) }
    }

    mains[sentence] = syllables[at]
  }

  mains
}

// Whether a syllable is the one that `mains` has for its sentence.
spec fn is_kept(syllable: Int?, sentence_of: [Int], mains: Map<Int, Int>) -> Bool {
  syllable is some(at) and sentence_of.get(at) is some(sentence) and mains.get(sentence) == at
}

// With no `first_star`, the piece disagrees with a `**`.
fn clash(piece: Piece, first_star: Piece?, line_number: Int) -> Mistake {
  rival = if first_star is some(first) {
    "so is \"{first.text}\" on line {first.line_number}"
  } else {
    "the ** on line {line_number} is on another syllable"
  }

  Mistake {
    line_number: piece.line_number,
    message: "\"{piece.text}\" is marked for the main emphasis, but {rival}",
  }
}

type Marks { in_script: Stress, has_capitals: Bool = false }

// Returns one stress for each syllable of `parted`. Only the main syllables get the strongest, and
// the others are weighed against the rest of their own sentence.
pub fn stresses(
  parted: [Letter],
  typed: [Piece],
  matches: [Match],
  sentence_of: [Int],
  is_main: [Bool],
) -> List<Stress> {
  claim result.size == is_main.size
  claim every at, stress in result { (stress is :main) == is_main[at] }

  var found = List<Marks>(), ends_in = List.filled(typed.size, 0)
  for at, each in matches {
    if matching.starts_syllable(matches, parted, at) {
      found.push(Marks { in_script: parted[each.letter].stress })
    }

    ends_in[each.sound.piece] = sentence_of[found.size - 1]
  }

  // Capitals only count where the script has none, so that "I" and "TV" aren't taken for emphasis.
  // Nor do they count for the sentence before, if their piece opens with its last tilde.
  syllables = script.syllable_by_letter(parted)
  for each in matches {
    syllable = syllables[each.letter]
    if typed[each.sound.piece].is_capitals()
        and parted[each.letter].text.chars.any(c => unicode.is_lower(c))
        and ends_in[each.sound.piece] == sentence_of[syllable] {
      found[syllable].has_capitals = true
    }
  }

  var most = List.filled(sentence_of[sentence_of.size - 1] + 1, 0)
  for at, marks in found {
    most[sentence_of[at]] = max(most[sentence_of[at]], marks.lesser_count())
  }

  List.filled_by(is_main.size, at => {
    if is_main[at] { return Stress.main }
    count = found[at].lesser_count()
    if count > 0 and count == most[sentence_of[at]] { :stressed } else { :plain }
  })
}

// Capitals and the script's `*` count the same, and both together beat either one.
fn Marks.lesser_count(self) -> Int {
  (if @has_capitals { 1 } else { 0 }) + (if @in_script is :stressed { 1 } else { 0 })
}

// Each `**` of the script is on a main syllable, and each starred piece has some of one.
pub spec fn all_point_to(
  is_main: [Bool],
  parted: [Letter],
  typed: [Piece],
  matches: [Match],
) -> Bool {
  (every at, letter in parted {
    if letter.stress is :main { is_main.get(script.syllable_of(parted, at)) == true }
  })
    and every index, piece in typed {
      if piece.is_starred {
        any each in matches {
          each.sound.piece == index and is_main.get(script.syllable_of(parted, each.letter)) == true
        }
      }
    }
}

// No sentence has two main syllables.
pub spec fn has_one_at_most(is_main: [Bool], sentence_of: [Int]) -> Bool {
  is_main.size == sentence_of.size and every one in 0..is_main.size {
    every other in 0..is_main.size {
      if is_main[one] and is_main[other] and sentence_of[one] == sentence_of[other] { one == other }
    }
  }
}
