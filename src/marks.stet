// Works out how strongly each syllable of a pictured line is marked for the main emphasis.
import unicode
import ./matching { Match }
import ./mistakes { Mistake }
import ./pieces { Piece }
import ./script { Letter, Stress }

// Returns the syllable that the script's `**` and the picture's stars agree on, or none if the line
// has neither. `line_number` is where the script line is.
pub fn main_syllable(parted: [Letter], typed: [Piece], matches: [Match], line_number: Int) -> Int? {
  claim if succeeds and result is some(main) { all_point_to(main, parted, typed, matches) }
  claim if succeeds and result is some(main) {
    any at in 0..parted.size { script.syllable_of(parted, at) == main }
  }

  claim if succeeds and result is none {
    (every letter in parted { letter.stress is not :main })
      and every piece in typed { not piece.is_starred }
  }

  syllables = script.syllable_by_letter(parted)
  in_script = parted.find_where(letter => letter.stress is :main)
  if in_script != parted.find_last_where(letter => letter.stress is :main) {
    message = "only one syllable can be marked with ** for the main emphasis"
    fail Mistake { line_number, message }
  }

  // A piece may hold several syllables. Its star is on the first, unless another has the `**`.
  first_star = typed.find_where(piece => piece.is_starred)
  main = syllables[try (in_script else first_star.map(piece => first_letter_of(piece, matches)))]
  var agreeing = Set<Int>()
  for each in matches {
    if syllables[each.letter] == main { agreeing.add(each.sound.piece) }
  }

  for at, piece in typed {
    if piece.is_starred and not agreeing.has(at) {
      rival = if in_script is none and first_star is some(first) {
        "so is \"{typed[first].text}\" on line {typed[first].line_number}"
      } else {
        "the ** on line {line_number} is on another syllable"
      }

      fail Mistake {
        line_number: piece.line_number,
        message: "\"{piece.text}\" is marked for the main emphasis, but {rival}",
      }
    }
  }

  main
}

fn first_letter_of(piece: Int, matches: [Match]) -> Int {
  first = matches.first_where(each => each.sound.piece == piece) else panic("a piece has a sound")
  first.letter
}

type Marks { in_script: Stress, has_capitals: Bool = false }

// Returns one stress for each syllable of `parted`. Only the syllable at `main` gets the strongest.
pub fn stresses(parted: [Letter], typed: [Piece], matches: [Match], main: Int?) -> List<Stress> {
  claim every at, stress in result { (stress is :main) == (main == at) }

  var found = List<Marks>()
  for at, each in matches {
    letter = parted[each.letter]
    if matching.starts_syllable(matches, parted, at) {
      found.push(Marks { in_script: letter.stress })
    }

    // Capitals only count where the script has none, so that "I" and "TV" aren't taken for
    // emphasis.
    if typed[each.sound.piece].is_capitals() and letter.text.chars.any(c => unicode.is_lower(c)) {
      found[found.size - 1].has_capitals = true
    }
  }

  most = found.map(marks => marks.lesser_count()).max() else panic("a line has a syllable")
  List.filled_by(found.size, at => {
    if main == at { return Stress.main }
    if most > 0 and found[at].lesser_count() == most { :stressed } else { :plain }
  })
}

// Capitals and the script's `*` count the same, and both together beat either one.
fn Marks.lesser_count(self) -> Int {
  (if @has_capitals { 1 } else { 0 }) + (if @in_script is :stressed { 1 } else { 0 })
}

// Each `**` of the script is on this syllable, and each starred piece has some of it.
pub spec fn all_point_to(
  syllable: Int,
  parted: [Letter],
  typed: [Piece],
  matches: [Match],
) -> Bool {
  (every at, letter in parted {
    if letter.stress is :main { script.syllable_of(parted, at) == syllable }
  })
    and every index, piece in typed {
      if piece.is_starred {
        any each in matches {
          each.sound.piece == index and script.syllable_of(parted, each.letter) == syllable
        }
      }
    }
}
