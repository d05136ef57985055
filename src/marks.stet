// Works out how strongly each syllable of a pictured line is marked for the main emphasis.
import unicode
import ./matching { Match }
import ./pieces { Piece }
import ./script { Letter, Stress }

type Marks { in_script: Stress, has_star: Bool = false, has_capitals: Bool = false }

// Returns one stress for each syllable of `parted`.
pub fn stresses(parted: [Letter], typed: [Piece], matches: [Match]) -> List<Stress> {
  var found = List<Marks>()
  for at, each in matches {
    letter = parted[each.letter]
    if matching.starts_syllable(matches, parted, at) {
      found.push(Marks { in_script: letter.stress })
    }

    // A piece may hold several syllables, and its star is only before the first.
    piece = typed[each.sound.piece]
    edit marks = found[found.size - 1]
    if piece.is_starred and (at == 0 or matches[at - 1].sound.piece != each.sound.piece) {
      marks.has_star = true
    }

    // Capitals only count where the script has none, so that "I" and "TV" aren't taken for
    // emphasis.
    if piece.is_capitals() and letter.text.chars.any(c => unicode.is_lower(c)) {
      marks.has_capitals = true
    }
  }

  most = found.map(marks => marks.lesser_count()).max() else panic("a line has a syllable")
  found.map(marks => {
    if marks.has_star or marks.in_script is :main { return Stress.main }
    if most > 0 and marks.lesser_count() == most { :stressed } else { :plain }
  })
}

// Capitals and the script's `*` count the same, and both together beat either one.
fn Marks.lesser_count(self) -> Int {
  (if @has_capitals { 1 } else { 0 }) + (if @in_script is :stressed { 1 } else { 0 })
}

// Each `**` of the script is on this syllable, and each starred piece has some of it.
pub spec fn all_point_to(
  syllable: Int,
  parted: [Letter],
  typed: [Piece],
  matches: [Match],
) -> Bool {
  (every at, letter in parted {
    if letter.stress is :main { script.syllable_of(parted, at) == syllable }
  })
    and every index, piece in typed {
      if piece.is_starred {
        any each in matches {
          each.sound.piece == index and script.syllable_of(parted, each.letter) == syllable
        }
      }
    }
}
