// Matches what a picture says against the script, letter by letter.
import ./glyphs
import ./mistakes { Mistake }
import ./pieces { Piece }
import ./repeats
import ./script { Letter }

// One letter or tilde of the picture.
pub data Sound {
  key: Text,
  piece: Size,            // The index of the piece that it's in.
  is_first_letter: Bool,  // No letter comes before it in its piece.
  is_set_off: Bool,       // A gap or a hyphen comes before its piece.
}

// A sound, and the index of the script's letter that it spells or stretches.
pub data Match { sound: Sound, letter: Int }

// Whether a match is the first for its letter, and not a repeat or a tilde.
pub fn spells_new_letter(matches: [Match], at: Int) -> Bool {
  at == 0 or matches[at - 1].letter != matches[at].letter
}

pub fn starts_syllable(matches: [Match], letters: [Letter], at: Int) -> Bool {
  spells_new_letter(matches, at) and letters[matches[at].letter].starts is not :nothing
}

// `sound` is the index of the first sound that doesn't fit, or the number of sounds if they ran
// out.
type Mismatch { sound: Int, letters_matched: Int }

// `line_number` is where the script line is.
pub fn against_script(typed: [Piece], letters: [Letter], line_number: Int) -> List<Match> {
  // All that the picture says is compared with all of the script.
  claim if succeeds { has_every_sound(result.map(each => each.sound), typed) }
  claim if succeeds { spells_script(result, letters) }
  claim if succeeds { visits_in_order(result, letters.size) }
  claim if succeeds and result.size > 0 and every piece in typed { piece.sounds.size > 0 } {
    result[0].sound.piece == 0
  }

  sounds = sounds_of(typed)
  places = align(sounds, letters) catch mismatch {
    fail explain(mismatch, sounds, typed, letters, line_number)
  }

  matches = List.filled_by(sounds.size, at => Match { sound: sounds[at], letter: places[at] })
  refuse_doubled_letters(matches, typed, letters)
  matches
}

// The sounds go through all of the script's letters in order, with only repeats and tildes between.
pub spec fn spells_script(matches: [Match], letters: [Letter]) -> Bool {
  sounds = matches.map(each => each.sound)
  places = matches.map(each => each.letter)
  reached(places, places.size) == letters.size
    and every at in 0..matches.size { fits_script(sounds, letters, places, at) }
}

// The matches go from the first letter to the last, and skip none.
pub spec fn visits_in_order(matches: [Match], letter_count: Int) -> Bool {
  (if matches.size == 0 {
    letter_count == 0
  } else {
    matches[0].letter == 0 and matches[matches.size - 1].letter == letter_count - 1
  })
    and every each in matches { 0 <= each.letter < letter_count }
    and every at in 1..matches.size { 0 <= matches[at].letter - matches[at - 1].letter <= 1 }
}

// Whether `sounds` has each letter and tilde of each piece once, in order.
pub spec fn has_every_sound(sounds: [Sound], typed: [Piece]) -> Bool {
  decreases typed.size

  piece = typed.last() else return sounds.size == 0
  start = sounds.size - piece.sounds.size
  start >= 0
    and has_every_sound(sounds[..start], typed[..typed.size - 1])
    and every at in 0..piece.sounds.size {
      is_sound_of(sounds[start + at], piece, typed.size - 1, at)
    }
}

spec fn is_sound_of(sound: Sound, piece: Piece, index: Int, at: Int) -> Bool {
  require 0 <= at < piece.sounds.size

  sound.piece == index
    and if glyphs.key(piece.sounds[at]) returns key { sound.key == key }
    and sound.is_first_letter == (piece.sounds.find_where(each => each != "~") == at)
}

fn sounds_of(typed: [Piece]) -> List<Sound> {
  claim has_every_sound(result, typed)
  claim if result.size > 0 and every piece in typed { piece.sounds.size > 0 } {
    result[0].piece == 0
  }

  var sounds = List<Sound>()
  for index, piece in typed {
    spec before = copy sounds
    first_letter = piece.sounds.find_where(sound => sound != "~")
    is_set_off = index == 0 or not typed[index - 1].runs_into(piece)
    for at, sound in piece.sounds {
      invariant sounds.size == before.size + at and sounds[..before.size] == before

      sounds.push(Sound {
        key: glyphs.key(sound),
        piece: index,
        is_first_letter: first_letter == at,
        is_set_off,
      })
    }
  }

  sounds
}

// Returns the index of each sound's letter.
fn align(sounds: [Sound], letters: [Letter]) -> List<Int> {
  // The sounds go through all of the script's letters in order, and skip none.
  claim if succeeds {
    result.size == sounds.size and reached(result, result.size) == letters.size
  }

  claim if succeeds {
    every at in 0..sounds.size { fits_script(sounds, letters, result, at) }
  }

  // A picture that spells the script exactly is never refused.
  claim if is_exact_copy(sounds, letters) { succeeds }

  firsts = repeats.first_sounds(sounds, letters)
  var places = List<Int>(), matched = 0
  for at, sound in sounds {
    invariant places.size == at and matched == reached(places, at) and 0 <= matched <= letters.size
    invariant if is_exact_copy(sounds, letters) { matched == at }

    if matched < letters.size and at >= firsts[matched] and spells(sound, letters[matched]) {
      matched += 1
    } else if matched == 0 or not stretches(sound, letters[matched - 1]) {
      fail Mismatch { sound: at, letters_matched: matched }
    }

    places.push(matched - 1)
  }

  if matched < letters.size {
    fail Mismatch { sound: sounds.size, letters_matched: matched }
  }

  places
}

// How many of the script's letters the first `count` sounds have covered.
spec fn reached(places: [Int], count: Int) -> Int {
  if 0 < count <= places.size { places[count - 1] + 1 } else { 0 }
}

// A sound is either the script's next letter, or a repeat of the latest one or a tilde after it.
spec fn fits_script(sounds: [Sound], letters: [Letter], places: [Int], at: Int) -> Bool {
  if not (0 <= at < sounds.size and at < places.size and 0 <= places[at] < letters.size) {
    return false
  }

  sound = sounds[at]
  letter = letters[places[at]]
  if places[at] == reached(places, at) {
    sound.key == letter.key and (if letter.starts is :word { sound.is_first_letter } else { true })
  } else {
    places[at] == reached(places, at) - 1 and (sound.key == letter.key or sound.key == "~")
  }
}

spec fn is_exact_copy(sounds: [Sound], letters: [Letter]) -> Bool {
  sounds.size == letters.size and every at in 0..sounds.size {
    sounds[at].key == letters[at].key
      and (sounds[at].is_first_letter or letters[at].starts is not :word)
  }
}

// A piece can't run from one word into the next.
pub fn spells(sound: Sound, letter: Letter) -> Bool {
  sound.key == letter.key and (sound.is_first_letter or letter.starts is not :word)
}

// A repeated digit makes another number, and not a longer sound.
fn stretches(sound: Sound, letter: Letter) -> Bool {
  sound.key == "~" or (sound.key == letter.key and not glyphs.is_digit(letter.key))
}

// "hoop" is another word than "hop", so it takes three of a letter in a row to stretch it.
fn refuse_doubled_letters(matches: [Match], typed: [Piece], letters: [Letter]) {
  var words = List<Int>(), word = 0
  for letter in letters {
    if letter.starts is :word { word += 1 }
    words.push(word)
  }

  spelled = matches.filter(each => each.sound.key != "~")
  for run in spelled.chunks_by(each => (words[each.letter], each.sound.key[..])) {
    if run is [first, second] and first.letter == second.letter {
      difference = differs(typed[second.sound.piece], letters, second.letter)
      fail Mistake {
        ..difference,
        message: "{difference.message} (to stretch a letter, type it three times or add a ~)",
      }
    }
  }
}

fn explain(
  mismatch: Mismatch,
  sounds: [Sound],
  typed: [Piece],
  letters: [Letter],
  line_number: Int,
) -> Mistake {
  next = mismatch.letters_matched
  sound = sounds.get(mismatch.sound) else {
    message = "the picture stops before the end of \"{word_around(letters, next)}\""
    return Mistake { line_number, message }
  }

  piece = typed[sound.piece]
  if next > 0 and not sound.is_first_letter { return differs(piece, letters, next - 1) }
  if next < letters.size { return differs(piece, letters, next) }
  Mistake {
    line_number: piece.line_number,
    message: "the picture has \"{piece.text}\" after the script has ended",
  }
}

fn differs(piece: Piece, letters: [Letter], at: Int) -> Mistake {
  Mistake {
    line_number: piece.line_number,
    message: "the picture has \"{piece.text}\" where the script has \"{word_around(letters, at)}\"",
  }
}

fn word_around(letters: [Letter], at: Int) -> Text {
  start = letters[..at + 1].find_last_where(letter => letter.starts is :word)
    else panic("a line's first letter starts a word")
  var end = at + 1
  while end < letters.size and letters[end].starts is not :word { end += 1 }
  letters[start..end].map(letter => letter.text).join("")
}
