// Shares out a picture's repeats of a letter where the script has that letter twice or more in a
// row, as in "Yummm-my" or "no oo oh".
import ./matching { Sound }
import ./script { Letter }

// Returns, for each of the script's letters, the index of the first sound that may spell it. Any
// repeats before that belong to the letter before.
pub fn first_sounds(sounds: [Sound], letters: [Letter]) -> List<Int> {
  claim result.size == letters.size
  claim if sounds.size <= letters.size {
    every first in result { first == 0 }
  }

  var firsts = List.filled(letters.size, 0)
  if sounds.size <= letters.size { return firsts }

  spoken = List.filled_by(sounds.size, at => at).filter(at => sounds[at].key != "~")
  typed_runs = spoken.chunks_by(at => sounds[at].key[..])
  var start = 0
  for index, run in letters.chunks_by(letter => letter.key[..]) {
    typed = typed_runs.get(index) else break
    next_piece = typed_runs.get(index + 1).map(next => sounds[next[0]].piece)
    chosen = share_out(typed.map(at => sounds[at]), run, next_piece) else break
    for offset, at in chosen { firsts[start + offset] = typed[at] }
    start += run.size
  }

  firsts
}

// Chooses one of `typed` for each letter of `run`, or returns none if they can't spell it.
// `next_piece` is the piece that has the next different letter.
fn share_out(typed: [Sound], run: [Letter], next_piece: Int?) -> List<Int>? {
  // Each letter has to leave enough sounds for those after it.
  var latest = List.filled(run.size, 0), end = typed.size
  for at in reverse 1..run.size {
    end = 1 + try typed[1..end].find_last_where(sound => matching.spells(sound, run[at]))
    latest[at] = end
  }

  var chosen: List<Int> = [0]
  for at in 1..run.size {
    from = chosen[at - 1] + 1
    choices = typed[from..latest[at] + 1]
    offset = if run[at].starts is not :nothing {
      choices.find_max_by(sound => clarity(sound, next_piece)) else panic("there's a choice")
    } else if at == run.size - 1 and is_consonant(run[at]) {
      // "Yummm" and "my" are two syllables, but "gooo" and "ood" are one that slides.
      choices.find_where(sound => sound.is_first_letter and sound.piece == next_piece) else 0
    } else {
      0
    }

    chosen.push(from + offset)
  }

  chosen
}

// How plainly a syllable starts at a sound. The first among equals is taken.
fn clarity(sound: Sound, next_piece: Int?) -> (Bool, Bool, Bool) {
  if not sound.is_first_letter { return (false, false, false) }
  (true, sound.is_set_off, sound.piece == next_piece)
}

fn is_consonant(letter: Letter) -> Bool {
  letter.key.size == 1 and "bcdfghjklmnpqrstvwxz".contains(letter.key)
}
