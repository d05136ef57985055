// Tells minus and divide signs, which are said aloud, from the hyphens and slashes that aren't.
import unicode
import ./dots
import ./glyphs
import ./pieces { Piece, Row }
import ./script { Letter }

pub fn is_sign(glyph: Str) -> Bool { glyphs.is_minus(glyph) or glyph == "/" }

// Returns the indexes of the signs among a script line's glyphs. A sign stands by itself between
// two words that have digits, or it's a minus that opens a word, straight before a digit.
pub fn in_line(typed: [Str]) -> Set<Int> {
  var found = Set<Int>()
  if not typed.any(glyph => glyphs.is_digit(glyph)) { return found }

  // The signs that follow a number wait to see whether the next word is one too.
  var waiting = List<Int>(), is_number = false, previous: Int? = none
  for at, glyph in typed {
    if glyphs.kind(glyph) is not :letter { continue }
    gap_start = if previous is some(letter) { letter + 1 } else { 0 }
    if previous is none or script.start_after(typed[gap_start..at].join("")) is :word {
      waiting.clear()
      for inside in gap_start..at {
        if is_number and stands_alone(typed, inside) { waiting.push(inside) }
      }

      is_number = false
      if glyphs.is_digit(glyph) and minus_before(typed, gap_start, at) is some(minus) {
        found.add(minus)
      }
    }

    if glyphs.is_digit(glyph) {
      is_number = true
      found.extend(replace(edit waiting, []))
    }

    previous = at
  }

  found
}

// Stars and punctuation may touch it, as they may any word.
fn stands_alone(typed: [Str], at: Int) -> Bool {
  is_sign(typed[at]) and is_word_edge(typed, at - 1, -1) and is_word_edge(typed, at + 1, 1)
}

fn is_word_edge(typed: [Str], from: Int, step: Int) -> Bool {
  var at = from
  while 0 <= at < typed.size and not is_sign(typed[at]) {
    match dots.kind_at(typed, at) {
      :space | :ellipsis => return true
      :letter | :hyphen | :dash => return false
      :dot | :star | :tilde | :punctuation => at += step
    }
  }

  false
}

// Finds the minus before a word's first digit, unless it's the end of a dash such as `--`, or is
// all that parts two words, as in `1–3`. One with a star after it would be lost without a word, so
// that's refused.
fn minus_before(typed: [Str], gap_start: Int, digit: Int) -> Int? {
  at = try typed[..digit].find_last_where(glyph => glyph != "*")
  if not glyphs.is_minus(typed[at]) { return none }
  if typed.get(at - 1) is some(before) and (before == "-" or before == typed[at]) { return none }
  if gap_start > 0 and script.start_after(typed[gap_start..at].join("")) is not :word {
    return none
  }

  if at + 1 < digit { fail script.Problem.star_after_minus }
  at
}

// Returns the rows with their signs marked. A picture's hyphen may also part syllables, as in "-2",
// so it's only a sign where the script has one. Whether the rest agrees is left to matching.
pub fn in_picture(rows: [Row], letters: [Letter]) -> List<Row> {
  var marked = copy rows, next = 0
  if not letters.any(letter => is_sign(letter.key)) { return marked }

  for each in placed(rows) {
    var column = each.piece.column, is_in_word = false
    for glyph in unicode.graphemes(each.piece.text) {
      is_next = letters.get(next) is some(letter) and letter.key == glyphs.key(glyph)
      if glyphs.kind(glyph) is :letter {
        is_in_word = true
        if is_next { next += 1 }
      } else if is_sign(glyph) and not is_in_word {
        if is_next and (each.leads_number or is_whole_word(letters, next)) {
          marked[each.row].signs.add(column)
          next += 1
        } else if next > 0 and letters[next - 1].key == glyph and is_whole_word(letters, next - 1) {
          marked[each.row].signs.add(column)  // It's repeated, as any letter may be.
        }
      }

      column += unicode.display_width(glyph)
    }
  }

  marked
}

fn is_whole_word(letters: [Letter], sign: Int) -> Bool { letters[sign + 1].starts is :word }

// A piece that `leads_number` is a `-` straight before a digit, with any star or punctuation.
type Placed { piece: Piece, row: Int, leads_number: Bool, order: (Int, Bool) }

// Cuts the rows as if they had no signs, with `-` for either minus, and lists the pieces in
// speaking order. A `-` stays with its digit, even if another row has a piece that starts between
// them.
fn placed(rows: [Row]) -> List<Placed> {
  var found = List<Placed>()
  for row in 0..rows.size {
    text = glyphs.with_minus(rows[row].text, :plain)
    cut = pieces.every_piece(Row { line_number: rows[row].line_number, text }, 0)
    for at, piece in cut {
      leads_number = cut.get(at + 1) is some(after) and is_minus_of(piece, after)
      order = if found.last() is some(before) and before.leads_number {
        before.order
      } else {
        (piece.column, leads_number)
      }

      found.push(Placed { piece, row, leads_number, order })
    }
  }

  found.sort_by(each => each.order)
  found
}

fn is_minus_of(piece: Piece, number: Piece) -> Bool {
  piece.text.ends_with("-")
    and piece.sounds.all(sound => sound == "~")
    and number.column == piece.column + piece.width
    and number.sounds.first() is some(first)
    and glyphs.is_digit(first)
    and number.text.starts_with(first)
}
