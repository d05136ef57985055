// Cuts a picture's rows into the pieces that were typed on them, and puts those in speaking order.
import unicode
import ./dots
import ./glyphs
import ./mistakes { Mistake }
import ./signs

// The text is what follows the row's `|`. `signs` has the columns where a minus or `/` is a letter.
pub data Row { line_number: Int, text: Text, signs: Set<Int> = Set() }

// A syllable, or more of the one before it, as in "caaat?" or "~~".
pub data Piece {
  line_number: Int,
  pitch: Int,
  column: Int,
  width: Int = 0,
  text: Text = "",
  sounds: List<Text> = [],  // Its letters and tildes.
  is_starred: Bool = false,
  has_upper_case: Bool = false,
  has_lower_case: Bool = false,
  has_hyphen: Bool = false,  // It ends with one.
  trails_off: Bool = false,  // An ellipsis follows it.
}

// The rows are listed from the top. The lowest one that has a piece on it has pitch 1.
pub fn from_rows(rows: [Row]) -> List<Piece> {
  claim if succeeds {
    every at in 1..result.size { result[at - 1].column < result[at].column }
  }

  claim if succeeds {
    every piece in result { piece.sounds.size > 0 }
  }

  // No row's pieces are lost, and each has the pitch of the row that it was typed on.
  claim if succeeds {
    any height in 0..rows.size + 1 { are_pieces_of(result, rows, height, 0) }
  }

  var found = List<Piece>(), pitch = 1
  for at, row in reverse rows {
    invariant 1 <= pitch <= rows.size - at + 1 and (pitch > 1) == (found.size > 0)
    invariant are_pieces_of(found, rows, at + pitch - 1, at)

    found.append(cut_row(row, pitch))
    if not found.is_empty() { pitch += 1 }
  }

  prove are_pieces_of(found, rows, pitch - 1, 0)

  in_column_order(found)
}

// Whether `found` has just the pieces that were typed, each with its own row's pitch. The top row's
// pitch is `height`, and the rows below pitch 1 are empty. Any rows above `top` are left out.
spec fn are_pieces_of(found: [Piece], rows: [Row], height: Int, top: Int) -> Bool {
  0 <= top <= height <= rows.size
    and (found.size == 0 or any piece in found { piece.pitch == 1 })
    and every piece in found {
      1 <= piece.pitch <= height - top
        and cut_row(rows[height - piece.pitch], piece.pitch) returns cut
        and cut.has(piece)
    }
    and every at in top..rows.size {
      cut_row(rows[at], max(height - at, 1)) returns cut
        and if at < height {
          every piece in cut { found.has(piece) }
        } else {
          cut.size == 0
        }
    }
}

fn in_column_order(typed: [Piece]) -> List<Piece> {
  // No piece is lost or repeated, and only the columns decide the order.
  claim if succeeds { is_permutation(result, typed) }
  claim if succeeds {
    every at in 1..result.size { result[at - 1].column < result[at].column }
  }

  claim if fails {
    any piece in typed { typed.count(other => other.column == piece.column) > 1 }
  }

  ordered = typed.sorted_by(piece => piece.column)
  for at in 1..ordered.size {
    if ordered[at - 1].column == ordered[at].column { fail tie(ordered[at - 1], ordered[at]) }
  }

  ordered
}

fn tie(lower: Piece, upper: Piece) -> Mistake {
  Mistake {
    line_number: upper.line_number,
    message: "\"{upper.text}\" and \"{lower.text}\" start in the same column, so neither is first",
  }
}

// Returns the punctuation and ellipses that stand by themselves, in column order.
pub fn silent_ones(rows: [Row]) -> List<Piece> {
  rows
    .flat_map(row => every_piece(row, 0))
    .filter(piece => piece.sounds.is_empty())
    .sorted_by(piece => piece.column)
}

fn cut_row(row: Row, pitch: Int) -> List<Piece> {
  claim if succeeds {
    every piece in result {
      piece.pitch == pitch and piece.line_number == row.line_number and piece.sounds.size > 0
    }
  }

  found = every_piece(row, pitch)
  if found.any(piece => piece.is_starred and piece.sounds.is_empty()) {
    fail Mistake { line_number: row.line_number, message: "a * goes just before its syllable" }
  }

  found.filter(piece => not piece.sounds.is_empty())
}

// An ellipsis that touches no piece before it is an empty piece that trails off.
pub fn every_piece(row: Row, pitch: Int) -> List<Piece> {
  claim every piece in result {
    piece.pitch == pitch and piece.line_number == row.line_number
  }

  var found = List<Piece>(), column = 0, is_open = false
  typed = unicode.graphemes(row.text).list()
  for at, glyph in typed {
    kind: glyphs.Kind = if row.signs.has(column) and signs.is_sign(glyph) {
      :letter
    } else {
      dots.kind_at(typed, at)
    }

    width = unicode.display_width(glyph)
    if found.last() is some(piece) and kind is :star and not piece.sounds.is_empty() {
      is_open = false
    }

    is_blank =
      kind is :space or (kind is :ellipsis and at > 0 and dots.kind_at(typed, at - 1) == kind)
    if not is_blank {
      if not is_open or kind is :dash {
        found.push(Piece { line_number: row.line_number, pitch, column })
      }

      edit piece = found[found.size - 1]
      if kind is :ellipsis { piece.trails_off = true } else { piece.add(glyph, kind, width) }
    }

    is_open = kind is not :space | :hyphen | :dash | :ellipsis
    column += width
  }

  found
}

fn Piece.add(edit self, glyph: Str, kind: glyphs.Kind, width: Int) {
  @text.add(glyph)
  @width += width
  if kind is :letter | :tilde { @sounds.push(glyph) }
  if kind is :star { @is_starred = true }
  if kind is :hyphen { @has_hyphen = true }
  if glyph.chars.any(c => unicode.is_upper(c)) { @has_upper_case = true }
  if glyph.chars.any(c => unicode.is_lower(c)) { @has_lower_case = true }
}

pub fn Piece.runs_into(self, next: Piece) -> Bool {
  not @has_hyphen and next.column <= @column + @width
}

pub fn Piece.is_capitals(self) -> Bool { @has_upper_case and not @has_lower_case }
