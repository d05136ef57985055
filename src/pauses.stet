// Finds the pauses in a picture.
import ./dots
import ./melody { Pause }
import ./pieces { Piece }

// A pause is an ellipsis, or a gap that's empty on every row and at least this many columns wide.
const short_pause_columns = 3
const long_pause_columns = 6

// Returns the pause before each of `typed`. Only its `openers` begin a syllable and can have one,
// so an ellipsis waits for the next of those. Both lists of pieces are in column order.
pub fn before_each(typed: [Piece], silent: [Piece], openers: Set<Int>) -> List<Pause> {
  claim if result.first() is some(first) { first is :no_pause }

  var pauses = List<Pause>(), gap = Gap {}, next_silent = 0
  for at, piece in typed {
    while silent.get(next_silent) is some(mark) and mark.column <= piece.column {
      gap.pass(mark)
      next_silent += 1
    }

    gap.reach(piece.column)
    is_opener = openers.has(at)
    pauses.push(if at > 0 and is_opener { gap.pause() } else { :no_pause })
    gap = Gap { filled_to: gap.filled_to, has_ellipsis: gap.has_ellipsis and not is_opener }
    gap.fill(piece)
  }

  pauses
}

// What has come since the last piece that's said. `widest` counts empty columns in a row.
type Gap { filled_to: Int = 0, widest: Int = 0, has_ellipsis: Bool = false }

fn Gap.reach(edit self, column: Int) { @widest = max(@widest, column - @filled_to) }

fn Gap.fill(edit self, piece: Piece) {
  @filled_to = max(@filled_to, piece.column + piece.width)
  if piece.trails_off { @has_ellipsis = true }
}

// A mark fills its columns, unless it's only dots. A piece that's just an ellipsis has no width.
fn Gap.pass(edit self, mark: Piece) {
  if mark.trails_off { @has_ellipsis = true }
  if mark.width == 0 or dots.is_blank(mark.text) { return }
  @reach(mark.column)
  @fill(mark)
}

fn Gap.pause(self) -> Pause {
  if @widest >= long_pause_columns { return :long }
  if @widest >= short_pause_columns or @has_ellipsis { :short } else { :no_pause }
}
