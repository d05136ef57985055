fn cut(rows: List<Text>) -> List<Piece> {
  from_rows(List.filled_by(rows.size, at => Row { line_number: at + 1, text: rows[at] }))
}

fn summary(rows: List<Text>) -> Text {
  cut(rows).map(piece => "{piece.text}@{piece.pitch}").join(" ")
}

test "pieces come in column order, whatever their rows" {
  expect summary(["                phant?", "Is that an    e-", "           el-"])
    == "Is@2 that@2 an@2 el-@1 e-@2 phant?@3"
}

test "empty rows count between pieces, and not below them" {
  expect summary(["", "  up", "", "a", "  ?", ""]) == "a@1 up@3"
}

test "a hyphen, a star or an ellipsis parts the pieces on one row" {
  expect summary(["ba*na-na...yes—no 3.5"]) == "ba@1 *na-@1 na@1 yes@1 no@1 3.5@1"
  expect cut(["so... so… so ... so."]).map(piece => piece.trails_off) == [true, true, false, false]
}

test "columns are counted as they look on screen" {
  expect cut(["e\u{301}e\u{301} 猫猫 x"]).map(piece => piece.column) == [0, 3, 8]
}

test "pieces may overlap, but can't start in the same column" {
  expect summary(["   a", "that"]) == "that@1 a@2"
  expect cut(["a cat", "  dog"]) fails Mistake {
    line_number: 1,
    message: "\"cat\" and \"dog\" start in the same column, so neither is first",
  }
}

expect cut(["a", each("  cat*", "  * cat")]) fails Mistake { line_number: 2, .. }
