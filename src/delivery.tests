import ./pieces
import ./reading

fn advised(line: Str, rows: List<Text>) -> List<Text> {
  numbered = rows.map(text => pieces.Row { line_number: 2, text })
  advice(reading.read(script.letters(line), numbered, 1))
}

test "steps in one direction are told together" {
  expect advised("an elephant?", ["        phant", "an     e", "   *el"]) == [
    "Put the main emphasis on \"[el]-e-phant\".",
    "Step down on \"[el]-e-phant\".",
    "Climb through \"el-[e-phant]\".",
    "End on a rise.",
  ]
}

test "pauses, stretches and slides are told in order" {
  expect advised("Well, no.", ["          nooo", "Well           ~", "              ~"]) == [
    "Put the main emphasis on \"no\" (judged from pitch and length).",
    "Take a long pause before \"no\".",
    "Step up on \"no\".",
    "Stretch \"no\" by 2 beats.",
    "Slide down, then up on \"no\".",
    "End on a rise.",
  ]
}

test "a repeated word is told apart by its number" {
  expect advised("No no no", ["No *no", "", "       no"]) == [
    "Put the main emphasis on the 2nd \"no\".",
    "Drop down on the 3rd \"no\".",
    "End on a fall.",
  ]
  expect advised("No no no", ["No", "   no", "      no"])
    .has("Come down through \"no no\" (from the 2nd \"no\").")
}

expect advised("Hm", ["Hm"]) == ["Put the main emphasis on \"Hm\".", "Keep it level throughout."]
expect [1, 4, 12, 22, 113].map(ordinal) == ["1st", "4th", "12th", "22nd", "113th"]
