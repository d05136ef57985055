import ./typed { pitched_notes }

// `pitches` has a digit for each syllable.
fn emphasized(sentence: Str, pitches: Str) -> Text {
  notes = pitched_notes(sentence, pitches)
  notes[find(notes)].syllable.text
}

test "the word where the voice moves most has the emphasis" {
  expect emphasized("Is that a cat?", each("1113", "2214", "1235")) == "cat"
  expect emphasized("Is that a cat?", each("1334", "1311")) == "that"
  expect emphasized("It's a cat.", "331") == "cat"
  expect emphasized("Don't touch the stove!", "4111") == "Don't"
  expect emphasized("I love my cat.", "2431") == "love"
}

test "a word that climbs is stressed where the climb begins" {
  expect emphasized("an el-e-phant?", each("2134", "1234", "1224", "1333")) == "el"
  expect emphasized("a hip-po-pot-a-mus?", each("322134", "111234")) == "pot"
  expect emphasized("an el-e-phant now?", "12344") == "el"
}

test "a word that falls is stressed at its top" {
  expect emphasized("an el-e-phant.", each("2421", "2311", "1331", "3311")) == "el"
  expect emphasized("a po-ta-to.", each("2131", "3331")) == "ta"
  expect emphasized("a gi-raffe there", "2141") == "raffe"
}

expect emphasized("It is a ti-ger.", "11111") == "ti"
expect emphasized("a *hip-po-**pot-a-mus", "141111") == "pot"
