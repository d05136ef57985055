import ./typed { pitched_notes }

// In `said`, a star marks the main emphasis.
fn chosen(said: Str, like: Str) -> Text {
  notes = pitched_notes(said)
  emphasis = notes.find_where(note => note.syllable.stress is :stressed) else panic("no star")
  sentence = script.parse(like)
  sentence[choose(Melody { notes, emphasis }, sentence)].text
}

test "the emphasis stays on the same word" {
  expect chosen("Is *that a cat?", "So is *that an *el-e-phant?") == "that"
  expect chosen("Is that a *cat?", "Is *that *cat *here?") == "cat"
}

test "or else it goes to the word before the same next word" {
  expect chosen("Is that a *cat?", "Is *that a *big *dog?") == "dog"
  expect chosen("Is the *dog in the box?", "Is the *big *cat in the *box?") == "cat"
}

test "or else it goes to the nearest place" {
  expect chosen("Is the *dog in the box?", "Is the *cat *un-der the *big *bed?") == "cat"
  expect chosen("Is that a *cat?", "*Where is the *dog now?") == "dog"
}

test "a place is counted from the nearer end of the sentence, or from the end if it's the middle" {
  count = "*one *two *three *four *five *six"
  expect chosen("a *b c d", count) == "two"
  expect chosen("a b *c d", count) == "five"
  expect chosen("a *b c", count) == "five"
}

test "a count leads to its last stress, unless it has ** or no stress in its last word" {
  said = "One, two, *three!"
  expect chosen(said, "*Two, *three, *four, *twen-ty-*one!") == "one"
  expect chosen(said, "*Two, *three, *four, **twen-ty-*one!") == "twen"
  expect chosen(said, "**Two, *three, *four!") == "Two"
  expect chosen(said, "*Two, *three, *four, five!") == "three"
}

expect chosen("a *cat", "a *hip-po-*pot-a-mus") == "pot"
expect chosen("a *cat", "a **big *cat") == "big"
expect chosen("a *cat", "a dog") fails Problem.no_stress
expect chosen("a *cat", "a **big **dog") fails Problem.two_main

test "it's the same word with a curly apostrophe" {
  expect chosen("*It’s a cat", "*It's *now a *dog") == "It's"
}
