import ./samples { SampleLine, SampleMelody }

// Two stars mark each line's main emphasis. Returns each new syllable's partner, or _ for none.
fn paired(said: Str, pitches: Str, like: Str) -> Text {
  old_line = script.parse(said)
  notes = List.filled_by(old_line.size, at => Note {
    syllable: old_line[at],
    pitches: [Int(pitches[at] - '0')],
  })

  line = script.parse(like)
  partners(Melody { notes, emphasis: main_of(old_line) }, line, main_of(line))
    .map(partner => if partner is some(at) { old_line[at].text } else { "_" })
    .join(" ")
}

fn main_of(line: [Syllable]) -> Size {
  line.find_where(syllable => syllable.stress is :main) else panic("no main emphasis")
}

test "a longer word's extra syllables are left over" {
  expect paired("Is that a **cat", "1113", "Is that a hip-po-**pot-a-mus")
    == "Is that a _ _ cat _ _"
  expect paired("a **ti-ger", "131", "an **el-e-phant") == "a ti _ ger"
}

test "shared syllables keep their notes" {
  expect paired("I **love my cat", "2421", "I **love my el-e-phant") == "I love my _ _ cat"
  expect paired("Is it a **cat", "2213", "Is it real-ly a **cat") == "Is it _ _ a cat"
}

test "a lesser accent goes to a stressed syllable" {
  expect paired("The cat is **here", "1324", "The ba-*boon is **here") == "The _ cat is here"
  expect paired("Look at **me", "324", "Now *point to **him") == "_ Look at me"
}

test "pairs never cross" (sample: SampleMelody, new_line: SampleLine) {
  found = partners(sample.build(), new_line.build(), new_line.before.size).filter_map(at => at)
  for at in 1..found.size { expect found[at - 1] < found[at] }
}
