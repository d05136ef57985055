import ./samples { SampleSentence, SampleMelody }
import ./typed { main_of, marked_melody }

// Two stars mark each sentence's main emphasis. Returns the pictured syllable that each new one
// takes, or _ for none.
fn paired(said: Str, pitches: Str, like: Str) -> Text {
  original = marked_melody(said, pitches)
  sentence = script.parse(like)
  pair(original, sentence, main_of(sentence)).note_of
    .map(taken => if taken is some(at) { original.notes[at].syllable.text } else { "_" })
    .join(" ")
}

test "a longer word's extra syllables are left over" {
  expect paired("Is that a **cat", "1113", "Is that a hip-po-**pot-a-mus")
    == "Is that a _ _ cat _ _"
  expect paired("a **ti-ger", "131", "an **el-e-phant") == "a ti _ ger"
}

test "shared syllables keep their notes" {
  expect paired("I **love my cat", "2421", "I **love my el-e-phant") == "I love my cat _ _"
  expect paired("I **love my cat", "2421", "I **love my old ze-bra") == "I love my _ _ cat"
  expect paired("Is it a **cat", "2213", "Is it real-ly a **cat") == "Is it _ _ a cat"
}

test "a lesser accent goes to a stressed syllable" {
  expect paired("The cat is **here", "1324", "The ba-*boon is **here") == "The _ cat is here"
  expect paired("Look at **me", "324", "Now *point to **him") == "_ Look at me"
}

test "a pictured word of one syllable goes to the first stress, or else the first syllable" {
  expect paired("six ten **go", "123", "six-*teen *hip-po-*pot-a-mus **go")
    == "_ six ten _ _ _ _ go"
  expect paired("**go six ten", "321", "**go un-der a-*gain") == "go six _ _ ten"
}

test "a longer pictured word's accent goes to the stress" {
  expect paired("a gi-raffe **ran", "2134", "a *el-e-phant **ran") == "a raffe _ _ ran"
  expect paired("a ti-ger **ran", "1324", "a ba-*na-na **ran") == "a _ ti ger ran"
  expect paired("a thir-teen **ran", "1324", "a four-*teen **ran") == "a _ thir ran"
}

test "with no stress to go to, an accent stays as near to its place as it can" {
  expect paired("a gi-raffe **ran", "2134", "a ba-boon **ran") == "a gi raffe ran"
  expect paired("a gi-raffe **ran", "2134", "a cow **ran") == "a raffe ran"
}

test "a pictured word with no accent still reaches the stress" {
  expect paired("ti-ger **ran", "113", "gi-*raffe **ran") == "ti ger ran"
  expect paired("ti-ger **ran", "113", "kan-ga-*roo **ran") == "_ ti ger ran"
  expect paired("**Go ti-ger", "311", "**Go *el-e-phant") == "Go ti ger _"
}

test "a word that's in both sentences keeps each syllable's note" {
  expect paired("a ti-ger **ran", "2134", "the *ti-ger **hid") == "a ti ger ran"
}

test "words don't pair up if only the highest accent would miss a stress" {
  expect paired("I found the **cat", "1312", "*Sam has a **dog") == "found _ the cat"
  expect paired("I found the **cat", "1312", "*Sam *has a **dog") == "I found the cat"
  expect paired("I found the **cat", "1312", "Sam has a **dog") == "I found the cat"
  expect paired("I found the **cat", "1312", "Sam has a **kan-ga-*roo") == "I found the cat _ _"
  expect paired("**Look I found it", "4131", "**Look *Sam has one") == "Look found _ it"
}

test "each side pairs up by itself" {
  expect paired("so **count one two", "1423", "and now **say *six *ten") == "so _ count one two"
}

test "shared words beside the emphasized word keep their notes, however long it is" {
  expect paired("a don-key says hee-**haw", "244113", "*cow says **moo") == "don says haw"
  expect paired("a cow says **moo", "2413", "*cow says hee-**haw") == "cow says _ moo"
  expect paired("**cat is here", "412", "**ti-ger is not *home") == "cat _ is _ here"
  expect paired("**ti-ger is here", "4312", "**cat is not *home") == "ti is _ here"
}

test "the emphasized word's own syllables pair up behind a single shared word" {
  expect paired("it then says hee-**haw", "11123", "says boo-**hoo") == "says hee haw"
}

test "shared words only count up to the first that differs" {
  expect paired("the big old **cat", "1112", "one more big red **dog") == "the big old _ cat"
}

test "a shared word is the same word however it's hyphenated" {
  expect paired("a little **cat", "213", "*lit-tle gi-**raffe") == "little _ _ cat"
}

test "a word that's shared both ways goes with the emphasized word" {
  expect paired("The cat and the **dog", "34215", "The **cow") == "the dog"
}

test "a count repeats or skips whole words" {
  expect paired("a, ti-ger, **go", "1324", "*b, *c, *li-on, *d, **e") == "a a ti ger ti go"
  expect paired("a, b, c, d, **go", "12345", "*c, *d, e-**lev-en") == "a c _ go _"
}

test "a count's repeated word has its accent in the same place each time" {
  expect paired("a, sev-en, **go", "1223", "*b, *c, four-*teen, fif-*teen, **d")
    == "a a _ sev _ sev go"
}

test "a count's words keep their places, even if the highest accent misses a stress" {
  expect paired("a, b, c, **go", "1312", "*d, e, f, **g") == "a b c go"
}

test "pairs never cross" (sample: SampleMelody, new_sentence: SampleSentence) {
  found = pair(sample.build(), new_sentence.build(), new_sentence.before.size).note_of
    .filter_map(at => at)
  for at in 1..found.size { expect found[at - 1] < found[at] }
}

type JoinedSyllables = Int where 1 <= it <= 4

// Moves the first few notes up or down, so that there's no step between them.
fn with_joined_opening(original: Melody, count: JoinedSyllables) -> Melody {
  var notes = copy original.notes
  for at in 1..min(count, notes.size) {
    step = melody.step_to(notes, at)
    notes[at].pitches = notes[at].pitches.map(pitch => pitch - step)
  }

  Melody { notes, emphasis: original.emphasis }
}

// The slow model puts one more word before both sentences, so that the opening is in mid-sentence.
// The voice steps up from that word if the opening is a peak, and otherwise stays level.
test "an opening peak is paired as if the voice stepped up to it, and no other opening is" (
  sample: SampleMelody,
  joined: JoinedSyllables,
  new_sentence: SampleSentence,
) {
  original = with_joined_opening(sample.build(), joined)
  sentence = new_sentence.build()
  emphasis = new_sentence.before.size

  // The first word's steps include the one that leaves it.
  first_word = script.words(original.syllables())[0]
  steps = List.filled_by(
    min(first_word.end, original.notes.size - 1),
    at => melody.step_to(original.notes, at + 1),
  )
  is_peak = steps.first_where(step => step != 0) is some(first) and first < 0

  well = Syllable { text: "Well", starts_word: true }
  pitch = original.notes[0].first_pitch() - if is_peak { 1 } else { 0 }
  var notes = copy original.notes, longer = copy sentence
  notes.insert(0, Note { syllable: well, pitches: [pitch], beats: [0] })
  longer.insert(0, well)
  model = pair(Melody { notes, emphasis: original.emphasis + 1 }, longer, emphasis + 1)

  expect pair(original, sentence, emphasis).note_of
    == model.note_of[1..].map(taken => taken.map(at => at - 1))
}
