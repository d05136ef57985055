import ./notation
import ./samples { SampleSentence, SampleMelody, SampleNewWord, SampleWord, Spelling }
import ./script { Stress }
import ./typed { read_sentence }

pub fn carried(said: Str, rows: List<Text>, like: Str) -> Text {
  notation.write(carry(read_sentence(said, rows), script.parse(like)))
}

fn like_cat_question(like: Str) -> Text {
  carried("Is that a cat?", ["          caaat", "", "", "Is that a"], like)
}

test "the same question about a longer animal" {
  expect like_cat_question("Is that a *dog?") == "[1]Is that a [4]*dog~~? ↗"
  expect like_cat_question("Is that a gi-*raffe?") == "[1]Is that a gi-[4]*raffe~~? ↗"
  expect like_cat_question("Is that a hip-po-*pot-a-mus?")
    == "[1]Is that a hip-po-[3]*pot~~-a-[4]mus? ↗"
}

test "a rise survives losing the syllables that it rose from" {
  expect like_cat_question("*Cats?") == "[1]*Cats~~[4]? ↗"
  expect carried("A cat?", ["  cat", "A"], "*Ti-gers?") == "[1]*Ti-[2]gers? ↗"
  expect carried("Oh, a cat?", ["Oh   *cat", "   a"], "Oh, *dogs?") == "[1]Oh, [2]*dogs? ↗"
}

test "a fall survives losing the syllables that it fell to" {
  expect carried("An elephant!", ["   el", "An   e", "      phant"], "A *cat!")
    == "[2]A [3]*cat[1]! ↘"
}

test "beats come before the slides of a syllable whose pitches aren't its pictured note's" {
  expect carried("No way", ["*No~", "    ~~~", "        way"], "*Stop") == "[3]*Stop~~~[2][1] ↘"
  expect carried("Oh no", ["   *no~", "Oh     ~~~"], "*Go *a-way") == "[1]Go [2]*a~~~-[1]way ↘"
}

test "a shorter word slides through its own pictured word's dip, and its neighbor doesn't" {
  said = "Look, a giraffe!"
  expect carried(said, ["*Look", "           raffe", "      a", "        gi"], "*See a *cow!")
    == "[4]*See [2]a [1]cow[3]! ↗"
  expect carried(said, ["*Look", "           raffe", "      a", "        gi"], "*See a *ti-ger!")
    == "[4]*See [2]a [1]ti[2]-[3]ger! ↗"
}

test "a shorter count keeps its final rise, though it skips the word that it rose from" {
  rows: List<Text> = ["  b", "A     *go", "    c"]
  expect carried("A, b, c, go", rows, "*X, *y, *z") == "[2]X, [1]y, [2]*z ↗"
}

test "a count with no stress in its last word isn't spread" {
  rows: List<Text> = ["    *c", "  b", "A"]
  expect carried("A, b, c", rows, "*V, *w, *x, y, z") == carried("A b c", rows, "*V, *w, *x, y, z")
}

// This is written apart from melody.ending, so that a slip there can't hide one here.
fn last_change(tune: Melody) -> Int {
  var pitches = tune.notes.flat_map(note => note.pitches)
  pitches.dedup()
  if pitches.size == 1 {
    0
  } else {
    (pitches[pitches.size - 1] - pitches[pitches.size - 2]).sign()
  }
}

test "a carried melody keeps the rules" (sample: SampleMelody, new_sentence: SampleSentence) {
  original = sample.build()
  sentence = new_sentence.build()
  tune = carry(original, sentence)
  expect tune.syllables() == sentence
  expect sentence[tune.emphasis].stress is :stressed
  expect last_change(tune) == last_change(original)
  expect tune.notes[tune.emphasis].stretch() == original.notes[original.emphasis].stretch()
  expect tune.notes[0].pause is :no_pause

  // It stays within the original's range, and never slides to the pitch that it's already on.
  known = melody.contour(original.notes)
  for note in tune.notes {
    expect note.pitches.all(
      pitch => known.any(low => low <= pitch) and known.any(high => high >= pitch)
    )
    expect note.pitches.chunks_by(pitch => pitch).size == note.pitches.size
  }
}

test "** takes the emphasis from a likelier word, and the stretch goes with it" {
  expect like_cat_question("Is that a **big *cat?") == "[1]Is that a [3]*big~~ [4]cat? ↗"
}

test "a melody that's carried onto its own sentence is unchanged" (sample: SampleMelody) {
  original = sample.build()
  var sentence = original.syllables().map(syllable => Syllable { ..syllable, stress: :stressed })
  sentence[original.emphasis].stress = :main
  expect notation.write(carry(original, sentence)) == notation.write(original)
}

test "stressed words of one syllable get exactly the melody that was drawn" (
  sample: SampleMelody,
  new_words: List<(Spelling, Bool)>,
) {
  var original = sample.build(), sentence = List<Syllable>()
  for at, edit note in original.notes {
    note.syllable.starts_word = true
    (spelling, has_ellipsis) = new_words.get(at) else (Spelling.a, false)
    sentence.push(Syllable {
      text: spelling.text,
      starts_word: true,
      stress: if at == original.emphasis { :main } else { :stressed },
      follows_ellipsis: at > 0 and has_ellipsis,
    })
  }

  var expected = copy original
  for at, edit note in expected.notes {
    note.syllable = sentence[at]
    if note.pause is :no_pause and sentence[at].follows_ellipsis { note.pause = :short }
  }

  expect carry(original, sentence) == expected
}

// Both sentences end on an extra word that slides, so that the ending needs no change to these
// words. It has the given stress. Returns the notes of each new word.
fn carried_words(
  said: [List<Note>],
  emphasis: Size,
  like: [List<Syllable>],
  stress: Stress,
) -> List<List<Note>> {
  now = Syllable { text: "now", starts_word: true, stress }
  var notes = said.flat_map(word => copy word), sentence = like.flat_map(word => copy word)
  notes.push(Note { syllable: now, pitches: [2, 1], beats: [0, 0] })
  sentence.push(now)
  tune = carry(Melody { notes, emphasis }, sentence)
  script.words(sentence[..sentence.size - 1]).map(word => copy tune.notes[word.start..word.end])
}

// Two sentences with the same number of words. Either all of the lesser words have a * or none
// does.
data MatchingSentences {
  before: List<(SampleWord, SampleNewWord)>,
  main: (SampleWord, SampleNewWord),
  after: List<(SampleWord, SampleNewWord)>,
  emphasis: u8,
  are_stressed: Bool,
}

data CarriedWord { notes: List<Note>, pictured: List<Note> }

// Carries the melody, and returns every word but the emphasized one.
fn MatchingSentences.lesser_words(self) -> List<CarriedWord> {
  main_at = @before.size
  var pairs = copy @before
  pairs.push(@main)
  pairs.extend(@after)

  stress: Stress = if @are_stressed { :stressed } else { :plain }
  said = List.filled_by(pairs.size, at => pairs[at].0.build(at == 0))
  like =
    List.filled_by(pairs.size, at => pairs[at].1.build(if at == main_at { :main } else { stress }))
  emphasis = said[..main_at].sum(word => word.size) + Int(@emphasis) % said[main_at].size

  var words = List<CarriedWord>()
  for at, notes in carried_words(said, emphasis, like, stress) {
    if at != main_at { words.push(CarriedWord { notes, pictured: said[at] }) }
  }

  words
}

fn CarriedWord.stressed(self) -> Note {
  @notes.first_where(note => note.syllable.stress is :stressed) else @notes[0]
}

test "a word's stress gets a note of its own pictured word" (sentences: MatchingSentences) {
  for word in sentences.lesser_words() {
    if not sentences.are_stressed and word.pictured.size > 1 { continue }
    stressed = word.stressed()
    expect word.pictured.any(
      note => stressed.pitches.has(note.first_pitch()) and stressed.stretch() == note.stretch()
    )
  }
}

test "a word's slides, stretches and pauses all come from its own pictured word" (
  sentences: MatchingSentences,
) {
  for word in sentences.lesser_words() {
    expect word.notes[0].pause == word.pictured[0].pause
    drawn = melody.contour(word.pictured)
    for at, note in word.notes {
      if note.pitches.size > 1 { expect note.pitches.all(pitch => drawn.has(pitch)) }
      if note.stretch() > 0 {
        expect word.pictured.any(each => each.stretch() == note.stretch())
      }

      if at > 0 and note.pause is not :no_pause {
        expect word.pictured[1..].any(each => each.pause == note.pause)
      }
    }

    if word.pictured is [only] {
      expect word.stressed().pitches == only.pitches
      expect word.stressed().beats == only.beats
    }
  }
}

// The words on one side of the emphasized word: those that both sentences have next to it, and
// others.
data SharedSide { shared: List<SampleWord>, said: List<SampleWord>, like: List<SampleNewWord> }

fn built(words: [SampleWord]) -> List<List<Note>> { words.map(word => word.build(false)) }

fn repeated(words: [SampleWord]) -> List<List<Syllable>> {
  built(words).map(word => word.map(note => Syllable { ..note.syllable, stress: :plain }))
}

test "words that both sentences share next to the emphasized word keep their pitch and length" (
  before: SharedSide,
  main: (SampleWord, SampleNewWord),
  after: SharedSide,
  stress_at: u8,
) {
  var said = built(before.said + before.shared)
  main_word = main.0.build(false)
  emphasis = said.sum(word => word.size) + Int(stress_at) % main_word.size
  said.push(main_word)
  said.append(built(after.shared + after.said))

  var like = before.like.map(word => word.build(:stressed)) + repeated(before.shared)
  main_at = like.size
  like.push(main.1.build(:main))
  like.append(repeated(after.shared) + after.like.map(word => word.build(:stressed)))

  words = carried_words(said, emphasis, like, :stressed)
  kept = words[before.like.size..main_at] + words[main_at + 1..main_at + 1 + after.shared.size]
  drawn = built(before.shared + after.shared).flat_map(word => copy word)
  for at, note in kept.flat_map(word => copy word) {
    expect note.stretch() == drawn[at].stretch()

    // The last of them may go on to slide through the notes that a shorter sentence has no room
    // for.
    if at + 1 == drawn.size and not after.shared.is_empty() {
      expect note.pitches.first_items(drawn[at].pitches.size) == drawn[at].pitches
    } else {
      expect note.pitches == drawn[at].pitches
      expect note.beats == drawn[at].beats
    }
  }
}

// The sample's pitches are all below this one.
const top_row = 6

// Puts a word on the top row, and spells it so that no new sentence shares its syllables.
fn raised(word: [Note]) -> List<Note> {
  word.map(note => Note {
    ..note,
    syllable: Syllable { ..note.syllable, text: "la" },
    pitches: [top_row],
    beats: [note.stretch()],
  })
}

// The stress is the first syllable that's lifted, and those before it stay low.
fn expect_lift_on_stress(notes: [Note]) {
  expect notes.find_where(note => note.first_pitch() == top_row)
    == notes.find_where(note => note.syllable.stress is :stressed)
}

test "a raised opening word lifts the first stress, however many syllables it has" (
  opening: SampleWord,
  others: List<SampleWord>,
  unstressed: List<SampleNewWord>,
  stressed: SampleNewWord,
  later: List<SampleNewWord>,
) {
  var said = built(others)
  said.insert(0, raised(opening.build(true)))
  emphasis = said.sum(word => word.size)
  go = Syllable { text: "go", starts_word: true, stress: :main }
  said.push([Note { syllable: go, pitches: [1], beats: [0] }])

  // These are spelled apart too, since a word that both sentences share keeps its own pitch.
  var like = unstressed.map(word => word.build(:plain))
    + ([stressed] + later).map(word => word.build(:stressed))
  for edit word in like {
    for edit syllable in word { syllable.text = "na" }
  }

  like.push([go])
  expect_lift_on_stress(carried_words(said, emphasis, like, :plain).flat_map(word => copy word))
}

// A pictured count and a new one. Each has two words, then any more, and then its last word.
data Counts {
  said: (SampleWord, SampleWord, List<SampleWord>, SampleWord),
  like: (SampleNewWord, SampleNewWord, List<SampleNewWord>, SampleNewWord),
  emphasis: u8,
}

fn Counts.pictured(self) -> List<List<Note>> {
  (first, second, more, last) = @said
  [first.build(true), second.build(false)] + built(more) + built([last])
}

fn Counts.worded(self) -> List<List<Syllable>> {
  (first, second, more, last) = @like
  ([first, second] + more + [last]).map(word => word.build(:stressed))
}

// `mark` goes after each word but the last. Returns the notes of each new word.
fn Counts.carry_with(
  self,
  said: [List<Note>],
  like: [List<Syllable>],
  mark: Str,
) -> List<List<Note>> {
  var notes = List<Note>(), sentence = List<Syllable>()
  for word in said {
    if edit notes.last() is some(before) { before.syllable.closing = mark }
    notes.extend(word)
  }

  for word in like {
    if edit sentence.last() is some(before) { before.closing = mark }
    sentence.extend(word)
  }

  emphasis = notes.size - 1 - Int(@emphasis) % said[said.size - 1].size
  tune = carry(Melody { notes, emphasis }, sentence)
  expect tune.syllables() == sentence
  expect last_change(tune) == last_change(Melody { notes, emphasis })
  expect sentence.find_last_where(syllable => syllable.stress is not :plain) == tune.emphasis
  script.words(sentence).map(word => copy tune.notes[word.start..word.end])
}

// The slow model puts each new word in its pictured word's place, in a sentence with no commas.
test "each word of a count is carried as if it stood in its pictured word's place" (
  sample: Counts,
) {
  var said = sample.pictured()
  like = sample.worded()

  // With a slide at the very end, the final rise or fall needs no change to an earlier word.
  edit ending = said[said.size - 1]
  edit final_note = ending[ending.size - 1]
  final_note.slide_to(final_note.last_pitch() + 1)

  spread = sample.carry_with(said, like, ",")
  for at, word in spread {
    place = if at == like.size - 1 { said.size - 1 } else { at * (said.size - 1) / (like.size - 1) }
    var in_place = List.filled(said.size, like[at])
    for edit syllable in in_place[said.size - 1] {
      if syllable.stress is :stressed { syllable.stress = :main }
    }

    var expected = copy sample.carry_with(said, in_place, "")[place]
    if place == 0 and at > 0 { expected[0].pause = said[1][0].pause }

    var level = if at > 0 { spread[at - 1].last()?.last_pitch() } else { none }
    for index, note in word {
      expect note.pause == expected[index].pause and note.beats == expected[index].beats

      // Extra syllables before the stress stay level with a neighbor that the model doesn't have.
      if note.syllable.stress is :stressed { level = none }
      if level is none or note.pitches.size > 1 or level != note.first_pitch() {
        expect note.pitches == expected[index].pitches
      }
    }
  }
}

type Step = Int where 1 <= it <= 4

// Puts each word on one row, higher than the word before.
fn climbing(take said: List<List<Note>>, steps: [Step]) -> List<List<Note>> {
  var words = said, pitch = 0
  for at, edit word in words {
    pitch += steps.get(at) else 1
    for edit note in word {
      note = Note { ..note, pitches: [pitch], beats: [note.stretch()] }
    }
  }

  words
}

test "a count that's spread from a climb never steps down" (sample: Counts, steps: List<Step>) {
  spread = sample.carry_with(climbing(sample.pictured(), steps), sample.worded(), ",")
  expect melody.contour(spread.flat_map(word => copy word)).is_sorted()
}

test "a count that's spread over as many words or more uses every pictured word, in order" (
  sample: Counts,
  steps: List<Step>,
) {
  said = climbing(sample.pictured(), steps)
  var like = sample.worded()
  while like.size < said.size { like.append(sample.worded()) }

  // Each pictured word has a row of its own, so a word's last pitch says which one it took.
  var rows = sample.carry_with(said, like, ",").map(word => word[word.size - 1].last_pitch())
  rows.dedup()
  expect rows == said.map(word => word[0].first_pitch())
}

test "a count's raised opening word lifts the first stress too" (sample: Counts) {
  var said = sample.pictured()
  said[0] = raised(said[0])
  expect_lift_on_stress(sample.carry_with(said, sample.worded(), ",")[0])
}
