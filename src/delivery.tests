import ./melody { Pause }
import ./samples { SampleMelody }
import ./typed { read_sentence }

fn advised(sentence: Str, rows: List<Text>) -> List<Text> { advice(read_sentence(sentence, rows)) }

test "steps in one direction are told together" {
  expect advised("an elephant?", ["        phant", "an     e", "   *el"]) == [
    "Put the main emphasis on \"[el]-e-phant\".",
    "Step down on \"[el]-e-phant\".",
    "Climb through \"el-[e-phant]\".",
    "End on a rise.",
  ]
}

test "pauses, stretches and slides are told in order" {
  expect advised("Well, no.", ["          nooo", "Well           ~", "              ~"]) == [
    "Put the main emphasis on \"no\" (judged from pitch and length).",
    "Take a long pause before \"no\".",
    "Step up on \"no\".",
    "Stretch \"no\" by 2 beats.",
    "Slide down, then up on \"no\".",
    "End on a rise.",
  ]
}

test "a repeated word is told apart by its number" {
  expect advised("No no no", ["No *no", "", "       no"]) == [
    "Put the main emphasis on the 2nd \"no\".",
    "Drop down on the 3rd \"no\".",
    "End on a fall.",
  ]
  expect advised("No no no", ["No", "   no", "      no"])
    .has("Come down through \"no no\" (from the 2nd \"no\").")
}

expect advised("Hm", ["Hm"]) == ["Put the main emphasis on \"Hm\".", "Keep it level throughout."]
expect [1, 4, 12, 22, 113].map(ordinal) == ["1st", "4th", "12th", "22nd", "113th"]

test "a word is counted however it's capitalized or hyphenated" {
  expect advised("Tiger, ti-ger", ["         *ger", "Tiger ti"])[0]
    == "Put the main emphasis on the 2nd \"ti-[ger]\"."
}

// What an actor does on one syllable. A step is 1 for up and -1 for down, and twice that for a
// leap.
data Manner {
  is_emphasized: Bool = false,
  pause: Pause = :no_pause,
  step: Int = 0,
  is_in_run: Bool = false,
  moves: List<Text> = [],  // Its stretch, slides and holds, in order.
}

// Finds the syllables that a piece of advice names, as an actor would with only the script to hand.
fn named_in(advice: Str, sentence: [Syllable]) -> List<Int> {
  parts = advice.split('"').list()
  bare = parts[1].replace("[", "").replace("]", "")
  first_word = bare.cut(' ').0.replace("-", "").lower_ascii()

  var places = List<Int>()
  for at, syllable in sentence {
    if not syllable.starts_word { continue }
    var word = copy syllable.text
    for next in sentence[at + 1..] {
      if next.starts_word { break }
      word.add(next.text)
    }

    if word.lower_ascii() == first_word { places.push(at) }
  }

  // With no number, the word has to be the only one like it.
  number = "{parts[0]} {parts[2]}".words()
    .first_where(word => word[0].is_digit() and word.size > 2 and word[word.size - 1].is_letter())
  expect (number is none) == (places.size == 1)
  start = places[if number is some(word) { number_in(word[..word.size - 2]) - 1 } else { 0 }]

  var named = List<Int>(), is_inside = not parts[1].has('['), quoted = ""
  for offset, text in parts[1].replace("-", " ").words().list() {
    syllable = sentence[start + offset]
    if offset > 0 {
      quoted.add(if syllable.starts_word { " " } else { "-" })
    }

    quoted.add(syllable.text)
    if text.starts_with("[") { is_inside = true }
    if is_inside { named.push(start + offset) }
    if text.ends_with("]") { is_inside = false }
  }

  expect quoted == bare
  named
}

fn number_in(word: Str) -> Int { word.to_int() else panic("it isn't a number") }

fn Manner.follow(edit self, advice: Str) {
  match advice.words().list() {
    ["Put", "the", "main", "emphasis", "on", ..] => @is_emphasized = true
    ["Pause", "before", ..] => @pause = :short
    ["Take", "a", "long", "pause", "before", ..] => @pause = :long
    ["Step", "up", "on", ..] => @step = 1
    ["Step", "down", "on", ..] => @step = -1
    ["Jump", "up", "on", ..] => @step = 2
    ["Drop", "down", "on", ..] => @step = -2
    ["Climb", "through", ..] => self = Manner { ..self, step: 1, is_in_run: true }
    ["Come", "down", "through", ..] => self = Manner { ..self, step: -1, is_in_run: true }
    ["Stretch", .., "by", "1", "beat."] => @moves.push("stretch 1")
    ["Stretch", .., "by", beats, "beats."] => @moves.push("stretch {beats}")
    ["Hold", "the", "new", "pitch", "of", .., "for", "1", "beat."] => @moves.push("hold 1")
    ["Hold", "the", "new", "pitch", "of", .., "for", beats, "beats."] => @moves.push("hold {beats}")
    ["Slide", ..] => @moves.push(advice["Slide ".size..].cut_text(" on ").0)
    else => panic("the actor doesn't understand: {advice}")
  }
}

fn moves_in(note: Note) -> List<Text> {
  var moves = List<Text>()
  if note.beats[0] > 0 { moves.push("stretch {note.beats[0]}") }
  for at in 1..note.pitches.size {
    way = if note.pitches[at] < note.pitches[at - 1] { "down" } else { "up" }
    if at == 1 or note.beats[at - 1] > 0 {
      moves.push(way)
    } else if not moves[moves.size - 1].ends_with(way) {
      moves[moves.size - 1].add(", then {way}")
    }

    if note.beats[at] > 0 { moves.push("hold {note.beats[at]}") }
  }

  moves
}

test "an actor who has only the script and the notes says the melody" (sample: SampleMelody) {
  tune = sample.build()
  told = advice(tune)
  var manners = List.filled(tune.notes.size, Manner {})
  for each in told[..told.size - 1] {
    for at in named_in(each, tune.syllables()) { manners[at].follow(each) }
  }

  var pitch = tune.notes[0].pitches[0], ending = "Keep it level throughout."
  for at, note in tune.notes {
    said = manners[at]
    step = note.pitches[0] - pitch
    expect said == Manner {
      is_emphasized: at == tune.emphasis,
      pause: note.pause,
      step: if said.is_in_run { step.sign() } else { step.clamp(-2, 2) },
      is_in_run: said.is_in_run,
      moves: moves_in(note),
    }

    for next in note.pitches {
      if next != pitch {
        ending = if next > pitch { "End on a rise." } else { "End on a fall." }
      }

      pitch = next
    }
  }

  expect told.last() == ending
}

test "a pause or a slide breaks a run of steps" {
  expect advised("a b c d", ["          d", "        c", "  b ...", "*a"])[1..4]
    == ["Step up on \"b\".", "Pause before \"c\".", "Climb through \"c d\"."]
  expect advised("a b c", ["      c", "    ~", "   b", "*a"])[1..4]
    == ["Step up on \"b\".", "Slide up on \"b\".", "Step up on \"c\"."]
}

test "a later sentence is told its pause and its step, and then what it would be by itself" (
  before: SampleMelody,
  sample: SampleMelody,
  pause: Pause,
) {
  earlier = before.build()
  alone = sample.build()
  var later = copy alone, expected = List<Text>()
  later.notes[0].pause = pause
  if pause is :short { expected.push("Pause first.") }
  if pause is :long { expected.push("Take a long pause first.") }

  ended_on = melody.contour(earlier.notes).last() else panic("there's a note")
  if alone.notes[0].pitches[0] > ended_on { expected.push("Start higher.") }
  if alone.notes[0].pitches[0] < ended_on { expected.push("Start lower.") }

  expect for_sentence([earlier, later], 0) == advice(earlier)
  expect for_sentence([earlier, later], 1) == expected + advice(alone)
}
