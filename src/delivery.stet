// Tells an actor in words how to say a line.
import ./cues { Cue }
import ./glyphs
import ./melody { Direction, Melody, Note, Pause }
import ./script { Syllable }
import ./spans { Span }

// A step of this many rows is called a jump or a drop.
const leap_rows = 2

table ending_advice(ending: Direction) -> Str {
  :rise  => "End on a rise."
  :fall  => "End on a fall."
  :level => "Keep it level throughout."
}

table pause_advice(pause: Pause) -> Str? {
  :no_pause => none
  :short    => "Pause first."
  :long     => "Take a long pause first."
}

table start_advice(step: Direction) -> Str? {
  :rise  => "Start higher."
  :fall  => "Start lower."
  :level => none
}

// Tells how to get to one of a line's sentences, and then how to say it.
pub fn for_sentence(line: [Melody], at: Size) -> List<Text> {
  // It gets the notes that it would as a line by itself, after any on the pause and the step.
  claim if line[at].by_itself() returns alone and advice(alone) returns told {
    result == way_in(line, at) + told
  }

  way_in(line, at) + advice(line[at].by_itself())
}

fn way_in(line: [Melody], at: Size) -> List<Text> {
  var lines = List<Text>()
  if at == 0 { return lines }

  first = line[at].notes[0]
  step = melody.direction(line[at - 1].last_pitch(), first.first_pitch())
  if pause_advice(first.pause) is some(told) { lines.push(told) }
  if start_advice(step) is some(told) { lines.push(told) }
  lines
}

// The emphasis comes first and the ending last. The rest is in the order that it's said.
pub fn advice(tune: Melody) -> List<Text> {
  // Each cue gets one line, and the last line gives the melody's ending.
  claim if cues.find(tune.notes) returns found { result.size == found.size + 2 }
  claim if cues.find(tune.notes) returns found and Names.new(tune.syllables()) returns names {
    every at, cue in found { result[at + 1] == in_words(cue, tune.notes, names) }
  }

  claim result.last() == ending_advice(melody.ends(tune.notes))

  notes = tune.notes
  names = Names.new(tune.syllables())
  is_guess = notes[tune.emphasis].syllable.stress is :plain and notes.size > 1
  reason = if is_guess { " (judged from pitch and length)" } else { "" }
  var lines: List<Text> = ["Put the main emphasis on {names.one(tune.emphasis)}{reason}."]
  for cue in cues.find(notes) { lines.push(in_words(cue, notes, names)) }
  lines.push(ending_advice(tune.ending()))
  lines
}

fn in_words(cue: Cue, notes: [Note], names: Names) -> Text {
  at = cue.at
  match cue.action {
    :pause(:long) => "Take a long pause before {names.one(at)}."
    :pause(_) => "Pause before {names.one(at)}."
    :steps(count, first_step) =>
      "{step_advice(first_step, count)} {names.of(Span { start: at, end: at + count })}."
    :hold(0, beats) => "Stretch {names.one(at)} by {beats.with_noun("beat", "beats")}."
    :hold(_, beats) =>
      "Hold the new pitch of {names.one(at)} for {beats.with_noun("beat", "beats")}."
    :slide(from, to) =>
      "Slide {slide_directions(notes[at].pitches[from..to + 1])} on {names.one(at)}."
  }
}

fn step_advice(step: Int, syllables: Int) -> Str {
  if syllables > 1 {
    return if step > 0 { "Climb through" } else { "Come down through" }
  }

  if step.abs() >= leap_rows {
    return if step > 0 { "Jump up on" } else { "Drop down on" }
  }

  if step > 0 { "Step up on" } else { "Step down on" }
}

fn slide_directions(pitches: [Int]) -> Text {
  var directions = List<Text>()
  for at in 1..pitches.size {
    directions.push(if pitches[at] > pitches[at - 1] { "up" } else { "down" })
  }

  directions.dedup()
  directions.join(", then ")
}

// Names syllables so that an actor can find them, as in `"ba-[na]-na"` or `the 2nd "no"`.
// `keys` and `occurrences` have an item for each word, and `counts` says how many have each key.
type Names {
  sentence: List<Syllable>,
  words: List<Span>,
  keys: List<Text>,
  occurrences: List<Int>,
  counts: Map<Text, Int>,
}

fn Names.new(take sentence: List<Syllable>) -> Names {
  words = script.words(sentence)
  keys = words.map(word => script.word_key(sentence[word.start..word.end]))
  var occurrences = List<Int>(), counts = Map<Text, Int>()
  for key in keys {
    edit count = counts.get_or_insert(key, 0)
    count += 1
    occurrences.push(count)
  }

  Names { sentence, words, keys, occurrences, counts }
}

fn Names.one(self, at: Int) -> Text { @of(Span { start: at, end: at + 1 }) }

fn Names.of(self, span: Span) -> Text {
  first = @words.partition_point(word => word.end <= span.start)
  last = @words.partition_point(word => word.end < span.end)
  text = @quote(Span { start: @words[first].start, end: @words[last].end }, span)
  if @counts.get(@keys[first]) == 1 { return "\"{text}\"" }
  if first == last { return "the {ordinal(@occurrences[first])} \"{text}\"" }

  word = glyphs.label(script.spelling(@sentence[@words[first].start..@words[first].end]))
  "\"{text}\" (from the {ordinal(@occurrences[first])} \"{word}\")"
}

// Spells whole words, with brackets around the part that's meant unless that's all of them.
fn Names.quote(self, whole: Span, meant: Span) -> Text {
  is_partial = meant != whole
  var text = ""
  for at in whole.start..whole.end {
    syllable = @sentence[at]
    if at > whole.start {
      text.add(if syllable.starts_word { " " } else { "-" })
    }

    if is_partial and at == meant.start { text.add("[") }
    text.add(syllable.text)
    if is_partial and at == meant.end - 1 { text.add("]") }
  }

  text
}

fn ordinal(number: Int) -> Text {
  if number % 100 is 11..=13 { return "{number}th" }
  match number % 10 {
    1 => "{number}st"
    2 => "{number}nd"
    3 => "{number}rd"
    else => "{number}th"
  }
}
