// Tells an actor in words how to say a line.
import ./cues { Cue }
import ./melody { Direction, Melody, Note, Pause }
import ./script { Syllable }

// A step of this many rows is called a jump or a drop.
const leap_rows = 2

table ending_advice(ending: Direction) -> Str {
  :rise  => "End on a rise."
  :fall  => "End on a fall."
  :level => "Keep it level throughout."
}

table pause_advice(pause: Pause) -> Str? {
  :no_pause => none
  :short    => "Pause first."
  :long     => "Take a long pause first."
}

table start_advice(step: Direction) -> Str? {
  :rise  => "Start higher."
  :fall  => "Start lower."
  :level => none
}

// Tells how to get to one of a line's sentences, and then how to say it.
pub fn for_sentence(line: [Melody], at: Size) -> List<Text> {
  // It gets the notes that it would as a line by itself, after any on the pause and the step.
  claim if line[at].by_itself() returns alone and advice(alone) returns told {
    result == way_in(line, at) + told
  }

  way_in(line, at) + advice(line[at].by_itself())
}

fn way_in(line: [Melody], at: Size) -> List<Text> {
  var lines = List<Text>()
  if at == 0 { return lines }

  first = line[at].notes[0]
  step = melody.direction(line[at - 1].last_pitch(), first.first_pitch())
  if pause_advice(first.pause) is some(told) { lines.push(told) }
  if start_advice(step) is some(told) { lines.push(told) }
  lines
}

// The emphasis comes first and the ending last. The rest is in the order that it's said.
pub fn advice(tune: Melody) -> List<Text> {
  // Each cue gets one line, and the last line gives the melody's ending.
  claim if cues.find(tune.notes) returns found { result.size == found.size + 2 }
  claim if cues.find(tune.notes) returns found and Names.new(tune.syllables()) returns names {
    every at, cue in found { result[at + 1] == in_words(cue, tune.notes, names) }
  }

  claim result.last() == ending_advice(melody.ends(tune.notes))

  notes = tune.notes
  names = Names.new(tune.syllables())
  is_guess = notes[tune.emphasis].syllable.stress is :plain and notes.size > 1
  reason = if is_guess { " (judged from pitch and length)" } else { "" }
  var lines: List<Text> = ["Put the main emphasis on {names.one(tune.emphasis)}{reason}."]
  for cue in cues.find(notes) { lines.push(in_words(cue, notes, names)) }
  lines.push(ending_advice(tune.ending()))
  lines
}

fn in_words(cue: Cue, notes: [Note], names: Names) -> Text {
  at = cue.at
  match cue.action {
    :pause(:long) => "Take a long pause before {names.one(at)}."
    :pause(_) => "Pause before {names.one(at)}."
    :steps(count, first_step) => "{step_advice(first_step, count)} {names.span(at, at + count)}."
    :hold(0, beats) => "Stretch {names.one(at)} by {beats.with_noun("beat", "beats")}."
    :hold(_, beats) =>
      "Hold the new pitch of {names.one(at)} for {beats.with_noun("beat", "beats")}."
    :slide(from, to) =>
      "Slide {slide_directions(notes[at].pitches[from..to + 1])} on {names.one(at)}."
  }
}

fn step_advice(step: Int, syllables: Int) -> Str {
  if syllables > 1 {
    return if step > 0 { "Climb through" } else { "Come down through" }
  }

  if step.abs() >= leap_rows {
    return if step > 0 { "Jump up on" } else { "Drop down on" }
  }

  if step > 0 { "Step up on" } else { "Step down on" }
}

fn slide_directions(pitches: [Int]) -> Text {
  var directions = List<Text>()
  for at in 1..pitches.size {
    directions.push(if pitches[at] > pitches[at - 1] { "up" } else { "down" })
  }

  directions.dedup()
  directions.join(", then ")
}

// Names syllables so that an actor can find them, as in `"ba-[na]-na"` or `the 2nd "no"`.
type Names { line: List<Syllable>, words: List<Word>, counts: Map<Text, Int> }
type Word { start: Int, end: Int, key: Text, occurrence: Int }

fn Names.new(take line: List<Syllable>) -> Names {
  var words = List<Word>(), counts = Map<Text, Int>()
  for (start, end) in script.word_ranges(line) {
    key = script.word_key(line[start..end])
    edit count = counts.get_or_insert(key, 0)
    count += 1
    words.push(Word { start, end, key, occurrence: count })
  }

  Names { line, words, counts }
}

fn Names.one(self, at: Int) -> Text { @span(at, at + 1) }

fn Names.span(self, start: Int, end: Int) -> Text {
  first = @words[@words.partition_point(word => word.end <= start)]
  last = @words[@words.partition_point(word => word.end < end)]
  is_partial = first.start < start or end < last.end
  var text = ""
  for at in first.start..last.end {
    syllable = @line[at]
    if at > first.start {
      text.add(if syllable.starts_word { " " } else { "-" })
    }

    if is_partial and at == start { text.add("[") }
    text.add(syllable.text)
    if is_partial and at == end - 1 { text.add("]") }
  }

  if @counts.get(first.key) == 1 { return "\"{text}\"" }
  if first.start == last.start { return "the {ordinal(first.occurrence)} \"{text}\"" }

  // A key has `-` for either dash, and the actor looks for the script's.
  word = if @line[first.start].text.starts_with("–") {
    first.key.replace("-", "–")
  } else {
    first.key
  }

  "\"{text}\" (from the {ordinal(first.occurrence)} \"{word}\")"
}

fn ordinal(number: Int) -> Text {
  if number % 100 is 11..=13 { return "{number}th" }
  match number % 10 {
    1 => "{number}st"
    2 => "{number}nd"
    3 => "{number}rd"
    else => "{number}th"
  }
}
