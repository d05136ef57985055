import ./samples { Beats, Few }
import ./typed { Typist }

// Lines that are made of these have punctuation and odd characters in every position.
table Token | text: Str {
  a         | "a"
  b         | "B"
  accented  | "e\u{301}"
  wide      | "猫"
  digit     | "1"
  emoji     | "🐘"
  bar       | "|"
  space     | " "
  hyphen    | "-"
  dash      | "—"
  en_dash   | "–"
  dot       | "."
  ellipsis  | "…"
  quote     | "'"
  question  | "?"
  star      | "*"
  tilde     | "~"
  open      | "["
  close     | "]"
  invisible | "\u{200b}"
}

fn spelled(tokens: [Token]) -> Text { tokens.map(token => token.text).join("") }

test "any picture is read or refused, without a crash" (
  rows: List<List<Token>>,
  line: List<Token>,
) {
  picture = rows.map(row => "|{spelled(row)}\n").join("")
  said = spelled(if rows is [first, ..] { first } else { line })
  _ = write("say: {said}\n{picture}like: {spelled(line)}", :full) catch mistakes {
    expect not mistakes.all.is_empty()
  }
}

// Stars an "a" between the tokens, and drops their own stars. Any other sentence that they make
// gets one star too, at the first place where it can.
fn stressed_line(before: [Token], after: [Token]) -> Text {
  var parts = (before.map(token => spelled([token])) + after.map(token => spelled([token]))).filter(
    part => part != "*"
  )
  parts.insert(before.count(token => token is not :star), "*a")
  for at in 0..parts.size {
    var starred = copy parts
    starred[at].insert(0, "*")
    if unstressed_count(starred.join("")) is some(fewer)
        and unstressed_count(parts.join("")) == fewer + 1 {
      parts = starred
    }
  }

  parts.join("")
}

fn unstressed_count(line: Str) -> Int? {
  syllables = script.parse(line) catch _ { return none }
  sentences.split(syllables).count(sentence => sentence.all(each => each.stress is :plain))
}

test "a printed picture can be pasted back, and gives the same notation" (
  before: List<Token>,
  after: List<Token>,
) {
  like = stressed_line(before, after)
  input = """
    say: Me? Oh, a tiger!
    | Me          tiii
    |   ~ Oh
    |       ~   a      ger
    like: {like}
    """
  printed = write(input, :full).split_text("\n\n").last() else panic("no output")
  picture = printed.lines()[1..].filter(line => line.starts_with("  |")).join("\n")
  expect write(input, :notation_only).ends_with(write("say: {like}\n{picture}", :notation_only))
}

const row_count = 4

type Pitch = Int where 1 <= it <= row_count

table Word | text: Str {
  no       | "no"
  on       | "on"
  a        | "a"
  tool     | "tool"
}

// The picture is laid out here, and not by the drawing module.
test "words are read in column order, whatever their rows" (placed: List<(Word, Pitch)>) {
  var typist = Typist(row_count), script_line = "Go", expected = "[1]*Go", previous = 1
  typist.put(1, " *Go")
  for (word, pitch) in placed {
    typist.put(pitch, " {word.text}")
    script_line.add(" {word.text}")
    expected.add(if pitch == previous { " {word.text}" } else { " [{pitch}]{word.text}" })
    previous = pitch
  }

  printed = write("say: {script_line}\n{typist.picture()}", :notation_only)
  expect printed.cut_last(' ').0 == expected
}

test "brackets in a word aren't printed as if they were a pitch" {
  expect write("say: a[3]b\n| a[3]b\nlike: *cat[s]", :notation_only) == "[1]*a3b →\n[1]*cats →\n"
}

test "nothing that's typed in a line comes out as a sign of the notation" (
  before: List<Token>,
  after: List<Token>,
) {
  like = stressed_line(before, after)
  printed = write("say: A? A\n| A A\nlike: {like}", :notation_only).lines()[1]
  count = sentences.split(script.parse(like)).size
  expect ["[", "]", "*", "~"].map(sign => printed.count(sign)) == [count, count, count, 0]
}

table Said | sheet: Str {
  rising   | "say: A cat?\n|   caaat\n| A\n"
  falling  | "say: Oh, no!\n| *Oh\n|\n|        no\n"
  level    | "say: Hm\n| Hm\n"
}

table Like | line: Str {
  short    | "like: *Go!\n"
  long     | "like: A **big *ti-ger\n"
}

test "each line gets one block, in order, from its own say: line alone" (
  entries: List<(Said, List<Like>)>,
  detail: Detail,
) {
  separator = if detail is :full { "\n" } else { "" }
  var input = "", blocks = List<Text>()
  for (said, likes) in entries {
    input.add(said.sheet)
    original = write(said.sheet, detail)
    blocks.push(original)
    for like in likes {
      input.add(like.line)
      blocks.push(write("{said.sheet}{like.line}", detail)[original.size + separator.size..])
    }
  }

  expect write(input, detail) == blocks.join(separator)
  expect write(input, :notation_only).lines().size == blocks.size
}

test "a word keeps its apostrophe where its syllables part" {
  said = "say: Six o'clock now\n|     *o'clock\n| Six          now\n"
  printed = write("{said}like: *Ten o'*clock *sharp *now\nlike: *3:**30", :notation_only)
  expect printed.lines()[1..] == ["[1]Ten o'-[2]*clock [1]sharp now ↘", "[1]3:-[2]*30[1] ↘"]
}

table Apostrophe | text: Str {
  straight       | "'"
  closing        | "’"
  opening        | "‘"
}

type Apostrophes = [Apostrophe; 6]

test "the shape of an apostrophe changes no emphasis, melody or delivery note" (
  shapes: Apostrophes,
) {
  plain = """
    say: No, don't, it's fine, it's fine!
    |     don't
    |           *it's fine
    | No                   it's fine!
    like: *Oh *no, *don't, *it's *so *good, *it's *so *good!
    """
  var mixed = "", next = 0
  for line in plain.lines() {
    for c in line.chars {
      if c == '\'' and not line.starts_with("|") {
        mixed.add(shapes[next].text)
        next += 1
      } else {
        mixed.push_char(c)
      }
    }

    mixed.add("\n")
  }

  expect write(mixed, :full).replace("’", "'").replace("‘", "'") == write(plain, :full)
}

test "a word is the same with either dash, and a delivery note names it with its own" {
  printed = write("say: Go -3 –3 now\n|           *now\n|       -3\n| Go -3", :full)
  expect printed.contains("Climb through \"–3 now\" (from the 2nd \"–3\").")
}

table Term    | text: Str | is_number: Bool | is_sign: Bool {
  five        | "5"       | true            | false
  negative    | "-12"     | true            | false
  ordinal     | "2nd"     | true            | false
  vitamin     | "B6"      | true            | false
  range       | "1-2"     | true            | false
  half        | "1/2"     | true            | false
  word        | "is"      | false           | false
  plus        | "+"       | false           | false
  minus       | "-"       | false           | true
  divide      | "/"       | false           | true
  en_minus    | "–"       | false           | true
  en_negative | "–3"      | true            | false
}

// Whether the term at `at` is said aloud. Only signs aren't, unless they're between two numbers.
fn is_said(terms: [Term], at: Int) -> Bool {
  before = terms[..at].last_where(term => not term.is_sign)
  after = terms[at..].first_where(term => not term.is_sign)
  not terms[at].is_sign or (before?.is_number == true and after?.is_number == true)
}

// Types each word in columns of its own.
fn picture_of(placed: [(Text, Pitch)]) -> Text {
  var typist = Typist(row_count)
  for (word, pitch) in placed { typist.put(pitch, " {word}") }
  typist.picture()
}

test "each sign of a sum is printed once, in its place, and the picture has to have it" (
  placed: List<(Term, Pitch)>,
) {
  terms = placed.map(((term, _)) => term)
  line = "*Go {terms.map(term => term.text).join(" ")}"
  var typed: List<(Text, Pitch)> = [("*Go", 1)], said = copy typed
  var words = "*Go", expected = "[1]*Go", previous = 1
  for at, (term, pitch) in placed {
    typed.push((term.text, pitch))
    if not is_said(terms, at) { continue }
    said.push((term.text, pitch))
    words.add(" {term.text}")
    expected.add(if pitch == previous { " {term.text}" } else { " [{pitch}]{term.text}" })
    previous = pitch
  }

  expect write("say: {line}\n{picture_of(typed)}", :notation_only).cut_last(' ').0 == expected
  for picture in with_either_dash(picture_of(said)) {
    expect write("say: {line}\n{picture}", :full).contains(as_printed(picture_of(said)))
  }

  expect write("say: a\n| a\nlike: {line}", :notation_only).lines()[1] == "[1]{words} →"

  for at, (word, _) in said {
    var unsigned = copy said
    unsigned[at].0 =
      ["-", "–", "/"].filter_map(sign => word.strip_prefix(sign)).first() else continue
    expect write("say: {line}\n{picture_of(unsigned)}", :full) fails Mistakes { .. }
  }
}

fn with_either_dash(picture: Str) -> List<Text> {
  [picture, picture.replace("-", "–"), picture.replace("–", "-")]
}

// A picture is printed without the empty rows on top.
fn as_printed(picture: Str) -> Text {
  rows = picture.lines().map(row => "  {row.trim_end()}\n")
  top = rows.find_where(row => row != "  |\n") else panic("there's a word")
  rows[top..].join("")
}

// One row of a syllable. It's `rows_up` from the one before, counting around the four rows.
data Held { rows_up: RowsUp, beats: Beats, by_letters: Bool }
type RowsUp = Int where 1 <= it <= 3

test "every beat is printed on the pitch where it was drawn" (words: List<(Held, List<Held>)>) {
  var typed = Typist(row_count), drawn = Typist(row_count)
  var line = "*Go", expected = "[1]*Go", pitch = 1
  typed.put(pitch, " {line}")
  drawn.put(pitch, " {line}")
  for (first, slides) in words {
    line.add(" *la")
    for at, held in [first] + slides {
      pitch = (pitch - 1 + held.rows_up) % row_count + 1
      beats = "~".repeat(held.beats)
      shown = if at == 0 { " la{beats}" } else { "~{beats}" }
      drawn.put(pitch, shown)
      expected.add(if at == 0 { " [{pitch}]la{beats}" } else { "[{pitch}]{beats}" })

      // It takes three of a letter in a row to stretch it.
      can_repeat = held.by_letters and shown.count("~") >= 2
      typed.put(pitch, if can_repeat { shown.replace("~", "a") } else { shown })
    }
  }

  input = "say: {line}\n{typed.picture()}\nlike: *{line}"
  expect write(input, :notation_only).lines().map(each => each.cut_last(' ').0)
    == [expected[..], expected[..]]
  expect write(input, :full).count(as_printed(drawn.picture())) == 2
}

test "several sentences' notes are grouped, and their words are counted apart" {
  syllable = script.Syllable { text: "No", starts_word: true, closing: "!" }
  line = [2, 1].map(pitch => Melody {
    notes: [melody.Note { syllable, pitches: [pitch], beats: [0] }],
    emphasis: 0,
  })

  expect block("No! No!", line, :full) == """
    No! No!
      | *No!
      |      *No!
      [2]*No! → [1]*No! →
      Sentence 1:
      - Put the main emphasis on "No".
      - Keep it level throughout.
      Sentence 2:
      - Start lower.
      - Put the main emphasis on "No".
      - Keep it level throughout.

    """
}

table Lesser | in_script: Str | is_capitals: Bool {
  unmarked   | ""             | false
  stressed   | "*"            | false
  capitals   | ""             | true
  both       | "*"            | true
}

data Spoken { word: Word, pitch: Pitch, beats: Beats, slide: Pitch?, lesser: Lesser }

// `star` and `main` say which words have a `*` in the picture and a `**` in the script.
data Sentence { words: Few<Spoken, 1, 3>, star: Place?, main: Place? }
type Place = Int where 0 <= it <= 3

// Returns the script. Each sentence ends on the bottom row, so it has the same rows by itself.
fn Sentence.type_on(self, edit typist: Typist) -> Text {
  var said = "Oh"
  typist.put(@words[0].pitch, " Oh")
  for at, each in @words {
    said.add(" {if @main == at { "**" } else { each.lesser.in_script }}{each.word.text}")
    text = if each.lesser.is_capitals { each.word.text.upper_ascii() } else { each.word.text }
    star = if @star == at { "*" } else { "" }
    typist.put(each.pitch, " {star}{text}{"~".repeat(each.beats)}")
    if each.slide is some(pitch) { typist.put(pitch, "~") }
  }

  typist.put(1, " me")
  "{said} me! "
}

fn sheet_of(line: [Sentence]) -> Text {
  var typist = Typist(row_count), said = ""
  for sentence in line { said.add(sentence.type_on(edit typist)) }
  "say: {said}\n{typist.picture()}"
}

fn delivery_notes(input: Str) -> List<Text> {
  write(input, :full).lines().filter(line => line.starts_with("  - ")).map(line => copy line)
}

test "each pictured sentence is read, or refused, as if it were a line by itself" (
  line: Few<Sentence, 1, 3>,
) {
  var notations = List<Text>(), notes = List<Text>()
  for at, sentence in line {
    alone = sheet_of([sentence])
    notation = write(alone, :notation_only) catch _ {
      expect write(sheet_of(line), :full) fails Mistakes { .. }
      return
    }

    notations.push(notation.trim())
    if at > 0 and sentence.words[0].pitch > 1 { notes.push("  - Start higher.") }
    notes.append(delivery_notes(alone))
  }

  expect write(sheet_of(line), :notation_only).trim() == notations.join(" ")
  expect delivery_notes(sheet_of(line)) == notes
}
