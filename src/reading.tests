import ./mistakes
import ./samples { Beats, Few, Pitch }
import ./typed { Typist, read_line, read_sentence }

// Writes each syllable with its pause and its pitches, each with a tilde for each extra beat.
fn heard(line: Str, rows: List<Text>) -> Text {
  read_line(line, rows)
    .flat_map(tune => copy tune.notes)
    .map(note => {
      pitches =
        List.filled_by(note.pitches.size, at => "{note.pitches[at]}{"~".repeat(note.beats[at])}")
      "{note.pause.dots}{note.syllable.text}{pitches.join("")}"
    })
    .join(" ")
}

test "each syllable has its row's pitch, and the script's spelling" {
  expect heard("Is that an elephant?", ["              phant", "is THAT an   e", "           el"])
    == "Is2 that2 an2 el1 e2 phant3"
}

expect heard("an el-e-phant", ["an elephant"]) == "an1 el1 e1 phant1"
expect heard("a cat", [each("a caaat", "a cat~~", "a ca~~t", "a cat ~ ~")]) == "a1 cat1~~"

test "more of a syllable on another row is a slide" {
  expect heard("No!", ["No", "     ~~", "   ~"]) == "No312~"
  expect heard("No!", ["No", "  ooo"]) == "No21~~"
  expect heard("cat?", ["    at?", "  aa", "ca"]) == "cat12~3"
}

test "a wide gap or an ellipsis is a pause" {
  expect heard("a cat", [each("a cat", "a  cat", "   a cat...")]) == "a1 cat1"
  expect heard("a cat", [each("a   cat", "a     cat", "a ... cat", "a…cat")]) == "a1 ...cat1"
  expect heard("a cat", [each("a      cat", "a ...... cat")]) == "a1 ......cat1"
  expect heard("a... cat", ["a cat"]) == "a1 ...cat1"
}

test "a gap isn't a pause if another row fills it" {
  expect heard("a little cat", ["  little", "a        cat"]) == "a1 little2 cat1"
  expect heard("elephant a cat", ["  a      cat", "elephant"]) == "elephant1 a2 cat2"
}

// Writes the emphasized syllable of each sentence.
fn emphasized(line: Str, rows: List<Text>) -> Text {
  read_line(line, rows).map(tune => tune.notes[tune.emphasis].syllable.text).join(" ")
}

test "a star in the picture settles the emphasis" {
  expect emphasized("Is that a *cat?", ["           CAAAT", "Is *that a"]) == "that"
}

test "capitals or the script's stars come before pitch" {
  expect emphasized("Is that a cat?", ["          cat", "Is THAT a"]) == "that"
  expect emphasized("Is *that a cat?", ["          cat", "Is that a"]) == "that"
  expect emphasized("I like TV", ["  like", "I      TV"]) == "like"
  expect emphasized("Is that a cat?", ["   THAT", "IS      A CAT"]) == "that"
}

test "a stretch counts as much as a step" {
  expect emphasized("a big cat", ["        cat", "a biiig"]) == "big"
  expect emphasized("a big cat", ["        cat", "", "a biiig"]) == "cat"
  expect emphasized("hello", ["hel", "   looo"]) == "lo"
}

test "beats after a slide count toward the emphasis too" {
  expect emphasized("a big cat", ["           cat", "", "a big", "     ~~~~~"]) == "big"
  expect emphasized("hello", ["hel lo", "   ~  ~~"]) == "lo"
}

test "each row of a slide counts as much as a step" {
  expect emphasized("a big cat", ["     ~", "        cat", "a big ~"]) == "big"
  expect emphasized("a big cat", ["        cat", "", "     ~", "a big ~"]) == "cat"
}

test "a slide at the end of a word doesn't take the emphasis from its peak" {
  expect emphasized("maybe", ["may", "     ~", "   be"]) == "may"
  expect emphasized("giraffe", ["        ~", "gi raffe"]) == "raffe"
}

test "a repeated last letter stays in its syllable, though the next starts with that letter" {
  expect heard(each("Yum-my!", "Yummy!"), [each("Yummm", "Yummm-"), "      my!"]) == "Yum2~~ my1"
  expect heard("Mm-mm", ["Mmmm-", "     mm"]) == "Mm2~~ mm1"
  expect heard("Oh no, oh no!", ["Oh no     oh", "     oo,     no!"]) == "Oh2 no21~ oh2 no1"
  expect heard("Moo, oink!", ["Moo   oink!", "   o,"]) == "Moo21 oink2"
}

test "a repeat goes with the piece that it touches, and otherwise with the syllable before" {
  expect heard("Go on", ["Go    on", "   ooo"]) == "Go2 on1~~2"
  expect heard("so old", ["so     old", "   ooo"]) == "so21~~ old2"
  expect heard(each("Yum-my", "Yummy"), ["Yum  my", "   mm"]) == "Yum21~ my2"
}

test "a doubled vowel that's typed on two rows is a slide" {
  expect heard("good", ["gooo", "    ood"]) == "good2~1~"
}

// Each of these ends with a letter that others begin with.
table Chunk | text: Str {
  m         | "m"
  mm        | "mm"
  mo        | "mo"
  o         | "o"
  om        | "om"
  oom       | "oom"
}

type Repeats = Int where 2 <= it <= 3

// A syllable that's stretched, or slides to another row, by repeats of its last letter.
data Drawl { chunk: Chunk, starts_word: Bool, pitch: Pitch, stretch: Repeats?, slide: Pitch? }

test "repeated letters stretch and slide their own syllable, whatever follows" (line: List<Drawl>) {
  var typist = Typist(5), said = "Ah", expected = "Ah1", pitch = 1
  typist.put(pitch, said)
  for each in line {
    joint = if each.starts_word { " " } else { "-" }
    text = each.chunk.text
    said.add("{joint}{text}")
    typist.put(pitch, joint)

    last_letter = text.last_bytes(1)
    beats: Int = each.stretch else 0
    pitch = each.pitch
    typist.put(pitch, "{text}{last_letter.repeat(beats)}")
    expected.add(" {text}{pitch}{"~".repeat(beats)}")
    if each.slide is some(to) and to != pitch {
      pitch = to
      typist.put(pitch, last_letter.repeat(2))
      expected.add("{pitch}~")
    }
  }

  expect heard(said, typist.rows) == expected
}

test "a star marks the syllable that it's before, and not the rest of the piece" {
  expect emphasized("El-e-phants are big.", ["*Elephants", "           are big."]) == "El"
  expect emphasized("An el-e-phant!", ["   *elephaaant!", "An"]) == "el"
}

test "a star on a piece that opens with a slide goes to the first stress that the piece has" {
  expect emphasized("A *kan-ga-*roo?", ["     *~garoo?", "A kan"]) == "kan"
  expect emphasized("A kan-ga-*roo?", ["     *~garoo?", "A kan"]) == "roo"
  expect emphasized("A kan-ga-*roo?", ["      *~garoo?", "A *kan"]) fails mistakes.Mistake { .. }
  expect emphasized("Go on. *Say it.", ["Go on", "     *~Say it"]) == "on Say"
}

test "the script's stress says which syllable of a word in capitals is meant" {
  expect emphasized("A gi-*raffe?", ["  GIRAFFE?", "A"]) == "raffe"
  expect emphasized("*El-e-phants are big.", ["ELEPHANTS", "          are big."]) == "El"
}

// A syllable that's `joined` is typed in one piece with the one before, if they're in one word.
data Beat { starts_word: Bool, is_joined: Bool, is_stressed: Bool, pitch: Pitch, stretch: Beats }

type Marking = star | capitals | capitals_and_stress

// Syllables are numbered, so that each can be told from the others.
test "the marked syllable has the emphasis, however the line is pitched and stretched" (
  before: List<Beat>,
  marked: Beat,
  after: List<Beat>,
  marking: Marking,
) {
  line = before + [marked] + after
  word_start = line[..before.size + 1].find_last_where(beat => beat.starts_word) else 0
  word_end = before.size + 1 + (after.find_where(beat => beat.starts_word) else after.size)

  var typist = Typist(5), said = "", pitch = 1
  for at, beat in line {
    is_marked = at == before.size
    is_in_word = word_start <= at < word_end
    (is_stressed, is_capitals) = match marking {
      :star => (beat.is_stressed, false)
      :capitals => (false, is_marked)
      :capitals_and_stress => (is_marked or (beat.is_stressed and not is_in_word), is_in_word)
    }

    joint = if at == 0 or beat.starts_word { " " } else { "-" }
    text = "la{at}"
    said.add("{joint}{if is_stressed { "*" } else { "" }}{text}")
    is_parted = match marking {
      :star => is_marked
      :capitals => is_marked or at == before.size + 1
      :capitals_and_stress => false
    }

    if joint == " " or is_parted or not beat.is_joined {
      typist.put(pitch, joint)
      pitch = beat.pitch
    }

    if is_marked and marking is :star { typist.put(pitch, "*") }
    typist.put(pitch, if is_capitals { text.upper_ascii() } else { text })
    typist.put(pitch, "~".repeat(beat.stretch))
  }

  // A star goes to the first stress among the syllables that are typed together after it.
  joined = after.find_where(beat => beat.starts_word or not beat.is_joined) else after.size
  stress = ([marked] + after[..joined]).find_where(beat => beat.is_stressed)
  offset = if marking is :star { stress else 0 } else { 0 }
  expect emphasized(said, typist.rows) == "la{before.size + offset}"
}

// Where a hyphen is typed before a syllable.
type Hyphen = in_picture | in_script | in_both

// A syllable starts on the row where the one before it ended, unless it `steps`. Many have no
// shape, so that a word seldom stands out by much.
type Shape = stretched | steps(Pitch) | slides(Pitch)
data Word { pitch: Pitch, syllables: Few<(Hyphen, Shape?), 1, 3> }

// Returns the indexes of the emphasized word, and of the emphasized syllable in it.
fn emphasis_in(words: [Word], has_hyphens: Bool) -> (Int, Int) {
  var typist = Typist(5), said = ""
  for word in words {
    var pitch = word.pitch
    for at, (hyphen, shape) in word.syllables {
      joint = if at == 0 { " " } else if has_hyphens { "-" } else { "" }
      if at == 0 or hyphen is not :in_picture { said.add(joint) }
      if at == 0 or hyphen is not :in_script { typist.put(pitch, joint) }
      said.add("la")
      if shape is some(:steps(to)) { pitch = to }
      typist.put(pitch, if shape is some(:stretched) { "la~" } else { "la" })
      if shape is some(:slides(to)) and to != pitch {
        pitch = to
        typist.put(pitch, "aa")
      }
    }
  }

  tune = read_sentence(said, typist.rows)
  begun = script.words(tune.syllables()).filter(word => word.start <= tune.emphasis)
  (begun.size - 1, tune.emphasis - begun[begun.size - 1].start)
}

test "hyphens never change which word has the emphasis" (words: [Word; 3]) {
  line = words[..each(2, 3)]
  expect emphasis_in(line, true).0 == emphasis_in(line, false).0
}

fn on_one_row(word: Word, pitch: Pitch) -> Word {
  Word { pitch, syllables: word.syllables.map(((hyphen, _)) => (hyphen, none)) }
}

test "the only raised word has the emphasis, on its first syllable or its longest" (
  before: Few<Word, 0, 3>,
  word: Word,
  after: Few<Word, 0, 3>,
  longest: u8?,
) {
  var raised = on_one_row(word, 3)
  at = Int(longest else 0) % word.syllables.size
  if longest is not none { raised.syllables[at].1 = :stretched }
  line = before.map(each => on_one_row(each, 1)) + [raised] + after.map(each => on_one_row(each, 1))
  expect emphasis_in(line, true) == (before.size, at)
}

test "an ellipsis is a pause, wherever it's typed between two syllables" {
  expect heard("Wait, what?", ["Wait", "    …what?"]) == "Wait2 ...what1"
  expect heard("Wait, what?", ["Wait …", "      what?"]) == "Wait2 ...what1"
  expect heard("Wait, what?", [each("Wait…", "Wait..."), "    ~ what?"]) == "Wait21 ...what1"
  expect heard("Ready", ["Rea-…dy"]) == "Rea1 ...dy1"
}

test "a column with a hyphen or punctuation in it isn't empty" {
  expect heard("elephant", ["el - e - phant"]) == "el1 e1 phant1"
  expect heard("Wait!! What?", ["Wait", "    !! What?"]) == "Wait2 What1"
}

table Filler | text: Str | is_ellipsis: Bool {
  dots       | "..."     | true
  ellipsis   | "…"       | true
  hyphen     | "-"       | false
  dash       | "—"       | false
  surprise   | "?!"      | false
  quote      | "'"       | false
}

type Blanks = Int where 0 <= it <= 6

// What's typed between two words. The filler may be on any row.
data Gap { left: Blanks, filler: (Filler, Pitch)?, right: Blanks }

test "ellipses and empty columns make pauses, and nothing else does" (line: List<(Gap, Pitch)>) {
  var typist = Typist(5), said = "Ah", expected = "Ah1"
  typist.put(1, said)
  for (gap, pitch) in line {
    right = gap.right + 1
    var columns = gap.left + right, has_ellipsis = false
    typist.put(1, " ".repeat(gap.left))
    if gap.filler is some((filler, row)) {
      typist.put(row, filler.text)
      has_ellipsis = filler.is_ellipsis
      columns = if has_ellipsis { columns + filler.text.char_count() } else { max(gap.left, right) }
    }

    typist.put(pitch, "{" ".repeat(right)}no")
    said.add(" no")
    pause = if columns >= 6 { "......" } else if columns >= 3 or has_ellipsis { "..." } else { "" }
    expected.add(" {pause}no{pitch}")
  }

  expect heard(said, typist.rows) == expected
}

// One piece of a picture, with up to three syllables, and perhaps a slide after it.
data Starred {
  starts_word: Bool,
  pitch: Pitch,
  more_syllables: TwoAtMost,
  are_stressed: [Bool; 3],
  has_star: Bool,
  has_starred_slide: Bool,
}

type TwoAtMost = Int where 0 <= it <= 2

test "a marked line is accepted just when its marks agree, and they give the emphasis" (
  first: Starred,
  rest: Few<Starred, 0, 3>,
  main: u8?,
  other_main: u8?,
) {
  line = [first] + rest
  count = line.sum(piece => 1 + piece.more_syllables)
  mains = [main, other_main].filter_map(place => Int(try place) % count)

  // Each mark asks for one syllable.
  var asked = Set.of(mains), typist = Typist(5), said = "", start = 0
  for piece in line {
    end = start + 1 + piece.more_syllables
    typist.put(piece.pitch, if piece.has_star { " *" } else { " " })
    for at in start..end {
      joint = if at == start and piece.starts_word { " " } else { "-" }
      stars = if mains.has(at) { "**" } else if piece.are_stressed[at - start] { "*" } else { "" }
      said.add("{joint}{stars}la{at}")
      typist.put(piece.pitch, "la{at}")
    }

    if piece.has_star and not mains.any(at => start <= at < end) {
      asked.add(start + (piece.are_stressed[..end - start].find(true) else 0))
    }

    if piece.has_starred_slide {
      typist.put(piece.pitch % 5 + 1, "*~")
      asked.add(end - 1)
    }

    start = end
  }

  found = emphasized(said, typist.rows) catch mistakes.Mistake(mistake) {
    expect asked.size > 1 and mistake.message.contains("emphasis")
    return
  }

  for at in asked { expect found == "la{at}" }
}

test "each sentence has its own marks, and they only clash within it" {
  expect emphasized("A cat. A dog.", ["*A cat A *dog"]) == "A dog"
  expect emphasized("**A cat. A **dog.", ["A cat A dog"]) == "A dog"
  expect emphasized("**A cat. My dog.", ["A cat *My dog"]) == "A My"
  expect emphasized("*My *cat. *My dog.", ["MY cat My dog"]) == "My My"
  expect emphasized("A cat. A dog.", ["*A cat *A *dog"]) fails mistakes.Mistake {
    message: "\"*dog\" is marked for the main emphasis, but so is \"*A\" on line 2",
    ..,
  }

  expect emphasized("**A cat. **A **dog.", ["A cat A dog"]) fails mistakes.Mistake {
    message: "sentence 2: only one syllable can be marked with ** for the main emphasis",
    ..,
  }
}

test "the step between two sentences counts toward neither" {
  expect emphasized("Go on. Say it.", ["      Say it", "", "", "Go on"]) == "on it"
  expect emphasized("I am up. Go", ["     up", "  am", "", "I", "", "        Go"]) == "am Go"
}

expect emphasized("A cat and I", ["*A cat. And I!"]) == "A"

test "in a piece that joins two sentences, the star is the first's and capitals are the second's" {
  expect emphasized("Go on. Say **it.", ["Go on", "     *~Say it"]) == "on it"
  expect emphasized("**Go on. **Say it.", ["Go on", "     *~Say it"]) fails mistakes.Mistake { .. }
  expect emphasized("Go on. Say it.", ["Go~~~ on", "        ~SAY it"]) == "Go Say"
}
