import ./carrying { carried, carry }
import ./samples { SampleMelody, SampleSentence }

test "a pause between words stays between words" {
  rows: List<Text> = ["           cat", "It's a ..."]
  expect carried("It's a cat", rows, "It's a gi-*raffe") == "[1]It's a ... gi-[2]*raffe ↗"
  expect carried("It's a cat", rows, "Gi-*raffe") == "[1]Gi-[2]*raffe ↗"
  expect carried("A cat", ["  cat", "A"], "A... *dog") == "[1]A ... [2]*dog ↗"
}

test "a pause after the emphasized word doesn't jump in front of it" {
  rows: List<Text> = ["  *cat,", "            right?", "A       ..."]
  expect carried("A cat, right?", rows, "An *el-e-phant?") == "[1]An [3]*el-[2]e-phant? ↘"

  longer: List<Text> = ["  *cat,", "A       ... is it not?"]
  expect carried("A cat, is it not?", longer, "An *el-e-phant, no?")
    == "[1]An [2]*el-[1]e-phant, ... no? ↘"
}

test "a pause with no paired syllable after it goes before the last word" {
  rows: List<Text> = ["*Look", "      at ... me ...... now"]
  expect carried("Look at me now", rows, "*Look at") == "[2]*Look ...... [1]at ↘"
  expect carried("Look at me now", rows, "*Look at me") == "[2]*Look [1]at ...... me ↘"
  expect carried("Look at me now", rows, "*Lis-ten") == "[2]*Lis-[1]ten ↘"
}

test "a pause inside a pictured word doesn't come out between words" {
  rows: List<Text> = ["               *go", "Rea-... dy set"]
  expect carried("Ready, set, go", rows, "*One, *two, *jump") == "[1]One, two, [2]*jump ↗"
  expect carried("Ready, set, go", rows, "*Stead-y, *two, *jump")
    == "[1]Stead-... y, two, [2]*jump ↗"
  expect carried("Tiger now", ["*ti", "   -... ger now"], "*Cat here") == "[2]*Cat [1]here ↘"
}

test "a count's skipped word leaves no pause or stretch behind" {
  rows: List<Text> = ["                         *e", "A ... b~~ c ...... d ..."]
  expect carried("A, b, c, d, e", rows, "*X, *y, *z") == "[1]X, y, ... [2]*z ↗"
}

test "a pause inside a count's word stays inside each repeat, or is dropped" {
  rows: List<Text> = ["        teen    *go", "Six-...      to"]
  expect carried("Sixteen, to, go", rows, "Fif-*teen, *ten, nine-*teen, *a, *b, *c, *d")
    == "[1]Fif-... [2]teen, ten, [1]nine-... [2]teen, [1]a, b, c, [2]*d ↗"
}

test "a pause stays on its side of the emphasis, and between words if it was drawn there" (
  sample: SampleMelody,
  new_sentence: SampleSentence,
  place: u8,
) {
  var original = sample.build()
  drawn_at = Int(place) % original.notes.size
  for at, edit note in original.notes {
    note.pause = if at == drawn_at and at > 0 { :short } else { :no_pause }
  }

  tune = carry(original, new_sentence.build())
  expect tune.notes.count(note => note.pause is not :no_pause) <= 1
  at = tune.notes.find_where(note => note.pause is not :no_pause) else return
  expect (at > tune.emphasis) == (drawn_at > original.emphasis)
  if original.notes[drawn_at].syllable.starts_word { expect tune.notes[at].syllable.starts_word }
}

// The pauses that `sentence` gets if the original only has the one before the note at `drawn_at`.
fn pauses_from(original: Melody, drawn_at: Int, sentence: [Syllable]) -> List<Pause> {
  var alone = copy original
  for at, edit note in alone.notes {
    if at != drawn_at { note.pause = :no_pause }
  }

  carry(alone, sentence).notes.map(note => note.pause)
}

test "a pause between words keeps its length, if there's a word on its side of the emphasis" (
  sample: SampleMelody,
  new_sentence: SampleSentence,
) {
  original = sample.build()
  sentence = new_sentence.build()
  emphasis = carry(original, sentence).emphasis
  for at, drawn in original.notes {
    if not drawn.syllable.starts_word or drawn.pause is :no_pause { continue }
    side = if at <= original.emphasis {
      sentence[1..emphasis + 1]
    } else {
      sentence[emphasis + 1..]
    }

    expected: List<Pause> = if side.any(each => each.starts_word) { [drawn.pause] } else { [] }
    expect pauses_from(original, at, sentence).filter(pause => pause is not :no_pause) == expected
  }
}

test "no pause moves another, and two that meet become the longer" (
  sample: SampleMelody,
  new_sentence: SampleSentence,
) {
  original = sample.build()
  sentence = new_sentence.build()
  one_by_one = List.filled_by(original.notes.size, at => pauses_from(original, at, sentence))
  for at, note in carry(original, sentence).notes {
    expect one_by_one.map(pauses => Int(pauses[at])).max() == Int(note.pause)
  }
}
