import ./script { Syllable }
import ./spans { Span }

// Each word of `tune` is a note's pitches. `note_of` has each new syllable's note, or _ for none,
// and in both sentences the emphasis is on note 1.
fn fit(tune: Str, note_of: Str) -> Text {
  notes = tune.words().map(word => Note {
    syllable: Syllable { text: "la", starts_word: true },
    pitches: word.bytes.map(digit => Int(digit - '0')),
    beats: List.filled(word.size, 0),
  })

  paired = note_of.words().map(word => word.to_int())
  emphasis = paired.find(1) else panic("the emphasis isn't paired")
  pairs = Pairs {
    note_of: paired,
    words: [],
    rest: pairing.SpanPair {
      notes: Span { start: 0, end: notes.size },
      syllables: Span { start: 0, end: paired.size },
    },
    is_spread: false,
  }

  pitches(Melody { notes, emphasis: 1 }, pairs, emphasis)
    .map(each => each.map(pitch => "{pitch}").join(""))
    .join(" ")
}

test "extra syllables stay level before the emphasis, and move evenly after it" {
  expect fit("2 4 1", "0 _ _ 1 _ _ 2") == "2 2 2 4 3 2 1"
  expect fit("3 4 1 1", "_ 0 1 2 3 _") == "1 3 4 1 1 1"
}

test "a final step or slide is spread over a longer ending" {
  expect fit("1 4", "0 1 _ _") == "1 3 3 4"
  expect fit("1 2", "0 1 _ _") == "1 2 2 2"
  expect fit("3 4 1", "_ 0 1 2 _") == "1 3 4 2 1"
  expect fit("2 41", "0 1 _ _") == "2 4 2 1"
  expect fit("2 413", "0 1 _") == "2 41 3"
}

test "a shorter ending slides through the turns that it has no room for" {
  expect fit("2 4 2 1", "0 1") == "2 41"
  expect fit("2 4 1 3", "0 1") == "2 413"
  expect fit("2 4 1 3", "0 1 3") == "2 41 3"
  expect fit("2 4 2 1", "0 1 3") == "2 4 1"
}
