import ./melody { Pause }
import ./samples { Few, SampleSentence, SampleMelody }

data Pictured { sample: SampleMelody, pause: Pause, is_question: Bool }
data Worded { sample: SampleSentence, follows_ellipsis: Bool, is_question: Bool }

fn pictured(all: [Pictured]) -> List<Melody> {
  List.filled_by(all.size, at => {
    var tune = all[at].sample.build()
    if at > 0 { tune.notes[0].pause = all[at].pause }
    tune.notes[tune.notes.size - 1].syllable.closing = if all[at].is_question { "?" } else { "." }
    tune
  })
}

fn worded(all: [Worded]) -> List<List<Syllable>> {
  List.filled_by(all.size, at => {
    var sentence = all[at].sample.build()
    sentence[0].follows_ellipsis = at > 0 and all[at].follows_ellipsis
    sentence[sentence.size - 1].closing = if all[at].is_question { "?!" } else { "!" }
    sentence
  })
}

// This looks outward from a sentence's own place, and shares no code with the partners module.
fn slow_partner(said: [Pictured], like: [Worded], at: Int) -> Int? {
  if said.size == like.size { return at }
  if at == like.size - 1 { return said.size - 1 }
  for distance in 0..said.size + like.size {
    for place in [at - distance, at + distance] {
      if said.get(place)?.is_question == like[at].is_question { return place }
    }
  }

  none
}

test "each sentence is carried as a line by itself, after its partner's pause" (
  said: Few<Pictured, 1, 4>,
  like: Few<Worded, 1, 4>,
) {
  line = worded(like)
  tunes = carry_line(pictured(said), line) catch refusal {
    expect slow_partner(said, like, refusal.sentence) is none
    return
  }

  expect tunes.size == like.size
  for at, tune in tunes {
    partner = said[slow_partner(said, like, at) else panic("it should have been refused")]
    var expected = carrying.carry(partner.sample.build(), line[at])
    has_pause = at > 0 and slow_partner(said, like, at) != 0 and partner.pause is not :no_pause
    if has_pause { expected.notes[0].pause = partner.pause }
    expect tune == expected
  }
}

test "rewording one sentence never changes another's melody" (
  said: Few<Pictured, 1, 4>,
  like: Few<Worded, 1, 4>,
  other: Worded,
  place: u8,
) {
  changed = Int(place) % like.size
  var reworded = copy like
  reworded[changed] = other
  before = carry_line(pictured(said), worded(like)) catch _ { return }
  after = carry_line(pictured(said), worded(reworded)) catch refusal {
    expect refusal.sentence == changed
    return
  }

  for at, tune in before {
    if at != changed { expect after[at] == tune }
  }
}
