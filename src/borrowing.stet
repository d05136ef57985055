// Gives each sentence of a new line the melody of its partner in the picture.
import ./carried_pauses
import ./carrying
import ./focus
import ./melody { Melody }
import ./partners
import ./script { Syllable }
import ./sentences

// `sentence` is the index of the one that's at fault.
pub data Refusal { sentence: Int, message: Text }

// `line` has the syllables of each sentence.
pub fn carry_line(original: [Melody], line: [List<Syllable>]) -> List<Melody> {
  claim if succeeds { result.size == line.size }

  // Each sentence's melody comes from its own syllables and the partner that the rule gives it.
  claim if succeeds and partners_for(original, line) returns chosen {
    every at, tune in result {
      chosen[at] is some(partner)
        and carry_sentence(original[partner], line[at], at == 0) returns carried
        and tune == carried
    }
  }

  claim if succeeds and line.size > 0 and not line[0][0].follows_ellipsis {
    result[0].notes[0].pause is :no_pause
  }

  // A line is only refused for a sentence's stresses, or because one has no partner.
  claim if partners_for(original, line) returns chosen {
    succeeds
      == every at, sentence in line { focus.is_marked_well(sentence) and chosen[at] is not none }
  }

  // This comes first, so that it's reported whatever else is wrong with the line.
  if line.find_where(sentence => sentence.all(each => each.stress is :plain)) is some(at) {
    fail Refusal { sentence: at, message: focus.Problem.no_stress.message }
  }

  var tunes = List<Melody>()
  for at, chosen in partners_for(original, line) {
    partner = chosen else {
      kind = if sentences.is_question(line[at]) { "no question" } else { "only questions" }
      fail Refusal { sentence: at, message: "it has no partner, since the say: line has {kind}" }
    }

    tune = carry_sentence(original[partner], line[at], at == 0) catch problem {
      fail Refusal { sentence: at, message: problem.message }
    }

    tunes.push(tune)
  }

  tunes
}

fn partners_for(original: [Melody], line: [List<Syllable>]) -> List<Int?> {
  claim result.size == line.size
  claim every at, partner in result {
    partners.is_partner(
      partner,
      original.map(tune => asks(tune)),
      sentences.is_question(line[at]),
      at,
      line.size,
    )
  }

  partners.choose(original.map(tune => asks(tune)), line.map(each => sentences.is_question(each)))
}

fn asks(tune: Melody) -> Bool {
  sentences.ends_question(tune.notes[tune.notes.size - 1].syllable)
}

fn carry_sentence(partner: Melody, sentence: [Syllable], opens_line: Bool) -> Melody {
  // Apart from the pause before it, it's carried as if both were lines by themselves.
  claim if succeeds
      and partner.by_itself() returns alone
      and carrying.carry(alone, sentence) returns tune {
    result.emphasis == tune.emphasis
      and result.notes
        == tune.notes.with_item_at(0, melody.Note { ..tune.notes[0], pause: result.notes[0].pause })
  }

  // That pause is the partner's, unless it would open the line, or else the sentence's own
  // ellipsis.
  claim if succeeds {
    result.notes[0].pause
      == if not opens_line and partner.notes[0].pause is not :no_pause {
        partner.notes[0].pause
      } else {
        carried_pauses.own_pause(sentence[0])
      }
  }

  // Its main emphasis is on a stressed syllable, and it ends as its partner does, on the same rows.
  claim if succeeds { sentence[result.emphasis].stress is not :plain }
  claim if succeeds { melody.ends(result.notes) == melody.ends(partner.notes) }
  claim if succeeds {
    every note in result.notes { melody.are_in_range(partner.notes, note.pitches) }
  }

  claim succeeds == focus.is_marked_well(sentence)

  var tune = carrying.carry(partner.by_itself(), sentence)
  drawn = partner.notes[0].pause
  if not opens_line and drawn is not :no_pause { tune.notes[0].pause = drawn }
  tune
}

// Rewording the other sentences of a line never changes this one's melody.
pub proof fn others_are_ignored(
  original: [Melody],
  line: [List<Syllable>],
  reworded: [List<Syllable>],
  at: Size,
) {
  require at < line.size, line.size == reworded.size, line[at] == reworded[at]
  claim if carry_line(original, line) returns before
      and carry_line(original, reworded) returns after {
    before[at] == after[at]
  }
}
