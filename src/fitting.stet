// Works out the pitches of a new line's syllables, from the notes that they're paired with.
import ./melody { Melody, Note, Pitches }

pub fn pitches(original: Melody, partners: [Int?], emphasis: Size) -> List<Pitches> {
  require are_in_order(partners, original.notes.size)
  require emphasis < partners.size and partners[emphasis] == original.emphasis

  var fitted = partners.map(partner => borrowed(original.notes, partner))
  keep_dropped_turns(edit fitted, original, partners, emphasis)
  spread_last_move(edit fitted, original, partners)
  fill_gaps(edit fitted, original, emphasis)
  fitted.map(each => Pitches.of(each) else panic("every gap has been filled"))
}

// Each partner is one of the notes, and a later one than the partner before it.
fn are_in_order(partners: [Int?], note_count: Int) -> Bool {
  var previous = -1
  for partner in partners {
    at = partner else continue
    if not (previous < at < note_count) { return false }
    previous = at
  }

  true
}

// A syllable with no partner is a gap, and has no pitches yet.
fn borrowed(notes: [Note], partner: Int?) -> List<Int> {
  if partner is some(at) { notes[at].pitches } else { [] }
}

// After the emphasis, a shorter line still makes every turn that the original does, and finishes on
// the same pitch. It does so by sliding on the syllable before the notes that it has no room for.
fn keep_dropped_turns(
  edit fitted: [List<Int>],
  original: Melody,
  partners: [Int?],
  emphasis: Size,
) {
  notes = original.notes
  var next = notes.size
  for at in reverse emphasis..partners.size {
    partner = partners[at] else continue
    var path: List<Int> = [notes[partner].last_pitch()]
    path.append(melody.contour(notes[partner + 1..next]))
    if next < notes.size { path.push(notes[next].first_pitch()) }
    path.dedup()

    for step in 1..path.size {
      is_kept = if step + 1 == path.size {
        next == notes.size
      } else {
        (path[step] > path[step - 1]) != (path[step + 1] > path[step])
      }

      if is_kept { fitted[at].push(path[step]) }
    }

    next = partner
  }
}

// If the new line runs on past the last borrowed note, that note's move is spread out to the end.
fn spread_last_move(edit fitted: [List<Int>], original: Melody, partners: [Int?]) {
  last = partners.find_last_where(partner => partner is not none)
    else panic("the emphasis has a partner")
  if last == partners.size - 1 { return }

  // Half of a final step stays where it was, so that the syllable still stands out.
  final_note = original.notes.size - 1
  if partners[last] == final_note and fitted[last].size == 1 {
    rest_of_step = melody.step_to(original.notes, final_note) / 2
    if rest_of_step != 0 { fitted[last].insert(0, fitted[last][0] - rest_of_step) }
  }

  for at in reverse last + 1..partners.size {
    if fitted[last].size == 1 { return }
    fitted[at] = [fitted[last].remove(fitted[last].size - 1)]
  }
}

// Before the emphasis a gap stays level, which keeps the step onto the emphasis. After it, a gap
// moves evenly toward the next pitch.
fn fill_gaps(edit fitted: [List<Int>], original: Melody, emphasis: Size) {
  var from = melody.contour(original.notes).min() else panic("a melody has a pitch")
  var start = 0
  for end in 0..=fitted.size {
    if end < fitted.size and fitted[end].is_empty() { continue }
    to = if emphasis < end < fitted.size { fitted[end][0] } else { from }
    for at in start..end {
      // Rounding down makes falls come early and rises late, as they do in speech.
      fitted[at] = [from + ((to - from) * (at - start + 1)).floor_div(end - start + 1)]
    }

    if end < fitted.size { from = fitted[end][fitted[end].size - 1] }
    start = end + 1
  }
}
