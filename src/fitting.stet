// Works out the pitches of a new sentence's syllables, from the notes that they're paired with.
import ./climbs
import ./melody { Melody, Note, Pitches }
import ./pairing { Pairs }

pub fn pitches(original: Melody, pairs: Pairs, emphasis: Size) -> List<Pitches> {
  require pairs.are_in_order(original.notes.size)
  require emphasis < pairs.note_of.size and pairs.note_of[emphasis] == original.emphasis
  claim result.size == pairs.note_of.size
  claim every each in result { melody.are_in_range(original.notes, each) }
  claim every at in 0..emphasis {
    if pairs.note_of[at] is some(taken) {
      result[at] == original.notes[taken].pitches
    } else if at > 0 {
      stays_level(result[at - 1], result[at])
    }
  }

  claim if pairing.are_in_place(pairs.note_of, original.notes.size) {
    every at, note in original.notes { result[at] == note.pitches }
  }

  claim if climbs.borrows_climb(original, pairs.note_of, emphasis) {
    climbs.never_steps_down(result) and original.notes[0].pitches[0] < result[emphasis][0]
  }

  var fitted = pairs.note_of.map(taken => borrowed(original.notes, taken))
  spec is_climb = climbs.borrows_climb(original, pairs.note_of, emphasis)
  spec at_first = fitted
  keep_dropped_ending(edit fitted, original.notes, pairs.note_of)
  prove if is_climb { fitted == at_first }
  spread_last_move(edit fitted, original, pairs.note_of)
  keep_dropped_turns(edit fitted, original, pairs, emphasis)
  prove if is_climb {
    climbs.ascends(fitted)
      and fitted[emphasis].size == 1
      and original.notes[0].pitches[0] < fitted[emphasis][0]
  }

  fill_gaps(edit fitted, original, emphasis)
  fitted.map(each => Pitches.of(each) else panic("every gap is filled, and every slide moves"))
}

pub spec fn stays_level(before: [Int], next: [Int]) -> Bool {
  next.size == 1 and before.last() == next[0]
}

spec fn stays_within(notes: [Note], fitted: [List<Int>]) -> Bool {
  every each in fitted { melody.are_in_range(notes, each) }
}

spec fn is_level_from(notes: [Note], from: Int) -> Bool {
  0 <= from < notes.size
    and every at in from..notes.size { notes[at].pitches == [notes[from].pitches[0]] }
}

spec fn are_borrowed(fitted: [List<Int>], notes: [Note], note_of: [Int?]) -> Bool {
  fitted.size == note_of.size and every at, taken in note_of {
    if taken is some(note) {
      0 <= note < notes.size and fitted[at] == notes[note].pitches
    } else {
      fitted[at].size == 0
    }
  }
}

// Nothing has changed before the last paired syllable.
spec fn keeps_all_but_ending(before: [List<Int>], after: [List<Int>], note_of: [Int?]) -> Bool {
  after.size == before.size and every at in 0..after.size {
    after[at] == before[at] or every later in at + 1..note_of.size { note_of[later] is none }
  }
}

// An unpaired syllable is a gap, and has no pitches yet.
fn borrowed(notes: [Note], taken: Int?) -> List<Int> {
  if taken is some(at) { notes[at].pitches } else { [] }
}

// A shorter ending slides through the turns that it has no room for, and finishes on the same
// pitch.
fn keep_dropped_ending(edit fitted: [List<Int>], notes: [Note], note_of: [Int?]) {
  claim keeps_all_but_ending(old fitted, fitted, note_of)
  claim if stays_within(notes, old fitted) { stays_within(notes, fitted) }
  claim if pairing.are_in_place(note_of, notes.size) { fitted == old fitted }
  claim if last_paired(note_of) returns at
      and note_of[at] is some(note)
      and is_level_from(notes, note) {
    fitted == old fitted
  }

  last = last_paired(note_of)
  taken = note_of[last] else panic("it's paired")
  path = path_between(notes, taken, notes.size)
  fitted[last].append(turns_in(path))
  if path.size > 1 { fitted[last].push(path[path.size - 1]) }
}

// After the emphasis, a shorter sentence still makes every turn that the original does. It slides
// on the syllable before the notes that it has no room for, unless they belong to the word after
// them.
fn keep_dropped_turns(edit fitted: [List<Int>], original: Melody, pairs: Pairs, emphasis: Size) {
  claim every at in 0..min(emphasis, fitted.size) { fitted[at] == (old fitted)[at] }
  claim every at, each in old fitted { fitted[at].size >= each.size }
  claim if stays_within(original.notes, old fitted) { stays_within(original.notes, fitted) }
  claim if pairing.are_in_place(pairs.note_of, original.notes.size)
      and emphasis == original.emphasis {
    fitted == old fitted
  }

  claim if climbs.borrows_climb(original, pairs.note_of, emphasis) { fitted == old fitted }

  notes = original.notes
  var previous = emphasis, from = original.emphasis
  for at in emphasis + 1..fitted.size {
    invariant if pairing.are_in_place(pairs.note_of, notes.size) and emphasis == original.emphasis {
      from == at - 1 and fitted == old fitted
    }

    to = pairs.note_of[at] else continue
    if to > from + 1 {
      // Where words pair up in order, the dropped notes from `border` on are this word's own.
      border = if pairs.word_with(at) is some(word) and word.notes.start > from {
        word.notes.start
      } else {
        to
      }

      turns = turns_in(path_between(notes, from, to))
      before_border = turns_in(path_between(notes, from, border)).size
      fitted[previous].extend(turns[..before_border])
      fitted[at].replace_range(0, 0, turns[before_border..])
    }

    previous = at
    from = to
  }
}

// The pitches from the end of one note to the start of a later one, or to the end of the sentence.
fn path_between(notes: [Note], from: Int, to: Int) -> List<Int> {
  claim melody.are_in_range(notes, result)
  claim if is_level_from(notes, from) { result.size == 1 }

  var path: List<Int> = [notes[from].last_pitch()]
  path.append(melody.contour(notes[from + 1..to]))
  if to < notes.size { path.push(notes[to].first_pitch()) }
  prove if is_level_from(notes, from) {
    every pitch in path { pitch == notes[from].pitches[0] }
  }

  path.dedup()
  path
}

fn turns_in(path: [Int]) -> List<Int> {
  claim every turn in result { path.has(turn) }
  claim if path.size == 1 { result.size == 0 }

  var turns = List<Int>()
  for step in 1..path.size - 1 {
    if (path[step] > path[step - 1]) != (path[step + 1] > path[step]) { turns.push(path[step]) }
  }

  turns
}

fn last_paired(note_of: [Int?]) -> Int {
  note_of.find_last_where(taken => taken is not none) else panic("the emphasis is paired")
}

// If the new sentence runs on past the last borrowed note, that note's move is spread out to the
// end.
fn spread_last_move(edit fitted: [List<Int>], original: Melody, note_of: [Int?]) {
  proved require note_of.size == fitted.size
  proved require every at, taken in note_of {
    if taken == original.notes.size - 1 and fitted[at].size == 1 {
      fitted[at][0] == original.notes[original.notes.size - 1].pitches[0]
    }
  }

  claim if stays_within(original.notes, old fitted) { stays_within(original.notes, fitted) }
  claim keeps_all_but_ending(old fitted, fitted, note_of)
  claim every at, each in old fitted {
    if each.size > 0 { fitted[at].size > 0 }
  }

  claim if pairing.are_in_place(note_of, original.notes.size) { fitted == old fitted }
  claim every emphasis in 0..note_of.size {
    if climbs.borrows_climb(original, note_of, emphasis)
        and are_borrowed(old fitted, original.notes, note_of) {
      climbs.ascends(fitted)
        and fitted[emphasis].size == 1
        and original.notes[0].pitches[0] < fitted[emphasis][0]
    }
  }

  last = last_paired(note_of)
  if last == note_of.size - 1 { return }

  // Half of a final step stays where it was, so that the syllable still stands out.
  final_note = original.notes.size - 1
  if note_of[last] == final_note and fitted[last].size == 1 {
    rest_of_step = melody.step_to(original.notes, final_note) / 2
    if rest_of_step != 0 { fitted[last].insert(0, fitted[last][0] - rest_of_step) }
  }

  spec before = fitted
  for at in reverse last + 1..note_of.size {
    invariant if at == note_of.size or before[last].size == 1 { fitted == before }
    invariant if at < note_of.size and before[last].size == 2 {
      fitted[last] == [before[last][0]]
        and fitted[note_of.size - 1] == [before[last][1]]
        and every other in 0..note_of.size - 1 { other == last or fitted[other] == before[other] }
    }

    if fitted[last].size == 1 { return }
    fitted[at] = [fitted[last].remove(fitted[last].size - 1)]
  }
}

// Before the emphasis a gap stays level, which keeps the step onto the emphasis. After it, a gap
// moves evenly toward the next pitch.
fn fill_gaps(edit fitted: [List<Int>], original: Melody, emphasis: Size) {
  claim fitted.size == old fitted.size
  claim if emphasis < fitted.size and (old fitted)[emphasis].size > 0 {
    every at in 1..emphasis {
      if (old fitted)[at].size == 0 { stays_level(fitted[at - 1], fitted[at]) }
    }
  }

  claim if stays_within(original.notes, old fitted) { stays_within(original.notes, fitted) }
  claim every at, borrowed in old fitted {
    if borrowed.size > 0 { fitted[at] == borrowed }
  }

  claim if climbs.ascends(old fitted) and stays_within(original.notes, old fitted) {
    climbs.never_steps_down(fitted)
  }

  spec is_climb = climbs.ascends(fitted) and stays_within(original.notes, fitted)
  var from = melody.contour(original.notes).min() else panic("a melody has a pitch")
  var start = 0
  spec has_emphasis = emphasis < fitted.size and fitted[emphasis].size > 0
  for end in 0..fitted.size + 1 {
    invariant every at in end..fitted.size { fitted[at] == (old fitted)[at] }
    invariant start <= end and if 0 < start <= fitted.size { fitted[start - 1].last() == from }
    invariant if has_emphasis {
      every at in 1..min(start, emphasis) {
        if (old fitted)[at].size == 0 { stays_level(fitted[at - 1], fitted[at]) }
      }
    }

    invariant every at in start..end { (old fitted)[at].size == 0 }
    invariant if stays_within(original.notes, old fitted) {
      stays_within(original.notes, fitted) and melody.is_in_range(original.notes, from)
    }

    invariant if is_climb {
      (every at in 0..min(start, fitted.size) { fitted[at].size == 1 })
        and (every at in 1..min(start, fitted.size) { fitted[at - 1][0] <= fitted[at][0] })
        and every at in start..fitted.size {
          if (old fitted)[at].size == 1 { from <= (old fitted)[at][0] }
        }
    }

    if end < fitted.size and fitted[end].is_empty() { continue }
    to = if emphasis < end < fitted.size { fitted[end][0] } else { from }
    spec before = fitted
    for at in start..end {
      invariant every other in 0..fitted.size {
        if not (start <= other < at) { fitted[other] == before[other] }
      }

      invariant every done in start..at {
        fitted[done] == [part_way(from, to, done - start + 1, end - start + 1)]
      }

      fitted[at] = [part_way(from, to, at - start + 1, end - start + 1)]
    }

    if end < fitted.size { from = fitted[end][fitted[end].size - 1] }
    start = end + 1
  }
}

// Rounding down makes falls come early and rises late, as they do in speech.
fn part_way(from: Int, to: Int, step: Int, steps: Int) -> Int {
  claim if 0 < step < steps { min(from, to) <= result <= max(from, to) }
  claim if from <= to and steps > 0 { result >= from + ((to - from) * (step - 1)).floor_div(steps) }

  from + ((to - from) * step).floor_div(steps)
}
