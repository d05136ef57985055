// Picks out what an actor has to be told about a melody, apart from its emphasis and its ending.
import ./melody { Note, Pause }

// `at` is the index of the note that it's about, or of the first of them.
pub data Cue { at: Int, action: Action }

pub type Action =
  | pause(Pause)
  | steps(count: Int, first_step: Int)  // This many notes in a row step in the same direction.
  | hold(place: Int, beats: Int)        // `place` is an index into the note's pitches.
  | slide(from: Int, to: Int)           // So are these, and no pitch between them is held.

pub fn find(notes: [Note]) -> List<Cue> {
  // The actor is never told to do something that the melody doesn't do.
  claim every cue in result { is_true(cue, notes) }

  // No pause, step, stretch or slide is left out.
  claim every at in 0..notes.size { is_told(notes, at, result) }

  // Each is told once, in the order that it's said.
  claim are_in_order(result)

  var found = List<Cue>(), run_end = 0
  for at, note in notes {
    invariant every cue in found {
      is_true(cue, notes)
        and cue.at < at
        and if cue.action is :steps(count, _) { cue.at + count <= run_end }
    }

    invariant if at < run_end {
      any cue in found { cue.action is :steps(count, _) and cue.at + count == run_end }
    }

    if note.pause is not :no_pause { found.push(Cue { at, action: :pause(note.pause) }) }

    step = melody.step_to(notes, at)
    if step != 0 and at >= run_end {
      run_end = end_of_run(notes, at)
      found.push(Cue { at, action: :steps(run_end - at, step) })
    }

    found.append(holds_and_slides(notes, at))
  }

  found
}

// Slides with no beat between them get one cue.
fn holds_and_slides(notes: [Note], at: Int) -> List<Cue> {
  claim every cue in result {
    cue.at == at and cue.action is :hold(_, _) | :slide(_, _) and is_true(cue, notes)
  }

  claim every place in 0..notes[at].pitches.size { is_place_told(notes[at], at, place, result) }
  claim are_in_order(result)

  note = notes[at]
  var found = List<Cue>(), from = 0
  for place, beats in note.beats {
    invariant 0 <= from <= max(place - 1, 0)
      and (from == 0 or note.beats[from] > 0 or from == note.beats.size - 1)
    invariant every between in from + 1..place { note.beats[between] == 0 }
    invariant every cue in found {
      cue.at == at
        and cue.action is :hold(_, _) | :slide(_, _)
        and is_true(cue, notes)
        and turn(cue.action) <= 2 + 2 * from
        and place > 0
    }

    invariant every done in 0..min(from + 1, place) { is_place_told(note, at, done, found) }

    if place > 0 and (beats > 0 or place == note.beats.size - 1) {
      found.push(Cue { at, action: :slide(from, place) })
      from = place
    }

    if beats > 0 { found.push(Cue { at, action: :hold(place, beats) }) }
  }

  found
}

// Steps in one direction get one cue, unless a pause or a slide comes between them.
fn end_of_run(notes: [Note], start: Int) -> Int {
  claim if 0 <= start < notes.size {
    start < result <= notes.size
      and every at in start..result { rise_to(notes, at).sign() == rise_to(notes, start).sign() }
  }

  sign = melody.step_to(notes, start).sign()
  for at in start + 1..notes.size {
    is_interrupted = notes[at].pause is not :no_pause or notes[at - 1].pitches.size > 1
    if is_interrupted or melody.step_to(notes, at).sign() != sign { return at }
  }

  notes.size
}

// This is written apart from melody.step_to, so that a slip there can't hide one here.
spec fn rise_to(notes: [Note], at: Int) -> Int {
  if not (0 < at < notes.size) { return 0 }
  before = notes[at - 1].pitches
  notes[at].pitches[0] - before[before.size - 1]
}

spec fn is_true(cue: Cue, notes: [Note]) -> Bool {
  note = notes.get(cue.at) else return false
  match cue.action {
    :pause(length) => length is not :no_pause and length == note.pause
    :steps(count, first_step) => first_step != 0
      and first_step == rise_to(notes, cue.at)
      and count > 0
      and every at in cue.at..cue.at + count {
        if first_step > 0 { rise_to(notes, at) > 0 } else { rise_to(notes, at) < 0 }
      }
    :hold(place, beats) => beats > 0 and note.beats.get(place) == beats
    :slide(from, to) => 0 <= from < to < note.pitches.size
      and (from == 0 or note.beats[from] > 0)
      and (to == note.pitches.size - 1 or note.beats[to] > 0)
      and every place in from + 1..to { note.beats[place] == 0 }
  }
}

spec fn is_told(notes: [Note], at: Int, told: [Cue]) -> Bool {
  note = notes.get(at) else return false
  (note.pause is :no_pause or any cue in told { cue.at == at and cue.action is :pause(_) })
    and (rise_to(notes, at) == 0 or any cue in told {
      cue.action is :steps(count, _) and cue.at <= at < cue.at + count
    })
    and every place in 0..note.pitches.size { is_place_told(note, at, place, told) }
}

// Whether the slide to one of a note's pitches is told, and so are the beats on it.
spec fn is_place_told(note: Note, at: Int, place: Int, told: [Cue]) -> Bool {
  beats = note.beats.get(place) else return false
  (place == 0 or any cue in told {
    cue.at == at and cue.action is :slide(from, to) and from < place <= to
  })
    and (beats == 0 or any cue in told {
      cue.at == at and cue.action is :hold(held, _) and held == place
    })
}

spec fn are_in_order(told: [Cue]) -> Bool {
  every later in 0..told.size {
    every earlier in 0..later { comes_before(told[earlier], told[later]) }
  }
}

spec fn comes_before(earlier: Cue, later: Cue) -> Bool {
  if earlier.action is :steps(count, _) and later.action is :steps(_, _) {
    return earlier.at + count <= later.at
  }

  earlier.at < later.at or (earlier.at == later.at and turn(earlier.action) < turn(later.action))
}

spec fn turn(action: Action) -> Int {
  match action {
    :pause(_) => 0
    :steps(_, _) => 1
    :hold(place, _) => 2 + 2 * place
    :slide(from, _) => 3 + 2 * from
  }
}
