// Chooses the pictured sentence whose melody each sentence of a new line takes.

// Each list says which of a line's sentences are questions. Returns the index of each new
// sentence's partner, or none where the picture has no sentence of its kind.
pub fn choose(pictured: [Bool], new: [Bool]) -> List<Int?> {
  claim result.size == new.size
  claim every at, partner in result { is_partner(partner, pictured, new[at], at, new.size) }

  questions = places_of(true, pictured)
  others = places_of(false, pictured)
  List.filled_by(new.size, at => {
    if new.size == pictured.size { return at }
    if at == new.size - 1 { return pictured.size - 1 }
    if new[at] { nearest(questions, at) } else { nearest(others, at) }
  })
}

// The rule for the sentence at `at` in a line of `count`. It doesn't look at that line's others.
pub spec fn is_partner(
  partner: Int?,
  pictured: [Bool],
  is_question: Bool,
  at: Int,
  count: Int,
) -> Bool {
  if count == pictured.size { return partner == at }
  if at == count - 1 { return partner == pictured.size - 1 }
  chosen = partner else return not pictured.has(is_question)
  pictured.get(chosen) == is_question and every other, kind in pictured {
    if kind == is_question { is_as_near(chosen, other, at) }
  }
}

// The earlier place wins a tie.
spec fn is_as_near(place: Int, other: Int, to: Int) -> Bool {
  (place - to).abs() < (other - to).abs()
    or ((place - to).abs() == (other - to).abs() and place <= other)
}

fn places_of(is_question: Bool, pictured: [Bool]) -> List<Int> {
  claim result.is_sorted()
  claim every place in result { pictured.get(place) == is_question }
  claim every at, kind in pictured {
    if kind == is_question { result.has(at) }
  }

  var places = List<Int>()
  for at, kind in pictured {
    if kind == is_question { places.push(at) }
  }

  places
}

fn nearest(places: [Int], to: Int) -> Int? {
  proved require places.is_sorted()
  claim (result is none) == (places.size == 0)
  claim if result is some(chosen) {
    places.has(chosen) and every other in places { is_as_near(chosen, other, to) }
  }

  split = places.partition_point(place => place < to)
  after = places.get(split) else return places.last()
  before = places.get(split - 1) else return after
  if to - before <= after - to { before } else { after }
}
