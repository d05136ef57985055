// Pairs a new sentence's syllables with the notes of the melody that it borrows. Pairs never cross,
// except where a count repeats a word, and whichever side is longer has some left over.
import ./counts
import ./glyphs
import ./melody { Melody, Note }
import ./script { Syllable }
import ./spans { Span }

type Side = before_emphasis | after_emphasis

// What a sentence has on one side of its main emphasis. `main_word` is the part of the emphasized
// word that's on this side, and `words` are the others.
data Half { all: Span, main_word: Span, words: List<Span> }

// Whether each syllable on this side of the emphasis is a word by itself.
spec fn Half.is_by_syllable(self) -> Bool {
  @main_word.start == @main_word.end
    and @words.size == @all.end - @all.start
    and every at, word in @words { word.start == @all.start + at and word.end == word.start + 1 }
}

// Its words are all on this side of the emphasis, and none is empty.
spec fn Half.holds_words(self) -> Bool {
  @all.start <= @main_word.start
    and @main_word.end <= @all.end
    and every word in @words { @all.start <= word.start < word.end <= @all.end }
}

fn half_of(sentence: [Syllable], emphasis: Size, side: Side) -> Half {
  claim if emphasis < sentence.size { result.holds_words() }
  claim if emphasis < sentence.size and every syllable in sentence { syllable.starts_word } {
    result.is_by_syllable()
  }

  words = script.words(sentence)
  main = words.count(word => word.end <= emphasis)
  prove if emphasis < sentence.size {
    every n in 0..words.size + 1 {
      words[..n].count(word => word.end <= emphasis) == min(n, script.word_of(sentence, emphasis))
    }
  }

  match side {
    :before_emphasis => Half {
      all: Span { start: 0, end: emphasis },
      main_word: Span { ..words[main], end: emphasis },
      words: copy words[..main],
    }
    :after_emphasis => Half {
      all: Span { start: emphasis + 1, end: sentence.size },
      main_word: Span { ..words[main], start: emphasis + 1 },
      words: copy words[main + 1..],
    }
  }
}

// Counts from the emphasized word outward.
fn Half.nearest_word(self, count: Int, side: Side) -> Span {
  @words[if side is :before_emphasis { @words.size - 1 - count } else { count }]
}

// The part of this side that's farther from the emphasis than `word` is.
fn Half.beyond(self, word: Span, side: Side) -> Span {
  match side {
    :before_emphasis => Span { ..@all, end: word.start }
    :after_emphasis => Span { ..@all, start: word.end }
  }
}

// Some of the new sentence's syllables, and the notes that they may take.
pub data SpanPair { notes: Span, syllables: Span }

pub data Pairs {
  note_of: List<Int?>,    // The index of the note that each syllable takes, if it's paired.
  words: List<SpanPair>,  // The words that pair up in order, other than the emphasized word.
  rest: SpanPair,         // The emphasized word, with any side of it where words don't pair up.
  is_spread: Bool,        // It's a spread count, so a pictured word may be repeated or skipped.
}

// Every word of a spread count. The last is the emphasized word.
pub fn Pairs.counted_words(self) -> List<SpanPair> {
  require @is_spread

  @words + [@rest]
}

// Returns the word that a syllable is in, if it's one of those that pair up in order.
pub fn Pairs.word_with(self, syllable: Int) -> SpanPair? {
  word = try @words.get(@words.partition_point(word => word.syllables.end <= syllable))
  if word.syllables.start <= syllable { word } else { none }
}

// Whether no pairs cross. A spread count may repeat words, so there each word is taken by itself.
pub fn Pairs.are_in_order(self, note_count: Int) -> Bool {
  if not @is_spread {
    return go_through(@note_of, Span { start: 0, end: note_count })
  }

  @counted_words()
    .all(word => go_through(@note_of[word.syllables.start..word.syllables.end], word.notes))
}

// Each paired syllable takes one of `notes`, and a later one than the syllable before it.
fn go_through(note_of: [Int?], notes: Span) -> Bool {
  var next = notes.start
  for taken in note_of {
    note = taken else continue
    if not (next <= note < notes.end) { return false }
    next = note + 1
  }

  true
}

// The pairs so far. `rest` starts as all of both sentences, and shrinks as words pair up.
type Pairing {
  notes: [Note],
  sentence: [Syllable],
  note_of: List<Int?>,
  words: List<SpanPair> = [],
  rest: SpanPair,
}

// Both sentences have the same number of words, all of one syllable, and every new word is
// stressed.
pub spec fn is_word_for_word(notes: [Note], sentence: [Syllable]) -> Bool {
  notes.size == sentence.size
    and every note in notes { note.syllable.starts_word }
    and every syllable in sentence { syllable.starts_word and syllable.stress is not :plain }
}

// Each syllable takes the note in its own place.
pub spec fn are_in_place(note_of: [Int?], note_count: Int) -> Bool {
  note_of.size == note_count and every at, taken in note_of { taken == at }
}

// Each syllable is in place, and in a spread count so is each word.
pub spec fn Pairs.is_in_place(self, note_count: Int) -> Bool {
  are_in_place(@note_of, note_count)
    and if @is_spread { start_in_place(@words + [@rest], note_count) }
}

pub spec fn start_in_place(words: [SpanPair], note_count: Int) -> Bool {
  words.size == note_count
    and every at, word in words { word.notes.start == at and word.syllables.start == at }
}

pub fn pair(original: Melody, sentence: [Syllable], emphasis: Size) -> Pairs {
  claim result.note_of.size == sentence.size
  claim if is_word_for_word(original.notes, sentence) and emphasis == original.emphasis {
    result.is_in_place(original.notes.size)
  }

  claim keeps_sides(result.note_of, original.emphasis, emphasis)
  claim result.is_spread == counts.is_spread(original, sentence, emphasis)
  claim if result.is_spread {
    counts.follows_steps(result.note_of, counts.said_in(original), sentence)
  }

  var pairing = Pairing {
    notes: original.notes,
    sentence,
    note_of: List.filled(sentence.size, none),
    rest: SpanPair {
      notes: Span { start: 0, end: original.notes.size },
      syllables: Span { start: 0, end: sentence.size },
    },
  }

  pairing.note_of[emphasis] = original.emphasis
  said = original.syllables()
  if counts.is_spread(original, sentence, emphasis) {
    pairing.spread(said, original.emphasis, emphasis)
    prove if is_word_for_word(original.notes, sentence) {
      are_in_place(pairing.note_of, sentence.size)
        and start_in_place(pairing.words + [pairing.rest], sentence.size)
    } by {
      steps_in_place(pairing.note_of, pairing.words + [pairing.rest], said, sentence)
    }

    return pairing.finish(is_spread: true)
  }

  for done, side in Side.all {
    invariant if is_word_for_word(original.notes, sentence) and emphasis == original.emphasis {
      every at, taken in pairing.note_of {
        if at == emphasis or (at < emphasis and done > 0) or done > 1 { taken == at }
      }
    }

    said_half = half_of(said, original.emphasis, side)
    pairing.pair_side(said_half, half_of(sentence, emphasis, side), side)
  }

  pairing.finish(is_spread: false)
}

fn Pairing.finish(take self, is_spread: Bool) -> Pairs {
  Pairs { note_of: @note_of, words: @words, rest: @rest, is_spread }
}

// Between counts of one size, whose words all have one syllable, each word takes its own place.
proof fn steps_in_place(
  note_of: [Int?],
  words: [SpanPair],
  said: [Syllable],
  sentence: [Syllable],
) {
  require said.size == sentence.size, script.last_word(sentence) > 0
  require every each in said { each.starts_word }
  require every each in sentence { each.starts_word }
  require counts.follows_steps(note_of, said, sentence), are_steps(words, said, sentence)
  claim are_in_place(note_of, sentence.size) and start_in_place(words, sentence.size)

  prove every at in 0..sentence.size {
    script.word_of(sentence, at) == at and script.word_of(said, at) == at
  }
}

// The two emphases are paired, and no pair crosses that one.
pub spec fn keeps_sides(note_of: [Int?], old_emphasis: Int, emphasis: Int) -> Bool {
  note_of.get(emphasis) == some(some(old_emphasis)) and every at, taken in note_of {
    if taken is some(note) {
      (note < old_emphasis) == (at < emphasis) and (note > old_emphasis) == (at > emphasis)
    }
  }
}

// A count's words pair up in order, but a pictured word may be repeated or skipped. It's paired
// afresh each time, so that its accent is always where it was drawn.
fn Pairing.spread(edit self, said: [Syllable], old_emphasis: Size, emphasis: Size) {
  proved require counts.leads_to(said, old_emphasis), counts.leads_to(@sentence, emphasis)
  proved require @note_of.size == @sentence.size, keeps_sides(@note_of, old_emphasis, emphasis)
  proved require every at, taken in @note_of { at == emphasis or taken is none }
  proved require @words.size == 0
  claim counts.follows_steps(@note_of, said, old @sentence)
  claim keeps_sides(@note_of, old_emphasis, emphasis)
  claim are_steps(@words + [@rest], said, old @sentence)

  said_words = script.words(said)
  like = script.words(@sentence)
  for at, word in like {
    invariant @note_of.size == @sentence.size and keeps_sides(@note_of, old_emphasis, emphasis)
    invariant counts.stays_on_steps(@note_of, said, @sentence)
    invariant every done in 0..at { counts.is_paired(@note_of, @sentence, done) }
    invariant @words.size == min(at, like.size - 1)
    invariant every done, each in @words { is_step(each, done, said, @sentence) }
    invariant if at == like.size { is_step(@rest, at - 1, said, @sentence) }

    source = said_words[counts.step_for(at, like.size - 1, said_words.size - 1)]
    if word.end <= emphasis {
      @words.push(SpanPair { notes: source, syllables: word })
      @pair_word(source, word, :before_emphasis)
    } else {
      @rest = SpanPair { notes: source, syllables: word }
      @pair_syllables(
        Span { ..source, end: old_emphasis },
        Span { ..word, end: emphasis },
        :before_emphasis,
      )
      @pair_syllables(
        Span { ..source, start: old_emphasis + 1 },
        Span { ..word, start: emphasis + 1 },
        :after_emphasis,
      )
    }
  }
}

// There's a pair for each new word, with the pictured word that the rule gives it.
spec fn are_steps(words: [SpanPair], said: [Syllable], sentence: [Syllable]) -> Bool {
  words.size == script.last_word(sentence) + 1
    and every at, word in words { is_step(word, at, said, sentence) }
}

spec fn is_step(word: SpanPair, at: Int, said: [Syllable], sentence: [Syllable]) -> Bool {
  script.word_of(sentence, word.syllables.start) == at
    and script.word_of(said, word.notes.start)
      == counts.step(at, script.last_word(sentence), script.last_word(said))
}

// Only `syllables` are newly paired, and only with `notes`.
spec fn Pairing.has_only_paired(self, notes: Span, syllables: Span, before: [Int?]) -> Bool {
  @note_of.size == before.size and every at, taken in @note_of {
    taken == before[at]
      or (syllables.start <= at < syllables.end
        and taken is some(note)
        and notes.start <= note < notes.end)
  }
}

fn Pairing.pair_side(edit self, said: Half, like: Half, side: Side) {
  proved require said.holds_words(), like.holds_words()
  claim @has_only_paired(said.all, like.all, old @note_of)
  claim @notes == old @notes and @sentence == old @sentence and @note_of.size == old @note_of.size
  claim if is_word_for_word(@notes, @sentence) and are_alike(said, like) {
    @has_put_in_place(like.all, old @note_of)
  }

  if said.words.size == like.words.size and not @misplaces_accent(said.words, like.words) {
    @pair_in_order(said, like, side)
  } else {
    @pair_unevenly(said, like, side)
  }
}

spec fn are_alike(said: Half, like: Half) -> Bool {
  said.is_by_syllable() and like.is_by_syllable() and said.all == like.all
}

// Each syllable of `span` has the note in its own place, and the others are paired as `before`.
spec fn Pairing.has_put_in_place(self, span: Span, before: [Int?]) -> Bool {
  @note_of.size == before.size and every at, taken in @note_of {
    if span.start <= at < span.end { taken == at } else { taken == before[at] }
  }
}

fn Pairing.pair_in_order(edit self, said: Half, like: Half, side: Side) {
  proved require said.holds_words(), like.holds_words()
  claim @has_only_paired(said.all, like.all, old @note_of)
  claim if are_alike(said, like) { @has_put_in_place(like.all, old @note_of) }

  @pair_syllables(said.main_word, like.main_word, side)
  for at, word in like.words {
    invariant if are_alike(said, like) {
      @has_put_in_place(Span { ..like.all, end: like.all.start + at }, old @note_of)
    }

    @pair_word(said.words[at], word, side)
    @words.push(SpanPair { notes: said.words[at], syllables: word })
  }

  match side {
    :before_emphasis => {
      @rest.notes.start = said.main_word.start
      @rest.syllables.start = like.main_word.start
    }
    :after_emphasis => {
      @rest.notes.end = said.main_word.end
      @rest.syllables.end = like.main_word.end
    }
  }
}

// Words that both sentences share next to the emphasized word keep their notes, and the rest of the
// side is paired by syllables.
fn Pairing.pair_unevenly(edit self, said: Half, like: Half, side: Side) {
  proved require said.holds_words(), like.holds_words()
  claim @has_only_paired(said.all, like.all, old @note_of)

  var notes = said.all, syllables = like.all
  for count in 0..min(said.words.size, like.words.size) {
    invariant said.all.start <= notes.start and notes.end <= said.all.end
    invariant like.all.start <= syllables.start and syllables.end <= like.all.end

    old_word = said.nearest_word(count, side)
    word = like.nearest_word(count, side)
    if not @is_same_word(old_word, word) { break }

    // A shared word cuts the emphasized word off from the rest of the side.
    if count == 0 { @pair_syllables(said.main_word, like.main_word, side) }
    @pair_word(old_word, word, side)
    notes = said.beyond(old_word, side)
    syllables = like.beyond(word, side)
  }

  @pair_syllables(notes, syllables, side)
}

// Whether pairing in order would put the highest accent on a word with no stress, though another
// word has one.
fn Pairing.misplaces_accent(self, said: [Span], like: [Span]) -> Bool {
  require said.size == like.size
  claim if every word in like { word.start < word.end }
      and every syllable in @sentence { syllable.stress is not :plain } {
    not result
  }

  if like.all(word => @first_stress_in(word) is none) { return false }
  accent = @highest_accent_in(Span { start: said[0].start, end: said[said.size - 1].end })
    else return false
  @first_stress_in(like[said.count(word => word.end <= accent)]) is none
}

// Fits one word's notes inside another word. A word that's repeated keeps them as they were drawn.
fn Pairing.pair_word(edit self, notes: Span, word: Span, side: Side) {
  claim if notes == word and word.end == word.start + 1 { @has_put_in_place(word, old @note_of) }
  claim if notes.start < notes.end and word.start < word.end {
    @has_only_paired(notes, word, old @note_of)
  }

  claim if notes.start < notes.end and 0 <= word.start < word.end <= @note_of.size {
    any at in word.start..word.end { @note_of[at] is not none }
  }

  if @has_same_syllables(notes, word) {
    @pair_from_start(notes, word)
    return
  }

  stressed = @first_stress_in(word)
  if @highest_accent_in(notes) is some(accent) {
    same_place = min(word.start + accent - notes.start, word.end - 1)
    @pair_around(accent, notes, stressed else same_place, word)
    return
  }

  // With no accent to place, the notes only move as far as they must to reach the stress.
  stress = stressed else word.start
  match side {
    :before_emphasis =>
      @pair_from_start(notes, Span { ..word, start: max(word.start, stress + 1 - notes.size()) })
    :after_emphasis =>
      @pair_from_end(notes, Span { ..word, end: min(word.end, stress + notes.size()) })
  }
}

// Syllables that both sentences share at either end keep their notes. Between those, the melody's
// highest accent goes to the first stressed syllable, and the rest pair up from the outside in.
fn Pairing.pair_syllables(edit self, all_notes: Span, all_syllables: Span, side: Side) {
  claim if all_syllables.start == all_syllables.end { @note_of == old @note_of }
  claim @has_only_paired(all_notes, all_syllables, old @note_of)

  var notes = all_notes, syllables = all_syllables
  while notes.size() > 0 and syllables.size() > 0 and @is_same(notes.start, syllables.start) {
    @note_of[syllables.start] = notes.start
    notes.start += 1
    syllables.start += 1
  }

  while notes.size() > 0 and syllables.size() > 0 and @is_same(notes.end - 1, syllables.end - 1) {
    notes.end -= 1
    syllables.end -= 1
    @note_of[syllables.end] = notes.end
  }

  if @highest_accent_in(notes) is some(accent) and @first_stress_in(syllables) is some(stressed) {
    @pair_around(accent, notes, stressed, syllables)
    return
  }

  match side {
    :before_emphasis => @pair_from_start(notes, syllables)
    :after_emphasis => @pair_from_end(notes, syllables)
  }
}

fn Pairing.is_same(self, note: Int, syllable: Int) -> Bool {
  glyphs.key(@notes[note].syllable.text) == glyphs.key(@sentence[syllable].text)
}

fn Pairing.is_same_word(self, notes: Span, word: Span) -> Bool {
  said = @notes[notes.start..notes.end].map(note => note.syllable)
  script.word_key(said) == script.word_key(@sentence[word.start..word.end])
}

fn Pairing.has_same_syllables(self, notes: Span, word: Span) -> Bool {
  if notes.size() != word.size() { return false }
  for offset in 0..word.size() {
    if not @is_same(notes.start + offset, word.start + offset) { return false }
  }

  true
}

// Returns the highest accent, and the first among equals.
fn Pairing.highest_accent_in(self, span: Span) -> Int? {
  claim if result is some(at) { span.start <= at < span.end }

  span.indexes().filter(at => melody.is_accent(@notes, at)).max_by(at => @notes[at].first_pitch())
}

fn Pairing.first_stress_in(self, span: Span) -> Int? {
  span.start
    + try @sentence[span.start..span.end].find_where(syllable => syllable.stress is not :plain)
}

fn Pairing.pair_around(edit self, accent: Int, notes: Span, stressed: Int, syllables: Span) {
  @note_of[stressed] = accent
  @pair_from_start(Span { ..notes, end: accent }, Span { ..syllables, end: stressed })
  @pair_from_end(Span { ..notes, start: accent + 1 }, Span { ..syllables, start: stressed + 1 })
}

fn Pairing.pair_from_start(edit self, notes: Span, syllables: Span) {
  claim @note_of.size == old @note_of.size
  claim every at, taken in @note_of {
    offset = at - syllables.start
    if 0 <= offset and at < syllables.end and notes.start + offset < notes.end {
      taken == notes.start + offset
    } else {
      taken == (old @note_of)[at]
    }
  }

  for offset in 0..min(notes.size(), syllables.size()) {
    @note_of[syllables.start + offset] = notes.start + offset
  }
}

fn Pairing.pair_from_end(edit self, notes: Span, syllables: Span) {
  claim @note_of.size == old @note_of.size
  claim every at, taken in @note_of {
    offset = syllables.end - at
    if 0 < offset and syllables.start <= at and notes.start <= notes.end - offset {
      taken == notes.end - offset
    } else {
      taken == (old @note_of)[at]
    }
  }

  for offset in 1..=min(notes.size(), syllables.size()) {
    @note_of[syllables.end - offset] = notes.end - offset
  }
}
