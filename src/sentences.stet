// Finds where a line's sentences end.
import unicode
import ./script { Syllable }

const titles: List<Text> = ["Mr", "Mrs", "Ms", "Dr"]

// Returns the index of each sentence's first syllable, and the index after its last.
pub fn ranges(line: [Syllable]) -> List<(Int, Int)> {
  claim cover(result, line.size)

  // A line is only parted between words, and only after one of the three marks.
  claim every (_, end) in result {
    end == line.size or (line[end].starts_word and has_stop(line[end - 1].closing))
  }

  var found = List<(Int, Int)>(), start = 0, word_start = 0
  for at in 0..line.size {
    invariant cover(found, start) and start <= at and (at < line.size or start == at)

    if line[at].starts_word { word_start = at }
    end = at + 1
    if end == line.size or ends_before(line[word_start..end], line[end]) {
      found.push((start, end))
      start = end
    }
  }

  found
}

pub fn split(take line: List<Syllable>) -> List<List<Syllable>> {
  // Every syllable is in one sentence, in order.
  claim result.flat_map(sentence => sentence) == line
  claim every sentence in result { sentence.size > 0 }
  claim if line.size > 0 { result.size > 0 and result[0][0] == line[0] }

  all = ranges(line)
  cut(line, all)
}

// Shares out a line's syllables or notes among its sentences, without copying them.
pub fn cut<T: Equal + Copy>(take items: List<T>, all: [(Int, Int)]) -> List<List<T>> {
  proved require cover(all, items.size)
  claim result.size == all.size
  claim every at, (start, end) in all { result[at] == items[start..end] }
  claim result.flat_map(part => part) == items

  spec whole = items
  var parts = List.filled_by(all.size, _ => List<T>()), rest = items
  for at, (start, _) in reverse all {
    invariant rest == whole[..if at == 0 { 0 } else { all[at - 1].1 }]
    invariant rest + parts[at..].flat_map(part => part) == whole

    parts[at] = rest.split_off(start)
  }

  parts
}

// Returns the index of each syllable's sentence.
pub fn by_syllable(all: [(Int, Int)]) -> List<Int> {
  proved require all.size > 0 and cover(all, all[all.size - 1].1)
  claim result.size == all[all.size - 1].1
  claim every index, (start, end) in all {
    every at in start..end { result[at] == index }
  }

  var found = List<Int>()
  for index, (start, end) in all {
    invariant found.size == if index == 0 { 0 } else { all[index - 1].1 }
    invariant every done in 0..index {
      all[done].1 <= found.size and every at in all[done].0..all[done].1 { found[at] == done }
    }

    found.grow_by(end - start, index)
  }

  found
}

// The ranges follow each other from 0 to `size`, and none is empty.
pub spec fn cover(all: [(Int, Int)], size: Int) -> Bool {
  (if all.size == 0 { size == 0 } else { all[0].0 == 0 and all[all.size - 1].1 == size })
    and every (start, end) in all { 0 <= start < end <= size }
    and every at in 1..all.size { all[at].0 == all[at - 1].1 }
}

fn ends_before(word: [Syllable], next: Syllable) -> Bool {
  closing = word[word.size - 1].closing
  if not next.starts_word or not has_stop(closing) { return false }
  if next.text.chars.first() is some(first) and unicode.is_lower(first) { return false }

  // A title's own full stop doesn't count, but a mark after it does.
  is_title = titles.has(word.map(syllable => syllable.text).join(""))
  not is_title or has_stop(closing.trim_prefix("."))
}

fn has_stop(closing: Str) -> Bool { closing.has('.') or closing.has('?') or closing.has('!') }

// `last` is a sentence's last syllable.
pub fn ends_question(last: Syllable) -> Bool { last.closing.has('?') }

pub fn is_question(sentence: [Syllable]) -> Bool {
  sentence.last() is some(last) and ends_question(last)
}

// Says which of a line's `count` sentences a message is about, unless there's only one.
pub fn about(message: Str, sentence: Int, count: Int) -> Text {
  if count == 1 { message } else { "sentence {sentence + 1}: {message}" }
}
