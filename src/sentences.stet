// Finds where a line's sentences end.
import unicode
import ./script { Syllable }
import ./spans { Span }

const titles: List<Text> = ["Mr", "Mrs", "Ms", "Dr"]

// Returns the span of syllables that each sentence has.
pub fn find(line: [Syllable]) -> List<Span> {
  claim cover(result, line.size)

  // A line is only parted between words, and only after one of the three marks.
  claim every span in result {
    span.end == line.size or (line[span.end].starts_word and has_stop(line[span.end - 1].closing))
  }

  var found = List<Span>(), start = 0, word_start = 0
  for at in 0..line.size {
    invariant cover(found, start) and start <= at and (at < line.size or start == at)

    if line[at].starts_word { word_start = at }
    end = at + 1
    if end == line.size or ends_before(line[word_start..end], line[end]) {
      found.push(Span { start, end })
      start = end
    }
  }

  found
}

pub fn split(take line: List<Syllable>) -> List<List<Syllable>> {
  // Every syllable is in one sentence, in order.
  claim result.flat_map(sentence => sentence) == line
  claim every sentence in result { sentence.size > 0 }
  claim if line.size > 0 { result.size > 0 and result[0][0] == line[0] }

  all = find(line)
  cut(line, all)
}

// Shares out a line's syllables or notes among its sentences, without copying them.
pub fn cut<T: Equal + Copy>(take items: List<T>, all: [Span]) -> List<List<T>> {
  proved require cover(all, items.size)
  claim result.size == all.size
  claim every at, span in all { result[at] == items[span.start..span.end] }
  claim result.flat_map(part => part) == items

  spec whole = items
  var parts = List.filled_by(all.size, _ => List<T>()), rest = items
  for at, span in reverse all {
    invariant rest == whole[..if at == 0 { 0 } else { all[at - 1].end }]
    invariant rest + parts[at..].flat_map(part => part) == whole

    parts[at] = rest.split_off(span.start)
  }

  parts
}

// Returns the index of each syllable's sentence.
pub fn by_syllable(all: [Span]) -> List<Int> {
  proved require all.size > 0 and cover(all, all[all.size - 1].end)
  claim result.size == all[all.size - 1].end
  claim every index, span in all {
    every at in span.start..span.end { result[at] == index }
  }

  var found = List<Int>()
  for index, span in all {
    invariant found.size == if index == 0 { 0 } else { all[index - 1].end }
    invariant every done in 0..index {
      all[done].end <= found.size
        and every at in all[done].start..all[done].end { found[at] == done }
    }

    found.grow_by(span.size(), index)
  }

  found
}

// The spans follow each other from 0 to `size`, and none is empty.
pub spec fn cover(all: [Span], size: Int) -> Bool {
  (if all.size == 0 { size == 0 } else { all[0].start == 0 and all[all.size - 1].end == size })
    and every span in all { 0 <= span.start < span.end <= size }
    and every at in 1..all.size { all[at].start == all[at - 1].end }
}

fn ends_before(word: [Syllable], next: Syllable) -> Bool {
  closing = word[word.size - 1].closing
  if not next.starts_word or not has_stop(closing) { return false }
  if next.text.chars.first() is some(first) and unicode.is_lower(first) { return false }

  // A title's own full stop doesn't count, but a mark after it does.
  is_title = titles.has(script.spelling(word))
  not is_title or has_stop(closing.trim_prefix("."))
}

fn has_stop(closing: Str) -> Bool { closing.has('.') or closing.has('?') or closing.has('!') }

// `last` is a sentence's last syllable.
pub fn ends_question(last: Syllable) -> Bool { last.closing.has('?') }

pub fn is_question(sentence: [Syllable]) -> Bool {
  sentence.last() is some(last) and ends_question(last)
}

// Says which of a line's `count` sentences a message is about, unless there's only one.
pub fn about(message: Str, sentence: Int, count: Int) -> Text {
  if count == 1 { message } else { "sentence {sentence + 1}: {message}" }
}
