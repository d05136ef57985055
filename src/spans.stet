// A run of items in a list, such as the syllables of a word or the notes of a sentence.

// `start` is the index of the first item, and `end` is the index after the last.
pub data Span { start: Int, end: Int }

pub fn Span.size(self) -> Int { @end - @start }

pub fn Span.indexes(self) -> List<Int> { List.filled_by(@size(), offset => @start + offset) }
