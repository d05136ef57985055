import ./typed { main_of, marked_melody }

fn counts(sentence: Str) -> Bool { is_count(script.parse(sentence)) }

test "a count has three or more words, with a comma after each but the last" {
  expect counts(each("One, two, three!", "Red, green, blue, pink", "Twen-ty-one, -2, 1,000?"))
  expect not counts(each("One!", "One, two!", "Twen-ty, twen-ty-one!", "1,2,3"))
  expect not counts(each("One, two, and three!", "One two, three, four!", "One, two; three!"))
}

test "other marks may stand beside a count's commas, and its last word may have one" {
  expect counts(
    each("“One,” “two,” “three”", "One!, two , three", "One, ... two,… three", "1, 2, 3,")
  )
}

// Two stars mark each sentence's main emphasis.
fn spreads(said: Str, like: Str) -> Bool {
  sentence = script.parse(like)
  is_spread(marked_melody(said), sentence, main_of(sentence))
}

test "a count is spread if both sentences are counts with the emphasis in their last word" {
  good = each("1, 2, **3", "1, 2, 3, **sev-en", "1, 2, e-**lev-en")
  bad = each("1, **2, 3", "1, four-**teen, 3", "1, **2", "1, 2, and **3")
  expect spreads(good, "5, 6, 7, 8, **9") and spreads("5, 6, 7, 8, **9", good)
  expect not spreads(bad, good) and not spreads(good, bad)
}

fn steps(new_last: Size, pictured_last: Size) -> List<Int> {
  List.filled_by(new_last + 1, word => step_for(word, new_last, pictured_last))
}

expect steps(9, 4) == [0, 0, 0, 1, 1, 2, 2, 3, 3, 4]
expect steps(4, 4) == [0, 1, 2, 3, 4]
expect steps(2, 4) == [0, 2, 4]
