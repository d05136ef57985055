// Counts, which climb word by word and may be spread.
import server/scenarios
import ../main { expect_printed }

test "a counting line keeps climbing" with scenarios {
  input = """
    say: One, two, three, four, five!
    |                        five!
    |                  four,
    |           three,
    |      two,
    | One,
    like: *Two, *four, *six, *eight, *ten!
    like: *Six, *sev-en, *eight, *nine, *ten!
    """
  stdout = """
    [1]One, [2]two, [3]three, [4]four, [5]*five! ↗
    [1]Two, [2]four, [3]six, [4]eight, [5]*ten! ↗
    [1]Six, [2]sev-en, [3]eight, [4]nine, [5]*ten! ↗

    """
  expect_printed("--notation", input, stdout)
}

test "a carried count has the same picture and notes" with scenarios {
  input = """
    say: One, two, three!
    |           *three!
    |      two,
    | One,
    like: *Four, *five, *six!
    """
  stdout = """
    One, two, three!
      |           *three!
      |      two,
      | One,
      [1]One, [2]two, [3]*three! ↗
      - Put the main emphasis on "three".
      - Climb through "two three".
      - End on a rise.

    Four, five, six!  (like "One, two, three!")
      |             *six!
      |       five,
      | Four,
      [1]Four, [2]five, [3]*six! ↗
      - Put the main emphasis on "six".
      - Climb through "five six".
      - End on a rise.

    """
  expect_printed("", input, stdout)
}

test "a count after the emphasis keeps climbing" with scenarios {
  input = """
    say: Count one, two, three!
    | *Count
    |                  three!
    |             two,
    |        one,
    like: **Say *four, *five, *six!
    """
  stdout = """
    [4]*Count [1]one, [2]two, [3]three! ↗
    [4]*Say [1]four, [2]five, [3]six! ↗

    """
  expect_printed("--notation", input, stdout)
}

test "a climb is spread over a longer count" with scenarios {
  input = """
    say: One, two, three, four, five!
    |                        *five!
    |                  four,
    |           three,
    |      two,
    | One,
    like: *One, *two, *three, *four, *five, *six, *sev-en, *eight, *nine, *ten!
    like: *Six, *sev-en, *eight, *nine, *ten, e-*lev-en!
    """
  stdout = """
    [1]One, [2]two, [3]three, [4]four, [5]*five! ↗
    [1]One, two, three, [2]four, five, [3]six, sev-en, [4]eight, nine, [5]*ten! ↗
    [1]Six, sev-en, [2]eight, [3]nine, [4]ten, e-[5]*lev-en! ↗

    """
  expect_printed("--notation", input, stdout)
}

test "a climb is spread over a shorter count, and over longer words" with scenarios {
  input = """
    say: One, two, three, four, five!
    |                        *five!
    |                  four,
    |           three,
    |      two,
    | One,
    like: *One, *two, *three!
    like: *Two, *three, *four, *five, *six!
    like: *Eight-*een, *nine-*teen, *twen-ty, *twen-ty-*one!
    """
  stdout = """
    [1]One, [2]two, [3]three, [4]four, [5]*five! ↗
    [1]One, [3]two, [5]*three! ↗
    [1]Two, [2]three, [3]four, [4]five, [5]*six! ↗
    [1]Eight-een, [2]nine-teen, [3]twen-ty, twen-ty-[5]*one! ↗

    """
  expect_printed("--notation", input, stdout)
}

test "a countdown keeps its pause and its slide for the last word" with scenarios {
  input = """
    say: Three, two, one, go!
    |                      *go~~
    | Three,
    |        two,
    |             one, ...      ~!
    like: *Five, *four, *three, *two, *one, *go!
    like: *Three, *two, *one, *jump!
    """
  stdout = """
    [3]Three, [2]two, [1]one, ... [4]*go~~[1]! ↘
    [3]Five, four, [2]three, two, [1]one, ... [4]*go~~[1]! ↘
    [3]Three, [2]two, [1]one, ... [4]*jump~~[1]! ↘

    """
  expect_printed("--notation", input, stdout)
}

test "a word that repeats the first takes the pause before the second" with scenarios {
  input = """
    say: One, two, three!
    |                    *three!
    |           two, ...
    | One~, ...
    like: *Two, *four, *six, *eight, *ten!
    """
  stdout = """
    One, two, three!
      |                    *three!
      |           two, ...
      | One~, ...
      [1]One~, ... [2]two, ... [3]*three! ↗
      - Put the main emphasis on "three".
      - Stretch "One" by 1 beat.
      - Pause before "two".
      - Step up on "two".
      - Pause before "three".
      - Step up on "three".
      - End on a rise.

    Two, four, six, eight, ten!  (like "One, two, three!")
      |                                          *ten!
      |                      six, ... eight, ...
      | Two~, ... four~, ...
      [1]Two~, ... four~, ... [2]six, ... eight, ... [3]*ten! ↗
      - Put the main emphasis on "ten".
      - Stretch "Two" by 1 beat.
      - Pause before "four".
      - Stretch "four" by 1 beat.
      - Pause before "six".
      - Step up on "six".
      - Pause before "eight".
      - Pause before "ten".
      - Step up on "ten".
      - End on a rise.

    """
  expect_printed("", input, stdout)
}

test "a count is spread after another sentence" with scenarios {
  input = """
    say: Count with me! One, two, three!
    | *Count                           *three!
    |        with                 two,
    |             me! ...... One,
    like: *Hop with me! *One, *two, *three, *four, *five!
    """
  stdout = """
    [3]*Count [2]with [1]me! ↘ ...... [1]One, [2]two, [3]*three! ↗
    [3]*Hop [2]with [1]me! ↘ ...... [1]One, two, [2]three, four, [3]*five! ↗

    """
  expect_printed("--notation", input, stdout)
}

test "a count is only spread if both are counts that lead to their last word" with scenarios {
  input = """
    say: One, two, three, four, five!
    |                        *five!
    |                  four,
    |           three,
    |      two,
    | One,
    like: *One, *two, **three, *four, *five, *six!
    like: *One, *two, *three, *four, *five, and *six!
    say: Red, green, blue!
    | *Red,
    |       green,
    |              blue!
    like: *Pink, *black, *white, *brown, *gray!
    """
  stdout = """
    [1]One, [2]two, [3]three, [4]four, [5]*five! ↗
    [1]One, [2]two, [5]*three, four, five, six! ↗
    [1]One, [2]two, [3]three, [4]four, [5]*five, and six! ↗
    [3]*Red, [2]green, [1]blue! ↘
    [3]*Pink, [2]black, white, brown, [1]gray! ↘

    """
  expect_printed("--notation", input, stdout)
}

test "a count's opening peak is an accent" with scenarios {
  input = """
    say: Seven, six, five!
    | Sev-en,
    |         six,
    |              *five!
    like: Thir-*teen, *twelve, e-*lev-en, *ten, *nine!
    """
  stdout = """
    [3]Sev-en, [2]six, [1]*five! ↘
    [1]Thir-[3]teen, twelve, e-[2]lev-en, ten, [1]*nine! ↘

    """
  expect_printed("--notation", input, stdout)
}

test "a word's pauses are repeated with it, and skipped with it" with scenarios {
  input = """
    say: Sixteen, ten, go!
    |         teen,      *go!
    | Six-...       ten,
    like: Fif-*teen, *ten, nine-*teen, *two, *one, *go!

    say: Red, green, blue, go!
    |      green~~,
    | Red,                    *go!
    |               ... blue,
    like: *Pink, *gray, *jump!
    """
  stdout = """
    [1]Six-... [2]teen, [1]ten, [2]*go! ↗
    [1]Fif-... [2]teen, ten, [1]nine-... [2]teen, [1]two, one, [2]*go! ↗
    [2]Red, [3]green~~, ... [1]blue, [2]*go! ↗
    [2]Pink, [1]gray~~, [2]*jump! ↗

    """
  expect_printed("--notation", input, stdout)
}
