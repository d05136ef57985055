// Finding a picture's main emphasis.
import server/scenarios
import ../main { expect_printed, expect_refused }

test "a raised word has the emphasis, though it's typed in syllables" with scenarios {
  input = """
    say: Good morning to you!
    |      morn-ing
    |
    | Good          to you!
    like: Good *night to *you!

    say: Good morn-ing to you!
    |      morning
    |
    | Good         to you!

    say: A banana is here.
    |     na-na
    | A ba      is here.
    """
  stdout = """
    [1]Good [3]*morn-ing [1]to you! ↘
    [1]Good [3]*night [1]to you! ↘
    [1]Good [3]*morn-ing [1]to you! ↘
    [1]A ba-[2]*na-na [1]is here. ↘

    """
  expect_printed("--notation", input, stdout)
}

test "a word on one row is emphasized on its first syllable, unless another is stretched"
    with scenarios {
  input = """
    say: Tigers are big.
    | Ti-gers
    |
    |         are big.

    say: Tigers are big.
    | TI-GERS
    |
    |         are big.

    say: Giraffes are big.
    | Gi-raaaffes
    |
    |             are big.

    say: That is a cat.
    | That is a
    |           cat.
    """
  stdout = """
    [3]*Ti-gers [1]are big. ↘
    [3]*Ti-gers [1]are big. ↘
    [3]Gi-*raffes~~ [1]are big. ↘
    [2]That is a [1]*cat. ↘

    """
  expect_printed("--notation", input, stdout)
}

test "a star before a whole word goes to the syllable that the script stresses" with scenarios {
  input = """
    say: Is it a gi-*raffe?
    |         *giraffe?
    | Is it a
    """
  stdout = """
    Is it a gi-raffe?
      |         gi-*raffe?
      | Is it a
      [1]Is it a [2]gi-*raffe? ↗
      - Put the main emphasis on "gi-[raffe]".
      - Step up on "[gi]-raffe".
      - End on a rise.

    """
  expect_printed("", input, stdout)
}

test "a star before a whole word agrees with a ** on any of its syllables" with scenarios {
  input = "# animals\r\nsay: Is it a gi-**raffe?\r\n|         *giraffe?\r\n| Is it a\r\n"
  expect_printed("--notation", input, "[1]Is it a [2]gi-*raffe? ↗\n")
}

test "a star goes to the first stress that's typed with it, unless there's a **" with scenarios {
  input = """
    say: It's a gi-*raffe!
    |        *giraffe
    | It's a         ~!
    like: It's a *ti-ger!

    say: Is it a gi-*raffe?
    |         *gi-raffe?
    | Is it a

    say: An *al-li-*ga-tor?
    |    *alligator?
    | An

    say: A *kan-ga-**roo?
    |   *kangaroo?
    | A

    say: A ti-ger?
    |   *tiger?
    | A
    """
  stdout = """
    [1]It's a [2]gi-*raffe[1]! ↘
    [1]It's a [2]*ti-[1]ger! ↘
    [1]Is it a [2]*gi-raffe? ↗
    [1]An [2]*al-li-ga-tor? ↗
    [1]A [2]kan-ga-*roo? ↗
    [1]A [2]*ti-ger? ↗

    """
  expect_printed("--notation", input, stdout)
}

test "a line with two different main emphases is refused" with scenarios {
  expect_refused(
    "say: Is that a cat?\n|            *cat?\n|    *that\n| Is       a\n",
    "line 2: \"*cat?\" is marked for the main emphasis, but so is \"*that\" on line 3",
  )
  expect_refused(
    "say: Is **that a cat?\n|           *cat?\n| Is that a\n",
    "line 2: \"*cat?\" is marked for the main emphasis, but the ** on line 1 is on another syllable",
  )
  expect_refused(
    "say: Is **that a **cat?\n|           cat?\n| Is that a\n",
    "line 1: only one syllable can be marked with ** for the main emphasis",
  )
}

test "two stars in one sentence are still refused" with scenarios {
  expect_refused(
    "say: Look! Is that a cat?\n| *Look!            *cat?\n|           *that\n|        Is       a\n",
    "line 2: \"*cat?\" is marked for the main emphasis, but so is \"*that\" on line 3",
  )
}
