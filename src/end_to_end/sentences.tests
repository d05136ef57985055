// Lines of several sentences: where each ends, and which is its partner.
import server/scenarios
import ../main { expect_printed, expect_refused }

test "a title, an ellipsis, a decimal point or a quotation doesn't end a sentence" with scenarios {
  input = """
    say: Is it Mr. Bear?
    |           *Bear?
    | Is it Mr.
    like: Is it Dr. *Fox?
    like: *Hmm... Is it **3.5?
    like: Is "*Moo!" a **word?
    """
  stdout = """
    [1]Is it Mr. [2]*Bear? ↗
    [1]Is it Dr. [2]*Fox? ↗
    [1]Hmm ... Is it [2]*3.5? ↗
    [1]Is Moo! a [2]*word? ↗

    """
  expect_printed("--notation", input, stdout)
}

test "a full stop before an ellipsis is printed, and spaced dots are one ellipsis" with scenarios {
  input = """
    say: That is a cat. ... Can you say it?
    |           *cat                    it?
    | That is a                    *say
    |               ~. ... Can you
    like: That is a *dog. … Can you *say it?
    say: It is. . . Max!
    |           *Max!
    | It is ...
    """
  stdout = """
    [2]That is a [3]*cat[1]. ↘ ... [1]Can you [2]*say [3]it? ↗
    [2]That is a [3]*dog[1]. ↘ ... [1]Can you [2]*say [3]it? ↗
    [1]It is ... [2]*Max! ↗

    """
  expect_printed("--notation", input, stdout)
}

test "dots with a quote or bracket between them aren't one ellipsis" with scenarios {
  input = """
    say: Get up at 7 (a.m.). Can you?
    |     *up              *you?
    | Get     at 7 a.m. Can
    like: Get *toys (cars, etc.). Can *you?

    say: A cat. Say cat.
    |   *cat.    *cat.
    | A       Say
    like: A "*dog.". Say *dog.
    like: "A *dog." ... Say *dog.
    like: A *dog. "... Say *dog."
    like: (A *dog...) Say **dog.
    """
  stdout = """
    [1]Get [2]*up [1]at 7 a.m. ↘ [1]Can [2]*you? ↗
    [1]Get [2]*toys [1]cars, etc. ↘ [1]Can [2]*you? ↗
    [1]A [2]*cat. ↗ [1]Say [2]*cat. ↗
    [1]A [2]*dog. ↗ [1]Say [2]*dog. ↗
    [1]A [2]*dog. ↗ ... [1]Say [2]*dog. ↗
    [1]A [2]*dog. ↗ ... [1]Say [2]*dog. ↗
    [1]A dog ... Say [2]*dog. ↗

    """
  expect_printed("--notation", input, stdout)
}

test "a minus between two numbers is said, even if a sentence ends at the first" with scenarios {
  input = "say: A? B.\n| A? B.\nlike: *3? - *4.\nlike: *Three? - *4.\n"
  stdout = "[1]*A? → [1]*B. →\n[1]*3? → [1]- *4. →\n[1]*Three? → [1]*4. →\n"
  expect_printed("--notation", input, stdout)
}

test "each sentence has its own emphasis, ending and delivery notes" with scenarios {
  input = """
    say: Look! Is that a cat?
    | *Look                 *cat?
    |
    |      ~! ... Is that a
    like: *Wow! Is that an *el-e-phant?
    like: Is it a *cow?
    """
  stdout = """
    Look! Is that a cat?
      | *Look                 *cat?
      |
      |      ~! ... Is that a
      [3]*Look[1]! ↘ ... [1]Is that a [3]*cat? ↗
      Sentence 1:
      - Put the main emphasis on "Look".
      - Slide down on "Look".
      - End on a fall.
      Sentence 2:
      - Pause first.
      - Put the main emphasis on "cat".
      - Jump up on "cat".
      - End on a rise.

    Wow! Is that an el-e-phant?  (like "Look! Is that a cat?")
      | *Wow                        phant?
      |                       *el-e-
      |     ~! ... Is that an
      [3]*Wow[1]! ↘ ... [1]Is that an [2]*el-e-[3]phant? ↗
      Sentence 1:
      - Put the main emphasis on "Wow".
      - Slide down on "Wow".
      - End on a fall.
      Sentence 2:
      - Pause first.
      - Put the main emphasis on "[el]-e-phant".
      - Step up on "[el]-e-phant".
      - Step up on "el-e-[phant]".
      - End on a rise.

    Is it a cow?  (like "Look! Is that a cat?")
      |         *cow?
      |
      | Is it a
      [1]Is it a [3]*cow? ↗
      - Put the main emphasis on "cow".
      - Jump up on "cow".
      - End on a rise.

    """
  expect_printed("", input, stdout)
}

test "a later sentence is told its pause, and whether it starts higher or lower" with scenarios {
  input = """
    say: Hmm. Now try it. Try!
    |          try
    |      Now     it.
    |
    |                        Try!
    | Hmm.
    """
  stdout = """
    Hmm. Now try it. Try!
      |           *try
      |       Now      it. ......
      |
      |                           *Try!
      | *Hmm.
      [1]*Hmm. → [4]Now [5]*try [4]it. ↘ ...... [2]*Try! →
      Sentence 1:
      - Put the main emphasis on "Hmm".
      - Keep it level throughout.
      Sentence 2:
      - Start higher.
      - Put the main emphasis on "try" (judged from pitch and length).
      - Step up on "try".
      - Step down on "it".
      - End on a fall.
      Sentence 3:
      - Take a long pause first.
      - Start lower.
      - Put the main emphasis on "Try".
      - Keep it level throughout.

    """
  expect_printed("", input, stdout)
}

test "each sentence's melody stays in its own sentence when it's carried" with scenarios {
  input = """
    say: That is a cat. Can you say cat?
    |           cat
    |                             caaat?
    | That is a       Can you say
    |              ~.
    like: That is an *el-e-phant. Can you say *el-e-phant?
    like: That is a hip-po-*pot-a-mus. And can you say hip-po-*pot-a-mus?
    like: *Look, a **big *dog! ... Say **big *dog?
    """
  stdout = """
    [2]That is a [4]*cat[1]. ↘ [2]Can you say [3]*cat~~? ↗
    [2]That is an [4]*el-[2]e-[1]phant. ↘ [2]Can you say [3]*el~~-e-phant? ↗
    [2]That is a hip-po-[4]*pot-[2]a-[1]mus. ↘ [2]And can you say hip-po-[3]*pot~~-a-mus? ↗
    [2]Look, a [4]*big [1]dog! ↘ ... [2]Say [3]*big~~ dog? ↗

    """
  expect_printed("--notation", input, stdout)
}

test "with more or fewer sentences, each takes the nearest of its kind" with scenarios {
  input = """
    say: Look! Is that a cat?
    | *Look                 *cat?
    |
    |      ~! ... Is that a
    like: *Wow! Hoo-*ray! Is it a *dog?
    like: *Look! Is it a *cow? Is it a gi-*raffe?
    like: Is it a *cow? *Wow! Is it a *dog?

    say: **One! **Two! **Three!
    |           Three!
    |      Two!
    | One!
    like: *Four! *Five! *Six!
    like: *Red! *Blue! *Green! *Pink!
    like: *Up! *Down!
    """
  stdout = """
    [3]*Look[1]! ↘ ... [1]Is that a [3]*cat? ↗
    [3]*Wow[1]! ↘ [1]Hoo-[3]*ray[1]! ↘ ... [1]Is it a [3]*dog? ↗
    [3]*Look[1]! ↘ ... [1]Is it a [3]*cow? ↗ ... [1]Is it a gi-[3]*raffe? ↗
    [1]Is it a [3]*cow? ↗ [3]*Wow[1]! ↘ ... [1]Is it a [3]*dog? ↗
    [1]*One! → [2]*Two! → [3]*Three! →
    [1]*Four! → [2]*Five! → [3]*Six! →
    [1]*Red! → [2]*Blue! → [3]*Green! → [3]*Pink! →
    [1]*Up! → [3]*Down! →

    """
  expect_printed("--notation", input, stdout)
}

test "a sentence is refused if the picture has none of its kind" with scenarios {
  expect_refused(
    "say: Is that a cat?\n|           *cat?\n| Is that a\nlike: *Look! Is that a *dog?\n",
    "line 4: sentence 1: it has no partner, since the say: line has only questions",
  )
  expect_refused(
    "say: A cat!\n| A cat!\nlike: *Look! A *dog? *Yes!\n",
    "line 3: sentence 2: it has no partner, since the say: line has no question",
  )
}

test "each new sentence needs a stress, and may have one **" with scenarios {
  said = "say: Look! Is that a cat?\n| *Look                 *cat?\n|\n|      ~! ... Is that a\n"
  no_stress = "mark at least one stressed syllable with *, as in ba-*na-na"
  expect_refused("{said}like: Oh! Is that a *dog?\n", "line 5: sentence 1: {no_stress}")
  expect_refused(
    "{said}like: **Oh! Is **that a **dog?\n",
    "line 5: sentence 2: only one syllable can be marked with **",
  )
  expect_refused("say: Me?\n| Me?\nlike: *Oh! You?\n", "line 3: sentence 2: {no_stress}")
}

test "a script's dots may end a sentence, and a picture's are only a pause" with scenarios {
  input = """
    say: Ask (the Dr.). He knows.
    | *Ask
    |      the Dr. He knows.
    like: **Wait.... Say *cat.
    like: *Look (a cat...). *Go on.

    say: Wait, what?
    |             *what?
    | Wait, . . .
    """
  stdout = """
    [2]*Ask [1]the Dr. He knows. ↘
    [2]*Wait ... [1]Say cat. ↘
    [2]*Look [1]a cat. ↘ ... [2]*Go [1]on. ↘
    [1]Wait, ...... [2]*what? ↗

    """
  expect_printed("--notation", input, stdout)
}
