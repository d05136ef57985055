// These tests run the real main on a simulated machine. They cover the command itself: its input,
// options and exit codes. Those in end_to_end/ use the same helpers, and each has one topic.
import tasks
import server/scenarios { CommandResult, run_command, start_command }

const animals = """
  # Scene 1
  say: Is that a cat?
  |           caaat?
  |
  | Is that a
  like: Is that an *el-e-phant?

  say: No... it's a tiger!
  | No          ti-
  |       it's a
  |   ~            ger!
  """

pub fn with_tool(scene: fn()) {
  scenarios.run(main, autostart: false, files: [("animals", animals)], scene)
}

pub fn expect_printed(options: Str, input: Str, stdout: Str) {
  with_tool(() => {
    expect run_command(options, input: input) == CommandResult { stdout }
  })
}

pub fn expect_refused(input: Str, message: Str) {
  with_tool(() => {
    expect run_command("--notation", input: input)
      == CommandResult { exit_code: 1, stderr: "risefall: {message}\n" }
  })
}

test "a sheet is read from a file or from standard input" with scenarios {
  expected = """
    Is that a cat?
      |           *cat~~?
      |
      | Is that a
      [1]Is that a [3]*cat~~? ↗
      - Put the main emphasis on "cat" (judged from pitch and length).
      - Jump up on "cat".
      - Stretch "cat" by 2 beats.
      - End on a rise.

    Is that an el-e-phant?  (like "Is that a cat?")
      |                    phant?
      |            *el~~-e-
      | Is that an
      [1]Is that an [2]*el~~-e-[3]phant? ↗
      - Put the main emphasis on "[el]-e-phant".
      - Step up on "[el]-e-phant".
      - Stretch "[el]-e-phant" by 2 beats.
      - Step up on "el-e-[phant]".
      - End on a rise.

    No... it's a tiger!
      | No             *ti-
      |         it's a
      |   ~ ...            ger!
      [3]No[1] ... [2]it's a [3]*ti-[1]ger! ↘
      - Put the main emphasis on "[ti]-ger" (judged from pitch and length).
      - Slide down on "No".
      - Pause before "it's".
      - Step up on "it's".
      - Step up on "[ti]-ger".
      - Drop down on "ti-[ger]".
      - End on a fall.

    """
  with_tool(() => {
    expect run_command("animals") == CommandResult { stdout: expected }
    expect run_command("", input: animals) == CommandResult { stdout: expected }
  })
}

test "--notation prints one line for each line of dialogue" with scenarios {
  stdout = """
    [1]Is that a [3]*cat~~? ↗
    [1]Is that an [2]*el~~-e-[3]phant? ↗
    [3]No[1] ... [2]it's a [3]*ti-[1]ger! ↘

    """
  with_tool(() => {
    expect run_command("--notation animals") == CommandResult { stdout }
  })
}

test "a longer name before the emphasis doesn't shift the other words" with scenarios {
  input = """
    say: The cow says moo.
    |     cow
    |              *moo
    | The     says
    |                  ~.
    like: The *don-key says hee-*haw.
    like: The *roost-er says cock-a-doo-dle-*doo.
    like: The *big *don-key says hee-*haw.
    """
  stdout = """
    [2]The [4]cow [2]says [3]*moo[1]. ↘
    [2]The [4]don-key [2]says hee-[3]*haw[1]. ↘
    [2]The [4]roost-er [2]says cock-a-doo-dle-[3]*doo[1]. ↘
    [2]The [4]big don-key [2]says hee-[3]*haw[1]. ↘

    """
  expect_printed("--notation", input, stdout)
}

test "a longer name after the emphasis doesn't shift the other words" with scenarios {
  input = """
    say: Is it a cat or a dog?
    |         *cat
    |                   dog
    | Is it a      or a
    |                      ~?
    like: Is it a *ti-ger or a gi-*raffe?
    """
  stdout = """
    [2]Is it a [4]*cat [2]or a [3]dog[1]? ↘
    [2]Is it a [4]*ti-[3]ger [2]or a gi-[3]raffe[1]? ↘

    """
  expect_printed("--notation", input, stdout)
}

test "the highest accent moves off a word that isn't stressed" with scenarios {
  input = """
    say: I found the cat!
    |   found
    |             *cat
    | I       the     ~!
    like: *Sam has a *dog!
    """
  stdout = """
    [1]I [3]found [1]the [2]*cat[1]! ↘
    [3]Sam has [1]a [2]*dog[1]! ↘

    """
  expect_printed("--notation", input, stdout)
}

test "a new line has to say where its stress is" with scenarios {
  input = "say: a cat\n| a cat\nlike: a dog\nlike: **a **dog\nlike: a dog*"
  stderr = """
    risefall: line 3: mark at least one stressed syllable with *, as in ba-*na-na
    risefall: line 4: only one syllable can be marked with **
    risefall: line 5: a * goes just before its syllable, as in ba-*na-na

    """
  with_tool(() => {
    expect run_command("", input: input) == CommandResult { exit_code: 1, stderr }
  })
}

test "every entry's mistake is reported, and nothing is printed" with scenarios {
  input = "say: a cat\n| a dog\nsay: fine\n| fine\nsay: lost\n\nsay: ?\n| a"
  stderr = """
    risefall: line 2: the picture has "dog" where the script has "cat"
    risefall: line 5: this line needs a picture, on rows that start with |
    risefall: line 7: this line has no words

    """
  with_tool(() => {
    expect run_command("", input: input) == CommandResult { exit_code: 1, stderr }
  })
}

test "a missing file or a wrong option exits with 2" with scenarios {
  with_tool(() => {
    expect run_command("x")
      == CommandResult { exit_code: 2, stderr: "risefall: \"x\": no such file or folder\n" }
    expect run_command("--loud").exit_code == 2
    expect run_command("--help").stdout.contains("usage")
  })
}

test "a reader that goes away ends the tool with 141" with scenarios {
  with_tool(() => {
    process = start_command("animals")
    process.close_output()
    expect process.wait_for_exit(1m) == 141
  })
}

// Changes one byte of a valid sheet, or truncates the sheet there.
test "a damaged sheet doesn't crash or hang the program" (position: u16, new_byte: u8?) {
  var input = copy animals.bytes
  index = Int(position) % input.size
  if new_byte is some(byte) { input[index] = byte } else { input.truncate(index) }
  _ = tasks.isolated(limits: tasks.Limits { cpu: :total(1s), memory: 1 << 28 }, () => {
    _ = report.write(input, :full) catch mistakes { expect not mistakes.all.is_empty() }
  })
}

test "a comment can't hide a sheet whose lines end in carriage returns" with scenarios {
  expect_refused("# animals\rsay: Hi!\r| Hi!\r", "line 1: this line has a control character")
}

test "a title, an ellipsis, a decimal point or a quotation doesn't end a sentence" with scenarios {
  input = """
    say: Is it Mr. Bear?
    |           *Bear?
    | Is it Mr.
    like: Is it Dr. *Fox?
    like: *Hmm... Is it **3.5?
    like: Is "*Moo!" a **word?
    """
  stdout = """
    [1]Is it Mr. [2]*Bear? ↗
    [1]Is it Dr. [2]*Fox? ↗
    [1]Hmm ... Is it [2]*3.5? ↗
    [1]Is Moo! a [2]*word? ↗

    """
  expect_printed("--notation", input, stdout)
}

test "a sentence is refused if the picture has none of its kind" with scenarios {
  expect_refused(
    "say: Is that a cat?\n|           *cat?\n| Is that a\nlike: *Look! Is that a *dog?\n",
    "line 4: sentence 1: it has no partner, since the say: line has only questions",
  )
  expect_refused(
    "say: A cat!\n| A cat!\nlike: *Look! A *dog? *Yes!\n",
    "line 3: sentence 2: it has no partner, since the say: line has no question",
  )
}

test "each sentence has its own emphasis, ending and delivery notes" with scenarios {
  input = """
    say: Look! Is that a cat?
    | *Look                 *cat?
    |
    |      ~! ... Is that a
    like: *Wow! Is that an *el-e-phant?
    like: Is it a *cow?
    """
  stdout = """
    Look! Is that a cat?
      | *Look                 *cat?
      |
      |      ~! ... Is that a
      [3]*Look[1]! ↘ ... [1]Is that a [3]*cat? ↗
      Sentence 1:
      - Put the main emphasis on "Look".
      - Slide down on "Look".
      - End on a fall.
      Sentence 2:
      - Pause first.
      - Put the main emphasis on "cat".
      - Jump up on "cat".
      - End on a rise.

    Wow! Is that an el-e-phant?  (like "Look! Is that a cat?")
      | *Wow                        phant?
      |                       *el-e-
      |     ~! ... Is that an
      [3]*Wow[1]! ↘ ... [1]Is that an [2]*el-e-[3]phant? ↗
      Sentence 1:
      - Put the main emphasis on "Wow".
      - Slide down on "Wow".
      - End on a fall.
      Sentence 2:
      - Pause first.
      - Put the main emphasis on "[el]-e-phant".
      - Step up on "[el]-e-phant".
      - Step up on "el-e-[phant]".
      - End on a rise.

    Is it a cow?  (like "Look! Is that a cat?")
      |         *cow?
      |
      | Is it a
      [1]Is it a [3]*cow? ↗
      - Put the main emphasis on "cow".
      - Jump up on "cow".
      - End on a rise.

    """
  expect_printed("", input, stdout)
}

test "each sentence's melody stays in its own sentence when it's carried" with scenarios {
  input = """
    say: That is a cat. Can you say cat?
    |           cat
    |                             caaat?
    | That is a       Can you say
    |              ~.
    like: That is an *el-e-phant. Can you say *el-e-phant?
    like: That is a hip-po-*pot-a-mus. And can you say hip-po-*pot-a-mus?
    like: *Look, a **big *dog! ... Say **big *dog?
    """
  stdout = """
    [2]That is a [4]*cat[1]. ↘ [2]Can you say [3]*cat~~? ↗
    [2]That is an [4]*el-[2]e-[1]phant. ↘ [2]Can you say [3]*el~~-e-phant? ↗
    [2]That is a hip-po-[4]*pot-[2]a-[1]mus. ↘ [2]And can you say hip-po-[3]*pot~~-a-mus? ↗
    [2]Look, a [4]*big [1]dog! ↘ ... [2]Say [3]*big~~ dog? ↗

    """
  expect_printed("--notation", input, stdout)
}

test "with more or fewer sentences, each takes the nearest of its kind" with scenarios {
  input = """
    say: Look! Is that a cat?
    | *Look                 *cat?
    |
    |      ~! ... Is that a
    like: *Wow! Hoo-*ray! Is it a *dog?
    like: *Look! Is it a *cow? Is it a gi-*raffe?
    like: Is it a *cow? *Wow! Is it a *dog?

    say: **One! **Two! **Three!
    |           Three!
    |      Two!
    | One!
    like: *Four! *Five! *Six!
    like: *Red! *Blue! *Green! *Pink!
    like: *Up! *Down!
    """
  stdout = """
    [3]*Look[1]! ↘ ... [1]Is that a [3]*cat? ↗
    [3]*Wow[1]! ↘ [1]Hoo-[3]*ray[1]! ↘ ... [1]Is it a [3]*dog? ↗
    [3]*Look[1]! ↘ ... [1]Is it a [3]*cow? ↗ ... [1]Is it a gi-[3]*raffe? ↗
    [1]Is it a [3]*cow? ↗ [3]*Wow[1]! ↘ ... [1]Is it a [3]*dog? ↗
    [1]*One! → [2]*Two! → [3]*Three! →
    [1]*Four! → [2]*Five! → [3]*Six! →
    [1]*Red! → [2]*Blue! → [3]*Green! → [3]*Pink! →
    [1]*Up! → [3]*Down! →

    """
  expect_printed("--notation", input, stdout)
}

test "a later sentence is told its pause, and whether it starts higher or lower" with scenarios {
  input = """
    say: Hmm. Now try it. Try!
    |          try
    |      Now     it.
    |
    |                        Try!
    | Hmm.
    """
  stdout = """
    Hmm. Now try it. Try!
      |           *try
      |       Now      it. ......
      |
      |                           *Try!
      | *Hmm.
      [1]*Hmm. → [4]Now [5]*try [4]it. ↘ ...... [2]*Try! →
      Sentence 1:
      - Put the main emphasis on "Hmm".
      - Keep it level throughout.
      Sentence 2:
      - Start higher.
      - Put the main emphasis on "try" (judged from pitch and length).
      - Step up on "try".
      - Step down on "it".
      - End on a fall.
      Sentence 3:
      - Take a long pause first.
      - Start lower.
      - Put the main emphasis on "Try".
      - Keep it level throughout.

    """
  expect_printed("", input, stdout)
}

test "each new sentence needs a stress, and may have one **" with scenarios {
  said = "say: Look! Is that a cat?\n| *Look                 *cat?\n|\n|      ~! ... Is that a\n"
  no_stress = "mark at least one stressed syllable with *, as in ba-*na-na"
  expect_refused("{said}like: Oh! Is that a *dog?\n", "line 5: sentence 1: {no_stress}")
  expect_refused(
    "{said}like: **Oh! Is **that a **dog?\n",
    "line 5: sentence 2: only one syllable can be marked with **",
  )
  expect_refused("say: Me?\n| Me?\nlike: *Oh! You?\n", "line 3: sentence 2: {no_stress}")
}

test "a minus between two numbers is said, even if a sentence ends at the first" with scenarios {
  input = "say: A? B.\n| A? B.\nlike: *3? - *4.\nlike: *Three? - *4.\n"
  stdout = "[1]*A? → [1]*B. →\n[1]*3? → [1]- *4. →\n[1]*Three? → [1]*4. →\n"
  expect_printed("--notation", input, stdout)
}

test "a full stop before an ellipsis is printed, and spaced dots are one ellipsis" with scenarios {
  input = """
    say: That is a cat. ... Can you say it?
    |           *cat                    it?
    | That is a                    *say
    |               ~. ... Can you
    like: That is a *dog. … Can you *say it?
    say: It is. . . Max!
    |           *Max!
    | It is ...
    """
  stdout = """
    [2]That is a [3]*cat[1]. ↘ ... [1]Can you [2]*say [3]it? ↗
    [2]That is a [3]*dog[1]. ↘ ... [1]Can you [2]*say [3]it? ↗
    [1]It is ... [2]*Max! ↗

    """
  expect_printed("--notation", input, stdout)
}

test "dots with a quote or bracket between them aren't one ellipsis" with scenarios {
  input = """
    say: Get up at 7 (a.m.). Can you?
    |     *up              *you?
    | Get     at 7 a.m. Can
    like: Get *toys (cars, etc.). Can *you?

    say: A cat. Say cat.
    |   *cat.    *cat.
    | A       Say
    like: A "*dog.". Say *dog.
    like: "A *dog." ... Say *dog.
    like: A *dog. "... Say *dog."
    like: (A *dog...) Say **dog.
    """
  stdout = """
    [1]Get [2]*up [1]at 7 a.m. ↘ [1]Can [2]*you? ↗
    [1]Get [2]*toys [1]cars, etc. ↘ [1]Can [2]*you? ↗
    [1]A [2]*cat. ↗ [1]Say [2]*cat. ↗
    [1]A [2]*dog. ↗ [1]Say [2]*dog. ↗
    [1]A [2]*dog. ↗ ... [1]Say [2]*dog. ↗
    [1]A [2]*dog. ↗ ... [1]Say [2]*dog. ↗
    [1]A dog ... Say [2]*dog. ↗

    """
  expect_printed("--notation", input, stdout)
}

test "an opening peak of several syllables goes to a stressed syllable" with scenarios {
  input = """
    say: Tigers have long tails.
    | Ti-gers
    |                   *tails
    |         have long       ~.
    like: The *cats have *tails.
    like: A gi-*raffe has a *long *neck.
    like: The *mon-key has a *long *tail.
    """
  stdout = """
    [3]Ti-gers [1]have long [2]*tails[1]. ↘
    [1]The [3]cats [1]have [2]*tails[1]. ↘
    [1]A gi-[3]raffe has [1]a long [2]*neck[1]. ↘
    [1]The [3]mon-key has [1]a long [2]*tail[1]. ↘

    """
  expect_printed("--notation", input, stdout)
}

test "an opening peak is carried the same if only the script has its hyphen" with scenarios {
  input = """
    say: Ti-gers have long tails.
    | Tigers
    |                  *tails
    |        have long       ~.
    like: *Cats have *long *tails.
    like: *El-e-phants have *long *trunks.
    like: Gi-*raffes have *long *necks.
    like: Kan-ga-*roos have *long *tails.
    like: *Ti-gers have *big *paws.
    like: The *cats have *tails.
    """
  stdout = """
    [3]Ti-gers [1]have long [2]*tails[1]. ↘
    [3]Cats [1]have long [2]*tails[1]. ↘
    [3]El-e-phants [1]have long [2]*trunks[1]. ↘
    [1]Gi-[3]raffes [1]have long [2]*necks[1]. ↘
    [1]Kan-ga-[3]roos [1]have long [2]*tails[1]. ↘
    [3]Ti-gers [1]have big [2]*paws[1]. ↘
    [1]The [3]cats [1]have [2]*tails[1]. ↘

    """
  expect_printed("--notation", input, stdout)
}

test "an opening peak may end inside its word" with scenarios {
  input = """
    say: Everyone say cheese!
    | Ev-ery-
    |        one     *cheese
    |            say        ~!
    like: And *you say *moo!
    like: Now the *boys say *moo!
    """
  stdout = """
    [3]Ev-ery-[2]one [1]say [2]*cheese[1]! ↘
    [1]And [3]you [1]say [2]*moo[1]! ↘
    [1]Now the [3]boys [1]say [2]*moo[1]! ↘

    """
  expect_printed("--notation", input, stdout)
}

test "a later sentence may open with a peak too" with scenarios {
  input = """
    say: Look! Molly, where is the cat?
    |        Mol-ly,
    | *Look!                      *cat?
    |                where is the
    like: *Oh! Miss Re-*nee, where is the *dog?
    """
  stdout = """
    [2]*Look! → [3]Mol-ly, [1]where is the [2]*cat? ↗
    [2]*Oh! → [1]Miss Re-[3]nee, [1]where is the [2]*dog? ↗

    """
  expect_printed("--notation", input, stdout)
}

test "the picture and the delivery notes lift the word that takes an opening peak" with scenarios {
  input = """
    say: Tigers have long tails.
    | Ti-gers
    |                   *tails
    |         have long       ~.
    like: The *cats have *tails.
    """
  stdout = """
    Tigers have long tails.
      | Ti-gers
      |                   *tails
      |         have long       ~.
      [3]Ti-gers [1]have long [2]*tails[1]. ↘
      - Put the main emphasis on "tails".
      - Drop down on "have".
      - Step up on "tails".
      - Slide down on "tails".
      - End on a fall.

    The cats have tails.  (like "Tigers have long tails.")
      |     cats
      |               *tails
      | The      have       ~.
      [1]The [3]cats [1]have [2]*tails[1]. ↘
      - Put the main emphasis on "tails".
      - Jump up on "cats".
      - Drop down on "have".
      - Step up on "tails".
      - Slide down on "tails".
      - End on a fall.

    """
  expect_printed("", input, stdout)
}

test "an opening peak never spans two words, and may have the main emphasis" with scenarios {
  input = """
    say: Big cats have tails.
    | Big cats
    |               *tails
    |          have       ~.
    like: And the *dogs have *tails.

    say: Tigers have long tails.
    | Ti-gers have
    |                   *tails
    |              long       ~.
    like: And the *cats have *long *tails.

    say: Tigers have long tails.
    | *Ti-gers
    |
    |          have long tails.
    like: The **cats have *tails.
    like: Gi-**raffes have *long *necks.
    """
  stdout = """
    [3]Big cats [1]have [2]*tails[1]. ↘
    [3]And the dogs [1]have [2]*tails[1]. ↘
    [3]Ti-gers have [1]long [2]*tails[1]. ↘
    [3]And the cats have [1]long [2]*tails[1]. ↘
    [3]*Ti-gers [1]have long tails. ↘
    [1]The [3]*cats [1]have tails. ↘
    [1]Gi-[3]*raffes [1]have long necks. ↘

    """
  expect_printed("--notation", input, stdout)
}
