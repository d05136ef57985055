// Carrying one sentence's pitches and accents onto another.
import server/scenarios { CommandResult, run_command }
import ../main { expect_printed, with_tool }

test "a new line has to say where its stress is" with scenarios {
  input = "say: a cat\n| a cat\nlike: a dog\nlike: **a **dog\nlike: a dog*"
  stderr = """
    risefall: line 3: mark at least one stressed syllable with *, as in ba-*na-na
    risefall: line 4: only one syllable can be marked with **
    risefall: line 5: a * goes just before its syllable, as in ba-*na-na

    """
  with_tool(() => {
    expect run_command("", input: input) == CommandResult { exit_code: 1, stderr }
  })
}

test "a longer name before the emphasis doesn't shift the other words" with scenarios {
  input = """
    say: The cow says moo.
    |     cow
    |              *moo
    | The     says
    |                  ~.
    like: The *don-key says hee-*haw.
    like: The *roost-er says cock-a-doo-dle-*doo.
    like: The *big *don-key says hee-*haw.
    """
  stdout = """
    [2]The [4]cow [2]says [3]*moo[1]. ↘
    [2]The [4]don-key [2]says hee-[3]*haw[1]. ↘
    [2]The [4]roost-er [2]says cock-a-doo-dle-[3]*doo[1]. ↘
    [2]The [4]big don-key [2]says hee-[3]*haw[1]. ↘

    """
  expect_printed("--notation", input, stdout)
}

test "a longer name after the emphasis doesn't shift the other words" with scenarios {
  input = """
    say: Is it a cat or a dog?
    |         *cat
    |                   dog
    | Is it a      or a
    |                      ~?
    like: Is it a *ti-ger or a gi-*raffe?
    """
  stdout = """
    [2]Is it a [4]*cat [2]or a [3]dog[1]? ↘
    [2]Is it a [4]*ti-[3]ger [2]or a gi-[3]raffe[1]? ↘

    """
  expect_printed("--notation", input, stdout)
}

test "the highest accent moves off a word that isn't stressed" with scenarios {
  input = """
    say: I found the cat!
    |   found
    |             *cat
    | I       the     ~!
    like: *Sam has a *dog!
    """
  stdout = """
    [1]I [3]found [1]the [2]*cat[1]! ↘
    [3]Sam has [1]a [2]*dog[1]! ↘

    """
  expect_printed("--notation", input, stdout)
}

test "an opening peak of several syllables goes to a stressed syllable" with scenarios {
  input = """
    say: Tigers have long tails.
    | Ti-gers
    |                   *tails
    |         have long       ~.
    like: The *cats have *tails.
    like: A gi-*raffe has a *long *neck.
    like: The *mon-key has a *long *tail.
    """
  stdout = """
    [3]Ti-gers [1]have long [2]*tails[1]. ↘
    [1]The [3]cats [1]have [2]*tails[1]. ↘
    [1]A gi-[3]raffe has [1]a long [2]*neck[1]. ↘
    [1]The [3]mon-key has [1]a long [2]*tail[1]. ↘

    """
  expect_printed("--notation", input, stdout)
}

test "an opening peak is carried the same if only the script has its hyphen" with scenarios {
  input = """
    say: Ti-gers have long tails.
    | Tigers
    |                  *tails
    |        have long       ~.
    like: *Cats have *long *tails.
    like: *El-e-phants have *long *trunks.
    like: Gi-*raffes have *long *necks.
    like: Kan-ga-*roos have *long *tails.
    like: *Ti-gers have *big *paws.
    like: The *cats have *tails.
    """
  stdout = """
    [3]Ti-gers [1]have long [2]*tails[1]. ↘
    [3]Cats [1]have long [2]*tails[1]. ↘
    [3]El-e-phants [1]have long [2]*trunks[1]. ↘
    [1]Gi-[3]raffes [1]have long [2]*necks[1]. ↘
    [1]Kan-ga-[3]roos [1]have long [2]*tails[1]. ↘
    [3]Ti-gers [1]have big [2]*paws[1]. ↘
    [1]The [3]cats [1]have [2]*tails[1]. ↘

    """
  expect_printed("--notation", input, stdout)
}

test "an opening peak may end inside its word" with scenarios {
  input = """
    say: Everyone say cheese!
    | Ev-ery-
    |        one     *cheese
    |            say        ~!
    like: And *you say *moo!
    like: Now the *boys say *moo!
    """
  stdout = """
    [3]Ev-ery-[2]one [1]say [2]*cheese[1]! ↘
    [1]And [3]you [1]say [2]*moo[1]! ↘
    [1]Now the [3]boys [1]say [2]*moo[1]! ↘

    """
  expect_printed("--notation", input, stdout)
}

test "a later sentence may open with a peak too" with scenarios {
  input = """
    say: Look! Molly, where is the cat?
    |        Mol-ly,
    | *Look!                      *cat?
    |                where is the
    like: *Oh! Miss Re-*nee, where is the *dog?
    """
  stdout = """
    [2]*Look! → [3]Mol-ly, [1]where is the [2]*cat? ↗
    [2]*Oh! → [1]Miss Re-[3]nee, [1]where is the [2]*dog? ↗

    """
  expect_printed("--notation", input, stdout)
}

test "the picture and the delivery notes lift the word that takes an opening peak" with scenarios {
  input = """
    say: Tigers have long tails.
    | Ti-gers
    |                   *tails
    |         have long       ~.
    like: The *cats have *tails.
    """
  stdout = """
    Tigers have long tails.
      | Ti-gers
      |                   *tails
      |         have long       ~.
      [3]Ti-gers [1]have long [2]*tails[1]. ↘
      - Put the main emphasis on "tails".
      - Drop down on "have".
      - Step up on "tails".
      - Slide down on "tails".
      - End on a fall.

    The cats have tails.  (like "Tigers have long tails.")
      |     cats
      |               *tails
      | The      have       ~.
      [1]The [3]cats [1]have [2]*tails[1]. ↘
      - Put the main emphasis on "tails".
      - Jump up on "cats".
      - Drop down on "have".
      - Step up on "tails".
      - Slide down on "tails".
      - End on a fall.

    """
  expect_printed("", input, stdout)
}

test "an opening peak never spans two words, and may have the main emphasis" with scenarios {
  input = """
    say: Big cats have tails.
    | Big cats
    |               *tails
    |          have       ~.
    like: And the *dogs have *tails.

    say: Tigers have long tails.
    | Ti-gers have
    |                   *tails
    |              long       ~.
    like: And the *cats have *long *tails.

    say: Tigers have long tails.
    | *Ti-gers
    |
    |          have long tails.
    like: The **cats have *tails.
    like: Gi-**raffes have *long *necks.
    """
  stdout = """
    [3]Big cats [1]have [2]*tails[1]. ↘
    [3]And the dogs [1]have [2]*tails[1]. ↘
    [3]Ti-gers have [1]long [2]*tails[1]. ↘
    [3]And the cats have [1]long [2]*tails[1]. ↘
    [3]*Ti-gers [1]have long tails. ↘
    [1]The [3]*cats [1]have tails. ↘
    [1]Gi-[3]*raffes [1]have long necks. ↘

    """
  expect_printed("--notation", input, stdout)
}

test "a shorter word after the emphasis slides through the turns that it drops" with scenarios {
  input = """
    say: Look, a giraffe!
    | *Look,
    |            raffe!
    |        a
    |          gi
    like: *See a *cow!

    say: Tiger, come!
    | *Ti-
    |          come!
    |     ger,
    like: *Max, *sit!

    say: The big dog is here.
    |     big dog
    | The         is here.
    """
  stdout = """
    [4]*Look, [2]a [1]gi-[3]raffe! ↗
    [4]*See [2]a [1]cow[3]! ↗
    [3]*Ti-[1]ger, [2]come! ↗
    [3]*Max[1], [2]sit! ↗
    [1]The [2]big dog [1]*is here. ↘

    """
  expect_printed("--notation", input, stdout)
}
