// Pauses, and where they go when a melody is carried.
import server/scenarios
import ../main { expect_printed }

test "each word keeps its pictured word's stretch and pause" with scenarios {
  input = """
    say: Ready, set, go!
    |                        *go!
    |             set~~, ...
    | Rea-dy, ...
    like: *Stead-y, *wait, *jump!
    """
  stdout = """
    [1]Rea-dy, ... [2]set~~, ... [3]*go! ↗
    [1]Stead-y, ... [2]wait~~, ... [3]*jump! ↗

    """
  expect_printed("--notation", input, stdout)
}

test "a pause is kept after a longer first word" with scenarios {
  input = """
    say: Max, is it a cat?
    |                  *cat?
    | Max, ... is it a
    like: *Sam, is it *red?
    like: *Mol-ly, is it *red?
    like: A-*man-da, can you see the *dog?
    like: *Mol-ly?

    say: Look, a cat!
    |                *cat!
    | Look, ...... a
    like: *Lis-ten, a *big *dog!
    like: *Lis-ten, *dog!
    """
  stdout = """
    [1]Max, ... is it a [2]*cat? ↗
    [1]Sam, ... is it [2]*red? ↗
    [1]Mol-ly, ... is it [2]*red? ↗
    [1]A-man-da, ... can you see the [2]*dog? ↗
    [1]*Mol-[2]ly? ↗
    [1]Look, ...... a [2]*cat! ↗
    [1]Lis-ten, ...... a big [2]*dog! ↗
    [1]Lis-ten, ...... [2]*dog! ↗

    """
  expect_printed("--notation", input, stdout)
}

test "a pause inside a word stays inside the word that takes it, or is dropped" with scenarios {
  input = """
    say: Amazing work!
    |   ma-... zing
    | A-            *work!
    like: Fan-*tas-tic *job!
    like: *Good *job!

    say: Ready, set, go!
    |                  *go!
    | Rea-... dy, set,
    like: *Stead-y, *two, *jump!
    like: *One, *two, *jump!
    """
  stdout = """
    [1]A-[2]ma-... zing [1]*work! ↘
    [1]Fan-[2]tas-... tic [1]*job! ↘
    [2]Good [1]*job! ↘
    [1]Rea-... dy, set, [2]*go! ↗
    [1]Stead-... y, two, [2]*jump! ↗
    [1]One, two, [2]*jump! ↗

    """
  expect_printed("--notation", input, stdout)
}

test "pauses that would close the sentence meet before its last word" with scenarios {
  input = """
    say: Look at me now!
    | *Look
    |       at ... me ...... now!
    like: *Sit down!
    like: *Wave at me!
    like: *Lis-ten!
    """
  stdout = """
    [2]*Look [1]at ... me ...... now! ↘
    [2]*Sit ...... [1]down! ↘
    [2]*Wave [1]at ...... me! ↘
    [2]*Lis-[1]ten! ↘

    """
  expect_printed("--notation", input, stdout)
}
