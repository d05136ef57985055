// Slides, and the beats that are held on each pitch.
import server/scenarios { CommandResult, run_command }
import ../main { expect_printed, with_tool }

test "a slide takes a tilde, or three of a letter in a row" with scenarios {
  stderr = "risefall: line 3: the picture has \"o!\" where the script has \"No\" "
    + "(to stretch a letter, type it three times or add a ~)\n"
  with_tool(() => {
    expect run_command("--notation", input: "say: No!\n| No\n|   o!\n")
      == CommandResult { exit_code: 1, stderr }
    expect run_command("--notation", input: "say: No!\n| No\n|   oo!\n").stdout == "[2]*No[1]~! ↘\n"
    expect run_command("--notation", input: "say: No!\n| No\n|   ~!\n").stdout == "[2]*No[1]! ↘\n"
    expect run_command("--notation", input: "say: Moo!\n| Moo\n|    o!\n").stdout
      == "[2]*Moo[1]! ↘\n"
  })
}

test "a held note stays on the row where it was typed" with scenarios {
  input = """
    say: No!
    | No
    |   ~~~~

    say: Oh!
    |     ~~~
    | Oh~
    |        ~~!
    """
  stdout = """
    No!
      | *No
      |    ~~~~!
      [2]*No[1]~~~! ↘
      - Put the main emphasis on "No".
      - Slide down on "No".
      - Hold the new pitch of "No" for 3 beats.
      - End on a fall.

    Oh!
      |     ~~~
      | *Oh~
      |        ~~!
      [2]*Oh~[3]~~[1]~! ↘
      - Put the main emphasis on "Oh".
      - Stretch "Oh" by 1 beat.
      - Slide up on "Oh".
      - Hold the new pitch of "Oh" for 2 beats.
      - Slide down on "Oh".
      - Hold the new pitch of "Oh" for 1 beat.
      - End on a fall.

    """
  expect_printed("", input, stdout)
}

test "a sing-song name is held on both notes, if the new name slides as it does" with scenarios {
  input = """
    say: Bye, Max!
    |      *Maaa
    |           aaax!
    | Bye,
    like: *Bye, *Sam!
    like: *Bye, Re-*nee!
    like: *Bye, *Em-i-ly!
    """
  stdout = """
    [1]Bye, [3]*Max~~[2]~~! ↘
    [1]Bye, [3]*Sam~~[2]~~! ↘
    [1]Bye, Re-[3]*nee~~[2]~~! ↘
    [1]Bye, [3]*Em~~~~-[2]i-ly! ↘

    """
  expect_printed("--notation", input, stdout)
}
