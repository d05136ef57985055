// These tests run the real main on a simulated machine.
import tasks
import server/scenarios { CommandResult, run_command, start_command }

const animals = """
  # Scene 1
  say: Is that a cat?
  |           caaat?
  |
  | Is that a
  like: Is that an *el-e-phant?

  say: No... it's a tiger!
  | No          ti-
  |       it's a
  |   ~            ger!
  """

fn with_tool(scene: fn()) {
  scenarios.run(main, autostart: false, files: [("animals", animals)], scene)
}

test "a sheet is read from a file or from standard input" with scenarios {
  expected = """
    Is that a cat?
      |           *cat~~?
      |
      | Is that a
      [1]Is that a [3]*cat~~? ↗
      - Put the main emphasis on "cat" (judged from pitch and length).
      - Jump up on "cat".
      - Stretch "cat" by 2 beats.
      - End on a rise.

    Is that an el-e-phant?  (like "Is that a cat?")
      |                    phant?
      |            *el~~-e-
      | Is that an
      [1]Is that an [2]*el~~-e-[3]phant? ↗
      - Put the main emphasis on "[el]-e-phant".
      - Step up on "[el]-e-phant".
      - Stretch "[el]-e-phant" by 2 beats.
      - Step up on "el-e-[phant]".
      - End on a rise.

    No... it's a tiger!
      | No             *ti-
      |         it's a
      |   ~ ...            ger!
      [3]No[1] ... [2]it's a [3]*ti-[1]ger! ↘
      - Put the main emphasis on "[ti]-ger" (judged from pitch and length).
      - Slide down on "No".
      - Pause before "it's".
      - Step up on "it's".
      - Step up on "[ti]-ger".
      - Drop down on "ti-[ger]".
      - End on a fall.

    """
  with_tool(() => {
    expect run_command("animals") == CommandResult { stdout: expected }
    expect run_command("", input: animals) == CommandResult { stdout: expected }
  })
}

test "--notation prints one line for each line of dialogue" with scenarios {
  stdout = """
    [1]Is that a [3]*cat~~? ↗
    [1]Is that an [2]*el~~-e-[3]phant? ↗
    [3]No[1] ... [2]it's a [3]*ti-[1]ger! ↘

    """
  with_tool(() => {
    expect run_command("--notation animals") == CommandResult { stdout }
  })
}

test "a new line has to say where its stress is" with scenarios {
  input = "say: a cat\n| a cat\nlike: a dog\nlike: **a **dog\nlike: a dog*"
  stderr = """
    risefall: line 3: mark at least one stressed syllable with *, as in ba-*na-na
    risefall: line 4: only one syllable can be marked with **
    risefall: line 5: a * goes just before its syllable, as in ba-*na-na

    """
  with_tool(() => {
    expect run_command("", input: input) == CommandResult { exit_code: 1, stderr }
  })
}

test "every entry's mistake is reported, and nothing is printed" with scenarios {
  input = "say: a cat\n| a dog\nsay: fine\n| fine\nsay: lost\n\nsay: ?\n| a"
  stderr = """
    risefall: line 2: the picture has "dog" where the script has "cat"
    risefall: line 5: this line needs a picture, on rows that start with |
    risefall: line 7: this line has no words

    """
  with_tool(() => {
    expect run_command("", input: input) == CommandResult { exit_code: 1, stderr }
  })
}

test "a missing file or a wrong option exits with 2" with scenarios {
  with_tool(() => {
    expect run_command("x")
      == CommandResult { exit_code: 2, stderr: "risefall: \"x\": no such file or folder\n" }
    expect run_command("--loud").exit_code == 2
    expect run_command("--help").stdout.contains("usage")
  })
}

test "a reader that goes away ends the tool with 141" with scenarios {
  with_tool(() => {
    process = start_command("animals")
    process.close_output()
    expect process.wait_for_exit(1m) == 141
  })
}

// Changes one byte of a valid sheet, or truncates the sheet there.
test "a damaged sheet doesn't crash or hang the program" (position: u16, new_byte: u8?) {
  var input = copy animals.bytes
  index = Int(position) % input.size
  if new_byte is some(byte) { input[index] = byte } else { input.truncate(index) }
  _ = tasks.isolated(limits: tasks.Limits { cpu: :total(1s), memory: 1 << 28 }, () => {
    _ = report.write(input, :full) catch mistakes { expect not mistakes.all.is_empty() }
  })
}
