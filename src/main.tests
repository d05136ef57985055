// These tests run the real main on a simulated machine. They cover the command itself: its input,
// options and exit codes. Those in end_to_end/ use the same helpers, and each has one topic.
import tasks
import server/scenarios { CommandResult, run_command, start_command }

const animals = """
  # Scene 1
  say: Is that a cat?
  |           caaat?
  |
  | Is that a
  like: Is that an *el-e-phant?

  say: No... it's a tiger!
  | No          ti-
  |       it's a
  |   ~            ger!
  """

pub fn with_tool(scene: fn()) {
  scenarios.run(main, autostart: false, files: [("animals", animals)], scene)
}

pub fn expect_printed(options: Str, input: Str, stdout: Str) {
  with_tool(() => {
    expect run_command(options, input: input) == CommandResult { stdout }
  })
}

pub fn expect_refused(input: Str, message: Str) {
  with_tool(() => {
    expect run_command("--notation", input: input)
      == CommandResult { exit_code: 1, stderr: "risefall: {message}\n" }
  })
}

test "a sheet is read from a file or from standard input" with scenarios {
  expected = """
    Is that a cat?
      |           *cat~~?
      |
      | Is that a
      [1]Is that a [3]*cat~~? ↗
      - Put the main emphasis on "cat" (judged from pitch and length).
      - Jump up on "cat".
      - Stretch "cat" by 2 beats.
      - End on a rise.

    Is that an el-e-phant?  (like "Is that a cat?")
      |                    phant?
      |            *el~~-e-
      | Is that an
      [1]Is that an [2]*el~~-e-[3]phant? ↗
      - Put the main emphasis on "[el]-e-phant".
      - Step up on "[el]-e-phant".
      - Stretch "[el]-e-phant" by 2 beats.
      - Step up on "el-e-[phant]".
      - End on a rise.

    No... it's a tiger!
      | No             *ti-
      |         it's a
      |   ~ ...            ger!
      [3]No[1] ... [2]it's a [3]*ti-[1]ger! ↘
      - Put the main emphasis on "[ti]-ger" (judged from pitch and length).
      - Slide down on "No".
      - Pause before "it's".
      - Step up on "it's".
      - Step up on "[ti]-ger".
      - Drop down on "ti-[ger]".
      - End on a fall.

    """
  with_tool(() => {
    expect run_command("animals") == CommandResult { stdout: expected }
    expect run_command("", input: animals) == CommandResult { stdout: expected }
  })
}

test "--notation prints one line for each line of dialogue" with scenarios {
  stdout = """
    [1]Is that a [3]*cat~~? ↗
    [1]Is that an [2]*el~~-e-[3]phant? ↗
    [3]No[1] ... [2]it's a [3]*ti-[1]ger! ↘

    """
  with_tool(() => {
    expect run_command("--notation animals") == CommandResult { stdout }
  })
}

test "every entry's mistake is reported, and nothing is printed" with scenarios {
  input = "say: a cat\n| a dog\nsay: fine\n| fine\nsay: lost\n\nsay: ?\n| a"
  stderr = """
    risefall: line 2: the picture has "dog" where the script has "cat"
    risefall: line 5: this line needs a picture, on rows that start with |
    risefall: line 7: this line has no words

    """
  with_tool(() => {
    expect run_command("", input: input) == CommandResult { exit_code: 1, stderr }
  })
}

test "a faulty picture and a later faulty like: line are both reported" with scenarios {
  scene = """
    say: A cat?
    |   dog?
    | A

    say: A cow?
    |   *cow?
    | A
    like: A *pig?
    like: A hen?
    """
  stderr = """
    risefall: line 2: the picture has "dog?" where the script has "cat"
    risefall: line 9: mark at least one stressed syllable with *, as in ba-*na-na

    """
  scenarios.run(main, autostart: false, files: [("scene.txt", scene)], () => {
    expect run_command("scene.txt") == CommandResult { exit_code: 1, stderr }
  })
}

test "a missing file or a wrong option exits with 2" with scenarios {
  with_tool(() => {
    expect run_command("x")
      == CommandResult { exit_code: 2, stderr: "risefall: \"x\": no such file or folder\n" }
    expect run_command("missing.txt").stderr.contains("missing.txt")
    expect run_command("--loud").exit_code == 2
    expect run_command("--help").stdout.contains("usage")
  })
}

test "a reader that goes away ends the tool with 141" with scenarios {
  with_tool(() => {
    process = start_command("animals")
    process.close_output()
    expect process.wait_for_exit(1m) == 141
  })
}

// Changes one byte of a valid sheet, or truncates the sheet there.
test "a damaged sheet doesn't crash or hang the program" (position: u16, new_byte: u8?) {
  var input = copy animals.bytes
  index = Int(position) % input.size
  if new_byte is some(byte) { input[index] = byte } else { input.truncate(index) }
  _ = tasks.isolated(limits: tasks.Limits { cpu: :total(1s), memory: 1 << 28 }, () => {
    _ = report.write(input, :full) catch mistakes { expect not mistakes.all.is_empty() }
  })
}

test "a comment can't hide a sheet whose lines end in carriage returns" with scenarios {
  expect_refused("# animals\rsay: Hi!\r| Hi!\r", "line 1: this line has a control character")
}
