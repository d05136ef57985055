// Minus and divide signs, which are said aloud.
import server/scenarios
import ../main { expect_printed, expect_refused }

test "a sum keeps its minus and divide signs, and other hyphens are left out" with scenarios {
  input = """
    say: What is 5 - 2?
    |             *2?
    |         5
    | What is   -
    like: What is *9 - *4?
    like: What is *8 / *2?
    like: What is *9 + *-4?

    say: Is it -3?
    |       *-3?
    | Is it
    like: Is it *-12?
    like: *Wait - is it **4?

    say: 1-2-3
    |     -3
    |   -2
    | 1
    """
  stdout = """
    [1]What is [2]5 [1]- [3]*2? ↗
    [1]What is [2]9 [1]- [3]*4? ↗
    [1]What is [2]8 [1]/ [3]*2? ↗
    [1]What is [2]9 [1]+ [3]*-4? ↗
    [1]Is it [2]*-3? ↗
    [1]Is it [2]*-12? ↗
    [1]Wait is it [2]*4? ↗
    [1]1-[2]*2-[3]3 ↗

    """
  expect_printed("--notation", input, stdout)
}

test "a picture that leaves out a sum's sign is refused" with scenarios {
  expect_refused(
    "say: What is 5 - 2?\n|           *2?\n| What is 5\n",
    "line 2: the picture has \"*2?\" where the script has \"-\"",
  )
}

test "an en dash is said where a - would be, and is printed as the script has it" with scenarios {
  input = """
    say: What is 5 – 2?
    |             *2?
    |         5
    | What is   -
    like: What is *9 – *4?
    like: What is *9 - *4?
    like: What is *9 + *–4?

    say: It is –3 today.
    |       *–3
    | It is     today.

    say: Is it -3?
    |       *–3?
    | Is it
    like: *Wait – is it **4?
    like: Is it *1–**3?
    """
  stdout = """
    [1]What is [2]5 [1]– [3]*2? ↗
    [1]What is [2]9 [1]– [3]*4? ↗
    [1]What is [2]9 [1]- [3]*4? ↗
    [1]What is [2]9 [1]+ [3]*–4? ↗
    [1]It is [2]*–3 [1]today. ↘
    [1]Is it [2]*-3? ↗
    [1]Wait is it [2]*4? ↗
    [1]Is it 1 [2]*3? ↗

    """
  expect_printed("--notation", input, stdout)
}

test "a picture that leaves out a sum's en dash is refused" with scenarios {
  expect_refused(
    "say: What is 5 – 2?\n|           *2?\n| What is 5\n",
    "line 2: the picture has \"*2?\" where the script has \"–\"",
  )
}

test "a word is counted with either dash, and is named with its own" with scenarios {
  input = """
    say: Add -3 and –3 now!
    |               *now!
    |            -3
    | Add -3 and
    """
  stdout = """
    Add -3 and –3 now!
      |               *now!
      |            –3
      | Add -3 and
      [1]Add -3 and [2]–3 [3]*now! ↗
      - Put the main emphasis on "now".
      - Climb through "–3 now" (from the 2nd "–3").
      - End on a rise.

    """
  expect_printed("", input, stdout)
}
