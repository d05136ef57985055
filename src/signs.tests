import ./notation
import ./samples { Few }
import ./typed { read_line }

fn words(line: Str) -> Text {
  script.parse(line)
    .map(each => (if each.starts_word { " " } else { "|" }) + each.text)
    .join("")[1..]
}

test "a sign is a word if it stands by itself between two numbers" {
  expect words(each("5 - 2", "5 *- *2", "(5) - (2)", "5... -... 2", "5…-…2", "5 -, 2")) == "5 - 2"
  expect words("3 - 2 - 1") == "3 - 2 - 1"
  expect words("5-year-olds / B-*6") == "5|year|olds / B|6"
  expect words("6 / - 2") == "6 / - 2"
  expect script.parse("5 **/ 2").map(each => each.stress) == [:plain, :main, :plain]
}

test "other hyphens, dashes and slashes aren't said" {
  expect words(
    each("5 -- 2", "5--2", "5 --2", "5 --*2", "5- 2", "5 — 2", "5 ‐ 2", "5 // 2", "5 /2")
  ) == "5 2"
  expect words(each("- 5 2", "5 2 -", "/ 5 2 /")) == "5 2"
  expect words(each("5 cats - 2", "5—cats / 2", "5 - cats 2", "5 -cats 2")) == "5 cats 2"
}

test "a minus that opens a number is part of it, and its star goes in front" {
  expect words(each("it -3", "it *-3", "it (-3)", "it—-3", "it...-3", "it - -3")) == "it -3"
  expect words("-1-2") == "-1|2"
  expect script.parse(each("-*3", "it -**3")) fails script.Problem.star_after_minus
}

test "an en dash that doubles a dash isn't said, and doesn't hide the - after it" {
  expect words(each("it ––3", "it––3", "it -–3", "it – – 3", "it–3", "it–*3")) == "it 3"
  expect words(each("5 –– 2", "5 –- 2", "5– 2", "5–2")) == "5 2"
  expect words("it–-3") == "it -3"
}

table Neighbor | text: Str {
  digit        | "5"
  letter       | "x"
  space        | " "
  slash        | "/"
  dash         | "—"
  star         | "*"
  bracket      | "("
  ellipsis     | "..."
}

// The line's letters, or the reason that it's refused.
fn outcome(line: Str) -> Text {
  letters = script.letters(line) catch problem { return problem.message }
  "{letters}"
}

test "an en dash is read as a - wherever that's a minus, and otherwise as any dash" (
  before: Few<Neighbor, 0, 4>,
  after: Few<Neighbor, 0, 4>,
) {
  line = "{before.map(each => each.text).join("")}-{after.map(each => each.text).join("")}2"
  is_minus = (script.letters(line).any(letter => letter.text == "-")) catch problem {
    problem is :star_after_minus
  }

  expect outcome(line.replace("-", "–")).replace("–", "-")
    == outcome(if is_minus { line } else { line.replace("-", "—") })
}

fn heard(line: Str, rows: List<Text>) -> Text { notation.write_line(read_line(line, rows)) }

test "a picture's hyphen is only a sign where the script has one" {
  expect heard("1-2 - 3", ["  -2   *3", "1    -"]) == "[1]1-[2]2 [1]- [2]*3 ↗"
  expect heard("Wait - -3", ["*Wait  -3", "     -"]) == "[1]*Wait -3 →"
  expect heard("3, 2", ["3 - *2"]) == "[1]3, *2 →"
  expect heard("4- - 2", ["4- - *2"]) == "[1]4 - *2 →"
}

test "a sign is starred, stretched and slid as any word is" {
  expect heard("5 - 2", [each("5 *-~~ 2", "5 *--- 2")]) == "[1]5 *-~~ 2 →"
  expect heard("5 - -2", ["5 *--- -2"]) == "[1]5 *-~~ -2 →"
  expect heard("6 / 2", ["6 */", "    ~ 2"]) == "[2]6 */[1] 2 ↘"
}

test "a negative number goes by the column that it starts in" {
  expect heard("-3 or -4", [" or", "*-3 -4"]) == "[1]*-3 [2]or [1]-4 ↘"
}

test "a picture with another sum is refused" {
  expect heard("5 - 2", [
    each("5 / 2", "5 — 2", "5 -2", "5-2", "5 -- 2", "- 5 2", "5 - -2"),
  ]) fails _
  expect heard("5 -2", [each("5 2", "5 - 2", "5-2", "-5 2")]) fails _
}

table Typed | text: Str {
  five      | "5"
  two       | "2"
  space     | " "
  dash      | "-"
  star      | "*"
  tilde     | "~"
}

// The notation, or none if the picture is refused.
fn heard_or_refused(line: Str, row: Str) -> Text? {
  heard(line, [row]) catch _ { none }
}

test "a picture's en dash matches just where its - would" (between: Few<Typed, 0, 4>) {
  line = each("5 - 2", "5 – 2", "5 -2", "5 –2", "5 – -2")
  row = "5{between.map(each => each.text).join("")}2"
  expect heard_or_refused(line, row.replace("-", "–")) == heard_or_refused(line, row)
}
