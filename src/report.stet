// Turns a whole sheet into what's printed.
import ./borrowing
import ./delivery
import ./drawing
import ./melody { Melody }
import ./mistakes { Mistake }
import ./notation
import ./reading
import ./script
import ./sentences
import ./sheet { Entry, ScriptLine }

pub type Detail = full | notation_only
pub data Mistakes { all: List<Mistake> }

// Nothing is printed for a sheet with mistakes, so that no actor gets a script with a line missing.
pub fn write(input: [u8], detail: Detail) -> Text {
  entries = sheet.parse(input) catch mistake { fail Mistakes { all: [mistake] } }
  var blocks = List<Text>(), found = List<Mistake>()
  for entry in entries {
    original = read_entry(entry) catch mistake {
      found.push(mistake)
      continue
    }

    blocks.push(block(title(entry.said), original, detail))
    for like in entry.likes {
      carried = carry_onto(like, original) catch mistake {
        found.push(mistake)
        continue
      }

      blocks.push(block("{title(like)}  (like \"{title(entry.said)}\")", carried, detail))
    }
  }

  if not found.is_empty() { fail Mistakes { all: found } }
  blocks.join(if detail is :full { "\n" } else { "" })
}

fn read_entry(entry: Entry) -> List<Melody> {
  claim if succeeds { result.size > 0 and result[0].notes[0].pause is :no_pause }

  line_number = entry.said.line_number
  letters = letters_of(entry.said)
  if entry.rows.all(row => row.text.is_empty()) {
    fail Mistake { line_number, message: "this line needs a picture, on rows that start with |" }
  }

  reading.read(letters, entry.rows, line_number)
}

fn carry_onto(like: ScriptLine, original: [Melody]) -> List<Melody> {
  claim if succeeds { result.size > 0 and result[0].notes[0].pause is :no_pause }

  line = sentences.split(script.syllables(letters_of(like)))
  borrowing.carry_line(original, line) catch refusal {
    message = sentences.about(refusal.message, refusal.sentence, line.size)
    fail Mistake { line_number: like.line_number, message }
  }
}

fn letters_of(line: ScriptLine) -> List<script.Letter> {
  script.letters(line.text) catch problem {
    fail Mistake { line_number: line.line_number, message: problem.message }
  }
}

fn title(line: ScriptLine) -> Text { line.text.replace("*", "") }

fn block(heading: Str, line: [Melody], detail: Detail) -> Text {
  // The notation would show a pause before the first syllable, and the picture wouldn't.
  proved require line.size > 0 and line[0].notes[0].pause is :no_pause

  // The picture, the notation and the delivery notes are all of one line, and are printed whole.
  claim if detail is :notation_only { result == "{notation.write_line(line)}\n" }
  claim if detail is :full and drawing.draw(line) returns rows and notes_on(line) returns told {
    result.bytes
      == "{heading}\n".bytes
        + rows.flat_map(row => with_bar(row))
        + "  {notation.write_line(line)}\n".bytes
        + told.flat_map(each => each.bytes)
  }

  if detail is :notation_only { return "{notation.write_line(line)}\n" }

  var text = "{heading}\n"
  for row in drawing.draw(line) {
    text.add(if row.is_empty() { "  |\n" } else { "  | {row}\n" })
  }

  text.add("  {notation.write_line(line)}\n")
  for group in notes_on(line) { text.add(group) }
  text
}

// Returns one group of delivery notes for each sentence.
fn notes_on(line: [Melody]) -> List<Text> {
  claim result.size == line.size
  claim every at, group in result {
    if notes_on_sentence(line, at) returns told { group == told }
  }

  List.filled_by(line.size, at => notes_on_sentence(line, at))
}

fn notes_on_sentence(line: [Melody], at: Size) -> Text {
  claim if delivery.for_sentence(line, at) returns told {
    result.bytes
      == (if line.size > 1 { "  Sentence {at + 1}:\n".bytes } else { [] })
        + told.flat_map(each => "  - {each}\n".bytes)
  }

  var text = if line.size > 1 { "  Sentence {at + 1}:\n" } else { "" }
  for advice in delivery.for_sentence(line, at) { text.add("  - {advice}\n") }
  text
}

spec fn with_bar(row: Str) -> [u8] {
  if row.size == 0 { "  |\n".bytes } else { "  | {row}\n".bytes }
}
