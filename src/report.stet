// Turns a whole sheet into what's printed.
import ./delivery
import ./drawing
import ./melody { Melody }
import ./mistakes { Mistake }
import ./notation
import ./reading
import ./script
import ./sheet { Entry, ScriptLine }

pub data Mistakes { all: List<Mistake> }

// Nothing is printed for a sheet with mistakes, so that no actor gets a script with a line missing.
pub fn write(input: [u8]) -> Text {
  entries = sheet.parse(input) catch mistake { fail Mistakes { all: [mistake] } }
  var blocks = List<Text>(), found = List<Mistake>()
  for entry in entries {
    tune = read_entry(entry) catch mistake {
      found.push(mistake)
      continue
    }

    blocks.push(block(entry.said, tune))
  }

  if not found.is_empty() { fail Mistakes { all: found } }
  blocks.join("\n")
}

fn read_entry(entry: Entry) -> Melody {
  line_number = entry.said.line_number
  letters = script.letters(entry.said.text) catch problem {
    fail Mistake { line_number, message: problem.message }
  }

  if entry.rows.all(row => row.text.is_empty()) {
    fail Mistake { line_number, message: "this line needs a picture, on rows that start with |" }
  }

  reading.read(letters, entry.rows, line_number)
}

fn block(line: ScriptLine, tune: Melody) -> Text {
  var text = "{line.text.replace("*", "")}\n"
  for row in drawing.draw(tune) {
    text.add(if row.is_empty() { "  |\n" } else { "  | {row}\n" })
  }

  text.add("  {notation.write(tune)}\n")
  for advice in delivery.advice(tune) { text.add("  - {advice}\n") }
  text
}
