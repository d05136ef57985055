// Splits the director's sheet into entries, each a `say:` line, the rows of its picture, and any
// `like:` lines that borrow its melody.
import unicode
import ./mistakes { Mistake }
import ./pieces { Row }

pub data ScriptLine { line_number: Int, text: Text }
pub data Entry { said: ScriptLine, rows: List<Row> = [], likes: List<ScriptLine> = [] }

pub fn parse(input: [u8]) -> List<Entry> {
  var entries = List<Entry>(), row_indent: Text? = none
  for index, line in decode(input).lines() {
    line_number = index + 1
    (indent, rest) = unicode.split_prefix_where(line, c => c.is_space())
    content = unicode.trim(rest)

    // What follows a carriage return looks like a line of its own, so a comment mustn't hide it.
    if content.starts_with("#") and not content.has('\r') { continue }
    refuse_unprintable(content, line_number)

    if content.strip_prefix("say:") is some(text) {
      entries.push(Entry { said: ScriptLine { line_number, text: unicode.trim(text) } })
      row_indent = none
    } else if content.strip_prefix("like:") is some(text) {
      edit entry = entries.last()
        else fail Mistake { line_number, message: "a like: line needs a say: line above it" }
      entry.likes.push(ScriptLine { line_number, text: unicode.trim(text) })
    } else if content.strip_prefix("|") is some(text) {
      edit entry = entries.last()
        else fail Mistake { line_number, message: "a picture needs a say: line above it" }
      if not entry.likes.is_empty() {
        fail Mistake { line_number, message: "a picture goes under a say: line, not a like: line" }
      }

      // Columns are counted from the bar, so rows only line up as they seem to if their bars do.
      if row_indent is some(expected) and expected != indent {
        fail Mistake { line_number, message: "this row's | isn't in line with the one above" }
      }

      row_indent = indent
      entry.rows.push(Row { line_number, text })
    } else if not content.is_empty() {
      fail Mistake { line_number, message: "a line has to start with say:, like:, | or #" }
    } else if edit entries.last() is some(entry) {
      // A blank line inside a picture looks like an empty row, and above or below it does no harm.
      entry.rows.push(Row { line_number, text: "" })
    }
  }

  entries
}

fn decode(input: [u8]) -> Str {
  input.utf8() else {
    bad_line = input.split('\n').list().find_where(line => line.utf8() is none)
      else panic("a line break is never inside a character")
    fail Mistake { line_number: bad_line + 1, message: "this line isn't UTF-8 text" }
  }
}

fn refuse_unprintable(content: Str, line_number: Int) {
  if content.has('\t') {
    fail Mistake { line_number, message: "use spaces, since a tab's width depends on the editor" }
  }

  if content.chars.any(c => c.is_unsafe_to_print()) {
    fail Mistake { line_number, message: "this line has a control character" }
  }
}
