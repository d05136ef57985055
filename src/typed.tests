// Makes pictures, notes and melodies from what a director would type, for other modules' tests.
import unicode
import ./melody { Melody, Note }
import ./pieces { Row }
import ./reading
import ./script { Syllable }

// Types a picture from left to right. Its rows are listed from the top.
pub data Typist { rows: List<Text> }

pub fn Typist.new(row_count: Size) -> Typist { Typist { rows: List.filled(row_count, "") } }

// Types on the row for one pitch, and leaves the same columns blank on the others.
pub fn Typist.put(edit self, pitch: Int, text: Str) {
  place = @rows.size - pitch
  for at, edit row in @rows {
    row.add(if at == place { text } else { " ".repeat(unicode.display_width(text)) })
  }
}

// The rows as a sheet has them, each after its bar.
pub fn Typist.picture(self) -> Text { @rows.map(row => "|{row}").join("\n") }

// The script is on line 1, so the rows start on line 2.
fn numbered(rows: List<Text>) -> List<Row> {
  List.filled_by(rows.size, at => Row { line_number: at + 2, text: rows[at] })
}

pub fn read_line(line: Str, rows: List<Text>) -> List<Melody> {
  reading.read(script.letters(line), numbered(rows), 1)
}

pub fn read_sentence(sentence: Str, rows: List<Text>) -> Melody {
  [tune] = read_line(sentence, rows) else panic("it's one sentence")
  tune
}

// `pitches` has a digit for each syllable. With none, the notes are level.
pub fn pitched_notes(sentence: Str, pitches: Str? = none) -> List<Note> {
  syllables = script.parse(sentence)
  List.filled_by(syllables.size, at => Note {
    syllable: syllables[at],
    pitches: [if pitches is some(digits) { Int(digits[at] - '0') } else { 1 }],
    beats: [0],
  })
}

// Two stars mark the main emphasis.
pub fn marked_melody(sentence: Str, pitches: Str? = none) -> Melody {
  notes = pitched_notes(sentence, pitches)
  Melody { emphasis: main_of(notes.map(note => note.syllable)), notes }
}

pub fn main_of(sentence: [Syllable]) -> Size {
  sentence.find_where(syllable => syllable.stress is :main) else panic("no main emphasis")
}
