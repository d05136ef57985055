import ./typed { pitched_notes }

// Writes the syllables of each peak. `pitches` has a digit for each syllable.
fn peaks(sentence: Str, pitches: Str) -> List<Text> {
  notes = pitched_notes(sentence, pitches)
  List
    .filled_by(notes.size, at => peak_from(notes, at))
    .filter_map(peak => peak)
    .map(peak => notes[peak.start..peak.end].map(note => note.syllable.text).join("-"))
}

test "a peak is level, and the voice steps down from it" {
  expect peaks("Ti-gers like ba-na-nas now", "3311221") == ["Ti-gers", "na-nas"]
  expect peaks("Ev-ery-one say cheese", "33212") == ["Ev-ery"]
  expect peaks("a ti-ger now", "1231") == ["ger"]
}

test "a peak never spans two words, or ends the sentence" {
  expect peaks("Big cats purr loud-ly", each("33111", "13311", "11133")).is_empty()
}
