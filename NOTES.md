# Notes

## Open questions
None.

## Rules that must always hold
1. My syllables are read from left to right, whatever rows I typed them on.
2. A picture that says something other than the script is refused.
3. A carried sentence has its main emphasis on a syllable that I marked as stressed.
4. A carried sentence ends as its partner does: rising, falling or level. That is the direction of
   its last change of pitch, even if level syllables follow.
5. Every syllable of a new line appears exactly once, in order.
6. A printed picture shows the same melody as the notation beside it.
7. If a sentence and its partner have the same number of words, all of one syllable, with every new
   word stressed and the main emphasis in the same place, it gets exactly the melody that I drew,
   apart from a pause that would open the line, and any that it adds with its own ellipsis.
8. A minus or divide sign between two numbers appears exactly once in the picture and the notation,
   in its place. A minus may be typed with either dash, `-` or `–`.
9. Every beat that I draw is printed on the pitch where I drew it.
10. Every sentence has exactly one main emphasis. One with two different ones marked, by `*` in its
    picture or by `**`, is never accepted.
11. Rewording one sentence of a `like:` line never changes another sentence's melody, if the number
    of sentences stays the same. Rule 8 comes first: the `-` in "Is it 3? - 4 is next." is a word of
    the second sentence, and rewording the 3 takes that word away.
12. A count that's spread over as many words or more uses every pictured word, in order.
13. If each pictured word is on one row, higher than the word before, a count that's spread from it
    never steps down.
14. With no emphasis marked, a hyphen that changes no pitch or length never changes which word gets
    it.
15. Outside a spread count, a pause drawn between a sentence's words is only dropped if the new
    sentence has no word on that side of its emphasized word.
16. An opening word that's on one row, higher than the next word, is carried as an accent, with or
    without hyphens between its syllables.

## Other rules
These add to README.md, and use its terms.

### Sheets
- A blank line inside a picture is an empty row. Empty rows below the lowest syllable don't count.
- A picture's bars have to line up. Tabs and control characters are refused, except in comments and
  as blank space at either end of a line. A comment is refused too if it has more text after a
  carriage return, so lines have to end as on Unix or Windows. Text after a rarer line break, such
  as U+2028 or a form feed, is more of the comment.
- Only the first mistake in the sheet's layout is reported. If there's none, each faulty `say:` or
  `like:` line gets one message, but the `like:` lines under a faulty picture aren't looked at.
- If a line has several sentences, a message about one's stresses or partner gives its number. A
  sentence with no stress is reported before any other fault in carrying the line.

### `say:` and `like:` lines
- Headings show a line as it was typed, without its stars. Pictures and notation keep only the
  punctuation inside a word, and `? ! , ; : .` after one. They drop a line's own `~`, `[` and `]`,
  which would be taken for signs of the notation.
- Hyphens and stars part and stress a `say:` line's syllables, as they do a `like:` line's. A word with
  no hyphens in a `like:` line counts as one syllable.
- Digits and symbols such as `&` count as letters.
- Straight and curly apostrophes count as the same, and so do `-3` and `–3`. Each is printed as it was
  typed.
- An ellipsis between two words is a short pause, and `. . .` is one ellipsis. A dot beside it is part
  of it, unless it's a full stop. More spaces or a longer ellipsis after a full stop make no difference.
- A dot that a quote or bracket parts from an ellipsis is a full stop even if it comes after it, as in
  `(a cat...). Go`. Such dots part two words even with no space, as in `etc.).Can`.
- Only a title's own full stop is passed over, so "Is it the Dr.? Yes!" is two sentences.

### Minus and divide signs
- A sign still stands by itself with a star or punctuation on it, or next to an ellipsis, but not if
  it touches another, as in `5 -- 2`. In `6 / - 2`, both are words.
- A word that opens with `-*3` or `–*3` is refused.
- `––3` has a doubled dash and no minus, as `--3` and `-–3` do. In `it–-3`, the `-` is a minus.
- A minus that isn't said, as in "5 + - 2", "-$3" and "-.5", is left out with no warning.
- A picture's sign that the `say:` line lacks is taken for a hyphen, as in "1" then "-2". So a picture
  with "-3" is accepted for "Is it 3?", and "3" is printed.
- A picture has a sign as the script has it: by itself if it's a word, and otherwise straight before
  its digit, on the same row. One that's a word can be stretched and slid like any letter, so a second
  one after it is a repeat, and `5 - -2` is refused as a picture of `5 - 2`.

### Pictures
- Syllables may overlap, and go by the column that they start in. Two that start in the same column
  are refused.
- A syllable may begin with the letter that ends the one before. Of the pieces that could start it,
  one after a gap or a hyphen comes first, then one that goes on to other letters, then the earliest.
  So in "so ooo old", "ooo" belongs to "so". A `~` always belongs to the syllable before it.
- With no hyphen in the script, "Yummm" and "my" are two syllables, but "gooo" and "ood" are one that
  slides. Only a double consonant of the English alphabet is parted like that.
- A gap inside a syllable, as before a `~`, isn't a pause. An ellipsis on any row is a pause before
  the next syllable.
- A column with a hyphen, a dash or other punctuation in it isn't empty. Dots do count as empty, so
  `...` with three blanks around it is a long pause, and so is `. . .` with a blank on each side.

### The main emphasis
- A `*` in the picture or a `**` in the script comes first. Next come a `*` in the script, and capitals
  where the script has none, and a syllable with both beats one with either. Capitals never count as
  a second main emphasis, and those that the script has too, as in "I", "TV" or "Is THAT a cat?",
  don't count at all.
- Among equals, the word with the most rows of movement and beats of stretch wins, and then the later
  word. Beats count whichever pitch they're on. A step counts for the word that it reaches, unless
  it's the drop from a peak, which may be anywhere in the sentence.
- In the chosen word, it's the most stretched of the most strongly marked syllables. Among equals, in
  a word that steps or slides, it's the word's top, or where its climb begins.
- Two stars on one syllable, as on a word and on its slide, agree. A `**` is on the syllable that
  starts after it, so `**giraffe` disagrees with a picture's `gi-*raffe`.
- A slide counts among the syllables that are typed together with it. So under `gi-*raffe`, the star
  of `*~raffe` is on "raffe", and disagrees with a `*gi` before it.
- A piece such as `*~Is` may finish one sentence's slide and start the next sentence. Its star then
  belongs to the first of them, and its capitals to the second.

### Delivery notes
- Beats before any slide are told as `Stretch "No" by 3 beats.`, and those after one as
  `Hold the new pitch of "No" for 3 beats.`

### Carrying
- Without `**`, the emphasis goes to the same word as the partner's, if that's stressed. Otherwise it
  goes to a word with the same next word, or else the one nearest to the same place. Ties go to the
  later syllable.
- Of equally high accents, the first is the highest. A slide or a pause isn't a step, so it doesn't end
  a peak. An opening peak's accent is carried just as one in mid-sentence is, in counts too.
- Where words pair up, a pictured word of one syllable gives its note to the new word's first stressed
  syllable, or to its first syllable if none is marked. A longer one is fitted inside the word, with
  its accent on the first stress. In a word with no `*`, the accent stays as near to its place as it
  can. A word with the same syllables as its pictured word keeps them as drawn.
- A word that's shorter than its pictured word drops the notes that it has no room for, with their
  stretches. After the emphasis, it slides through their turns, but before the emphasis it doesn't.
- Where words don't pair up, the shared words come first, however long the emphasized word is. Then
  syllables that are shared at either end of what's left keep their pitch and length too. The highest
  remaining accent moves to the first remaining stressed syllable. After the emphasis, a shared word
  may still slide through the turns of notes that are dropped after it.
- Extra syllables stay level before the emphasis, and move evenly after it. That holds inside a paired
  word too, so before the emphasis, the "e" of `e-*lev-en` stays level with the word before it. Those
  that open the sentence have the partner's lowest pitch. A final move is spread over a longer ending,
  and becomes a slide on a shorter one.
- A pause between words goes before the word that takes the next pictured syllable that's used. One
  inside a word goes before the syllable that takes it. Where words pair up, it stays inside its word
  or is dropped, except that it may come out in front of the emphasized word.

### Counts
- Other marks may stand beside a count's commas, and its last word may have one too. A picture's own
  commas don't count.
- Which pictured word each word takes doesn't depend on which have a `*`, or on which both counts
  share. Each is fitted as when words pair up, with the accent where it is in the picture.
- A pictured word that's skipped leaves no pause or stretch behind.
