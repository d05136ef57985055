# Notes

## Open questions
None.

## Rules that must always hold
1. My syllables are read from left to right, whatever rows I typed them on.
2. A picture that says something other than the script is refused.
3. A carried sentence has its main emphasis on a syllable that I marked as stressed.
4. A carried sentence ends as its partner does: rising, falling or level. That is the direction of
   its last change of pitch, even if level syllables follow.
5. Every syllable of a new line appears exactly once, in order.
6. A printed picture shows the same melody as the notation beside it.
7. If a sentence and its partner have the same number of words, all of one syllable, with every new
   word stressed and the main emphasis in the same place, it gets exactly the melody that I drew,
   apart from a pause that would open the line, and any that it adds with its own ellipsis.
8. A minus or divide sign between two numbers appears exactly once in the picture and the notation,
   in its place. A minus may be typed with either dash, `-` or `–`.
9. Every beat that I draw is printed on the pitch where I drew it.
10. A sentence with two different main emphases marked, by `*` in its picture or by `**`, is never
    accepted.
11. Every sentence has exactly one main emphasis.
12. Rewording one sentence of a `like:` line never changes another sentence's melody, if the number
    of sentences stays the same. Rule 8 comes first: the `-` in "Is it 3? - 4 is next." is a word of
    the second sentence, and rewording the 3 takes that word away.
13. A count that's spread over as many words or more uses every pictured word, in order.
14. If each pictured word is on one row, higher than the word before, a count that's spread from it
    never steps down.
15. With no emphasis marked, a hyphen that changes no pitch or length never changes which word gets
    it.
16. Outside a spread count, a pause drawn between a sentence's words is only dropped if the new
    sentence has no word on that side of its emphasized word.
17. An opening word that's on one row, higher than the next word, is carried as an accent, with or
    without hyphens between its syllables.

## Other rules
### Sheets
- A blank line inside a picture is an empty row. Empty rows below the lowest syllable don't count.
- A picture's bars have to line up. Tabs and control characters are refused, except in comments and
  as blank space at either end of a line. A comment is refused too if it has more text after a
  carriage return, so lines have to end as on Unix or Windows. Text after a rarer line break, such
  as U+2028 or a form feed, is more of the comment.
- Only the first mistake in the sheet's layout is reported. If there's none, each faulty `say:` or
  `like:` line gets one message, but the `like:` lines under a faulty picture aren't looked at.
- Headings show a line as it was typed, without its stars. Pictures and notation keep only the
  punctuation inside a word, and `? ! , ; : .` after one. They drop a line's own `~`, `[` and `]`,
  which would be taken for signs of the notation.
- Straight and curly apostrophes count as the same, and each is printed as it was typed.
- An ellipsis between two words of a `say:` or `like:` line is a pause.
- Digits and symbols such as `&` count as letters. A word with no hyphens in a `like:` line counts as
  one syllable.
- A sign still stands by itself with a star or punctuation on it, or next to an ellipsis, but not if
  it touches another, as in `5 -- 2`. In `6 / - 2`, both are words.
- A word that opens with `-*3` or `–*3` is refused, since its star goes in front of the minus.
- `––3` has a doubled dash and no minus, as `--3` and `-–3` do. In `it–-3`, the `-` is a minus.
- `-3` and `–3` count as the same word, and each is printed as it was typed.
- The minus in "x - 2", "5 + - 2", "-$3" and "-.5" isn't between two numbers or straight before a
  digit, so it's left out, with no warning.

### Sentences
- A single dot on a word, followed by a space and `...` or `…`, is a full stop, and is printed. More
  spaces or a longer ellipsis make no difference. Any other dot beside an ellipsis is part of it,
  unless a quote or bracket is between them, and `. . .` is one ellipsis.
- Dots with a quote or bracket between them are never one ellipsis. A single dot that's parted from the
  others like that is a full stop, even after an ellipsis, as in `(a cat...). Go`. Only the first is
  printed. Such dots part two words even with no space, as in `etc.).Can`.
- Only "Mr.", "Mrs.", "Ms." and "Dr." are titles, spelled just so. "MR. BEAR" is two sentences.
- Only a title's own full stop is passed over, so "Is it the Dr.? Yes!" is two sentences.
- `Ask (the Dr.). He knows.` is one sentence. Only one of its dots is printed, and that's the title's.
- If a line has several sentences, a message about one's stresses or partner gives its number. A
  sentence with no stress is reported before any other fault in carrying the line.
- A piece such as `*~Is` may finish one sentence's slide and start the next sentence. Its star then
  belongs to the first of them, and its capitals to the second.

### Pictures
- A sign that the `say:` line lacks is taken for a hyphen, as in "1" then "-2". So a picture with
  "-3" is accepted for "Is it 3?", and "3" is printed.
- A sign is typed as the script has it: by itself if it's a word, and otherwise straight before its
  digit, on the same row. One that's a word can be stretched and slid like any letter, so a
  second one after it is a repeat, and `5 - -2` is refused as a picture of `5 - 2`.
- Syllables may overlap, and go by the column that they start in. Two that start in the same column
  are refused.
- A doubled letter is a misspelling and not a stretch, so "hoop" doesn't match "hop". Digits are only
  stretched with `~`.
- A syllable may begin with the letter that ends the one before. Of the pieces that could start it,
  one after a gap or a hyphen comes first, then one that goes on to other letters, then the earliest.
  So in "so ooo old", "ooo" belongs to "so". A `~` always belongs to the syllable before it.
- With no hyphen in the script, "Yummm" and "my" are two syllables, but "gooo" and "ood" are one that
  slides. Only a double consonant of the English alphabet is parted like that.
- A gap inside a syllable, as before a `~`, isn't a pause. An ellipsis on any row is a pause before
  the next syllable.
- A column with a hyphen, a dash or other punctuation in it isn't empty. Dots do count as empty, so
  `...` with three blanks around it is a long pause.
- Hyphens and stars in a `say:` line part and stress its syllables, as in a `like:` line.
- Two stars on one syllable, as on a word and on its slide, agree. A `**` is on the syllable that
  starts after it, so `**giraffe` disagrees with a picture's `gi-*raffe`.
- A slide counts among the syllables that are typed together with it. So under `gi-*raffe`, the star
  of `*~raffe` is on "raffe", and disagrees with a `*gi` before it.
- For a sentence's main emphasis, a `*` in the picture or a `**` in the script comes first. Next come
  a `*` in the script, and capitals where the script has none, and a syllable with both beats one with
  either. Among equals, the word with the most rows of movement and beats of stretch wins, and then
  the later word. Beats count whichever pitch they're on.
- Capitals never count as a second main emphasis. A `*` beats capitals on another word, and pitch and
  length choose between two words in capitals.
- Capitals that the script has too, as in "I", "TV" or "Is THAT a cat?", don't give the emphasis.
- A step counts for the word that it reaches, unless it's the drop from a peak. A peak may span
  several syllables of one word, but never two words.
- In the chosen word, it's the most stretched of the most strongly marked syllables. Among equals,
  it's the first if the word is all on one row with no slide, and otherwise its peak, or where its
  climb begins.

### Delivery notes
- Beats before any slide are told as `Stretch "No" by 3 beats.`, and those after one as
  `Hold the new pitch of "No" for 3 beats.` They come in the order that they're said, and slides with
  no beat between them share one note.

### Carrying
Each sentence is carried as if it and its partner were lines by themselves, so here "line" means one
sentence, and "the original" means its partner. For a count that's spread, the rules under Counts
come first.

- Without `**`, the emphasis goes to the same word if that's stressed. Otherwise it goes to a word
  with the same next word, or else the one nearest to the same place. Ties go to the later syllable.
- Each side of the emphasized word is taken by itself. If both lines have the same number of words
  there, they pair up in order, and each new word takes its pitches, slides, stretches and the pause
  before it from its own partner. Keeping the final rise or fall comes first.
- A partner of one syllable gives its note to the word's first stressed syllable, or to its first
  syllable if none is marked.
- A longer partner is fitted inside the word, with its accent on the first stress. An accent is a
  note that the voice steps up to, or the first syllable of a peak that opens the line. In a word with
  no `*`, it stays as near to its place as it can. A word with the same syllables as its partner keeps
  them as drawn.
- A line opens with a peak if its first word starts with one or more syllables that have no step
  between them, and the voice then steps down, inside that word or onto the next. A slide or a pause
  isn't a step. Its accent is carried just as one in mid-sentence is, in counts too.
- A word that's shorter than its partner drops the notes that it has no room for, with their
  stretches and any pause inside the partner. After the emphasis, it slides through their turns, but
  before the emphasis it doesn't.
- A paired word's extra syllables are like any others. So before the emphasis, the "e" of `e-*lev-en`
  stays level with the word before it.
- Words don't pair up in order if that would put the side's highest accent (the first, among equals)
  on a word with no `*`, while another word on that side has one.
- Where words don't pair up, those that both lines share next to the emphasized word keep their pitch
  and length, however long that word is. Then so do syllables that are shared at either end of what's
  left. The highest remaining accent moves to the first remaining stressed syllable. After the
  emphasis, a shared word may still slide through the turns of notes that are dropped after it.
- Extra syllables stay level before the emphasis, and move evenly after it. Those that open the line
  have the original's lowest pitch. A final move is spread over a longer ending, and becomes a slide
  on a shorter one.
- A carried melody stays within the original's rows, and keeps their numbers.
- A pause between a sentence's words stays between words, on the same side of the emphasis. It goes
  before the word that takes the next pictured syllable that's used. If that would open or close the
  new sentence, it goes after the first word or before the last.

### Counts
- A count is a sentence of three or more words, with a comma after each but the last. Other marks may
  stand beside a comma, and the last word may have one too. A picture's own commas don't count.
- A count is spread if its partner is a count with its main emphasis in its last word, unless it has
  `**` before its own last word, or no stress in that word. So `*One, *two, three!` isn't spread.
- Its last word takes the last pictured word's melody. The main emphasis goes to its `**`, or else its
  last stressed syllable.
- If it has N other words and the picture has P, word i takes pictured word i × P ÷ N, rounded down
  and counted from 0. That holds whichever of them have a `*`, and whichever words both lines share.
- Each word is fitted as when words pair up in order, with its partner's accent where it is in the
  picture. A pictured word that's skipped leaves no pause or stretch behind.
- A word that repeats the first pictured word takes the pause that's drawn before the second.
- Keeping the final rise or fall comes first, so the syllable before the emphasis may change pitch.
