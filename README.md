# Words That Rise and Fall

`risefall` reads dialogue whose syllables are typed higher or lower to show pitch. For each line it
prints a tidy pitch picture, a compact notation for the script, and delivery notes for the actor. It
can also carry the line's melody onto similar lines.

    stet release -o out/risefall                    # builds it
    out/risefall examples/animals.txt               # with no file, it reads standard input
    out/risefall --notation examples/animals.txt    # prints only the notation

This sheet:

    say: Is that a cat?
    |           caaat?
    |
    | Is that a
    like: Is that an *el-e-phant?

prints:

    Is that a cat?
      |           *cat~~?
      |
      | Is that a
      [1]Is that a [3]*cat~~? ↗
      - Put the main emphasis on "cat" (judged from pitch and length).
      - Jump up on "cat".
      - Stretch "cat" by 2 beats.
      - End on a rise.

    Is that an el-e-phant?  (like "Is that a cat?")
      |                    phant?
      |            *el~~-e-
      | Is that an
      [1]Is that an [2]*el~~-e-[3]phant? ↗
      - Put the main emphasis on "[el]-e-phant".
      - Step up on "[el]-e-phant".
      - Stretch "[el]-e-phant" by 2 beats.
      - Step up on "el-e-[phant]".
      - End on a rise.

## Writing a sheet

`say:` gives a line of the script. The rows of its picture come next, and each starts with `|`. Then
come any `like:` lines that should have the same melody. A line that starts with `#` is a comment.

| To show | Type in the picture |
|-|-|
| Pitch | Each syllable on its row. Hyphens are only needed between syllables that would touch on one row. |
| A stretch | A letter three or more times, as in `caaat`, or a `~` for each extra beat, as in `cat~~` |
| A slide within a syllable | A `~` after it on another row. Repeating its last letter there works too, if that makes three or more of it in a row. |
| A pause | `...`, or three columns that are empty on every row. Six make a long pause. |
| The main emphasis | `*` before the syllable, or CAPITALS. Otherwise it's judged from pitch and length. |

The picture has to spell the `say:` line, apart from capitals and punctuation. So `No` with `oo` or
`~` on the row below is a slide, but with a single `o` it spells "Noo", and is refused. Digits only
slide with a `~`.

In a `like:` line, put hyphens between syllables, and `*` before each stressed one. One of those
gets the main emphasis. To choose it yourself, mark it with `**`, as in `Is that a **big *dog?`

If both lines have the same number of words on one side of the emphasized word, each of those words
takes the melody of the word in its place. So a count that climbs carries onto `*Two, *four, *six!`
The exception is when that side's highest accent would land on a word with no `*`, while another has
one. Then the accent moves to a stressed syllable. Where words don't pair up, those that both lines
share next to the emphasized word keep their pitch and length. Keeping the final rise or fall comes
before all of this.

If the sheet has mistakes, they're reported with their line numbers, nothing is printed, and the exit
code is 1. It's 2 for a wrong option or an unreadable file, and 3 if the output couldn't be written.

## Reading the notation

| Sign | Meaning |
|-|-|
| `[3]` before a syllable | Go to pitch 3, and stay there. 1 is the picture's bottom row. |
| `[3]` after a syllable | Slide to pitch 3 while saying it. |
| `*` | The main emphasis |
| `~` | One extra beat |
| `...` and `......` | A pause and a long pause |
| `↗` `↘` `→` | The line ends on a rise, ends on a fall, or is level throughout. |

## What's proved, and what's tested

These are proved for every input:

- A carried melody has each of the new line's syllables exactly once, in order.
- Its main emphasis is on a syllable that's marked as stressed.
- Its last change of pitch goes the same way as the original's, and a level line stays level.
- Carrying refuses a line's syllables only if none is stressed, or if more than one has `**`.
- A picture's pieces are put in column order, with none lost or repeated, whatever their rows.
- Once in order, their letters are accepted only if they go through all of the script's letters in
  order, with nothing else but repeats and tildes.

Splitting text into letters, syllables and pieces, and measuring their columns, is only tested. So
are finding a picture's pitches, pauses and emphasis, the rest of a carried melody's shape, and all
of the printing. Tests on generated lines check that a printed picture reads back as the same
notation, and that a melody is unchanged when it's carried onto its own line, or onto as many stressed
words of one syllable. They also check that paired words take their notes, slides, stretches and
pauses from their own partners, and that shared words next to the emphasized word keep their pitch
and length. That the program never crashes is tested, and not proved.
