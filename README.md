# Words That Rise and Fall

`risefall` helps a director show voice actors how to say a line. The director types the line's
syllables higher or lower, to show their pitch. The program then prints a tidy pitch picture, a compact
notation for the script, and delivery notes for the actor. It can also carry the line's melody onto
similar lines, such as the same question about a longer animal name.

Its main rules are proved, and the rest are tested. [The summary](#whats-proved-and-whats-tested)
says which are which.

## Running it

The input is a text file, called a sheet. This one is examples/cat.txt:

    say: Is that a cat?
    |           caaat?
    |
    | Is that a
    like: Is that an *el-e-phant?

Build the program, and run it on that sheet:

    stet release -o out/risefall
    out/risefall examples/cat.txt

It prints:

    Is that a cat?
      |           *cat~~?
      |
      | Is that a
      [1]Is that a [3]*cat~~? ↗
      - Put the main emphasis on "cat" (judged from pitch and length).
      - Jump up on "cat".
      - Stretch "cat" by 2 beats.
      - End on a rise.

    Is that an el-e-phant?  (like "Is that a cat?")
      |                    phant?
      |            *el~~-e-
      | Is that an
      [1]Is that an [2]*el~~-e-[3]phant? ↗
      - Put the main emphasis on "[el]-e-phant".
      - Step up on "[el]-e-phant".
      - Stretch "[el]-e-phant" by 2 beats.
      - Step up on "el-e-[phant]".
      - End on a rise.

`out/risefall --notation examples/cat.txt` prints only the notation:

    [1]Is that a [3]*cat~~? ↗
    [1]Is that an [2]*el~~-e-[3]phant? ↗

With no file, the program reads standard input. examples/animals.txt is a longer sheet to try.

If the sheet has mistakes, they're reported with their line numbers, nothing is printed, and the exit
code is 1. It's 2 for a wrong option or an unreadable file, and 3 if the output couldn't be written.

## Writing a sheet

A sheet has four kinds of line:
- `say:` gives a line of the script.
- The rows of its picture come next, and each starts with `|`.
- Then come any `like:` lines that should have the same melody.
- A line that starts with `#` is a comment.

In a `like:` line, put hyphens between syllables, and `*` before each stressed one. Each sentence
needs at least one of those, and one of them gets its main emphasis. To choose it yourself, mark it
with `**`, as in `Is that a **big *dog?`

The picture has to spell the `say:` line, apart from capitals and punctuation. It's read from left to
right, whatever row each syllable is on.

| To show | Type in the picture |
|-|-|
| Pitch | Each syllable on its row. Hyphens are only needed between syllables that would touch on one row. |
| A stretch | A letter three or more times, as in `caaat`, or a `~` for each extra beat, as in `cat~~` |
| A slide within a syllable | A `~` after it on another row. Repeating its last letter there works too, if that makes three or more of it in a row. |
| A hold after a slide | More tildes or letters on the new row. The first is the slide itself, and each of the others is a beat on that pitch. |
| A pause | `...`, or three columns that are empty on every row. Six make a long pause. |
| The main emphasis | `*` before the syllable, or CAPITALS where the `say:` line has none. Otherwise it's judged from pitch and length. |

A doubled letter is a misspelling, so "hoop" doesn't match "hop". In the same way, `No` with `oo` or `~`
on the row below is a slide, but with a single `o` it spells "Noo", and is refused. Digits only stretch
or slide with a `~`.

## Reading the notation

| Sign | Meaning |
|-|-|
| `[3]` before a syllable | Go to pitch 3, and stay there. 1 is the picture's bottom row. Every sentence opens with one. |
| `[3]` after a syllable | Slide to pitch 3 while saying it. |
| `*` | The sentence's main emphasis |
| `~` | One extra beat, on the pitch before it. `[2]No~[1]~~` has one beat high and two low. |
| `...` and `......` | A pause and a long pause |
| `↗` `↘` `→` | The sentence ends on a rise, ends on a fall, or is level throughout. |

That's all that most sheets need. The next five sections give the finer rules, and their limits.

## The main emphasis

With nothing marked, a word is weighed the same with or without hyphens between its syllables on one
row. If the emphasized word is all on one row, with no slide, its first syllable takes the emphasis,
unless a mark or a stretch picks another. Several raised words aren't weighed together, so "The big
dog is here", with "big dog" raised, needs a star. Without one, the emphasis goes to the drop on "is".

A sentence can only mark one main emphasis. It's refused if the picture has stars on two of its
syllables, if it has two `**`, or if a `*` in the picture disagrees with its `**`. A `*` before several
syllables that are typed together, as in `*giraffe`, agrees with a `**` on any of them. With no `**`,
it goes to the first of them that the `say:` line stresses, or to the first if it stresses none. A
picture's `*gi-raffe` means "gi".

## Carrying a melody

Each sentence of a `like:` line takes the melody of one pictured sentence, which is its partner (see
Sentences). Keeping the partner's final rise or fall comes before all of the rules below, and a count
has rules of its own (see Counts).

If both sentences have the same number of words on one side of the emphasized word, those words pair
up in order. Each takes the pitches, slides and stretches of the pictured word in its place, and the
pause before it. The exception is when that side's highest accent would land on a word with no `*`,
while another has one. Then the words don't pair up, and the accent moves to a stressed syllable. Where
words don't pair up, those that both sentences share next to the emphasized word keep their pitch and
length.

An accent is a syllable that the voice steps up to, or the first syllable of a peak that opens the
sentence. A sentence opens with a peak if its first word starts with one or more syllables that have no
step between them, and the voice then steps down. So from a raised `Tigers` or `Ti-gers` in "Tigers
have long tails.", the line `The *cats have *tails.` lifts "cats". A peak never spans two words, so an
opening "Big cats" on one row has no accent. From that, `The *dogs have *tails.` lifts "The" as well as
"dogs".

A pause between words stays between words, on its side of the emphasized word. Outside a spread count,
it's only dropped if the new sentence has no word on that side. One that would open the sentence goes
after its first word, and one that would close it goes before its last. Each keeps its length, and two
that meet become the longer. Where words don't pair up, a pause may miss its comma: from
`Look, ... it's a cat!`, the line `*Look at *that, it's *Max!` pauses after "Look".

A syllable that gets exactly the pitches of the pictured syllable that it takes keeps each beat on its
own pitch. Otherwise all of those beats come before its slides.

## Sentences

In a `say:` or `like:` line, a sentence ends at a word with `.`, `?` or `!` printed after it. It
doesn't if the next word starts with a lowercase letter, or at `Mr.`, `Mrs.`, `Ms.` or `Dr.` An
ellipsis isn't a full stop, but a single dot on a word is one if a space and `...` or `…` follow it.
So `That is a cat. ... Can you say it?` is two sentences, with a pause between. A picture's own
punctuation doesn't count. A sentence that ends in marks that include `?` is a question.

Dots with a quote or bracket between them are never one ellipsis. A single dot that's parted from the
others like that is a full stop, and only one is printed. So `Get toys (cars, etc.). Can you?` is two
sentences, and so is `"A cat." ... Say cat.`, with a pause between.

The rule only looks at marks and capitals, so it has limits:

| Line | Sentences | To get the other reading |
|-|-|-|
| `Go to St. Ives.`, `Is it J. Bear?`, `HI, MR. FOX!` | Two. Only those four titles are known, spelled just so. | Leave out the dot. |
| `"Moo!" Daisy said.` | Two, since a name, `I` or a number doesn't start with a lowercase letter. | Use a comma. |
| `Is it .5?` | Two, since the dot is printed after "it". | Write `0.5`. |
| `Look! a cat!` | One | Use a capital. |
| `Call the Dr. He can help.`, `Ask (the Dr.). He knows.` | One | Write `doctor`. |
| `A cat.... Say cat.`, `A cat. . . Say cat.` | One, since these dots are all part of the ellipsis. | Write `cat. ... Say`. |
| `Look!Here!`, `你好。再见。` | One. It takes a break between words, and one of those three marks. | Use `!` and a space. |

Each sentence has one main emphasis and one ending, found as if it were a line by itself. Rows are
numbered over the whole picture. With `--notation`, this sheet:

    say: Look! Is that a cat?
    | *Look                 *cat?
    |
    |      ~! ... Is that a
    like: *Wow! Hoo-*ray! Is it a *dog?

prints:

    [3]*Look[1]! ↘ ... [1]Is that a [3]*cat? ↗
    [3]*Wow[1]! ↘ [1]Hoo-[3]*ray[1]! ↘ ... [1]Is it a [3]*dog? ↗

A sentence of a `like:` line keeps its partner's row numbers, and stays within its rows.
- If both lines have as many sentences, they pair in order.
- Otherwise the last takes the last. Each other takes a question if it's a question, and a
  non-question if it isn't: the one nearest its own place, counted from the start, and the earlier on
  a tie. If there's none of its kind, the line is refused.
- A pause that's drawn before a sentence goes before each sentence that takes its melody, unless it
  would open the line. A line's own ellipsis adds a pause where there was none.

With several sentences, the delivery notes are grouped under `Sentence 1:`, `Sentence 2:` and so on,
and repeated words are counted within each. A group opens with any pause before its sentence, and
then with `Start higher.` or `Start lower.` if the one before ended on another pitch.

## Counts

A count is a sentence of three or more words, with a comma after each but the last. When a `like:`
sentence and its partner are both counts, and the partner's main emphasis is in its last word, the
picture's steps are spread over the new count. With `--notation`, this sheet:

    say: One, two, three!
    |           *three!
    |      two,
    | One,
    like: *One, *two, *three, *four, *five, *six, *sev-en!

prints:

    [1]One, [2]two, [3]*three! ↗
    [1]One, two, three, [2]four, five, six, [3]*sev-en! ↗

- The last word takes the last pictured word's melody. The main emphasis goes to its `**`, or else its
  last stressed syllable.
- Number the other words from 0. If the new count has N of those and the picture has P, word i takes
  pictured word i × P ÷ N, rounded down. So a longer count repeats steps, and a shorter one skips some.
- Each word gets that word's pitches, slides and stretches, and the pause before it. One that repeats
  the first pictured word takes the pause that's drawn before the second.
- The final rise or fall is still kept. If the count leaves out the note that it came from, the
  syllable before the emphasis takes that pitch.

The rule only looks at words, commas and stresses, so it has limits. These are carried like any other
sentence:

| Line | Why it isn't spread | To have it spread |
|-|-|-|
| `*One, *two, and *three!` | "and" has no comma after it. | Leave out "and", or write `and-*three`. |
| `*Nine, *ten, one *hun-dred!`, `Count *one, *two, *three!` | Nor has "one", or "Count". | Write `one-*hun-dred`, or `*Count! *One, *two, *three!` |
| `*One *two *three!`, `*One... *two... *three!`, `*1,*2,*3` | It takes commas, and a break between words. | Use a comma and a space. |
| `*One! *Two! *Three!` | These are three sentences. | Use commas. |
| `*One, *two!` | It has only two words. | |
| `*One, **two, *three!` | It has `**` before its last word. | Use `*`. |
| `*One, *two, three!` | Its last word has no stress to take the emphasis. | Write `*three`. |
| Any count, if the picture's emphasis is on an earlier word | With no `*`, the emphasis may be judged to be there. | Star the last pictured word. |

The words needn't be numbers, so `Red, green, blue!` and `Well, yes, Max!` are counts too. A spread
count never gains rows, so ten words on a picture of five rows climb in pairs and threes.

## Minus and divide signs

A `-` or `/` that stands by itself between two numbers is a word, as `+` is. A number is any word
with a digit in it, so the dashes in `3 - 2 - 1` count as words too. A `-` that opens a word,
straight before a digit, is part of that word, and its star goes in front, as in `*-3`. The picture
has to have these signs too. Other hyphens and slashes aren't said, as in `Wait - is it 3?`, `1-2-3`
and `x - 2`. Nor are the dashes in `5 — 2`, `5- 2` and `5 - _`. To have one of those said, write `−`
or `÷`.

An en dash is said wherever a `-` in its place would be, as in `5 – 2` and `*–3`. In a picture, either
dash matches either, and the script's is printed. Any other en dash only parts two words, as in `1–3`
and `Wait – is it 3?`

## What's proved, and what's tested

In short, these are proved:
- A picture is read in column order, and is only accepted if it spells the script. Each syllable gets
  the pitches and beats that were typed for it.
- A carried sentence has each of its syllables once, in order. Its main emphasis is on a stressed
  syllable, it ends on the same rise or fall as its partner, and it stays within its partner's rows.
- The printed picture and the notation show the same melody, and there's a delivery note for each
  pause, step, stretch and slide inside a sentence.

These are only tested:
- Splitting the typed text into letters, words, marks and pauses, and choosing where a sentence ends.
- Which syllable gets the main emphasis, in most cases where no `**` names it.
- Most of the choice of which new syllable takes which pictured one, and exactly where a pause lands.
- The wording of the delivery notes, the exit codes, and that the program never crashes.

The rest of this section gives the details. The proofs cover every input on which the program finishes.

They start from text that has already been split up. Finding a sheet's lines, and each line's letters,
words, stress marks, punctuation and ellipses, is only tested. So is telling minus and divide signs
from hyphens, dashes and slashes, though once a sign is found, it's a letter like any other. A mistake there
can give a wrong melody even though everything below holds.

### Reading a picture

A piece is a run of letters and tildes that are typed together on one row, such as `caaat` or `~~`.

Proved:
- A picture's pieces are put in column order, with none lost or repeated. Each has the pitch of the
  row that it was typed on, counted from the lowest row that has a piece.
- A picture is only accepted if its letters go through all of the script's letters in order, with
  nothing else but repeats and tildes.
- The melody's syllables spell the script, with each letter once and in order. They part where the
  script's do, and where a piece starts a new letter, and its words start where the script's do.
- Each syllable has the pitches of the rows that its own letters and tildes were typed on, in order.
  Each extra beat is on the pitch where its tilde or repeated letter was typed.
- Each of the sentences that were found gets one melody, with one main emphasis.
- A line is only accepted if every `**` of its script is on the syllable with its sentence's main
  emphasis, and every starred piece of its picture has at least part of that syllable.

Only tested:
- Cutting rows into pieces, measuring their columns, and finding the pauses between them.
- That every correct picture is accepted, whatever its capitals, and that doubled letters and repeated
  digits are refused.
- Which syllable a repeated letter belongs to, where one ends with the letter that starts the next.
- Which syllable of a starred piece is meant, and where the emphasis goes with no star in the picture
  and no `**`. That includes the rule that a hyphen doesn't move it to another word.
- That a sentence is read, or refused, just as it would be on a line by itself.

### Sentences

Proved:
- Every syllable is in just one sentence, in order. A line is only parted between words, and after
  `.`, `?` or `!`.
- Each sentence of a `like:` line has the partner that the rules above give it. It's carried as if
  both were lines by themselves, and has its partner's pause before it, unless that would open the
  line, or else its own ellipsis.
- Changing the other sentences of a `like:` line never changes a sentence's melody, if their number
  stays the same and both lines are accepted.
- Carrying refuses a line only if a sentence has no stress, more than one `**`, or no partner.

Which of those marks end a sentence, and which sentences are questions, are only tested. Rewording one
sentence can still change the next by altering what it starts with: an ellipsis, or a minus or `/`
that's only said between two numbers.

### Carrying a melody

To carry a melody, the program pairs a new sentence's syllables with its partner's, and may leave some
of either over. This is proved of each sentence:
- A carried melody has each of the new sentence's syllables exactly once, in order.
- Its main emphasis is on a syllable that's marked as stressed, and on the one with `**` if there is
  one. That syllable is stretched as much as its partner's emphasis.
- Its last change of pitch goes the same way as its partner's, and a level sentence stays level.
- It stays within its partner's rows.
- If both sentences have the same number of words, all of one syllable, with every new word stressed
  and the emphasis in the same place, it has exactly the pitches, slides, beats and pauses that were
  drawn. The new sentence's own ellipsis adds a pause where there was none.
- A paired syllable has as many extra beats as its pictured one, and an unpaired one has none. If it
  has exactly the same pitches, each beat is on its own pitch. Otherwise they all come before its
  slides.
- Before the emphasis, a paired syllable has exactly its pictured one's pitches, and an unpaired one
  stays level with the one before. That leaves out the syllable just before the emphasis, which may
  have to start the final rise or fall.
- Outside a spread count, if a pause is drawn between words and the new sentence has a word on that
  side of its emphasized word, it has a pause between words on that side that's at least as long.
- Carrying refuses a sentence's syllables only if none is stressed, or if more than one has `**`.

Apart from those sentences of one-syllable words, these are only tested:
- Which syllables are accents, and which are paired, beyond what's proved of counts below.
- Which words a pause goes between, that it gets no longer, that several stay apart where there's room,
  and what becomes of one inside a word.
- The exact pitches from the syllable before the emphasis to the end of the sentence.
- Which stress gets the main emphasis, if there's no `**` and it isn't a spread count.

Tests on generated sentences check that a melody is unchanged on its own sentence, that paired words
take their pitches, slides, stretches and pauses from their own pictured words, that shared words
next to the emphasized word keep their pitch and length, that a pause stays on its side of the
emphasis, and that an opening peak is carried like an accent in mid-sentence.

### Spreading a count

All of the above holds for counts too. This is proved of each count that the rules under Counts say is
spread:
- Its main emphasis is in its last word, on the `**` or else the last stressed syllable.
- Each word is paired with at least one syllable of the pictured word that the rule gives it, and with
  none of any other.
- So it takes the pictured words in order, and uses every one if it has as many words or more. The
  syllable before the emphasis may still give up its pitch to keep the final rise or fall.
- If each pictured word is on one row, higher than the word before, it never steps down or slides.

A count's pauses are only tested, and so are the exact pitches from the syllable before the emphasis
on. So it isn't proved that the last word reaches the row where it was drawn. Which syllables
pair up inside a word is only tested too. A test on generated counts compares each word with what it
would get in its pictured word's place.

### Printing

Proved:
- A line's picture, notation and delivery notes are all printed from the same melodies.
- The notation has each syllable once, in order, with its pitch, slides, pause and emphasis, and
  each beat after its own pitch. Each sentence opens with its pitch, and closes with the arrow for its
  own last change of pitch.
- The picture has each syllable once, in order, on the row for its pitch, with the same slides, pause
  and emphasis, and each beat on its own pitch's row. The other rows are blank in those columns.
- Inside a sentence, there's one delivery note for each pause, held pitch, step or run of steps, and
  slide or run of slides with no beat between them. They're in the order that they're said, and there's
  none for one that the melody doesn't have. The last note gives its ending.
- Each sentence's notes are in its own group, which only has a heading if the line has several.

Only tested:
- What a delivery note says: which syllable it names, whether it says up or down, and how many beats.
- The notes on the main emphasis, and on the pause and the step between two sentences.
- Which arrow stands for which ending.
- That each line of a sheet is printed in its place with its own melody, and the exit codes.

Tests on generated melodies read the picture and the notation back, and follow the delivery notes as
an actor would, with only the script to hand.

### Checked as it runs

The program stops with a panic, and prints no sheet, if a carried sentence would take pictured
syllables out of order, or if a syllable would slide to the pitch that it's already on. A spread count
may repeat words, so there the order is only checked within each word. No test has made it stop.

## Working on it

`stet prove` proves the claims, and `stet test --scripts` runs the tests. NOTES.md has the rules that
must always hold, and the small ones that this page leaves out.

To follow the code, start from src/report.stet. It reads each picture by reading.stet, carries it onto
each `like:` line by borrowing.stet, and prints by drawing.stet, notation.stet and delivery.stet. A
module's tests are beside it, and share the helpers in samples.tests and typed.tests. Those in
src/end_to_end/ run whole sheets, by topic, and the scripts in test/ run the built program.
