# Reviews

## 2027-01-09, at d71c1bd

### What was tried
- Every case in examples.jsonl and ticket.jsonl. They all match.
- 10,000 random pictures with 40,000 `like:` lines, which held over 17,000 spread counts. A separate
  model checked the reading, the emphasis, the ending, and a count's steps and pauses. Each printed
  picture was fed back in, and gave the notation beside it.
- 90,000 entries of jumbled letters, marks, signs, emoji and combining characters. None panicked.
- About 120 lines by hand: dots beside quotes, brackets and ellipses, titles, sums, other alphabets,
  near misses between picture and script, a byte order mark, Windows line ends and a full disk.
- Large sheets, such as 100,000 `like:` lines, 100,000 mistakes, a count of 200,000 words and a
  picture of 2,000 rows. Each took under 2 s.

### Bugs
1. **A full stop after a dot and a bracket or quote is taken for an ellipsis.** Two sentences become
   one, and the actor is told to pause where nobody typed a pause. With `--notation`:

       say: Get up at 7 a.m. Can you?
       |     *up              *you?
       | Get     at 7 a.m. Can
       like: Get *toys (cars, etc.). Can *you?

   The `like:` line has no ellipsis. README.md ends a sentence at a word with `.` after it, and
   none of its limits covers this. So it should be two sentences with no pause, as it is when it's
   typed `Get *toys, cars, etc. Can *you?`:

       [1]Get [2]*toys, [1]cars, etc. ↘ [1]Can [2]*you? ↗

   The program exits with 0, and loses the full stop, the emphasis on "toys" and the first fall:

       [1]Get toys cars, etc ... Can [2]*you? ↗

   `say:` lines have the same fault. Change the one above to `Get up at 7 (a.m.). Can you?`, and its
   correct picture is refused: `"*you?" is marked for the main emphasis, but so is "*up" on line 2`.
   `He said "Stop.". Go!` gets a pause too.

### For the owner to decide
These follow README.md or NOTES.md, or fall between their rules. Each could mislead an actor, and
none gives a warning.

1. **A minus can vanish.** `5 – 2 is 3` and `It is –3 today`, with the en dash that word processors
   put in, are printed as "5 2 is 3" and "It is 3 today". So is the plain `-` lost from `5- 2`,
   `1 - ½` and `5 - _ = 3`. The heading still has it. Should such lines be refused?
2. **A number can change.** `0.5 - .25` becomes two sentences, "0.5 -." and "25". `What is 2*3?` is
   headed "What is 23?" and printed as `2-*3`, since the star is read as a stress.
3. **A picture may show another number than the script.** `15` is accepted for `1.5`, `12` for `1/2`,
   and `Is it -3?` for `Is it 3?`. The script's number is printed.
4. **A starred word can be emphasized on its weak syllable.** With `say: Is it a gi-*raffe?`, a
   picture's `*giraffe` puts the main emphasis on "gi". `GIRAFFE` puts it on "raffe".
5. **Capitals on part of a word are ignored** unless a hyphen or a change of row sets them off.
   Neither `baNAna` nor `DOG's` gives the emphasis, even if the script has `ba-na-na`.
6. **A quote beside `. ...` joins two sentences.** NOTES.md asks about `"A dog." ... Say dog.`, and
   `A dog. "... Say dog."` does the same. The first sentence loses its emphasis and its ending.
7. **One missing star undoes a count's spread.** From a climbing "One, two, three!", the line
   `*One, *two, *three, *four, *five, six!` emphasizes "three" and then goes flat, which is what the
   ticket complained of. So does `*One, *two, *three, *four, *five, and *six!`.
8. **A countdown can open with a leap up.** From "Three, two, one!" on three falling rows,
   `E-*lev-en, *ten, *nine, *eight!` starts as `[1]E-[3]lev-en`.

## 2027-01-09, at 6ff5059

The code hasn't changed since the review above, so its bug still stands. This one looked elsewhere:
at guessed emphasis, carrying onto lines of other lengths, delivery notes, and the command itself.

### What was tried
- 20,000 random pictures with slides, holds and pauses, and 100,000 `like:` lines made by adding,
  dropping and changing their words. None panicked, each picture was read as drawn, and every delivery
  note matched a separate model. Their pauses and shared words were compared with NOTES.md's rules.
- About 80 lines by hand: one picture with and without hyphens, longer names, slides inside a word,
  stutters, spelled-out words and blanks to fill in.
- Wrong options, links, a folder, an empty file, UTF-16, closed input and output, a sheet twice over,
  a sheet cut short at every byte, and the program piped into itself. Nothing was wrong.
- Long lines of one repeated letter, of signs, of pauses and of shared words. Each took under 1 s.

### Bugs
Both are shown with `--notation`, and the program exits with 0.

1. **A raised word loses the main emphasis to the word after it, once it's typed in syllables.**

       say: Good morning to you!
       |      morn-ing
       |
       | Good          to you!
       like: Good *night to *you!

   "morning" is the only word that's off the bottom row, so it should have the emphasis, and "night"
   should take it over. They do if the picture has `morning`, and the hyphen changes no pitch or
   length. SPEC.md asks for the picture's main emphasis, so the answer should be:

       [1]Good [3]*morn-ing [1]to you! ↘
       [1]Good [3]*night [1]to you! ↘

   The program tells the actor to emphasize "to", and carries the mistake onto the new line:

       [1]Good [3]morn-ing [1]*to you! ↘
       [1]Good [3]night to [1]*you! ↘

   A hyphen in the `say:` line alone does the same. So do other words that are raised on one row:
   `[1]I like [3]piz-za [1]*a lot.` and `[3]Ti-gers [1]*are big.` Two raised words fare no better, as
   in `[1]The [2]big dog [1]*is here.`

2. **A pause in the middle of a sentence is lost after a longer first word.**

       say: Max, is it a cat?
       |                  *cat?
       | Max, ... is it a
       like: *Sam, is it *red?
       like: *Mol-ly, is it *red?
       like: *Mol-ly, is it a *big *dog?

   NOTES.md says that a pause between words stays between words, on its side of the emphasis, and is
   only dropped if it would open or close the sentence. Here it's drawn between the name and "is",
   and each new line has that same place for it. So all three should pause after the name. Only the
   first does:

       [1]Sam, ... is it [2]*red? ↗
       [1]Mol-ly, is it [2]*red? ↗
       [1]Mol-ly, is it a big [2]*dog? ↗

   `Look, ... a cat!` loses its pause on `*Lis-ten, a *big *dog!` too.

### For the owner to decide
These follow README.md or NOTES.md, or fall between their rules. Each could mislead an actor, and
none gives a warning.

1. **A carried pause ignores commas.** From `Look, ... it's a cat!`, the line `*Look at *that, it's
   *Max!` becomes "Look ... at that, it's Max!" Typing `...` after "that" adds a second pause, and
   leaves the first. Should a pause that's drawn at a comma go to a comma?
2. **A lone question can take a statement's melody.** Under `Is it a cat? Yes!`, the line
   `Is it a *dog?` gets the fall of "Yes!", since the last sentence takes the last.
3. **Swapping two words moves the emphasis.** From `Is it a *cat or a dog?`, the line
   `Is it a *dog or a *cat?` is flat up to "cat", which then slides through four pitches. The same word
   outranks the same place.
4. **A slide inside a word can split it.** `Ma~` with `~x!` on the row below is printed as `Ma~-x`,
   two syllables with no slide. `21`, typed on two rows for "twenty-one", is printed as `2-1`.
5. **A stutter is read as a stretch.** A picture's `b-b-ball` for "Ball" prints `Ball~~`, and
   `I I I see` is accepted for "I see".
6. **Blanks and some signs are dropped.** `The *cat is ___ the *box?` prints "The cat is the box?",
   `5 - (2 + 1)` prints "5 - 2 + 1", and `3 · 2` prints "3 2". The heading still has them.
7. **A slide's peak can land on a weak syllable.** From a "Wow" that slides through pitches 2, 4 and
   1, `*El-e-phant!` becomes `[2]*El-[4]e-[1]phant!`
8. **A shared word can change pitch when the ending doesn't need it to.** From `[3]*Look at [1]me!`,
   the line `*Look at me, *Em-i-ly!` has "me" on pitch 2. README.md says that it keeps its pitch, and
   NOTES.md that a final move is spread over a longer ending.
9. **A spelled-out word counts as the word itself.** In `C-A-T spells cat!`, the delivery notes
   emphasize `the 2nd "cat"`, though an actor sees only one.
