# Reviews

## 2027-01-09, at d71c1bd

### What was tried
- Every case in examples.jsonl and ticket.jsonl. They all match.
- 10,000 random pictures with 40,000 `like:` lines, which held over 17,000 spread counts. A separate
  model checked the reading, the emphasis, the ending, and a count's steps and pauses. Each printed
  picture was fed back in, and gave the notation beside it.
- 90,000 entries of jumbled letters, marks, signs, emoji and combining characters. None panicked.
- About 120 lines by hand: dots beside quotes, brackets and ellipses, titles, sums, other alphabets,
  near misses between picture and script, a byte order mark, Windows line ends and a full disk.
- Large sheets, such as 100,000 `like:` lines, 100,000 mistakes, a count of 200,000 words and a
  picture of 2,000 rows. Each took under 2 s.

### Bugs
1. **A full stop after a dot and a bracket or quote is taken for an ellipsis.** Two sentences become
   one, and the actor is told to pause where nobody typed a pause. With `--notation`:

       say: Get up at 7 a.m. Can you?
       |     *up              *you?
       | Get     at 7 a.m. Can
       like: Get *toys (cars, etc.). Can *you?

   The `like:` line has no ellipsis. README.md ends a sentence at a word with `.` after it, and
   none of its limits covers this. So it should be two sentences with no pause, as it is when it's
   typed `Get *toys, cars, etc. Can *you?`:

       [1]Get [2]*toys, [1]cars, etc. ↘ [1]Can [2]*you? ↗

   The program exits with 0, and loses the full stop, the emphasis on "toys" and the first fall:

       [1]Get toys cars, etc ... Can [2]*you? ↗

   `say:` lines have the same fault. Change the one above to `Get up at 7 (a.m.). Can you?`, and its
   correct picture is refused: `"*you?" is marked for the main emphasis, but so is "*up" on line 2`.
   `He said "Stop.". Go!` gets a pause too.

### For the owner to decide
These follow README.md or NOTES.md, or fall between their rules. Each could mislead an actor, and
none gives a warning.

1. **A minus can vanish.** `5 – 2 is 3` and `It is –3 today`, with the en dash that word processors
   put in, are printed as "5 2 is 3" and "It is 3 today". So is the plain `-` lost from `5- 2`,
   `1 - ½` and `5 - _ = 3`. The heading still has it. Should such lines be refused?
2. **A number can change.** `0.5 - .25` becomes two sentences, "0.5 -." and "25". `What is 2*3?` is
   headed "What is 23?" and printed as `2-*3`, since the star is read as a stress.
3. **A picture may show another number than the script.** `15` is accepted for `1.5`, `12` for `1/2`,
   and `Is it -3?` for `Is it 3?`. The script's number is printed.
4. **A starred word can be emphasized on its weak syllable.** With `say: Is it a gi-*raffe?`, a
   picture's `*giraffe` puts the main emphasis on "gi". `GIRAFFE` puts it on "raffe".
5. **Capitals on part of a word are ignored** unless a hyphen or a change of row sets them off.
   Neither `baNAna` nor `DOG's` gives the emphasis, even if the script has `ba-na-na`.
6. **A quote beside `. ...` joins two sentences.** NOTES.md asks about `"A dog." ... Say dog.`, and
   `A dog. "... Say dog."` does the same. The first sentence loses its emphasis and its ending.
7. **One missing star undoes a count's spread.** From a climbing "One, two, three!", the line
   `*One, *two, *three, *four, *five, six!` emphasizes "three" and then goes flat, which is what the
   ticket complained of. So does `*One, *two, *three, *four, *five, and *six!`.
8. **A countdown can open with a leap up.** From "Three, two, one!" on three falling rows,
   `E-*lev-en, *ten, *nine, *eight!` starts as `[1]E-[3]lev-en`.
