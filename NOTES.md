# Notes

## Open questions
- SPEC.md gives no file format or notation. The ones in README.md are our own.
- What is a "final rise or fall"? We take the direction of the line's last change of pitch, even if
  level syllables follow it.
- Does "match the script" cover capitals and punctuation? We say no, and compare the words' letters.

## Rules that must always hold
1. My syllables are read from left to right, whatever rows I typed them on.
2. A picture that says something other than the script is refused.
3. A carried melody has its main emphasis on a syllable that I marked as stressed.
4. A carried melody ends as the original does: rising, falling or level.
5. Every syllable of a new line appears exactly once, in order.
6. A printed picture shows the same melody as the notation beside it.
