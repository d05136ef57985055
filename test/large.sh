#!/bin/sh
# Runs the built program, $PROGRAM, on a sheet with many entries and on some with very long lines.
set -eu

expect_count() {
  found=$(grep -o -- "$1" out | wc -l)
  [ "$found" -eq "$2" ] || { echo "expected '$1' $2 times, but found it $found times"; exit 1; }
}

# Writes the file $1 by the awk statements in $2, which may call repeat(text, times).
write_sheet() {
  awk 'function repeat(text, times) { while (times-- > 0) printf "%s", text }
    BEGIN {'"$2"'}' > "$1"
}

write_sheet many '
  for (i = 0; i < 20000; i++) {
    print "say: Is that a cat?\n|           caaat?\n| Is that a\nlike: Is that an *el-e-phant?"
  }
'
"$PROGRAM" many > out
expect_count 'End on a rise' 40000

write_sheet long '
  printf "say: "; repeat("a cat ", 50000)
  printf "\n| ";  repeat("  cat ", 50000)
  printf "\n| ";  repeat("a     ", 50000)
  printf "\nlike: "; repeat("an *el-e-phant ", 60000)
  printf "\nlike: "; repeat("one *ti-ger ", 50000)
  printf "\nlike: *No\n"
'
"$PROGRAM" long > out
expect_count 'End on a rise' 4
"$PROGRAM" --notation long > out
expect_count phant 60000
expect_count 'one \[2\]\**ti-' 50000

write_sheet sums_and_holds '
  printf "say: "; repeat("5 - -2 / ", 50000)
  printf "1\n| "; repeat("5   -2   ", 50000)
  printf "1\n| "; repeat("  -    / ", 50000)
  printf "\nsay: No\n| No"; repeat("  ~~", 50000)
  printf "\n|   "; repeat("~~  ", 50000)
  printf "\n"
'
"$PROGRAM" sums_and_holds > out
expect_count 'Hold the new pitch of "No" for 1 beat' 100000
"$PROGRAM" --notation sums_and_holds > out
expect_count '5 \[1\]- \[2\]\**-2 \[1\]/' 50000

# Each new question's partner is the one at the far end of the picture.
write_sheet sentences '
  printf "say: "; repeat("A **cat. ", 50000); printf "Me?"
  printf "\n| ";  repeat("  *CAT ", 50000)
  printf "\n| ";  repeat("A      ", 50000); printf "Me"
  printf "\nlike: "; repeat("*You? A *ti-ger. ", 40000)
  printf "\n"
'
"$PROGRAM" sentences > out
expect_count '^  Sentence ' 130001
expect_count 'End on a rise' 89999

# A count of 50,000 words on two rows is spread over a longer one and a shorter one.
write_sheet counts '
  printf "say: "; repeat("a, b, ", 25000); printf "go!"
  printf "\n| ";  repeat("  b ", 25000); printf "*go"
  printf "\n| ";  repeat("a   ", 25000)
  printf "\nlike: "; repeat("*sev-en, ", 150000); printf "*go!"
  printf "\nlike: "; repeat("*ten, ", 10000); printf "*go!"
  printf "\n"
'
"$PROGRAM" --notation counts > out
expect_count '\[2\]sev-en, sev-en, sev-en, ' 25000
expect_count '\[1\]ten, \[2\]ten, ' 5000

# One raised word of 100,000 syllables, as many pauses that meet, and long runs of dashes and dots.
write_sheet marks '
  printf "say: "; repeat("la-", 100000); printf "la now"
  printf "\n| ";  repeat("la-", 100000); printf "la"
  printf "\n| ";  repeat("   ", 100000); printf "   now"
  printf "\nsay: Go "; repeat("on ", 100000)
  printf "\n| *Go ";   repeat("... on ", 100000)
  printf "\nlike: *Run on"
  printf "\nsay: Go\n| Go"
  printf "\nlike: "; repeat("(*Etc.). ", 50000)
  printf "\nlike: *Sum "; repeat("5 – –2 ", 50000); repeat(".)", 100000)
  printf "\n"
'
"$PROGRAM" --notation marks > out
expect_count '^\[2\]\*la-la' 1
expect_count 'Run \.\.\. on' 1
expect_count 'Etc\. →' 50000
expect_count '– –2' 50000

# An opening peak of 100,000 syllables is carried onto a short sentence, and onto a count.
write_sheet peak '
  printf "say: "; repeat("la-", 100000); printf "la, a, go"
  printf "\n| ";  repeat("la-", 100000); printf "la"
  printf "\n| ";  repeat("   ", 100000); printf "   a *go"
  printf "\nlike: The *cats can *go"
  printf "\nlike: "; repeat("Thir-*teen, ", 10); printf "*go"
  printf "\n"
'
"$PROGRAM" --notation peak > out
expect_count '^\[1\]The \[2\]cats \[1\]can' 1
expect_count '^\[1\]Thir-\[2\]teen, ' 1
