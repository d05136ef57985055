#!/bin/sh
# Runs the built program, $PROGRAM, on a sheet with many entries and on one with a very long line.
set -eu

expect_count() {
  found=$(grep -o -- "$1" out | wc -l)
  [ "$found" -eq "$2" ] || { echo "expected '$1' $2 times, but found it $found times"; exit 1; }
}

awk 'BEGIN {
  for (i = 0; i < 20000; i++) {
    print "say: Is that a cat?\n|           caaat?\n| Is that a\nlike: Is that an *el-e-phant?"
  }
}' > many
"$PROGRAM" many > out
expect_count 'End on a rise' 40000

awk 'function repeat(text, times) { while (times-- > 0) printf "%s", text }
BEGIN {
  printf "say: "; repeat("a cat ", 50000)
  printf "\n| ";  repeat("  cat ", 50000)
  printf "\n| ";  repeat("a     ", 50000)
  printf "\nlike: "; repeat("an *el-e-phant ", 60000)
  printf "\nlike: "; repeat("one *ti-ger ", 50000)
  printf "\nlike: *No\n"
}' > long
"$PROGRAM" long > out
expect_count 'End on a rise' 4
"$PROGRAM" --notation long > out
expect_count phant 60000
expect_count 'one \[2\]\**ti-' 50000
