#!/bin/sh
# Prints a script of a few thousand pages with the built program, and checks the pages' rules.
set -e

awk 'BEGIN {
  for (scene = 1; scene <= 5000; scene++) {
    printf "INT. ROOM %d - DAY\n\nRain falls.\n\n", scene
    for (turn = 0; turn < 4; turn++) {
      print (turn % 2 ? "JON" : "MARA")
      for (sentence = 0; sentence <= (scene + turn) % 7; sentence++) printf "Here is line %d of it. ", ++count
      printf "\n\n"
    }
  }
}' > long.txt

"$PROGRAM" long.txt --print pages > pages.txt
"$PROGRAM" long.txt --print scenes > scenes.txt

test "$(grep -c '^   MARA, JON$' scenes.txt)" = 5000
test "$(grep -c '(MORE)' pages.txt)" -gt 100
test "$(grep -c '(MORE)' pages.txt)" = "$(grep -c "(CONT'D)" pages.txt)"

# Each page fits, and its last words end a sentence.
awk 'BEGIN { RS = "\f" } {
  rows = split($0, row, "\n") - 1
  last = row[rows] ~ /\(MORE\)/ ? row[rows - 1] : row[rows]
  if (rows > 56 || last !~ /(it|falls)\.$/) { print "page " NR " is wrong"; exit 1 }
}' pages.txt

# Without what pagination adds, the words are the script's.
tr -d '\f' < pages.txt | grep -v -e '^$' -e '^ *[0-9]*\.$' -e '(MORE)' -e "(CONT'D)" | tr -s ' \n' '\n\n' > printed_words.txt
tr -s ' \n' '\n\n' < long.txt | cmp - printed_words.txt

# One paragraph of several megabytes takes no longer.
awk 'BEGIN { print "MARA"; for (i = 0; i < 300000; i++) printf "On and on. " }' > monologue.txt
test "$("$PROGRAM" monologue.txt --print pages | grep -c "MARA (CONT'D)")" -gt 1000

# Nor does one that's all closing quotes, in which no sentence ends.
awk 'BEGIN { print "MARA"; for (i = 0; i < 300000; i++) printf "»» " }' > quotes.txt
test "$("$PROGRAM" quotes.txt --print pages | grep -c "MARA (CONT'D)")" -gt 400

# Nor does a run of quotes that could be closing a sentence, until a letter shows that they open one.
awk 'BEGIN { printf "MARA\n行け。"; for (i = 0; i < 300000; i++) printf "“«"; print "x" }' > opening_quotes.txt
test "$("$PROGRAM" opening_quotes.txt --print pages | grep -c "MARA (CONT'D)")" -gt 300
