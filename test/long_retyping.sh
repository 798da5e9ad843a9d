#!/bin/sh
# Edits an interview of 30,000 words with a retyped word on every line, and checks that none is cut.
# Each line has a timestamp, and the word list times every space.
set -e
. "$(dirname "$0")/interviews.sh"

generate '
  BEGIN {
    times_spaces = 1
    for (line = 0; line < 3000; line++) {
      write(sprintf("[%d:%02d] Aino:", now / 60000, now / 1000 % 60))
      for (i = 0; i < 8; i++) write(" " say_rare())
      say("et emmä")
      write(" ~~et~~ että en minä .\n")
    }
  }'

"$PROGRAM" words.csv transcript.txt > edit.txt
grep -qF '(14999800 ms)' edit.txt
test "$(grep -c 'Nothing is cut for "et"' edit.txt)" = 3000
test "$(grep -c 'Aino: ' edit.txt)" = 3000
