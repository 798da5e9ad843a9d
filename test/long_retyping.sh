#!/bin/sh
# Edits an interview of 30,000 words with a retyped word on every line, and checks that none is cut.
# Each line has a timestamp, and the word list times every space.
set -e

awk '
  function random(n) { seed = (seed * 16807) % 2147483647; return seed % n }
  function say(word) {
    printf "%de-3,%de-3,%s\n%de-3,%de-3,\n", now, now + 300, word, now + 300, now + 500 > "words.csv"
    now += 500
  }
  BEGIN {
    seed = 1
    print "start,end,word" > "words.csv"
    for (line = 0; line < 3000; line++) {
      text = sprintf("[%d:%02d] Aino:", now / 60000, now / 1000 % 60)
      for (i = 0; i < 8; i++) {
        word = 10000000 + random(89999999)
        say(word)
        text = text " " word
      }
      say("et")
      say("emmä")
      print text " ~~et~~ että en minä ." > "transcript.txt"
    }
  }'

"$PROGRAM" words.csv transcript.txt > edit.txt
grep -qF '(14999800 ms)' edit.txt
test "$(grep -c 'Nothing is cut for "et"' edit.txt)" = 3000
test "$(grep -c 'Aino: ' edit.txt)" = 3000
