#!/bin/sh
# Edits an interview of 30,000 words, which lasts over four hours, and checks every source time.
# The transcript has corrections, compounds, short and long strikeouts, and a long deletion.
set -e

awk '
  function random(n) { seed = (seed * 16807) % 2147483647; return seed % n }
  function new_word(  word, left) {
    for (left = 1 + random(5); left > 0; left--) word = word syllables[1 + random(count)]
    return word
  }
  BEGIN {
    seed = 1
    count = split("ka ta mi nä se on jo kin lai suu pä vy rö hel to ne", syllables)
    print "start,end,word" > "words.csv"
    for (i = 0; i < 30000; i++) {
      word = new_word()
      start = 1000 + 500 * i
      printf "%de-3,%de-3,%s\n", start, start + 300, word > "words.csv"

      is_deleted = i >= 20000 && i < 21000
      is_struck = (i % 50 >= 20 && i % 50 < 24 && !is_deleted) || (i >= 5000 && i < 8000)
      if (i == 0 || (was_struck && !is_struck)) print start - 100 > "expected"
      if (is_struck && !was_struck) print start - 100 > "expected"

      if (length(word) > 4 && random(4) == 0) word = word "n"
      space = i % 50 == 10 ? "" : i % 50 == 0 ? "\n" : " "
      if (is_struck != was_struck) space = is_struck ? space "~~" : "~~" space
      if (!is_deleted) printf "%s%s", space, word > "transcript.txt"
      was_struck = is_struck
    }
    print start + 300 > "expected"
  }'

"$PROGRAM" words.csv transcript.txt --json > edit.json
grep -E '"source_(in|out)_ms"' edit.json | tr -cd '0-9\n' | diff expected -

# Every pause has room for the nearest frame. The recording ends on one, just as its speech does.
"$PROGRAM" words.csv transcript.txt --json --duration 15000.8 --frame 40 > edit.json
awk '{ print int(($1 + 20) / 40) * 40 }' expected > moved
grep -E '"source_(in|out)_ms"' edit.json | tr -cd '0-9\n' | diff moved -
