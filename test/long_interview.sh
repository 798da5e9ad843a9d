#!/bin/sh
# Edits an interview of 30,000 words, which lasts over four hours, and checks every source time.
# The transcript has corrections, compounds, short and long strikeouts, and a long deletion.
set -e
. "$(dirname "$0")/interviews.sh"

generate '
  function new_word(  word, left) {
    for (left = 1 + random(5); left > 0; left--) word = word syllables[1 + random(count)]
    return word
  }
  BEGIN {
    count = split("ka ta mi nä se on jo kin lai suu pä vy rö hel to ne", syllables)
    now = 1000
    for (i = 0; i < 30000; i++) {
      is_deleted = i >= 20000 && i < 21000
      is_struck = (i % 50 >= 20 && i % 50 < 24 && !is_deleted) || (i >= 5000 && i < 8000)
      if (i == 0 || is_struck != was_struck) expect_cut(now - 100)
      word = new_word()
      say(word)

      if (length(word) > 4 && random(4) == 0) word = word "n"
      space = i % 50 == 10 ? "" : i % 50 == 0 ? "\n" : " "
      if (is_struck != was_struck) space = is_struck ? space "~~" : "~~" space
      if (!is_deleted) write(space word)
      was_struck = is_struck
    }
    expect_cut(now - 200)
  }'

"$PROGRAM" words.csv transcript.txt --json > edit.json
check_cuts expected

# Every pause has room for the nearest frame. The recording ends on one, just as its speech does.
"$PROGRAM" words.csv transcript.txt --json --duration 15000.8 --frame 40 > edit.json
awk '{ print int(($1 + 20) / 40) * 40 }' expected > moved
check_cuts moved
