#!/bin/sh
# Edits an interview of 30,000 words in which every line needs a second look. It has a pseudonym, a
# strikeout beside a deleted lookalike, one around deleted words, and one that's like a kept word.
set -e
. "$(dirname "$0")/interviews.sh"

generate '
  function say_struck(speech) {
    expect_cut(now - 100)
    say(speech)
    expect_cut(now - 100)
  }
  BEGIN {
    expect_cut(0)
    for (line = 0; line < 1500; line++) {
      write("~~Aino Virtanen~~ Tyyne: " say_rare() " ~~Minä en tiedä.~~ ")
      say("minä kaipasin")
      say_struck("mä en tiedä")
      write(say_rare() " ~~Kaikki halvempaa.~~ ")
      say_struck("kaikki niinku tota öö halvempaa")
      write(say_rare() " kyl ~~siis~~ siit lähti ")
      say("kyl se")
      say_struck("siis")
      say("siit sit lähti")
      write(say_rare() "\n")
    }
    expect_cut(now - 200)
  }'

"$PROGRAM" words.csv transcript.txt --json > edit.json
check_cuts expected
test "$(grep -c '"cut_with_strikeout"' edit.json)" = 1500
test "$(grep '"speaker"' edit.json | sort -u | tr -d ' ')" = '"speaker":"Tyyne",'
