#!/bin/sh
# Edits an interview of 30,000 words in which every line needs a second look. It has a pseudonym, a
# strikeout beside a deleted lookalike, one around deleted words, and one that's like a kept word.
set -e

awk '
  function random(n) { seed = (seed * 16807) % 2147483647; return seed % n }
  function say(speech,  words, count, i) {
    count = split(speech, words)
    for (i = 1; i <= count; i++) {
      printf "%de-3,%de-3,%s\n", now, now + 300, words[i] > "words.csv"
      now += 500
    }
  }
  function say_struck(speech) {
    print now - 100 > "expected"
    say(speech)
    print now - 100 > "expected"
  }
  function say_rare(  word) {
    word = 10000000 + random(89999999)
    say(word)
    return word
  }
  BEGIN {
    seed = 1
    print "start,end,word" > "words.csv"
    print 0 > "expected"
    for (line = 0; line < 1500; line++) {
      text = "~~Aino Virtanen~~ Tyyne: " say_rare() " ~~Minä en tiedä.~~ "
      say("minä kaipasin")
      say_struck("mä en tiedä")
      text = text say_rare() " ~~Kaikki halvempaa.~~ "
      say_struck("kaikki niinku tota öö halvempaa")
      text = text say_rare() " kyl ~~siis~~ siit lähti "
      say("kyl se")
      say_struck("siis")
      say("siit sit lähti")
      print text say_rare() > "transcript.txt"
    }
    print now - 200 > "expected"
  }'

"$PROGRAM" words.csv transcript.txt --json > edit.json
grep -E '"source_(in|out)_ms"' edit.json | tr -cd '0-9\n' | diff expected -
test "$(grep -c '"cut_with_strikeout"' edit.json)" = 1500
test "$(grep '"speaker"' edit.json | sort -u | tr -d ' ')" = '"speaker":"Tyyne",'
