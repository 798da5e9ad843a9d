# What the long_*.sh scripts share. They source this file, and it isn't a test itself.

# Runs an awk program that says an interview into words.csv, and writes its copy.
# A word starts at `now`, every half second, and lasts 300 ms. If `times_spaces` is set, the pause
# after each word has a row too.
generate() {
  awk '
    function random(n) { seed = (seed * 16807) % 2147483647; return seed % n }
    function row(start, end, word) { printf "%de-3,%de-3,%s\n", start, end, word > "words.csv" }
    function say(speech,  words, count, i) {
      count = split(speech, words)
      for (i = 1; i <= count; i++) {
        row(now, now + 300, words[i])
        if (times_spaces) row(now + 300, now + 500, "")
        now += 500
      }
    }
    function say_rare(  word) {
      word = 10000000 + random(89999999)
      say(word)
      return word
    }
    function write(text) { printf "%s", text > "transcript.txt" }
    function expect_cut(time) { print time > "expected" }
    BEGIN {
      seed = 1
      print "start,end,word" > "words.csv"
    }'"$1"
}

# Checks that edit.json has just the source ins and outs that this file lists.
check_cuts() {
  grep -E '"source_(in|out)_ms"' edit.json | tr -cd '0-9\n' | diff "$1" -
}
