#!/bin/sh
# Runs the built program, $PROGRAM, in an empty folder.
set -e

printf 'start,end,word\n1,2,no\n3,4,tota\n5,6,joo\n' > words.csv
printf 'No ~~tota~~ joo.\n' > transcript.txt
"$PROGRAM" words.csv transcript.txt | grep -qF '(2300 ms)'
"$PROGRAM" --help | grep -q usage

# Six seconds of 16-bit mono, at one sample a second.
printf 'RIFF0\0\0\0WAVEfmt \20\0\0\0\1\0\1\0\1\0\0\0\2\0\0\0\2\0\20\0data\14\0\0\0aabbccddeeff' > tape.wav
"$PROGRAM" words.csv transcript.txt --audio tape.wav --out edit.wav > /dev/null
grep -qa 'bbffcue ' edit.wav

# A hard link to an input is that input.
for input in words.csv transcript.txt tape.wav; do
  ln -f "$input" linked
  status=0
  "$PROGRAM" words.csv transcript.txt --audio tape.wav --out linked 2> /dev/null || status=$?
  test "$status" = 2
done
