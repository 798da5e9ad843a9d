#!/bin/sh
# Runs the built program, $PROGRAM, in an empty folder.
set -e

printf 'start,end,word\n1,2,no\n3,4,tota\n5,6,joo\n' > words.csv
printf 'No ~~tota~~ joo.\n' > transcript.txt
"$PROGRAM" words.csv transcript.txt | grep -qF '(2300 ms)'
"$PROGRAM" --help | grep -q usage
