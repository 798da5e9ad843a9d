# Notes

## Rules that must always hold
1. No cut falls inside a timed word.
2. Padding never brings back a struck word, or any part of one.
3. Every word that I kept is heard whole, once, and in the order that I asked for.
4. Neighboring pieces that need no cut are one piece.
5. The running length is the sum of the pieces, in whole milliseconds.
6. Correcting a spelling never removes any sound, within the limit that README.md gives.
7. I'm warned of every cut where speech is too tight.
8. Adding timestamps to speakers' names, or entries that aren't words to the word list, changes nothing in the edit.
9. No punctuation in the script is shown under another speaker than the one on whose line I wrote it.
10. The written file has every sample of every word that plays, exactly as recorded, once and in the order that I asked for. It has no sample of any other word.
11. My input files are never changed, and `--out` never holds part of an edit.
12. The written sound is cut at just the times that the list gives.
13. No strikeout cuts three or more words in a row that my copy lacks, unless a warning names them.
14. Where I replace or shorten a speaker's name, the struck part never labels that speech, within the limit that README.md gives.

## Other rules
These are the ones that neither SPEC.md nor README.md gives.

### Reading the files
- Timed words are sorted by their start, once their times are rounded to the nearest millisecond.
- The times of an entry that's silence aren't checked. Symbols such as =, ° and ♪ are words in the word list, and so are # and ‰. A `~` isn't.
- A line of the transcript ends at LF, CR, CR LF, a vertical tab, a page break or one of Unicode's line breaks.

### Marks
- Each labeled passage must be placed exactly once, and not inside itself. Labels ignore case. A passage plays even if its place is inside a strikeout.
- In README.md's rule for a `~~` directly before a word, the struck text may be a note or punctuation, and other marks on either side of the `~~` are passed over. A `~~` with a space before it and none after it never closes a strikeout from an earlier line. The line that's named is the one where the strikeout began.
- A timed word that's only partly struck or moved stays whole, and goes with its first part that plays.

### Like words and rewordings
- Two words are alike if at most half of their letters differ, ignoring case and punctuation. A compound may stand for up to four words, if at most a third differ. Two single words with up to two thirds of their letters changed are faintly alike.
- A rewording may have any number of words on either side. A word between two rewordings is still matched, so its mark is followed.
- Unlike words at the edge of a strikeout are cut only if they stand one for one, and no corrected word that stays is beside them. So `~~25~~` doesn't cut "kakskyt viis". Either way there's a warning.
- A kept word only wins a timed word from a struck neighbor if it has no other sound that's spelled just like it. So for "mä mä", `~~minä~~ mä` cuts the first. Two words are neighbors if nothing between them has like sound.

### Retyping
- A faintly alike word beside a strikeout is a correction too, as in `~~oo~~ ole`, within README.md's limits. But it isn't "a like word" in README.md's rule for retyping, so `~~No~~ joo 25` cuts "no".
- In that rule, any word of a strikeout may be the correction. Notes and punctuation may come between the strikeout and the like word, but not a speaker's name or another strikeout. A joined or split compound is differently spelled, and a change of case or punctuation isn't. Struck words that spell one timed word are a correction together.
- A correction counts as deleted even where that changes its neighbors' sound. For "mä mä mä" and a number, `~~mä~~ minä ~~minä~~ 25` plays the first "mä" in place of the second, with warnings. A faint retyping nearby fares just as it would without the correction.
- A correction deep in a strikeout is still cut, like any word deleted there, unless the rest of the strikeout then fits an unbroken run. A strikeout that's only partly respelled is left alone if those words cut nothing.

### Words that only one side has
- A strikeout's unbroken run is looked for between the like matches of the words on either side, whether those are kept or struck. It leaves a rewording beside it at least one timed word, and a retyping all of its sound. Of several runs, a strikeout that fitted none at first gets the closest in spelling, and then the earliest.
- Timed words that the transcript lacks are cut, with no warning, if they're away from every kept passage. At the edge of a moved passage, they stay behind.
- Timed words that a strikeout encloses count as lacking even if unlike words, such as a number, are written in their place, or if their own were taken as corrections. Unlike words that are cut at a strikeout's edge get just the warning that they're "taken to mean" the sound.
- Struck words that have no sound get a warning if they're within eight words of text that plays.

### Speakers' names
- A speaker's name is the capitalized words and numbers that begin a line, up to a colon. It may end in a struck part of a word, as in `Aino V~~irtanen~~:`, and its colon may directly follow a strikeout.
- A timestamp beside a name never counts as speech, and may have a decimal comma. Anywhere else, a time is an ordinary word or note.
- A speaker's name, a note or loose punctuation counts as speech only where the word list has it, spelled the same, or where the name is a retyping. For that, the word list has to spell the struck word the same, and then all of the name is speech. In `~~Ajattelin~~:`, and after struck speech as in `~~Aino: No~~ Ajattelin:`, the word is speech if it's merely like the timed word there.
- A name that's struck whole is replaced by the first words that I typed on its line, if they end in a colon and have no like sound. If they aren't a name, as in `~~Aino:~~ Saaren asukas:`, the speaker doesn't change, and they get a warning.
- An old name may be struck after the new one, as in `Tyyne: ~~Aino:~~`, with no warning. If sound is left in its place, it's struck speech.

### The script
- The script has the producer's spelling, but follows the word list where her copy lacks or strikes some of what's heard. It leaves out written words that have no sound. Speech from the word list goes on the line of the last written word that stands for it.
- Punctuation never leaves its line or its passage. If it stands apart and isn't struck, it goes with the nearest heard word before it there, or failing that with the next. If it's written against a struck word's end, it goes with the nearest heard word before it there, unless that has its own, and is otherwise dropped. So is punctuation with no heard word there at all.
- Punctuation stands apart if there's a space between it and the word or `{A}` before it. The text outside all kept and moved passages counts as one passage, so the period in `{A: meri}.` stays behind.

### Cuts and padding
- A cut where timed words overlap refuses the edit. Every such place is named in one run, one to a line, in the order of the recording.
- Padding takes at most half of a pause between words, until `--frame` moves the cut. Either way, no silence plays twice. Pauses inside a piece keep their length.
- A word's very start or end is in the pause, so a frame may leave a piece no padding.

### Words that take no time
- Such a word ends a pause like any other, and if it's kept, it ends the padding.
- Striking one that touches both of its neighbors makes no cut, and so no fade and no marker, since those go by the printed pieces. It gets tight-cut warnings, which make no label tight, and the script begins a new line there. Two pieces that `--frame` makes meet across such a struck word are listed as one too.

### The recording and the written sound
- A recording is cut short if it's smaller than its header or any of its chunks says, or if its sound ends partway through a sample. Whatever follows its chunks is ignored, and the last of them needs no pad byte.
- A recording with two formats or two chunks of sound is refused, and so is an RF64 file. One that's a folder or a pipe can't be read.
- The edit has an extensible header if the recording does, with the same speaker positions. If that header leaves a whole number's lowest bits unused, a fade rounds toward zero in the bits that are used.
- A word's samples run from the one nearest its start up to, but not including, the one nearest its end.
- `--fade` goes to the nearest number of samples by itself, so all full fades are equally long. Without `--out`, it does nothing.
- The first marker is tight if the cut into the first piece is, and the last is "end tight" if the cut out of the last piece is. A piece with no samples still has its marker, and an edit with no pieces has just "end", at 0.

### The file at `--out`
- If `--out` is a symbolic link, the file that it leads to is replaced. A folder or a pipe can't be written, and nor can an edit that passes the 4 GiB that a WAV holds.
- The sound is written before the list is printed, so it stays if the list is then lost.
- A run that's killed as it writes, even by Ctrl-C, may leave a hidden file beside `--out`. The next run that writes there removes it.
