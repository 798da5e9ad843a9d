# Radio Edit on Paper

`radio-edit` lets you edit a recorded interview by marking up its transcript. You strike phrases,
keep passages and move them, and it gives you an exact list of cuts. It aligns your copy with a list
of timed words, whatever spellings you've fixed, and cuts in the pauses. Given the recording, it also
writes the edit as a WAV file.

## Making an edit
Build the program with `stet release -o out/radio-edit`. It takes two files: the timed words, such
as a speech recognizer writes, and your marked copy of the transcript. Here is an example of each.

    $ head -4 example/words.csv
    start,end,word
    0.52,0.86,miksi
    0.90,1.34,muutit
    1.38,1.92,saareen

    $ cat example/transcript.txt
    {A}
    Toimittaja: Miksi muutit saareen?
    Aino: ~~No tota~~ Minä olen asunut Helsingissä ~~niinku~~ 25 vuotta.
    Kesämökillä on hiljaista. [huokaa] {A: Minä kaipasin merta.}

    $ out/radio-edit example/words.csv example/transcript.txt
    Piece  Source in    Source out   Length       Plays at
        1  0:00:10.800  0:00:12.360  0:00:01.560  0:00:00.000
        2  0:00:00.420  0:00:02.020  0:00:01.600  0:00:01.560
        3  0:00:03.800  0:00:05.600  0:00:01.800  0:00:03.160
        4  0:00:06.115  0:00:10.140  0:00:04.025  0:00:04.960

    Script
        1  Aino: Minä kaipasin merta.
        2  Toimittaja: Miksi muutit saareen?
        3  Aino: Minä olen asunut Helsingissä
        4  Aino: 25 vuotta.
           Aino: Kesämökillä on hiljaista.

    Running length 0:00:08.985 (8985 ms)

    Warnings
      0:00:06.100  line 3  Too tight to cut cleanly: 30 ms between "niinku" and "kakskyt".
      0:00:06.130  line 3  "25" is taken to mean "kakskyt viis", which stays.

The table gives each piece's place in the recording and in the edit, and the script shows what it
says. Each warning has a time in the recording and a line of your copy. Listen to those places before
you trust the edit, and to any that fall under the [limits](#limits).

### The timed words
The word list is a table or JSON. A table needs a first line that names the columns `start`, `end`
and `word`, separated by commas, semicolons or tabs. JSON needs objects with those three names, in an
array, in `words`, or in each of `segments` as Whisper writes them. Times are in seconds, and a table
may use decimal commas. This file and your copy are refused unless they're in UTF-8.

An entry whose word is empty, blank or only punctuation is silence, just as if it weren't listed.
Signs that are read aloud, such as %, are words.

### Marking the transcript
Leave the text in the order that it was spoken, and add marks. They may span lines and be combined.

| Mark | Meaning |
|-|-|
| `~~words~~` | Strike these words. If you only delete them, they stay, with a warning. |
| `[[words]]` | Keep this passage. Once you use this mark, only kept and moved passages play. Without it, all that isn't struck plays. |
| `{A: words}` | Move this passage. Its label is any one word. |
| `{A}` | Play passage A here. |
| `[huokaa]` | This is a note. It stays on one line, and has no marks inside it. |
| `Aino:` | This is a speaker's name, at the start of a line. |

Change case, punctuation and spelling freely, and join or split compounds. Put narration and other
text of your own in a note. Strikeouts don't nest, so take out the inner marks when you strike around
one.

Where a mark doesn't fit the timed words, the sound stays and you get a warning. To cut it, strike it
as the warning spells it.

## Hearing the edit
Give your recording with `--audio`, and a name for the edit with `--out`:

    out/radio-edit words.csv transcript.txt --audio tape.wav --out edit.wav

This prints the list, and writes its pieces back to back, with the recording's rate, channels and
kind of sample. The recording is a WAV of 16-, 24- or 32-bit whole numbers or 32-bit floats, with a
plain or extensible header. A field recorder's extra chunks are skipped. An hour at 48 kHz in 24-bit
stereo takes a few seconds at most on a fast disk, and about 15 MB of memory.

- **Cuts.** Every time goes to the nearest sample, with a half going up. A piece runs from its
  source in up to, but not including, its source out. So the file's length may differ from the
  running length by under one sample for each piece.
- **Fades.** Each piece fades in and out in a straight line. A fade is shortened to fit the padding,
  so it never touches a word, and there's none where there's no padding.
- **Markers.** There's a cue point at each piece's first sample, labeled with its number, and one
  labeled "end" after the last sample. A label such as "3 tight" means that the cut on either side
  of it is warned of as too tight.

An older file at `--out` is replaced only once the new one is complete. A run that's refused, or
can't write the sound, prints no list and leaves nothing new behind.

## Cutting on whole frames
If video is cut from the same list, give a frame's length, which is 40 ms for 25 frames a second, or
20 for 50:

    out/radio-edit example/words.csv example/transcript.txt --duration 13 --frame 40

Each source in and out then moves to the nearest multiple of it, with a half going up, so a piece may
get a little more or less padding. Lengths, "plays at" times and the written sound follow.

A cut never leaves its pause. If the nearest frame would clip a word, bring back some of a struck
one or pass the recording's end, the cut goes to the frame on its other side. If no frame begins in
the pause at all, the cut stays where it was, with the warning "This cut isn't on a frame", whose
kind in the JSON is `off_frame`.

## Options
| Option | Meaning |
|-|-|
| `--padding MS` | The most silence to keep at each end of a piece, before `--frame` moves it. The default is 100. |
| `--min-pause MS` | Warn of a cut in a shorter pause than this. The default is 80. |
| `--duration SECONDS` | The recording's length. Without it, the recording's last word gets no padding. |
| `--json` | Print JSON, with times in milliseconds. |
| `--audio FILE` | The recording. Its length, rounded down to a millisecond, takes the place of `--duration`. |
| `--out FILE` | Also write the edit's sound. It needs `--audio`, and can't be one of the three inputs. |
| `--fade MS` | The length of each fade, or 0 for none. The default is 10. |
| `--frame MS` | Cut on whole frames of this length. It needs `--duration` or `--audio`. |

It exits with 0 for an edit, even one with warnings, 1 for a mistake in a file, 2 for a wrong option
or a file that can't be read, and 3 if the sound can't be written or the list was lost. A recording
that's of another kind, is cut short or ends before its speech is a mistake in a file.

## Finer points of marking

### Speakers' names
A note or a timestamp may stand before a name, or between the name and its colon, as in
`[00:12] Aino:` or `Aino (1:02:03.5):`. A timestamp is digits with colons, bare or in round or square
brackets, and changes nothing in the edit.

To replace or shorten a name, strike it there, as in `~~Aino Virtanen~~ Tyyne:`, `~~Aino:~~ Tyyne:` or
`Tyyne ~~Virtanen~~:`. The struck part then never labels that speech, within the
[limit](#the-script-can-name-the-wrong-speaker) below. A name that's struck whole and not replaced, as
in `~~Aino: No~~ joo`, still names the speaker.

### Tildes
A lone `~` is refused, unless it's inside a note or directly before a digit, as in `~20`.

A `~~` directly before a word closes a strikeout only if struck text from that line is directly
before it too, as in `~~kesä~~mökki`. Otherwise it's refused as a strikeout left open.

### Deleting beside a strikeout
Where a strikeout's words fit an unbroken run of like timed words that no kept word needs, it cuts
just that run. Otherwise it may cut what it encloses, which can be words that you deleted beside it.
If that's three or more timed words in a row for which your copy has no like words, you're warned,
unless they wouldn't play anyway:

    "niinku tota öö" isn't in the transcript. It's cut with the strikeout around it.

That warning's kind in the JSON is `cut_with_strikeout`.

Where two neighbors could stand for one timed word, a kept one that's spelled just like it wins over
a struck one that only resembles it. So it does over one that's outside the kept passages.

### Correcting by retyping
You can correct a word by striking it and typing it again, as in `~~Helsinkissä~~ Helsingissä` or
`~~et~~ että`. Its sound stays, with the warning "Nothing is cut for". The
[limits](#a-retyping-can-lose-its-sound) below say when it doesn't.

That can look just like striking a repeat, so one rule decides. If a like but differently spelled
word is directly beside the strikeout, the two kept words on each side are looked at. If the cut
would leave any of them with no sound, or only "taken to mean" something, the struck word is a
correction. The edit is then as if you had deleted it, but for that warning.

If the rule keeps a repeat that you meant to cut, as in `~~mä~~ minä 25`, spell the word beside it
the same: `~~mä~~ mä 25`.

A retyping at the start of a line can look like a name, as in `~~Aattelin~~ Ajattelin: nyt` or
`Ajattelin: ~~Aattelin:~~ nyt`. If the struck word is in the word list there, and the new one is like
it, it's a retyping. It then goes as it would with a comma for the colon, and the speaker stays.

## Limits
The program can misread your copy in the ways below, and there isn't always a warning. Listen to the
edit where your copy has any of them.

### A retyping can lose its sound
- A retyped word can still be cut, with a warning, if:
  - over half of its letters were changed, as in `~~toi~~ tuo`
  - another word comes between the strikeout and the new spelling, as in `minä olen ~~mä oon~~`
  - the two kept words on each side all find like sound, as can happen in a run of similar words.
- An unlike retyping is cut, as in `~~emmä~~ en minä` or `~~kaksi~~ 2`, with a warning that the new
  word has no sound. For a sign, as in `~~astetta~~ °`, there may be none, and the script shows the
  sign.
- A retyping can take the sound of a like struck word beside it. In `~~ni~~ niin ~~niinku~~`, "ni" is
  cut and "niinku" plays, and only the second is warned of.
- A retyped passage of over 50 words can lose its sound, with a warning, unless about half of its
  words are unchanged. Just under half may not be enough, as when dialect is put into standard Finnish.
- A retyping before a colon is cut with no warning if over half of its letters were changed, or if
  the struck word comes after the colon with none of its own, as in `Ajattelin: ~~Aattelin~~ nyt`.
  The new word is then a speaker.

### A strikeout can cut more than you struck
- One or two timed words in a row that a strikeout encloses, and your copy lacks, are cut with no
  warning.
- A strikeout can take a deleted word that's like one of its own, or that passes for part of a
  compound, as "ku no" does for "kun". That's cut with no warning, and its own word may stay. A struck
  name, as in `~~Aino: No~~`, does the same if the name was spoken there and your copy lacks it. Any
  deleted words in between are then cut too.
- Deleting hundreds of words within about 50 of a mark can put the words between out of line. A
  strikeout may then cut kept words, or struck ones may play, and so may speech from outside the kept
  passages. The warnings needn't say that anything was cut. Deleting one of two long, equal takes can
  do the same, as it did with takes of 1,000 words and not with 300. Strike such passages instead.
- If the text can't say which of several equal words is struck, as with `25 ~~kakskyt viis~~ 25 25`
  for "kakskyt viis" said four times, one of them is cut, and the neighbors get warnings.
- Two strikeouts that are both left open cut all that's between them, if the second `~~` passes for
  a closing one by the rule on [tildes](#tildes).

### A struck word can play
- A strikeout inside another still plays, with no warning, if it opens against other text, as in
  `~~se (~~Matti~~) oli~~`, or before a space, a note or loose punctuation.
- Narration that's typed beside a strikeout, and not in a note, can pass for a correction wherever it
  resembles the struck words. Some of those then stay, with a warning.
- A struck name that's like the word beside it passes for a correction, with a warning, as in
  `~~Matti Virtanen~~ mutta 20`. With a like pseudonym, as in `~~Virtanen~~ Lahtinen`, the real name
  plays and the script shows only the pseudonym.
- A correction that also looks like a struck neighbor may keep that one in, with a warning. For "et
  mä emmä", `[[että]] ~~mä~~ en minä` plays "mä".
- A rewording beside a strikeout can take some of its sound, as in `tuo ~~naapurin ukko~~` for "toi
  naapurin ukko". The warnings show that, but the script doesn't.
- A masked word, such as `***` in the word list, is silence. Striking it does nothing, with no
  warning, and the script leaves it out.
- A faint retyping at the edge of a kept passage, as in `[[Ei ~~oo~~ ole.]]`, can lose its sound and
  pull in speech from outside the passage, with warnings.

### The script can name the wrong speaker
- If you replace a struck name, and the word list has the new name at that very place, it's speech,
  since `~~Aino:~~ Sanoin: ei` looks just the same. The struck name then labels the line. After struck
  speech, as in `~~Aino: No~~ Tyyne:`, a timed word that's merely like the new name does it too.
- A real name in `~~No~~ Aino:` or `Aino: ~~No:~~` passes for a retyping. So "no" plays, with a
  warning, and the speaker doesn't change.
- A corrected word with a colon is taken for a new name if it directly follows a struck one, as in
  `~~Aino:~~ Ajattelin:` for "aattelin". Its sound stays, with a warning.
- If a name was spoken just before its own label, and your copy lacks it, the label counts as that
  speech. What follows goes to the speaker before, with no warning. Initials such as `MM:` do it too.
- A label with a lowercase word isn't a name, as in `Ainon äiti:`, `Aino von Essen:` or
  `Aino (haastateltava):`. What follows goes to the speaker before, and there's only a warning if the
  label is in text that plays, or within eight words of it. That warning quotes the label, even if
  it's struck.

### Frames and the recording
- `--frame` can't move a cut whose pause has no frame, which is usual where words are timed back to
  back. The picture can drift by under a frame at each of those, so strike or keep up to a longer
  pause if you can.
- A recording can be refused for ending before speech that it has all of. Word times go to the
  nearest millisecond, but its length is rounded down. So one of 5.99977 seconds is refused if its
  last word ends at 5.9997.

## What's proved and what's tested
The proofs start from the words, the marks and the recording's length as they were read. They end at
the list of pieces and warnings, and at the choice of samples for each piece. What's proved holds for
every edit that's printed.

They don't say that the alignment matches each written word with the right sound. Beside a strikeout,
a wrong match can cut a word that you kept or deleted, or play one that you struck, and there isn't
always a warning. The [limits](#limits) have such cases.

Indexes and sums that aren't proved safe are checked as the program runs, and it stops if one fails.
The files that are named below are in `src/`.

### Cuts fall in the pauses
It's proved that:
- No cut falls inside a timed word.
- A piece has all the sound of its own words, and its padding has none of any other word's.
- Padding never passes the recording's end. Until `--frame` moves a cut, it's never more than
  `--padding`, and it's exactly that wherever the pause is at least twice as long.
- Neighbors that need no cut are one piece, so none begins where the one before it ends.
- The cuts are refused only if one falls where words overlap, and always then.

It's only tested that every such overlap is named, by comparison with a plain version, and that no
silence plays twice, on generated edits (`main.tests`, `cuts.tests`).

### The times add up
It's proved that the running length is the sum of the pieces, and that each "plays at" time is the
sum of those before it, in whole milliseconds. If the command exits with 0, it has printed its whole
report, unless you asked for help.

Writing the list as text or JSON is only tested, by comparison with a plain version (`main.tests`).

### What you keep is heard, and what you strike isn't
If the alignment is right, it's proved that:
- No piece has any sound of a word that you struck, or that your keep marks leave out. This doesn't
  cover a word that's only partly removed, or is taken as a correction. At the edge of the removed
  text, it only covers words that are spelled like the timed ones.
- Every kept word is heard whole and once, however you spelled it. So is a word that you deleted
  from text that plays.
- Kept words play in the order that the marks ask for. Sound that's matched with words from several
  passages goes with the first of those words that plays.

`rules.stet` has the exact terms. These are only tested:
- Reading the files, and working out from the marks which text plays and in what order. The marks
  are compared with a plain version, and any three overlapping strikeouts are tried (`marks.tests`,
  `transcript.tests`, `word_list.tests`).
- That a strikeout cuts just the unbroken run that it fits, and that a kept word wins the sound that's
  spelled just like it. Both are tried with every choice of a few deleted lookalikes around them
  (`pins.tests`).
- What happens to unlike words at the edge of a strikeout, and where deleted words play
  (`selection.tests`).
- That timestamps beside names, and entries that aren't words, change nothing. Both are tried on
  generated files (`heading.tests`, `word_list.tests`).

### Correcting a spelling removes no sound
It's proved that:
- If the marks remove nothing, every timed word is heard, however the transcript is spelled.
- The alignment uses each timed and each written word once, in order. The only words that it skips
  are those that it takes as corrections, and it's checked on every run that you struck them.

Once your marks remove something, this rule is only tested. So are these, which it depends on:
- That the alignment matches the right words. The tests try every way to correct, strike, keep and
  move any three of 14 easily confused phrases, and every way to correct and strike any four with a
  rewording among them (`plan.tests`). They also try retyped words, retyped passages and second takes
  of up to 1,000 words, marks between rewordings, and a four-hour interview. The alignment can be
  wrong past the limits on retyping, where a phrase is repeated or a passage is mostly rewritten, and
  where your copy lacks timed words near a strikeout or a speaker's name.
- Which struck words are corrections. The tests try every way to correct and retype any three of
  nine phrases (`retyping.tests`, `corrections.tests`).

### You're warned where to listen
It's proved that:
- Wherever the edit parts two words in a pause shorter than `--min-pause`, there's a warning at that
  time, and nothing else is called too tight.
- Wherever a strikeout cuts three or more timed words in a row that the alignment matches with no
  like words, there's a warning at the time of the first, unless they wouldn't play anyway.

These are only tested (`warnings.tests`):
- The wording of warnings, and so that the second of those quotes the words. The same goes for the
  warnings that aren't listed here as proved.
- That there's a warning when the alignment is wrong. The tests try every way to correct and strike
  any four of five phrases. Where your copy lacks timed words, there may be none.

### The script says who speaks
Nothing is proved of the script. These are tested:
- Its words, and where its punctuation goes, which is compared with a plain version (`script.tests`).
- Who speaks each line, and so that the struck part of a name never labels its speech. Thirteen ways
  to rename a speaker are compared with just writing the new name, and a retyping before a colon with
  the same before a comma (`speakers.tests`).

### Cuts go to whole frames
It's proved that:
- `--frame` moves each cut to the nearest frame in its pause, with a half going up, and leaves it if
  there's none. `--frame 1` moves nothing.
- Every source in and out is on a frame or has a warning at its time, and only a cut that's off a
  frame gets that warning.

It's only tested that `--frame` leaves the script's words and the other warnings alone, on generated
edits (`frames.tests`).

### The sound is cut as the list says
It's proved that:
- Each piece is cut at the samples nearest its listed times. That takes in every sample of the words
  in it, and no sample of any other word.
- No fade reaches a word's samples, and fading changes no byte between a piece's two fades.
- There's a marker for each piece and one for the end, each after all the samples of those before.

Reading and writing WAV files is only tested, and so it's only tested that the chosen samples reach
the file, once and in order. The same goes for the fades' lengths and levels, and the markers' labels.
Whole files are compared with a plain version, on generated recordings of every kind and on one of a
gigabyte (`audio.tests`, `wav.tests`). They haven't been tried in an audio editor.

### Your files are safe
It's proved that the only file that's saved is `--out`, and only after the system has said that it's
none of the three inputs. With `--out`, no list is printed unless that save succeeded.

It's only tested that `--out` never holds part of an edit. The tests try a kill, a power cut and a
failing disk at every step, and two runs at once (`audio.tests`).
