# Radio Edit on Paper

`radio-edit` turns the marks on an interview's transcript into an exact list of cuts. It aligns
your copy with a list of timed words, whatever spellings you've fixed, and cuts in the pauses.
Given the recording, it also writes the edit as a WAV file.

Build it with `stet release -o out/radio-edit`, and try the example:

    $ cat example/transcript.txt
    {A}
    Toimittaja: Miksi muutit saareen?
    Aino: ~~No tota~~ Minä olen asunut Helsingissä ~~niinku~~ 25 vuotta.
    Kesämökillä on hiljaista. [huokaa] {A: Minä kaipasin merta.}

    $ out/radio-edit example/words.csv example/transcript.txt
    Piece  Source in    Source out   Length       Plays at
        1  0:00:10.800  0:00:12.360  0:00:01.560  0:00:00.000
        2  0:00:00.420  0:00:02.020  0:00:01.600  0:00:01.560
        3  0:00:03.800  0:00:05.600  0:00:01.800  0:00:03.160
        4  0:00:06.115  0:00:10.140  0:00:04.025  0:00:04.960

    Script
        1  Aino: Minä kaipasin merta.
        2  Toimittaja: Miksi muutit saareen?
        3  Aino: Minä olen asunut Helsingissä
        4  Aino: 25 vuotta.
           Aino: Kesämökillä on hiljaista.

    Running length 0:00:08.985 (8985 ms)

    Warnings
      0:00:06.100  line 3  Too tight to cut cleanly: 30 ms between "niinku" and "kakskyt".
      0:00:06.130  line 3  "25" is taken to mean "kakskyt viis", which stays.

## Marking the transcript
Leave the text in the order that it was spoken, and add marks. They may span lines and be combined.

| Mark | Meaning |
|-|-|
| `~~words~~` | Strike these words. Deleting them cuts nothing. |
| `[[words]]` | Keep this passage. Once you use this mark, only kept and moved passages play. |
| `{A: words}` | Move this passage. Its label is any one word. |
| `{A}` | Play passage A here. |
| `[huokaa]` | A note, on one line, with no marks inside it. |
| `Aino:` | A speaker's name, at the start of a line. |

A note or a timestamp may stand before a name, or between the name and its colon, as in
`[00:12] Aino:` or `Aino (1:02:03.5):`. A timestamp is digits with colons, bare or in round or square
brackets, and changes nothing in the edit.

To replace or shorten a name, strike it there, as in `~~Aino Virtanen~~ Tyyne:`, `~~Aino:~~ Tyyne:` or
`Tyyne ~~Virtanen~~:`. The struck part then never labels that speech. A name that's struck whole and
not replaced, as in `~~Aino: No~~ joo`, still names the speaker.

That's the limit: if the word list has the new name at that very place, it's speech, and the struck
name labels the line, since `~~Aino:~~ Sanoin: ei` looks just the same. After struck speech, as in
`~~Aino: No~~ Tyyne:`, a timed word that's merely like the new name does it too.

Put narration and other text of your own in a note. Typed beside a strikeout, it can pass for a
correction and keep struck words in.

A lone `~` is refused, unless it's inside a note or directly before a digit, as in `~20`.

Strikeouts don't nest, so take out the inner marks when you strike around one. A `~~` directly before
a word closes a strikeout only if struck text from that line is directly before it too, as in
`~~kesä~~mökki`. Otherwise it's refused as a strikeout left open. That's the limit: an inner
strikeout still plays, with no warning, if it opens against other text, as in `~~se (~~Matti~~) oli~~`,
or before a space, a note or loose punctuation.

Change case, punctuation and spelling freely, and join or split compounds. Where a mark doesn't fit
the timed words, the sound stays and you get a warning. To cut it, strike it as the warning spells it.

Where two neighbors could stand for one timed word, a kept one that's spelled just like it wins over
a struck one that only resembles it. So it does over one that's outside the kept passages.

### Deleting beside a strikeout
Where a strikeout's words fit an unbroken run of like timed words that no kept word needs, it cuts
just that run. Otherwise it may cut what it encloses, which can be words that you deleted beside it.
If that's three or more timed words in a row for which your copy has no like words, you're warned,
unless they wouldn't play anyway:

    "niinku tota öö" isn't in the transcript. It's cut with the strikeout around it.

Its kind in the JSON is `cut_with_strikeout`. One or two such words in a row are cut with no warning.

### Correcting by retyping
You can also strike a word and type it again, as in `~~et~~ että`. That can look just like striking
a repeat, so one rule decides. If a like but differently spelled word is directly beside the
strikeout, the two kept words on each side are looked at. If the cut would leave any of them with no
sound, or only "taken to mean" something, the struck word is a correction. The edit is then as if
you had deleted it, with the warning "Nothing is cut for".

That's the limit. A retyped word can still be cut, with a warning, if:
- over half of its letters were changed, as in `~~toi~~ tuo`
- another word comes between the strikeout and the new spelling, as in `minä olen ~~mä oon~~`
- the two kept words on each side all find like sound, as can happen in a run of similar words.

If the rule keeps a repeat that you meant to cut, as in `~~mä~~ minä 25`, spell the word beside it
the same: `~~mä~~ mä 25`.

A retyping at the start of a line can look like a name, as in `~~Aattelin~~ Ajattelin: nyt` or
`Ajattelin: ~~Aattelin:~~ nyt`. If the struck word is in the word list there, and the new one is like
it, it's a retyping. It then goes as it would with a comma for the colon, and the speaker stays.

That's the limit. If over half of the letters were changed, or the struck word comes after the colon
with none of its own, as in `Ajattelin: ~~Aattelin~~ nyt`, it's cut with no warning and the new word
is a speaker. The other way round, a real name in `~~No~~ Aino:` or `Aino: ~~No:~~` passes for a
retyping, so "no" plays, with a warning, and the speaker doesn't change.

### Other limits
Listen to the edit where your copy has any of these. REVIEWS.md has an input for most of them.

These can lose sound:
- A strikeout can take a deleted word that's like one of its own, or that passes for part of a
  compound, as "ku no" does for "kun". That's cut with no warning, and its own word may stay. So can
  a struck name, as in `~~Aino: No~~`, if the name was spoken there and your copy lacks it.
- Deleting hundreds of words within about 50 of a mark can put the words between out of line. A
  strikeout may then cut kept words, or struck ones may play. So can deleting one of two long, equal
  takes. Strike such passages instead.
- An unlike retyping is cut, as in `~~emmä~~ en minä` or `~~kaksi~~ 2`, with a warning. For a sign, as
  in `~~astetta~~ °`, there may be none.
- A retyping can take the sound of a like struck word beside it. In `~~ni~~ niin ~~niinku~~`, "ni" is
  cut and "niinku" plays, and only the second is warned of.
- A retyped passage of over 50 words can lose its sound, with a warning, unless about half of its
  words are unchanged.
- Two strikeouts that are both left open cut all that's between them, if the second `~~` passes for
  a closing one by the rule above.

These can play a struck word:
- A struck name that's like the word beside it passes for a correction, with a warning, as in
  `~~Matti Virtanen~~ mutta 20`. With `~~Virtanen~~ Lahtinen`, the real name plays and the script
  shows only the pseudonym.
- A rewording beside a strikeout can take some of its sound, as in `tuo ~~naapurin ukko~~` for "toi
  naapurin ukko". The warnings show that, but the script doesn't.
- A masked word, such as `***` in the word list, is silence. Striking it does nothing, with no warning.
- A faint retyping at the edge of a kept passage, as in `[[Ei ~~oo~~ ole.]]`, can lose its sound and
  pull in speech from outside the passage, with warnings.

These can name the wrong speaker:
- If a name was spoken just before its own label, and your copy lacks it, the label counts as that
  speech. What follows goes to the speaker before, with no warning. Initials such as `MM:` do it too.
- A label with a lowercase word isn't a name, as in `Ainon äiti:`, `Aino von Essen:` or
  `Aino (haastateltava):`. What follows goes to the speaker before, and there's only a warning if the
  label is in or near text that plays. That warning quotes the label, even if it's struck.
- A corrected word with a colon is taken for a new name if it directly follows a struck one, as in
  `~~Aino:~~ Ajattelin:` for "aattelin". Its sound stays, with a warning.

## The timed words
A table needs a first line that names the columns `start`, `end` and `word`, separated by commas,
semicolons or tabs. JSON needs objects with those three names, in an array, in `words`, or in each
of `segments` as Whisper writes them. Times are in seconds, and a table may use decimal commas.

An entry whose word is empty, blank or only punctuation is silence, just as if it weren't listed.
Signs that are read aloud, such as %, are words.

## Hearing the edit
    $ out/radio-edit words.csv transcript.txt --audio tape.wav --out edit.wav

This prints the list, and writes its pieces back to back, with the recording's rate, channels and
kind of sample. The recording is a WAV of 16-, 24- or 32-bit whole numbers or 32-bit floats, with a
plain or extensible header. A field recorder's extra chunks are skipped. An hour at 48 kHz in 24-bit
stereo takes a few seconds at most on a fast disk, and about 15 MB of memory.

- **Cuts.** Every time goes to the nearest sample, with a half going up. A piece runs from its
  source in up to, but not including, its source out. So the file's length may differ from the
  running length by under one sample for each piece.
- **Fades.** Each piece fades in and out in a straight line. A fade is shortened to fit the padding,
  so it never touches a word, and there's none where there's no padding.
- **Markers.** There's a cue point at each piece's first sample, labeled with its number, and one
  labeled "end" after the last sample. A label such as "3 tight" means that the cut on either side
  of it is warned of as too tight.

An older file at `--out` is replaced only once the new one is complete. A run that's refused, or
can't write the sound, prints no list and leaves nothing new behind.

## Cutting on whole frames
    $ out/radio-edit words.csv transcript.txt --audio tape.wav --frame 40

If video is cut from the same list, give a frame's length: 40 ms for 25 frames a second, or 20 for
50. Each source in and out then moves to the nearest multiple of it, with a half going up, so a piece
may get a little more or less padding. Lengths, "plays at" times and the written sound follow.

A cut never leaves its pause. If the nearest frame would clip a word, bring back some of a struck
one or pass the recording's end, the cut goes to the frame on its other side. If no frame begins in
the pause at all, the cut stays where it was, with the warning "This cut isn't on a frame", whose
kind in the JSON is `off_frame`. The picture can drift by under a frame at each of those, so strike
or keep up to a longer pause if you can.

## Options
| Option | Meaning |
|-|-|
| `--padding MS` | The most silence to keep at each end of a piece, before `--frame` moves it. The default is 100. |
| `--min-pause MS` | Warn of a cut in a shorter pause than this. The default is 80. |
| `--duration SECONDS` | The recording's length. Without it, the recording's last word gets no padding. |
| `--json` | Print JSON, with times in milliseconds. |
| `--audio FILE` | The recording. Its length, rounded down to a millisecond, takes the place of `--duration`. |
| `--out FILE` | Also write the edit's sound. It needs `--audio`, and can't be one of the three inputs. |
| `--fade MS` | The length of each fade, or 0 for none. The default is 10. |
| `--frame MS` | Cut on whole frames of this length. It needs `--duration` or `--audio`. |

It exits with 0 for an edit, even one with warnings, 1 for a mistake in a file, 2 for a wrong option
or a file that can't be read, and 3 if the sound can't be written or the list was lost. A recording
that's of another kind, is cut short or ends before its speech is a mistake in a file.

## What's proved and what's tested
The proofs start from the words, the marks and the recording's length as they were read. They end at
the list of pieces and warnings, and at the choice of samples for each piece.

They don't say that the alignment matches each written word with the right sound. So SPEC.md's rule
that correcting a spelling never removes any sound is only tested, unless your marks remove nothing.
Beside a strikeout, a wrong match can cut a word that you kept or deleted, or play one that you
struck, and there isn't always a warning. The limits above have such cases.

Proved, for every edit that's printed:
- No cut falls inside a timed word.
- A piece has all the sound of its own words, and its padding has none of any other word's.
- Padding never passes the recording's end. Until `--frame` moves a cut, it's never more than
  `--padding`, and it's exactly that wherever the pause is at least twice as long.
- `--frame` moves each cut to the nearest frame in its pause, with a half going up, and leaves it if
  there's none. `--frame 1` moves nothing.
- Every source in and out is on a frame or has a warning at its time, and only a cut that's off a
  frame gets that warning.
- Neighbors that need no cut are one piece, so none begins where the one before it ends.
- The running length is the sum of the pieces, and each "plays at" time is the sum of those before
  it, in whole milliseconds.
- Wherever the edit parts two words in a pause shorter than `--min-pause`, there's a warning at that
  time, and nothing else is called too tight.
- Wherever a strikeout cuts three or more timed words in a row that the alignment matches with no
  like words, there's a warning at the time of the first, unless they wouldn't play anyway. That it
  quotes them is only tested.
- If the marks remove nothing, every timed word is heard, however the transcript is spelled.
- The alignment uses each timed and each written word once, in order. The only words that it skips
  are those that it takes as corrections, and it's checked on every run that you struck them.

Proved, if the alignment is right (`src/rules.stet` has the exact terms):
- No piece has any sound of a word that you struck, or that your keep marks leave out. This doesn't
  cover a word that's only partly removed, or is taken as a correction. At the edge of the removed
  text, it only covers words that are spelled like the timed ones.
- Every kept word is heard whole and once, however you spelled it. So is a word that you deleted
  from text that plays.
- Kept words play in the order that the marks ask for. Sound that's matched with words from several
  passages goes with the first of those words that plays.

It's also proved that the cuts are refused only if one falls where words overlap, and always then.
If the command exits with 0, it has printed its whole report, unless you asked for help.

Proved of the sound, though writing it into the file is only tested:
- Each piece is cut at the samples nearest its listed times. That takes in every sample of the words
  in it, and no sample of any other word.
- No fade reaches a word's samples, and fading changes no byte between a piece's two fades.
- There's a marker for each piece and one for the end, each after all the samples of those before.
- The only file that's saved is `--out`, and only after the system has said that it's none of the
  three inputs. With `--out`, no list is printed unless that save succeeded.

Only tested:
- Reading and writing WAV files, and so that the chosen samples reach the file, once and in order.
  The same goes for the fades' lengths and levels, and the markers' labels. Whole files are compared
  with a plain version, on generated recordings of every kind and on one of a gigabyte. They haven't
  been tried in an audio editor.
- That `--out` never holds part of an edit. The tests try a kill, a power cut and a failing disk at
  every step, and two runs at once.
- That the alignment matches the right words, and so that a correction beside a mark removes
  nothing. The tests try every way to correct, strike, keep and move any three of 14 easily confused
  phrases, and every way to correct and strike any four with a rewording among them. They also try
  retyped words, retyped passages and second takes of up to 1,000 words, marks between rewordings,
  and a four-hour interview. It can be wrong past the limit on retyping, where a phrase is repeated
  or a passage is mostly rewritten, and where your copy lacks timed words near a strikeout or a
  speaker's name. NOTES.md and the limits above have those cases.
- That a strikeout cuts just the unbroken run that it fits, and that a kept word wins the sound that's
  spelled just like it. Both are tried with every choice of a few deleted lookalikes around them.
- Who speaks each line, and so that the struck part of a name never labels its speech. Thirteen ways
  to rename a speaker are compared with just writing the new name, and a retyping before a colon with
  the same before a comma.
- Which struck words are corrections. The tests try every way to correct and retype any three of
  nine phrases.
- That there's a warning when the alignment is wrong. The tests try every way to correct and strike
  any four of five phrases. Where your copy lacks timed words, there may be none.
- What happens to unlike words at the edge of a strikeout, and where deleted words play.
- Reading the files, and working out from the marks which text plays and in what order. The marks
  are compared with a plain version, and any three overlapping strikeouts are tried.
- That timestamps beside names, and entries that aren't words, change nothing. Both are tried on
  generated files.
- Writing the list as text or JSON, and naming every overlap that's refused. Those are compared with
  a plain version too.
- The script, the wording of warnings, and the warnings that aren't listed as proved.
  Where punctuation goes is compared with a plain version.
- That `--frame` leaves the script's words and the other warnings alone, and that no silence plays
  twice. Both are tried on generated edits.

Indexes and sums that aren't proved safe are checked as the program runs, and it stops if one fails.
