# Reviews

## 2027-01-09, of a6e2c4c

Tried on the built program:
- About 370,000 generated edits of spoken Finnish with known answers: corrections, typos, retypings,
  numbers, fillers, deletions, keeps and moves. In the 200,000 with no deletions or numbers, every
  wrong answer had a warning near it.
- 20,000 generated recordings with `--frame` and `--out`, checking the times, the words' bytes and
  the markers. All were right.
- Odd tables, JSON, marks and options. `--out` through links, onto inputs, pipes and devices. A WAV
  that's cut short, and the program's own output as its input. Nothing was damaged, and nothing
  panicked.
- 30,000 words: on one line, twice over, half deleted, all retyped, in 3,000 moves and against the
  wrong transcript. The slowest took 13 s.

In the cases below, "said" is the word list. Word i, counting from 0, starts at 1 + 0.5 i seconds and
lasts 0.3. There are no options.

### Bugs

**1. A sentence that was deleted beside a strikeout is cut with it, with no warning. Correcting a
spelling can bring that on.**

    said:  muutin saareen minä kaipasin isää sinä talvena mä en tiedä meri veti
    copy:  Muutin saareen. ~~Minä en tiedä.~~ Meri veti.

- Right: only "mä en tiedä" is cut. "minä kaipasin isää sinä talvena" stays with a warning, and the
  edit is 4400 ms. That's what `~~Mä en tiedä.~~` gives. SPEC.md says that correcting a spelling never
  removes any sound, and README.md that deleting words cuts nothing.
- Got: just "muutin saareen" and "meri veti", 1900 ms, and "No warnings".

It also happens with no repeated word, and with no correction:

| Said between "saareen" and "meri" | Strikeout | Wrongly cut | Warning |
|-|-|-|-|
| tää on nyt se mitä mä haluun tehä emmä tota | `~~en minä tota~~` | on … tehä, which `~~emmä tota~~` keeps | only that "tää" stays |
| no tota isä kuoli sinä talvena tota | `~~No tota~~` | isä … tota | none |
| no isä kuoli sinä talvena se on totta ja äiti lähti | `~~No tota~~` | isä … totta | only that "ja äiti lähti" stays |

NOTES.md lets missing words be cut if one strikeout encloses them. These were beside it. The copy in
the second row could be read either way, but the reading that loses sound is taken silently.

**2. A kept word that's spelled just as in the word list is cut, and the script still shows it.**

    said:  no emmä tiiä mitä öö siit tulee
    copy:  no ~~en minä~~ tiiä ~~öö~~ siitä tulee

- Right: "tiiä" is heard, by rules 3 and 6 in NOTES.md. With `~~emmä~~` the edit is "no tiiä mitä siit
  tulee", with a warning that "mitä" isn't in the transcript.
- Got: "no mitä siit tulee". The script says "tiiä" where "mitä" plays. The one warning is that "en"
  is taken to mean "emmä", which is cut.

With no correction at all, the kept word is cut and the struck one plays:

    said:  kyl se siis siit sit lähti
    copy:  Kyl ~~siis~~ siit lähti.

- Right: "kyl se siit sit lähti", with warnings that "se" and "sit" aren't in the transcript.
- Got: "kyl se siis sit lähti". The one warning is that "se siis" isn't in the transcript. Nothing
  says that "siit" is gone.

**3. If the copy leaves out a spoken name, the answer goes to the wrong speaker, with no warning.**

    said:  miksi muutit aino mä kaipasin merta se on totta
    copy:  Toimittaja: Miksi muutit?
           Aino: Minä kaipasin merta.
           Se on totta.

- Right: the last two lines are Aino's, with a warning that "aino" isn't in the transcript. That's
  what happens if she's called Tyyne. NOTES.md lets a name count as speech, but a deleted word is to
  get a warning, and by rule 9 no punctuation goes under another speaker.
- Got: "Toimittaja: Aino: Minä kaipasin merta.", "Toimittaja: Se on totta." and no warning. Initials
  do it too, as with `MM:` after an "mm" that the copy lacks.

If the name is struck, sound is lost as well:

    said:  hyvä aino miksi muutit saareen no tota mä kaipasin merta
    copy:  Toimittaja: Hyvä.
           ~~Aino: No tota~~ Minä kaipasin merta.

- Right: "aino miksi muutit saareen" stays with a warning, as it does with `~~Tyyne: No tota~~`.
- Got: it's cut, with no warning, and the script gives Aino's answer to Toimittaja.

### For the owner to decide
README.md or NOTES.md allows each of these, but they could hurt.

- **A struck name can go on the air.** Said "se oli matti virtanen mutta kakskyt vuotta sitten", with
  `Se oli ~~Matti Virtanen~~ mutta 20 vuotta sitten`, plays "matti". It's like "mutta", and "20" is
  near. There's a warning, as there is when `~~Virtanen~~ Lahtinen` plays the real name. In the second
  case the script shows only the pseudonym. Should a struck name ever count as a correction?
- **The script can hide a struck word that plays.** Said "oli kiva toi naapurin ukko aamusin", with
  `oli kiva tuo ~~naapurin ukko~~ aamusin`, plays "naapurin". Only the warnings show it.
- **Retyping can lose sound, though SPEC.md says never.** `~~emmä~~ en minä` and `~~kaksi~~ 2` cut the
  word, with a warning. Said "no ni niinku kaikki muuttu", with `no ~~ni~~ niin ~~niinku~~ kaikki
  muuttui`, cuts "ni" and plays "niinku", and only the second is warned of.
- **A masked word can't be struck.** If the word list has a swear word as `***`, that's silence. So
  `no ~~***~~ joo` plays it, with no warning, and the script leaves it out.
- **Deleting one of two long takes spoils the marks on the other.** With two equal takes of 1,000
  words, and 50 words struck in the one that's left, 38 words are cut and there are 209 warnings.
  Takes of 300 words are fine, and so is striking the take.
- **`--frame` can't help where words are timed back to back.** A cut between such words stays off
  its frame, with a warning, so the picture still drifts. This is the open question in NOTES.md.

## 2027-01-09, of 82d6087

The code is as it was in the review above, so this one looked elsewhere. Tried on the built program:
- Speakers' names that are struck, corrected or oddly written, and speech that looks like a name.
- 40,000 short generated edits: corrections of single letters inside a word, struck fillers that the
  word list lacks, and retypings among keeps and moves. Every wrong answer had some warning.
- 1,350 edits of 1,500 words, with long kept passages, second takes and retyped paragraphs. Without
  retyping, no kept word was lost.
- About 2,200 edits of 4,000 words, with long passages deleted some way from a mark. See bug 1.
- Nested and unclosed marks, decomposed letters, a word list given twice, 20,000 equal words, the
  largest options, a full standard output, and `--out` as a dangling link, a long name or a private
  file. Nothing panicked or was damaged, and no timed run took over 3 s.

"Said" is the word list, timed as above, and there are no options.

### Bugs

**1. Deleting a long passage can make a strikeout two sentences away cut minutes of sound. Kept words
go too, and no warning says that anything was cut.**

This needs a long text, so the speech is the 3,950 words of this project's own notes. The copy
strikes 10 words, keeps the next 20, and deletes the 2,000 after those. Nothing is respelled.

    git show 82d6087:NOTES.md 82d6087:README.md | tr A-Z a-z | LC_ALL=C grep -o '[a-z]\+' > said
    awk 'BEGIN { print "start,end,word" } { print NR/2 + .5 "," NR/2 + .8 "," $0 }' said > words.csv
    sed '1101s/^/~~/; 1110s/$/~~/; 1131,3130d' said > copy.txt

- Right: 10 words are cut, and the edit is 1969900 ms, as it is without the deletion. README.md says
  that deleting words cuts nothing, and rule 3 in NOTES.md that every kept word is heard.
- Got: 647 words are cut, from 0:09:10.900 to 0:14:34.400, and the edit is 1651400 ms. All 20 kept
  words are among them. There are 13 warnings, and each is about later sound that stays.

Unlike bug 1 above, the deletion isn't beside the strikeout. Of 2,046 such edits of this text, 15
lost sound, up to 1,178 words, and 6 more played struck words. None failed with 50 kept words in
between, or with only 100 deleted. With keep marks in generated Finnish, 2 edits in 100 played over
800 words from outside them, with warnings.

**2. Retyping a word that begins a line and has a colon removes its sound, with no warning.**

    said:  mä kaipasin merta aattelin nyt riittää
    copy:  Aino: Minä kaipasin merta.
           ~~Aattelin~~ Ajattelin: nyt riittää.

- Right: nothing is cut, the edit is 2900 ms, and it's all Aino's. That's what happens if the two
  lines are joined, or the colon is a comma. SPEC.md says that correcting a spelling never removes
  any sound. The copy lacks no word, and this is within README.md's limit on retyping.
- Got: "aattelin" is cut, the edit is 2400 ms, and there's "No warnings". The script has a new
  speaker called "Ajattelin", who gets every line up to the next name. In the text, that looks just
  as if the word were heard.

`~~Toiseks~~ Toiseksi: isä kuoli` does the same, and so does `Ajattelin: ~~Aattelin:~~ nyt`.

**3. A speaker's name that's struck and replaced is still printed in the script.**

    said:  miksi muutit mä kaipasin merta
    copy:  Toimittaja: Miksi muutit?
           ~~Aino Virtanen~~ Tyyne: Minä kaipasin merta.

- Right: the answer is Tyyne's. The real name was struck and isn't heard, so it has no place in the
  script.
- Got: "Aino Virtanen Tyyne: Minä kaipasin merta.", in the text and in the JSON's `speaker`, and no
  warning. So the script ties the pseudonym to the real name.

`~~Toimittaja~~ Aino:`, which mends a wrong label, likewise gives "Toimittaja Aino". With the colon
struck too, as in `~~Aino:~~ Tyyne:`, the speaker is just "Aino", and a warning says that "Tyyne:"
isn't among the timed words.

### For the owner to decide
README.md or NOTES.md allows each of these, but they could hurt.

- **Striking a sentence brings back what was already struck in it.** `~~Mun naapuri ~~Matti
  Virtanen~~ varasti sen veneen.~~` plays just the name, with no warning. Two strikeouts left open,
  as in `~~tota hyvä. Mä kaipasin ~~niinku`, cut all that's between them. Both are refused if the
  second `~~` is on a later line. Should they be on one line too, since a line is often a whole answer?
- **A label with a lowercase word isn't a name,** so what follows `Ainon äiti:`, `Aino von Essen:` or
  `Aino (haastateltava):` goes to the speaker before. If the kept passage begins over eight words
  after the label, there's no warning.
- **A retyped paragraph can lose half of its sound, though nearly half of its words are unchanged.**
  One of 147 words, with 71 unchanged, lost 85. The warning says that they aren't among the timed
  words. NOTES.md asks for "about half", which standard Finnish for a dialect may not reach.
- **A faint retyping can pull in speech from outside a kept passage.** Said "ei oo no ku ei tääl ollu
  töitä", with `[[Ei ~~oo~~ ole.]] No kun ei täällä ~~ollu~~ ollut töitä.`, cuts "oo" and plays "no ku
  ei tääl ollu", with warnings. With `[[Ei ole.]]` and no strikeouts, it's right.
- **A sign typed for a struck word gets no warning.** `viis ~~astetta~~ °` cuts "astetta", and the
  script shows "viis °". `~~prosenttia~~ %` is warned of.
- **A recording can be refused for ending before speech that it has all of.** Word times round to the
  nearest millisecond, and its length rounds down. So 264,590 samples at 44.1 kHz, or 5.99977 s, are
  refused if the last word ends at 5.9997.
