# Reviews

## 2027-01-09, of a6e2c4c

Tried on the built program:
- About 370,000 generated edits of spoken Finnish with known answers: corrections, typos, retypings,
  numbers, fillers, deletions, keeps and moves. In the 200,000 with no deletions or numbers, every
  wrong answer had a warning near it.
- 20,000 generated recordings with `--frame` and `--out`, checking the times, the words' bytes and
  the markers. All were right.
- Odd tables, JSON, marks and options. `--out` through links, onto inputs, pipes and devices. A WAV
  that's cut short, and the program's own output as its input. Nothing was damaged, and nothing
  panicked.
- 30,000 words: on one line, twice over, half deleted, all retyped, in 3,000 moves and against the
  wrong transcript. The slowest took 13 s.

In the cases below, "said" is the word list. Word i, counting from 0, starts at 1 + 0.5 i seconds and
lasts 0.3. There are no options.

### Bugs

**1. A sentence that was deleted beside a strikeout is cut with it, with no warning. Correcting a
spelling can bring that on.**

    said:  muutin saareen minä kaipasin isää sinä talvena mä en tiedä meri veti
    copy:  Muutin saareen. ~~Minä en tiedä.~~ Meri veti.

- Right: only "mä en tiedä" is cut. "minä kaipasin isää sinä talvena" stays with a warning, and the
  edit is 4400 ms. That's what `~~Mä en tiedä.~~` gives. SPEC.md says that correcting a spelling never
  removes any sound, and README.md that deleting words cuts nothing.
- Got: just "muutin saareen" and "meri veti", 1900 ms, and "No warnings".

It also happens with no repeated word, and with no correction:

| Said between "saareen" and "meri" | Strikeout | Wrongly cut | Warning |
|-|-|-|-|
| tää on nyt se mitä mä haluun tehä emmä tota | `~~en minä tota~~` | on … tehä, which `~~emmä tota~~` keeps | only that "tää" stays |
| no tota isä kuoli sinä talvena tota | `~~No tota~~` | isä … tota | none |
| no isä kuoli sinä talvena se on totta ja äiti lähti | `~~No tota~~` | isä … totta | only that "ja äiti lähti" stays |

NOTES.md lets missing words be cut if one strikeout encloses them. These were beside it. The copy in
the second row could be read either way, but the reading that loses sound is taken silently.

**2. A kept word that's spelled just as in the word list is cut, and the script still shows it.**

    said:  no emmä tiiä mitä öö siit tulee
    copy:  no ~~en minä~~ tiiä ~~öö~~ siitä tulee

- Right: "tiiä" is heard, by rules 3 and 6 in NOTES.md. With `~~emmä~~` the edit is "no tiiä mitä siit
  tulee", with a warning that "mitä" isn't in the transcript.
- Got: "no mitä siit tulee". The script says "tiiä" where "mitä" plays. The one warning is that "en"
  is taken to mean "emmä", which is cut.

With no correction at all, the kept word is cut and the struck one plays:

    said:  kyl se siis siit sit lähti
    copy:  Kyl ~~siis~~ siit lähti.

- Right: "kyl se siit sit lähti", with warnings that "se" and "sit" aren't in the transcript.
- Got: "kyl se siis sit lähti". The one warning is that "se siis" isn't in the transcript. Nothing
  says that "siit" is gone.

**3. If the copy leaves out a spoken name, the answer goes to the wrong speaker, with no warning.**

    said:  miksi muutit aino mä kaipasin merta se on totta
    copy:  Toimittaja: Miksi muutit?
           Aino: Minä kaipasin merta.
           Se on totta.

- Right: the last two lines are Aino's, with a warning that "aino" isn't in the transcript. That's
  what happens if she's called Tyyne. NOTES.md lets a name count as speech, but a deleted word is to
  get a warning, and by rule 9 no punctuation goes under another speaker.
- Got: "Toimittaja: Aino: Minä kaipasin merta.", "Toimittaja: Se on totta." and no warning. Initials
  do it too, as with `MM:` after an "mm" that the copy lacks.

If the name is struck, sound is lost as well:

    said:  hyvä aino miksi muutit saareen no tota mä kaipasin merta
    copy:  Toimittaja: Hyvä.
           ~~Aino: No tota~~ Minä kaipasin merta.

- Right: "aino miksi muutit saareen" stays with a warning, as it does with `~~Tyyne: No tota~~`.
- Got: it's cut, with no warning, and the script gives Aino's answer to Toimittaja.

### For the owner to decide
README.md or NOTES.md allows each of these, but they could hurt.

- **A struck name can go on the air.** Said "se oli matti virtanen mutta kakskyt vuotta sitten", with
  `Se oli ~~Matti Virtanen~~ mutta 20 vuotta sitten`, plays "matti". It's like "mutta", and "20" is
  near. There's a warning, as there is when `~~Virtanen~~ Lahtinen` plays the real name. In the second
  case the script shows only the pseudonym. Should a struck name ever count as a correction?
- **The script can hide a struck word that plays.** Said "oli kiva toi naapurin ukko aamusin", with
  `oli kiva tuo ~~naapurin ukko~~ aamusin`, plays "naapurin". Only the warnings show it.
- **Retyping can lose sound, though SPEC.md says never.** `~~emmä~~ en minä` and `~~kaksi~~ 2` cut the
  word, with a warning. Said "no ni niinku kaikki muuttu", with `no ~~ni~~ niin ~~niinku~~ kaikki
  muuttui`, cuts "ni" and plays "niinku", and only the second is warned of.
- **A masked word can't be struck.** If the word list has a swear word as `***`, that's silence. So
  `no ~~***~~ joo` plays it, with no warning, and the script leaves it out.
- **Deleting one of two long takes spoils the marks on the other.** With two equal takes of 1,000
  words, and 50 words struck in the one that's left, 38 words are cut and there are 209 warnings.
  Takes of 300 words are fine, and so is striking the take.
- **`--frame` can't help where words are timed back to back.** A cut between such words stays off
  its frame, with a warning, so the picture still drifts. This is the open question in NOTES.md.
