# Notes

## Open questions
- **What is a kept passage?** It could be whatever isn't struck, or a passage picked out by a mark. Both work: a transcript with no keep marks plays whole, and one with keep marks plays only its kept and moved passages.
- **Is a word that was deleted from the transcript struck?** No, since a deletion can't be told from a correction that made two words one. It stays, with a warning.
- **What if a word is struck and a similar one is typed beside it,** as in `~~Helsinkissä~~ Helsingissä`? That's taken as a spelling correction, so the sound stays, with a warning. A pseudonym that resembles the struck name is taken the same way.
- **What if a cut is needed where timed words overlap?** Any cut there would break a rule below, so the edit is refused and the message names the words.

## Rules that must always hold
1. No cut falls inside a timed word.
2. Padding never brings back a struck word, or any part of one.
3. Every word that I kept is heard whole, once, and in the order that I asked for.
4. Neighboring pieces that need no cut are one piece.
5. The running length is the sum of the pieces, in whole milliseconds.
6. Correcting a spelling never removes any sound.
7. I'm warned of every cut where speech is too tight.
