// Reads the producer's copy against the timed words. The alignment may show that a name is speech,
// or that a struck word is a correction, and then the copy is amended and aligned again.
import ./align
import ./alignment { Match }
import ./corrections
import ./recording { TimedWord }
import ./selection
import ./spoken_names
import ./transcript { Transcript }
import ./written_word { WrittenWord }

pub type Reading {
  pub readonly written: Transcript,   // The producer's own copy.
  pub readonly corrected: Set<Size>,  // Where it has struck words that are corrections.
  pub readonly spoken: Set<Size>,     // Where it has speech that only looks like a name.
  pub readonly marked: Transcript,    // Her copy as those amend it, whose marks the edit follows.
  pub readonly matches: List<Match>,  // These refer to the words of `marked`.
}
  // Only struck words are left out as corrections, and every mark stays as it is.
  claim @written.with_speech(@spoken).lacks_only(@corrected, @marked)

pub fn Reading.new(timed: [TimedWord], take written: Transcript) -> Reading {
  claim identical(result.written, old written)
  claim alignment.cover(result.matches, timed.size, result.marked.words.size)

  var corrected = Set<Size>(), spoken = Set<Size>()

  // The position in `written` of each word of `marked`.
  var remaining: List<Size> = List.filled_by(written.words.size, at => at)

  // Deleting a word can pass its sound on to another struck word, which then has its turn.
  loop {
    marked = written.with_speech(spoken).without(corrected)
    matches = align.align(timed, marked)
    not_names = spoken_names.find(timed, marked, matches)
    if not not_names.is_empty() {
      for at in not_names { spoken.add(remaining[at]) }
      continue
    }

    found = corrections.find(marked, matches)
    if found.is_empty() {
      return Reading { written, corrected, spoken, marked, matches }
    }

    for at in found { corrected.add(remaining[at]) }
    remaining.retain(at => not corrected.has(at))
  }
}

// Whether the sound of the match at this position is in the edit.
pub fn Reading.plays(self, at: Size) -> Bool {
  selection.slot_of(@marked, @matches, at) is not none
}

// A struck word that `marked` leaves out, and how many of that copy's words come before its place.
pub data Correction { word: WrittenWord, words_before: Size }

// Returns them in the order that they're written.
pub fn Reading.corrections(self) -> List<Correction> {
  var found = List<Correction>()
  for position in @corrected.keys().sorted() {
    // `marked` has every word that's before this one in `written`, but for the earlier corrections.
    found.push(Correction { word: @written.words[position], words_before: position - found.size })
  }

  found
}

// Whether a mark parts two words of `marked`. A correction counts as deleted, so the mark at each
// end of its stretch does too, though `marked` still has them.
pub fn Reading.has_mark_between(self, earlier: WrittenWord, later: WrittenWord) -> Bool {
  marks = transcript.marks_between(earlier, later)
  if marks == 0 { return false }

  with_corrections = Set.of(@corrected.map(at => @written.words[at].stretch))
  deleted_marks = 2 * with_corrections.count(stretch => earlier.stretch < stretch < later.stretch)
  marks > deleted_marks
}
