// Decides where the edit may differ from what the copy asks for. warnings.stet puts that in words.
import ./alignment { Match }
import ./reading { Reading }
import ./selection
import ./transcript { Transcript }
import ./written_word { WrittenWord }

// How far inside a strikeout a difference still casts doubt on its edge, in written words.
const near_words = 8

// A strikeout may cut fewer words than this that the copy lacks, such as a filler, with no warning.
const fewest_unwritten_words = 3

pub type Doubt =
  | no_sound        // The written words have no timed ones.
  | not_written     // The timed words have no written ones, so they stay.
  | marks_dont_fit  // The sound stays whole, though a mark removes or parts its written words.
  | reworded        // The two sides are unlike, and are only matched by their position.

// Returns the doubt that a match raises. Where several fit, the first one here wins.
pub fn of_match(reading: Reading, at: Size) -> Doubt? {
  found = reading.matches[at]
  words = selection.spoken_words(reading.marked, found)

  // A difference doesn't matter if nothing that plays could depend on it.
  if not is_beside_playing_text(reading.marked, found)
      and not may_have_lost_sound(reading.marked, found, words.size) {
    return none
  }

  // With one side empty, there's nothing for the marks to fit, and nothing was reworded.
  if found.timed.count() == 0 { return :no_sound }
  if words.is_empty() { return :not_written }

  // This comes before a rewording, since it also tells her that she didn't get what she marked.
  if reading.plays(at) and not plays_as_one(reading, words) { return :marks_dont_fit }
  if found.fit is :unmatched { :reworded } else { none }
}

fn is_beside_playing_text(marked: Transcript, found: Match) -> Bool {
  selection.stretches_around(marked, found).any(stretch => stretch.plays())
}

// Whether removed words are short of sound near kept ones. Those may have taken it, and pushed the
// matches in between out of line.
fn may_have_lost_sound(marked: Transcript, found: Match, written_count: Size) -> Bool {
  if found.fit is not :unmatched or found.timed.count() >= written_count { return false }

  from = max(found.written.from - near_words, 0)
  to = min(found.written.to + near_words, marked.words.size)
  marked.words[from..to].any(word => marked.is_playing_speech(word))
}

// Whether the marks ask for all of these words, and keep them together.
fn plays_as_one(reading: Reading, words: [WrittenWord]) -> Bool {
  words.all(word => reading.marked.plays(word))
    and not reading.has_mark_between(words[0], words[words.size - 1])
}

// Whether a strikeout cuts enough timed words that the copy lacks to be warned of. They may have
// been deleted beside it. A match can have this as well as a `Doubt`.
pub fn cuts_unwritten_words(marked: Transcript, found: Match) -> Bool {
  found.fit is :unmatched
    and found.timed.count() >= fewest_unwritten_words
    and not is_beside_playing_text(marked, found)
    and selection.stretches_around(marked, found).any(stretch => stretch.is_picked)
}

// The corrections to warn of, by the match that each was written in or just before.
pub data Corrections {
  by_match: Map<Size, List<WrittenWord>> = Map(),
  after_last_match: List<WrittenWord> = [],
}

// Leaves out those that have nothing but removed text around them.
pub fn of_corrections(reading: Reading) -> Corrections {
  matches = reading.matches
  var placed = Corrections {}
  for correction in reading.corrections() {
    gap = correction.words_before
    at = matches.partition_point(found => found.written.from < gap and found.written.to <= gap)
    if not is_beside_playing_text(reading.marked, matches[min(at, matches.size - 1)]) { continue }

    if at < matches.size {
      placed.by_match.get_or_insert(at, []).push(correction.word)
    } else {
      placed.after_last_match.push(correction.word)
    }
  }

  placed
}
