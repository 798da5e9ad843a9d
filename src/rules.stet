// What the marks ask of the timed words, given the matches. Only claims use this. It shares no code
// with selection.stet, which it checks, and it says nothing of the sound that's in doubt.
import ./alignment { Match }
import ./transcript { Transcript }

// The slot of the written word at this position, or none if a mark removes it.
spec fn written_slot(marked: Transcript, at: Int) -> Size? {
  word = try marked.words.get(at)
  marked.stretches[word.stretch].slot
}

// Whether this written word asks for a match's sound. A note or a name only does if it matched.
spec fn asks_for_sound(marked: Transcript, found: Match, at: Int) -> Bool {
  word = marked.words.get(at) else return false
  written_slot(marked, at) is not none and (word.role is :speech or found.fit is not :unmatched)
}

// Whether the first written word that asks for a match's sound has this slot.
pub spec fn is_wanted_at(marked: Transcript, found: Match, slot: Int) -> Bool {
  any at in found.written.from..found.written.to {
    asks_for_sound(marked, found, at)
      and written_slot(marked, at) is some(asked)
      and asked == slot
      and every earlier in found.written.from..at { not asks_for_sound(marked, found, earlier) }
  }
}

// Whether anything plays from the written word before a match to the one after it.
spec fn has_playing_text_around(marked: Transcript, found: Match) -> Bool {
  first = marked.words.get(found.written.from - 1)?.stretch else 0
  last = marked.words.get(found.written.to)?.stretch else (marked.stretches.size - 1)
  any at in first..last + 1 { marked.stretches[at].slot is not none }
}

// Sound is kept if a word that plays is written in its place, however that's spelled, or if it was
// just deleted from text that plays.
pub spec fn is_kept(marked: Transcript, found: Match) -> Bool {
  (any at in found.written.from..found.written.to { asks_for_sound(marked, found, at) })
    or (found.written.from == found.written.to and has_playing_text_around(marked, found))
}

// Sound is struck if the words in its place are alike and are all removed, or if it's deep inside
// removed text. Text outside the kept passages is removed too.
pub spec fn is_struck(marked: Transcript, found: Match) -> Bool {
  is_alike = found.fit is not :unmatched and found.written.from < found.written.to
  (every at in found.written.from..found.written.to { written_slot(marked, at) is none })
    and (is_alike or not has_playing_text_around(marked, found))
}

// Whether a strikeout may take three or more timed words that have no like written ones, out of
// text that would otherwise play.
pub spec fn risks_unwritten_words(marked: Transcript, found: Match) -> Bool {
  first = marked.words.get(found.written.from - 1)?.stretch else 0
  last = marked.words.get(found.written.to)?.stretch else (marked.stretches.size - 1)
  found.fit is :unmatched
    and found.timed.to - found.timed.from >= 3
    and not is_kept(marked, found)
    and any at in first..last + 1 { marked.stretches[at].is_picked }
}

// These three are about a running order, which lists timed words by their positions.
pub spec fn leaves_out_struck_words(order: [Int], marked: Transcript, matches: [Match]) -> Bool {
  every found in matches {
    if is_struck(marked, found) {
      every word in found.timed.from..found.timed.to { not order.has(word) }
    }
  }
}

pub spec fn plays_kept_words_once(order: [Int], marked: Transcript, matches: [Match]) -> Bool {
  every found in matches {
    if is_kept(marked, found) {
      every word in found.timed.from..found.timed.to { order.count(played => played == word) == 1 }
    }
  }
}

// Words play in the order of their slots, and within a slot in the order of the recording.
pub spec fn is_in_asked_order(order: [Int], marked: Transcript, matches: [Match]) -> Bool {
  every j in 0..order.size {
    every i in 0..j {
      every a: Size, b: Size {
        if is_word_wanted_at(marked, matches, order[i], a)
            and is_word_wanted_at(marked, matches, order[j], b) {
          a < b or (a == b and order[i] < order[j])
        }
      }
    }
  }
}

pub spec fn is_word_wanted_at(marked: Transcript, matches: [Match], word: Int, slot: Int) -> Bool {
  any found in matches {
    found.timed.from <= word < found.timed.to and is_wanted_at(marked, found, slot)
  }
}
