// Carries the marks over from the written words to the timed ones. In any doubt, the sound stays.
import ./alignment { Match }
import ./rules
import ./transcript { Stretch, Transcript }
import ./written_word { WrittenWord }

// The written words that stand for a match's sound. Unless they matched a timed word, speakers,
// notes and punctuation stand for none.
pub fn spoken_words(marked: Transcript, found: Match) -> List<WrittenWord> {
  found.written.slice(marked.words).filter(word => is_spoken(word, found))
}

pub fn is_spoken(word: WrittenWord, found: Match) -> Bool {
  word.role is :speech or found.fit is not :unmatched
}

// The stretches from the written word before a match to the one after it. Unmatched sound could
// belong to any of them, including an empty one between two strikeouts.
pub fn stretches_around(marked: Transcript, found: Match) -> [Stretch] {
  first = marked.words.get(found.written.from - 1)?.stretch else 0
  last = marked.words.get(found.written.to)?.stretch else (marked.stretches.size - 1)
  marked.stretches[first..last + 1]
}

// Whether a slot is what the marks ask for. If they leave a doubt, any slot is fair, and so is
// none.
spec fn is_fair_slot(marked: Transcript, found: Match, slot: Size?) -> Bool {
  (not rules.is_struck(marked, found) or slot is none)
    and (not rules.is_kept(marked, found) or slot is not none)
    and every asked: Size {
      if rules.is_wanted_at(marked, found, asked) { slot == asked }
    }
}

// Returns the place of a match's sound in the running order, or none if it's cut out.
pub fn slot_of(marked: Transcript, matches: [Match], at: Size) -> Size? {
  require at < matches.size
  claim is_fair_slot(marked, matches[at], result)

  // Only a mark removes sound.
  claim if marked.removes_nothing() { result is not none }

  found = matches[at]
  for word in found.written.slice(marked.words) {
    if is_spoken(word, found) and marked.plays(word) { return marked.stretches[word.stretch].slot }
  }

  words = spoken_words(marked, found)
  if not words.is_empty() and accounts_for_sound(marked, matches, at, words.size) { return none }

  // Unmatched sound at the edge of a moved passage stays behind.
  candidates = stretches_around(marked, found).filter(stretch => stretch.plays())
  (try candidates.min_by(stretch => stretch.is_moved)).slot
}

// Whether a match's sound is surely that of its written words. Unlike ones, such as 2 for "kaksi",
// go by their position if they're one for one, unless the sound could be the rest of a kept word
// that was corrected, as "radio" is when "yleis radio" becomes "Yle".
fn accounts_for_sound(marked: Transcript, matches: [Match], at: Size, written_count: Size) -> Bool {
  if matches[at].fit is not :unmatched { return true }
  has_corrected_neighbor = [at - 1, at + 1].any(side => {
    neighbor = matches.get(side) else return false
    neighbor.fit is :respelled and spoken_words(marked, neighbor).any(word => marked.plays(word))
  })

  not has_corrected_neighbor and matches[at].timed.count() == written_count
}

pub spec fn are_in_order(matches: [Match]) -> Bool {
  every j in 0..matches.size {
    every i in 0..j { matches[i].timed.to <= matches[j].timed.from }
  }
}

// Lists the timed words that play, by their positions in the recording, in the order they're heard.
pub fn running_order(marked: Transcript, matches: [Match]) -> List<Size> {
  proved require are_in_order(matches)
  claim rules.leaves_out_struck_words(result, marked, matches)
  claim rules.plays_kept_words_once(result, marked, matches)
  claim rules.is_in_asked_order(result, marked, matches)
  claim every word in result {
    any found in matches { word < found.timed.to }
  }

  claim if marked.removes_nothing() {
    every found in matches {
      every word in 0..found.timed.to { result.has(word) }
    }
  }

  in_slot_order(word_slots(marked, matches))
}

// Returns the slot of each timed word.
fn word_slots(marked: Transcript, matches: [Match]) -> List<Size?> {
  proved require are_in_order(matches)
  claim every found in matches {
    every word in found.timed.from..found.timed.to {
      word < result.size and is_fair_slot(marked, found, result[word])
    }
  }

  claim every found in matches { found.timed.to <= result.size }
  claim result.is_empty() or any found in matches { found.timed.to == result.size }
  claim if marked.removes_nothing() {
    every slot in result { slot is not none }
  }

  var slots = List<Size?>()
  for at, found in matches { slots.grow_to(found.timed.to, slot_of(marked, matches, at)) }
  slots
}

// Words that share a slot stay in the order of the recording.
fn in_slot_order(slots: [Size?]) -> List<Size> {
  claim every word in result { word < slots.size }
  claim every word, slot in slots {
    result.count(played => played == word) == if slot is none { 0 } else { 1 }
  }

  claim every j in 0..result.size {
    every i in 0..j {
      slots[result[i]] is some(earlier)
        and slots[result[j]] is some(later)
        and (earlier < later or (earlier == later and result[i] < result[j]))
    }
  }

  var order = List<Size>()
  for word, slot in slots {
    if slot is not none { order.push(word) }
  }

  order.sort_by(word => (slots[word] else panic("only words with a slot were listed"), word))
  order
}
