// Once the copy is aligned, tells names from speech that looks like them, and says who speaks each
// line.
import ./align { Match, max_compound }
import ./heading { is_capitalized }
import ./likeness
import ./recording { TimedWord }
import ./span { Span }
import ./transcript { Transcript }
import ./written_word { WrittenWord }

// Returns the speaker of each line that names one. Words that match timed ones are speech, and
// struck ones only count if she typed no others.
pub fn by_line(marked: Transcript, matches: [Match]) -> Map<Int, Text> {
  var named = Map<Int, Text>()
  for name in names(marked, Span { from: 0, to: marked.words.size }) {
    line = marked.words[name.from].line
    typed = name.positions().filter(at => not marked.is_struck(at))
    if typed.is_empty() and (named.has(line) or is_replaced(marked, matches, name)) { continue }

    shown = (if typed.is_empty() { name.positions() } else { typed }).filter(
      at => align.match_of(matches, at).fit is :unmatched
    )
    if shown.is_empty() { continue }
    named[line] = shown.map(at => marked.words[at].text.trim_suffix(":")).join(" ")
  }

  named
}

// Whether she typed a label after a struck name, even one that isn't a name, such as "Ainon äiti:".
// That's any words up to a colon that have no like sound. Capitalized ones would be a name unless
// they'd been found to be speech.
fn is_replaced(marked: Transcript, matches: [Match], name: Span) -> Bool {
  var is_label = false
  for at in name.to..marked.words.size {
    word = marked.words[at]
    if word.line != marked.words[name.from].line { break }
    if not marked.is_struck(at) and word.is_speech_or_name() {
      if align.match_of(matches, at).fit is not :unmatched { break }
      if word.role is :speaker or not is_capitalized(word.text) { is_label = true }
    }

    if is_label and word.ends_in_colon() { return true }
  }

  false
}

// Among words that have no sound, returns the positions of any old name that was struck after the
// new one, as in "Tyyne: ~~Aino:~~". Speech with a colon after it is its retyping, so it's no name.
pub fn old_names(marked: Transcript, soundless: Span) -> List<Size> {
  names(marked, soundless)
    .filter_map(name => struck_after(marked, name))
    .filter(struck => {
      next = marked.words[struck.to..].first_where(word => word.is_speech_or_name())
      is_retyped = next is some(word) and word.role is :speech and word.ends_in_colon()
      not is_retyped and texts(marked, struck).all(text => is_capitalized(text))
    })
    .flat_map(struck => struck.positions())
}

// The words of each name in this part of the copy.
fn names(marked: Transcript, part: Span) -> List<Span> {
  var spans = List<Span>()
  for at in part.from..part.to {
    word = marked.words[at]
    if word.role is not :speaker { continue }
    if edit spans.last() is some(name) and name.to == at and continues(marked.words[at - 1], word) {
      name.to += 1
    } else {
      spans.push(Span.single(at))
    }
  }

  spans
}

fn continues(earlier: WrittenWord, word: WrittenWord) -> Bool {
  earlier.line == word.line and not earlier.ends_in_colon()
}

// Struck speech that follows a name and has a colon of its own, as in "Ajattelin: ~~Aattelin:~~".
fn struck_after(marked: Transcript, name: Span) -> Span? {
  words = marked.words
  from = name.to + try words[name.to..].find_where(word => word.is_speech_or_name())
  for at in from..min(from + max_compound, words.size) {
    if words[at].line != words[name.from].line { break }
    if words[at].role is not :speech or not marked.is_struck(at) { break }
    if words[at].ends_in_colon() or words.get(at + 1)?.text == ":" {
      return Span { from, to: at + 1 }
    }
  }

  none
}

// The struck name or speech that a second name on a line follows.
fn struck_before(marked: Transcript, name: Span) -> Span? {
  words = marked.words[..name.from]
  last = try words.find_last_where(word => word.is_speech_or_name())
  line = marked.words[name.from].line
  if words[last].line != line { return none }

  other = words[..last].find_last_where(word => word.line != line or word.role != words[last].role)
  Span { from: (other else -1) + 1, to: last + 1 }
}

// Returns the positions of the words that look like a name, but that the matches show to be speech.
pub fn spoken_names(timed: [TimedWord], marked: Transcript, matches: [Match]) -> List<Size> {
  var spoken = List<Span>()
  for name in names(marked, Span { from: 0, to: marked.words.size }) {
    typed = parts(name).filter(part => not part.positions().any(at => marked.is_struck(at)))
    var struck = parts(name).filter(part => part.positions().all(at => marked.is_struck(at)))
    if struck_after(marked, name) is some(after) { struck.push(after) }
    if is_retyped(marked, matches, struck, typed) { spoken.push(name) }

    before = struck_before(marked, name)
    if before is some(old_words)
        and is_retyped(
          marked,
          matches,
          parts(old_words).filter(part => part.to == old_words.to),
          typed,
        ) {
      spoken += [old_words, name]
    }

    // "~~Ajattelin~~:" and "~~Aino: No~~ Ajattelin:" may as well be speech that she corrected.
    is_doubtful = (typed.is_empty() and marked.words.get(name.to)?.text == ":")
      or (before is some(old_words) and marked.words[old_words.from].role is :speech)
    if is_doubtful and has_like_sound(timed, marked, matches, name.from) { spoken.push(name) }
  }

  spoken.flat_map(span => span.positions())
}

// Each word, and each run of words that could be a compound.
fn parts(whole: Span) -> List<Span> {
  var spans = List<Span>()
  for from in whole.from..whole.to {
    for to in from + 1..=min(from + max_compound, whole.to) { spans.push(Span { from, to }) }
  }

  spans
}

// Whether any of the struck words are in the word list there, and any of the typed ones are like
// them. If the two are spelled the same, either may have been given the sound.
fn is_retyped(marked: Transcript, matches: [Match], struck: [Span], typed: [Span]) -> Bool {
  struck.any(was => typed.any(now => {
    (was_said, is_said) = (is_exact(matches, was), is_exact(matches, now))
    if not was_said and not is_said { return false }
    difference = likeness.between(texts(marked, was), texts(marked, now)) else return false
    was_said or difference == 0
  }))
}

fn texts(marked: Transcript, written: Span) -> List<Text> {
  written.slice(marked.words).map(word => word.text)
}

fn is_exact(matches: [Match], written: Span) -> Bool {
  written.positions().all(at => align.match_of(matches, at).fit is :same)
}

// Whether a written word is like the first timed word that's left unmatched in its place.
fn has_like_sound(timed: [TimedWord], marked: Transcript, matches: [Match], at: Size) -> Bool {
  found = align.match_of(matches, at)
  found.fit is :unmatched
    and found.timed.count() > 0
    and likeness.between([timed[found.timed.from].text], [marked.words[at].text]) is not none
}
