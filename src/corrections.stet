// Decides which struck words are spelling corrections, where the alignment alone can't tell. In
// "~~et~~ että en minä", it gives "emmä" to "että", so cutting "et" would leave "en minä" no sound.
import ./alignment { Fit, Match }
import ./likeness { Spellings, max_compound }
import ./selection
import ./span { Span }
import ./transcript { Transcript }

// How many kept words on each side of a strikeout have to be sure of their sound.
const neighbors_checked = 2

// What the matches make of a written word. One that plays is in doubt if it has no sound, or is
// only taken to mean some.
type Outcome = heard | in_doubt | cut | no_effect

fn outcomes_of(marked: Transcript, matches: [Match]) -> List<Outcome> {
  var outcomes = List<Outcome>()
  for at, found in matches {
    is_cut = found.timed.count() > 0 and selection.slot_of(marked, matches, at) is none
    for word in found.written.slice(marked.words) {
      outcomes.push(
        outcome_of(selection.is_spoken(word, found), marked.plays(word), found.fit, is_cut)
      )
    }
  }

  outcomes
}

table outcome_of(is_spoken: Bool, plays: Bool, fit: Fit, is_cut: Bool) -> Outcome {
  true | true  | :unmatched | _    => :in_doubt
  true | true  | _          | _    => :heard
  true | false | _          | true => :cut
  _    | _     | _          | _    => :no_effect
}

// Returns the positions of the struck words that these matches show to be corrections.
pub fn find(marked: Transcript, matches: [Match]) -> List<Size> {
  spellings = Spellings(marked.words.map(word => word.text))
  outcomes = outcomes_of(marked, matches)
  var kept = List<Size>()
  for at, outcome in outcomes {
    if outcome is :heard | :in_doubt { kept.push(at) }
  }

  var found = List<Size>()
  for strikeout in marked.strikeouts() {
    next = kept.partition_point(at => at < strikeout.from)
    neighbors =
      kept[..next].last_items(neighbors_checked) + kept[next..].first_items(neighbors_checked)
    if neighbors.all(at => outcomes[at] is :heard) { continue }

    // A retyped phrase that cuts nothing is left whole, since a remnant of it could take the sound.
    respelled = respelled_words(marked, spellings, strikeout)
    struck = strikeout.slice(marked.words)
    is_whole = respelled.size == struck.count(word => word.role is :speech)
    if is_whole or respelled.any(at => outcomes[at] is :cut) {
      for at in respelled {
        sharing = sharing_sound(matches, at)
        for word in max(sharing.from, strikeout.from)..min(sharing.to, strikeout.to) {
          found.push(word)
        }
      }
    }
  }

  found
}

// The words that spell one timed word together, as "niin kuin" does "niinku", stay or go together.
fn sharing_sound(matches: [Match], at: Size) -> Span {
  found = alignment.match_of(matches, at)
  if found.fit is :unmatched { Span.single(at) } else { found.written }
}

// Returns the words of a strikeout that have a like but differently spelled one beside it.
fn respelled_words(marked: Transcript, spellings: Spellings, strikeout: Span) -> List<Size> {
  typed = typed_beside(marked, strikeout)
  var respelled = Set<Size>()
  for from in strikeout.from..strikeout.to {
    for to in from + 1..=min(from + max_compound, strikeout.to) {
      if marked.words[to - 1].role is not :speech { break }
      if typed.any(span => is_respelling(spellings, Span { from, to }, span)) {
        for at in from..to { respelled.add(at) }
      }
    }
  }

  respelled.keys()
}

// The word on each side of a strikeout, past any notes and punctuation, and the compounds that it
// could be the near end of.
fn typed_beside(marked: Transcript, strikeout: Span) -> List<Span> {
  words = marked.words
  var spans = List<Span>()
  if words[..strikeout.from].find_last_where(word => word.is_speech_or_name()) is some(last) {
    for count in 1..=min(Int(max_compound), last + 1) {
      spans.push(Span { from: last + 1 - count, to: last + 1 })
    }
  }

  if words[strikeout.to..].find_where(word => word.is_speech_or_name()) is some(skipped) {
    from = strikeout.to + skipped
    for to in from + 1..=min(from + max_compound, words.size) { spans.push(Span { from, to }) }
  }

  spans.filter(span => {
    typed = span.slice(words)
    marked.strikeout_of(typed[0]) is none
      and typed.all(word => word.role is :speech and word.stretch == typed[0].stretch)
  })
}

// Joining or splitting a compound changes its spelling, but case and punctuation don't. Several
// struck words have to make the typed one exactly, or a filler could pass for the end of it.
fn is_respelling(spellings: Spellings, struck: Span, typed: Span) -> Bool {
  difference = likeness.difference(spellings, struck, spellings, typed) else return false
  if struck.count() > 1 { return typed.count() == 1 and difference == 0 }
  typed.count() > 1 or difference > 0
}
