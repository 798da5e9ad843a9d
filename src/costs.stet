// What it costs to pair timed words with written ones, or to leave either without the other.
import ./alignment { Fit }
import ./likeness { Spellings, max_compound }
import ./recording { TimedWord }
import ./resemblance { Resemblance }
import ./span { Span }
import ./transcript { Transcript }

// A match costs its `likeness.Difference`, and a word that has none costs one of these:
// - A removed word, which is struck or outside the kept passages, is free to add. A kept one costs
//   more than any match, so it gets the sound in "~~Helsinkissä~~ Helsingissä".
// - Replacing costs more than adding, so a new word doesn't take an unlike struck word's sound.
// - Missing a timed word costs far less than replacing it, so that 25 can stand for several words
//   without pulling its neighbors out of line.
// - Replacing costs as much as adding and missing, so a rewording's cost depends only on its size.
//   Two rewordings then gain nothing by swallowing the word between them, however uneven they are.
const cost_of_added_word = 12
const cost_of_missing_word = 4
const cost_of_replaced_word = cost_of_added_word + cost_of_missing_word

// More than any match, and less than replacing, so "tuo" goes with "toi" and not with "kakskyt".
const cost_of_faint_likeness = 12

// A word that may retype removed text costs this much more to leave unmatched. Otherwise it
// could join a rewording beside it, as in "~~tota~~ tuota 25", and its sound would be cut. A faint
// match costs more than others, so it takes more to outweigh one.
table cost_of_ignoring(resemblance: Resemblance) -> Int {
  :unlike => 0
  :alike  => 10
  :faint  => 15
}

// A run of such words also costs something to begin. Written words with no sound cost the most, so
// a correction stays opposite what was said, even if it now looks more like a struck neighbor. But
// adding has to cost less than rewording a neighbor that's alike, or it would swallow that word.
pub table Run | opening_cost: Int {
  matching    | 0
  replacing   | 4
  adding      | 14
  removing    | 14
  missing     | 6
}

pub type StepKind =
  | alike
  | faint  // Pairs two words that aren't alike, but look related, such as toi and tuo.
  | unmatched
  | removed  // Passes a word that doesn't play, and gives it no sound.
  | silent   // Passes a speaker, a note or punctuation, for free and without ending the run.

pub type Costs {
  pub readonly timed: Spellings,
  pub readonly written: Spellings,
  pub readonly marked: read Transcript,
  pub readonly resemblances: List<Resemblance>,
}

pub fn Costs.new(timed_words: [TimedWord], marked: Transcript) -> Costs {
  timed = Spellings(timed_words.map(word => word.text))
  written = Spellings(marked.words.map(word => word.text))
  Costs { timed, written, marked, resemblances: resemblance.to_removed_text(written, marked) }
}

// Returns none if these words can't be a match.
pub fn Costs.of_match(self, timed: Span, written: Span) -> Int? { @of_step(:alike, timed, written) }

// Returns none if these words can't make this kind of step.
pub fn Costs.of_step(self, kind: StepKind, timed: Span, written: Span) -> Int? {
  if @splits_compound(timed, written) { return none }
  words = written.slice(@marked.words)
  is_speech = words.all(word => word.role is :speech)
  match kind {
    :alike => {
      difference = try likeness.difference(@timed, timed, @written, written)
      if difference == 0 { return 0 }
      if not is_speech { return none }

      // A loose compound pays for its extra timed words, or it would beat an exact match that
      // leaves them missing. It still has to beat adding the word.
      min(difference + (timed.count() - 1) * cost_of_missing_word, cost_of_added_word - 1)
    }
    :faint => {
      is_faint = is_speech and likeness.is_faintly_alike(@timed, timed, @written, written)
      if is_faint { cost_of_faint_likeness } else { none }
    }
    :unmatched => {
      if words.is_empty() { return cost_of_missing_word }
      if not is_speech { return none }
      usual = if timed.count() == 1 { cost_of_replaced_word } else { cost_of_added_word }
      usual + cost_of_ignoring(@resemblances[written.from])
    }
    :removed => if is_speech and not @marked.plays(words[0]) { 0 } else { none }
    :silent => if is_speech { none } else { 0 }
  }
}

// Whether it takes one more timed word to spell a written word exactly. Then these don't stand for
// it alone, as "linja" doesn't for "linja-auto" when "auto" follows.
fn Costs.splits_compound(self, timed: Span, written: Span) -> Bool {
  Span { from, to } = timed
  if written.count() != 1 or not (0 < timed.count() < max_compound) { return false }

  compound = @written.as_one(written)
  @timed.as_one(timed) != compound
    and ((from > 0 and @timed.joined(from - 1, to) == compound)
      or (to < @timed.count() and @timed.joined(from, to + 1) == compound))
}

pub fn Costs.fit(self, kind: StepKind, timed: Span, written: Span) -> Fit {
  if kind is not :alike { return :unmatched }
  if likeness.difference(@timed, timed, @written, written) == 0 { :same } else { :respelled }
}
