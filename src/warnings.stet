// The places in an edit that the producer should listen to before she trusts it.
import json { Json }
import ./align { Match }
import ./cuts
import ./names
import ./plan { Plan }
import ./rules
import ./selection
import ./times { Ms }
import ./transcript { Transcript }
import ./written_word { WrittenWord }

// How far inside a strikeout a difference still casts doubt on its edge, in written words.
const near_words = 8

// A strikeout may cut fewer words than this that the copy lacks, such as a filler, with no warning.
const fewest_unwritten_words = 3

pub type Kind =
  | tight_cut
  | off_frame
  | not_in_transcript
  | cut_with_strikeout
  | not_in_recording
  | mark_not_followed
  | reworded

// `time` is in the recording, and `line` is in the transcript.
pub data Warning { kind: Kind, time: Ms, line: Int, message: Text }

pub Warning is Json { time as "source_ms" }

// Whether a piece begins or ends between two words that are less than `min_pause` apart.
spec fn is_tight_cut(edit_plan: Plan, pause: Int, min_pause: Int) -> Bool {
  source = edit_plan.source
  0 < pause < source.words.size
    and source.pauses[pause].to - source.pauses[pause].from < min_pause
    and any piece in edit_plan.pieces { piece.from == pause or piece.to == pause }
}

// Every tight cut has a warning at the time of its pause, and nothing else is called too tight.
pub spec fn name_the_tight_cuts(all: [Warning], edit_plan: Plan, min_pause: Int) -> Bool {
  pauses = edit_plan.source.pauses
  (every at, pause in pauses {
    if is_tight_cut(edit_plan, at, min_pause) {
      any warning in all { warning.kind is :tight_cut and warning.time == pause.from }
    }
  })
    and every warning in all {
      if warning.kind is :tight_cut {
        any at, pause in pauses {
          is_tight_cut(edit_plan, at, min_pause) and warning.time == pause.from
        }
      }
    }
}

pub spec fn is_called_off_frame(all: [Warning], time: Int) -> Bool {
  any warning in all { warning.kind is :off_frame and warning.time == time }
}

// Every cut that isn't on a frame has a warning at its time, and nothing else has such a warning.
pub spec fn name_the_cuts_off_frame(all: [Warning], edit_plan: Plan) -> Bool {
  every time: Ms {
    is_called_off_frame(all, time)
      == (time % edit_plan.frame != 0 and cuts.is_cut_at(edit_plan.pieces, time))
  }
}

// Wherever a strikeout may cut three or more timed words in a row that the copy lacks, there's a
// warning about them at the time of the first.
pub spec fn name_the_unwritten_words(all: [Warning], edit_plan: Plan) -> Bool {
  every found in edit_plan.reading.matches { is_told_of(all, edit_plan, found) }
}

spec fn is_told_of(all: [Warning], edit_plan: Plan, found: Match) -> Bool {
  not rules.risks_unwritten_words(edit_plan.reading.marked, found) or any warning in all {
    tells_of_sound(warning.kind) and warning.time == edit_plan.source.words[found.timed.from].start
  }
}

spec fn tells_of_sound(kind: Kind) -> Bool {
  kind is :cut_with_strikeout | :not_in_transcript | :reworded | :mark_not_followed
}

// Returns the warnings in the order of the recording.
pub fn find(edit_plan: Plan, min_pause: Ms) -> List<Warning> {
  claim name_the_tight_cuts(result, edit_plan, min_pause)
  claim name_the_cuts_off_frame(result, edit_plan)
  claim name_the_unwritten_words(result, edit_plan)

  tight = cuts.tight_pauses(edit_plan.source, edit_plan.pieces, min_pause)
  of_cuts = tight.keys().sorted().map(pause => tight_cut(edit_plan, pause))
  prove every at in tight {
    any warning in of_cuts {
      warning.kind is :tight_cut and warning.time == edit_plan.source.pauses[at].from
    }
  }

  prove every warning in of_cuts {
    any at in tight { warning.time == edit_plan.source.pauses[at].from }
  }

  all = of_cuts + of_frames(edit_plan) + of_matches(edit_plan)
  prove name_the_tight_cuts(all, edit_plan, min_pause)
  all.sorted_by(warning => warning.time)
}

fn of_frames(edit_plan: Plan) -> List<Warning> {
  claim every warning in result { warning.kind is :off_frame }
  claim name_the_cuts_off_frame(result, edit_plan)

  words = edit_plan.source.words

  // The recording begins on a frame, so there's a word before each of these pauses.
  cuts.off_frame(edit_plan.pieces, edit_plan.frame).map((time, pause) => {
    before = quote(words[pause - 1].text)
    after = words.get(pause).map(word => quote(word.text)) else "the recording's end"
    Warning {
      kind: :off_frame,
      time,
      line: line_of_word(edit_plan, min(pause, words.size - 1)),
      message: "This cut isn't on a frame, since none begins between {before} and {after}.",
    }
  })
}

fn of_matches(edit_plan: Plan) -> List<Warning> {
  claim every warning in result { warning.kind is not :tight_cut | :off_frame }
  claim name_the_unwritten_words(result, edit_plan)

  corrections = corrections_by_match(edit_plan)
  var all = List<Warning>()
  for at in 0..=edit_plan.reading.matches.size {
    invariant every found in edit_plan.reading.matches[..at] { is_told_of(all, edit_plan, found) }

    first_word = edit_plan.reading.matches.get(at)?.timed.from else edit_plan.source.words.size
    time = edit_plan.source.pauses[first_word].to
    if corrections.get(at) is some(words) {
      message = nothing_is_cut(words)
      all.push(Warning { kind: :mark_not_followed, time, line: words[0].line, message })
    }

    found = edit_plan.reading.matches.get(at) else break
    told = cut_with_strikeout(edit_plan, at) + doubts(edit_plan, at)
    prove if rules.risks_unwritten_words(edit_plan.reading.marked, found) {
      told.size > 0 and tells_of_sound(told[0].0)
    }

    all += told.map(((kind, message)) => Warning {
      kind,
      time,
      line: line_of(edit_plan.reading.marked, found),
      message,
    })

    prove is_told_of(all, edit_plan, found)
  }

  all
}

// Lists each correction under the match that it was written in or before, which is one past the
// last at the end of the copy. It leaves out those that have nothing but removed text around them.
fn corrections_by_match(edit_plan: Plan) -> Map<Size, List<WrittenWord>> {
  matches = edit_plan.reading.matches
  var by_match = Map<Size, List<WrittenWord>>()
  for earlier, position in edit_plan.reading.corrected.keys().sorted() {
    gap = position - earlier
    at = matches.partition_point(found => found.written.from < gap and found.written.to <= gap)
    nearest = matches[min(at, matches.size - 1)]
    if selection.stretches_around(edit_plan.reading.marked, nearest)
        .any(stretch => stretch.plays()) {
      by_match.get_or_insert(at, []).push(edit_plan.reading.written.words[position])
    }
  }

  by_match
}

fn tight_cut(edit_plan: Plan, at: Size) -> Warning {
  claim result.kind is :tight_cut and result.time == edit_plan.source.pauses[at].from

  pause = edit_plan.source.pauses[at]
  before = quote(edit_plan.source.words[at - 1].text)
  after = quote(edit_plan.source.words[at].text)
  Warning {
    kind: :tight_cut,
    time: pause.from,
    line: line_of_word(edit_plan, at),
    message: "Too tight to cut cleanly: {pause.length()} ms between {before} and {after}.",
  }
}

// Words that a strikeout encloses, and the copy lacks, may have been deleted beside it.
fn cut_with_strikeout(edit_plan: Plan, at: Size) -> List<(Kind, Text)> {
  found = edit_plan.reading.matches[at]
  if found.fit is not :unmatched or found.timed.count() < fewest_unwritten_words { return [] }

  around = selection.stretches_around(edit_plan.reading.marked, found)
  if around.any(stretch => stretch.plays()) or not around.any(stretch => stretch.is_picked) {
    return []
  }

  said = quote(edit_plan.said(found))
  [(:cut_with_strikeout, "{said} isn't in the transcript. It's cut with the strikeout around it.")]
}

// Says how the edit may differ from what the transcript asks for at one match.
fn doubts(edit_plan: Plan, at: Size) -> List<(Kind, Text)> {
  claim every doubt in result { doubt.0 is not :tight_cut | :off_frame }

  marked = edit_plan.reading.marked
  found = edit_plan.reading.matches[at]
  words = selection.spoken_words(marked, found)
  if not could_be_heard(marked, found, words.size) { return [] }
  if found.timed.count() == 0 { return without_sound(marked, found) }

  said = quote(edit_plan.said(found))
  if words.is_empty() {
    return [
      (
        :not_in_transcript,
        "{said} isn't in the transcript. It stays unless it's written in and struck.",
      ),
    ]
  }

  plays = edit_plan.reading.plays(at)
  if plays and (words.any(word => not marked.plays(word)) or has_mark_among(edit_plan, words)) {
    return [
      (
        :mark_not_followed,
        "{said} stays whole, since the marks on {quote_words(words)} don't fit it.",
      ),
    ]
  }

  if found.fit is not :unmatched { return [] }
  outcome = if plays { "stays" } else { "is cut" }
  [(:reworded, "{quote_words(words)} is taken to mean {said}, which {outcome}.")]
}

// The two marks of a correction's strikeout don't count, since it's as if it had been deleted.
fn has_mark_among(edit_plan: Plan, words: [WrittenWord]) -> Bool {
  (first, last) = (words[0].stretch, words[words.size - 1].stretch)
  if first == last { return false }

  corrected =
    Set.of(edit_plan.reading.corrected.map(at => edit_plan.reading.written.words[at].stretch))
  last - first > 2 * corrected.count(stretch => first < stretch < last)
}

// A difference raises no doubt if everything around it is cut out. But if struck words are short of
// sound near kept ones, those may have taken it and pushed the matches in between out of line.
fn could_be_heard(marked: Transcript, found: Match, written_count: Size) -> Bool {
  if selection.stretches_around(marked, found).any(stretch => stretch.plays()) { return true }
  if found.fit is not :unmatched or found.timed.count() >= written_count { return false }

  from = max(found.written.from - near_words, 0)
  to = min(found.written.to + near_words, marked.words.size)
  marked.words[from..to].any(word => word.role is :speech and marked.plays(word))
}

// A name that was replaced is left out, since a warning would tie it to its pseudonym.
fn without_sound(marked: Transcript, found: Match) -> List<(Kind, Text)> {
  old_names = names.replaced_in(marked, found.written)
  words = found.written.positions()
    .filter(at => selection.is_spoken(marked.words[at], found) and not old_names.has(at))
    .map(at => marked.words[at])

  words.chunks_by(word => marked.plays(word)).map(run => {
    if marked.plays(run[0]) {
      (Kind.not_in_recording, "{quote_words(run)} isn't among the timed words.")
    } else {
      (Kind.mark_not_followed, nothing_is_cut(run))
    }
  })
}

fn nothing_is_cut(words: [WrittenWord]) -> Text {
  "Nothing is cut for {quote_words(words)}, which was retyped or has no timed word."
}

fn line_of_word(edit_plan: Plan, timed_word: Size) -> Int {
  at = edit_plan.reading.matches.partition_point(found => found.timed.to <= timed_word)
  line_of(edit_plan.reading.marked, edit_plan.reading.matches[at])
}

// Sound that has no written word goes by the line of the word before it.
fn line_of(marked: Transcript, found: Match) -> Int {
  words = selection.spoken_words(marked, found)
  words.first()?.line else marked.words.get(max(found.written.to - 1, 0))?.line else 1
}

fn quote_words(words: [WrittenWord]) -> Text { quote(words.map(word => word.text).join(" ")) }

// Shows only the ends of a long passage.
fn quote(text: Str) -> Text {
  words = text.words().list()
  if words.size <= 8 { return "\"{text}\"" }
  "\"{words.first_items(3).join(" ")} … {words.last_items(3).join(" ")}\" ({words.size} words)"
}
