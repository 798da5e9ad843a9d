// The places in an edit that the producer should listen to before she trusts it.
import json { Json }
import ./alignment { Match }
import ./cuts
import ./doubts { Doubt }
import ./names
import ./plan { Plan }
import ./rules
import ./selection
import ./times { Ms }
import ./transcript { Transcript }
import ./written_word { WrittenWord }

pub type Kind =
  | tight_cut
  | off_frame
  | not_in_transcript
  | cut_with_strikeout
  | not_in_recording
  | mark_not_followed
  | reworded

// `time` is in the recording, and `line` is in the transcript.
pub data Warning { kind: Kind, time: Ms, line: Int, message: Text }

pub Warning is Json { time as "source_ms" }

// Whether a piece begins or ends between two words that are less than `min_pause` apart.
spec fn is_tight_cut(edit_plan: Plan, pause: Int, min_pause: Int) -> Bool {
  source = edit_plan.source
  0 < pause < source.words.size
    and source.pauses[pause].to - source.pauses[pause].from < min_pause
    and any piece in edit_plan.pieces { piece.from == pause or piece.to == pause }
}

// Every tight cut has a warning at the time of its pause, and nothing else is called too tight.
pub spec fn name_the_tight_cuts(all: [Warning], edit_plan: Plan, min_pause: Int) -> Bool {
  pauses = edit_plan.source.pauses
  (every at, pause in pauses {
    if is_tight_cut(edit_plan, at, min_pause) {
      any warning in all { warning.kind is :tight_cut and warning.time == pause.from }
    }
  })
    and every warning in all {
      if warning.kind is :tight_cut {
        any at, pause in pauses {
          is_tight_cut(edit_plan, at, min_pause) and warning.time == pause.from
        }
      }
    }
}

pub spec fn is_called_off_frame(all: [Warning], time: Int) -> Bool {
  any warning in all { warning.kind is :off_frame and warning.time == time }
}

// Every cut that isn't on a frame has a warning at its time, and nothing else has such a warning.
pub spec fn name_the_cuts_off_frame(all: [Warning], edit_plan: Plan) -> Bool {
  every time: Ms {
    is_called_off_frame(all, time)
      == (time % edit_plan.frame != 0 and cuts.is_cut_at(edit_plan.pieces, time))
  }
}

// Wherever a strikeout may cut three or more timed words in a row that the copy lacks, there's a
// warning about them at the time of the first.
pub spec fn name_the_unwritten_words(all: [Warning], edit_plan: Plan) -> Bool {
  every found in edit_plan.reading.matches { is_told_of(all, edit_plan, found) }
}

spec fn is_told_of(all: [Warning], edit_plan: Plan, found: Match) -> Bool {
  not rules.risks_unwritten_words(edit_plan.reading.marked, found) or any warning in all {
    tells_of_sound(warning.kind) and warning.time == edit_plan.source.words[found.timed.from].start
  }
}

spec fn tells_of_sound(kind: Kind) -> Bool {
  kind is :cut_with_strikeout | :not_in_transcript | :reworded | :mark_not_followed
}

// Returns the warnings in the order of the recording.
pub fn find(edit_plan: Plan, min_pause: Ms) -> List<Warning> {
  claim name_the_tight_cuts(result, edit_plan, min_pause)
  claim name_the_cuts_off_frame(result, edit_plan)
  claim name_the_unwritten_words(result, edit_plan)

  tight = cuts.tight_pauses(edit_plan.source, edit_plan.pieces, min_pause)
  of_cuts = tight.keys().sorted().map(pause => tight_cut(edit_plan, pause))
  prove every at in tight {
    any warning in of_cuts {
      warning.kind is :tight_cut and warning.time == edit_plan.source.pauses[at].from
    }
  }

  prove every warning in of_cuts {
    any at in tight { warning.time == edit_plan.source.pauses[at].from }
  }

  all = of_cuts + of_frames(edit_plan) + of_matches(edit_plan)
  prove name_the_tight_cuts(all, edit_plan, min_pause)
  all.sorted_by(warning => warning.time)
}

fn tight_cut(edit_plan: Plan, at: Size) -> Warning {
  claim result.kind is :tight_cut and result.time == edit_plan.source.pauses[at].from

  pause = edit_plan.source.pauses[at]
  before = quote(edit_plan.source.words[at - 1].text)
  after = quote(edit_plan.source.words[at].text)
  Warning {
    kind: :tight_cut,
    time: pause.from,
    line: line_of_word(edit_plan, at),
    message: "Too tight to cut cleanly: {pause.length()} ms between {before} and {after}.",
  }
}

fn of_frames(edit_plan: Plan) -> List<Warning> {
  claim every warning in result { warning.kind is :off_frame }
  claim name_the_cuts_off_frame(result, edit_plan)

  words = edit_plan.source.words

  // The recording begins on a frame, so there's a word before each of these pauses.
  cuts.off_frame(edit_plan.pieces, edit_plan.frame).map((time, pause) => {
    before = quote(words[pause - 1].text)
    after = words.get(pause).map(word => quote(word.text)) else "the recording's end"
    Warning {
      kind: :off_frame,
      time,
      line: line_of_word(edit_plan, min(pause, words.size - 1)),
      message: "This cut isn't on a frame, since none begins between {before} and {after}.",
    }
  })
}

// Warnings often share a time, and then stay in this order, which is that of the copy.
fn of_matches(edit_plan: Plan) -> List<Warning> {
  claim every warning in result { warning.kind is not :tight_cut | :off_frame }
  claim name_the_unwritten_words(result, edit_plan)

  corrections = doubts.of_corrections(edit_plan.reading)
  var all = List<Warning>()
  for at, found in edit_plan.reading.matches {
    invariant every done in edit_plan.reading.matches[..at] { is_told_of(all, edit_plan, done) }

    if corrections.by_match.get(at) is some(words) {
      all.push(of_corrections(words, time_of(edit_plan, found.timed.from)))
    }

    if doubts.cuts_unwritten_words(edit_plan.reading.marked, found) {
      all.push(of_unwritten_words(edit_plan, found))
    }

    if doubts.of_match(edit_plan.reading, at) is some(doubt) {
      all += of_doubt(edit_plan, at, doubt)
    }
  }

  if not corrections.after_last_match.is_empty() {
    end = time_of(edit_plan, edit_plan.source.words.size)
    all.push(of_corrections(corrections.after_last_match, end))
  }

  all
}

fn of_corrections(words: [WrittenWord], time: Ms) -> Warning {
  Warning { kind: :mark_not_followed, time, line: words[0].line, message: nothing_is_cut(words) }
}

fn of_unwritten_words(edit_plan: Plan, found: Match) -> Warning {
  said = quote(edit_plan.said(found))
  message = "{said} isn't in the transcript. It's cut with the strikeout around it."
  warning_at(edit_plan, found, :cut_with_strikeout, message)
}

fn of_doubt(edit_plan: Plan, at: Size, doubt: Doubt) -> List<Warning> {
  claim every warning in result { warning.kind is not :tight_cut | :off_frame }

  found = edit_plan.reading.matches[at]
  said = quote(edit_plan.said(found))
  words = selection.spoken_words(edit_plan.reading.marked, found)
  match doubt {
    :no_sound => without_sound(edit_plan, found)
    :not_written => {
      message = "{said} isn't in the transcript. It stays unless it's written in and struck."
      [warning_at(edit_plan, found, :not_in_transcript, message)]
    }
    :marks_dont_fit => {
      message = "{said} stays whole, since the marks on {quote_words(words)} don't fit it."
      [warning_at(edit_plan, found, :mark_not_followed, message)]
    }
    :reworded => {
      outcome = if edit_plan.reading.plays(at) { "stays" } else { "is cut" }
      message = "{quote_words(words)} is taken to mean {said}, which {outcome}."
      [warning_at(edit_plan, found, :reworded, message)]
    }
  }
}

// A name that was replaced is left out, since a warning would tie it to its pseudonym.
fn without_sound(edit_plan: Plan, found: Match) -> List<Warning> {
  marked = edit_plan.reading.marked
  old_names = names.replaced_in(marked, found.written)
  words = found.written.positions()
    .filter(at => selection.is_spoken(marked.words[at], found) and not old_names.has(at))
    .map(at => marked.words[at])

  (time, line) = (time_of(edit_plan, found.timed.from), line_of(marked, found))
  words.chunks_by(word => marked.plays(word)).map(run => {
    if marked.plays(run[0]) {
      message = "{quote_words(run)} isn't among the timed words."
      Warning { kind: :not_in_recording, time, line, message }
    } else {
      Warning { kind: :mark_not_followed, time, line, message: nothing_is_cut(run) }
    }
  })
}

fn nothing_is_cut(words: [WrittenWord]) -> Text {
  "Nothing is cut for {quote_words(words)}, which was retyped or has no timed word."
}

fn warning_at(edit_plan: Plan, found: Match, kind: Kind, take message: Text) -> Warning {
  time = time_of(edit_plan, found.timed.from)
  Warning { kind, time, line: line_of(edit_plan.reading.marked, found), message }
}

// When a timed word starts, or when the recording ends if that's past the last one.
fn time_of(edit_plan: Plan, timed_word: Size) -> Ms { edit_plan.source.pauses[timed_word].to }

fn line_of_word(edit_plan: Plan, timed_word: Size) -> Int {
  at = edit_plan.reading.matches.partition_point(found => found.timed.to <= timed_word)
  line_of(edit_plan.reading.marked, edit_plan.reading.matches[at])
}

// Sound that has no written word goes by the line of the word before it.
fn line_of(marked: Transcript, found: Match) -> Int {
  words = selection.spoken_words(marked, found)
  words.first()?.line else marked.words.get(max(found.written.to - 1, 0))?.line else 1
}

fn quote_words(words: [WrittenWord]) -> Text { quote(words.map(word => word.text).join(" ")) }

// Shows only the ends of a long passage.
fn quote(text: Str) -> Text {
  words = text.words().list()
  if words.size <= 8 { return "\"{text}\"" }
  "\"{words.first_items(3).join(" ")} … {words.last_items(3).join(" ")}\" ({words.size} words)"
}
