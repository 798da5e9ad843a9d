// The places in an edit that the producer should listen to before she trusts it.
import json { Json }
import ./align { Match }
import ./cuts
import ./plan { Plan }
import ./selection
import ./times { Ms }
import ./transcript { Transcript, WrittenWord }

pub type Kind = tight_cut | not_in_transcript | not_in_recording | mark_not_followed | reworded

// `time` is in the recording, and `line` is in the transcript.
pub data Warning { kind: Kind, time: Ms, line: Int, message: Text }

pub Warning is Json { time as "source_ms" }

// Returns the warnings in the order of the recording.
pub fn find(edit_plan: Plan, min_pause: Ms) -> List<Warning> {
  tight = cuts.tight_pauses(edit_plan.source, edit_plan.pieces, min_pause)
  var all = tight.map(pause => tight_cut(edit_plan, pause))
  for at, found in edit_plan.matches {
    time = edit_plan.source.pauses[found.timed.from].to
    for (kind, message) in doubts(edit_plan, at) {
      all.push(Warning { kind, time, line: line_of(edit_plan.marked, found), message })
    }
  }

  all.sorted_by(warning => warning.time)
}

fn tight_cut(edit_plan: Plan, at: Size) -> Warning {
  pause = edit_plan.source.pauses[at]
  before = quote(edit_plan.source.words[at - 1].text)
  after = quote(edit_plan.source.words[at].text)
  next_match = edit_plan.matches.partition_point(found => found.timed.to <= at)
  Warning {
    kind: :tight_cut,
    time: pause.from,
    line: line_of(edit_plan.marked, edit_plan.matches[next_match]),
    message: "Too tight to cut cleanly: {pause.length()} ms between {before} and {after}.",
  }
}

// Says how the edit may differ from what the transcript asks for at one match.
fn doubts(edit_plan: Plan, at: Size) -> List<(Kind, Text)> {
  marked = edit_plan.marked
  found = edit_plan.matches[at]

  // A difference doesn't matter if everything around it is cut out.
  if not selection.stretches_around(marked, found).any(stretch => stretch.plays()) { return [] }

  words = selection.spoken_words(marked, found)
  if found.timed.count() == 0 { return without_sound(marked, words) }

  said = quote(edit_plan.said(found))
  if words.is_empty() {
    return [
      (
        :not_in_transcript,
        "{said} isn't in the transcript. It stays unless it's written in and struck.",
      ),
    ]
  }

  plays = edit_plan.plays(at)
  if plays and words.any(word => not marked.plays(word) or word.stretch != words[0].stretch) {
    return [
      (
        :mark_not_followed,
        "{said} stays whole, since the marks on {quote_words(words)} don't fit it.",
      ),
    ]
  }

  if found.fit is not :unmatched { return [] }
  outcome = if plays { "stays" } else { "is cut" }
  [(:reworded, "{quote_words(words)} is taken to mean {said}, which {outcome}.")]
}

fn without_sound(marked: Transcript, words: [WrittenWord]) -> List<(Kind, Text)> {
  words.chunks_by(word => marked.plays(word)).map(run => {
    if marked.plays(run[0]) {
      (Kind.not_in_recording, "{quote_words(run)} isn't among the timed words.")
    } else {
      (
        Kind.mark_not_followed,
        "Nothing is cut for {quote_words(run)}, which was retyped or has no timed word.",
      )
    }
  })
}

// Sound that has no written word goes by the line of the word before it.
fn line_of(marked: Transcript, found: Match) -> Int {
  words = selection.spoken_words(marked, found)
  words.first()?.line else marked.words.get(max(found.written.to - 1, 0))?.line else 1
}

fn quote_words(words: [WrittenWord]) -> Text { quote(words.map(word => word.text).join(" ")) }

// Shows only the ends of a long passage.
fn quote(text: Str) -> Text {
  words = text.words().list()
  if words.size <= 8 { return "\"{text}\"" }
  "\"{words.first_items(3).join(" ")} … {words.last_items(3).join(" ")}\" ({words.size} words)"
}
