// All that's put out about a plan. The text, the JSON and the sound go by this and nothing else.
import json { Json }
import ./cuts { Piece }
import ./plan { Plan }
import ./recording { TimedWord }
import ./script { Paragraph }
import ./times { Ms }
import ./warnings { Warning }

pub data ListedPiece {
  source_in_ms: Ms,
  source_out_ms: Ms,
  length_ms: Ms,
  plays_at_ms: Ms,
  script: List<Paragraph>,
  speech_in_ms: Ms = 0,  // Where its words begin and end. The rest of it is padding.
  speech_out_ms: Ms = 0,
  is_tight_in: Bool = false,  // Whether the cut at each end is warned of as too tight.
  is_tight_out: Bool = false,
}

pub ListedPiece is Json {
  skip speech_in_ms
  skip speech_out_ms
  skip is_tight_in
  skip is_tight_out
}

pub data CutList is Json {
  pieces: List<ListedPiece>,
  running_length_ms: Ms,
  warnings: List<Warning>,
}

// The milliseconds of the recording that play, in the order that they're heard.
spec fn planned_sound(pieces: [Piece]) -> [Int] {
  last = pieces.last() else return []
  planned_sound(pieces[..pieces.size - 1]) + range_list(last.start, last.end)
}

spec fn listed_sound(pieces: [ListedPiece]) -> [Int] {
  last = pieces.last() else return []
  listed_sound(pieces[..pieces.size - 1]) + range_list(last.source_in_ms, last.source_out_ms)
}

// Every word is wholly between the piece's two paddings, or wholly outside the piece.
pub spec fn has_silent_padding(piece: ListedPiece, words: [TimedWord]) -> Bool {
  piece.source_in_ms <= piece.speech_in_ms <= piece.speech_out_ms <= piece.source_out_ms
    and every word in words {
      (piece.speech_in_ms <= word.start and word.end <= piece.speech_out_ms)
        or word.end <= piece.source_in_ms
        or piece.source_out_ms <= word.start
    }
}

pub fn CutList.new(edit_plan: Plan, min_pause: Ms) -> CutList {
  // The list plays just what the plan does, and is only cut where the plan is.
  claim listed_sound(result.pieces) == planned_sound(edit_plan.pieces)
  claim every listed in result.pieces {
    (any piece in edit_plan.pieces { listed.source_in_ms == piece.start })
      and (any piece in edit_plan.pieces { listed.source_out_ms == piece.end })
      and listed.length_ms == listed.source_out_ms - listed.source_in_ms
  }

  claim every listed in result.pieces { has_silent_padding(listed, edit_plan.source.words) }

  // No piece begins in the recording where the one before it ends.
  claim every k in 1..result.pieces.size {
    result.pieces[k - 1].source_out_ms != result.pieces[k].source_in_ms
  }

  claim every at, listed in result.pieces {
    listed.plays_at_ms == result.pieces[..at].sum(earlier => earlier.length_ms)
  }

  claim result.running_length_ms == result.pieces.sum(listed => listed.length_ms)
  claim warnings.name_the_tight_cuts(result.warnings, edit_plan, min_pause)
  claim warnings.name_the_cuts_off_frame(result.warnings, edit_plan)
  claim warnings.name_the_unwritten_words(result.warnings, edit_plan)

  // The picture can't drift from the sound without a warning.
  claim every listed in result.pieces {
    (listed.source_in_ms % edit_plan.frame == 0
        or warnings.is_called_off_frame(result.warnings, listed.source_in_ms))
      and (listed.source_out_ms % edit_plan.frame == 0
        or warnings.is_called_off_frame(result.warnings, listed.source_out_ms))
  }

  scripts = script.of_pieces(edit_plan)
  tight = cuts.tight_pauses(edit_plan.source, edit_plan.pieces, min_pause)
  var pieces = List<ListedPiece>(), elapsed: Ms = 0
  for at, piece in edit_plan.pieces {
    invariant elapsed == edit_plan.pieces[..at].sum(done => done.end - done.start)
    invariant elapsed == pieces.sum(listed => listed.length_ms)
    invariant listed_sound(pieces) == planned_sound(edit_plan.pieces[..at])
    invariant every listed in pieces { has_silent_padding(listed, edit_plan.source.words) }
    invariant if at == 0 {
      pieces.is_empty()
    } else {
      pieces.last()?.source_out_ms == edit_plan.pieces[at - 1].end
    }

    invariant every k, listed in pieces {
      cuts.is_cut_at(edit_plan.pieces, listed.source_in_ms)
        and (k == pieces.size - 1 or cuts.is_cut_at(edit_plan.pieces, listed.source_out_ms))
    }

    speech_out_ms = edit_plan.source.pauses[piece.to].from

    // The plan's pieces touch if the words between them take no time.
    if edit pieces.last() is some(last) and last.source_out_ms == piece.start {
      last.source_out_ms = piece.end
      last.length_ms += piece.length()
      last.script += scripts[at]
      last.speech_out_ms = speech_out_ms
      last.is_tight_out = tight.has(piece.to)
    } else {
      pieces.push(ListedPiece {
        source_in_ms: piece.start,
        source_out_ms: piece.end,
        length_ms: piece.length(),
        plays_at_ms: elapsed,
        script: scripts[at],
        speech_in_ms: edit_plan.source.pauses[piece.from].to,
        speech_out_ms,
        is_tight_in: tight.has(piece.from),
        is_tight_out: tight.has(piece.to),
      })
    }

    elapsed += piece.length()
  }

  CutList {
    pieces,
    running_length_ms: edit_plan.running_length,
    warnings: warnings.find(edit_plan, min_pause),
  }
}

// For the programs that make the cuts.
pub fn CutList.as_json(self) -> Text { json.pretty(json.encode(self)) + "\n" }
