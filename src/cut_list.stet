// All that's printed about a plan. The text and the JSON are both made from this and nothing else.
import json { Json }
import ./cuts
import ./plan { Plan }
import ./script { Paragraph }
import ./times { Ms }
import ./warnings { Warning }

pub data ListedPiece {
  source_in_ms: Ms,
  source_out_ms: Ms,
  length_ms: Ms,
  plays_at_ms: Ms,
  script: List<Paragraph>,
}

pub data CutList is Json {
  pieces: List<ListedPiece>,
  running_length_ms: Ms,
  warnings: List<Warning>,
}

pub fn CutList.new(edit_plan: Plan, min_pause: Ms) -> CutList {
  claim result.pieces.size == edit_plan.pieces.size
  claim every at, listed in result.pieces {
    piece = edit_plan.pieces[at]
    listed.source_in_ms == piece.start
      and listed.source_out_ms == piece.end
      and listed.length_ms == piece.end - piece.start
  }

  // No piece begins in the recording where the one before it ends.
  claim every k in 1..result.pieces.size {
    result.pieces[k - 1].source_out_ms != result.pieces[k].source_in_ms
  }

  claim every at, listed in result.pieces {
    listed.plays_at_ms == result.pieces[..at].sum(earlier => earlier.length_ms)
  }

  claim result.running_length_ms == result.pieces.sum(listed => listed.length_ms)
  claim warnings.name_the_tight_cuts(result.warnings, edit_plan, min_pause)

  scripts = script.of_pieces(edit_plan)
  play_times = cuts.play_times(edit_plan.pieces)
  pieces = List.filled_by(edit_plan.pieces.size, at => {
    piece = edit_plan.pieces[at]
    ListedPiece {
      source_in_ms: piece.start,
      source_out_ms: piece.end,
      length_ms: piece.length(),
      plays_at_ms: play_times[at],
      script: scripts[at],
    }
  })

  CutList {
    pieces,
    running_length_ms: edit_plan.running_length,
    warnings: warnings.find(edit_plan, min_pause),
  }
}

// For the programs that make the cuts.
pub fn CutList.as_json(self) -> Text { json.pretty(json.encode(self)) + "\n" }
