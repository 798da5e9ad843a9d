// A plan as JSON, for the programs that make the cuts.
import json { Json }
import ./cuts
import ./plan { Plan }
import ./script { Paragraph }
import ./times { Ms }
import ./warnings { Warning }

data ListedPiece {
  source_in_ms: Ms,
  source_out_ms: Ms,
  length_ms: Ms,
  plays_at_ms: Ms,
  script: List<Paragraph>,
}

data CutList is Json { pieces: List<ListedPiece>, running_length_ms: Ms, warnings: List<Warning> }

pub fn encode(edit_plan: Plan, min_pause: Ms) -> Text {
  scripts = script.of_pieces(edit_plan)
  play_times = cuts.play_times(edit_plan.pieces)
  pieces = List.filled_by(edit_plan.pieces.size, at => {
    piece = edit_plan.pieces[at]
    ListedPiece {
      source_in_ms: piece.start,
      source_out_ms: piece.end,
      length_ms: piece.length(),
      plays_at_ms: play_times[at],
      script: scripts[at],
    }
  })

  list = CutList {
    pieces,
    running_length_ms: edit_plan.running_length,
    warnings: warnings.find(edit_plan, min_pause),
  }

  json.pretty(json.encode(list)) + "\n"
}
