// Prints a plan.
import unicode
import ./plan { Plan }
import ./times { clock }

pub fn as_text(edit_plan: Plan) -> Text {
  length = edit_plan.running_length
  [piece_table(edit_plan), "Running length {clock(length)} ({length} ms)\n"].join("\n")
}

fn piece_table(edit_plan: Plan) -> Text {
  var rows: List<List<Text>> = [["Piece", "Source in", "Source out", "Length", "Plays at"]]
  var plays_at = 0
  for at, piece in edit_plan.pieces {
    rows.push([
      "{at + 1}",
      clock(piece.start),
      clock(piece.end),
      clock(piece.length()),
      clock(plays_at),
    ])
    plays_at += piece.length()
  }

  unicode.format_table(rows, [:right])
}
