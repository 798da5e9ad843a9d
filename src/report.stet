// A plan as text, for the producer.
import printf
import unicode
import unicode/wrapping
import ./cuts
import ./plan { Plan }
import ./script { Paragraph }
import ./times { Ms, clock }
import ./warnings { Warning }

const line_width = 72

pub fn as_text(edit_plan: Plan, min_pause: Ms) -> Text {
  length = edit_plan.running_length
  [
    piece_table(edit_plan),
    script_section(edit_plan),
    "Running length {clock(length)} ({length} ms)\n",
    warning_section(warnings.find(edit_plan, min_pause)),
  ].join("\n")
}

fn piece_table(edit_plan: Plan) -> Text {
  var rows: List<List<Text>> = [["Piece", "Source in", "Source out", "Length", "Plays at"]]
  play_times = cuts.play_times(edit_plan.pieces)
  for at, piece in edit_plan.pieces {
    rows.push([
      "{at + 1}",
      clock(piece.start),
      clock(piece.end),
      clock(piece.length()),
      clock(play_times[at]),
    ])
  }

  unicode.format_table(rows, [:right])
}

fn script_section(edit_plan: Plan) -> Text {
  var text = "Script\n"
  for at, paragraphs in script.of_pieces(edit_plan) {
    text += hanging("{at + 1}".pad_start(5), paragraphs.map(with_speaker))
  }

  text
}

fn with_speaker(paragraph: Paragraph) -> Text {
  if paragraph.speaker is some(name) { "{name}: {paragraph.text}" } else { paragraph.text }
}

fn warning_section(found: [Warning]) -> Text {
  if found.is_empty() { return "No warnings\n" }
  rows: List<List<Text>> =
    found.map(warning => ["", clock(warning.time), "line {warning.line}", warning.message])
  "Warnings\n" + unicode.format_table(rows, [])
}

// Wraps paragraphs into a column, with the label to the left of its first line.
fn hanging(label: Str, paragraphs: [Text]) -> Text {
  safe_text = paragraphs.map(paragraph => printf.replace_control_chars(paragraph)).join("\n")
  lines = wrapping.at_spaces(safe_text, F64(line_width), word => F64(unicode.display_width(word)))
  line_break = "\n" + " ".repeat(label.size + 2)
  "{label}  {lines.join(line_break)}\n"
}
