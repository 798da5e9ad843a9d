// A cut list as text, for the producer.
import printf
import unicode
import unicode/wrapping
import ./cut_list { CutList, ListedPiece }
import ./script { Paragraph }
import ./times { clock }
import ./warnings { Warning }

const line_width = 72

pub fn as_text(list: CutList) -> Text {
  length = list.running_length_ms
  [
    piece_table(list.pieces),
    script_section(list.pieces),
    "Running length {clock(length)} ({length} ms)\n",
    warning_section(list.warnings),
  ].join("\n")
}

fn piece_table(pieces: [ListedPiece]) -> Text {
  var rows: List<List<Text>> = [["Piece", "Source in", "Source out", "Length", "Plays at"]]
  for at, piece in pieces {
    rows.push([
      "{at + 1}",
      clock(piece.source_in_ms),
      clock(piece.source_out_ms),
      clock(piece.length_ms),
      clock(piece.plays_at_ms),
    ])
  }

  unicode.format_table(rows, [:right])
}

fn script_section(pieces: [ListedPiece]) -> Text {
  var text = "Script\n"
  for at, piece in pieces {
    text += hanging("{at + 1}".pad_start(5), piece.script.map(with_speaker))
  }

  text
}

fn with_speaker(paragraph: Paragraph) -> Text {
  if paragraph.speaker is some(name) { "{name}: {paragraph.text}" } else { paragraph.text }
}

fn warning_section(found: [Warning]) -> Text {
  if found.is_empty() { return "No warnings\n" }
  rows: List<List<Text>> =
    found.map(warning => ["", clock(warning.time), "line {warning.line}", warning.message])
  "Warnings\n" + unicode.format_table(rows, [])
}

// Wraps paragraphs into a column, with the label to the left of its first line.
fn hanging(label: Str, paragraphs: [Text]) -> Text {
  safe_text = paragraphs.map(paragraph => printf.replace_control_chars(paragraph)).join("\n")
  lines = wrapping.at_spaces(safe_text, F64(line_width), word => F64(unicode.display_width(word)))
  line_break = "\n" + " ".repeat(label.size + 2)
  "{label}  {lines.join(line_break)}\n"
}
