import server/scenarios
import ./main { expect_edit, refused, table_of }

fn marks_of(text: Str) -> List<Mark> { tokenize(text).map(token => token.mark) }

test "every kind of mark is found, with or without spaces around it" {
  expect marks_of(`{Ä1}[[no~~tota~~ [nauraa, yskii]]] {Ä1:~5}`) == [
    :place_passage("Ä1"),
    :open_keep,
    :word("no"),
    :strike,
    :word("tota"),
    :strike,
    :note("[nauraa, yskii]"),
    :close_keep,
    :open_passage("Ä1"),
    :word("~5"),
    :close_passage,
  ]
}

test "a token knows its line and the spaces around it" {
  tokens = tokenize("no\u{a0}~~\r\n\r\n~~,")
  expect tokens.map(token => (token.line, token.follows_space, token.precedes_space))
    == [(1, true, true), (1, true, true), (3, true, false), (3, false, true)]
}

test "a broken mark is refused" {
  broken = each("[nauraa", "[nauraa ~~no~~ [yskii]", "[[joo]", `{}`, `{A joo}`, `{A`)
  expect tokenize("no\n{broken}\n]") fails Mistake { line: 2, .. }
}

test "any text is either split or refused" (text: Text) {
  line_count = with_plain_line_breaks(text).lines().size
  _ = tokenize(text) catch mistake { expect 1 <= mistake.line <= line_count }
}

table Stroke  | written: Str {
  word        | "joo"
  space       | " "
  tildes      | "~~"
  open_note   | "["
  close_note  | "]"
  open_label  | "\{A:"
  close_label | "}"
  placement   | "\{A}"
}

test "no mark is read as part of a word or a note" {
  strokes = List.filled_by(5, _ => each(Stroke.all).written)
  tokens = tokenize(strokes.join("")) catch _ { return }
  for token in tokens {
    if token.mark is :word(text) | :note(text) {
      expect not ["~~", "\{", "}"].any(sign => text.contains(sign))
    }
  }
}

test "every kind of line break gives the same tokens as LF" (strokes: List<Stroke?>) {
  line_break = each("\r\n", "\r", "\u{b}", "\u{c}", "\u{85}", "\u{2028}", "\u{2029}")
  text = strokes.map(stroke => stroke?.written else "\n").join("")
  other = text.replace("\n", line_break)
  tokens = tokenize(text) catch mistake {
    expect tokenize(other) fails Mistake(same) and same == mistake
    return
  }

  expect tokenize(other) == tokens
}

// Each tilde outside the notes has to be half of a ~~, or come directly before a digit.
fn has_lone_tilde(strokes: [Str]) -> Bool {
  rest = strokes.join("").replace("[~]", " ").replace("~~", " ").replace("~5", " ")
  rest.has('~')
}

test "a tilde strikes, is in a note or is before a digit, and is refused anywhere else" {
  strokes: List<Str> = List.filled_by(5, _ => each("~", "joo", "5", " ", "[~]"))
  text = "no\n{strokes.join("")}\nniin"
  if has_lone_tilde(strokes) {
    expect tokenize(text) fails Mistake { line: 2, .. }
  } else {
    expect tokenize(text) succeeds
  }
}

test "a word between single tildes is refused, and not played" with scenarios {
  expect_edit(
    table_of("miksi muutit se oli tota hyvä"),
    "Toimittaja: Miksi muutit?\nAino: Se oli ~tota~ hyvä.\n",
    refused(1, "copy: line 2: a lone ~ strikes nothing, so write ~~ on each side of the words"),
  )
}
