import ./samples { plan_of }

// Puts | between pieces, and / between the paragraphs of one.
fn script_of(speech: Str, text: Str) -> Text {
  of_pieces(plan_of(speech, text)).map(piece => piece.map(show).join(" / ")).join(" | ")
}

fn show(paragraph: Paragraph) -> Text {
  if paragraph.speaker is some(name) { "<{name}> {paragraph.text}" } else { paragraph.text }
}

test "the script has the producer's spelling" {
  expect script_of("mä oon tota kesä mökillä", "Minä olen ~~tota~~ kesämökillä.")
    == "Minä olen | kesämökillä."
  expect script_of("noin kakskyt viis euroa", "Noin 25 euroa") == "Noin 25 euroa"
  expect script_of("helsinkissä", "~~helsinkissä~~ Helsingissä") == "Helsingissä"
}

test "the script has what's heard, and nothing else" {
  expect script_of("se ei ole totta", "Se ole [yskii] totta lainkaan") == "Se ei ole totta"
  expect script_of("kesämökki", "~~kesä~~mökki") == "kesämökki"
  expect script_of("no joo", each("", "joo", "\n\njoo")) == "no joo"
}

test "punctuation outside a mark stays with the word before it" {
  expect script_of("joo tota se on", "Joo ~~tota~~. Se – on") == "Joo. | Se – on"
  expect script_of("no joo tota se", "~~No~~, joo, ~~tota~~, se") == "joo, | se"
}

test "a passage keeps its speaker when it moves or the name is struck" {
  text = "\{A}\nPuhuja 1: Miksi?\n~~Aino: No~~ siksi. \{A: Lähdin.}"
  expect script_of("miksi no siksi lähdin", text)
    == "<Aino> Lähdin. | <Puhuja 1> Miksi? | <Aino> siksi."
  expect script_of("miksi sanoin ei", "Aino: Miksi?\nSanoin: ei.")
    == "<Aino> Miksi? / <Aino> Sanoin: ei."
}

test "a note that's heard before a name doesn't give the line to the speaker before" {
  expect script_of("miksi naurua siksi", "Eero: Miksi?\n[naurua] Aino: Siksi.")
    == "<Eero> Miksi? / <Eero> [naurua] / <Aino> Siksi."
}
