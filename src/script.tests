import server/scenarios { CommandResult }
import ./main { expect_edit, table_of }
import ./samples { plan_of }

// Puts | between pieces, and / between the paragraphs of one.
fn script_of(speech: Str, text: Str) -> Text {
  of_pieces(plan_of(speech, text)).map(piece => piece.map(show).join(" / ")).join(" | ")
}

fn show(paragraph: Paragraph) -> Text {
  if paragraph.speaker is some(name) { "<{name}> {paragraph.text}" } else { paragraph.text }
}

test "the script has the producer's spelling" {
  expect script_of("mä oon tota kesä mökillä", "Minä olen ~~tota~~ kesämökillä.")
    == "Minä olen | kesämökillä."
  expect script_of("noin kakskyt viis euroa", "Noin 25 euroa") == "Noin 25 euroa"
  expect script_of("helsinkissä", "~~helsinkissä~~ Helsingissä") == "Helsingissä"
}

test "the script has what's heard, and nothing else" {
  expect script_of("se ei ole totta", "Se ole [yskii] totta lainkaan") == "Se ei ole totta"
  expect script_of("kesämökki", "~~kesä~~mökki") == "kesämökki"
  expect script_of("no joo", each("", "joo", "\n\njoo")) == "no joo"
}

test "punctuation outside a mark stays with the word before it" {
  expect script_of("joo tota se on", "Joo ~~tota~~. Se – on") == "Joo. | Se – on"
  expect script_of("no joo tota se", "~~No~~, joo, ~~tota~~, se") == "joo, | se"
}

test "punctuation stays on its side of a passage's mark" {
  expect script_of("joo meri se", `{A} Joo {A: meri}. Se`) == "meri | Joo. | Se"
  expect script_of("joo meri se", `{A} Joo {A:– meri} – se`) == "– meri | Joo – | se"
  expect script_of("joo tota se", "[[Joo]] tota [[– se]]") == "Joo | – se"
  expect script_of("joo tota se", `{A} {A: [[Joo]] ~~tota~~.} [[Se]]`) == "Joo. | Se"
  expect script_of("joo se meri", `Joo {A}. Se {A: meri}`) == "Joo. | meri | Se"
}

test "punctuation follows a struck word that stays" {
  expect script_of("noin kakskyt viis joo", "Eero: Noin ~~25~~?\nAino: Joo")
    == "<Eero> Noin kakskyt viis? / <Aino> Joo"
}

test "a comma after a struck word doesn't go to the speaker before" with scenarios {
  stdout = """
    Piece  Source in    Source out   Length       Plays at
        1  0:00:00.000  0:00:00.900  0:00:00.900  0:00:00.000
        2  0:00:01.400  0:00:02.300  0:00:00.900  0:00:00.900

    Script
        1  Toimittaja: Miksi muutit
        2  Aino: meri veti.

    Running length 0:00:01.800 (1800 ms)

    No warnings

    """
  text = "Toimittaja: Miksi muutit\nAino: ~~No~~, meri veti.\n"
  expect_edit(table_of("miksi muutit no meri veti"), text, CommandResult { stdout })
}

test "a question mark doesn't move with the answer" with scenarios {
  stdout = """
    Piece  Source in    Source out   Length       Plays at
        1  0:00:00.900  0:00:02.300  0:00:01.400  0:00:00.000
        2  0:00:00.000  0:00:00.900  0:00:00.900  0:00:01.400

    Script
        1  Aino: – No meri veti.
        2  Toimittaja: Miksi muutit ?

    Running length 0:00:02.300 (2300 ms)

    No warnings

    """
  text = "\{A}\nToimittaja: Miksi muutit ?\nAino: \{A: – No meri veti.}\n"
  expect_edit(table_of("miksi muutit no meri veti"), text, CommandResult { stdout })
}

test "a passage keeps its speaker when it moves or the name is struck" {
  text = "\{A}\nPuhuja 1: Miksi?\n~~Aino: No~~ siksi. \{A: Lähdin.}"
  expect script_of("miksi no siksi lähdin", text)
    == "<Aino> Lähdin. | <Puhuja 1> Miksi? | <Aino> siksi."
  expect script_of("miksi sanoin ei", "Aino: Miksi?\nSanoin: ei.")
    == "<Aino> Miksi? / <Aino> Sanoin: ei."
}

test "a note that's heard before a name doesn't give the line to the speaker before" {
  expect script_of("miksi naurua siksi", "Eero: Miksi?\n[naurua] Aino: Siksi.")
    == "<Eero> Miksi? / <Eero> [naurua] / <Aino> Siksi."
}

type Stroke =
  | word
  | struck_word
  | struck_word_and_comma
  | loose_sign
  | struck_sign
  | note
  | new_line
  | move  // Opens a moved passage, or closes the one that's open.
  | keep  // The same for a kept passage.

type Strokes = List<Stroke> where it.size <= 24

// A word or a sign that plays, unless it's outside the kept passages. Those have passage 0.
data Item { stroke: Stroke, text: Text, line: Int, passage: Int, is_moved: Bool }

// Each line has its own speaker, and each word and loose sign is unlike all the others.
type Draft {
  speech: Text = "",
  text: Text = "S0:",
  placements: Text = "",
  items: List<Item> = [],
  line: Int = 0,
  open: Stroke? = none,
  passages: Int = 0,
}

fn Draft.add(edit self, stroke: Stroke, at: Int) {
  letter = Char.of(u32(0x4e00 + at)) else panic("these are all letters")
  sign = "!".repeat(at + 1)
  if stroke is :word | :struck_word | :struck_word_and_comma { @speech += " {letter}" }
  match stroke {
    :word => @write(" {letter}", stroke, "{letter}")
    :struck_word => @text += " ~~{letter}~~"
    :struck_word_and_comma => @write(" ~~{letter}~~,", stroke, ",")
    :loose_sign => @write(" {sign}", stroke, sign)
    :struck_sign => @text += " ~~{sign}~~"
    :note => @text += " [yskii]"
    :new_line => {
      @line += 1
      @text += "\nS{@line}:"
    }
    :move | :keep => if @open is none { @open_passage(stroke) } else { @close_passage() }
  }
}

fn Draft.write(edit self, written: Str, stroke: Stroke, text: Str) {
  @text += written
  passage = if @open is none { 0 } else { @passages }
  @items.push(Item { stroke, text, line: @line, passage, is_moved: @open is some(:move) })
}

fn Draft.open_passage(edit self, stroke: Stroke) {
  @open = stroke
  @passages += 1
  @text += if stroke is :move { " \{{@passages}:" } else { " [[" }
  if stroke is :move { @placements += "\{{@passages}}" }
}

fn Draft.close_passage(edit self) {
  opened = @open.take() else return
  @text += if opened is :move { "}" } else { " ]]" }
}

// A plain version of the rule. It returns each word that's heard, with its speaker and its signs.
fn Draft.wanted(self) -> List<Text> {
  var items = @items.filter(item => item.passage > 0 or not @text.contains("[["))
  for at in 0..items.size {
    sign = items[at]
    if sign.stroke is :word { continue }

    there = items.map(
      item => item.stroke is :word and item.line == sign.line and item.passage == sign.passage
    )
    if there[..at].find_last_where(is_there => is_there) is some(before) {
      if sign.stroke is :loose_sign { items[before].text += " " }
      if items[before].text.ends_with("!") or items[before].text.ends_with(",") { continue }
      items[before].text += sign.text
    } else if sign.stroke is :loose_sign and there.find(true) is some(next) {
      (signs, word) = items[next].text.cut_last(' ')
      items[next].text = if word is some(last) {
        "{signs} {sign.text} {last}"
      } else {
        "{sign.text} {signs}"
      }
    }
  }

  items
    .filter(item => item.stroke is :word)
    .sorted_by(item => not item.is_moved)
    .flat_map(item => item.text.words().map(part => "S{item.line} {part}"))
}

test "punctuation goes where a plain version puts it" (strokes: Strokes) {
  var draft = Draft {}
  for at, stroke in strokes { draft.add(stroke, at) }
  draft.close_passage()

  var shown = List<Text>()
  for piece in of_pieces(plan_of(draft.speech, "{draft.placements}\n{draft.text}")) {
    for paragraph in piece {
      for part in paragraph.text.words() { shown.push("{paragraph.speaker else ""} {part}") }
    }
  }

  expect shown == draft.wanted()
}

// Most of these don't fit what was said, so one match can reach over several lines.
table Scrap        | said: Str      | written: Str {
  word             | "joo"          | " joo"
  struck           | "tota"         | " ~~tota~~"
  reworded         | "kakskyt viis" | " 25"
  struck_rewording | "kakskyt viis" | " ~~25~~"
  retyped          | "mä"           | " ~~mä~~ minä"
  added            | ""             | " lisäksi"
  deleted          | "öö"           | ""
  space            | ""             | " "
  moved            | "meri"         | " \{#: meri *}"
  sign             | ""             | "*"
}

fn Scrap.as_written(self, label: Str, sign: Str) -> Text {
  @written.replace("#", label).replace("*", sign)
}

test "no punctuation is shown under another speaker" {
  set_time_limit(120s)
  (first, second, laugh) = (each(Scrap.all), each(Scrap.all), each("", "naurua"))
  for third in Scrap.all {
    for fourth in Scrap.all {
      speech = "no {first.said} {second.said} {laugh} {third.said} {fourth.said} niin"
      question = first.as_written("A", "?") + second.as_written("B", "?")
      answer = third.as_written("C", "!") + fourth.as_written("D", "!")
      text = "Eero: No{question}\n[naurua] Aino: {answer} niin"
      labels = ["A", "B", "C", "D"].filter(label => text.contains("\{{label}:"))
      placements = labels.map(label => "\{{label}}").join("")
      for piece in of_pieces(plan_of(speech, "{placements}\n{text}")) {
        for paragraph in piece {
          expect not paragraph.text.has('?') or paragraph.speaker == "Eero"
          expect not paragraph.text.has('!') or paragraph.speaker == "Aino"
        }
      }
    }
  }
}
