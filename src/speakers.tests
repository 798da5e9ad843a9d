import server/scenarios { CommandResult }
import ./cut_list { CutList }
import ./main { expect_edit, table_of }
import ./samples { list_of }

// A line that begins with a retyping, in which # stands for a colon or a comma.
fn each_retyping(struck: Str, typed: Str) -> Text {
  each(
    "~~{struck}~~ {typed}#",
    "~~{struck}#~~ {typed}#",
    "~~{struck}~~# {typed}#",
    "{typed}# ~~{struck}#~~",
    "{typed}# ~~{struck}~~#",
    "{typed} ~~{struck}#~~",
    "{typed} ~~{struck}~~#",
  )
}

test "a retyping at the start of a line goes the same with a colon as with a comma" {
  set_time_limit(120s)
  (struck, typed) = each(
    ("Aattelin", "Ajattelin"),
    ("Aattelin", "Aattelin"),
    ("Mä", "Minä"),
    ("Kesä Mökki", "Kesämökki"),
    ("Niinku", "Niin Kuin"),
  )
  (said_before, before) = each(("", ""), ("", "[huokaa] "), ("no", "~~Eero: no~~ "))
  (said_after, after) =
    each(("nyt riittää", "nyt riittää."), ("kakskyt viis", "25"), ("öö nyt", "~~öö~~ nyt"))
  speech = "meri veti {said_before} {struck} {said_after} joo"
  text = "Aino: Meri veti.\n{before}{each_retyping(struck, typed)} {after}\nJoo."
  with_colon = list_of(speech, text.replace("#", ":")).as_json()
  with_comma = list_of(speech, text.replace("#", ",")).as_json()
  expect with_colon.replace(":", ",") == with_comma.replace(":", ",")
}

test "a word that's retyped before a colon keeps its sound, and isn't a speaker" with scenarios {
  (retyping, struck) =
    each(("~~Aattelin~~ Ajattelin:", "Aattelin"), ("Ajattelin: ~~Aattelin:~~", "Aattelin:"))
  stdout = """
    Piece  Source in    Source out   Length       Plays at
        1  0:00:00.900  0:00:03.800  0:00:02.900  0:00:00.000

    Script
        1  Aino: Minä kaipasin merta.
           Aino: Ajattelin: nyt riittää.

    Running length 0:00:02.900 (2900 ms)

    Warnings
      0:00:0{if struck == "Aattelin" { "2.500" } else { "3.000" }}  line 2  Nothing is cut for "{struck}", which was retyped or has no timed word.

    """
  text = "Aino: Minä kaipasin merta.\n{retyping} nyt riittää.\n"
  expect_edit(table_of("mä kaipasin merta aattelin nyt riittää", 1000), text, CommandResult {
    stdout,
  })
}

fn speakers_in(list: CutList) -> List<Text> {
  list.pieces.flat_map(piece => piece.script.map(paragraph => paragraph.speaker else ""))
}

test "a name stays one if the struck word is unlike it, isn't said there or is past its colon" {
  (said, line) = each(
    ("no", "Aino: ~~No~~"),
    ("no", "Aino: ~~No, ja:~~"),
    ("tota", "~~Tota~~ Aino:"),
    ("tota", "Aino: ~~Tota:~~"),
    ("", "Aino: ~~Aina:~~"),
  )
  list = list_of("miksi {said} siksi", "Eero: Miksi?\n{line} siksi.")
  expect speakers_in(list) == ["Eero", "Aino"]
  expect list.pieces.size == if said.is_empty() { 1 } else { 2 }
}

test "speech with a colon is still speech after a struck name" {
  (said, line) = each(
    ("sanoin", "~~Aino:~~ Sanoin:"),
    ("no aattelin", "~~Aino: No~~ Ajattelin:"),
    ("12:30", "~~Aino:~~ 12:30:"),
  )
  list = list_of("miksi {said} siksi", "Eero: Miksi?\n{line} siksi.")
  expect speakers_in(list) == ["Eero", "Aino"] and list.warnings == []
}

// Ways to make a speaker Tyyne, of whom the struck words would give more away.
const renamings: List<Text> = [
  "~~Aino Virtanen~~ Tyyne:",
  "~~Aino~~ ~~Virtanen~~Tyyne:",
  "~~Aino~~ Tyyne ~~Virtanen:~~",
  "Tyyne ~~Virtanen~~:",
  "Tyyne ~~Virtanen~~ (00:12):",
  "Tyyne~~-Aino~~:",
  "~~Aino:~~ Tyyne:",
  "~~Aino~~: Tyyne:",
  "~~Aino (00:12):~~ 00:12 [huokaa] Tyyne:",
  "~~Aino:~~ Tyyne ~~Virtanen~~:",
  "~~Aino:~~ ~~Virtanen:~~ Tyyne:",
  "Tyyne: ~~Aino Virtanen:~~",
  "Tyyne: ~~Aino~~:",
]

test "however a name is replaced or shortened, the edit is as if the new one had been written" {
  before = each("", "[00:12] ", "[huokaa] ")
  answer = each(
    "Minä kaipasin\nmerta.",
    "~~Minä~~, kaipasin merta.",
    "Minä [[kaipasin]] merta.",
    `{A} Minä {A: kaipasin}`,
  )
  speech = "miksi mä kaipasin merta"
  renamed = list_of(speech, "Eero: Miksi?\n{before}{each(renamings)} {answer}")
  expect renamed.as_json() == list_of(speech, "Eero: Miksi?\n{before}Tyyne: {answer}").as_json()
}

test "a speaker's name that was replaced or shortened isn't printed" with scenarios {
  text = """
    Toimittaja: Miksi muutit?
    ~~Aino Virtanen~~ Tyyne: Minä kaipasin merta.
    ~~Aino:~~ Toimittaja: Entä talvi?
    Tyyne ~~Virtanen~~: Se oli pitkä.
    ~~Toimittaja: No~~ Oliko kylmä?

    """
  stdout = """
    Piece  Source in    Source out   Length       Plays at
        1  0:00:00.900  0:00:05.900  0:00:05.000  0:00:00.000
        2  0:00:06.400  0:00:07.300  0:00:00.900  0:00:05.000

    Script
        1  Toimittaja: Miksi muutit?
           Tyyne: Minä kaipasin merta.
           Toimittaja: Entä talvi?
           Tyyne: Se oli pitkä.
        2  Toimittaja: Oliko kylmä?

    Running length 0:00:05.900 (5900 ms)

    No warnings

    """
  words = table_of("miksi muutit mä kaipasin merta entä talvi se oli pitkä no oliko kylmä", 1000)
  expect_edit(words, text, CommandResult { stdout })
}

test "the struck part of a name labels nothing, whatever was said in its place" {
  renaming = each(
    renamings + ["~~Aino: Öö tota~~ Tyyne:", "~~Aino: 25~~ Tyyne:", "~~Aino:~~ Saaren asukas:"]
  )
  said = each("", "aino", "virtanen", "no", "öö tota", "kakskyt viis", "tyyne")

  // README.md's limit: a second name that was said there can't be told from speech.
  if said == "tyyne" and renaming.count(":") > 1 and not renaming.starts_with("Tyyne") { return }

  list = list_of("miksi {said} siksi joo", "Eero: Miksi?\n{renaming} Siksi.\nJoo.")
  expect speakers_in(list).all(name => name == "Eero" or name == "Tyyne")
}

test "a name that's struck whole and not replaced still names the speaker" {
  line = each("~~Aino: No~~", "~~Aino~~: ~~No~~", "~~Aino:~~ ~~No~~", "~~[00:12] Aino: No~~")
  list = list_of("miksi no siksi", "Eero: Miksi?\n{line} siksi.")
  expect speakers_in(list) == ["Eero", "Aino"] and list.pieces.size == 2 and list.warnings == []
}

test "a retyping after a name keeps its warning" {
  list = list_of("aattelin nyt", "Aino: ~~Aattelin:~~ Ajattelin: nyt")
  expect speakers_in(list) == ["Aino"]
  expect list.warnings.map(warning => warning.kind) == [:mark_not_followed]
}

test "a corrected word that's struck before a colon is still cut" {
  list = list_of("miksi aattelin siksi", "Eero: Miksi?\n~~Ajattelin~~: siksi.")
  expect speakers_in(list) == ["Eero", "Eero"] and list.pieces.size == 2 and list.warnings == []
}

test "an old name labels its line only if speech, and no other label, follows it" with scenarios {
  words = table_of("miksi muutit meri veti sanoin kiitos hyvä juttu", 1000)
  text = """
    Toimittaja: Miksi muutit?
    Tyyne: ~~Aino:~~ Meri veti.
    ~~Eero:~~ Sanoin: kiitos.
    ~~Aino:~~ Saaren asukas: Hyvä juttu.

    """
  stdout = """
    Piece  Source in    Source out   Length       Plays at
        1  0:00:00.900  0:00:04.800  0:00:03.900  0:00:00.000

    Script
        1  Toimittaja: Miksi muutit?
           Tyyne: Meri veti.
           Eero: Sanoin: kiitos.
           Eero: Hyvä juttu.

    Running length 0:00:03.900 (3900 ms)

    Warnings
      0:00:04.000  line 4  "Saaren asukas:" isn't among the timed words.

    """
  expect_edit(words, text, CommandResult { stdout })
}
