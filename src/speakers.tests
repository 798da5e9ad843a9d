import ./cut_list { CutList }
import ./samples { plan_of }

fn list_of(speech: Str, text: Str) -> CutList { CutList(plan_of(speech, text), min_pause: 80) }

// A line that begins with a retyping, in which # stands for a colon or a comma.
fn each_retyping(struck: Str, typed: Str) -> Text {
  each(
    "~~{struck}~~ {typed}#",
    "~~{struck}#~~ {typed}#",
    "~~{struck}~~# {typed}#",
    "{typed}# ~~{struck}#~~",
    "{typed}# ~~{struck}~~#",
    "{typed} ~~{struck}#~~",
    "{typed} ~~{struck}~~#",
  )
}

test "a retyping at the start of a line goes the same with a colon as with a comma" {
  set_time_limit(120s)
  (struck, typed) = each(
    ("Aattelin", "Ajattelin"),
    ("Aattelin", "Aattelin"),
    ("Mä", "Minä"),
    ("Kesä Mökki", "Kesämökki"),
    ("Niinku", "Niin Kuin"),
  )
  (said_before, before) = each(("", ""), ("", "[huokaa] "), ("no", "~~Eero: no~~ "))
  (said_after, after) =
    each(("nyt riittää", "nyt riittää."), ("kakskyt viis", "25"), ("öö nyt", "~~öö~~ nyt"))
  speech = "meri veti {said_before} {struck} {said_after} joo"
  text = "Aino: Meri veti.\n{before}{each_retyping(struck, typed)} {after}\nJoo."
  with_colon = list_of(speech, text.replace("#", ":")).as_json()
  with_comma = list_of(speech, text.replace("#", ",")).as_json()
  expect with_colon.replace(":", ",") == with_comma.replace(":", ",")
}

fn speakers_in(list: CutList) -> List<Text> {
  list.pieces.flat_map(piece => piece.script.map(paragraph => paragraph.speaker else ""))
}

test "a name stays one if the struck word is unlike it, isn't said there or is past its colon" {
  (said, line) = each(
    ("no", "Aino: ~~No~~"),
    ("no", "Aino: ~~No, ja:~~"),
    ("tota", "~~Tota~~ Aino:"),
    ("tota", "Aino: ~~Tota:~~"),
    ("", "Aino: ~~Aina:~~"),
  )
  list = list_of("miksi {said} siksi", "Eero: Miksi?\n{line} siksi.")
  expect speakers_in(list) == ["Eero", "Aino"]
  expect list.pieces.size == if said.is_empty() { 1 } else { 2 }
}

test "speech with a colon is still speech after a struck name" {
  (said, line) = each(
    ("sanoin", "~~Aino:~~ Sanoin:"),
    ("no aattelin", "~~Aino: No~~ Ajattelin:"),
    ("12:30", "~~Aino:~~ 12:30:"),
  )
  list = list_of("miksi {said} siksi", "Eero: Miksi?\n{line} siksi.")
  expect speakers_in(list) == ["Eero", "Aino"] and list.warnings == []
}
