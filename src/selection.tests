import ./samples { timed_words }

fn order_of(speech: Str, text: Str) -> List<Size> {
  marked = transcript.parse(text)
  running_order(marked, align.align(timed_words(speech), marked))
}

fn heard(speech: Str, text: Str) -> Text {
  words = speech.words().list()
  order_of(speech, text).map(word => words[word]).join(" ")
}

test "marks carry over to corrected words" {
  expect heard("no mä oon tota täällä", "No, minä olen ~~tuota~~ täällä.") == "no mä oon täällä"
  expect heard("no mä oon täällä", "No, [[minä olen]] täällä.") == "mä oon"
  expect heard("mä oon kesä mökillä", `{A} minä olen {A: kesämökillä}`) == "kesä mökillä mä oon"
}

test "a strikeout removes the right one of several equal words" {
  expect order_of("se se se oli", "se ~~se~~ se oli") == [0, 2, 3]
}

test "a word that's only partly struck stays whole" {
  expect heard("kesämökki", "~~kesä~~mökki") == "kesämökki"
  expect heard("kesä mökki", "~~kesä~~mökki") == "mökki"
}

test "a correction that's made by striking removes nothing" {
  expect heard("helsinkissä", each("Helsin~~k~~gissä", "~~helsinkissä~~ Helsingissä"))
    == "helsinkissä"
}

test "a long sentence that's struck and retyped with corrections keeps its sound" {
  words = List.filled_by(40, at => "{(at + 100).pow(5)}")
  speech = words.join(" ")
  retyped = words.map(word => "{word}x").join(" ")
  expect heard(speech, each("~~{speech}~~ {retyped}", "{retyped} ~~{speech}~~")) == speech
}

test "words that the copy lacks stay, unless one strikeout encloses them" {
  expect heard("no ei ole", "ole") == "no ei ole"
  expect heard("no ei ole", "~~ei~~") == "no ole"
  expect heard("no ei ole", "~~no~~ ~~ole~~") == "ei"
  expect heard("no ei ole", "~~no ole~~") == ""
  expect heard("no ei ole vielä", "ei ole [[vielä]]") == "vielä"
  expect heard("no ei ole", `{A: no} ole {A}`) == "ei ole no"
}

test "a strikeout doesn't drift onto similar words in a passage that the copy lacks" {
  expect heard("kalatalous ja sitten kala ta lou meni", "~~kalatalous~~")
    == "ja sitten kala ta lou meni"
}

test "an unlike struck word removes sound only if no kept word could own it" {
  expect heard("noin kaksi euroa", "noin ~~2~~ euroa") == "noin euroa"
  expect heard("noin kakskyt viis euroa", "noin 25 ~~öö~~ euroa") == "noin kakskyt viis euroa"
  expect heard("yleis radio kertoi", "Yle ~~öö~~ kertoi") == "yleis radio kertoi"
  expect heard("no se ei ole vielä totta", "no ~~öö~~") == "no se ei ole vielä totta"
}
