import ./samples { timed_words }

fn order_of(speech: Str, text: Str) -> List<Size> {
  marked = transcript.parse(text)
  running_order(marked, align.align(timed_words(speech), marked))
}

fn heard(speech: Str, text: Str) -> Text {
  words = speech.words().list()
  order_of(speech, text).map(word => words[word]).join(" ")
}

test "marks carry over to corrected words" {
  expect heard("no mä oon tota täällä", "No, minä olen ~~tuota~~ täällä.") == "no mä oon täällä"
  expect heard("no mä oon täällä", "No, [[minä olen]] täällä.") == "mä oon"
  expect heard("mä oon kesä mökillä", `{A} minä olen {A: kesämökillä}`) == "kesä mökillä mä oon"
}

test "a strikeout removes the right one of several equal words" {
  expect order_of("se se se oli", "se ~~se~~ se oli") == [0, 2, 3]
}

test "a word that's only partly struck stays whole" {
  expect heard("kesämökki", "~~kesä~~mökki") == "kesämökki"
  expect heard("kesä mökki", "~~kesä~~mökki") == "mökki"
}

test "a correction that's made by striking removes nothing" {
  expect heard("helsinkissä", each("Helsin~~k~~gissä", "~~helsinkissä~~ Helsingissä"))
    == "helsinkissä"
}

test "a long sentence that's struck and retyped with corrections keeps its sound" {
  words = List.filled_by(40, at => "{(at + 100).pow(5)}")
  speech = words.join(" ")
  retyped = words.map(word => "{word}x").join(" ")
  expect heard(speech, each("~~{speech}~~ {retyped}", "{retyped} ~~{speech}~~")) == speech
}

test "words that the copy lacks stay, unless one strikeout encloses them" {
  expect heard("no ei ole", "ole") == "no ei ole"
  expect heard("no ei ole", "~~ei~~") == "no ole"
  expect heard("no ei ole", "~~no~~ ~~ole~~") == "ei"
  expect heard("no ei ole", "~~no ole~~") == ""
  expect heard("no ei ole vielä", "ei ole [[vielä]]") == "vielä"
  expect heard("no ei ole", `{A: no} ole {A}`) == "ei ole no"
}

test "a strikeout doesn't drift onto similar words in a passage that the copy lacks" {
  expect heard("kalatalous ja sitten kala ta lou meni", "~~kalatalous~~")
    == "ja sitten kala ta lou meni"
}

test "an unlike struck word removes sound only if no kept word could own it" {
  expect heard("noin kaksi euroa", "noin ~~2~~ euroa") == "noin euroa"
  expect heard("noin kakskyt viis euroa", "noin 25 ~~öö~~ euroa") == "noin kakskyt viis euroa"
  expect heard("yleis radio kertoi", "Yle ~~öö~~ kertoi") == "yleis radio kertoi"
  expect heard("no se ei ole vielä totta", "no ~~öö~~") == "no se ei ole vielä totta"
}

// Spoken Finnish, and how a producer would correct it. Many of these resemble each other.
table Phrase    | said: Str      | corrected: Str {
  i             | "mä"           | "minä"
  formal_i      | "minä"         | "Minä,"
  am            | "oon"          | "olen"
  be            | "on"           | "On."
  that          | "et"           | "että"
  formal_that   | "että"         | "että"
  yonder        | "toi"          | "tuo"
  formal_yonder | "tuo"          | "tuo"
  filler        | "tota"         | "tuota"
  like          | "niinku"       | "niin kuin"
  so            | "niin"         | "niin"
  summer        | "kesä"         | "kesä"
  cottage       | "kesä mökki"   | "kesämökki"
  number        | "kakskyt viis" | "25"
}

type Fate = plain | struck | moved

data Choice { phrase: Phrase, fate: Fate, is_corrected: Bool }

// Returns the running order that the program finds, and the one that the choices ask for.
fn found_and_wanted(choices: [Choice]) -> (List<Size>, List<Size>) {
  var text = "", placements = "", unmoved = List<Size>(), moved = List<Size>(), next = 0
  for at, choice in choices {
    written = if choice.is_corrected { choice.phrase.corrected } else { choice.phrase.said }
    words: List<Size> = List.filled_by(choice.phrase.said.words().count(), offset => next + offset)
    next += words.size
    match choice.fate {
      :plain => {
        text += " {written}"
        unmoved += words
      }
      :struck => text += " ~~{written}~~"
      :moved => {
        text += " \{{at}: {written}}"
        placements = "\{{at}}{placements}"
        moved = words + moved
      }
    }
  }

  speech = choices.map(choice => choice.phrase.said).join(" ")
  (order_of(speech, placements + text), moved + unmoved)
}

test "corrections that resemble what was said don't change the edit" (drawn: List<Choice>) {
  choices = drawn.map(choice => {
    is_unlike = choice.phrase is :yonder | :number
    Choice { ..choice, is_corrected: choice.is_corrected and not is_unlike }
  })

  (found, wanted) = found_and_wanted(choices)
  expect found == wanted
}

test "a long repetition that's corrected only at first stays in line" {
  choices = List.filled_by(40, at => Choice {
    phrase: :cottage,
    fate: Fate.all[at % 3],
    is_corrected: at < 25,
  })

  (found, wanted) = found_and_wanted(choices)
  expect found == wanted
}

test "no correction removes sound from any three phrases, however they're struck" {
  set_time_limit(120s)
  var choices = List<Choice>()
  for phrase in Phrase.all {
    for fate in [Fate.plain, Fate.struck] {
      choices.push(Choice { phrase, fate, is_corrected: false })
      if phrase.said != phrase.corrected {
        choices.push(Choice { phrase, fate, is_corrected: true })
      }
    }
  }

  for first in choices {
    for second in choices {
      for third in choices {
        (found, wanted) = found_and_wanted([first, second, third])
        expect wanted.filter(word => found.has(word)) == wanted
      }
    }
  }
}
