import ./samples { heard, order_of, reading_of }

test "marks carry over to corrected words" {
  expect heard("no mä oon tota täällä", "No, minä olen ~~tuota~~ täällä.") == "no mä oon täällä"
  expect heard("no mä oon täällä", "No, [[minä olen]] täällä.") == "mä oon"
  expect heard("mä oon kesä mökillä", `{A} minä olen {A: kesämökillä}`) == "kesä mökillä mä oon"
}

test "a strikeout removes the right one of several equal words" {
  expect order_of("se se se oli", "se ~~se~~ se oli") == [0, 2, 3]
}

test "a word that's only partly struck stays whole" {
  expect heard("kesämökki", "~~kesä~~mökki") == "kesämökki"
  expect heard("kesä mökki", "~~kesä~~mökki") == "mökki"
}

test "words that the copy lacks stay, unless one strikeout encloses them" {
  expect heard("no ei ole", "ole") == "no ei ole"
  expect heard("no ei ole", "~~ei~~") == "no ole"
  expect heard("no ei ole", "~~no~~ ~~ole~~") == "ei"
  expect heard("no ei ole", "~~no ole~~") == ""
  expect heard("no ei ole vielä", "ei ole [[vielä]]") == "vielä"
  expect heard("no ei ole", `{A: no} ole {A}`) == "ei ole no"
}

test "a strikeout doesn't drift onto similar words in a passage that the copy lacks" {
  expect heard("kalatalous ja sitten kala ta lou meni", "~~kalatalous~~")
    == "ja sitten kala ta lou meni"
}

test "an unlike struck word removes sound only if no kept word could own it" {
  expect heard("noin kaksi euroa", "noin ~~2~~ euroa") == "noin euroa"
  expect heard("noin kakskyt viis euroa", "noin 25 ~~öö~~ euroa") == "noin kakskyt viis euroa"
  expect heard("yleis radio kertoi", "Yle ~~öö~~ kertoi") == "yleis radio kertoi"
  expect heard("no se ei ole vielä totta", "no ~~öö~~") == "no se ei ole vielä totta"
}

test "a mark on a word that's spelled as it's timed is followed between two rewordings" {
  expect heard("se maksoi kakskyt viis tota emmä muista", "Se maksoi 25 ~~tota~~ en minä muista")
    == "se maksoi kakskyt viis emmä muista"
  expect heard("meitä oli kakskyt viis no emmä tiedä", `{A} Meitä oli 25. {A: No en minä tiedä.}`)
    == "no emmä tiedä meitä oli kakskyt viis"
}

test "a mark between two rewordings is followed, however many words they have" {
  sizes = [1, 2, 3, 12]
  (said_before, said_after) = ("öö ".repeat(each(sizes)), " yy".repeat(each(sizes)))
  (before, after) = ("1 ".repeat(each(sizes)), " 2".repeat(each(sizes)))
  speech = "{said_before}tota{said_after}"
  left_out = each("{before}~~tota~~{after}", "[[{before}]] tota [[{after}]]")
  expect heard(speech, left_out) == said_before.trim_end() + said_after
  expect heard(speech, "\{A} {before}\{A: tota}{after}")
    == "tota {said_before.trim_end()}{said_after}"
}

test "a mark is followed beside words that only one side has" {
  extra = " 1".repeat(each(1, 2, 3, 12))
  struck = each("~~mä~~", "~~minä~~")
  expect heard("no mä siis", each("no {struck}{extra} siis", "no{extra} {struck} siis"))
    == "no siis"
  expect heard(each("no mä{extra} siis", "no{extra} mä siis"), "no {struck} siis")
    == "no{extra} siis"
}

test "a reworded word goes with the sound that it looks like, and not with a struck repeat's" {
  expect order_of("toi toi toi kakskyt viis", "tuo ~~toi~~ tuo 25") == [0, 2, 3, 4]
  expect order_of("toi toi tuo kakskyt viis", "tuo ~~tuo~~ tuo 25") == [0, 1, 2, 3, 4]
}

test "a speaker's name after a lone CR doesn't take a struck word's sound" {
  expect heard("miksi no joo", "Toimittaja: Miksi?\rAino: ~~No~~ joo") == "miksi joo"
}

// Whether the words that aren't heard are all in a row, and are one of these phrases.
fn cuts_one_of(phrases: [Text], speech: Str, text: Str) -> Bool {
  (words, order) = (speech.words().list(), order_of(speech, text))
  cut = List.filled_by(words.size, at => Size(at)).filter(at => not order.has(at))
  phrases.has(cut.map(at => words[at]).join(" ")) and cut[cut.size - 1] - cut[0] < cut.size
}

test "a strikeout that fits an unbroken run cuts just that, whatever is deleted around it" {
  set_time_limit(120s)
  first = each(("mä", "minä"), ("linja auto", "linja-auto"))
  last = ("niinku", "niin kuin")
  middle = each("", " öö")
  var runs = List<Text>()
  for start in [first.0, first.1] {
    for end in [last.0, last.1] { runs.push("{start}{middle} {end}") }
  }

  // The kept word on each side is as it was said, or is a rewording.
  before = each(("meri", "Meri"), ("kaksi", "2"))
  after = each(("veti", "veti"), ("kuusi", "6"))
  text = "{before.1} ~~{each(runs).replace(" öö", " – öö [yskii]")}~~ {after.1}"
  deletable = [first.0, first.1, last.0, last.1, "öö", "rakastin"]
  for one in deletable {
    for other in deletable {
      for deleted in ["{one} {other}", "{one} suuresti {other}", "{one} {"x ".repeat(40)}{other}"] {
        for gap in ["{deleted} {runs[0]}", "{runs[0]} {deleted}", "{one} x {runs[0]} x {other}"] {
          speech = "{before.0} {gap} {after.0}"
          expect (speech, text, cuts_one_of(runs, speech, text)) == (speech, text, true)
        }
      }
    }
  }
}

test "a strikeout finds its run across a long deletion, and doesn't take a faint retyping's sound" {
  deleted = "minä {List.filled_by(500, at => "{at}").join(" ")}"
  expect heard("meri {deleted} mä oon veti", "Meri ~~minä olen~~ veti") == "meri {deleted} veti"
  expect heard("tota oo kakskyt viis", "~~tota oo~~ ole 25") == "oo kakskyt viis"
}

test "a struck rewording doesn't take the sound of the kept word after it" {
  expect heard("no emmä tiiä mitä öö siit tulee", "no ~~en minä~~ tiiä ~~öö~~ siitä tulee")
    == "no emmä tiiä mitä siit tulee"
}

fn is_unmatched(speech: Str, text: Str, word: Str) -> Bool {
  said = speech.words().list()
  reading_of(speech, text).matches
    .all(found => found.fit is :unmatched or not found.timed.slice(said).has(word))
}

test "a kept word that's spelled as it was said is heard, whatever lookalike is removed beside it" {
  set_time_limit(120s)
  words = ["se", "siis", "siit", "sit", "sitä"]
  (removed, kept) = (each(words), each(words))
  if removed == kept { return }

  text = each(
    "kyl ~~{removed}~~ {kept} lähti",
    "kyl {kept} ~~{removed}~~ lähti",
    "kyl ~~{removed} öö~~, [yskii] {kept} lähti",
    "kyl {kept} – ~~öö {removed}~~ lähti",
    "kyl ~~{removed}~~ {kept} ~~{removed}~~ lähti",
    "kyl {removed} [[{kept} lähti]]",
    "[[kyl {kept}]] {removed} lähti",
  )

  others = words.filter(word => word != kept) + [""]
  for first in others {
    for second in others {
      for third in others {
        for said in ["{first} {second} {kept} {third}", "{first} {kept} {second} {third}"] {
          speech = "kyl {said} lähti"
          if heard(speech, text).words().has(kept) { continue }

          // Outside a kept passage, it may be among words that the copy lacks.
          expect (speech, text.contains("[[") and is_unmatched(speech, text, kept))
            == (speech, true)
        }
      }
    }
  }
}

test "a lookalike outside a kept passage doesn't take the sound of the word at its edge" {
  expect heard("kyl se siis siit sit lähti", "kyl siis [[siit lähti]]") == "siit sit lähti"
}

test "a struck lookalike is cut if the kept word has sound of its own" {
  expect order_of("mä mä lähin", "~~minä~~ mä lähdin") == [1, 2]
  expect order_of("mä öö mä lähin", "~~minä~~ mä lähdin") == [1, 2, 3]
}

test "a strikeout's run leaves a kept word the sound that's spelled just like it" {
  expect heard("no öö siis no siit joo sit", "~~no siis~~ siit") == "no siit joo sit"
}
