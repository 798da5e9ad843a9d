import ./samples { heard, order_of }

test "marks carry over to corrected words" {
  expect heard("no mä oon tota täällä", "No, minä olen ~~tuota~~ täällä.") == "no mä oon täällä"
  expect heard("no mä oon täällä", "No, [[minä olen]] täällä.") == "mä oon"
  expect heard("mä oon kesä mökillä", `{A} minä olen {A: kesämökillä}`) == "kesä mökillä mä oon"
}

test "a strikeout removes the right one of several equal words" {
  expect order_of("se se se oli", "se ~~se~~ se oli") == [0, 2, 3]
}

test "a word that's only partly struck stays whole" {
  expect heard("kesämökki", "~~kesä~~mökki") == "kesämökki"
  expect heard("kesä mökki", "~~kesä~~mökki") == "mökki"
}

test "words that the copy lacks stay, unless one strikeout encloses them" {
  expect heard("no ei ole", "ole") == "no ei ole"
  expect heard("no ei ole", "~~ei~~") == "no ole"
  expect heard("no ei ole", "~~no~~ ~~ole~~") == "ei"
  expect heard("no ei ole", "~~no ole~~") == ""
  expect heard("no ei ole vielä", "ei ole [[vielä]]") == "vielä"
  expect heard("no ei ole", `{A: no} ole {A}`) == "ei ole no"
}

test "a strikeout doesn't drift onto similar words in a passage that the copy lacks" {
  expect heard("kalatalous ja sitten kala ta lou meni", "~~kalatalous~~")
    == "ja sitten kala ta lou meni"
}

test "an unlike struck word removes sound only if no kept word could own it" {
  expect heard("noin kaksi euroa", "noin ~~2~~ euroa") == "noin euroa"
  expect heard("noin kakskyt viis euroa", "noin 25 ~~öö~~ euroa") == "noin kakskyt viis euroa"
  expect heard("yleis radio kertoi", "Yle ~~öö~~ kertoi") == "yleis radio kertoi"
  expect heard("no se ei ole vielä totta", "no ~~öö~~") == "no se ei ole vielä totta"
}

test "a mark on a word that's spelled as it's timed is followed between two rewordings" {
  expect heard("se maksoi kakskyt viis tota emmä muista", "Se maksoi 25 ~~tota~~ en minä muista")
    == "se maksoi kakskyt viis emmä muista"
  expect heard("meitä oli kakskyt viis no emmä tiedä", `{A} Meitä oli 25. {A: No en minä tiedä.}`)
    == "no emmä tiedä meitä oli kakskyt viis"
}

test "a mark between two rewordings is followed, however many words they have" {
  sizes = [1, 2, 3, 12]
  (said_before, said_after) = ("öö ".repeat(each(sizes)), " yy".repeat(each(sizes)))
  (before, after) = ("1 ".repeat(each(sizes)), " 2".repeat(each(sizes)))
  speech = "{said_before}tota{said_after}"
  left_out = each("{before}~~tota~~{after}", "[[{before}]] tota [[{after}]]")
  expect heard(speech, left_out) == said_before.trim_end() + said_after
  expect heard(speech, "\{A} {before}\{A: tota}{after}")
    == "tota {said_before.trim_end()}{said_after}"
}

test "a mark is followed beside words that only one side has" {
  extra = " 1".repeat(each(1, 2, 3, 12))
  struck = each("~~mä~~", "~~minä~~")
  expect heard("no mä siis", each("no {struck}{extra} siis", "no{extra} {struck} siis"))
    == "no siis"
  expect heard(each("no mä{extra} siis", "no{extra} mä siis"), "no {struck} siis")
    == "no{extra} siis"
}

test "a reworded word goes with the sound that it looks like, and not with a struck repeat's" {
  expect order_of("toi toi toi kakskyt viis", "tuo ~~toi~~ tuo 25") == [0, 2, 3, 4]
  expect order_of("toi toi tuo kakskyt viis", "tuo ~~tuo~~ tuo 25") == [0, 1, 2, 3, 4]
}
