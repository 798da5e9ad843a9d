import ./samples { list_of, reading_of }

fn corrected(speech: Str, text: Str) -> Text {
  reading_of(speech, text).corrections().map(correction => correction.word.text).join(" ")
}

test "a struck word is a correction if a like word is beside it and a kept one is in doubt" {
  expect corrected("et emmä", each("~~et~~ että en minä", "~~et~~, [yskii] että en minä")) == "et"
  expect corrected("emmä mä", each("en minä ~~mä~~ minä", "en minä minä ~~mä~~")) == "mä"
  expect corrected("et tota emmä", "~~et tota~~ että en minä") == "et"
  expect corrected("niinku niinku 2", "niin kuin ~~niinku~~ kaksi") == "niinku"
  expect corrected("linja auto 2", "~~linja auto~~ linja-auto kaksi") == "linja auto"
}

test "just two kept words on each side of a strikeout can make it a correction" {
  expect corrected("mä mä kaksi", "~~mä~~ minä 2") == "mä"
  expect corrected("mä mä tota kaksi", "~~mä~~ minä ~~tota~~ [yskii] – 2") == "mä"
  expect corrected("kaksi joo mä mä", "2 joo ~~mä~~ minä") == "mä"
  expect corrected("kaksi no joo mä mä lähin kaksi", "2 no joo ~~mä~~ minä lähdin 2") == ""
}

test "an equal, unlike or distant word makes no correction, and nor does a kept passage" {
  expect corrected("se se kaksi", "~~se~~ Se, 2") == ""
  expect corrected("no joo kaksi", "~~No~~ joo 2") == ""
  expect corrected("mä kaksi mä", "~~mä~~ 2 minä") == ""
  expect corrected("mä mä kaksi", each("~~mä~~\nAino: minä 2", "~~mä~~ ~~minä~~ 2")) == ""
  expect corrected("mä mä kaksi", "mä [[minä 2]]") == ""
}

test "a phrase that was retyped word for word isn't taken apart, and nor is a compound" {
  expect corrected("kakskyt viis niinku niin kakskyt viis", "25 ~~niin kuin~~ niin 25")
    == "niin kuin"
  expect corrected("mä oon emmä", "minä olen ~~mä oon~~ en minä") == ""
}

test "the edit is as if the correction had been deleted, but for one warning" {
  (speech, before, struck, after) = each(
    ("sanoin et emmä tiedä", "Sanoin", "et", "että en minä tiedä"),
    ("emmä mä", "En minä", "mä", "minä"),
    ("emmä mä", "En minä minä", "mä", "."),
    ("emmä", "En", "mä", "minä"),
    ("kakskyt viis mä", "25", "mä", "minä"),
    ("no et emmä joo", `{A} ~~No~~ {A: `, "et", "että en minä} joo"),
  )

  retyped = list_of(speech, "{before} ~~{struck}~~ {after}")
  deleted = list_of(speech, "{before} {after}")
  extra = "Nothing is cut for \"{struck}\", which was retyped or has no timed word."
  expect retyped.pieces == deleted.pieces
  expect retyped.warnings.filter(warning => warning.message != extra) == deleted.warnings
  expect retyped.warnings.size == deleted.warnings.size + 1
}

test "a like word that's still cut, deep in its strikeout, isn't said to stay" {
  list = list_of("no mä siis tota mä kaksi", "~~No mä siis tota~~ minä 2")
  expect list.pieces.map(piece => piece.source_in_ms) == [4900]
  expect list.warnings.map(warning => warning.kind) == [:reworded]
}
