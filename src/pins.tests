// Tests of the two rules that pins keep. A strikeout cuts just the unbroken run that it fits, and a
// kept word wins the sound that's spelled just like it.
import server/scenarios { CommandResult }
import ./main { expect_edit, table_of }
import ./samples { heard, order_of, reading_of }

test "a deleted sentence stays, though it begins like the strikeout after it" with scenarios {
  stdout = """
    Piece  Source in    Source out   Length       Plays at
        1  0:00:00.900  0:00:04.400  0:00:03.500  0:00:00.000
        2  0:00:05.900  0:00:06.800  0:00:00.900  0:00:03.500

    Script
        1  Aino: Muutin saareen. minä kaipasin isää sinä talvena
        2  Aino: Meri veti.

    Running length 0:00:04.400 (4400 ms)

    Warnings
      0:00:02.000  line 1  "minä kaipasin isää sinä talvena" isn't in the transcript. It stays unless it's written in and struck.

    """
  words = table_of("muutin saareen minä kaipasin isää sinä talvena mä en tiedä meri veti", 1000)
  text = "Aino: Muutin saareen. ~~{each("Minä", "Mä")} en tiedä.~~ Meri veti.\n"
  expect_edit(words, text, CommandResult { stdout })
}

test "a deleted sentence stays, though it ends like the strikeout before it" with scenarios {
  stdout = """
    Piece  Source in    Source out   Length       Plays at
        1  0:00:00.900  0:00:01.900  0:00:01.000  0:00:00.000
        2  0:00:02.900  0:00:06.300  0:00:03.400  0:00:01.000

    Script
        1  Aino: Muutin saareen.
        2  Aino: isä kuoli sinä talvena tota Meri veti.

    Running length 0:00:04.400 (4400 ms)

    Warnings
      0:00:03.000  line 1  "isä kuoli sinä talvena tota" isn't in the transcript. It stays unless it's written in and struck.

    """
  words = table_of("muutin saareen no tota isä kuoli sinä talvena tota meri veti", 1000)
  expect_edit(words, "Aino: Muutin saareen. ~~No tota~~ Meri veti.\n", CommandResult { stdout })
}

// Whether the words that aren't heard are all in a row, and are one of these phrases.
fn cuts_one_of(phrases: [Text], speech: Str, text: Str) -> Bool {
  (words, order) = (speech.words().list(), order_of(speech, text))
  cut = List.filled_by(words.size, at => Size(at)).filter(at => not order.has(at))
  phrases.has(cut.map(at => words[at]).join(" ")) and cut[cut.size - 1] - cut[0] < cut.size
}

test "a strikeout that fits an unbroken run cuts just that, whatever is deleted around it" {
  set_time_limit(120s)
  first = each(("mä", "minä"), ("linja auto", "linja-auto"))
  last = ("niinku", "niin kuin")
  middle = each("", " öö")
  var runs = List<Text>()
  for start in [first.0, first.1] {
    for end in [last.0, last.1] { runs.push("{start}{middle} {end}") }
  }

  // The kept word on each side is as it was said, or is a rewording.
  before = each(("meri", "Meri"), ("kaksi", "2"))
  after = each(("veti", "veti"), ("kuusi", "6"))
  text = "{before.1} ~~{each(runs).replace(" öö", " – öö [yskii]")}~~ {after.1}"
  deletable = [first.0, first.1, last.0, last.1, "öö", "rakastin"]
  for one in deletable {
    for other in deletable {
      for deleted in ["{one} {other}", "{one} suuresti {other}", "{one} {"x ".repeat(40)}{other}"] {
        for gap in ["{deleted} {runs[0]}", "{runs[0]} {deleted}", "{one} x {runs[0]} x {other}"] {
          speech = "{before.0} {gap} {after.0}"
          expect (speech, text, cuts_one_of(runs, speech, text)) == (speech, text, true)
        }
      }
    }
  }
}

test "a strikeout finds its run across a long deletion, and doesn't take a faint retyping's sound" {
  deleted = "minä {List.filled_by(500, at => "{at}").join(" ")}"
  expect heard("meri {deleted} mä oon veti", "Meri ~~minä olen~~ veti") == "meri {deleted} veti"
  expect heard("tota oo kakskyt viis", "~~tota oo~~ ole 25") == "oo kakskyt viis"
}

test "a strikeout's run leaves a kept word the sound that's spelled just like it" {
  expect heard("no öö siis no siit joo sit", "~~no siis~~ siit") == "no siit joo sit"
}

test "a kept word keeps its sound, though the struck word beside it is like it" with scenarios {
  stdout = """
    Piece  Source in    Source out   Length       Plays at
        1  0:00:00.900  0:00:01.900  0:00:01.000  0:00:00.000
        2  0:00:02.400  0:00:03.800  0:00:01.400  0:00:01.000

    Script
        1  Kyl se
        2  siit sit lähti.

    Running length 0:00:02.400 (2400 ms)

    Warnings
      0:00:01.500  line 1  "se" isn't in the transcript. It stays unless it's written in and struck.
      0:00:03.000  line 1  "sit" isn't in the transcript. It stays unless it's written in and struck.

    """
  words = table_of("kyl se siis siit sit lähti", 1000)
  expect_edit(words, "Kyl ~~siis~~ siit lähti.\n", CommandResult { stdout })
}

test "a struck rewording doesn't take the sound of the kept word after it" {
  expect heard("no emmä tiiä mitä öö siit tulee", "no ~~en minä~~ tiiä ~~öö~~ siitä tulee")
    == "no emmä tiiä mitä siit tulee"
}

fn is_unmatched(speech: Str, text: Str, word: Str) -> Bool {
  said = speech.words().list()
  reading_of(speech, text).matches
    .all(found => found.fit is :unmatched or not found.timed.slice(said).has(word))
}

test "a kept word that's spelled as it was said is heard, whatever lookalike is removed beside it" {
  set_time_limit(120s)
  words = ["se", "siis", "siit", "sit", "sitä"]
  (removed, kept) = (each(words), each(words))
  if removed == kept { return }

  text = each(
    "kyl ~~{removed}~~ {kept} lähti",
    "kyl {kept} ~~{removed}~~ lähti",
    "kyl ~~{removed} öö~~, [yskii] {kept} lähti",
    "kyl {kept} – ~~öö {removed}~~ lähti",
    "kyl ~~{removed}~~ {kept} ~~{removed}~~ lähti",
    "kyl {removed} [[{kept} lähti]]",
    "[[kyl {kept}]] {removed} lähti",
  )

  others = words.filter(word => word != kept) + [""]
  for first in others {
    for second in others {
      for third in others {
        for said in ["{first} {second} {kept} {third}", "{first} {kept} {second} {third}"] {
          speech = "kyl {said} lähti"
          if heard(speech, text).words().has(kept) { continue }

          // Outside a kept passage, it may be among words that the copy lacks.
          expect (speech, text.contains("[[") and is_unmatched(speech, text, kept))
            == (speech, true)
        }
      }
    }
  }
}

test "a struck lookalike is cut if the kept word has sound of its own" {
  expect order_of("mä mä lähin", "~~minä~~ mä lähdin") == [1, 2]
  expect order_of("mä öö mä lähin", "~~minä~~ mä lähdin") == [1, 2, 3]
}

test "a lookalike outside a kept passage doesn't take the sound of the word at its edge" {
  expect heard("kyl se siis siit sit lähti", "kyl siis [[siit lähti]]") == "siit sit lähti"
}

test "a kept passage begins at its first word's own sound, after a lookalike" with scenarios {
  words = table_of("kyl se siis siit sit lähti", 1000)
  text = "Kyl siis [[siit lähti.]]\n"
  stdout = """
    Piece  Source in    Source out   Length       Plays at
        1  0:00:02.400  0:00:03.800  0:00:01.400  0:00:00.000

    Script
        1  siit sit lähti.

    Running length 0:00:01.400 (1400 ms)

    Warnings
      0:00:03.000  line 1  "sit" isn't in the transcript. It stays unless it's written in and struck.

    """
  expect_edit(words, text, CommandResult { stdout })
}
