import server/scenarios { CommandResult, run_command, write_file }
import ./main { expect_edit, table_of, with_tool }
import ./recording { Recording, TimedWord }
import ./samples { Word, plan_of }
import ./script

fn messages(speech: Str, text: Str) -> List<Text> {
  find(plan_of(speech, text), min_pause: 500).map(warning => warning.message)
}

test "a cut in a short pause is warned of, but the recording's ends and uncut pauses aren't" {
  expect find(plan_of("no joo tota", "No joo\n~~tota~~"), min_pause: 501) == [
    Warning {
      kind: :tight_cut,
      time: 2500,
      line: 2,
      message: `Too tight to cut cleanly: 500 ms between "joo" and "tota".`,
    },
  ]
  expect messages("no joo tota", "No joo\n~~tota~~").is_empty()
}

test "corrections, speakers, notes and differences inside a strikeout need no warning" {
  expect messages("mä oon kesä mökillä", "Aino: – Minä olen [yskii] kesämökillä.").is_empty()
  expect messages("no kakskyt viis kai joo", each("~~no 25 kai~~ joo", "~~no kai~~ joo")).is_empty()
}

test "words that only one side has are warned of" {
  expect messages("se ei ole", "se ole")
    == [`"ei" isn't in the transcript. It stays unless it's written in and struck.`]
  expect messages("se ole", "se ei ole") == [`"ei" isn't among the timed words.`]
  expect messages("a b c d e f g h i", "")[0].starts_with(`"a b c … g h i" (9 words) isn't`)
}

test "a mark that isn't followed is warned of" {
  expect messages("kesämökki", each("~~kesä~~mökki", `{A} kesä{A: mökki}`))
    == [`"kesämökki" stays whole, since the marks on "kesä mökki" don't fit it.`]
  expect messages("noin kakskyt viis", "noin ~~25~~")
    == [`"kakskyt viis" stays whole, since the marks on "25" don't fit it.`]
  expect messages("Matti", "~~Matti~~ Antti")
    == [`Nothing is cut for "Matti", which was retyped or has no timed word.`]
}

test "a word that's matched only by its position is warned of" {
  expect messages("noin kaksi", "noin 2") == [`"2" is taken to mean "kaksi", which stays.`]
  expect messages("noin kaksi", "noin ~~2~~") == [`"2" is taken to mean "kaksi", which is cut.`]
}

test "a partly struck word, a struck number and an added word each get their warning"
    with scenarios {
  words = table_of("se kesämökki maksoi kaksi tonnia silloin", 1000)
  text = "Se ~~kesä~~mökki maksoi ~~2~~ tonnia vasta silloin.\n"
  stdout = """
    Piece  Source in    Source out   Length       Plays at
        1  0:00:00.900  0:00:02.400  0:00:01.500  0:00:00.000
        2  0:00:02.900  0:00:03.800  0:00:00.900  0:00:01.500

    Script
        1  Se kesämökki maksoi
        2  tonnia silloin.

    Running length 0:00:02.400 (2400 ms)

    Warnings
      0:00:01.500  line 1  "kesämökki" stays whole, since the marks on "kesä mökki" don't fit it.
      0:00:02.500  line 1  "2" is taken to mean "kaksi", which is cut.
      0:00:03.500  line 1  "vasta" isn't among the timed words.

    """
  expect_edit(words, text, CommandResult { stdout })
}

test "with no warning, the script is just what the marks kept" (
  said: List<Word>,
  written: List<(Word, Bool)>,
) {
  speech = said.map(word => word.name).join(" ")
  text = written.map(((word, is_kept)) => if is_kept { "{word}" } else { "~~{word}~~" }).join(" ")
  kept = written.filter(pair => pair.1).map(pair => pair.0.name).join(" ")
  paragraphs = script.of_pieces(plan_of(speech, text))
    .flat_map(piece => piece.map(paragraph => paragraph.text))
  expect paragraphs.join(" ") == kept or not messages(speech, text).is_empty()
}

test "tight cuts at the same instant are in the order of the recording" {
  words = ["no", "ei", "siis"].map(text => TimedWord { text, start: 20, end: 20 })
  reversed = Plan(Recording(words), transcript.parse(`{B}{A} no {A: ei} {B: siis}`), 0)
  expect find(reversed, min_pause: 1).map(warning => warning.message) == [
    `Too tight to cut cleanly: 0 ms between "no" and "ei".`,
    `Too tight to cut cleanly: 0 ms between "ei" and "siis".`,
  ]
}

test "a correction that also looks like the speech beside it is warned of" {
  (speech, text) = each(
    ("et emmä", "~~et~~ että en minä"),
    ("emmä mä", "en minä ~~mä~~ minä"),
    ("emmä mä emmä", "en minä ~~mä~~ en minä"),
  )
  expect not messages(speech, text).is_empty()
}

test "a struck word that a correction beside it swallows is warned of" {
  expect not messages("et mä emmä", "[[että]] ~~mä~~ en minä").is_empty()
}

// A phrase as it was said and as it's written, which is either kept or struck.
data Phrase { said: Text, written: Text, is_kept: Bool }

fn phrases() -> List<Phrase> {
  corrections = [
    ("mä", "minä"),
    ("et", "että"),
    ("tääl", "täällä"),
    ("emmä", "en minä"),
    ("sillai", "sillä lailla"),
  ]

  var all = List<Phrase>()
  for (said, corrected) in corrections {
    for written in [said, corrected] {
      for is_kept in [true, false] { all.push(Phrase { said, written, is_kept }) }
    }
  }

  all
}

// Neighbors that are struck share one strikeout.
fn marked_copy(said: [Phrase]) -> Text {
  said
    .chunks_by(phrase => phrase.is_kept)
    .map(run => {
      text = run.map(phrase => phrase.written).join(" ")
      if run[0].is_kept { text } else { "~~{text}~~" }
    })
    .join(" ")
}

test "with no warning, just the kept words of any four phrases are heard" {
  set_time_limit(300s)
  all = phrases()
  (first, second) = (each(all), each(all))
  for third in all {
    for fourth in all {
      four = [first, second, third, fourth]
      text = marked_copy(four)
      edit_plan = plan_of(four.map(phrase => phrase.said).join(" "), text)
      if not find(edit_plan, min_pause: 0).is_empty() { continue }

      for at, phrase in four {
        is_heard = edit_plan.pieces.any(piece => piece.from <= at < piece.to)
        expect (text, at, is_heard) == (text, at, phrase.is_kept)
      }
    }
  }
}

test "three or more cut words that the copy lacks are named, unless they wouldn't play anyway" {
  lacking = ["kaksi", "kolme", "neljä", "viisi"].first_items(each(1..=4)).join(" ")
  written = each("", "1", "1 2 3", "1 2 3 4 5", "[yskii] –", "\nAino:")
  (speech, struck) = each(
    ("tota {lacking} siis", "tota {written} siis"),
    ("tota {lacking}", "tota {written}"),
    ("{lacking} siis", "{written} siis"),
  )
  (before, after, would_play) = each(
    ("meri ~~", "~~ joo", true),
    ("[[meri ~~", "~~ joo]]", true),
    ("meri ~~[[", "]]~~ joo", true),
    ("\{A} [[meri]] \{A: ~~", "~~} joo", true),
    ("[[meri]] ~~", "~~ joo", false),
  )

  edit_plan = plan_of("meri {speech} joo", "{before}{struck.trim_chars(" ")}{after}")
  first = edit_plan.source.words.find_where(word => word.text == "kaksi") else panic("it's said")
  is_cut = not edit_plan.pieces.any(piece => piece.from <= first < piece.to)
  all = find(edit_plan, min_pause: 0)
  if is_cut and would_play and lacking.words().count() >= 3 {
    expect all.any(warning => warning.message.contains("\"{lacking}\""))
  } else {
    expect all.all(warning => warning.kind is not :cut_with_strikeout)
  }
}

test "three words that the copy lacks are named if a strikeout cuts them" with scenarios {
  stdout = """
    Piece  Source in    Source out   Length       Plays at
        1  0:00:00.900  0:00:01.900  0:00:01.000  0:00:00.000
        2  0:00:05.400  0:00:06.300  0:00:00.900  0:00:01.000

    Script
        1  Aino: Muutin saareen.
        2  Aino: Meri veti.

    Running length 0:00:01.900 (1900 ms)

    Warnings
      0:00:03.000  line 1  "niinku tota öö" isn't in the transcript. It's cut with the strikeout around it.

    """
  words = table_of("muutin saareen kaikki oli niinku tota öö silloin halvempaa meri veti", 1000)
  text = "Aino: Muutin saareen. ~~Kaikki oli silloin halvempaa.~~ Meri veti.\n"
  with_tool(() => {
    write_file("words", words)
    write_file("copy", text)
    expect run_command("words copy") == CommandResult { stdout }
    expect run_command("words copy --json").stdout.contains(`"kind": "cut_with_strikeout"`)
  })
}

test "two words that the copy lacks get no warning if a strikeout cuts them" with scenarios {
  stdout = """
    Piece  Source in    Source out   Length       Plays at
        1  0:00:00.900  0:00:01.900  0:00:01.000  0:00:00.000
        2  0:00:04.900  0:00:05.800  0:00:00.900  0:00:01.000

    Script
        1  Aino: Muutin saareen.
        2  Aino: Meri veti.

    Running length 0:00:01.900 (1900 ms)

    No warnings

    """
  words = table_of("muutin saareen kaikki oli tota öö silloin halvempaa meri veti", 1000)
  text = "Aino: Muutin saareen. ~~Kaikki oli silloin halvempaa.~~Meri veti.\n"
  expect_edit(words, text, CommandResult { stdout })
}

test "the warning for a long run that a strikeout cuts quotes just its ends" with scenarios {
  words = table_of(
    "muutin ruoka yksi kaksi kolme neljä viisi kuusi seitsemän kahdeksan yhdeksän "
      + "halvempaa saareen",
    1000,
  )
  text = "Aino: Muutin ~~ruoka halvempaa~~ saareen.\n"
  expected = `{"pieces":[`
    + `{"source_in_ms":900,"source_out_ms":1400,"length_ms":500,"plays_at_ms":0,`
    + `"script":[{"speaker":"Aino","text":"Muutin"}]},`
    + `{"source_in_ms":6900,"source_out_ms":7300,"length_ms":400,"plays_at_ms":500,`
    + `"script":[{"speaker":"Aino","text":"saareen."}]}],`
    + `"running_length_ms":900,`
    + `"warnings":[{"kind":"cut_with_strikeout","source_ms":2000,"line":1,`
    + `"message":"\"yksi kaksi kolme … seitsemän kahdeksan yhdeksän\" (9 words) `
    + `isn't in the transcript. It's cut with the strikeout around it."}]}`
  expect_edit(words, text, CommandResult { stdout: json.pretty(expected) + "\n" }, "--json")
}
