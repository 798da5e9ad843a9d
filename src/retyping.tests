// Tests that a word which is struck and typed again keeps its sound. corrections.tests has those of
// the rule that tells a correction from a struck repeat, and speakers.tests those before a colon.
import server/scenarios { CommandResult }
import ./main { expect_edit, table_of }
import ./plan { Interview, Phrase }
import ./samples { heard, order_of }

test "a correction that's made by striking removes nothing" {
  expect heard("helsinkissä", each("Helsin~~k~~gissä", "~~helsinkissä~~ Helsingissä"))
    == "helsinkissä"
}

test "a retyped word keeps its sound beside another one, or beside a rewording" {
  expect heard("et oon", each("~~et~~ että ~~oon~~ olen", "~~et~~ että olen ~~oon~~")) == "et oon"
  expect heard("vuonna ysi kasi", "~~vuonna~~ Vuonna 98") == "vuonna ysi kasi"
  expect heard("mä oon kakskyt viis", "~~mä oon~~ minä olen 25") == "mä oon kakskyt viis"
}

test "a retyped strikeout doesn't take the sound of the word before it" {
  expect heard("linja auto mut ei", "linja-auto ~~mut~~ mutta ei") == "linja auto mut ei"
}

test "a short word keeps its sound if it's retyped with most of its letters changed" {
  expect heard("oo kakskyt viis", "~~oo~~ ole 25") == "oo kakskyt viis"
}

test "a long sentence that's struck and retyped with corrections keeps its sound" {
  words = List.filled_by(40, at => "{(at + 100).pow(5)}")
  speech = words.join(" ")
  retyped = words.map(word => "{word}x").join(" ")
  expect heard(speech, each("~~{speech}~~ {retyped}", "{retyped} ~~{speech}~~")) == speech
}

test "a whole paragraph that's struck and retyped with corrections keeps its sound" {
  words = List.filled_by(150, at => "{(at + 100).pow(5)}")
  speech = words.join(" ")
  retyped = List.filled_by(150, at => if at % 4 == 0 { "{words[at]}x" } else { words[at] })
  text = each("~~{speech}~~ {retyped.join(" ")}", "{retyped.join(" ")} ~~{speech}~~")
  expect order_of(speech, text).size == 150
}

test "a retyped word keeps its sound, though it looks like the next word too" with scenarios {
  stdout = """
    Piece  Source in    Source out   Length       Plays at
        1  0:00:00.000  0:00:01.800  0:00:01.800  0:00:00.000

    Script
        1  Sanoin että en minä tiedä

    Running length 0:00:01.800 (1800 ms)

    Warnings
      0:00:00.500  line 1  Nothing is cut for "et", which was retyped or has no timed word.
      0:00:01.000  line 1  "en minä" is taken to mean "emmä", which stays.

    """
  text = "Sanoin ~~et~~ että en minä tiedä\n"
  expect_edit(table_of("sanoin et emmä tiedä"), text, CommandResult { stdout })
}

test "a struck repeat is cut if the words around it are sure of their sound" with scenarios {
  stdout = """
    Piece  Source in    Source out   Length       Plays at
        1  0:00:00.000  0:00:00.400  0:00:00.400  0:00:00.000
        2  0:00:00.900  0:00:02.800  0:00:01.900  0:00:00.400

    Script
        1  No
        2  minä lähdin ~20 metriä.

    Running length 0:00:02.300 (2300 ms)

    No warnings

    """
  text = "No ~~mä~~ minä lähdin [~5 s] ~20 metriä.\n"
  expect_edit(table_of("no mä mä lähin 20 metriä"), text, CommandResult { stdout })
}

// Every way to write a phrase that keeps it: as it was said, corrected, or struck and retyped. A
// number isn't a spelling, so it can't be retyped.
fn ways_to_keep(said: Str, corrected: Str) -> List<Text> {
  if corrected.to_int() is not none { return ["{said}", "{corrected}"] }
  ["{said}", "{corrected}", "~~{said}~~ {corrected}", "{corrected} ~~{said}~~"]
}

// The first one's correction is only faintly like it, and looks as much like the second. That's
// past README.md's limit, so it may take the wrong sound, but it mustn't do that quietly.
const lookalikes: List<(Text, Text)> = [
  ("toi", "auto"),
  ("toi", "mut"),
  ("toi", "oo"),
  ("toi", "tota"),
  ("oo", "oon"),
]

test "retyping removes no sound from any three different phrases" {
  set_time_limit(120s)
  usual: List<Phrase> = [:i, :am, :that, :yonder, :filler, :like, :cottage, :number]
  var phrases: List<(Str, Str)> = [("linja auto", "linja-auto"), ("mut", "mutta"), ("oo", "ole")]
  for phrase in usual { phrases.push((phrase.said, phrase.corrected)) }
  three = [each(phrases), each(phrases), each(phrases)]
  if Set.of(three.map(phrase => "{phrase.0}")).size < 3 { return }

  speech = three.map(phrase => phrase.0).join(" ")
  everything: List<Size> = List.filled_by(speech.words().count(), at => at)
  is_in_doubt =
    lookalikes.any(((one, other)) => speech.words().has(one) and speech.words().has(other))
  ways = three.map(((said, corrected)) => ways_to_keep(said, corrected))
  for first in ways[0] {
    for second in ways[1] {
      for third in ways[2] {
        interview = Interview { speech, text: "{first} {second} {third}", wanted: everything }
        if is_in_doubt and interview.is_warned_of() { continue }
        expect (interview.text, interview.heard()) == (interview.text, everything)
      }
    }
  }
}

// These words are alike to their corrections. Some of those also look like the rewordings below.
const respellings: List<(Text, Text)> = [
  ("mä", "minä"),
  ("et", "että"),
  ("tääl", "täällä"),
  ("sil", "sillä"),
  ("niinku", "niin kuin"),
  ("linja auto", "linja-auto"),
]

const rewordings: List<(Text, Text)> = [
  ("emmä", "en minä"),
  ("sillai", "sillä lailla"),
  ("kakskyt viis", "25"),
]

// Whether a retyping at one end of three phrases has two kept words between it and a rewording at
// the other end. README.md gives that as the limit.
fn is_past_limit(first: Str, second: Str, third: Str) -> Bool {
  // Here the second of the two is the rewording's own "minä", which finds the sound of "mä".
  if [first, second, third] == ["minä", "en minä", "että ~~et~~"] { return true }

  (is_reworded(third)
      and first.contains("~~")
      and kept_count(first.split_text("~~")[2], second) >= 2)
    or (is_reworded(first)
      and third.contains("~~")
      and kept_count(third.split_text("~~")[0], second) >= 2)
}

fn is_reworded(phrase: Str) -> Bool { rewordings.any(((_, reworded)) => reworded == phrase) }

fn kept_count(plain: Str, phrase: Str) -> Int {
  parts = phrase.split_text("~~")
  plain.words().count() + parts[0].words().count() + (parts.get(2)?.words().count() else 0)
}

test "retyping a like word removes no sound from any three phrases, within the limit" {
  set_time_limit(120s)
  var phrases = List<(Text, Text)>()
  for (said, corrected) in respellings {
    for written in ways_to_keep(said, corrected) { phrases.push((said, written)) }
  }

  for (said, reworded) in rewordings { phrases += [(said, said), (said, reworded)] }
  first = each(phrases)
  for second in phrases {
    for third in phrases {
      speech = "{first.0} {second.0} {third.0}"
      wanted: List<Size> = List.filled_by(speech.words().count(), at => at)
      interview = Interview { speech, text: "{first.1} {second.1} {third.1}", wanted }
      if is_past_limit(first.1, second.1, third.1) and interview.is_warned_of() { continue }
      expect (interview.text, interview.heard()) == (interview.text, wanted)
    }
  }
}
