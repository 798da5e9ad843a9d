import random
import ./samples { Word, timed_words }

// Shows each match as timed=written, or as timed/written if the two aren't alike.
fn aligned(speech: Str, text: Str) -> Text {
  timed = timed_words(speech)
  marked = transcript.parse(text)
  var shown = List<Text>()
  for found in align(timed, marked) {
    said = found.timed.slice(timed).map(word => word.text)
    written = found.written.slice(marked.words).map(word => word.text)
    shown.push(
      [said.join(" "), written.join(" ")].join(if found.fit is :unmatched { "/" } else { "=" })
    )
  }

  shown.join(" | ")
}

test "corrected words match what was said" {
  expect aligned("mä oon helsinkissä", "Minä olen Helsingissä.")
    == "mä=Minä | oon=olen | helsinkissä=Helsingissä."
  expect aligned("ennenkuin kesä mökki", "ennen kuin kesämökki")
    == "ennenkuin=ennen kuin | kesä mökki=kesämökki"
}

test "what's left between two matches is one match" {
  expect aligned("noin kaksikymmentä viisi euroa", "noin 25 euroa")
    == "noin=noin | kaksikymmentä viisi/25 | euroa=euroa"
  expect aligned("no joo", "") == "no joo/"
  expect aligned("", "no joo") == "/no joo"
  expect aligned("", "") == ""
}

test "a correction that makes a word like its struck neighbor doesn't shift the match" {
  expect aligned("et että se", "että ~~että~~ se") == "et=että | että=että | se=se"
  expect aligned("toi tuo", "tuo ~~tuo~~") == "toi/tuo | tuo=tuo"
  expect aligned("kesä kesä mökki", "~~kesä~~ kesämökki") == "kesä=kesä | kesä mökki=kesämökki"
  expect aligned("kakskyt viisi viisi", "25 ~~viisi~~") == "kakskyt viisi/25 | viisi=viisi"
}

test "a word that's struck and retyped matches as retyped" {
  expect aligned("helsinkissä", "~~helsinkissä~~ Helsingissä")
    == "/helsinkissä | helsinkissä=Helsingissä"
  expect aligned("tota mä", "~~tota mä~~ minä") == "tota=tota | /mä | mä=minä"
  expect aligned("rauta tie asema", "rautatieasema ~~rauta tie asema~~")
    == "rauta tie asema=rautatieasema | /rauta tie asema"
}

test "an added word or a speaker's name doesn't take a struck word's sound" {
  expect aligned("tota jo niin", "ja ~~tota jo niin~~") == "/ja | tota=tota | jo=jo | niin=niin"
  expect aligned("no joo", "Aino: ~~no~~ joo") == "/Aino: | no=no | joo=joo"
  expect aligned("tota", "[tota] ~~tota~~ [pois]") == "/[tota] | tota=tota | /[pois]"
}

test "what looks like a speaker, a note or punctuation may be a timed word" {
  expect aligned("sanoin ... [naurua]", "Sanoin: ... [naurua]")
    == "sanoin=Sanoin: | ...=... | [naurua]=[naurua]"
}

test "the narrow search agrees with a full one across a long deletion or insertion" {
  var rng = random.new(each(0..3))
  words = List.filled_by(120, _ => "{rng.between(10_000_000, 99_999_999)}")
  from = each(0, 30, 60)
  whole = words.join(" ")
  shortened = (words[..from] + words[from + 60..])
    .map(word => if rng.chance(0.3) { "{word}x" } else { word })
    .join(" ")

  (speech, text) = each((whole, shortened), (shortened, whole))
  timed = timed_words(speech)
  marked = transcript.parse(text)
  expect align(timed, marked) == align(timed, marked, reach: 120)
}

test "the matches cover both sides in order" (said: List<Word>, written: List<Word>) {
  timed = timed_words(said.map(word => word.name).join(" "))
  marked = transcript.parse(written.map(word => word.name).join(" "))
  var reached = (0, 0)
  for found in align(timed, marked, reach: 1) {
    expect (found.timed.from, found.written.from) == reached
    reached = (found.timed.to, found.written.to)
  }

  expect reached == (said.size, written.size)
}
