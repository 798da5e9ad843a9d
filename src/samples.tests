// Short ways to run the program's parts on some speech and a copy of it.
import ./cut_list { CutList }
import ./plan { Plan }
import ./reading { Reading }
import ./recording { Recording, TimedWord }
import ./selection
import ./times { Ms }
import ./transcript

// Word n starts n seconds in, counting from 1, and lasts half a second.
pub fn timed_words(speech: Str) -> List<TimedWord> {
  texts = speech.words().list()
  List.filled_by(texts.size, at => TimedWord {
    text: texts[at],
    start: 1000 * at + 1000,
    end: 1000 * at + 1500,
  })
}

pub fn plan_of(speech: Str, text: Str) -> Plan {
  Plan(Recording(timed_words(speech)), transcript.parse(text), padding: 100)
}

pub fn list_of(speech: Str, text: Str, min_pause: Ms = 80) -> CutList {
  CutList(plan_of(speech, text), min_pause)
}

pub fn reading_of(speech: Str, text: Str) -> Reading {
  Reading(timed_words(speech), transcript.parse(text))
}

// The timed words that play, by their positions.
pub fn order_of(speech: Str, text: Str) -> List<Size> {
  reading = reading_of(speech, text)
  selection.running_order(reading.marked, reading.matches)
}

pub fn heard(speech: Str, text: Str) -> Text {
  words = speech.words().list()
  order_of(speech, text).map(word => words[word]).join(" ")
}

// Few words, which are like each other or make a compound, for generated speech and copies.
pub type Word = se | sen | on | rauta | tie | rautatie
