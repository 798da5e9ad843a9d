import ./plan { Plan }
import ./recording { Recording, TimedWord }
import ./transcript

// Word n starts n seconds in, counting from 1, and lasts half a second.
pub fn timed_words(speech: Str) -> List<TimedWord> {
  texts = speech.words().list()
  List.filled_by(texts.size, at => TimedWord {
    text: texts[at],
    start: 1000 * at + 1000,
    end: 1000 * at + 1500,
  })
}

pub fn plan_of(speech: Str, text: Str) -> Plan {
  Plan(Recording(timed_words(speech)), transcript.parse(text), padding: 100)
}
