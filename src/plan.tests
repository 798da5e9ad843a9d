import ./likeness { Spellings }
import ./samples { plan_of }
import ./warnings
import ./span { Span }

test "a corrected, struck and moved transcript becomes pieces" {
  plan = plan_of("mä oon tota kesä mökillä", `{A} Minä olen ~~tota~~ {A: kesämökillä}`)
  expect plan.pieces.map(piece => (piece.start, piece.end)) == [(3900, 5500), (900, 2600)]
  expect plan.running_length == 3300
}

test "marks that leave neighbors together make no cut" {
  plan = plan_of("no ei ole", each("[[no]] [[ei ole]]", `no {A: ei} {A} ole`, "no ~~öö~~ ei ole"))
  expect plan.pieces == [Piece { from: 0, to: 3, start: 900, end: 3500 }]
}

// Spoken Finnish, and how a producer would correct it. Many of these resemble each other.
pub table Phrase | said: Str      | corrected: Str {
  i              | "mä"           | "minä"
  formal_i       | "minä"         | "Minä,"
  am             | "oon"          | "olen"
  be             | "on"           | "On."
  that           | "et"           | "että"
  formal_that    | "että"         | "että"
  yonder         | "toi"          | "tuo"
  formal_yonder  | "tuo"          | "tuo"
  filler         | "tota"         | "tuota"
  like           | "niinku"       | "niin kuin"
  so             | "niin"         | "niin"
  summer         | "kesä"         | "kesä"
  cottage        | "kesä mökki"   | "kesämökki"
  number         | "kakskyt viis" | "25"
}

type Fate = plain | struck | moved | kept

data Choice { phrase: Phrase, fate: Fate, is_corrected: Bool }

fn Choice.is_reworded(self) -> Bool { @is_corrected and @phrase is :yonder | :number }

fn choices_with(fates: [Fate]) -> List<Choice> {
  var choices = List<Choice>()
  for phrase in Phrase.all {
    for fate in fates {
      choices.push(Choice { phrase, fate, is_corrected: false })
      if phrase.said != phrase.corrected {
        choices.push(Choice { phrase, fate, is_corrected: true })
      }
    }
  }

  choices
}

// What was said, the marked copy, and the timed words that its marks ask for, in their order.
pub data Interview { speech: Text, text: Text, wanted: List<Size> }

fn Interview.new(choices: [Choice]) -> Interview {
  has_keeps = choices.any(choice => choice.fate is :kept)
  var text = "", placements = "", unmoved = List<Size>(), moved = List<Size>(), next = 0
  for at, choice in choices {
    written = if choice.is_corrected { choice.phrase.corrected } else { choice.phrase.said }
    words: List<Size> = List.filled_by(choice.phrase.said.words().count(), offset => next + offset)
    next += words.size
    match choice.fate {
      :plain => {
        text += " {written}"
        if not has_keeps { unmoved += words }
      }
      :struck => text += " ~~{written}~~"
      :moved => {
        text += " \{{at}: {written}}"
        placements = "\{{at}}{placements}"
        moved = words + moved
      }
      :kept => {
        text += " [[{written}]]"
        unmoved += words
      }
    }
  }

  speech = choices.map(choice => choice.phrase.said).join(" ")
  Interview { speech, text: placements + text, wanted: moved + unmoved }
}

pub fn Interview.heard(self) -> List<Size> {
  plan_of(@speech, @text).pieces
    .flat_map(piece => List.filled_by(piece.to - piece.from, offset => Size(piece.from + offset)))
}

pub fn Interview.is_warned_of(self) -> Bool {
  not warnings.find(plan_of(@speech, @text), min_pause: 0).is_empty()
}

test "corrections that resemble what was said don't change the edit" (drawn: List<Choice>) {
  interview = Interview(drawn.map(choice => Choice {
    ..choice,
    is_corrected: choice.is_corrected and not choice.is_reworded(),
  }))

  expect interview.heard() == interview.wanted
}

test "a long repetition that's corrected only at first stays in line" {
  interview = Interview(List.filled_by(40, at => Choice {
    phrase: :cottage,
    fate: Fate.all[at % 3],
    is_corrected: at < 25,
  }))

  expect interview.heard() == interview.wanted
}

// Returns what's wrong with the edit, if anything is. Only an unlike word may keep a mark from
// being followed, and then the sound has to stay, with a warning.
fn fault_of(choices: [Choice]) -> Text? {
  interview = Interview(choices)
  heard = interview.heard()
  if heard == interview.wanted { return none }

  story = "{interview.speech} as{interview.text} plays {heard}"
  if interview.wanted.any(word => not heard.has(word)) { return "lost: {story}" }
  if not choices.any(choice => choice.is_reworded()) { return "not followed: {story}" }
  if not interview.is_warned_of() { return "no warning: {story}" }
  none
}

test "no correction removes sound from any three phrases, however they're marked" {
  set_time_limit(120s)
  choices = choices_with(Fate.all)
  first = each(choices)
  for second in choices {
    for third in choices { expect fault_of([first, second, third]) is none }
  }
}

// The text can't say which "kakskyt viis" of four was struck, and here another one is cut.
const ambiguous_texts: List<Text> = [
  "25 ~~kakskyt viis~~ 25 25",
  "25 ~~kakskyt viis~~ 25 ~~25~~",
  "25 ~~kakskyt viis~~ kakskyt viis ~~25~~",
  "~~25~~ kakskyt viis ~~kakskyt viis~~ 25",
  "~~25~~ kakskyt viis ~~kakskyt viis~~ ~~25~~",
]

// A struck word that's taken as a correction leaves its sound for the like word beside it. Then
// that sound may play in the place of the word's own, with a warning.
fn Interview.is_read_another_way(self) -> Bool {
  heard = @heard()
  said = Spellings(@speech.words().map(word => "{word}"))
  has_stand_ins = @wanted.all(
    word => heard.has(word) or heard.any(other => {
      spans = [word, other].map(at => Span.single(at))
      not @wanted.has(other) and likeness.difference(said, spans[0], said, spans[1]) is not none
    })
  )

  has_stand_ins and not plan_of(@speech, @text).reading.corrected.is_empty() and @is_warned_of()
}

test "no rewording removes sound from any four phrases, unless a repeat is cut in its place" {
  set_time_limit(300s)
  choices = choices_with([:plain, :struck])
  first = each(choices)
  var losses = List<Interview>()
  for second in choices {
    for third in choices {
      for fourth in choices {
        four = [first, second, third, fourth]
        if not four.any(choice => choice.is_reworded()) { continue }

        interview = Interview(four)
        heard = interview.heard()
        if interview.wanted.all(word => heard.has(word)) { continue }
        if not interview.is_read_another_way() { losses.push(interview) }
      }
    }
  }

  expect losses.filter(loss => not ambiguous_texts.has(loss.text.trim())) == []
  for loss in losses { expect loss.heard().size == 6 and loss.is_warned_of() }
}
