import random
import ./align
import ./samples { order_of, timed_words }
import ./selection
import ./transcript

// What the producer may do with a passage.
type Treatment =
  | corrected
  | struck
  | retyped_after
  | retyped_before
  | end_retyped  // A long strikeout, of which she retypes just the end.
  | start_retyped
  | retaken   // It's said twice, and she strikes the first take.
  | narrated  // She strikes it, and writes unlike text of her own that shares a name.
  | deleted

// What was said, the marked copy, and the timed words that its marks ask for.
type Interview {
  rng: random.Rng,
  speech: List<Text> = [],
  text: Text = "",
  wanted: List<Size> = [],
  is_narrated: Bool = false,
}

// As in speech, a few words are common and most are rare.
fn Interview.new_words(edit self, count: Size) -> List<Text> {
  List.filled_by(count, _ => {
    var spelling = random.new(@rng.below(if @rng.chance(0.5) { 30 } else { 100_000 }))
    var word = ""
    for _ in 0..7 { word.push(u8(spelling.between('a', 'z'))) }
    word
  })
}

fn Interview.say(edit self, words: [Text], is_wanted: Bool) {
  for word in words {
    if is_wanted { @wanted.push(@speech.size) }
    @speech.push(word)
  }
}

fn Interview.write(edit self, words: [Text]) {
  for word in words {
    @text += if @rng.chance(0.3) { " {word}n" } else { " {word}" }
  }
}

fn Interview.strike(edit self, words: [Text]) { @text += " ~~{words.join(" ")}~~" }

fn Interview.add(edit self, treatment: Treatment, size: Size) {
  words = @new_words(size)
  others = @new_words(200)
  if treatment is :end_retyped { @say(others, is_wanted: false) }
  if treatment is :retaken { @say(words, is_wanted: false) }
  @say(words, is_wanted: treatment is not :struck | :narrated)
  if treatment is :start_retyped { @say(others, is_wanted: false) }

  match treatment {
    :corrected => @write(words)
    :struck => @strike(words)
    :retyped_after | :retaken => {
      @strike(words)
      @write(words)
    }
    :retyped_before => {
      @write(words)
      @strike(words)
    }
    :end_retyped => {
      @strike(others + words)
      @write(words)
    }
    :start_retyped => {
      @write(words)
      @strike(words + others)
    }
    :narrated => {
      @is_narrated = true
      numbers = List.filled_by(100, at => "{at}")
      @strike(words)
      @write(numbers + words[size / 2..size / 2 + 2] + numbers)
    }
    :deleted => {}
  }
}

test "passages of any length get the edit that their marks ask for" {
  set_time_limit(120s)
  (treatment, size) = (each(Treatment.all), each(20, 45, 70, 110, 300, 1000))
  var interview = Interview { rng: random.new(size + Int(treatment)) }
  for next in [treatment, each(Treatment.all)] {
    interview.add(:corrected, 30)
    interview.add(next, size)
  }

  marked = transcript.parse(interview.text)
  timed = timed_words(interview.speech.join(" "))
  matches = align.align(timed, marked)
  heard = Set.of(selection.running_order(marked, matches))
  lost = interview.wanted.count(word => not heard.has(word))
  expect (lost, heard.size) == (0, interview.wanted.size)

  // Narration has no sound, so a struck word that's like its neighbor can pass for a correction.
  in_the_end = Set.of(order_of(interview.speech.join(" "), interview.text))
  expect in_the_end == heard or (interview.is_narrated and in_the_end.has_all(heard))
}
