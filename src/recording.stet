// A recording as its timed words describe it, and the pauses between those words.
import ./times { Ms }

pub data TimedWord { text: Text, start: Ms, end: Ms } where start <= end

// The silence before a word, or after the last one. Where people speak over each other there's
// none, and `to` is less than `from`.
pub data Pause { from: Ms, to: Ms }

pub fn Pause.length(self) -> Int { @to - @from }

// Pause k comes before word k, and the last pause follows the last word.
pub type Recording { pub readonly words: List<TimedWord>, pub readonly pauses: List<Pause> }
  claim @pauses.size == @words.size + 1
  claim every k in 0..@pauses.size { separates(@pauses[k], @words, k) }
  // A pause is the whole of its silence, from the end of an earlier word to the start of the next.
  claim every k in 0..@words.size { @pauses[k].to == @words[k].start }
  claim every k in 1..@pauses.size {
    any i in 0..k { @pauses[k].from == @words[i].end }
  }
  claim @pauses[0].from == 0 and @pauses[@words.size].from <= @pauses[@words.size].to

// The words before k have all ended when the pause begins, and no later one starts until it's over.
pub spec fn separates(pause: Pause, words: [TimedWord], k: Int) -> Bool {
  every i in 0..words.size {
    if i < k { words[i].end <= pause.from } else { pause.to <= words[i].start }
  }
}

pub data EndsTooEarly { speech_end: Ms }

// Puts the words in order of time. With no duration, the recording ends when its speech does, so
// that padding never asks for sound that may not exist.
pub fn Recording.new(listed: [TimedWord], duration: Ms? = none) -> Recording {
  claim if succeeds { is_permutation(result.words, listed) }
  claim fails == (duration is some(end) and any word in listed { end < word.end })
  claim if succeeds {
    last = result.pauses[result.words.size]
    last.to == (duration else last.from)
  }

  words = listed.sorted_by(word => word.start)
  var pauses = List<Pause>(), speech_end: Ms = 0
  for at, word in words {
    invariant every i in 0..at { words[i].end <= speech_end }
    invariant if at == 0 {
      speech_end == 0
    } else {
      any i in 0..at { words[i].end == speech_end }
    }

    pauses.push(Pause { from: speech_end, to: word.start })
    speech_end = max(speech_end, word.end)
  }

  end = duration else speech_end
  if end < speech_end { fail EndsTooEarly { speech_end } }
  pauses.push(Pause { from: speech_end, to: end })
  Recording { words, pauses }
}

pub fn Recording.is_between_words(self, pause: Size) -> Bool { 0 < pause < @words.size }
