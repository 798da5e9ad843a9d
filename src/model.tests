// A plain version of the whole program, for words that are written as they're timed: its list, its
// frames and its sound. It shares no logic with the program, which other tests compare it with.
import server/scenarios { write_file }
import ./cut_list { CutList, ListedPiece }
import ./times { Ms }
import ./wav_samples { Kind, chunk_of, extensible_header, little, plain_header, wav_of }

pub type Fate = plain | struck | moved

// A negative pause means that the word begins before the one before it has ended.
pub type Gap = Int where -20 <= it <= 250
pub data Spoken { pause: Gap, length: u8, fate: Fate }
pub type Speech = List<Spoken> where 1 <= it.size <= 8

pub const unlike_words = ["aaa", "bbb", "ccc", "ddd", "eee", "fff", "ggg", "hhh"]

pub data Model { fates: List<Fate>, starts: List<Ms> = [], ends: List<Ms> = [] }

pub fn Model.new(speech: Speech) -> Model {
  var model = Model { fates: speech.map(word => word.fate) }
  for word in speech {
    start = max((model.ends.last() else 20) + word.pause, model.starts.last() else 0)
    model.starts.push(start)
    model.ends.push(start + word.length)
  }

  model
}

pub fn Model.write_files(self) {
  var table = "start,end,word\n", text = ""
  for at, fate in @fates {
    word = unlike_words[at]
    table += "{@starts[at]}e-3,{@ends[at]}e-3,{word}\n"
    text = match fate {
      :plain => "{text} {word}"
      :struck => "{text} ~~{word}~~"
      :moved => "\{{at}}{text} \{{at}: {word}}"
    }
  }

  write_file("words", table)
  write_file("copy", text)
}

// Returns the first word of each piece, and the word after its last.
pub fn Model.runs(self) -> List<(Int, Int)> {
  words = List.filled_by(@fates.size, at => at)
  moved = words.filter(at => @fates[at] is :moved).reversed()
  var runs = List<(Int, Int)>()
  for at in moved + words.filter(word => @fates[word] is :plain) {
    if edit runs.last() is some(last) and last.1 == at {
      last.1 += 1
    } else {
      runs.push((at, at + 1))
    }
  }

  runs
}

pub fn Model.end_before(self, word: Int) -> Ms { @ends[..word].max() else 0 }

pub fn Model.pause_before(self, word: Int) -> Int { @starts[word] - @end_before(word) }

pub fn Model.is_tight_before(self, word: Int, min_pause: Ms) -> Bool {
  0 < word < @fates.size and @pause_before(word) < min_pause
}

fn Model.source_times(self, from: Int, to: Int, padding: Ms) -> (Ms, Ms) {
  before = if from == 0 { @starts[0] } else { @pause_before(from) / 2 }
  after = if to == @fates.size { 0 } else { @pause_before(to) / 2 }
  (@starts[from] - min(before, padding), @end_before(to) + min(after, padding))
}

// Returns the start, the end and the paragraphs of each piece.
pub fn Model.pieces(self, padding: Ms) -> List<(Ms, Ms, List<Text>)> {
  var pieces = List<(Ms, Ms, List<Text>)>()
  for (from, to) in @runs() {
    (start, end) = @source_times(from, to, padding)
    text = unlike_words[from..to].join(" ")
    if edit pieces.last() is some(last) and last.1 == start {
      last.1 = end
      last.2.push(text)
    } else {
      pieces.push((start, end, [text]))
    }
  }

  pieces
}

// The positions of the words in a printed piece's script.
pub fn words_in(piece: ListedPiece) -> List<Int> {
  text = piece.script.map(paragraph => paragraph.text).join(" ")
  text.words().map(word => unlike_words.find(word) else panic("the model has no other words"))
}

pub type ShortFrame = Int where 1 <= it <= 100

// Where a cut before this word goes: to the nearest multiple that leaves every word on its side.
fn Model.moved(self, time: Ms, word: Int, frame: Int, duration: Ms) -> Ms {
  List
      .filled_by(duration / frame + 1, n => n * frame)
      .filter(cut => @ends[..word].all(end => end <= cut) and @starts[word..].all(at => cut <= at))
      .min_by(cut => ((cut - time).abs(), -cut))
    else time
}

// Moves the pieces that were listed without --frame.
pub fn Model.on_frames(self, list: CutList, frame: Int, duration: Ms) -> List<(Ms, Ms, List<Int>)> {
  var pieces = List<(Ms, Ms, List<Int>)>()
  for piece in list.pieces {
    words = words_in(piece)
    start = @moved(piece.source_in_ms, words[0], frame, duration)
    end = @moved(piece.source_out_ms, words[words.size - 1] + 1, frame, duration)
    if edit pieces.last() is some(last) and last.1 == start {
      last.1 = end
      last.2 += words
    } else {
      pieces.push((start, end, words))
    }
  }

  pieces
}

// At the lowest rates, whole words fall between two samples.
pub type LowRate = Int where 1 <= it <= 1500
pub type FewChannels = Int where 1 <= it <= 3
pub data Tape { kind: Kind, is_extensible: Bool, rate: LowRate, channels: FewChannels }

fn Tape.nearest(self, time: Ms) -> Int {
  time * @rate / 1000 + if time * @rate % 1000 >= 500 { 1 } else { 0 }
}

// The tape holds noise. This is one sample of it, times `k / n`.
pub fn Tape.sample(self, at: Int, k: Int = 1, n: Int = 1) -> List<u8> {
  List
    .filled_by(@channels, channel => {
      noise = Int(i32.wrap((3 * at + channel) * 2_654_435_761))
      if @kind is :float32 {
        return little(F32(F64(noise / 256) * F64(k) / F64(n << 22)).bits(), 4)
      }

      little((noise >> (32 - @kind.bits)) * k / n, @kind.bits / 8)
    })
    .flat_map(bytes => bytes)
}

pub fn Tape.file(self, samples: Int) -> List<u8> {
  header = if @is_extensible {
    extensible_header(@kind.tag, @kind.bits, @channels, @rate)
  } else {
    plain_header(@kind.tag, @kind.bits, @channels, @rate)
  }

  recorded = List.filled_by(samples, at => @sample(at)).flat_map(bytes => bytes)
  wav_of([chunk_of("fmt ", header), chunk_of("data", recorded)])
}

pub fn Model.sound_of(self, piece: ListedPiece, tape: Tape, fade: Ms) -> List<u8> {
  (from, to) = (tape.nearest(piece.source_in_ms), tape.nearest(piece.source_out_ms))
  var rise = tape.nearest(fade), fall = rise, bytes = List<u8>()
  for word in words_in(piece) {
    rise = min(rise, tape.nearest(@starts[word]) - from)
    fall = min(fall, to - tape.nearest(@ends[word]))
  }

  for k in 0..rise { bytes += tape.sample(from + k, k, rise) }
  for at in from + rise..to - fall { bytes += tape.sample(at) }
  for k in reverse 0..fall { bytes += tape.sample(to - 1 - k, k, fall) }
  bytes
}
