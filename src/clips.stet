// The pieces of a cut list, in samples of the recording.
import ./cut_list { ListedPiece }
import ./pcm { Format, Rate }
import ./recording { TimedWord }
import ./times { Ms }
import ./wav { Marker }

// A piece plays the samples in `from..to`, and fades this many at each end.
pub data Clip { from: Size, to: Size, fade_in: Size, fade_out: Size }
  where from + fade_in <= to - fade_out

spec fn sample_at(time: Int, rate: Int) -> Int {
  // It's at most half a sample away, and a half goes up.
  claim -500 < 1000 * result - time * rate <= 500

  (time * rate + 500).floor_div(1000)
}

// The clip has all the samples of a word that its piece plays, and fades none of them. It has no
// sample of any other word.
spec fn is_true_to(clip: Clip, piece: ListedPiece, word: TimedWord, rate: Int) -> Bool {
  (from, to) = (sample_at(word.start, rate), sample_at(word.end, rate))
  if word.end <= piece.source_in_ms or piece.source_out_ms <= word.start {
    to <= clip.from or clip.to <= from
  } else {
    clip.from + clip.fade_in <= from and to <= clip.to - clip.fade_out
  }
}

pub fn Clip.new(piece: ListedPiece, rate: Rate, fade: Ms) -> Clip {
  require piece.source_in_ms <= piece.speech_in_ms <= piece.speech_out_ms <= piece.source_out_ms
  claim result.from == sample_at(piece.source_in_ms, rate)
  claim result.to == sample_at(piece.source_out_ms, rate)
  claim result.fade_in
    == min(sample_at(fade, rate), sample_at(piece.speech_in_ms, rate) - result.from)
  claim result.fade_out
    == min(sample_at(fade, rate), result.to - sample_at(piece.speech_out_ms, rate))
  claim every words: List<TimedWord> {
    if cut_list.has_silent_padding(piece, words) {
      every word in words { is_true_to(result, piece, word, rate) }
    }
  }

  from = nearest_sample(piece.source_in_ms, rate)
  to = nearest_sample(piece.source_out_ms, rate)

  // A longer fade would be shortened anyway, and counting its samples could overflow.
  full_fade = nearest_sample(min(fade, piece.source_out_ms), rate)
  Clip {
    from,
    to,
    fade_in: min(full_fade, nearest_sample(piece.speech_in_ms, rate) - from),
    fade_out: min(full_fade, to - nearest_sample(piece.speech_out_ms, rate)),
  }
}

pub fn Clip.length(self) -> Size { @to - @from }

// `block` has the recording's samples in `from..to`, which are some of the clip's.
pub fn Clip.apply_fades(self, format: Format, edit block: [u8], from: Size, to: Size) {
  // Every byte between the two fades stays as it was recorded.
  claim every i in 0..block.size {
    if (@from + @fade_in - from) * format.sample_size()
        <= i
        < (@to - @fade_out - from) * format.sample_size() {
      block[i] == (old block)[i]
    }
  }

  size = format.sample_size()
  for at in from..min(to, @from + @fade_in) {
    offset = (at - from) * size
    format.scale(edit block[offset..offset + size], at - @from, @fade_in)
  }

  for at in max(from, @to - @fade_out)..to {
    offset = (at - from) * size
    format.scale(edit block[offset..offset + size], @to - 1 - at, @fade_out)
  }
}

// Marks the first sample of each piece in the edit, and the end. `clips` has a clip for each piece.
pub fn markers(pieces: [ListedPiece], clips: [Clip]) -> List<Marker> {
  require clips.size == pieces.size
  claim result.size == clips.size + 1
  claim every at, marker in result {
    marker.sample == clips[..at].sum(clip => clip.to - clip.from)
  }

  var found = List<Marker>(), sample: Size = 0
  for at, clip in clips {
    found.push(Marker { sample, label: label_before(pieces, at) })
    sample += clip.length()
  }

  found.push(Marker { sample, label: label_before(pieces, pieces.size) })
  found
}

fn label_before(pieces: [ListedPiece], at: Size) -> Text {
  name = if at < pieces.size { "{at + 1}" } else { "end" }
  is_tight =
    (at > 0 and pieces[at - 1].is_tight_out) or (at < pieces.size and pieces[at].is_tight_in)
  if is_tight { "{name} tight" } else { name }
}

fn nearest_sample(time: Ms, rate: Rate) -> Size {
  claim result == sample_at(time, rate)

  (time * rate + 500) / 1000
}

test nearest_sample {
  0, 48_000           => 0
  4, 44_100           => 176
  5, 44_100           => 221
  100, 1025           => 103
  14_400_000, 192_000 => 2_764_800_000
}
