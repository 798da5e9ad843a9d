// The pieces of a cut list, in samples of the recording.
import ./cut_list { ListedPiece }
import ./pcm { Format, Rate }
import ./times { Ms }
import ./wav { Marker }

// A piece plays the samples in `from..to`, and fades this many at each end.
pub data Clip { from: Size, to: Size, fade_in: Size, fade_out: Size }
  where from + fade_in <= to - fade_out

pub fn Clip.new(piece: ListedPiece, rate: Rate, fade: Ms) -> Clip {
  from = nearest_sample(piece.source_in_ms, rate)
  to = nearest_sample(piece.source_out_ms, rate)

  // A longer fade would be shortened anyway, and counting its samples could overflow.
  full_fade = nearest_sample(min(fade, piece.source_out_ms), rate)
  Clip {
    from,
    to,
    fade_in: min(full_fade, nearest_sample(piece.speech_in_ms, rate) - from),
    fade_out: min(full_fade, to - nearest_sample(piece.speech_out_ms, rate)),
  }
}

pub fn Clip.length(self) -> Size { @to - @from }

// `block` has the recording's samples in `from..to`, which are some of the clip's.
pub fn Clip.apply_fades(self, format: Format, edit block: [u8], from: Size, to: Size) {
  size = format.sample_size()
  for at in from..min(to, @from + @fade_in) {
    offset = (at - from) * size
    format.scale(edit block[offset..offset + size], at - @from, @fade_in)
  }

  for at in max(from, @to - @fade_out)..to {
    offset = (at - from) * size
    format.scale(edit block[offset..offset + size], @to - 1 - at, @fade_out)
  }
}

// Marks the first sample of each piece in the edit, and the end. `clips` has a clip for each piece.
pub fn markers(pieces: [ListedPiece], clips: [Clip]) -> List<Marker> {
  require clips.size == pieces.size

  var found = List<Marker>(), sample: Size = 0
  for at, clip in clips {
    found.push(Marker { sample, label: label_before(pieces, at) })
    sample += clip.length()
  }

  found.push(Marker { sample, label: label_before(pieces, pieces.size) })
  found
}

fn label_before(pieces: [ListedPiece], at: Size) -> Text {
  name = if at < pieces.size { "{at + 1}" } else { "end" }
  is_tight =
    (at > 0 and pieces[at - 1].is_tight_out) or (at < pieces.size and pieces[at].is_tight_in)
  if is_tight { "{name} tight" } else { name }
}

fn nearest_sample(time: Ms, rate: Rate) -> Size {
  // It's at most half a sample away, and a half goes up.
  claim -500 < 1000 * result - time * rate <= 500

  (time * rate + 500) / 1000
}

test nearest_sample {
  0, 48_000           => 0
  4, 44_100           => 176
  5, 44_100           => 221
  100, 1025           => 103
  14_400_000, 192_000 => 2_764_800_000
}
