// The pieces of a cut list, in samples of the recording.
import ./cut_list { ListedPiece }
import ./pcm { Rate }
import ./times { Ms }

// A piece plays the samples in `from..to`.
pub data Clip { from: Size, to: Size } where from <= to

pub fn Clip.new(piece: ListedPiece, rate: Rate) -> Clip {
  Clip {
    from: nearest_sample(piece.source_in_ms, rate),
    to: nearest_sample(piece.source_out_ms, rate),
  }
}

pub fn Clip.length(self) -> Size { @to - @from }

fn nearest_sample(time: Ms, rate: Rate) -> Size {
  // It's at most half a sample away, and a half goes up.
  claim -500 < 1000 * result - time * rate <= 500

  (time * rate + 500) / 1000
}

test nearest_sample {
  0, 48_000           => 0
  4, 44_100           => 176
  5, 44_100           => 221
  100, 1025           => 103
  14_400_000, 192_000 => 2_764_800_000
}
