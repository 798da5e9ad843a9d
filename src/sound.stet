// Writes the sound of an edit.
import io
import ./clips { Clip }
import ./cut_list { CutList }
import ./times { Ms }
import ./wav { Wav, Wrapping }

// The most sound to hold in memory at once. A WAV's sample is always smaller.
const block_bytes = 1 << 20

// The recording failed. A plain `io.Error` is about the output.
pub data Unreadable { error: io.Error }

// An older file at `path` is replaced only once the new one is complete.
pub fn write(path: Path, tape: Wav, list: CutList, fade: Ms) {
  claim never uses files except [files.read, io.save_with]
  claim before io.save_with(saved, _, _) { saved == path }
  claim if succeeds { io.save_with returned _ }

  all = list.pieces.map(piece => Clip(piece, tape.format.rate, fade))
  markers = clips.markers(list.pieces, all)
  wrapping = Wrapping(tape.format, all.sum(clip => clip.length()), markers)
  io.save_with(path, add => {
    add(wrapping.head)
    for clip in all { play(tape, clip, add) }
    add(wrapping.tail)
  })
}

fn play(tape: Wav, clip: Clip, add: fn([u8]) fails io.Error) {
  var from = clip.from
  while from < clip.to {
    to = min(from + block_bytes / tape.format.sample_size(), clip.to)
    var block = tape.read(from, to) catch error { fail Unreadable { error } }
    clip.apply_fades(tape.format, edit block, from, to)
    add(block)
    from = to
  }
}
