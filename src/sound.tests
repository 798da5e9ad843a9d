import system { FakeDisk }
import ./samples { list_of }
import ./wav_samples { chunk_of, letters, plain_header, wav_of }

with Fs, Disk, FileInfo, FileControl = FakeDisk.new()

test "a recording that shrinks once it's open leaves the older edit, and nothing new" {
  whole = wav_of([chunk_of("fmt ", plain_header(1, 16, 1, 100)), chunk_of("data", letters(300))])
  Fs.write_file("tape.wav", whole)
  Fs.write_file("edit.wav", "older")
  tape = wav.open("tape.wav")
  io.open_to_write("tape.wav").resize(whole.size - 1)

  expect write("edit.wav", tape, list_of("joo", "joo"), 10) fails Unreadable { .. }
  expect io.read_text("edit.wav") == "older" and io.list_names(".") == ["edit.wav", "tape.wav"]
}
