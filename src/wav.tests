import system { FakeDisk }
import ./wav_samples {
  Kind, chunk_of, cue_chunks, extensible_header, letters, little, plain_header, wav_of,
}

with Fs, Disk, FileInfo, FileControl = FakeDisk.new()

fn opened(bytes: [u8]) -> Wav {
  Fs.write_file("tape.wav", bytes)
  open("tape.wav")
}

fn with_header(header: [u8]) -> Wav {
  opened(wav_of([chunk_of("fmt ", header), chunk_of("data", letters(72))]))
}

// A copy with another 16-bit number at this offset.
fn changed(bytes: [u8], offset: Int, number: Int) -> List<u8> {
  concat([bytes[..offset], little(number, 2), bytes[offset + 2..]])
}

const mono_format = chunk_of("fmt ", plain_header(1, 24, 1, 1025))
const three_samples = chunk_of("data", letters(9))

test "every kind of sample is read, with either header" {
  (kind, channels, is_extensible) = (each(Kind.all), each(1, 2, 6), each(false, true))
  tape = with_header(
    if is_extensible {
      extensible_header(kind.tag, kind.bits, channels, 44_100)
    } else {
      plain_header(kind.tag, kind.bits, channels, 44_100) + little(0, each(0, 2))
    }
  )

  expect tape.format.encoding.name == kind.name
  expect tape.format.rate == 44_100 and tape.format.channels == channels
  expect tape.format.extension?.speakers == if is_extensible { 0x603 } else { none }
  expect tape.samples == 72 * 8 / kind.bits / channels
}

test "an extensible header may leave bits unused" {
  (used, unused) = each((32, 0), (24, 8), (0, 0))
  tape = with_header(changed(extensible_header(1, 32, 2, 48_000), 18, used))
  expect tape.format.extension?.unused_bits == unused
}

test "the duration is rounded down" {
  expect opened(wav_of([mono_format, three_samples])).duration() == 2
  expect opened(wav_of([mono_format, chunk_of("data", letters(3 * 1025))])).duration() == 1000
  expect opened(wav_of([mono_format, chunk_of("data", "")])).duration() == 0
}

test "other chunks are skipped, wherever they stand" {
  var chunks: List<List<u8>> = each([mono_format, three_samples], [three_samples, mono_format])
  chunks.insert(each(0..=2), chunk_of("bext", each("", "odd", "data fmt ")))
  chunks.insert(each(0..=3), chunk_of("LIST", chunk_of("data", "hidden")))
  bytes = wav_of(chunks)
  tape = opened(bytes)
  expect tape.samples == 3 and bytes[tape.sound_offset..].starts_with("abcdefghi")
}

test "the last pad byte may be missing, and anything may follow the chunks" {
  expect opened(wav_of([mono_format, three_samples[..17]])).samples == 3
  expect opened(wav_of([mono_format, three_samples, List.filled(99, u8(0))])).samples == 3
  expect opened(concat([wav_of([mono_format, three_samples]), "TAG Haastattelu"])).samples == 3
}

test "a file that's cut short anywhere is refused" {
  whole = wav_of([mono_format, three_samples, chunk_of("iXML", "<x/>")])
  expect opened(whole[..each(4..whole.size)]) fails Problem.cut_short
}

test "sound that's cut short is refused, even if the file's own size is right" {
  sound = each(copy three_samples[..14], chunk_of("data", letters(8)))
  expect opened(wav_of([mono_format, sound])) fails Problem.cut_short
}

test "other files are refused" {
  expect opened(
    each("", "ID3, and then an MP3", "RIFF1234AVI ", "RIFX1234WAVE")
  ) fails Problem.not_wav
  expect opened("RF641234WAVE") fails Problem.rf64
}

test "there has to be one format and one chunk of sound" {
  expect opened(wav_of([three_samples])) fails Problem.no_format
  expect opened(wav_of([mono_format])) fails Problem.no_sound
  expect opened(wav_of([
    mono_format,
    three_samples,
    each(mono_format, three_samples),
  ])) fails Problem.repeated_chunk
}

test "other kinds of sample are refused" {
  (tag, bits) = each((1, 8), (1, 20), (1, 64), (3, 16), (3, 64), (7, 8), (0x55, 0), (0x55, 16))
  expect with_header(plain_header(tag, bits, 1, 8000)) fails Problem.other_samples
  expect with_header(extensible_header(tag, bits, 1, 8000)) fails Problem.other_samples
  expect with_header(changed(extensible_header(1, 16, 1, 8000), 38, 0)) fails Problem.other_samples
}

test "a format that makes no sense is refused" {
  (plain, extensible) = (plain_header(1, 16, 2, 8000), extensible_header(1, 16, 2, 8000))
  header = each(
    copy plain[..15],
    copy extensible[..39],
    changed(plain, 12, 2),
    changed(extensible, 18, 17),
    plain_header(1, 16, 0, 8000),
    plain_header(1, 16, 2, 0),
    plain_header(1, 16, 2, 1 << 30),
  )
  expect with_header(header) fails Problem.damaged_format
}

test "a damaged file is refused, or has all the samples that it's said to" (
  offset: u8,
  number: u16,
) {
  whole = wav_of([chunk_of("fmt ", extensible_header(1, 24, 1, 1025)), three_samples])
  tape = opened(changed(whole, offset % (whole.size - 1), number)) catch Problem(_) { return }
  expect tape.sound_offset + tape.samples * tape.format.sample_size() <= whole.size
}

test "sound is wrapped in the format that it was read in" {
  (kind, channels, is_extensible) = (each(Kind.all), each(1, 2), each(false, true))
  samples = each(0, 1, 4)
  header = if is_extensible {
    changed(extensible_header(kind.tag, kind.bits, channels, 44_100), 18, kind.bits - each(0, 4))
  } else {
    plain_header(kind.tag, kind.bits, channels, 44_100)
      + little(0, if kind is :float32 { 2 } else { 0 })
  }

  var chunks: List<List<u8>> = [chunk_of("fmt ", header)]
  if is_extensible or kind is :float32 { chunks.push(chunk_of("fact", little(samples, 4))) }
  sound = letters(samples * channels * kind.bits / 8)
  chunks.push(chunk_of("data", sound))

  (cues, labels) = cue_chunks([(0, "10"), (samples, "end")])
  chunks += [chunk_of("cue ", cues), chunk_of("LIST", labels)]

  markers = [Marker { sample: 0, label: "10" }, Marker { sample: samples, label: "end" }]
  wrapping = Wrapping(opened(wav_of(chunks)).format, samples, markers)
  expect wrapping.head + sound + wrapping.tail == wav_of(chunks)
}

test "a WAV holds at most 4 GiB" {
  mono = Format { encoding: :int16, rate: 48_000, channels: 1 }
  expect Wrapping(mono, 2_147_483_617, []).head.le32(4) == 0xffff_fffe
  expect Wrapping(mono, each(2_147_483_618, 1 << 31), []) fails TooLarge {}
}
