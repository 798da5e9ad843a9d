// Builds and reads WAV files for tests, from the standard alone. It shares no code with wav.stet.
import codec

pub table Kind | tag: Int | bits: Int {
  int16        | 1        | 16
  int24        | 1        | 24
  int32        | 1        | 32
  float32      | 3        | 32
}

// A number in `size` bytes, with the lowest first.
pub fn little(number: Int, size: Int) -> List<u8> {
  List.filled_by(size, at => u8.wrap(number >> (8 * at)))
}

pub fn chunk_of(name: Str, body: [u8]) -> List<u8> {
  concat([name, little(body.size, 4), body, little(0, body.size % 2)])
}

pub fn wav_of(chunks: [List<u8>]) -> List<u8> {
  body = chunks.flat_map(chunk => chunk)
  concat(["RIFF", little(body.size + 4, 4), "WAVE", body])
}

pub fn plain_header(tag: Int, bits: Int, channels: Int, rate: Int) -> List<u8> {
  size = channels * bits / 8
  little(tag, 2)
    + little(channels, 2)
    + little(rate, 4)
    + little(rate * size, 4)
    + little(size, 2)
    + little(bits, 2)
}

pub fn extensible_header(tag: Int, bits: Int, channels: Int, rate: Int) -> List<u8> {
  guid = little(tag, 4) + (codec.from_hex("00001000800000aa00389b71") else panic("it's hex"))
  plain_header(0xfffe, bits, channels, rate)
    + little(22, 2)
    + little(bits, 2)
    + little(0x603, 4)
    + guid
}

// The alphabet, over and over.
pub fn letters(size: Int) -> List<u8> { List.filled_by(size, at => 'a' + u8(at % 26)) }

// The contents of a WAV's chunks, by their names.
pub fn chunks_in(file: [u8]) -> Map<Text, List<u8>> {
  var chunks = Map<Text, List<u8>>(), at = 12
  while at < file.size {
    size = Int(file.load_le32(at + 4))
    chunks[file[at..at + 4].utf8_lossy()] = file[at + 8..at + 8 + size]
    at += 8 + size + size % 2
  }

  expect file == wav_of(chunks.map((name, body) => chunk_of(name, body)))
  chunks
}

// The contents of the chunks "cue " and "LIST", for markers with these samples and labels.
pub fn cue_chunks(markers: [(Int, Text)]) -> (List<u8>, List<u8>) {
  var cues = little(markers.size, 4), labels = concat(["adtl"])
  for at, (sample, label) in markers {
    cues += concat([little(at + 1, 4), little(sample, 4), "data", little(0, 8), little(sample, 4)])
    labels += chunk_of("labl", concat([little(at + 1, 4), label, little(0, 1)]))
  }

  (cues, labels)
}
