// WAV files. One is a series of chunks, each with a name and a size, and padded to an even size.
import io
import ./pcm { Encoding, Extension, Format, Rate }
import ./times { Ms }

const whole_number_tag: u16 = 1
const float_tag: u16 = 3
const extensible_tag: u16 = 0xfffe

const plain_format_size = 16
const extensible_format_size = 40

// An extensible header has its real tag at the start of a GUID that ends with these.
const guid_end: [u8; 14] = [0, 0, 0, 0, 0x10, 0, 0x80, 0, 0, 0xaa, 0, 0x38, 0x9b, 0x71]

pub table Problem | message: Str {
  not_wav         | "it isn't a WAV file"
  rf64            | "it's an RF64 file, and not an ordinary WAV"
  cut_short       | "it's cut short"
  no_format       | "it has no format chunk"
  no_sound        | "it has no chunk of sound"
  repeated_chunk  | "it has more than one format or chunk of sound"
  damaged_format  | "its format chunk is damaged"
  other_samples   | "its samples aren't 16-, 24- or 32-bit whole numbers or 32-bit floats"
}

// An open recording. Its sound is left on the disk, since there can be gigabytes of it.
pub type Wav {
  file: io.File,
  sound_offset: Size,
  pub readonly format: Format,
  pub readonly samples: Size,
}

// Where a chunk's contents are in the file.
data Chunk { offset: Size, size: Size }

pub fn open(path: Path) -> Wav {
  file = io.open(path)
  kind = file.stat().kind
  if kind is not :file {
    fail file.error(if kind is :folder { :is_folder } else { :not_file })
  }

  (header, sound) = find_format_and_sound(file)
  format = parse_format(read_part(file, header.offset, min(header.size, extensible_format_size)))
  if sound.size % format.sample_size() != 0 { fail Problem.cut_short }
  Wav { file, sound_offset: sound.offset, format, samples: sound.size / format.sample_size() }
}

// This rounds down, so that padding never asks for a sample past the end.
pub fn Wav.duration(self) -> Ms { @samples * 1000 / @format.rate }

// Returns the bytes of the samples in `from..to`.
pub fn Wav.read(self, from: Size, to: Size) -> List<u8> {
  require from <= to <= @samples

  size = @format.sample_size()
  @file.read_exact(@sound_offset + from * size, (to - from) * size) else fail @file.error(:changed)
}

fn read_part(file: io.File, offset: Size, size: Size) -> List<u8> {
  file.read_exact(offset, size) else fail Problem.cut_short
}

fn find_format_and_sound(file: io.File) -> (Chunk, Chunk) {
  file_size = file.size()
  end = declared_size(read_part(file, 0, min(file_size, 12)))
  if end > file_size { fail Problem.cut_short }

  var header: Chunk? = none, sound: Chunk? = none, offset = 12
  while offset + 8 <= end {
    head = read_part(file, offset, 8)
    name = head[..4]

    // A recorder may leave space that it has reserved, which would read as millions of chunks.
    if not name.all(byte => byte is ' '..='~') { break }

    found = Chunk { offset: offset + 8, size: head.load_le32(4) }
    if found.offset + found.size > file_size { fail Problem.cut_short }
    if name == "fmt ".bytes or name == "data".bytes {
      edit wanted = if name == "data".bytes { sound } else { header }
      if wanted is not none { fail Problem.repeated_chunk }
      wanted = found
    }

    offset = found.offset + found.size.round_up(2)
  }

  (header else fail Problem.no_format, sound else fail Problem.no_sound)
}

// The size that a file's first 12 bytes say that it has.
fn declared_size(start: [u8]) -> Size {
  if start.starts_with("RF64") { fail Problem.rf64 }
  if not start.starts_with("RIFF") { fail Problem.not_wav }
  if start.size < 12 { fail Problem.cut_short }
  if not start.ends_with("WAVE") { fail Problem.not_wav }
  Int(start.load_le32(4)) + 8
}

fn parse_format(header: [u8]) -> Format {
  if header.size < plain_format_size { fail Problem.damaged_format }
  var tag = header.load_le16(0), extension: Extension? = none
  bits = Int(header.load_le16(14))
  if tag == extensible_tag {
    extension = parse_extension(header, bits)
    tag = header.load_le16(24)
  }

  encoding = Encoding.all.first_where(known => tag_of(known) == tag and 8 * known.size == bits)
    else fail Problem.other_samples
  rate = Rate.of(header.load_le32(4)) else fail Problem.damaged_format
  channels = header.load_le16(2)
  sample_size = Int(header.load_le16(12))
  if channels == 0 or sample_size != channels * encoding.size { fail Problem.damaged_format }

  // A header has 32 bits for the bytes in a second.
  if u32.of(rate * sample_size) is none { fail Problem.damaged_format }
  Format { encoding, rate, channels, extension }
}

fn parse_extension(header: [u8], bits: Int) -> Extension {
  if header.size < extensible_format_size { fail Problem.damaged_format }
  if not header[26..].starts_with(guid_end) { fail Problem.other_samples }

  // Some programs leave this as 0 when all the bits are used.
  used_bits = header.load_le16(18)
  if used_bits > bits { fail Problem.damaged_format }
  unused_bits = if used_bits == 0 { 0 } else { bits - used_bits }
  Extension { unused_bits, speakers: header.load_le32(20) }
}

fn tag_of(encoding: Encoding) -> u16 {
  if encoding.is_float { float_tag } else { whole_number_tag }
}

// A cue point, which an audio editor shows just before this sample.
pub data Marker { sample: Size, label: Text }

// What comes before and after the sound in a WAV file.
pub data Wrapping { head: List<u8>, tail: List<u8> }

// A WAV has only 32 bits for its size.
pub data TooLarge {}

pub fn Wrapping.new(format: Format, samples: Size, markers: [Marker]) -> Wrapping {
  sound_size = u32.of(samples * format.sample_size()) else fail TooLarge {}
  header = encode_format(format)
  var head = encode_chunk("fmt ", header)

  // The standard asks for a count of the samples with every format but the plainest.
  if header.size > plain_format_size { head += encode_chunk("fact", u32(samples).le_bytes()) }
  head += concat(["data", sound_size.le_bytes()])

  tail = pad_byte(sound_size) + encode_markers(markers)
  size = u32.of(4 + head.size + sound_size + tail.size) else fail TooLarge {}
  Wrapping { head: concat(["RIFF", size.le_bytes(), "WAVE", head]), tail }
}

fn encode_chunk(name: Str, body: [u8]) -> List<u8> {
  concat([name, u32(body.size).le_bytes(), body, pad_byte(body.size)])
}

fn pad_byte(size: Size) -> List<u8> { List.filled(size % 2, u8(0)) }

// One chunk has the places and another has the labels. An id ties each to the other.
fn encode_markers(markers: [Marker]) -> List<u8> {
  var places = List<u8>(), labels = copy "adtl".bytes
  places.put_le32(u32(markers.size))
  for at, marker in markers {
    id = u32(at + 1).le_bytes()
    sample = u32(marker.sample).le_bytes()

    // Some editors read the first copy of the sample's number, and some the second. The two offsets
    // between them are only for compressed sound, or sound in several chunks.
    places += concat([id, sample, "data", u64(0).le_bytes(), sample])
    labels += encode_chunk("labl", concat([id, marker.label, "\0"]))
  }

  encode_chunk("cue ", places) + encode_chunk("LIST", labels)
}

fn encode_format(format: Format) -> List<u8> {
  bits = 8 * format.encoding.size
  var header = List<u8>()
  header.put_le16(if format.extension is none { tag_of(format.encoding) } else { extensible_tag })
  header.put_le16(format.channels)
  header.put_le32(u32(format.rate))
  header.put_le32(u32(format.rate * format.sample_size()))
  header.put_le16(u16(format.sample_size()))
  header.put_le16(u16(bits))

  // A longer header goes on with the size of its rest.
  if format.extension is some(extension) {
    header.put_le16(extensible_format_size - plain_format_size - 2)
    header.put_le16(u16(bits - extension.unused_bits))
    header.put_le32(extension.speakers)
    header.put_le16(tag_of(format.encoding))
    header.extend(guid_end)
  } else if format.encoding.is_float {
    header.put_le16(0)
  }

  header
}
